// The screen on which shipments are quoted.
import icons { Icon }
import ../session
import ./message { Message }
import ./quote_form { QuoteForm }
import ./rate_card { RateCard }
import ./verdict { Verdict }
import ./what_if { WhatIf }
import ./working { Working }

pub view Desk() {
  case = session.current

  <div class="desk" id="desk" tabindex="-1">
    <Message case={case}/>
    <RateCard case={case}/>
    if case.reply is :waiting {
      <QuoteForm key={case.seed} on.reply={session.reply(case.number, value)}/>
    } else {
      <Verdict case={case}><WhatNext/></Verdict>
    }
  </div>
  if case.reply is not :waiting {
    <div class="review">
      <Working job={case.job} answer={case.answer()}/>
      <WhatIf key={case.seed} job={case.job} answer={case.answer()}/>
    </div>
  }
}

view WhatNext() {
  fn advance() {
    session.advance()
    Window.focus("desk")
  }

  if session.progress.owed.first() is some(slip) {
    <p class="follow-up">
      <Icon name={icons.crosshair}/>
      <span>"The next one is sized so that this would change its price: " <b>{slip.title}</b></span>
    </p>
  }
  <button class="primary" on.click={advance()}>
    "Next shipment"<Icon name={icons.arrow_right}/>
  </button>
}
