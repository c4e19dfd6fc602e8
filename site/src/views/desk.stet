// The screen on which shipments are quoted.
import icons { Icon }
import ../rules/drill { Case, Reply }
import ../rules/steps { Step }
import ../rules/story { tell }
import ../session
import ./message { Message }
import ./quote_form { QuoteForm }
import ./rate_card { RateCard }
import ./review { Review }
import ./route { Route }
import ./scratchpad { Scratchpad }
import ./verdict { Verdict }

pub view Desk() {
  case = session.current

  if session.is_unreadable {
    <p class="alert warning" role="alert">
      "Your saved progress couldn't be read, so the drill has started again."
    </p>
  }
  <Route progress={session.progress}/>
  <div class="desk" id="desk" tabindex="-1">
    if case.card_source is :replaced {
      <p class="alert warning replaced">
        "This is a new card, so read it afresh. The last one couldn't test what you're practicing."
      </p>
    }
    <Message case={case}/>
    <RateCard case={case} is_same_card={case.is_on_same_card()}/>
    <ReplyPanel key={case.seed} case={case}/>
  </div>
  if case.reply is not :waiting {
    <Review case={case}/>
  }
}

view ReplyPanel(case: Case) {
  // "Next shipment" may come just where "Send quote" was, so a second tap mustn't press it.
  action hold_verdict() {
    restart if running

    await sleep(1s)
  }

  fn reply(given: Reply) {
    session.reply(case, given)
    if given is :quoted(_) { hold_verdict() }
  }

  if case.reply is :waiting {
    <QuoteForm message_lines={tell(case.seed, case.job.lots).lines} on.reply={reply(value)}/>
  } else {
    <Verdict case={case}><KeptSums/><WhatNext is_held={hold_verdict.running}/></Verdict>
  }
}

// Her sums stay beside the verdict, so that she can see where they went wrong.
view KeptSums() {
  // This doesn't follow the notes, or the pad would vanish as she cleared it.
  var has_notes = not session.draft.notes.is_blank()

  if @has_notes {
    <details>
      <summary>"Your scratchpad"</summary>
      <Scratchpad notes={session.draft.notes} on.write={session.write_notes(value)}/>
    </details>
  }
}

view WhatNext(is_held: Bool) {
  fn advance() {
    if is_held { return }
    session.advance()
    Window.focus("desk")

    // On a phone, the focus alone doesn't scroll, as the foot of the desk is already in view.
    Window.scroll_to("desk")
  }

  if session.progress.owed.first() is some(slip) {
    <p class="follow-up">
      <Icon name={icons.crosshair}/>
      <span>"The next one is sized so that this would change its price: " <b>{slip.title}</b></span>
    </p>
  } else {
    <label class="focus">
      "Next, practice"
      <select value={session.focus} on.change={session.choose_focus(value)}>
        <option value="">"Whatever I need most"</option>
        for step in Step.all { <option value={step.name}>{step.title}</option> }
      </select>
    </label>
  }

  <label class="stay">
    <input
      type="checkbox"
      checked={session.is_staying}
      on.change={session.choose_to_stay(checked)}
    />
    "Stay on this card"
  </label>
  <button class="primary" aria-disabled={is_held} on.click={advance()}>
    "Next shipment"<Icon name={icons.arrow_right}/>
  </button>
}
