import ../rules/drill { Reply }
import ../rules/entry { read_price, read_weight }
import ../rules/marking { Answer }
import ../session
import ./scratchpad { Scratchpad }

// The form repeats the message's lines on a phone, where the message is a long scroll away.
pub view QuoteForm(message_lines: [Text], on.reply: Reply) {
  // Nothing is called a mistake until she has tried to send it.
  var has_tried = false
  live is_weight_bad = @has_tried and read_weight(session.draft.weight) is none
  live is_price_bad = @has_tried and read_price(session.draft.price) is none

  fn send() {
    @has_tried = true
    given_weight = read_weight(session.draft.weight) else return Window.focus("weight")
    given_price = read_price(session.draft.price) else return Window.focus("price")
    on.reply(:quoted(Answer { weight: given_weight, price: given_price }))
  }

  <form class="paper quote-form" aria-label="Your quote" on.submit={send()}>
    <header>
      <h2>"Your quote"</h2>
      <button type="button" class="link" on.click={on.reply(:gave_up)}>
        "Give up and show me"
      </button>
    </header>
    <p class="muted">"Find the cheapest price that the card permits."</p>
    <ul class="reminder">
      for i, line in message_lines key i { <li>{line}</li> }
    </ul>
    <h3 class="eyebrow">"Scratchpad: a sum on each line"</h3>
    <Scratchpad notes={session.draft.notes} on.write={session.write_notes(value)}/>
    <div class="figures">
      <Figure
        id="weight"
        label="Chargeable weight"
        unit="kg"
        is_bad={@is_weight_bad}
        text={session.draft.weight}
        on.write={session.write_weight(value)}
      />
      <Figure
        id="price"
        label="Total price"
        unit="USD"
        is_bad={@is_price_bad}
        text={session.draft.price}
        on.write={session.write_price(value)}
      />
    </div>
    <small class="muted">
      "Where a break is claimed, either the shipment's own chargeable weight or the break's is "
      "accepted."
    </small>
    if @is_weight_bad {
      <p role="alert">
        "Give the weight in kilograms, as a number such as 92.5 or 1200, with up to three decimals "
        "after a point."
      </p>
    } else if @is_price_bad {
      <p role="alert">"Give the price in dollars and cents, such as 412.50."</p>
    }
    <button class="primary">"Send quote"</button>
  </form>
}

view Figure(id: HtmlName, label: Str, unit: Str, is_bad: Bool, text: Str, on.write: Text) {
  <label>
    {label}
    <span class="input">
      <input
        id={id}
        aria-label={label}
        inputmode="decimal"
        autocomplete="off"
        aria-invalid={is_bad}
        value={text}
        on.input={on.write(value)}
      />
      <span>{unit}</span>
    </span>
  </label>
}
