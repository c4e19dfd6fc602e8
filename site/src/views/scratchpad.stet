import ../rules/calculator

// The hint is a sum too, so that its results show how the pad works. She may copy its method, so it
// rounds the freight to the cent before it adds the fuel, as the card does.
const hint = "12.5 x 4.51\n56.38 + 12%"

pub view Scratchpad(notes: Str, on.write: Text) {
  live results = calculator.results(if notes.is_empty() { hint } else { notes })

  <div class="scratchpad">
    <textarea
      aria-label="Scratchpad"
      placeholder={hint}
      rows={max(6, @results.size)}
      wrap="off"
      spellcheck="false"
      autocapitalize="off"
      value={notes}
      on.input={on.write(value)}
    ></textarea>
    <ol
      class="results"
      class.hinted={notes.is_empty()}
      aria-label="Results"
      aria-hidden={notes.is_empty()}
    >
      for i, result in @results key i { <li>{result}</li> }
    </ol>
  </div>
}
