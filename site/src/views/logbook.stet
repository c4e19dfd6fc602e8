// The screen that looks back over her shipments.
import widgets/dialog
import ../rules/drill { Case, cases_kept }
import ../rules/logbook { tally }
import ../rules/progress { Progress }
import ../rules/steps { Step }
import ../rules/units { dollars }
import ../session
import ./past_cases { PastCases }
import ./route { status }

pub view Logbook() {
  <div class="logbook">
    <Totals cases={session.finished}/>
    <Standings progress={session.progress}/>
    <PastCases cases={session.finished}/>
  </div>
}

view Totals(cases: [Case]) {
  sums = tally(cases)

  <section class="paper totals">
    <header>
      <h2>
        if cases.size >= cases_kept { "Your last {cases.size} shipments" } else { "So far" }
      </h2>
      <button
        class="small"
        disabled={cases.is_empty()}
        on.click={
          detail = "This clears your credits and your logbook."
          if await dialog.confirm(
            "Start over?",
            detail: detail,
            accept: "Clear it all",
            is_destructive: true,
          ) {
            session.start_over()
          }
        }
      >
        "Start over"
      </button>
    </header>
    <dl class="stats">
      <div><dt>"Right to the cent"</dt><dd>"{sums.right} of {sums.quoted}"</dd></div>
      <div>
        <dt>"Steps signed off"</dt><dd>"{session.progress.signed_off()} of {Step.all.size}"</dd>
      </div>
      <div><dt>"Undercharged"</dt><dd>{dollars(sums.short)}</dd></div>
      <div><dt>"Overcharged"</dt><dd>{dollars(sums.over)}</dd></div>
    </dl>
  </section>
}

view Standings(progress: Progress) {
  <section class="paper">
    <h2>"Steps"</h2>
    <p class="muted">
      "A right quote earns credit for each step that changed the answer. "
      "Three credits sign a step off, and a slip starts it again, "
      "unless another step could explain your figures."
    </p>
    <ul class="list standings">
      for step in Step.all {
        <li>
          <div>
            {step.title}<small>{progress.standing(step).slips.with_noun("slip", "slips")}</small>
          </div>
          <span
            class="badge"
            class.success={progress.is_signed_off(step)}
            class.danger={progress.owes(step)}
          >
            {status(progress, step)}
          </span>
        </li>
      }
    </ul>
  </section>
}
