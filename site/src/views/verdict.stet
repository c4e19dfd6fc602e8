import icons { Icon }
import ../rules/advice { explain }
import ../rules/diagnosis { diagnose }
import ../rules/drill { Case }
import ../rules/finding { Reworking }
import ../rules/job { Job }
import ../rules/marking { Answer, credited_steps }
import ../rules/pricing { Quote, quote }
import ../rules/steps { Step }
import ../rules/units { dollars, kg }

// How a reply was marked. `children` are the buttons that lead on from it.
pub view Verdict(case: Case, children: view()) {
  right = quote(case.job.card, case.job.lots)
  answer = case.answer()

  <section class="paper verdict" aria-label="Verdict">
    <h2
      class="stamp"
      class.right={answer?.matches(right) else false}
      class.plain={answer is none}
      tabindex="-1"
      autofocus
    >
      {headline(answer, right)}
    </h2>
    <Figures answer={answer} right={right}/>
    if answer is some(given) {
      <Findings job={case.job} answer={given}/>
    } else {
      <p>"This shipment earns no credit, and counts no slip against you."</p>
    }
    <footer>children()</footer>
  </section>
}

fn headline(answer: Answer?, right: Quote) -> Text {
  given = answer else return "Not quoted"
  excess = given.price - right.pricing.total
  if excess > 0 { return "Over by {dollars(excess)}" }
  if excess < 0 { return "Short by {dollars(-excess)}" }
  if given.matches(right) { "Right to the cent" } else { "Wrong weight" }
}

view Figures(answer: Answer?, right: Quote) {
  (chargeable, billed) = (right.weighing.chargeable, right.pricing.billed.weight)

  <dl class="figures">
    <div>
      <dt>"Chargeable weight"</dt>
      <dd class="figure">{kg(chargeable)}</dd>
      if billed != chargeable { <dd>"billed as {kg(billed)}"</dd> }
      if answer is some(given) and not given.has_weight_of(right) {
        <dd class="wrong">"You gave {kg(given.weight, places: 3)}"</dd>
      }
    </div>
    <div>
      <dt>"Total price"</dt>
      <dd class="figure">{dollars(right.pricing.total)}</dd>
      if answer is some(given) and given.price != right.pricing.total {
        <dd class="wrong">"You gave {dollars(given.price)}"</dd>
      }
    </div>
  </dl>
}

view Findings(job: Job, answer: Answer) {
  finding = diagnose(job.card, job.lots, answer)

  match finding {
    :right => <Credits earned={credited_steps(job.card, job.lots, answer)}/>
    :traced(found) => <Slips lead="Your figures fit this" job={job} found={found}/>
    :weight_traced(found) => <Slips lead="Your weight fits this" job={job} found={found}/>
    :in_weight => <p>
      "The slip is in your weight, but it isn't a usual one. Check your arithmetic."
    </p>
    :in_price => <p>
      "Your weight is right, but no usual slip gives your price. Check your arithmetic."
    </p>
    :untraced => <p>
      "No usual slip gives these figures. Go through the working a line at a time."
    </p>
  }
  <Doubt steps={finding.steps_in_doubt()}/>
}

view Slips(lead: Str, job: Job, found: [Reworking]) {
  likeliest = found.first() else return

  <h3 class="eyebrow">{lead}</h3>
  for slip in likeliest.slips {
    <div class="slip">
      <h4>{slip.title}</h4>
      <p>{explain(slip, job.card, job.lots, likeliest.quote)}</p>
    </div>
  }
  if found.size > 1 {
    <h3 class="eyebrow">"It could also be"</h3>
    <ul class="others">
      for i, other in found[1..] key i {
        unexplained = other.slips.filter(slip => not likeliest.slips.has(slip))
        <li>
          <b>"{other.title()}."</b>
          for slip in unexplained { " {explain(slip, job.card, job.lots, other.quote)}" }
        </li>
      }
    </ul>
  }
}

view Doubt(steps: [Step]) {
  if steps.is_empty() { return }

  <p class="doubt">
    "Your figures can't tell which it was, so "
    for i, step in steps key i {
      if i > 0 {
        if i == steps.size - 1 { " and " } else { ", " }
      }
      <b>{step.title}</b>
    }
    if steps.size == 1 { " keeps its credits." } else { " keep their credits." }
  </p>
}

view Credits(earned: [Step]) {
  idle = Step.all.filter(step => not earned.has(step))

  if not earned.is_empty() {
    <h3 class="eyebrow">"Credit earned"</h3>
    <ul class="chips earned">
      for step in earned { <li><Icon name={icons.check}/>{step.title}</li> }
    </ul>
  }
  if not idle.is_empty() {
    <h3 class="eyebrow">"No credit, as skipping gives the same answer"</h3>
    <ul class="chips idle">
      for step in idle { <li>{step.title}</li> }
    </ul>
  }
}
