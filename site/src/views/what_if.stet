// Shows where a shipment falls on its card, and lets her try the weights around it.
import ../rules/curve { Rule }
import ../rules/job { Job }
import ../rules/marking { Answer }
import ../rules/pricing { quote }
import ../rules/units { dollars, kg }
import ./chart { Chart }

pub view WhatIf(job: Job, answer: Answer?) {
  live right = quote(job.card, job.lots)
  live points = curve.points_around(job.card, @right)

  // The slider counts the card's increments.
  var increments = @right.weighing.chargeable / job.card.increment.weight
  live probe = curve.point_at(job.card, @increments * job.card.increment.weight)

  <section class="paper">
    <h2>"Where it falls on the card"</h2>
    <Chart points={@points} quote={@right} probe={@probe} answer={answer}/>
    <label class="what-if">
      "What if the chargeable weight were different?"
      <input
        type="range"
        min={@points[0].weight / job.card.increment.weight}
        max={@points[@points.size - 1].weight / job.card.increment.weight}
        aria-valuetext={kg(@probe.weight)}
        value={edit @increments}
      />
    </label>
    <p class="reading">
      <b>{kg(@probe.weight)}</b> " costs " <b>{dollars(@probe.total)}</b> ", {reason(@probe.rule)}."
    </p>
  </section>
}

fn reason(rule: Rule) -> Text {
  match rule {
    :minimum => "since the minimum applies"
    :rated(band) => "at the {band.label} rate"
    :claimed(band) => "since it's cheaper as {band.from_kg}\u{a0}kg"
  }
}
