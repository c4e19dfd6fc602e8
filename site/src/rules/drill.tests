import ./rework { rework }
import ./steps { Slip }

fn Drill.quote_with(edit self, slips: [Slip]) {
  worked = rework(@current.job.card, @current.job.lots, slips)
  answer = Answer { weight: worked.weighing.chargeable, price: worked.pricing.total }
  @reply(@current.number, :quoted(answer))
}

test "a careful trainee has every step signed off within 30 shipments" {
  start = 100 * each(0..20)
  var drill = Drill(start)
  for round in 1..=30 {
    drill.quote_with([])
    drill.advance(start + round)
  }

  expect drill.progress.signed_off() == 8
}

test "a trainee who always skips one step is caught, and never gets credit for it" {
  step = each(Step.all)
  var drill = Drill(7)
  for seed in 1..=40 {
    drill.quote_with([step.skipped()])
    expect drill.progress.standing(step).run == 0
    drill.advance(seed)
  }

  expect drill.progress.owed.has(step.skipped())
}

test "a case takes one reply, and only from someone who was looking at it" {
  var drill = Drill(7)
  drill.advance(1)
  drill.reply(2, :gave_up)
  expect drill == Drill(7)

  drill.reply(1, :gave_up)
  drill.quote_with([])
  expect drill.current.reply is :gave_up and drill.progress == Progress()
}

test "only the latest cases are kept" {
  var drill = Drill(7)
  for seed in 1..=205 {
    drill.reply(seed, :gave_up)
    drill.advance(seed)
  }

  expect drill.finished().map(case => case.number) == List.filled_by(200, i => i + 6)
}

test "a drill reads back as it was saved" {
  var drill = Drill(7)
  drill.quote_with([])
  drill.advance(1)
  drill.quote_with([:no_count, :no_scale])
  expect json.try_decode<Drill>(json.encode(drill)) == drill
}
