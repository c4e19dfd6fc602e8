import random { Rng }
import ./answers { answer_with, possible_answers }
import ./card { Card }
import ./pricing
import ./progress { progress_with }
import ./samples { bulky, imperial, sample_card }

// A new drill whose first shipment is this one.
pub fn starting_with(job: Job) -> Drill {
  fresh = Drill(1)
  Drill { ..fresh, current: Case { ..fresh.current, job } }
}

fn Drill.quote_with(edit self, slips: [Slip]) {
  @reply(copy @current, :quoted(answer_with(@current.job, slips)))
}

// Quotes this many cases rightly, starting with the one that's open, if any. `start` picks them.
fn Drill.quote_rightly(edit self, count: Int, start: Int) -> List<Case> {
  var cases = List<Case>()
  for number in 1..=count {
    @advance(1000 * start + number)
    @quote_with([])
    cases.push(@current)
  }

  cases
}

test "a careful trainee has every step signed off within 30 shipments" {
  start = 100 * each(0..20)
  var drill = Drill(start)
  for round in 1..=30 {
    drill.quote_with([])
    drill.advance(start + round)
  }

  expect drill.progress.signed_off() == 9
}

test "a trainee who always skips one step is caught, and never gets credit for it" {
  step = each(Step.all)
  var drill = Drill(7)
  for seed in 1..=40 {
    drill.quote_with([step.skipped()])
    expect drill.progress.standing(step).run == 0
    drill.advance(seed)
  }

  expect drill.progress.owed.has(step.skipped())
}

test "someone who always takes one piece's volume is soon caught, and only in that step" {
  // A first visit has the seed 1, and starting over has any.
  start = each(1..=60)
  var drill = Drill(start)
  for number in 1..=30 {
    drill.quote_with([:one_volume])
    if number == 3 { expect drill.progress.standing(:pieces).slips > 0 }
    drill.advance(start + number)
  }

  expect Step.all.filter(step => drill.progress.standing(step).slips > 0) == [:pieces]
}

test "someone who always takes one piece's weight is caught, and only in that step" {
  start = each(1..=20)
  var drill = Drill(start)
  for number in 1..=30 {
    drill.quote_with([:one_weight])
    drill.advance(100 * start + number)
  }

  expect Step.all.filter(step => drill.progress.standing(step).slips > 0) == [:pieces]
}

// A drill that owes just this slip, with two credits in its step, and has moved on from `number`.
// She asks to stay if a card is given.
fn following_up(slip: Slip, number: Int, seed: Int, kept: Card? = none) -> Drill {
  progress = progress_with(slip.step, 2, owed: [slip])
  var current = Case { ..Drill(1).current, number, reply: :gave_up }
  if kept is some(card) { current.job.card = card }
  var drill = Drill { progress, current, past: [], focus: none, is_staying: kept is not none }
  drill.advance(seed)
  drill
}

test "making the slip that a follow-up was sized for starts its step again" (
  seed: Int,
  is_gentle: Bool,
) {
  for slip in Slip.all {
    dealt = following_up(slip, if is_gentle { 1 } else { 3 }, seed)
    for answer in possible_answers(dealt.current.job.card, dealt.current.job.lots, slip) {
      var drill = copy dealt
      drill.reply(dealt.current, :quoted(answer))
      expect drill.progress.standing(slip.step) == progress.Standing { run: 0, slips: 1 }
    }
  }
}

test "a case takes one reply, and only from someone who was looking at it" {
  var drill = Drill(7)
  drill.advance(1)
  drill.reply(Case { ..drill.current, number: 2 }, :gave_up)
  drill.reply(Drill(8).current, :gave_up)
  expect drill == Drill(7)

  drill.reply(Drill(7).current, :gave_up)
  drill.quote_with([])
  expect drill.current.reply is :gave_up and drill.progress == Progress()
}

test "only the latest cases are kept" {
  var drill = Drill(7)
  for seed in 1..=205 {
    drill.reply(copy drill.current, :gave_up)
    drill.advance(seed)
  }

  expect drill.finished().map(case => case.number) == List.filled_by(200, i => i + 6)
}

test "a drill reads back as it was saved" {
  var drill = Drill(7)
  drill.quote_with([])
  drill.advance(1)
  drill.quote_with([:no_count, :no_scale])
  expect json.try_decode<Drill>(json.encode(drill)) == drill
}

// What a trainee might do with a case. One who's late is looking at the case before.
type Move =
  | right
  | slip(Slip)
  | slips(Slip, Slip)
  | give_up
  | late
  | next
  | choose(Step?)
  | stay(Bool)

// The rules of README.md, kept with plain lists.
data Model { runs: List<Int> = List.filled(9, 0), owed: List<Slip> = [] }

fn Model.mark(edit self, job: Job, answer: Answer) {
  Job { card, lots } = job
  right = pricing.quote(card, lots)
  if answer.matches(right) {
    for step in Step.all {
      if not answer.matches(rework(card, lots, [step.skipped()])) { @runs[Int(step)] += 1 }
    }

    @owed.retain(slip => rework(card, lots, [slip]).pricing.total == right.pricing.total)
    return
  }

  found = diagnose(card, lots, answer).reworkings().map(it => it.slips)
  for step in Step.all {
    is_in_all = found.all(slips => slips.any(slip => slip.step == step))
    if is_in_all and not found.is_empty() { @runs[Int(step)] = 0 }
  }

  for slip in reverse found.flat_map(slips => slips) {
    @owed.retain(other => other != slip)
    @owed.insert(0, slip)
  }
}

fn draw_move(edit rng: Rng) -> Move {
  (first, second) = (Slip.all[rng.below(Slip.all.size)], Slip.all[rng.below(Slip.all.size)])
  match rng.below(13) {
    0..=2 => :right
    3 => :slip(first)
    4 => :slips(first, second)
    5 => :give_up
    6 => :late
    7 => :choose(if rng.chance(0.5) { first.step } else { none })
    8 => :stay(rng.chance(0.5))
    else => :next
  }
}

test "a drill that outgrows its logbook agrees with a plain model" {
  var rng = random.new(each(0..3))
  var drill = Drill(rng.below(1000)), model = Model {}
  while drill.current.number <= 220 {
    (case, move) = (copy drill.current, draw_move(edit rng))
    slips: List<Slip> = match move {
      :slip(one) => [one]
      :slips(first, second) => [first, second]
      else => []
    }

    answer = answer_with(case.job, slips)
    match move {
      :right | :slip(_) | :slips(_, _) => {
        drill.reply(case, :quoted(answer))
        if case.reply is :waiting { model.mark(case.job, answer) }
      }
      :give_up => drill.reply(case, :gave_up)
      :late => drill.reply(Case { ..case, number: case.number - 1 }, :quoted(answer))
      :next => drill.advance(rng.below(1_000_000_000))
      :choose(step) => drill.focus = step
      :stay(is_staying) => drill.is_staying = is_staying
    }

    expect Step.all.map(step => Int(drill.progress.standing(step).run)) == model.runs
    expect drill.progress.owed == model.owed
  }

  expect 50 <= drill.past.count(case => case.is_on_same_card()) <= 150
  expect json.try_decode<Drill>(json.encode(drill)) == drill
}

test "the first three shipments are gentle, and later ones never stop mixing lots and adding fuel" {
  var drill = Drill(7)
  drill.focus = :band
  for seed in 1..=200 {
    drill.reply(copy drill.current, :gave_up)
    drill.advance(seed)
  }

  jobs = drill.past.map(case => case.job)
  expect jobs[..3].all(job => job.lots.size == 1 and job.card.fuel_percent == 0)
  for some_jobs in jobs.chunks(40) {
    expect some_jobs.count(job => job.lots.size > 1) >= 5
    expect some_jobs.count(job => job.card.fuel_percent > 0) >= 15
  }
}

test "the first three shipments are metric, unless she has chosen to convert units" {
  start = each(1..=40)
  var free = Drill(start), converting = Drill { ..Drill(start), focus: :units }
  expect free.quote_rightly(3, start).all(case => is_metric(case.job.lots))
  expect converting.quote_rightly(3, start)[1..]
    .all(case => changes_price(case.job.card, case.job.lots, :no_conversion))
}

test "over a long run, a quarter to a half of messages have inches or pounds" {
  start = each(1..=3)
  var drill = Drill { ..Drill(start), focus: each(none, some(Step.band)) }
  expect 100 <= drill.quote_rightly(400, start).count(case => not is_metric(case.job.lots)) <= 200
}

test "inches that were taken for centimeters are settled by the next shipment" {
  var drill = starting_with(Job { card: sample_card, lots: imperial() })
  drill.quote_with([:inches_as_cm])
  expect drill.progress.owed == [:inches_as_cm, :no_bulk, :one_volume]
  expect Step.all.all(step => drill.progress.standing(step).slips == 0)

  drill.advance(each(1..=40))
  expect changes_price(drill.current.job.card, drill.current.job.lots, :inches_as_cm)
  drill.quote_with([:inches_as_cm])
  expect Step.all.filter(step => drill.progress.standing(step).slips > 0) == [:units]
}

const no_fuel_card = Card { ..sample_card, fuel_percent: 0 }
const whole_kg_card = Card { ..sample_card, increment: :whole_kg }

// A drill that has given up on its first shipment, and asks to stay on this card.
fn staying_on(card: Card) -> Drill {
  var drill = starting_with(Job { card, lots: bulky() })
  drill.reply(copy drill.current, :gave_up)
  drill.is_staying = true
  drill
}

// The same, but if the card has no fuel, she has already had that step signed off.
fn staying_for_good(card: Card) -> Drill {
  if card.fuel_percent > 0 { return staying_on(card) }
  Drill { ..staying_on(card), progress: progress_with(:fuel, 3) }
}

test "someone who's always right keeps her card, and meets every step that it can test" {
  card = each(sample_card, no_fuel_card, whole_kg_card)
  var drill = staying_for_good(card)
  carrier = drill.current.carrier()
  cases = drill.quote_rightly(60, each(1..=20))
  expect cases.all(it => it.is_on_same_card() and it.job.card == card and it.carrier() == carrier)
  expect drill.progress.signed_off() == 9

  priced = cases.map(case => pricing.quote(card, case.job.lots).pricing)
  expect priced.any(it => it.billed.amount < card.minimum)
  expect priced.any(it => it.billed.weight > it.own.weight)
  expect priced.any(it => it.billed == it.own and it.billed.amount > card.minimum)
  expect cases[..2].all(case => is_metric(case.job.lots))
}

test "on a card that's kept, about two messages in five still have inches or pounds" {
  var drill = staying_for_good(each(sample_card, no_fuel_card, whole_kg_card))
  cases = List.filled_by(10, start => drill.quote_rightly(100, start)).flat_map(cases => cases)
  expect 360 <= cases.count(case => not is_metric(case.job.lots)) <= 460
}

test "a follow-up stays on a card that can test its slip, and still settles it" (seed: Int) {
  for slip in Slip.all {
    dealt = following_up(slip, 3, seed, kept: sample_card)
    expect dealt.current.is_on_same_card() and dealt.current.job.card == sample_card
    for answer in possible_answers(sample_card, dealt.current.job.lots, slip) {
      var drill = copy dealt
      drill.reply(dealt.current, :quoted(answer))
      expect drill.progress.standing(slip.step) == progress.Standing { run: 0, slips: 1 }
    }
  }
}

test "a card that can't test the slip that's owed is replaced, and she stays on the new one" {
  (slip, card) = each(
    (Slip.no_fuel, no_fuel_card),
    (Slip.fuel_chopped, no_fuel_card),
    (Slip.freight_chopped, whole_kg_card),
    (Slip.rounded_at_end, whole_kg_card),
  )
  var drill = following_up(slip, 3, each(1..=10), kept: card)
  follow_up = copy drill.current
  expect follow_up.card_source is :replaced and not follow_up.is_on_same_card()
  expect changes_price(follow_up.job.card, follow_up.job.lots, slip)

  drill.quote_with([])
  drill.advance(99)
  expect drill.current.is_on_same_card() and drill.current.job.card == follow_up.job.card
  expect drill.current.carrier() == follow_up.carrier()
}

test "a step that she chose costs her the card only if the card can't test it at all" {
  (card, step) = (each(sample_card, no_fuel_card, whole_kg_card), each(Step.all))
  for seed in 1..=20 {
    var drill = staying_on(card)
    drill.focus = step
    drill.advance(seed)
    job = drill.current.job
    expect drill.current.is_on_same_card() == (step != :fuel or card.fuel_percent > 0)
    expect step.slips().any(slip => changes_price(job.card, job.lots, slip))
  }
}

test "once she stops staying, she's dealt just what she would have been" (seed: Int) {
  var stayed = staying_on(sample_card), moved = staying_on(sample_card)
  moved.is_staying = false
  stayed.advance(1)
  moved.advance(1)
  stayed.is_staying = false
  stayed.reply(copy stayed.current, :gave_up)
  moved.reply(copy moved.current, :gave_up)
  stayed.advance(seed)
  moved.advance(seed)
  expect stayed.current == moved.current and stayed.current.card_source is :drawn
}

test "someone who stays on her first card is moved to one with fuel once only that is left" {
  start = each(1..=100)
  var drill = Drill(1)
  drill.quote_with([])
  drill.is_staying = true
  while drill.progress.signed_off() < 8 {
    case = drill.quote_rightly(1, 100 * start + drill.current.number)[0]
    expect case.is_on_same_card() and case.job.card == Drill(1).current.job.card
    expect case.number <= 37
  }

  cases = drill.quote_rightly(40 - drill.current.number, start)
  (first, later) = (cases[0], cases[1..])
  expect first.card_source is :replaced and first.job.card.fuel_percent > 0 and drill.is_staying
  expect later.all(case => case.is_on_same_card() and case.job.card == first.job.card)
  expect drill.progress.signed_off() == 9
}

test "someone who's always right finishes, whenever she stays and whichever weight she gives" (
  seed: Int,
  toggled_at: List<u8>,
  gives_break: Bool,
) {
  var rng = random.new(seed), drill = Drill(seed)
  drill.is_staying = each(true, false)
  for number in 1..=40 {
    right = pricing.quote(drill.current.job.card, drill.current.job.lots)
    weight = if gives_break { right.pricing.billed.weight } else { right.weighing.chargeable }
    drill.reply(copy drill.current, :quoted(Answer { weight, price: right.pricing.total }))
    if toggled_at.has(u8(number)) { drill.is_staying = not drill.is_staying }
    drill.advance(rng.below(1_000_000_000))
  }

  expect drill.progress.signed_off() == 9
}

test "with just the fuel left, a slip that's owed or a step that she chose still keeps her card" {
  var drill = staying_on(no_fuel_card)
  while drill.progress.signed_off() < 8 { _ = drill.quote_rightly(1, drill.current.number) }

  drill.focus = :breaks
  expect drill.quote_rightly(5, 1).all(case => case.is_on_same_card())

  drill.advance(1)
  drill.quote_with([:no_scale, :no_bulk])
  drill.focus = none
  drill.advance(2)
  expect not drill.progress.owed.is_empty() and drill.current.is_on_same_card()
}
