import ./answers { answer_with, possible_answers }
import ./card { Band }
import ./pricing { Pricing }
import ./proposals { draw_card }
import ./samples { sample_card }
import ./shipment { Lot }
import ./units { gram, kilogram }

fn many_jobs(aim: Slip, level: Level) -> List<Job> {
  List.filled_by(40, seed => build(aim, level, seed))
}

test "a job is found for every slip, and that slip is then caught" (seed: Int, level: Level) {
  for aim in Slip.all {
    job = build(aim, level, seed)
    finding = diagnose(job.card, job.lots, answer_with(job, [aim]))
    expect finding.reworkings().any(found => found.slips == [aim])
  }
}

fn thousand_proposals(aim: Slip, level: Level, is_imperial: Bool) -> List<Job> {
  var rng = random.new(1)
  drawn = List.filled_by(1000, _ => propose(edit rng, none, recipe_for(aim), level, is_imperial))
  drawn.filter_map(job => job)
}

test "every slip suits enough proposals that the search can't run out" {
  aim = each(Slip.all)
  (level, is_imperial) = each((Level.gentle, false), (Level.full, false), (Level.full, true))
  proposals = thousand_proposals(aim, level, is_imperial or aim.step == :units)
  for purpose in [Purpose.practice, :follow_up] {
    expect proposals.count(job => suits(job, aim, purpose)) >= 10
  }
}

test "enough proposals suit the opener, which is always sized for the bulk" {
  proposals = thousand_proposals(:no_bulk, :gentle, false)
  expect proposals.count(job => suits(job, :no_bulk, :opener)) >= 10
}

test "the two weights are close, and either may be the greater" {
  weighings = many_jobs(:no_fuel, :full).map(job => pricing.weigh(job.card, job.lots))
  expect weighings.all(it => 10 * min(it.actual, it.volumetric) >= 7 * it.greater)
  expect weighings.count(it => it.actual > it.volumetric) >= 10
  expect weighings.count(it => it.actual < it.volumetric) >= 10
}

test "shipments fall near the minimum, on both sides" {
  for job in many_jobs(:no_minimum, :full) {
    rated = quote(job.card, job.lots).pricing.billed.amount
    expect job.card.minimum * 6 / 10 < rated < job.card.minimum
  }

  for job in many_jobs(:flat_minimum, :full) {
    rated = quote(job.card, job.lots).pricing.billed.amount
    expect job.card.minimum < rated < job.card.minimum * 15 / 10
  }
}

test "shipments fall near the point where a break is worth claiming, on both sides" {
  for job in many_jobs(:no_break, :full) {
    priced = quote(job.card, job.lots).pricing
    expect priced.billed.amount < priced.own.amount < priced.billed.amount * 13 / 10
  }

  for job in many_jobs(:dearer_break, :full) {
    own = quote(job.card, job.lots).pricing.own
    claimed = pricing.claim_band(job.card, own.band.next() else panic("there's a heavier band"))
    expect claimed.amount * 8 / 10 < own.amount < claimed.amount
  }
}

test "a gentle job is metric, and has one lot and no fuel" {
  expect many_jobs(:no_bulk, :gentle).all(job => job.lots.size == 1 and job.card.fuel_percent == 0)
  expect many_jobs(:no_bulk, :gentle).all(job => is_metric(job.lots))
}

test "every piece could be lifted into an aircraft" {
  for job in many_jobs(:no_count, :full) + many_jobs(:no_minimum, :full) {
    expect job.lots.all(
      lot => 8 <= lot.dimensions().height <= 200 and lot.stated_weight() >= 500 * gram
    )
  }
}

test "every break has shipments that claim it, that fall short of that, and that just pass it" {
  band = each(Band.all[1..].list())
  is_kept = each(false, true)
  jobs = List.filled_by(300, seed => {
    if is_kept { kept_job(sample_card, :no_fuel, seed) } else { build(:no_fuel, :full, seed) }
  })

  var claimed = 0, short = 0, past = 0
  for job in jobs {
    Pricing { own, billed, .. } = quote(job.card, job.lots).pricing
    cost = pricing.claim_band(job.card, band).amount
    if billed.band == band and own.band != band { claimed += 1 }
    if own.band.next() == band and cost * 8 / 10 < own.amount < cost { short += 1 }
    if own.band == band and own.weight < band.start() * 12 / 10 { past += 1 }
  }

  expect claimed >= 5 and short >= 5 and past >= 5
}

// Whether a weight is from `low` to `high` percent of a point's.
fn is_near(weight: Int, point: Int, low: Int, high: Int) -> Bool {
  point * low <= weight * 100 <= point * high
}

fn is_near_a_point(job: Job) -> Bool {
  Job { card, lots } = job
  weight = pricing.weigh(card, lots).greater
  is_near_break = [1, 2, 3, 4].any(band => {
    start = Band.all[band].start()
    worth_claiming = start * card.rates[band] / card.rates[band - 1]
    is_near(weight, worth_claiming, 83, 115) or is_near(weight, start, 97, 118)
  })

  is_near_break or is_near(weight, card.minimum * kilogram / card.rates[0], 60, 140)
}

test "whatever it's sized for, a shipment is near a point where another rule takes over" {
  for job in many_jobs(each(Slip.all), each(Level.all)) { expect is_near_a_point(job) }
}

test "taking one piece's volume, on a shipment sized for that, isn't blamed on the bulk" {
  job = build(:one_volume, :full, 0)
  finding = diagnose(job.card, job.lots, answer_with(job, [:one_volume]))
  expect finding.reworkings().map(it => it.slips) == [[:no_count], [:one_volume]]
}

test "bulk is still practiced on several pieces whose two weights are close" {
  jobs = many_jobs(:no_bulk, each(Level.all))
  close = jobs.filter(job => {
    weighing = pricing.weigh(job.card, job.lots)
    job.lots.any(lot => lot.count > 1) and 10 * weighing.actual >= 7 * weighing.volumetric
  })

  expect close.size >= 25
}

// The jobs that have inches or pounds, out of 300 that are sized for this slip.
fn imperial_jobs(aim: Slip) -> List<Job> {
  List.filled_by(300, seed => build(aim, :full, seed)).filter(job => not is_metric(job.lots))
}

fn mixture(line: Lot) -> (Bool, Bool) { (line.has_inches(), line.has_pounds()) }

test "inches and pounds come in every mixture, and two lines of a message may differ" {
  jobs = imperial_jobs(:no_fuel)
  expect 75 <= jobs.size <= 150
  expect Set.of(jobs.flat_map(job => job.lots.map(mixture))).size == 4
  expect jobs.count(job => Set.of(job.lots.map(mixture)).size == 2) >= 10
}

test "shipments in inches and pounds fall near each point too, on both sides" {
  for (aim, low, high) in [(Slip.no_minimum, 60, 100), (Slip.flat_minimum, 100, 150)] {
    jobs = imperial_jobs(aim)
    expect jobs.size >= 75
    for Job { card, lots } in jobs {
      expect is_near(quote(card, lots).pricing.billed.amount, card.minimum, low, high)
    }
  }

  for (aim, low, high) in [(Slip.no_break, 100, 130), (Slip.dearer_break, 80, 100)] {
    jobs = imperial_jobs(aim)
    expect jobs.size >= 75
    for Job { card, lots } in jobs {
      own = quote(card, lots).pricing.own
      claimed = pricing.claim_band(card, own.band.next() else panic("there's a heavier band"))
      expect is_near(own.amount, claimed.amount, low, high)
    }
  }
}

test "pieces in inches and pounds have believable sizes and weights" {
  for line in imperial_jobs(each(Slip.all)).flat_map(job => job.lots) {
    // The tallest metric piece is the largest volume on 100 × 80 cm, which is 225 cm.
    size = line.dimensions()
    expect 20 <= size.width <= size.length <= 122 and 5 <= size.height <= 225

    // In kilograms a cubic meter, that's from foam to wet sand.
    expect 10 <= line.weight() * 1_000_000 / kilogram / line.volume() <= 2000
  }
}

test "a converted weight that's left unrounded is traced, however it's written" {
  for Job { card, lots } in imperial_jobs(each(Slip.no_fuel, :no_conversion, :pounds_divided)) {
    for given in possible_answers(card, lots, :no_rounding) {
      finding = diagnose(card, lots, given)
      expect finding is :right or finding.suspects().has(:no_rounding)
    }
  }
}

fn kept_job(card: Card, aim: Slip, seed: Int) -> Job {
  build_on(card, aim, :full, seed, :practice) else panic("the card can't test {aim.name}")
}

test "a card that's kept can test any slip but one in fuel or half cents" (
  seed: Int,
  level: Level,
  has_fuel: Bool,
) {
  var rng = random.new(seed)
  card = draw_card(edit rng, has_fuel)
  for aim in Slip.all.filter(slip => slip is not :freight_chopped | :rounded_at_end) {
    found = build_on(card, aim, level, seed, :follow_up)
    expect (found is none) == (aim.step == :fuel and not has_fuel)
    if found is some(job) {
      expect job.card == card and changes_price(card, job.lots, aim)
    }
  }
}

test "a slip in half cents needs a card that has some" {
  aim = each(Slip.freight_chopped, :rounded_at_end)
  (card, is_found) = each(
    (sample_card, true),
    (Card { ..sample_card, increment: :whole_kg }, false),
    (Card { ..sample_card, rates: [650, 538, 446, 390, 342] }, false),
    (Card { ..sample_card, rates: [650, 538, 446, 390, 343] }, true),
  )
  expect (build_on(card, aim, :full, 1, :follow_up) is not none) == is_found
}

test "the search gives up on a card whose only half cents are at the N rate" {
  // A follow-up also has to change if the band is left out, and that means charging the N rate.
  card = Card { ..sample_card, rates: [651, 538, 446, 390, 342] }
  expect not rules_out(card, :freight_chopped)
  expect build_on(card, :freight_chopped, :full, 1, :follow_up) is none
}

test "on a card that's kept, shipments are near its own points, and as often in inches" {
  aim = each(Slip.all)
  jobs = List.filled_by(90, seed => kept_job(sample_card, aim, seed))
  expect jobs.all(job => job.card == sample_card and is_near_a_point(job))
  expect jobs.map(job => is_metric(job.lots))
    == List.filled_by(90, seed => is_metric(build(aim, :full, seed).lots))
}

test "on a card that's kept, shipments fall on both sides of its minimum" {
  // That's worth 11.52 kg.
  (aim, low, high) = each((Slip.no_minimum, 7_000, 11_500), (Slip.flat_minimum, 12_000, 16_000))
  for seed in 0..40 {
    weighing = pricing.weigh(sample_card, kept_job(sample_card, aim, seed).lots)
    expect low * gram <= weighing.chargeable <= high * gram
  }
}
