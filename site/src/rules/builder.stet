// Builds a card and a shipment on which one slip changes the price. Random code proposes them near
// a point where one rule takes over from another, and a small check decides.
import random { Rng }
import ./card { Band, Card, Increment, Rate, band_of }
import ./diagnosis { diagnose }
import ./finding { Finding }
import ./job { Job }
import ./marking { Answer }
import ./packing
import ./pricing { card_price, quote }
import ./rework { changes_price, rework, totals_by_the_card }
import ./shipment { Shipment, is_metric }
import ./steps { Slip }
import ./units { Weight, gram, kilogram }

// A gentle job is metric, and has one lot and no fuel, unless its slip needs more. A card that's
// kept keeps its fuel.
pub type Level = gentle | full

// A follow-up is for a slip that's owed, and has to settle whether she makes it. Practice needn't,
// or bulk would never be met on several pieces. The opener is a drill's first shipment.
pub type Purpose = opener | practice | follow_up

// Each row is one side of a point on the card. Its columns are percentages of that point's weight.
table Side       | low: Int | high: Int {
  under_minimum  | 65       | 96
  over_minimum   | 103      | 135
  short_of_claim | 86       | 99
  worth_claiming | 101      | 112
  past_break     | 100      | 115
}

// These two slips apply a rule where it doesn't belong, so they show only on the side where leaving
// the rule out would be harmless.
pub fn is_overdone(slip: Slip) -> Bool { slip is :dearer_break | :flat_minimum }

// Even the rarest slip suits one proposal in a hundred, so this is never reached in practice,
// unless the card is one that was kept.
const most_proposals = 20_000

// Nobody is marked wrong for claiming a heavier break that costs just the same.
spec fn every_heavier_break_costs_more(job: Job) -> Bool {
  right = quote(job.card, job.lots).pricing
  every break_kg in [45, 100, 300, 500] {
    weight = break_kg * 30_000
    if weight > right.billed.weight { card_price(job.card, weight) > right.total }
  }
}

// What every job that's built is held to, on a new card or on one that was kept.
spec fn is_sized_for(job: Job, aim: Slip, level: Level, purpose: Purpose) -> Bool {
  Job { card, lots } = job
  is_shown = changes_price(card, lots, aim)
    and (aim is :dearer_break | :flat_minimum or changes_price(card, lots, aim.step.skipped()))

  // If she makes the slip that it's sized for, that's named first, or else one in its step is.
  is_named = every answer: Answer {
    if answer.matches(rework(card, lots, [aim])) {
      diagnose(card, lots, answer).likeliest() is [named]
        and named.step == aim.step
        and (named == aim
          or aim is :pounds_as_kg | :one_volume | :one_weight | :fuel_under_minimum
            | :rounded_at_end)
    }
  }

  // On a follow-up, making that slip fits no other step's.
  is_settled = every answer: Answer {
    if purpose == :follow_up and answer.matches(rework(card, lots, [aim])) {
      diagnose(card, lots, answer).sure_slips(aim.step) > 0
    }
  }

  // The message gives weights to two places, so it mustn't be priced on digits that it leaves out.
  is_written_in_full = every lot in lots {
    if lot.stated is :grams(grams) { grams % 100 == 0 }
  }

  is_shown
    and is_named
    and is_settled
    and is_written_in_full
    and every_heavier_break_costs_more(job)
    and if level == :gentle and aim.step != :units { is_metric(lots) }
}

pub fn build(aim: Slip, level: Level, seed: Int, purpose: Purpose = :practice) -> Job {
  claim is_sized_for(result, aim, level, purpose)

  search(none, aim, level, seed, purpose) else panic("no shipment was found for {aim.name}")
}

// Gives none if this card can't test the slip.
pub fn build_on(card: Card, aim: Slip, level: Level, seed: Int, purpose: Purpose) -> Job? {
  claim if result is some(job) { job.card == card and is_sized_for(job, aim, level, purpose) }

  if rules_out(card, aim) { none } else { search(card, aim, level, seed, purpose) }
}

// No shipment could show the slip on such a card, and a search would be slow to find that out.
fn rules_out(card: Card, slip: Slip) -> Bool {
  has_half_cents = card.increment == :half_kg and card.rates.any(rate => rate % 2 == 1)
  (slip.step == :fuel and card.fuel_percent == 0)
    or (slip is :freight_chopped | :rounded_at_end and not has_half_cents)
}

// She isn't moved off her card by that shortcut when a shipment on it would have done.
pub proof fn is_rightly_ruled_out(card: Card, lots: Shipment, slip: Slip) {
  require rules_out(card, slip)
  claim not changes_price(card, lots, slip)

  spec (right, slipped) = (quote(card, lots), rework(card, lots, [slip]))
  totals_by_the_card(lots, [slip])
  prove slipped.weighing.actual == right.weighing.actual
  prove slipped.weighing.volumetric == right.weighing.volumetric
  prove slipped.weighing.chargeable == right.weighing.chargeable

  if slip is :freight_chopped or card.fuel_percent > 0 {
    spec (own, billed) = (right.pricing.own, right.pricing.billed)
    whole_cents(own.weight, card.increment, card.rate(own.band), own.amount)
    whole_cents(billed.weight, card.increment, card.rate(billed.band), billed.amount)
    prove slipped.pricing.own == own
    prove slipped.pricing.billed == billed
    prove slipped.pricing.freight == right.pricing.freight
    prove billed.weight * card.rate(billed.band) * (100 + card.fuel_percent)
      == 30_000 * (100 * billed.amount + billed.amount * card.fuel_percent)
    prove slipped.pricing.fuel == right.pricing.fuel
  } else {
    prove slipped.pricing.own == right.pricing.own
    prove slipped.pricing.billed == right.pricing.billed
  }
}

// Whole kilograms, or an even rate, leave nothing to round.
proof fn whole_cents(weight: Weight, increment: Increment, rate: Rate, amount: Int) {
  require weight % increment.weight == 0 and (increment == :whole_kg or rate % 2 == 0)
  require amount == (weight * rate + 15_000) / 30_000
  claim weight * rate == 30_000 * amount

  prove if rate % 2 == 0 { weight * rate == 30_000 * (weight / 15_000 * (rate / 2)) }
}

// Unless a card is kept, each proposal has one of its own.
fn search(kept: Card?, aim: Slip, level: Level, seed: Int, purpose: Purpose) -> Job? {
  claim if result is some(job) { is_sized_for(job, aim, level, purpose) }
  claim if result is some(job) and kept is some(card) { job.card == card }

  // This is settled first, or the shipments that suit more often would crowd out the others.
  var rng = random.new(seed)
  is_imperial = aim.step == :units or (level == :full and rng.below(3) == 0)
  for _ in 0..most_proposals {
    job = propose(edit rng, kept, aim, level, is_imperial) else continue
    if suits(job, aim, purpose) { return job }
  }

  none
}

fn suits(job: Job, aim: Slip, purpose: Purpose) -> Bool {
  shows(job, aim) and is_clear_cut(job) and is_likeliest(job, aim) and match purpose {
    :opener => opens_well(job, aim)
    :practice => true
    :follow_up => settles(job, aim)
  }
}

fn shows(job: Job, aim: Slip) -> Bool {
  changes_price(job.card, job.lots, aim)
    and (is_overdone(aim) or changes_price(job.card, job.lots, aim.step.skipped()))
}

// What she would be told if she made the slip, with either weight that she might give.
fn findings(job: Job, aim: Slip) -> List<Finding> {
  slipped = rework(job.card, job.lots, [aim])
  [slipped.weighing.chargeable, slipped.pricing.billed.weight].map(weight => {
    diagnose(job.card, job.lots, Answer { weight, price: slipped.pricing.total })
  })
}

fn is_likeliest(job: Job, aim: Slip) -> Bool {
  findings(job, aim).all(finding => finding.likeliest() == [stand_in(aim)])
}

// Whether making the slip would restart its step. An unrounded weight also has to look unrounded
// when it's written to one place, or it couldn't be traced.
fn settles(job: Job, aim: Slip) -> Bool {
  claim every answer: Answer {
    if result and answer.matches(rework(job.card, job.lots, [aim])) {
      diagnose(job.card, job.lots, answer).sure_slips(aim.step) > 0
    }
  }

  is_plainly_round_or_not(rework(job.card, job.lots, [aim]).weighing.chargeable)
    and findings(job, aim).all(finding => finding.sure_slips(aim.step) > 0)
}

// Whether a weight is on a half kilogram, or else couldn't seem to be when it's written to one
// place.
fn is_plainly_round_or_not(weight: Weight) -> Bool {
  half_kg = Increment.half_kg.weight
  past = weight % half_kg
  past == 0 or 100 * gram <= past <= half_kg - 100 * gram
}

// Several pieces show at once whether she multiplies by their number. With at most two suspects,
// the next two shipments then settle which slip was hers.
fn opens_well(job: Job, aim: Slip) -> Bool {
  job.lots.all(lot => lot.count > 1)
    and findings(job, aim).all(finding => finding.suspects().size <= 2)
}

// These slips give a likelier slip's figures on every shipment. Each can at least be taken for one
// in its own step.
table stand_in(slip: Slip) -> Slip {
  :pounds_as_kg       => :no_conversion
  :one_volume         => :no_count
  :one_weight         => :no_count
  :fuel_under_minimum => :no_fuel
  :rounded_at_end     => :fuel_chopped
  else                => slip
}

// Rules out ties, which have two right answers, and weights so near an increment that they'd seem
// to be on it to someone who works to one place. Converted figures can fall within a gram of a half
// kilogram, where an unrounded weight would be taken for other slips, so they're kept farther away.
fn is_clear_cut(job: Job) -> Bool {
  claim if result { every_heavier_break_costs_more(job) }

  right = quote(job.card, job.lots)
  (weighing, billed) = (right.weighing, right.pricing.billed)
  past = weighing.greater % job.card.increment.weight
  is_tied = Band.all.any(band => {
    claimed = pricing.claim_band(job.card, band)
    claimed.weight > billed.weight and claimed.amount <= right.pricing.freight
  })

  (past == 0 or 50 * gram <= past <= job.card.increment.weight - 50 * gram)
    and (is_metric(job.lots) or is_plainly_round_or_not(weighing.greater))
    and (weighing.actual - weighing.volumetric).abs() >= 200 * gram
    and billed.amount != job.card.minimum
    and not is_tied
}

// An imperial job has some inches or pounds.
fn propose(edit rng: Rng, kept: Card?, aim: Slip, level: Level, is_imperial: Bool) -> Job? {
  claim if result is some(job) {
    every lot in job.lots {
      if lot.stated is :grams(grams) { grams % 100 == 0 }
    }
  }

  claim if result is some(job) { is_metric(job.lots) != is_imperial }
  claim if result is some(job) and kept is some(card) { job.card == card }

  card = kept
    else draw_card(edit rng, has_fuel: aim.step == :fuel or (level == :full and rng.chance(0.7)))
  side = draw_side(edit rng, aim)
  greater = draw_point(edit rng, card, side) * rng.between(side.low, side.high) / 100

  // The other weight is seldom far behind, so a glance won't tell which is the greater. But unless
  // one piece's bulk outweighs the scale, taking it alone looks just like leaving the bulk out. The
  // same goes the other way for one piece's weight. Taking inches for centimeters looks like it
  // too, unless another lot is in centimeters and its bulk outweighs the scale.
  share = if aim is :one_volume | :one_weight | :inches_as_cm {
    rng.between(22, 45)
  } else {
    rng.between(76, 97)
  }

  lesser = greater * share / 100
  (actual, volumetric) = if rng.chance(0.55) { (lesser, greater) } else { (greater, lesser) }
  volume = volumetric * card.divisor.cm3_per_kg / kilogram

  is_mixed = aim is :compared_by_lot | :rounded_by_lot | :inches_as_cm
    or (level == :full and rng.chance(0.4))

  // Whole inches and pounds are coarse, and can carry a small shipment well away from its point.
  // It's packed again if so, or small ones would seldom have them.
  for _ in 0..10 {
    lots = packing.pack(edit rng, actual, volume, is_mixed, is_imperial)
    is_near = (pricing.weigh(card, lots).greater - greater).abs() <= greater / 50
    if not is_imperial or (is_near and not is_metric(lots)) { return Job { card, lots } }
  }

  none
}

fn draw_card(edit rng: Rng, has_fuel: Bool) -> Card {
  var rates: [Rate; 5] = [rng.between(540, 920); 5]
  for band in 1..5 { rates[band] = rates[band - 1] * rng.between(78, 88) / 100 }

  Card {
    divisor: if rng.chance(0.7) { :standard } else { :express },
    increment: if rng.chance(0.7) { :half_kg } else { :whole_kg },
    minimum: 500 * rng.between(15, 28),
    rates,
    fuel_percent: if has_fuel { rng.between(8, 24) } else { 0 },
  }
}

fn draw_side(edit rng: Rng, aim: Slip) -> Side {
  match aim {
    :flat_minimum => :over_minimum
    :dearer_break => :short_of_claim

    // A minimum or a claimed break is in whole cents already, so this rare slip can't show there.
    :rounded_at_end => [Side.over_minimum, :short_of_claim, :past_break][rng.below(3)]
    else => Side.all[rng.below(Side.all.size)]
  }
}

// Gives the weight at which the minimum stops applying, a break becomes worth claiming, or a band
// starts.
fn draw_point(edit rng: Rng, card: Card, side: Side) -> Weight {
  heavier = Band.all[rng.between(1, Band.all.size - 1)]
  lighter = band_of(heavier.start() - 1)

  match side {
    :under_minimum | :over_minimum => card.minimum * kilogram / card.rate(:normal)
    :short_of_claim | :worth_claiming => heavier.start() * card.rate(heavier) / card.rate(lighter)
    :past_break => heavier.start()
  }
}
