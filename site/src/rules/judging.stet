// Decides whether a job that was drawn at random is a fair test of the slip that it's sized for.
import ./card { Band, Card, Increment }
import ./diagnosis { diagnose }
import ./finding { Finding }
import ./job { Job, Purpose }
import ./marking { Answer }
import ./pricing { Pricing, Weighing, card_price, quote }
import ./recipes { recipe_for }
import ./rework { changes_price, rework }
import ./shipment { is_metric }
import ./steps { Slip }
import ./units { Weight, gram }

pub fn suits(job: Job, aim: Slip, purpose: Purpose) -> Bool {
  shows(job, aim) and is_clear_cut(job) and is_likeliest(job, aim) and match purpose {
    :opener => opens_well(job, aim)
    :practice => true
    :follow_up => settles(job, aim)
  }
}

fn shows(job: Job, aim: Slip) -> Bool {
  changes_price(job.card, job.lots, aim)
    and (recipe_for(aim).is_overdone or changes_price(job.card, job.lots, aim.step.skipped()))
}

// What she would be told if she made the slip, with either weight that she might give.
fn findings(job: Job, aim: Slip) -> List<Finding> {
  slipped = rework(job.card, job.lots, [aim])
  [slipped.weighing.chargeable, slipped.pricing.billed.weight].map(weight => {
    diagnose(job.card, job.lots, Answer { weight, price: slipped.pricing.total })
  })
}

fn is_likeliest(job: Job, aim: Slip) -> Bool {
  named = recipe_for(aim).stand_in else aim
  findings(job, aim).all(finding => finding.likeliest() == [named])
}

// Whether making the slip would restart its step. An unrounded weight also has to look unrounded
// when it's written to one place, or it couldn't be traced.
fn settles(job: Job, aim: Slip) -> Bool {
  claim every answer: Answer {
    if result and answer.matches(rework(job.card, job.lots, [aim])) {
      diagnose(job.card, job.lots, answer).sure_slips(aim.step) > 0
    }
  }

  is_plainly_round_or_not(rework(job.card, job.lots, [aim]).weighing.chargeable)
    and findings(job, aim).all(finding => finding.sure_slips(aim.step) > 0)
}

// Several pieces show at once whether she multiplies by their number. With at most two suspects,
// the next two shipments then settle which slip was hers.
fn opens_well(job: Job, aim: Slip) -> Bool {
  job.lots.all(lot => lot.count > 1)
    and findings(job, aim).all(finding => finding.suspects().size <= 2)
}

// Whether there's just one right answer, and someone who works to one place would reach it.
fn is_clear_cut(job: Job) -> Bool {
  claim if result { every_heavier_break_costs_more(job) }

  right = quote(job.card, job.lots)
  is_greater_plain(right.weighing)
    and is_rounding_plain(job, right.weighing.greater)
    and not has_tie(job.card, right.pricing)
}

// The scale weight and the bulk mustn't seem to be the same.
fn is_greater_plain(weighing: Weighing) -> Bool {
  (weighing.actual - weighing.volumetric).abs() >= 200 * gram
}

// A weight mustn't seem to be on an increment when it isn't. Converted figures can fall within a
// gram of a half kilogram, so they have to keep clear of that too.
fn is_rounding_plain(job: Job, weight: Weight) -> Bool {
  is_on_or_clear_of(weight, job.card.increment, 50 * gram)
    and (is_metric(job.lots) or is_plainly_round_or_not(weight))
}

// Whether a weight is on a half kilogram, or else couldn't seem to be when it's written to one
// place. If it could, leaving it unrounded would be taken for other slips.
fn is_plainly_round_or_not(weight: Weight) -> Bool {
  is_on_or_clear_of(weight, :half_kg, 100 * gram)
}

fn is_on_or_clear_of(weight: Weight, increment: Increment, margin: Weight) -> Bool {
  past = weight % increment.weight
  past == 0 or margin <= past <= increment.weight - margin
}

// A tie with the minimum or a heavier break gives two right ways to the price.
fn has_tie(card: Card, right: Pricing) -> Bool {
  right.billed.amount == card.minimum or Band.all.any(band => {
    claimed = pricing.claim_band(card, band)
    claimed.weight > right.billed.weight and claimed.amount <= right.freight
  })
}

// Nobody is marked wrong for claiming a heavier break that costs just the same.
pub spec fn every_heavier_break_costs_more(job: Job) -> Bool {
  right = quote(job.card, job.lots).pricing
  every break_kg in [45, 100, 300, 500] {
    weight = break_kg * 30_000
    if weight > right.billed.weight { card_price(job.card, weight) > right.total }
  }
}
