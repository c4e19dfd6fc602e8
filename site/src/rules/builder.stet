// Searches for a job on which one slip changes the price. proposals.stet draws them at random, and
// judging.stet decides which will do.
import random
import ./card { Card, Increment, Rate }
import ./diagnosis { diagnose }
import ./job { Job, Level, Purpose }
import ./judging { every_heavier_break_costs_more, suits }
import ./marking { Answer }
import ./pricing { quote }
import ./proposals { propose }
import ./recipes { recipe_for }
import ./rework { changes_price, rework, totals_by_the_card }
import ./shipment { Shipment, is_metric }
import ./steps { Slip }
import ./units { Weight }

part builder_proofs

// Even the rarest slip suits one proposal in a hundred, so this is never reached in practice,
// unless the card is one that was kept.
const most_proposals = 20_000

// What every job that's built is held to, on a new card or on one that was kept.
spec fn is_sized_for(job: Job, aim: Slip, level: Level, purpose: Purpose) -> Bool {
  Job { card, lots } = job
  is_shown = changes_price(card, lots, aim)
    and (aim is :dearer_break | :flat_minimum or changes_price(card, lots, aim.step.skipped()))

  // If she makes the slip that it's sized for, that's named first, or else one in its step is.
  is_named = every answer: Answer {
    if answer.matches(rework(card, lots, [aim])) {
      diagnose(card, lots, answer).likeliest() is [named]
        and named.step == aim.step
        and (named == aim
          or aim is :pounds_as_kg | :one_volume | :one_weight | :fuel_under_minimum
            | :rounded_at_end)
    }
  }

  // On a follow-up, making that slip fits no other step's.
  is_settled = every answer: Answer {
    if purpose == :follow_up and answer.matches(rework(card, lots, [aim])) {
      diagnose(card, lots, answer).sure_slips(aim.step) > 0
    }
  }

  // The message gives weights to two places, so it mustn't be priced on digits that it leaves out.
  is_written_in_full = every lot in lots {
    if lot.stated is :grams(grams) { grams % 100 == 0 }
  }

  is_shown
    and is_named
    and is_settled
    and is_written_in_full
    and every_heavier_break_costs_more(job)
    and if level == :gentle and aim.step != :units { is_metric(lots) }
}

pub fn build(aim: Slip, level: Level, seed: Int, purpose: Purpose = :practice) -> Job {
  claim is_sized_for(result, aim, level, purpose)

  search(none, aim, level, seed, purpose) else panic("no shipment was found for {aim.name}")
}

// Gives none if this card can't test the slip.
pub fn build_on(card: Card, aim: Slip, level: Level, seed: Int, purpose: Purpose) -> Job? {
  claim if result is some(job) { job.card == card and is_sized_for(job, aim, level, purpose) }

  if rules_out(card, aim) { none } else { search(card, aim, level, seed, purpose) }
}

// No shipment could show the slip on such a card, and a search would be slow to find that out.
fn rules_out(card: Card, slip: Slip) -> Bool {
  has_half_cents = card.increment == :half_kg and card.rates.any(rate => rate % 2 == 1)
  recipe = recipe_for(slip)
  (recipe.needs_fuel and card.fuel_percent == 0) or (recipe.needs_half_cents and not has_half_cents)
}

// Unless a card is kept, each proposal has one of its own.
fn search(kept: Card?, aim: Slip, level: Level, seed: Int, purpose: Purpose) -> Job? {
  claim if result is some(job) { is_sized_for(job, aim, level, purpose) }
  claim if result is some(job) and kept is some(card) { job.card == card }

  // This is settled first, or the shipments that suit more often would crowd out the others.
  var rng = random.new(seed)
  is_imperial = aim.step == :units or (level == :full and rng.below(3) == 0)
  recipe = recipe_for(aim)
  for _ in 0..most_proposals {
    job = propose(edit rng, kept, recipe, level, is_imperial) else continue
    if suits(job, aim, purpose) { return job }
  }

  none
}
