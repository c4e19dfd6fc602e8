// What the claims about tracing an answer say. This restates fitting.stet and the pricing on
// purpose, so that a mistake in one can't hide in the other. Don't merge it with them.
import ./card { Card, band_of }
import ./finding { Reworking }
import ./marking { Answer }
import ./meanings { is_priced_with }
import ./pricing { Quote, Weighing, quote }
import ./rework { is_idle_pair, rework }
import ./shipment { Lot, is_metric }
import ./steps { Slip }

// Habits are answers that count as one slip, though reworking the quote with that slip may not give
// them. The claims about blame use these, so they're said from the card and the right quote alone.

// She charges the whole weight at the N rate, or at the rate for the scale weight.
pub spec fn is_charged_in_wrong_band(card: Card, right: Quote, answer: Answer) -> Bool {
  is_charged_in(card, right, 0, answer) or is_charged_in(card, right, scale_band(right), answer)
}

// She gives the unrounded weight, with the right price or the card's price for that weight.
pub spec fn is_left_unrounded(card: Card, right: Quote, answer: Answer) -> Bool {
  exact = right.weighing.greater
  is_in_full_or_shortened(exact, answer.weight)
    and (answer.price == right.pricing.total or is_price_of_any_digits(card, exact, answer))
}

// The same habits by their slips, leaving out an unrounded weight that has only the right price.
pub spec fn is_habit(card: Card, right: Quote, slip: Slip, answer: Answer) -> Bool {
  (band, exact) = (scale_band(right), right.weighing.greater)
  match slip {
    :no_band => is_charged_in(card, right, 0, answer)
    :band_by_scale => band > 0 and is_charged_in(card, right, band, answer)
    :no_rounding =>
      is_in_full_or_shortened(exact, answer.weight) and is_price_of_any_digits(card, exact, answer)
    else => false
  }
}

// The right quote claims no break, and she charges its weight in this band. N is band 0.
spec fn is_charged_in(card: Card, right: Quote, band: Int, answer: Answer) -> Bool {
  require 0 <= band <= 4

  right.pricing.billed == right.pricing.own
    and answer.weight == right.weighing.chargeable
    and answer.price == total_for(card, (answer.weight * card.rates[band] + 15_000) / 30_000)
}

pub spec fn scale_band(right: Quote) -> Int { band_at(right.weighing.actual, 30_000) }

// An unrounded weight has many digits, and she may write some and price others.

// What she writes may be off by under 100 g, unless either weight is on a half kilogram.
pub spec fn is_shortened(exact: Int, written: Int) -> Bool {
  (written - exact).abs() < 3000 and written % 15_000 != 0 and exact % 15_000 != 0
}

pub spec fn is_in_full_or_shortened(exact: Int, written: Int) -> Bool {
  written == exact or is_shortened(exact, written)
}

// She priced this weight in full, or as she wrote it, or to some other number of places.
pub spec fn is_price_of_any_digits(card: Card, exact: Int, answer: Answer) -> Bool {
  answer.price == price_of(card, exact, 30_000)
    or answer.price == price_of(card, answer.weight, 30_000)
    or (exact % 15_000 != 0 and is_price_to_places(card, exact, answer.price))
}

// Whether it's the card's price for this weight, cut or rounded to between one and six places.
pub spec fn is_price_to_places(card: Card, exact: Int, total: Int) -> Bool {
  opaque

  any parts in [10, 100, 1000, 10_000, 100_000, 1_000_000] {
    total == price_of(card, exact * parts / 30_000, parts)
      or total == price_of(card, (exact * parts + 15_000) / 30_000, parts)
  }
}

// These say what each kind of finding means.

// Whether a reworking comes to both of her figures, in the way that its fields say. It may leave a
// break unclaimed only if it's in the wrong band, and the right quote claims none.
pub spec fn gives_both_figures(card: Card, lots: [Lot], answer: Answer, it: Reworking) -> Bool {
  reworked = rework(card, lots, it.slips)
  if not it.leaves_false_break { return is_her_working(card, it.slips, reworked, answer, it) }

  (right, hers, both) = (quote(card, lots).pricing, reworked.pricing, it.slips + [:no_break])
  it.slips.size <= 2
    and right.billed == right.own
    and hers.billed != hers.own
    and hers.own.band != band_of(hers.own.weight)
    and is_her_working(card, both, rework(card, lots, both), answer, it)
}

// Whether its quote comes to both of her figures, and is `reworked` but for the digits priced.
pub spec fn is_her_working(
  card: Card,
  slips: [Slip],
  reworked: Quote,
  answer: Answer,
  it: Reworking,
) -> Bool {
  (hers, exact) = (it.quote, reworked.weighing.chargeable)
  if answer.matches(reworked) { return hers == reworked and it.digits == :in_full }

  is_as_it_says = match it.digits {
    :in_full => hers == reworked
    :as_written => hers.weighing == Weighing { ..reworked.weighing, chargeable: answer.weight }
      and is_priced_with(card, hers.weighing, slips, hers.pricing)
    :to_places => slips == [:no_rounding]
      and hers.weighing == reworked.weighing
      and is_price_to_places(card, exact, hers.pricing.total)
  }

  slips.has(:no_rounding)
    and is_shortened(exact, answer.weight)
    and hers.pricing.total == answer.price
    and is_as_it_says
}

// Whether a reworking is just what its slips give, and comes to her weight.
pub spec fn gives_weight(card: Card, lots: [Lot], answer: Answer, it: Reworking) -> Bool {
  weight = it.quote.weighing.chargeable
  it.quote == rework(card, lots, it.slips)
    and (weight == answer.weight
      or (it.slips.has(:no_rounding) and is_shortened(weight, answer.weight)))
}

pub spec fn is_weight_unexplained(card: Card, lots: [Lot], answer: Answer) -> Bool {
  not answer.has_weight_of(quote(card, lots)) and every slip: Slip {
    rework(card, lots, [slip]).weighing.chargeable != answer.weight
  }
}

pub spec fn is_price_fair(card: Card, lots: [Lot], answer: Answer) -> Bool {
  answer.price == quote(card, lots).pricing.total
    or answer.price == pricing.price(card, answer.weight).total
}

// These say which slips may be named, and which must be.

// A weight that's on a half kilogram may also have been rounded to that.
pub spec fn could_explain_unrounded(slip: Slip, answer: Answer) -> Bool {
  slip == :no_rounding or (slip == :other_increment and answer.weight % 15_000 == 0)
}

// Converting can't explain a metric message, and only rounding can explain a weight that's on none
// of the card's increments.
pub spec fn could_explain(card: Card, lots: [Lot], slip: Slip, answer: Answer) -> Bool {
  (slip.step != :units or not is_metric(lots))
    and (answer.weight % card.increment.weight == 0 or could_explain_unrounded(slip, answer))
}

// Whether these slips are among those found, if they give the answer and aren't an idle pair.
pub spec fn is_listed(
  card: Card,
  lots: [Lot],
  answer: Answer,
  slips: [Slip],
  found: [Reworking],
) -> Bool {
  if not is_idle_pair(lots, slips) and answer.matches(rework(card, lots, slips)) {
    found.any(it => it.slips == slips)
  }
}

// These price a weight from the card alone.

// The cheapest of a weight in its own band, and each heavier break. It's in `parts` of a kilogram.
pub spec fn price_of(card: Card, weight: Int, parts: Int) -> Int {
  require parts > 0

  band = band_at(weight, parts)
  own = (weight * card.rates[band] + parts / 2) / parts
  claims = [45 * card.rates[1], 100 * card.rates[2], 300 * card.rates[3], 500 * card.rates[4]]
  total_for(card, min(own, claims[band..].min() else own))
}

spec fn band_at(weight: Int, parts: Int) -> Int {
  [45, 100, 300, 500].count(break_kg => weight >= break_kg * parts)
}

pub spec fn total_for(card: Card, amount: Int) -> Int {
  freight = max(amount, card.minimum)
  freight + (freight * card.fuel_percent + 50) / 100
}
