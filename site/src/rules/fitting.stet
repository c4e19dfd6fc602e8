// The ways in which slips can fit a wrong answer. diagnosis.stet chooses which slips to try.
import ./card { Card, Increment, band_of }
import ./diagnosis_specs {
  could_explain, gives_both_figures, gives_weight, is_habit, is_in_full_or_shortened,
  is_left_unrounded, is_price_of_any_digits, is_price_to_places, is_her_working, price_of,
}
import ./finding { Digits, Reworking }
import ./marking { Answer }
import ./meanings { is_priced_with }
import ./pricing { Pricing, Quote, Rating, Weighing, quote }
import ./rework { reprice, rework, totals_by_the_card }
import ./shipment { Lot }
import ./steps { Slip }
import ./units { Weight, divide_to_nearest, gram, kilogram }

part fitting_proofs

// A kilogram has this many parts, when a weight is kept to each of one to six decimal places.
const decimal_parts = [10, 100, 1000, 10_000, 100_000, 1_000_000]

// Finds her working, if these slips give both of her figures.
pub fn fit_both_figures(
  card: Card,
  lots: [Lot],
  right: Quote,
  slips: [Slip],
  answer: Answer,
) -> Reworking? {
  proved require quote(card, lots) returns _ and right == quote(card, lots) and 1 <= slips.size <= 2

  claim if answer.matches(rework(card, lots, slips)) { result is not none }
  claim if slips is [slip] and is_habit(card, right, slip, answer) { result is not none }
  claim if result is some(it) {
    it.slips == slips and gives_both_figures(card, lots, answer, it)
  }

  claim if result is not none and slips is [slip] and not answer.matches(right) {
    could_explain(card, lots, slip, answer)
  }

  reworked = rework(card, lots, slips)
  proof if slips == [:no_rounding] { left_unrounded(card, lots, slips) }
  proof if slips is [:no_band | :band_by_scale] { charged_as_rated(card, lots, slips, answer) }
  proof if not slips.has(:no_rounding) { is_rounded(card, lots, slips) }
  if fit_as_reworked(card, slips, reworked, answer) is some(found) { return found }
  if not claims_false_break(right.pricing, slips, reworked.pricing) { return none }
  fit_without_false_break(card, lots, slips, answer)
}

// She has the figures of `reworked`, which is what these slips give, or has shortened its weight.
// It's inline as it runs for every pair of slips, and nearly always returns at once.
inline fn fit_as_reworked(
  card: Card,
  slips: [Slip],
  reworked: Quote,
  answer: Answer,
) -> Reworking? {
  claim if answer.matches(reworked) { result is not none }
  claim if result is some(it) {
    it.slips == slips
      and not it.leaves_false_break
      and is_her_working(card, slips, reworked, answer, it)
  }

  spec exact = reworked.weighing.chargeable
  claim if slips == [:no_rounding]
      and reworked.pricing.total == price_of(card, exact, 30_000)
      and is_in_full_or_shortened(exact, answer.weight)
      and is_price_of_any_digits(card, exact, answer) {
    result is not none
  }

  if answer.matches(reworked) { return Reworking { slips, quote: reworked } }
  if not has_shortened_weight(answer, slips, reworked) { return none }
  fit_shortened_weight(card, slips, reworked, answer)
}

// She wrote the unrounded weight with fewer digits, and may have priced those or others.
fn fit_shortened_weight(card: Card, slips: [Slip], reworked: Quote, answer: Answer) -> Reworking? {
  for digits in Digits.all {
    hers = price_digits(card, slips, reworked, answer, digits) else continue
    if hers.pricing.total == answer.price { return Reworking { slips, quote: hers, digits } }
  }

  none
}

// She went without a break that only her wrong band made look cheaper. That's no second slip.
fn fit_without_false_break(card: Card, lots: [Lot], slips: [Slip], answer: Answer) -> Reworking? {
  unclaimed = slips + [:no_break]
  proof if slips is [:no_band | :band_by_scale] { charged_as_rated(card, lots, unclaimed, answer) }
  proof if not slips.has(:no_rounding) { is_rounded(card, lots, unclaimed) }
  found = try fit_as_reworked(card, unclaimed, rework(card, lots, unclaimed), answer)
  Reworking { ..found, slips, leaves_false_break: true }
}

// Finds her working as far as the weight, if this slip gives that, whatever her price is.
pub fn fit_weight_alone(card: Card, lots: [Lot], slip: Slip, answer: Answer) -> Reworking? {
  spec weight = rework(card, lots, [slip]).weighing.chargeable
  claim if result is some(it) { it.slips == [slip] and gives_weight(card, lots, answer, it) }
  claim if answer.weight == weight { result is not none }
  claim if slip == :no_rounding and diagnosis_specs.is_shortened(weight, answer.weight) {
    result is not none
  }

  claim if result is not none and not answer.has_weight_of(quote(card, lots)) {
    could_explain(card, lots, slip, answer)
  }

  reworked = rework(card, lots, [slip])
  proof if slip != :no_rounding { is_rounded(card, lots, [slip]) }
  is_hers =
    answer.weight == reworked.weighing.chargeable or has_shortened_weight(answer, [slip], reworked)
  if is_hers { Reworking { slips: [slip], quote: reworked } } else { none }
}

// She priced the shipment rightly, but gave its weight from before the rounding.
pub fn is_unrounded_beside_right_price(right: Quote, answer: Answer) -> Bool {
  claim result
    == (answer.price == right.pricing.total
      and is_in_full_or_shortened(right.weighing.greater, answer.weight))

  exact = right.weighing.greater
  answer.price == right.pricing.total
    and (answer.weight == exact or is_shortened(exact, answer.weight))
}

// Whether `reworked` claims a break only because it's in the wrong band. The right quote claims
// none, so she needn't have claimed that one.
fn claims_false_break(right: Pricing, slips: [Slip], reworked: Pricing) -> Bool {
  Pricing { own, billed, .. } = reworked
  if right.billed != right.own or billed == own or own.band == band_of(own.weight) { return false }

  // At the N rate, that's the slip to name, even if the scale weight is in the N band too.
  own.band != :normal or slips.has(:no_band)
}

fn has_shortened_weight(answer: Answer, slips: [Slip], reworked: Quote) -> Bool {
  slips.has(:no_rounding) and is_shortened(reworked.weighing.chargeable, answer.weight)
}

// Whether she wrote this weight with fewer digits, as 92.3 is of 92.3333. One that's on a half
// kilogram was probably rounded, and one that was on a half kilogram already had no digits to cut.
fn is_shortened(exact: Weight, written: Weight) -> Bool {
  claim result == diagnosis_specs.is_shortened(exact, written)

  (written - exact).abs() < 100 * gram
    and written % Increment.half_kg.weight != 0
    and exact % Increment.half_kg.weight != 0
}

// Her working, if she shortened the weight of `reworked` and priced these digits of it.
fn price_digits(
  card: Card,
  slips: [Slip],
  reworked: Quote,
  answer: Answer,
  digits: Digits,
) -> Quote? {
  match digits {
    :in_full => reworked
    :as_written => {
      weighing = Weighing { ..reworked.weighing, chargeable: answer.weight }
      priced = reprice(card, weighing, slips)
      proof if slips == [:no_rounding] { priced_by_the_card(card, weighing, slips, priced) }
      Quote { weighing, pricing: priced }
    }

    // With a second slip, too many prices would fit this.
    :to_places if slips != [:no_rounding] => none
    :to_places => Quote {
      ..reworked,
      pricing: try price_to_places(card, reworked.weighing.chargeable, answer.price),
    }
  }
}

// Finds this total by pricing the weight cut or rounded to between one and six places.
fn price_to_places(card: Card, exact: Weight, total: Int) -> Pricing? {
  claim (result is not none) == is_price_to_places(card, exact, total)
  claim if result is some(priced) { priced.total == total }

  for parts in decimal_parts {
    cut = price_fraction(card, exact * parts / kilogram, parts)
    if cut.total == total { return cut }
    rounded = price_fraction(card, divide_to_nearest(exact * parts, kilogram), parts)
    if rounded.total == total { return rounded }
  }

  none
}

// Prices `count` / `parts` kilograms. It isn't made a Weight first, since five or six places are
// finer than that, and can still tip half a cent.
fn price_fraction(card: Card, count: Size, parts: Int) -> Pricing {
  require parts > 0
  claim result.total == price_of(card, count, parts)

  weight = count * kilogram / parts
  band = band_of(weight)
  amount = divide_to_nearest(count * card.rate(band), parts)
  pricing.price_from(card, Rating { band, weight, amount })
}
