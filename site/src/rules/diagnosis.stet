// Finds the slip behind a wrong answer, by reworking the quote until it comes out the same.
import ./card { Card, Increment, band_of }
import ./diagnosis_specs {
  could_explain, could_explain_unrounded, gives_both_figures, gives_weight,
  is_charged_in_wrong_band, is_habit, is_in_full_or_shortened, is_left_unrounded, is_listed,
  is_price_fair, is_price_of_any_digits, is_price_to_places, is_same_but_for_digits,
  is_weight_unexplained, price_of,
}
import ./finding { Finding, Reworking }
import ./marking { Answer }
import ./meanings { is_priced_with }
import ./pricing { Pricing, Quote, Rating, Weighing, quote }
import ./rework { is_idle_pair, reprice, rework, totals_by_the_card }
import ./shipment { Lot, is_metric }
import ./skipping { nothing_to_convert, skipping_weighing }
import ./steps { Slip }
import ./units { Weight, divide_to_nearest, gram, kilogram }

part diagnosis_proofs

// The milligrams in a kilogram.
const milligrams = 1_000_000

// What each of a weight's first six decimal places is worth, in milligrams.
const places = [100_000, 10_000, 1000, 100, 10, 1]

pub fn diagnose(card: Card, lots: [Lot], answer: Answer) -> Finding {
  claim (result is :right) == answer.matches(quote(card, lots))

  // If one slip gives exactly this wrong answer, it's found.
  claim every slip: Slip {
    if result is not :right and answer.matches(rework(card, lots, [slip])) {
      result is :traced(found) and found.any(reworking => reworking.slips == [slip])
    }
  }

  // So is a wrong band's rate, charged on the whole weight where there's no break to claim.
  claim if result is not :right and is_charged_in_wrong_band(card, quote(card, lots), answer) {
    result is :traced(found)
      and (found.any(it => it.slips == [:no_band]) or found.any(it => it.slips == [:band_by_scale]))
  }

  // An unrounded weight is named, and nothing else is, whichever of its digits she priced.
  claim if result is not :right and is_left_unrounded(card, quote(card, lots), answer) {
    not result.reworkings().is_empty() and every it in result.reworkings() {
      it.slips is [slip] and could_explain_unrounded(slip, answer)
    }
  }

  // A working that's shown as hers comes to the price that she gave.
  claim if result is :traced(found) {
    every it in found { it.quote.pricing.total == answer.price }
  }

  // If two slips together give it, they're found too, unless one slip is enough. It always is for
  // an idle pair, as `idle_pairs_are_single` shows, and for a weight that was just left unrounded.
  claim every first: Slip {
    every second: Slip {
      is_pair = Int(first) < Int(second)
        and not is_idle_pair(lots, [first, second])
        and answer.matches(rework(card, lots, [first, second]))
      if result is not :right
          and is_pair
          and not is_left_unrounded(card, quote(card, lots), answer) {
        result is :traced(found)
          and found.any(it => it.slips == [first, second] or it.slips.size == 1)
      }
    }
  }

  // The one that's named first is alone if it can be, and then is the highest in the table.
  claim every slip: Slip {
    if result is not :right and answer.matches(rework(card, lots, [slip])) {
      result.likeliest() is [named] and Int(named) <= Int(slip)
    }
  }

  // Each finding means what the page says of it.
  claim match result {
    :right => true
    :traced(found) => not found.is_empty() and every it in found {
      1 <= it.slips.size <= 2 and gives_both_figures(card, lots, answer, it)
    }
    :weight_traced(found) => not found.is_empty()
      and every it in found { it.slips.size == 1 and gives_weight(card, lots, answer, it) }
    :in_price => answer.has_weight_of(quote(card, lots))
    :in_weight => is_weight_unexplained(card, lots, answer) and is_price_fair(card, lots, answer)
    :untraced => is_weight_unexplained(card, lots, answer) and not is_price_fair(card, lots, answer)
  }

  // She's never blamed for slips that would have done no harm on this shipment.
  claim every it in result.reworkings() { rework(card, lots, it.slips) != quote(card, lots) }

  // Nor is a metric message ever explained by a slip in converting, even as one of a pair.
  claim if is_metric(lots) {
    every it in result.reworkings() {
      every slip in it.slips { slip.step != :units }
    }
  }

  right = quote(card, lots)
  if answer.matches(right) { return :right }

  proof if is_left_unrounded(card, right, answer) { off_the_increments(card, lots, answer) }
  singles = trace_one_slip(card, lots, right, answer)
  if not singles.is_empty() {
    prove singles[0].slips.size == 1
    return :traced(singles)
  }

  prove not is_habit(card, right, :no_band, answer)
  prove not is_habit(card, right, :band_by_scale, answer)
  prove not is_habit(card, right, :no_rounding, answer)

  // The right price beside an unrounded weight needs no second slip to explain it.
  if answer.price != right.pricing.total or not has_unrounded_weight(card, lots, answer) {
    prove not is_left_unrounded(card, right, answer)
    doubles = trace_two_slips(card, lots, right, answer)
    if not doubles.is_empty() { return :traced(doubles) }
  }

  if answer.has_weight_of(right) { return :in_price }

  weighed = trace_weight(card, lots, answer)
  if not weighed.is_empty() { return :weight_traced(weighed) }

  fair_prices = [right.pricing.total, pricing.price(card, answer.weight).total]
  if fair_prices.has(answer.price) { :in_weight } else { :untraced }
}

fn trace_one_slip(card: Card, lots: [Lot], right: Quote, answer: Answer) -> List<Reworking> {
  proved require quote(card, lots) returns _ and right == quote(card, lots)

  claim every it in result {
    it.slips.size == 1 and gives_both_figures(card, lots, answer, it)
  }

  claim every slip: Slip {
    if answer.matches(rework(card, lots, [slip])) {
      not result.is_empty() and Int(result[0].slips[0]) <= Int(slip)
    }
  }

  claim every slip: Slip {
    if answer.matches(rework(card, lots, [slip])) { result.any(it => it.slips == [slip]) }
  }

  claim if not answer.matches(right) {
    every it in result { could_explain(card, lots, it.slips[0], answer) }
  }

  claim every slip: Slip {
    if is_habit(card, right, slip, answer) { result.any(it => it.slips == [slip]) }
  }

  var found = List<Reworking>()
  for position, slip in Slip.all {
    invariant if not answer.matches(right) {
      every it in found { could_explain(card, lots, it.slips[0], answer) }
    }

    invariant found.is_empty() or Int(found[0].slips[0]) < position
    invariant every tried in Slip.all[..position] {
      if answer.matches(rework(card, lots, [tried])) {
        not found.is_empty() and Int(found[0].slips[0]) <= Int(tried)
      }
    }

    invariant every tried in Slip.all[..position] {
      if answer.matches(rework(card, lots, [tried])) { found.any(it => it.slips == [tried]) }
    }

    invariant every tried in Slip.all[..position] {
      if is_habit(card, right, tried, answer) { found.any(it => it.slips == [tried]) }
    }

    if reproduce(card, lots, right, [slip], answer) is some(reworking) { found.push(reworking) }
  }

  found
}

fn trace_two_slips(card: Card, lots: [Lot], right: Quote, answer: Answer) -> List<Reworking> {
  proved require quote(card, lots) returns _ and right == quote(card, lots)

  claim every it in result {
    it.slips.size == 2 and gives_both_figures(card, lots, answer, it)
  }

  claim every second: Slip {
    every first: Slip {
      if Int(first) < Int(second) { is_listed(card, lots, answer, [first, second], result) }
    }
  }

  claim every it in result { not is_idle_pair(lots, it.slips) }

  var found = List<Reworking>()
  for position, later in Slip.all {
    invariant every it in found {
      it.slips.size == 2 and gives_both_figures(card, lots, answer, it)
    }

    invariant every second: Slip {
      every first: Slip {
        if Int(first) < Int(second) < position {
          is_listed(card, lots, answer, [first, second], found)
        }
      }
    }

    for at, earlier in Slip.all[..position] {
      invariant every second: Slip {
        every first: Slip {
          if Int(first) < Int(second) < position or (second == later and Int(first) < at) {
            is_listed(card, lots, answer, [first, second], found)
          }
        }
      }

      if is_idle_pair(lots, [earlier, later]) { continue }
      if reproduce(card, lots, right, [earlier, later], answer) is some(both) { found.push(both) }
    }
  }

  found
}

// So an answer that an idle pair gives is traced, as one that a single slip gives.
pub proof fn idle_pairs_are_single(card: Card, lots: [Lot], first: Slip, second: Slip) {
  require is_idle_pair(lots, [first, second])

  spec other = if first.step == :units { second } else { first }
  claim rework(card, lots, [first, second]) == rework(card, lots, [other])

  nothing_to_convert(card, lots, [first, second], [other])
}

// Finds her working, if these slips give both of her figures.
fn reproduce(card: Card, lots: [Lot], right: Quote, slips: [Slip], answer: Answer) -> Reworking? {
  proved require quote(card, lots) returns _ and right == quote(card, lots) and 1 <= slips.size <= 2

  claim if answer.matches(rework(card, lots, slips)) { result is not none }
  claim if slips is [slip] and is_habit(card, right, slip, answer) { result is not none }
  claim if result is some(it) {
    it.slips == slips and gives_both_figures(card, lots, answer, it)
  }

  claim if result is not none and slips is [slip] and not answer.matches(right) {
    could_explain(card, lots, slip, answer)
  }

  reworked = rework(card, lots, slips)
  proof if slips == [:no_rounding] { left_unrounded(card, lots, slips) }
  proof if slips is [:no_band | :band_by_scale] { charged_as_rated(card, lots, slips, answer) }
  proof if not slips.has(:no_rounding) { is_rounded(card, lots, slips) }
  if fit(card, slips, reworked, answer) is some(hers) { return Reworking { slips, quote: hers } }
  if not claims_false_break(right.pricing, slips, reworked.pricing) { return none }

  unclaimed = slips + [:no_break]
  proof if slips is [:no_band | :band_by_scale] { charged_as_rated(card, lots, unclaimed, answer) }
  proof if not slips.has(:no_rounding) { is_rounded(card, lots, unclaimed) }
  Reworking { slips, quote: try fit(card, unclaimed, rework(card, lots, unclaimed), answer) }
}

// A wrong band's rate can make a break look cheaper. If the right quote claims none, she needn't
// have claimed that one, and it's no second slip if she didn't.
fn claims_false_break(right: Pricing, slips: [Slip], reworked: Pricing) -> Bool {
  Pricing { own, billed, .. } = reworked
  if right.billed != right.own or billed == own or own.band == band_of(own.weight) { return false }

  // At the N rate, that's the slip to name, even if the scale weight is in the N band too.
  own.band != :normal or slips.has(:no_band)
}

// Fits her answer to `reworked`, which is what these slips give.
fn fit(card: Card, slips: [Slip], reworked: Quote, answer: Answer) -> Quote? {
  claim if answer.matches(reworked) { result is not none }
  claim if result is some(hers) { is_same_but_for_digits(card, slips, reworked, answer, hers) }
  spec exact = reworked.weighing.chargeable
  claim if slips == [:no_rounding]
      and reworked.pricing.total == price_of(card, exact, 30_000)
      and is_in_full_or_shortened(exact, answer.weight)
      and is_price_of_any_digits(card, exact, answer) {
    result is not none
  }

  if answer.matches(reworked) { return reworked }
  if not is_shortened(answer, reworked, slips) { return none }

  // She may have priced all the digits on her calculator, or just those that she wrote down.
  if answer.price == reworked.pricing.total { return reworked }
  weighing = Weighing { ..reworked.weighing, chargeable: answer.weight }
  as_written = Quote { weighing, pricing: reprice(card, weighing, slips) }
  proof if slips == [:no_rounding] {
    priced_by_the_card(card, weighing, slips, as_written.pricing)
  }

  if answer.matches(as_written) { return as_written }

  // Or she kept some other number of places. With a second slip, too many prices would fit that.
  if slips != [:no_rounding] { return none }
  Quote {
    ..reworked,
    pricing: try price_to_places(card, reworked.weighing.chargeable, answer.price),
  }
}

// Finds this total by pricing the weight cut or rounded to between one and six places.
fn price_to_places(card: Card, weight: Weight, total: Int) -> Pricing? {
  claim (result is not none) == is_price_to_places(card, weight, total)
  claim if result is some(priced) { priced.total == total }

  for place in places {
    (exact, unit) = (weight * milligrams, kilogram * place)
    cut = price_milligrams(card, exact / unit * place)
    if cut.total == total { return cut }
    rounded = price_milligrams(card, divide_to_nearest(exact, unit) * place)
    if rounded.total == total { return rounded }
  }

  none
}

// Five or six places are finer than a Weight, and can still tip half a cent.
fn price_milligrams(card: Card, fine: Size) -> Pricing {
  claim result.total == price_of(card, fine, 1_000_000)

  weight = fine * kilogram / milligrams
  band = band_of(weight)
  amount = divide_to_nearest(fine * card.rate(band), milligrams)
  pricing.price_from(card, Rating { band, weight, amount })
}

fn has_unrounded_weight(card: Card, lots: [Lot], answer: Answer) -> Bool {
  claim result == is_in_full_or_shortened(quote(card, lots).weighing.greater, answer.weight)

  proof skipping_weighing(card, lots, :rounding)
  reproduce_weight(card, lots, :no_rounding, answer) is not none
}

fn trace_weight(card: Card, lots: [Lot], answer: Answer) -> List<Reworking> {
  claim every it in result { it.slips.size == 1 and gives_weight(card, lots, answer, it) }
  claim if not answer.has_weight_of(quote(card, lots)) {
    every it in result { could_explain(card, lots, it.slips[0], answer) }
  }

  claim if is_in_full_or_shortened(quote(card, lots).weighing.greater, answer.weight) {
    not result.is_empty()
  }

  claim every slip: Slip {
    if rework(card, lots, [slip]).weighing.chargeable == answer.weight { not result.is_empty() }
  }

  proof skipping_weighing(card, lots, :rounding)
  Slip.all.filter_map(slip => reproduce_weight(card, lots, slip, answer))
}

fn reproduce_weight(card: Card, lots: [Lot], slip: Slip, answer: Answer) -> Reworking? {
  claim if result is some(it) { it.slips == [slip] and gives_weight(card, lots, answer, it) }
  claim if answer.weight == rework(card, lots, [slip]).weighing.chargeable { result is not none }
  claim if slip == :no_rounding
      and diagnosis_specs.is_shortened(
        rework(card, lots, [slip]).weighing.chargeable,
        answer.weight,
      ) {
    result is not none
  }

  claim if result is not none and not answer.has_weight_of(quote(card, lots)) {
    could_explain(card, lots, slip, answer)
  }

  reworked = rework(card, lots, [slip])
  proof if slip != :no_rounding { is_rounded(card, lots, [slip]) }
  if answer.weight != reworked.weighing.chargeable and not is_shortened(answer, reworked, [slip]) {
    return none
  }

  Reworking { slips: [slip], quote: reworked }
}

// Whether the answer is an unrounded weight cut short, as 92.3 is of 92.3333. One that's on a half
// kilogram was probably rounded, and one that was on a half kilogram already had no digits to cut.
fn is_shortened(answer: Answer, reworked: Quote, slips: [Slip]) -> Bool {
  claim result
    == (slips.has(:no_rounding)
      and diagnosis_specs.is_shortened(reworked.weighing.chargeable, answer.weight))

  slips.has(:no_rounding)
    and (answer.weight - reworked.weighing.chargeable).abs() < 100 * gram
    and answer.weight % Increment.half_kg.weight != 0
    and reworked.weighing.chargeable % Increment.half_kg.weight != 0
}
