// Finds the slip behind a wrong answer, by reworking the quote until it comes out the same.
import ./card { Card, Increment, band_of }
import ./finding { Finding, Reworking }
import ./habits { is_charged_in_wrong_band, is_left_unrounded, is_price_to_places }
import ./marking { Answer }
import ./meanings { is_priced_with }
import ./pricing { Pricing, Quote, Rating, Weighing, quote }
import ./rework { reprice, rework, totals_by_the_card }
import ./shipment { Lot, is_metric }
import ./skipping { nothing_to_convert, skipping_weighing }
import ./steps { Slip }
import ./units { Weight, divide_to_nearest, gram, kilogram }

part diagnosis_proofs

// The milligrams in a kilogram.
const milligrams = 1_000_000

// What each of a weight's first six decimal places is worth, in milligrams.
const places = [100_000, 10_000, 1000, 100, 10, 1]

// An unrounded weight may be written with fewer digits than it has, as 92.3 is of 92.3333.
spec fn is_cut_short(answer: Answer, reworked: Quote, slips: [Slip]) -> Bool {
  slips.has(:no_rounding)
    and (answer.weight - reworked.weighing.chargeable).abs() < 3000
    and answer.weight % 15_000 != 0
    and reworked.weighing.chargeable % 15_000 != 0
}

// Whether a working comes to both of her figures, and is `reworked` but for the digits priced.
spec fn is_hers(card: Card, slips: [Slip], reworked: Quote, answer: Answer, worked: Quote) -> Bool {
  if answer.matches(reworked) { return worked == reworked }

  is_as_written = worked.weighing == Weighing { ..reworked.weighing, chargeable: answer.weight }
    and is_priced_with(card, worked.weighing, slips, worked.pricing)
  is_to_places = slips == [:no_rounding]
    and worked.weighing == reworked.weighing
    and is_price_to_places(card, reworked.weighing.chargeable, worked.pricing.total)
  is_cut_short(answer, reworked, slips)
    and worked.pricing.total == answer.price
    and (worked == reworked or is_as_written or is_to_places)
}

// Whether a reworking is what its slips give, and comes to both of her figures. One in the wrong
// band may also leave a break unclaimed, if the right quote claims none.
spec fn gives_answer(card: Card, lots: [Lot], answer: Answer, it: Reworking) -> Bool {
  reworked = rework(card, lots, it.slips)
  if is_hers(card, it.slips, reworked, answer, it.quote) { return true }

  (right, hers, both) = (quote(card, lots).pricing, reworked.pricing, it.slips + [:no_break])
  it.slips.size <= 2
    and right.billed == right.own
    and hers.billed != hers.own
    and hers.own.band != band_of(hers.own.weight)
    and is_hers(card, both, rework(card, lots, both), answer, it.quote)
}

spec fn gives_weight(card: Card, lots: [Lot], answer: Answer, it: Reworking) -> Bool {
  it.quote == rework(card, lots, it.slips)
    and (it.quote.weighing.chargeable == answer.weight or is_cut_short(answer, it.quote, it.slips))
}

// A weight that's on a half kilogram may also have been rounded to that.
spec fn is_for_unrounded(slip: Slip, answer: Answer) -> Bool {
  slip == :no_rounding or (slip == :other_increment and answer.weight % 15_000 == 0)
}

spec fn is_weight_unexplained(card: Card, lots: [Lot], answer: Answer) -> Bool {
  not answer.has_weight_of(quote(card, lots)) and every slip: Slip {
    rework(card, lots, [slip]).weighing.chargeable != answer.weight
  }
}

spec fn is_price_fair(card: Card, lots: [Lot], answer: Answer) -> Bool {
  answer.price == quote(card, lots).pricing.total
    or answer.price == pricing.price(card, answer.weight).total
}

pub fn diagnose(card: Card, lots: [Lot], answer: Answer) -> Finding {
  claim (result is :right) == answer.matches(quote(card, lots))

  // If one slip gives exactly this wrong answer, it's found.
  claim every slip: Slip {
    if result is not :right and answer.matches(rework(card, lots, [slip])) {
      result is :traced(found) and found.any(reworking => reworking.slips == [slip])
    }
  }

  // So is a wrong band's rate, charged on the whole weight where there's no break to claim.
  claim if result is not :right and is_charged_in_wrong_band(card, quote(card, lots), answer) {
    result is :traced(found)
      and (found.any(it => it.slips == [:no_band]) or found.any(it => it.slips == [:band_by_scale]))
  }

  // An unrounded weight is named, and nothing else is, whichever of its digits she priced.
  claim if result is not :right and is_left_unrounded(card, quote(card, lots), answer) {
    not result.reworkings().is_empty()
      and every it in result.reworkings() { it.slips is [slip] and is_for_unrounded(slip, answer) }
  }

  // A working that's shown as hers comes to the price that she gave.
  claim if result is :traced(found) {
    every it in found { it.quote.pricing.total == answer.price }
  }

  // If two slips together give it, they're found too, unless one slip is enough. It always is for
  // an idle pair, as `idle_pairs_are_single` shows, and for a weight that was just left unrounded.
  claim every first: Slip {
    every second: Slip {
      is_pair = Int(first) < Int(second)
        and not is_idle_pair(lots, [first, second])
        and answer.matches(rework(card, lots, [first, second]))
      if result is not :right
          and is_pair
          and not is_left_unrounded(card, quote(card, lots), answer) {
        result is :traced(found)
          and found.any(it => it.slips == [first, second] or it.slips.size == 1)
      }
    }
  }

  // The one that's named first is alone if it can be, and then is the highest in the table.
  claim every slip: Slip {
    if result is not :right and answer.matches(rework(card, lots, [slip])) {
      result.likeliest() is [named] and Int(named) <= Int(slip)
    }
  }

  // Each finding means what the page says of it.
  claim match result {
    :right => true
    :traced(found) => not found.is_empty() and every it in found {
      1 <= it.slips.size <= 2 and gives_answer(card, lots, answer, it)
    }
    :weight_traced(found) => not found.is_empty()
      and every it in found { it.slips.size == 1 and gives_weight(card, lots, answer, it) }
    :in_price => answer.has_weight_of(quote(card, lots))
    :in_weight => is_weight_unexplained(card, lots, answer) and is_price_fair(card, lots, answer)
    :untraced => is_weight_unexplained(card, lots, answer) and not is_price_fair(card, lots, answer)
  }

  // She's never blamed for slips that would have done no harm on this shipment.
  claim every it in result.reworkings() { rework(card, lots, it.slips) != quote(card, lots) }

  // Nor is a metric message ever explained by a slip in converting, even as one of a pair.
  claim if is_metric(lots) {
    every it in result.reworkings() {
      every slip in it.slips { slip.step != :units }
    }
  }

  right = quote(card, lots)
  if answer.matches(right) { return :right }

  proof if is_left_unrounded(card, right, answer) { off_the_increments(card, lots, answer) }
  singles = trace_one_slip(card, lots, right, answer)
  if not singles.is_empty() {
    prove singles[0].slips.size == 1
    return :traced(singles)
  }

  prove not is_habit(card, right, :no_band, answer)
  prove not is_habit(card, right, :band_by_scale, answer)
  prove not is_habit(card, right, :no_rounding, answer)

  // The right price beside an unrounded weight needs no second slip to explain it.
  if answer.price != right.pricing.total or not has_unrounded_weight(card, lots, answer) {
    prove not is_left_unrounded(card, right, answer)
    doubles = trace_two_slips(card, lots, right, answer)
    if not doubles.is_empty() { return :traced(doubles) }
  }

  if answer.has_weight_of(right) { return :in_price }

  weighed = trace_weight(card, lots, answer)
  if not weighed.is_empty() { return :weight_traced(weighed) }

  fair_prices = [right.pricing.total, pricing.price(card, answer.weight).total]
  if fair_prices.has(answer.price) { :in_weight } else { :untraced }
}

fn trace_one_slip(card: Card, lots: [Lot], right: Quote, answer: Answer) -> List<Reworking> {
  proved require quote(card, lots) returns _ and right == quote(card, lots)

  claim every it in result { it.slips.size == 1 and gives_answer(card, lots, answer, it) }
  claim every slip: Slip {
    if answer.matches(rework(card, lots, [slip])) {
      not result.is_empty() and Int(result[0].slips[0]) <= Int(slip)
    }
  }

  claim every slip: Slip {
    if answer.matches(rework(card, lots, [slip])) { result.any(it => it.slips == [slip]) }
  }

  claim if not answer.matches(right) {
    every it in result { could_explain(card, lots, it.slips[0], answer) }
  }

  claim every slip: Slip {
    if is_habit(card, right, slip, answer) { result.any(it => it.slips == [slip]) }
  }

  var found = List<Reworking>()
  for position, slip in Slip.all {
    invariant if not answer.matches(right) {
      every it in found { could_explain(card, lots, it.slips[0], answer) }
    }

    invariant found.is_empty() or Int(found[0].slips[0]) < position
    invariant every tried in Slip.all[..position] {
      if answer.matches(rework(card, lots, [tried])) {
        not found.is_empty() and Int(found[0].slips[0]) <= Int(tried)
      }
    }

    invariant every tried in Slip.all[..position] {
      if answer.matches(rework(card, lots, [tried])) { found.any(it => it.slips == [tried]) }
    }

    invariant every tried in Slip.all[..position] {
      if is_habit(card, right, tried, answer) { found.any(it => it.slips == [tried]) }
    }

    if reproduce(card, lots, right, [slip], answer) is some(reworking) { found.push(reworking) }
  }

  found
}

fn trace_two_slips(card: Card, lots: [Lot], right: Quote, answer: Answer) -> List<Reworking> {
  proved require quote(card, lots) returns _ and right == quote(card, lots)

  claim every it in result { it.slips.size == 2 and gives_answer(card, lots, answer, it) }
  claim every second: Slip {
    every first: Slip {
      if Int(first) < Int(second) { is_listed(card, lots, answer, [first, second], result) }
    }
  }

  claim every it in result { not is_idle_pair(lots, it.slips) }

  var found = List<Reworking>()
  for position, later in Slip.all {
    invariant every it in found { it.slips.size == 2 and gives_answer(card, lots, answer, it) }
    invariant every second: Slip {
      every first: Slip {
        if Int(first) < Int(second) < position {
          is_listed(card, lots, answer, [first, second], found)
        }
      }
    }

    for at, earlier in Slip.all[..position] {
      invariant every second: Slip {
        every first: Slip {
          if Int(first) < Int(second) < position or (second == later and Int(first) < at) {
            is_listed(card, lots, answer, [first, second], found)
          }
        }
      }

      if is_idle_pair(lots, [earlier, later]) { continue }
      if reproduce(card, lots, right, [earlier, later], answer) is some(both) { found.push(both) }
    }
  }

  found
}

// With nothing to convert, a slip in converting adds nothing to another, which was tried alone.
fn is_idle_pair(lots: [Lot], slips: [Slip]) -> Bool {
  slips is [first, second] and (first.step == :units or second.step == :units) and is_metric(lots)
}

// So an answer that an idle pair gives is traced, as one that a single slip gives.
pub proof fn idle_pairs_are_single(card: Card, lots: [Lot], first: Slip, second: Slip) {
  require is_idle_pair(lots, [first, second])

  spec other = if first.step == :units { second } else { first }
  claim rework(card, lots, [first, second]) == rework(card, lots, [other])

  nothing_to_convert(card, lots, [first, second], [other])
}

// Whether these slips are among those found, if they give the answer and aren't an idle pair.
spec fn is_listed(
  card: Card,
  lots: [Lot],
  answer: Answer,
  slips: [Slip],
  found: [Reworking],
) -> Bool {
  if not is_idle_pair(lots, slips) and answer.matches(rework(card, lots, slips)) {
    found.any(it => it.slips == slips)
  }
}

// Finds her working, if these slips give both of her figures.
fn reproduce(card: Card, lots: [Lot], right: Quote, slips: [Slip], answer: Answer) -> Reworking? {
  proved require quote(card, lots) returns _ and right == quote(card, lots) and 1 <= slips.size <= 2

  claim if answer.matches(rework(card, lots, slips)) { result is not none }
  claim if slips is [slip] and is_habit(card, right, slip, answer) { result is not none }
  claim if result is some(it) { it.slips == slips and gives_answer(card, lots, answer, it) }
  claim if result is not none and slips is [slip] and not answer.matches(right) {
    could_explain(card, lots, slip, answer)
  }

  reworked = rework(card, lots, slips)
  proof if slips == [:no_rounding] { left_unrounded(card, lots, slips, answer) }
  proof if slips is [:no_band | :band_by_scale] { charged_as_rated(card, lots, slips, answer) }
  proof if not slips.has(:no_rounding) { is_rounded(card, lots, slips) }
  if fit(card, slips, reworked, answer) is some(hers) { return Reworking { slips, quote: hers } }
  if not claims_false_break(right.pricing, slips, reworked.pricing) { return none }

  unclaimed = slips + [:no_break]
  proof if slips is [:no_band | :band_by_scale] { charged_as_rated(card, lots, unclaimed, answer) }
  proof if not slips.has(:no_rounding) { is_rounded(card, lots, unclaimed) }
  Reworking { slips, quote: try fit(card, unclaimed, rework(card, lots, unclaimed), answer) }
}

// A wrong band's rate can make a break look cheaper. If the right quote claims none, she needn't
// have claimed that one, and it's no second slip if she didn't.
fn claims_false_break(right: Pricing, slips: [Slip], reworked: Pricing) -> Bool {
  Pricing { own, billed, .. } = reworked
  if right.billed != right.own or billed == own or own.band == band_of(own.weight) { return false }

  // At the N rate, that's the slip to name, even if the scale weight is in the N band too.
  own.band != :normal or slips.has(:no_band)
}

// Fits her answer to `reworked`, which is what these slips give.
fn fit(card: Card, slips: [Slip], reworked: Quote, answer: Answer) -> Quote? {
  claim if answer.matches(reworked) { result is not none }
  claim if result is some(hers) { is_hers(card, slips, reworked, answer, hers) }
  claim if slips == [:no_rounding] and is_priced_short(card, reworked, answer) {
    result is not none
  }

  if answer.matches(reworked) { return reworked }
  if not is_shortened(answer, reworked, slips) { return none }

  // She may have priced all the digits on her calculator, or just those that she wrote down.
  if answer.price == reworked.pricing.total { return reworked }
  weighing = Weighing { ..reworked.weighing, chargeable: answer.weight }
  as_written = Quote { weighing, pricing: reprice(card, weighing, slips) }
  proof if slips == [:no_rounding] {
    priced_by_the_card(card, weighing, slips, as_written.pricing)
  }

  if answer.matches(as_written) { return as_written }

  // Or she kept some other number of places. With a second slip, too many prices would fit that.
  if slips != [:no_rounding] { return none }
  Quote {
    ..reworked,
    pricing: try price_to_places(card, reworked.weighing.chargeable, answer.price),
  }
}

// Finds this total by pricing the weight cut or rounded to between one and six places.
fn price_to_places(card: Card, weight: Weight, total: Int) -> Pricing? {
  claim (result is not none) == is_price_to_places(card, weight, total)
  claim if result is some(priced) { priced.total == total }

  for place in places {
    (exact, unit) = (weight * milligrams, kilogram * place)
    cut = price_milligrams(card, exact / unit * place)
    if cut.total == total { return cut }
    rounded = price_milligrams(card, divide_to_nearest(exact, unit) * place)
    if rounded.total == total { return rounded }
  }

  none
}

// Five or six places are finer than a Weight, and can still tip half a cent.
fn price_milligrams(card: Card, fine: Size) -> Pricing {
  claim result.total == habits.price_of(card, fine, 1_000_000)

  weight = fine * kilogram / milligrams
  band = band_of(weight)
  amount = divide_to_nearest(fine * card.rate(band), milligrams)
  pricing.price_from(card, Rating { band, weight, amount })
}

fn has_unrounded_weight(card: Card, lots: [Lot], answer: Answer) -> Bool {
  claim result == habits.is_written(quote(card, lots).weighing.greater, answer)

  proof skipping_weighing(card, lots, :rounding)
  reproduce_weight(card, lots, :no_rounding, answer) is not none
}

fn trace_weight(card: Card, lots: [Lot], answer: Answer) -> List<Reworking> {
  claim every it in result { it.slips.size == 1 and gives_weight(card, lots, answer, it) }
  claim if not answer.has_weight_of(quote(card, lots)) {
    every it in result { could_explain(card, lots, it.slips[0], answer) }
  }

  claim if habits.is_written(quote(card, lots).weighing.greater, answer) { not result.is_empty() }
  claim every slip: Slip {
    if rework(card, lots, [slip]).weighing.chargeable == answer.weight { not result.is_empty() }
  }

  proof skipping_weighing(card, lots, :rounding)
  Slip.all.filter_map(slip => reproduce_weight(card, lots, slip, answer))
}

fn reproduce_weight(card: Card, lots: [Lot], slip: Slip, answer: Answer) -> Reworking? {
  claim if result is some(it) { it.slips == [slip] and gives_weight(card, lots, answer, it) }
  claim if answer.weight == rework(card, lots, [slip]).weighing.chargeable { result is not none }
  claim if is_cut_short(answer, rework(card, lots, [slip]), [slip]) { result is not none }
  claim if result is not none and not answer.has_weight_of(quote(card, lots)) {
    could_explain(card, lots, slip, answer)
  }

  reworked = rework(card, lots, [slip])
  proof if slip != :no_rounding { is_rounded(card, lots, [slip]) }
  if answer.weight != reworked.weighing.chargeable and not is_shortened(answer, reworked, [slip]) {
    return none
  }

  Reworking { slips: [slip], quote: reworked }
}

// Whether the answer is an unrounded weight cut short, as 92.3 is of 92.3333. One that's on a half
// kilogram was probably rounded, and one that was on a half kilogram already had no digits to cut.
fn is_shortened(answer: Answer, reworked: Quote, slips: [Slip]) -> Bool {
  claim result == is_cut_short(answer, reworked, slips)

  slips.has(:no_rounding)
    and (answer.weight - reworked.weighing.chargeable).abs() < 100 * gram
    and answer.weight % Increment.half_kg.weight != 0
    and reworked.weighing.chargeable % Increment.half_kg.weight != 0
}
