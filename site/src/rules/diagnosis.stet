// Finds the slip behind a wrong answer, by reworking the quote until it comes out the same.
import ./card { Card, Increment }
import ./marking { Answer }
import ./pricing { Quote, Weighing, quote }
import ./rework { reprice, rework }
import ./shipment { Lot }
import ./steps { Slip }
import ./units { gram }

pub data Reworking { slips: List<Slip>, quote: Quote }

pub fn Reworking.title(self) -> Text { @slips.map(slip => slip.title).join(" + ") }

// A list of reworkings has the likeliest first, and is never empty.
pub type Finding =
  | right
  | traced(List<Reworking>)  // These give both of the answer's figures.
  | weight_traced(List<Reworking>)  // These give its weight, and nothing gives both.
  | in_weight  // The price is the right one, or else is right for the weight that was given.
  | in_price  // The weight is right.
  | untraced

pub fn Finding.reworkings(self) -> [Reworking] {
  match self {
    :traced(found) | :weight_traced(found) => found
    else => []
  }
}

pub fn Finding.likeliest(self) -> List<Slip> { @reworkings().first()?.slips else [] }

// Every slip that she may have made, each once, starting with the likeliest.
pub fn Finding.suspects(self) -> List<Slip> {
  claim if self is :right { result.is_empty() }

  var suspects = List<Slip>()
  for slip in @reworkings().flat_map(reworking => reworking.slips) {
    if not suspects.has(slip) { suspects.push(slip) }
  }

  suspects
}

pub fn diagnose(card: Card, lots: [Lot], answer: Answer) -> Finding {
  claim (result is :right) == answer.matches(quote(card, lots))

  // If one slip gives exactly this wrong answer, it's found.
  claim every slip: Slip {
    if result is not :right and answer.matches(rework(card, lots, [slip])) {
      result is :traced(found) and found.any(reworking => reworking.slips == [slip])
    }
  }

  // A working that's shown as hers comes to the price that she gave.
  claim if result is :traced(found) {
    every it in found { it.quote.pricing.total == answer.price }
  }

  right = quote(card, lots)
  if answer.matches(right) { return :right }

  singles = trace_one_slip(card, lots, answer)
  if not singles.is_empty() { return :traced(singles) }

  doubles = trace_two_slips(card, lots, answer)
  if not doubles.is_empty() { return :traced(doubles) }

  if answer.has_weight_of(right) { return :in_price }

  weighed = Slip.all.filter_map(slip => reproduce_weight(card, lots, slip, answer))
  if not weighed.is_empty() { return :weight_traced(weighed) }

  fair_prices = [right.pricing.total, pricing.price(card, answer.weight).total]
  if fair_prices.has(answer.price) { :in_weight } else { :untraced }
}

fn trace_one_slip(card: Card, lots: [Lot], answer: Answer) -> List<Reworking> {
  claim every it in result { it.quote.pricing.total == answer.price }
  claim every slip: Slip {
    if answer.matches(rework(card, lots, [slip])) { result.any(it => it.slips == [slip]) }
  }

  var found = List<Reworking>()
  for position, slip in Slip.all {
    invariant every tried in Slip.all[..position] {
      if answer.matches(rework(card, lots, [tried])) { found.any(it => it.slips == [tried]) }
    }

    if reproduce(card, lots, [slip], answer) is some(reworking) { found.push(reworking) }
  }

  found
}

fn trace_two_slips(card: Card, lots: [Lot], answer: Answer) -> List<Reworking> {
  claim every it in result { it.quote.pricing.total == answer.price }

  var found = List<Reworking>()
  for position, later in Slip.all {
    for earlier in Slip.all[..position] {
      if reproduce(card, lots, [earlier, later], answer) is some(both) { found.push(both) }
    }
  }

  found
}

fn reproduce(card: Card, lots: [Lot], slips: [Slip], answer: Answer) -> Reworking? {
  claim if answer.matches(rework(card, lots, slips)) { result is not none }
  claim if result is some(it) { it.slips == slips and it.quote.pricing.total == answer.price }

  reworked = rework(card, lots, slips)
  if answer.matches(reworked) { return Reworking { slips, quote: reworked } }
  if not is_shortened(answer, reworked, slips) { return none }

  // She may have priced all the digits on her calculator, or just those that she wrote down.
  if answer.price == reworked.pricing.total { return Reworking { slips, quote: reworked } }
  weighing = Weighing { ..reworked.weighing, chargeable: answer.weight }
  as_written = Quote { weighing, pricing: reprice(card, weighing, slips) }
  if answer.matches(as_written) { Reworking { slips, quote: as_written } } else { none }
}

fn reproduce_weight(card: Card, lots: [Lot], slip: Slip, answer: Answer) -> Reworking? {
  reworked = rework(card, lots, [slip])
  if answer.weight != reworked.weighing.chargeable and not is_shortened(answer, reworked, [slip]) {
    return none
  }

  Reworking { slips: [slip], quote: reworked }
}

// Whether the answer is an unrounded weight cut short, as 92.3 is of 92.3333. One that's on a half
// kilogram was probably rounded.
fn is_shortened(answer: Answer, reworked: Quote, slips: [Slip]) -> Bool {
  slips.has(:no_rounding)
    and (answer.weight - reworked.weighing.chargeable).abs() < 100 * gram
    and answer.weight % Increment.half_kg.weight != 0
}
