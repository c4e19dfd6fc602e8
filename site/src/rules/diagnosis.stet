// Finds the slip behind a wrong answer, by reworking the quote until it comes out the same.
import ./card { Card }
import ./diagnosis_specs {
  could_explain, could_explain_unrounded, gives_both_figures, gives_weight,
  is_charged_in_wrong_band, is_habit, is_in_full_or_shortened, is_left_unrounded, is_listed,
  is_price_fair, is_weight_unexplained,
}
import ./finding { Finding, Reworking }
import ./fitting { fit_both_figures, fit_weight_alone, is_unrounded_beside_right_price }
import ./marking { Answer }
import ./pricing { Quote, quote }
import ./rework { is_idle_pair, rework }
import ./shipment { Lot, is_metric }
import ./skipping { nothing_to_convert, skipping_weighing }
import ./steps { Slip }

// Tries the simplest explanation first: one slip, then two, and then one for her weight alone.
pub fn diagnose(card: Card, lots: [Lot], answer: Answer) -> Finding {
  claim (result is :right) == answer.matches(quote(card, lots))

  // If one slip gives exactly this wrong answer, it's found.
  claim every slip: Slip {
    if result is not :right and answer.matches(rework(card, lots, [slip])) {
      result is :traced(found) and found.any(reworking => reworking.slips == [slip])
    }
  }

  // So is a wrong band's rate, charged on the whole weight where there's no break to claim.
  claim if result is not :right and is_charged_in_wrong_band(card, quote(card, lots), answer) {
    result is :traced(found)
      and (found.any(it => it.slips == [:no_band]) or found.any(it => it.slips == [:band_by_scale]))
  }

  // An unrounded weight is named, and nothing else is, whichever of its digits she priced.
  claim if result is not :right and is_left_unrounded(card, quote(card, lots), answer) {
    not result.reworkings().is_empty() and every it in result.reworkings() {
      it.slips is [slip] and could_explain_unrounded(slip, answer)
    }
  }

  // A working that's shown as hers comes to the price that she gave.
  claim if result is :traced(found) {
    every it in found { it.quote.pricing.total == answer.price }
  }

  // If two slips together give it, they're found too, unless one slip is enough. It always is for
  // an idle pair, as `idle_pairs_are_single` shows, and for a weight that was just left unrounded.
  claim every first: Slip {
    every second: Slip {
      is_pair = Int(first) < Int(second)
        and not is_idle_pair(lots, [first, second])
        and answer.matches(rework(card, lots, [first, second]))
      if result is not :right
          and is_pair
          and not is_left_unrounded(card, quote(card, lots), answer) {
        result is :traced(found)
          and found.any(it => it.slips == [first, second] or it.slips.size == 1)
      }
    }
  }

  // The one that's named first is alone if it can be, and then is the highest in the table.
  claim every slip: Slip {
    if result is not :right and answer.matches(rework(card, lots, [slip])) {
      result.likeliest() is [named] and Int(named) <= Int(slip)
    }
  }

  // Each finding means what the page says of it.
  claim match result {
    :right => true
    :traced(found) => not found.is_empty() and every it in found {
      1 <= it.slips.size <= 2 and gives_both_figures(card, lots, answer, it)
    }
    :weight_traced(found) => not found.is_empty()
      and every it in found { it.slips.size == 1 and gives_weight(card, lots, answer, it) }
    :in_price => answer.has_weight_of(quote(card, lots))
    :in_weight => is_weight_unexplained(card, lots, answer) and is_price_fair(card, lots, answer)
    :untraced => is_weight_unexplained(card, lots, answer) and not is_price_fair(card, lots, answer)
  }

  // She's never blamed for slips that would have done no harm on this shipment.
  claim every it in result.reworkings() { rework(card, lots, it.slips) != quote(card, lots) }

  // Nor is a metric message ever explained by a slip in converting, even as one of a pair.
  claim if is_metric(lots) {
    every it in result.reworkings() {
      every slip in it.slips { slip.step != :units }
    }
  }

  right = quote(card, lots)
  if answer.matches(right) { return :right }

  proof if is_left_unrounded(card, right, answer) { fitting.off_the_increments(card, lots, answer) }
  singles = trace_one_slip(card, lots, right, answer)
  if not singles.is_empty() {
    prove singles[0].slips.size == 1
    return :traced(singles)
  }

  prove not is_habit(card, right, :no_band, answer)
  prove not is_habit(card, right, :band_by_scale, answer)
  prove not is_habit(card, right, :no_rounding, answer)

  // A pair may give these figures too, but her price shows no second slip.
  if is_unrounded_beside_right_price(right, answer) {
    return :weight_traced(trace_weight(card, lots, answer))
  }

  prove not is_left_unrounded(card, right, answer)
  doubles = trace_two_slips(card, lots, right, answer)
  if not doubles.is_empty() { return :traced(doubles) }

  if answer.has_weight_of(right) { return :in_price }

  weighed = trace_weight(card, lots, answer)
  if not weighed.is_empty() { return :weight_traced(weighed) }

  fair_prices = [right.pricing.total, pricing.price(card, answer.weight).total]
  if fair_prices.has(answer.price) { :in_weight } else { :untraced }
}

fn trace_one_slip(card: Card, lots: [Lot], right: Quote, answer: Answer) -> List<Reworking> {
  proved require quote(card, lots) returns _ and right == quote(card, lots)

  claim every it in result {
    it.slips.size == 1 and gives_both_figures(card, lots, answer, it)
  }

  claim every slip: Slip {
    if answer.matches(rework(card, lots, [slip])) {
      not result.is_empty() and Int(result[0].slips[0]) <= Int(slip)
    }
  }

  claim every slip: Slip {
    if answer.matches(rework(card, lots, [slip])) { result.any(it => it.slips == [slip]) }
  }

  claim if not answer.matches(right) {
    every it in result { could_explain(card, lots, it.slips[0], answer) }
  }

  claim every slip: Slip {
    if is_habit(card, right, slip, answer) { result.any(it => it.slips == [slip]) }
  }

  var found = List<Reworking>()
  for position, slip in Slip.all {
    invariant if not answer.matches(right) {
      every it in found { could_explain(card, lots, it.slips[0], answer) }
    }

    invariant found.is_empty() or Int(found[0].slips[0]) < position
    invariant every tried in Slip.all[..position] {
      if answer.matches(rework(card, lots, [tried])) {
        not found.is_empty() and Int(found[0].slips[0]) <= Int(tried)
      }
    }

    invariant every tried in Slip.all[..position] {
      if answer.matches(rework(card, lots, [tried])) { found.any(it => it.slips == [tried]) }
    }

    invariant every tried in Slip.all[..position] {
      if is_habit(card, right, tried, answer) { found.any(it => it.slips == [tried]) }
    }

    if fit_both_figures(card, lots, right, [slip], answer) is some(one) { found.push(one) }
  }

  found
}

fn trace_two_slips(card: Card, lots: [Lot], right: Quote, answer: Answer) -> List<Reworking> {
  proved require quote(card, lots) returns _ and right == quote(card, lots)

  claim every it in result {
    it.slips.size == 2 and gives_both_figures(card, lots, answer, it)
  }

  claim every second: Slip {
    every first: Slip {
      if Int(first) < Int(second) { is_listed(card, lots, answer, [first, second], result) }
    }
  }

  claim every it in result { not is_idle_pair(lots, it.slips) }

  var found = List<Reworking>()
  for position, later in Slip.all {
    invariant every it in found {
      it.slips.size == 2 and gives_both_figures(card, lots, answer, it)
    }

    for at, earlier in Slip.all[..position] {
      invariant every second: Slip {
        every first: Slip {
          if Int(first) < Int(second) < position or (second == later and Int(first) < at) {
            is_listed(card, lots, answer, [first, second], found)
          }
        }
      }

      if is_idle_pair(lots, [earlier, later]) { continue }
      if fit_both_figures(card, lots, right, [earlier, later], answer) is some(both) {
        found.push(both)
      }
    }
  }

  found
}

fn trace_weight(card: Card, lots: [Lot], answer: Answer) -> List<Reworking> {
  claim every it in result { it.slips.size == 1 and gives_weight(card, lots, answer, it) }
  claim if not answer.has_weight_of(quote(card, lots)) {
    every it in result { could_explain(card, lots, it.slips[0], answer) }
  }

  claim if is_in_full_or_shortened(quote(card, lots).weighing.greater, answer.weight) {
    not result.is_empty()
  }

  claim every slip: Slip {
    if rework(card, lots, [slip]).weighing.chargeable == answer.weight { not result.is_empty() }
  }

  proof skipping_weighing(card, lots, :rounding)
  Slip.all.filter_map(slip => fit_weight_alone(card, lots, slip, answer))
}

// An idle pair is never tried, as what it gives is traced to a single slip.
pub proof fn idle_pairs_are_single(card: Card, lots: [Lot], first: Slip, second: Slip) {
  require is_idle_pair(lots, [first, second])

  spec other = if first.step == :units { second } else { first }
  claim rework(card, lots, [first, second]) == rework(card, lots, [other])

  nothing_to_convert(card, lots, [first, second], [other])
}
