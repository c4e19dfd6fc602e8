// Works a quote as a trainee might, with some steps left out or altered.
import ./card { Band, Card, Divisor, Increment, band_of }
import ./conversion { elevenths, side_used, weight_used }
import ./meanings { is_priced_with, is_weighed_with }
import ./pricing { Pricing, Quote, Rating, Weighing }
import ./shipment { Lot, is_metric }
import ./steps { Slip }
import ./units { Cents, Weight, divide_to_nearest, kilogram, weight_from_parts }

// Unrounded sides give millionths of a cubic centimeter, which are kept until they've been totaled.
const millionths = 1_000_000

pub fn rework(card: Card, lots: [Lot], slips: [Slip]) -> Quote {
  claim is_weighed_with(card, lots, slips, result.weighing)
  claim is_priced_with(card, result.weighing, slips, result.pricing)

  // Any difference from the right quote comes from the slips, and not from the reworking.
  claim if slips.is_empty() { result == pricing.quote(card, lots) }

  // Nor do slips in converting make any, if there was nothing to convert.
  claim if is_metric(lots) and every slip in slips { slip.step == :units } {
    result == pricing.quote(card, lots)
  }

  weighing = reweigh(card, lots, slips)
  prove if are_idle(lots, slips) { weighing == pricing.weigh(card, lots) } by {
    weighed_by_the_card(card, lots, slips, weighing)
  }

  Quote { weighing, pricing: reprice(card, weighing, slips) }
}

spec fn are_idle(lots: [Lot], slips: [Slip]) -> Bool {
  every slip in slips { slip.step == :units and is_metric(lots) }
}

proof fn weighed_by_the_card(card: Card, lots: [Lot], slips: [Slip], weighing: Weighing) {
  require are_idle(lots, slips) and is_weighed_with(card, lots, slips, weighing)
  claim weighing == pricing.weigh(card, lots)

  totals_by_the_card(lots, slips)
  prove weighing.actual == lots.sum(lot => lot.weight())
  prove weighing.volume == lots.sum(lot => lot.volume())
  prove weighing.volumetric == pricing.volumetric_weight(weighing.volume, card.divisor)
}

// If the lots are converted and totaled rightly, the finer totals are the card's own, scaled up.
pub proof fn totals_by_the_card(lots: [Lot], slips: [Slip]) {
  require every slip in slips {
    slip.step != :pieces and (slip.step != :units or is_metric(lots))
  }

  claim lots.sum(lot => meanings.scale_weight(lot, slips)) == 11 * lots.sum(lot => lot.weight())
  claim lots.sum(lot => meanings.volume(lot, slips)) == 1_000_000 * lots.sum(lot => lot.volume())

  sum_scaled(lots, 11, lot => lot.weight(), lot => meanings.scale_weight(lot, slips))
  sum_scaled(lots, 1_000_000, lot => lot.volume(), lot => meanings.volume(lot, slips))
}

pub fn changes_price(card: Card, lots: [Lot], slip: Slip) -> Bool {
  // The claims about follow-ups call this, so it needs one of its own.
  spec slipped = rework(card, lots, [slip])
  claim result == (slipped.pricing.total != pricing.quote(card, lots).pricing.total)

  rework(card, lots, [slip]).pricing.total != pricing.quote(card, lots).pricing.total
}

// With nothing to convert, a slip in converting adds nothing to another.
pub fn is_idle_pair(lots: [Lot], slips: [Slip]) -> Bool {
  slips is [first, second] and (first.step == :units or second.step == :units) and is_metric(lots)
}

fn reweigh(card: Card, lots: [Lot], slips: [Slip]) -> Weighing {
  claim is_weighed_with(card, lots, slips, result)

  whole = weigh_together(card, lots, slips)
  if not slips.has(:compared_by_lot) and not slips.has(:rounded_by_lot) { return whole }

  parts = lots.map(lot => share(card, lot, slips, whole))
  greater = if slips.has(:compared_by_lot) { parts.sum() } else { whole.greater }
  chargeable = if slips.has(:rounded_by_lot) {
    parts.sum(part => round(card, part, slips))
  } else {
    round(card, greater, slips)
  }

  // These steps keep the proof quick. A lot's share reads only the totals that both weighings have.
  weighing = Weighing { ..whole, greater, chargeable }
  prove parts == lots.map(lot => meanings.share(card, lot, slips, weighing))
  weighing
}

// What one lot adds to the weight, for someone who works line by line.
fn share(card: Card, lot: Lot, slips: [Slip], whole: Weighing) -> Weight {
  claim result == meanings.share(card, lot, slips, whole)

  part = weigh_together(card, [lot], slips)
  if slips.has(:compared_by_lot) or slips.has(:no_scale) { return part.greater }
  if whole.volumetric > whole.actual { part.volumetric } else { part.actual }
}

fn weigh_together(card: Card, lots: [Lot], slips: [Slip]) -> Weighing {
  claim meanings.is_totaled_with(card, lots, slips, result)
  claim result.greater
    == max(if slips.has(:no_scale) { 0 } else { result.actual }, result.volumetric)
  claim result.chargeable == meanings.rounded(card, result.greater, slips)

  actual = weight_from_parts(total_weight(lots, slips), elevenths)
  exact_volume = total_volume(lots, slips)
  volume = divide_to_nearest(exact_volume, millionths)
  volumetric = if slips.has(:no_bulk) {
    0
  } else {
    weight_from_parts(
      pricing.volumetric_weight(exact_volume, divisor_used(card, slips)),
      millionths,
    )
  }

  greater = if slips.has(:no_scale) { volumetric } else { max(actual, volumetric) }
  Weighing { actual, volume, volumetric, greater, chargeable: round(card, greater, slips) }
}

fn total_weight(lots: [Lot], slips: [Slip]) -> Int {
  claim result == lots.sum(lot => meanings.scale_weight(lot, slips))

  lots.sum(lot => lot_weight(lot, slips))
}

fn lot_weight(lot: Lot, slips: [Slip]) -> Int {
  claim result == meanings.scale_weight(lot, slips)

  stated = weight_used(lot, slips)
  if slips.has(:no_count) { return stated }
  if slips.has(:one_weight) and not lot.is_weight_total { return stated }
  if slips.has(:total_multiplied) or not lot.is_weight_total { lot.count * stated } else { stated }
}

fn total_volume(lots: [Lot], slips: [Slip]) -> Int {
  claim result == lots.sum(lot => meanings.volume(lot, slips))

  lots.sum(lot => lot_volume(lot, slips))
}

fn lot_volume(lot: Lot, slips: [Slip]) -> Int {
  claim result == meanings.volume(lot, slips)

  piece = side_used(lot, lot.length, slips) * side_used(lot, lot.width, slips)
    * side_used(lot, lot.height, slips)
  if slips.has(:no_count) or slips.has(:one_volume) { piece } else { piece * lot.count }
}

pub fn divisor_used(card: Card, slips: [Slip]) -> Divisor {
  if not slips.has(:other_divisor) { return card.divisor }
  if card.divisor == :standard { :express } else { :standard }
}

fn round(card: Card, weight: Weight, slips: [Slip]) -> Weight {
  claim result == meanings.rounded(card, weight, slips)

  if slips.has(:no_rounding) { return weight }

  other: Increment = if card.increment == :half_kg { :whole_kg } else { :half_kg }
  increment = if slips.has(:other_increment) { other } else { card.increment }
  if slips.has(:rounded_down) { return weight - weight % increment.weight }
  pricing.round_up(weight, increment)
}

pub fn reprice(card: Card, weighing: Weighing, slips: [Slip]) -> Pricing {
  claim is_priced_with(card, weighing, slips, result)

  own = own_rating(card, weighing, slips)
  billed = billed_rating(card, own, slips)
  freight: Cents = if slips.has(:no_minimum) {
    billed.amount
  } else if slips.has(:flat_minimum) {
    card.minimum
  } else if slips.has(:fuel_under_minimum) {
    billed.amount
  } else {
    max(billed.amount, card.minimum)
  }

  fuel = fuel_added(card, billed, freight, slips)
  lowest = if slips.has(:fuel_under_minimum) { card.minimum } else { 0 }
  Pricing { own, billed, freight, fuel, total: max(freight + fuel, lowest) }
}

fn own_rating(card: Card, weighing: Weighing, slips: [Slip]) -> Rating {
  looked_up = if slips.has(:band_by_scale) { weighing.actual } else { weighing.chargeable }
  band = if slips.has(:no_band) { band_of(0) } else { band_of(looked_up) }
  rate(card, band, weighing.chargeable, slips)
}

fn rate(card: Card, band: Band, weight: Weight, slips: [Slip]) -> Rating {
  rating = pricing.rate(card, band, weight)
  if not slips.has(:freight_chopped) { return rating }
  Rating { ..rating, amount: weight * card.rate(band) / kilogram }
}

fn billed_rating(card: Card, own: Rating, slips: [Slip]) -> Rating {
  if slips.has(:no_break) { return own }
  if band_of(own.weight).next() is some(next) {
    if slips.has(:unpaid_break) { return rate(card, next, own.weight, slips) }
    if slips.has(:dearer_break) { return pricing.claim_band(card, next) }
  }

  pricing.cheapest(card, own)
}

fn fuel_added(card: Card, billed: Rating, freight: Cents, slips: [Slip]) -> Cents {
  if slips.has(:no_fuel) { return 0 }
  if slips.has(:fuel_chopped) { return freight * card.fuel_percent / 100 }
  if slips.has(:rounded_at_end) and freight == billed.amount {
    unrounded = billed.weight * card.rate(billed.band) * (100 + card.fuel_percent)
    return divide_to_nearest(unrounded, kilogram * 100) - freight
  }

  pricing.fuel_on(card, freight)
}
