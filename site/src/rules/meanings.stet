// What each slip means, on every card and shipment. rework.stet is proved against this, so nothing
// here may call it or the pricing. Where two slips contradict each other, the first named here
// wins.
import ./card { Card }
import ./pricing { Pricing, Rating, Weighing }
import ./shipment { Lot }
import ./steps { Slip }

// Whether every figure up to the chargeable weight is what these slips would make it.
pub spec fn is_weighed_with(card: Card, lots: [Lot], slips: [Slip], weighing: Weighing) -> Bool {
  is_totaled_with(card, lots, slips, weighing)
    and weighing.greater == greater(card, lots, slips, weighing)
    and weighing.chargeable == chargeable(card, lots, slips, weighing)
}

// A lot's weight is in elevenths of a unit, and its volume in millionths of a cubic centimeter.
pub spec fn is_totaled_with(card: Card, lots: [Lot], slips: [Slip], weighing: Weighing) -> Bool {
  space = lots.sum(lot => volume(lot, slips))
  weighing.actual == in_units(lots.sum(lot => scale_weight(lot, slips)), 11)
    and weighing.volume == (space + 500_000) / 1_000_000
    and weighing.volumetric == bulk_weight(card, space, slips)
}

// A weight that falls between two units is the odd one, which is never on an increment.
spec fn in_units(amount: Int, parts: Int) -> Int {
  require parts > 0

  if amount % parts == 0 { amount / parts } else { amount / parts / 2 * 2 + 1 }
}

// A kilogram is 330,000 elevenths. 0.4536 of that is 149,688, and dividing it by 2.2 gives 150,000.
pub spec fn stated_weight(lot: Lot, slips: [Slip]) -> Int {
  match lot.stated {
    :grams(grams) => 330 * grams
    :pounds(pounds) if slips.has(:no_conversion) or slips.has(:pounds_as_kg) => 330_000 * pounds
    :pounds(pounds) if slips.has(:pounds_divided) => 150_000 * pounds
    :pounds(pounds) => 149_688 * pounds
  }
}

// In hundredths of a centimeter.
pub spec fn side(lot: Lot, written: Int, slips: [Slip]) -> Int {
  if lot.side_unit == :centimeters or slips.has(:no_conversion) or slips.has(:inches_as_cm) {
    return 100 * written
  }

  if slips.has(:unrounded_sides) { return 254 * written }
  (254 * written + (if slips.has(:sides_rounded_up) { 99 } else { 50 })) / 100 * 100
}

pub spec fn scale_weight(lot: Lot, slips: [Slip]) -> Int {
  is_multiplied = if lot.is_weight_total {
    slips.has(:total_multiplied)
  } else {
    not slips.has(:one_weight)
  }

  stated_weight(lot, slips)
    * (if slips.has(:no_count) or not is_multiplied { 1 } else { lot.count })
}

pub spec fn volume(lot: Lot, slips: [Slip]) -> Int {
  pieces = if slips.has(:no_count) or slips.has(:one_volume) { 1 } else { lot.count }
  side(lot, lot.length, slips) * side(lot, lot.width, slips) * side(lot, lot.height, slips) * pieces
}

// A cubic centimeter is 5 units of weight at 6,000 to the kilogram, and 6 units at 5,000.
pub spec fn bulk_weight(card: Card, space: Int, slips: [Slip]) -> Int {
  if slips.has(:no_bulk) { return 0 }
  is_standard = (card.divisor == :standard) != slips.has(:other_divisor)
  in_units(if is_standard { 5 * space } else { 6 * space }, 1_000_000)
}

// One lot's share of the weight that's charged, given the totals of the whole shipment.
pub spec fn share(card: Card, lot: Lot, slips: [Slip], totals: Weighing) -> Int {
  scale = in_units(scale_weight(lot, slips), 11)
  bulk = bulk_weight(card, volume(lot, slips), slips)
  if slips.has(:no_scale) { return bulk }
  if slips.has(:compared_by_lot) { return max(scale, bulk) }
  if totals.volumetric > totals.actual { bulk } else { scale }
}

spec fn greater(card: Card, lots: [Lot], slips: [Slip], totals: Weighing) -> Int {
  if slips.has(:compared_by_lot) { return lots.sum(lot => share(card, lot, slips, totals)) }
  if slips.has(:no_scale) { totals.volumetric } else { max(totals.actual, totals.volumetric) }
}

spec fn chargeable(card: Card, lots: [Lot], slips: [Slip], totals: Weighing) -> Int {
  if not slips.has(:rounded_by_lot) { return rounded(card, totals.greater, slips) }
  lots.sum(lot => rounded(card, share(card, lot, slips, totals), slips))
}

pub spec fn rounded(card: Card, weight: Int, slips: [Slip]) -> Int {
  if slips.has(:no_rounding) { return weight }
  is_by_halves = (card.increment == :half_kg) != slips.has(:other_increment)
  below = if is_by_halves { weight / 15_000 * 15_000 } else { weight / 30_000 * 30_000 }
  if slips.has(:rounded_down) or below == weight { return below }
  below + (if is_by_halves { 15_000 } else { 30_000 })
}

// Whether every figure from the band to the total is what these slips would make it.
pub spec fn is_priced_with(card: Card, weighing: Weighing, slips: [Slip], priced: Pricing) -> Bool {
  is_rated(card, priced.own, own_band(weighing, slips), weighing.chargeable, slips)
    and is_billed(card, priced.own, priced.billed, slips)
    and priced.freight == freight(card, priced.billed, slips)
    and priced.fuel == fuel(card, priced, slips)
    and priced.total == total(card, priced, slips)
}

// Bands are counted from 0, which is N.
spec fn start_of(band: Int) -> Int {
  require 0 <= band <= 4

  30_000 * [0, 45, 100, 300, 500][band]
}

spec fn band_at(weight: Int) -> Int {
  [45, 100, 300, 500].count(break_kg => weight >= break_kg * 30_000)
}

pub spec fn own_band(weighing: Weighing, slips: [Slip]) -> Int {
  if slips.has(:no_band) { return 0 }
  band_at(if slips.has(:band_by_scale) { weighing.actual } else { weighing.chargeable })
}

pub spec fn is_rated(card: Card, rating: Rating, band: Int, weight: Int, slips: [Slip]) -> Bool {
  half_cent = if slips.has(:freight_chopped) { 0 } else { 15_000 }
  Int(rating.band) == band
    and rating.weight == weight
    and rating.amount == (weight * card.rates[band] + half_cent) / 30_000
}

pub spec fn is_billed(card: Card, own: Rating, billed: Rating, slips: [Slip]) -> Bool {
  next = band_at(own.weight) + 1
  if slips.has(:no_break) or next > 4 { return billed == own }
  if slips.has(:unpaid_break) { return is_rated(card, billed, next, own.weight, slips) }
  if slips.has(:dearer_break) { return is_rated(card, billed, next, start_of(next), []) }

  // Otherwise it's the cheapest of her own rating and the heavier breaks, and the lightest of
  // those.
  is_claimed = Int(billed.band) >= next
    and is_rated(card, billed, Int(billed.band), start_of(Int(billed.band)), [])
    and billed.amount < own.amount
  (billed == own or is_claimed) and every band in next..=4 {
    cost = start_of(band) / 30_000 * card.rates[band]
    billed.amount < cost or billed.amount == cost and billed.weight <= start_of(band)
  }
}

spec fn freight(card: Card, billed: Rating, slips: [Slip]) -> Int {
  if slips.has(:no_minimum) { return billed.amount }
  if slips.has(:flat_minimum) { return card.minimum }
  if slips.has(:fuel_under_minimum) { billed.amount } else { max(billed.amount, card.minimum) }
}

spec fn fuel(card: Card, priced: Pricing, slips: [Slip]) -> Int {
  if slips.has(:no_fuel) { return 0 }
  if slips.has(:fuel_chopped) { return priced.freight * card.fuel_percent / 100 }

  // A minimum is in whole cents already, so there's nothing to leave unrounded.
  if slips.has(:rounded_at_end) and priced.freight == priced.billed.amount {
    exact = priced.billed.weight * card.rates[Int(priced.billed.band)] * (100 + card.fuel_percent)
    return (exact + 1_500_000) / 3_000_000 - priced.freight
  }

  (priced.freight * card.fuel_percent + 50) / 100
}

spec fn total(card: Card, priced: Pricing, slips: [Slip]) -> Int {
  sum = priced.freight + priced.fuel
  if slips.has(:fuel_under_minimum) { max(sum, card.minimum) } else { sum }
}
