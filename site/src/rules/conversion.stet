// Converts a lot's figures as a trainee might, with some of that left out or altered.
import ./shipment { Lot, Side }
import ./steps { Slip }
import ./units { inch, kilogram }
import ./meanings

// Dividing by 2.2 gives elevenths of the unit of weight, which are kept until they've been totaled.
pub const elevenths = 11

// A side as she takes it, in hundredths of a centimeter.
pub fn side_used(lot: Lot, side: Side, slips: [Slip]) -> Int {
  claim result == meanings.side(lot, side, slips)

  if not lot.has_inches() or slips.has(:no_conversion) or slips.has(:inches_as_cm) {
    return 100 * side
  }

  if slips.has(:unrounded_sides) { return side * inch }
  if slips.has(:sides_rounded_up) { return 100 * (side * inch).ceil_div(100) }
  100 * lot.side_unit.in_centimeters(side)
}

// The lot's stated weight as she takes it, in elevenths.
pub fn weight_used(lot: Lot, slips: [Slip]) -> Int {
  claim result == meanings.stated_weight(lot, slips)

  if lot.stated is :pounds(pounds) {
    as_kilograms = pounds * kilogram * elevenths
    if slips.has(:no_conversion) or slips.has(:pounds_as_kg) { return as_kilograms }
    if slips.has(:pounds_divided) { return as_kilograms * 10 / 22 }
  }

  lot.stated_weight() * elevenths
}
