// Converts a lot's figures as a trainee might, with some of that left out or altered.
import ./shipment { Lot, Side }
import ./steps { Slip }
import ./units { inch, kg, kilogram, size, weight_from_parts }
import ./meanings

// Dividing by 2.2 gives elevenths of the unit of weight, which are kept until they've been totaled.
pub const elevenths = 11

// A side as she takes it, in hundredths of a centimeter.
pub fn side_used(lot: Lot, side: Side, slips: [Slip]) -> Int {
  claim result == meanings.side(lot, side, slips)

  if not lot.has_inches() or slips.has(:no_conversion) or slips.has(:inches_as_cm) {
    return 100 * side
  }

  if slips.has(:unrounded_sides) { return side * inch }
  if slips.has(:sides_rounded_up) { return 100 * (side * inch).ceil_div(100) }
  100 * lot.side_unit.in_centimeters(side)
}

// The lot's stated weight as she takes it, in elevenths.
pub fn weight_used(lot: Lot, slips: [Slip]) -> Int {
  claim result == meanings.stated_weight(lot, slips)

  if lot.stated is :pounds(pounds) {
    as_kilograms = pounds * kilogram * elevenths
    if slips.has(:no_conversion) or slips.has(:pounds_as_kg) { return as_kilograms }
    if slips.has(:pounds_divided) { return as_kilograms * 10 / 22 }
  }

  lot.stated_weight() * elevenths
}

fn size_text(lot: Lot, slips: [Slip]) -> Text {
  size(lot.sides().map(side => centimeters(side_used(lot, side, slips))), "cm")
}

fn centimeters(hundredths: Int) -> Text {
  (whole, rest) = (hundredths / 100, hundredths % 100)
  if rest == 0 { return "{whole}" }
  if rest % 10 == 0 { "{whole}.{rest / 10}" } else { "{whole}.{rest.zero_pad(2)}" }
}

expect [7100, 5080, 7112, 13_208].map(centimeters) == ["71", "50.8", "71.12", "132.08"]

// Four places show a converted weight in full.
fn weight_text(lot: Lot, slips: [Slip]) -> Text {
  kg(weight_from_parts(weight_used(lot, slips), elevenths), places: 4)
}

// Something that the customer wrote in inches or pounds, what the card makes of it, and what she
// did.
pub data Conversion { written: Text, right: Text, hers: Text }

pub fn Conversion.text(self) -> Text { "{@written} is {@right}" }

pub fn of_sizes(lots: [Lot], slips: [Slip]) -> List<Conversion> {
  lots.filter(lot => lot.has_inches()).map(lot => Conversion {
    written: lot.written_size(),
    right: size_text(lot, []),
    hers: size_text(lot, slips),
  })
}

pub fn of_weights(lots: [Lot], slips: [Slip]) -> List<Conversion> {
  lots.filter(lot => lot.has_pounds()).map(lot => Conversion {
    written: lot.stated.written(),
    right: weight_text(lot, []),
    hers: weight_text(lot, slips),
  })
}

pub fn of_all(lots: [Lot], slips: [Slip]) -> List<Conversion> {
  lots.flat_map(lot => of_sizes([lot], slips) + of_weights([lot], slips))
}
