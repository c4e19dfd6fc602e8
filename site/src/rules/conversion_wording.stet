// Words a message's conversions for the page, both as the card has them and as she made them.
import ./conversion { elevenths, side_used, weight_used }
import ./shipment { Lot }
import ./steps { Slip }
import ./units { kg, size, weight_from_parts }

// Something that the customer wrote in inches or pounds, what the card makes of it, and what she
// did.
pub data Conversion { written: Text, right: Text, hers: Text }

pub fn Conversion.text(self) -> Text { "{@written} is {@right}" }

pub fn size_conversions(lots: [Lot], slips: [Slip]) -> List<Conversion> {
  lots.filter(lot => lot.has_inches()).map(lot => Conversion {
    written: lot.written_size(),
    right: size_text(lot, []),
    hers: size_text(lot, slips),
  })
}

pub fn weight_conversions(lots: [Lot], slips: [Slip]) -> List<Conversion> {
  lots.filter(lot => lot.has_pounds()).map(lot => Conversion {
    written: lot.stated.written(),
    right: weight_text(lot, []),
    hers: weight_text(lot, slips),
  })
}

pub fn all_conversions(lots: [Lot], slips: [Slip]) -> List<Conversion> {
  lots.flat_map(lot => size_conversions([lot], slips) + weight_conversions([lot], slips))
}

fn size_text(lot: Lot, slips: [Slip]) -> Text {
  size(lot.sides().map(side => centimeters(side_used(lot, side, slips))), "cm")
}

fn centimeters(hundredths: Int) -> Text {
  (whole, rest) = (hundredths / 100, hundredths % 100)
  if rest == 0 { return "{whole}" }
  if rest % 10 == 0 { "{whole}.{rest / 10}" } else { "{whole}.{rest.zero_pad(2)}" }
}

expect [7100, 5080, 7112, 13_208].map(centimeters) == ["71", "50.8", "71.12", "132.08"]

// Four places show a converted weight in full.
fn weight_text(lot: Lot, slips: [Slip]) -> Text {
  kg(weight_from_parts(weight_used(lot, slips), elevenths), places: 4)
}
