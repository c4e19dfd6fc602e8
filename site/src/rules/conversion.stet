// Converts a lot's figures as a trainee might, with some of that left out or altered.
import ./shipment { Lot, Side }
import ./steps { Slip }
import ./units { Weight, kg, kilogram, size }
import ./meanings

// A side as she takes it, in centimeters.
pub fn side_used(lot: Lot, side: Side, slips: [Slip]) -> Int {
  claim result == meanings.side(lot, side, slips)

  if slips.has(:no_conversion) or slips.has(:inches_as_cm) { return side }
  lot.side_unit.in_centimeters(side)
}

// The lot's stated weight as she takes it.
pub fn weight_used(lot: Lot, slips: [Slip]) -> Weight {
  claim result == meanings.stated_weight(lot, slips)

  :pounds(pounds) = lot.stated else return lot.stated_weight()
  if slips.has(:no_conversion) or slips.has(:pounds_as_kg) { return pounds * kilogram }
  lot.stated_weight()
}

fn size_text(lot: Lot, slips: [Slip]) -> Text {
  size(lot.sides().map(side => "{side_used(lot, side, slips)}"), "cm")
}

// Four places show a converted weight in full.
fn weight_text(lot: Lot, slips: [Slip]) -> Text { kg(weight_used(lot, slips), places: 4) }

// Something that the customer wrote in inches or pounds, what the card makes of it, and what she
// did.
pub data Conversion { written: Text, right: Text, hers: Text }

pub fn Conversion.text(self) -> Text { "{@written} is {@right}" }

pub fn of_sizes(lots: [Lot], slips: [Slip]) -> List<Conversion> {
  lots.filter(lot => lot.has_inches()).map(lot => Conversion {
    written: lot.written_size(),
    right: size_text(lot, []),
    hers: size_text(lot, slips),
  })
}

pub fn of_weights(lots: [Lot], slips: [Slip]) -> List<Conversion> {
  lots.filter(lot => lot.has_pounds()).map(lot => Conversion {
    written: lot.stated.written(),
    right: weight_text(lot, []),
    hers: weight_text(lot, slips),
  })
}

pub fn of_all(lots: [Lot], slips: [Slip]) -> List<Conversion> {
  lots.flat_map(lot => of_sizes([lot], slips) + of_weights([lot], slips))
}
