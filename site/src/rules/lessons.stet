// A card and four shipments to learn on. Three are just past a point where another rule takes over,
// and one is in inches and pounds.
import ./card { Card }
import ./curve { rule_of }
import ./pricing { Quote }
import ./shipment { Lot }
import ./units { kg }

pub const lesson_card = Card {
  divisor: :standard,
  increment: :half_kg,
  minimum: 9500,
  rates: [680, 545, 440, 375, 320],
  fuel_percent: 12,
}

pub table Lesson | title: Str {
  bulk           | "Bulk can outweigh the scale"
  breaks         | "Heavier can be cheaper"
  minimum        | "Small ones pay a minimum"
  units          | "Convert inches and pounds first"
}

pub fn Lesson.text(self) -> Text {
  match self {
    :bulk => "An aircraft can run out of room before it runs out of lift. So volume is converted "
      + "to a weight, and the greater of the two is charged."
    :breaks => "The rate drops at each weight break. Just below one, it costs less to pay for "
      + "weight that isn't there, and the customer is owed that price."
    :minimum => "Even the smallest parcel has to be booked, screened and loaded. So the freight "
      + "never falls below the card's minimum."
    :units => "The card is metric, and not every customer is. Convert each side and each weight "
      + "before anything else, since taking pounds for kilograms can double a quote."
  }
}

pub table Lesson.lot(self) -> Lot {
  :bulk    => Lot { count: 3, length: 70, width: 50, height: 35, stated: :grams(17_400) }
  :breaks  => Lot { count: 2, length: 80, width: 60, height: 45, stated: :grams(43_600) }
  :minimum => Lot { count: 1, length: 45, width: 35, height: 30, stated: :grams(10_200) }
  :units   => Lot { count: 3, length: 28, width: 20, height: 14, side_unit: :inches, stated: :pounds(40) }
}

// Says which rules set this price.
pub fn summary(right: Quote) -> Text {
  winner = if right.weighing.volumetric > right.weighing.actual { "bulk" } else { "scale" }
  ending = match rule_of(right.pricing) {
    :minimum => "which pays the minimum"
    :rated(band) => "which pays the {band.label} rate"
    :claimed(band) => "which is cheaper as {band.from_kg}\u{a0}kg"
  }

  "The {winner} makes it {kg(right.weighing.chargeable)}, {ending}."
}
