// A card and some shipments whose quotes have been worked out by hand.
import ./card { Card }
import ./shipment { Count, Grams, Lot, Pounds, Side }

// The minimum is worth 11.5 kg. Claiming 45 kg costs $241.65, and claiming 100 kg costs $445.00.
pub const sample_card = Card {
  divisor: :standard,
  increment: :half_kg,
  minimum: 7500,
  rates: [651, 537, 445, 390, 342],
  fuel_percent: 17,
}

pub fn lot(count: Count, size: (Side, Side, Side), grams: Grams) -> Lot {
  Lot { count, length: size.0, width: size.1, height: size.2, stated: :grams(grams) }
}

// A lot in inches and pounds.
pub fn imperial_lot(count: Count, size: (Side, Side, Side), pounds: Pounds) -> Lot {
  Lot { ..lot(count, size, 1), side_unit: :inches, stated: :pounds(pounds) }
}

// It weighs 54.6 kg, and its bulk counts as 61.25 kg.
pub fn bulky() -> List<Lot> { [lot(3, (70, 50, 35), 18_200)] }

// It weighs 57.2 kg, and its bulk counts as 48 kg.
pub fn dense() -> List<Lot> {
  [Lot { ..lot(4, (60, 40, 30), 57_200), is_weight_total: true }]
}

// It weighs 88.2 kg, and is cheaper as 100 kg.
pub fn near_break() -> List<Lot> { [lot(2, (80, 60, 50), 44_100)] }

// It weighs 8.2 kg, and pays the minimum.
pub fn small() -> List<Lot> { [lot(1, (40, 30, 30), 8200)] }

// One lot is bulky (20.2 kg, counting as 32) and the other is dense (25.1 kg, counting as 8).
pub fn mixed() -> List<Lot> { [lot(2, (60, 40, 40), 10_100), lot(1, (40, 40, 30), 25_100)] }

// Each is 71 × 51 × 36 cm and 18.144 kg. It weighs 54.432 kg, and its bulk counts as 65.178 kg.
pub fn imperial() -> List<Lot> { [imperial_lot(3, (28, 20, 14), 40)] }

// The cartons are 64 × 46 × 33 cm. It weighs 25.3504 kg, and its bulk counts as 112.384 kg.
pub fn half_metric() -> List<Lot> {
  [lot(2, (80, 60, 50), 9500), Lot { ..imperial_lot(2, (25, 18, 13), 14), is_weight_total: true }]
}

// Each is 61 × 41 × 30 cm. It weighs 57.2 kg, and its bulk counts as 50.02 kg.
pub fn in_inches() -> List<Lot> {
  [Lot { ..lot(4, (24, 16, 12), 57_200), side_unit: :inches, is_weight_total: true }]
}

// It weighs 548.856 kg, and its bulk counts as 300 kg.
pub fn in_pounds() -> List<Lot> {
  [Lot { ..imperial_lot(2, (120, 100, 75), 1210), side_unit: :centimeters, is_weight_total: true }]
}
