// A card and some shipments whose quotes have been worked out by hand.
import ./card { Card }
import ./marking { Answer }
import ./shipment { Centimeters, Count, Grams, Lot }
import ./units { gram }

// The minimum is worth 11.5 kg. Claiming 45 kg costs $241.65, and claiming 100 kg costs $445.00.
pub const sample_card = Card {
  divisor: :standard,
  increment: :half_kg,
  minimum: 7500,
  rates: [651, 537, 445, 390, 342],
  fuel_percent: 17,
}

pub fn lot(count: Count, size: (Centimeters, Centimeters, Centimeters), grams: Grams) -> Lot {
  Lot { count, length: size.0, width: size.1, height: size.2, grams }
}

// It weighs 54.6 kg, and its bulk counts as 61.25 kg.
pub fn bulky() -> List<Lot> { [lot(3, (70, 50, 35), 18_200)] }

// It weighs 57.2 kg, and its bulk counts as 48 kg.
pub fn dense() -> List<Lot> {
  [Lot { ..lot(4, (60, 40, 30), 57_200), is_weight_total: true }]
}

// It weighs 88.2 kg, and is cheaper as 100 kg.
pub fn near_break() -> List<Lot> { [lot(2, (80, 60, 50), 44_100)] }

// It weighs 8.2 kg, and pays the minimum.
pub fn small() -> List<Lot> { [lot(1, (40, 30, 30), 8200)] }

// One lot is bulky (20.2 kg, counting as 32) and the other is dense (25.1 kg, counting as 8).
pub fn mixed() -> List<Lot> { [lot(2, (60, 40, 40), 10_100), lot(1, (40, 40, 30), 25_100)] }

pub fn answer(grams: Int, cents: Int) -> Answer { Answer { weight: grams * gram, price: cents } }
