// A card and some shipments whose quotes have been worked out by hand.
import ./card { Band, Card }
import ./marking { Answer }
import ./pricing { Weighing, fuel_on, quote }
import ./rework { reprice, rework }
import ./shipment { Count, Grams, Lot, Pounds, Side }
import ./steps { Slip }
import ./units { divide_to_nearest, gram, kilogram }

// The minimum is worth 11.5 kg. Claiming 45 kg costs $241.65, and claiming 100 kg costs $445.00.
pub const sample_card = Card {
  divisor: :standard,
  increment: :half_kg,
  minimum: 7500,
  rates: [651, 537, 445, 390, 342],
  fuel_percent: 17,
}

pub fn lot(count: Count, size: (Side, Side, Side), grams: Grams) -> Lot {
  Lot { count, length: size.0, width: size.1, height: size.2, stated: :grams(grams) }
}

// A lot in inches and pounds.
pub fn imperial_lot(count: Count, size: (Side, Side, Side), pounds: Pounds) -> Lot {
  Lot { ..lot(count, size, 1), side_unit: :inches, stated: :pounds(pounds) }
}

// It weighs 54.6 kg, and its bulk counts as 61.25 kg.
pub fn bulky() -> List<Lot> { [lot(3, (70, 50, 35), 18_200)] }

// It weighs 57.2 kg, and its bulk counts as 48 kg.
pub fn dense() -> List<Lot> {
  [Lot { ..lot(4, (60, 40, 30), 57_200), is_weight_total: true }]
}

// It weighs 88.2 kg, and is cheaper as 100 kg.
pub fn near_break() -> List<Lot> { [lot(2, (80, 60, 50), 44_100)] }

// It weighs 8.2 kg, and pays the minimum.
pub fn small() -> List<Lot> { [lot(1, (40, 30, 30), 8200)] }

// One lot is bulky (20.2 kg, counting as 32) and the other is dense (25.1 kg, counting as 8).
pub fn mixed() -> List<Lot> { [lot(2, (60, 40, 40), 10_100), lot(1, (40, 40, 30), 25_100)] }

// Each is 71 × 51 × 36 cm and 18.144 kg. It weighs 54.432 kg, and its bulk counts as 65.178 kg.
pub fn imperial() -> List<Lot> { [imperial_lot(3, (28, 20, 14), 40)] }

// The cartons are 64 × 46 × 33 cm. It weighs 25.3504 kg, and its bulk counts as 112.384 kg.
pub fn half_metric() -> List<Lot> {
  [lot(2, (80, 60, 50), 9500), Lot { ..imperial_lot(2, (25, 18, 13), 14), is_weight_total: true }]
}

// Each is 61 × 41 × 30 cm. It weighs 57.2 kg, and its bulk counts as 50.02 kg.
pub fn in_inches() -> List<Lot> {
  [Lot { ..lot(4, (24, 16, 12), 57_200), side_unit: :inches, is_weight_total: true }]
}

// It weighs 548.856 kg, and its bulk counts as 300 kg.
pub fn in_pounds() -> List<Lot> {
  [Lot { ..imperial_lot(2, (120, 100, 75), 1210), side_unit: :centimeters, is_weight_total: true }]
}

pub fn answer(grams: Int, cents: Int) -> Answer { Answer { weight: grams * gram, price: cents } }

// What someone who makes just this slip might send. She may give a break as her weight. She may
// write an unrounded weight to one, two or three places, and price either that or all its digits.
// If she has the wrong band, she needn't claim a break that the right quote doesn't.
pub fn answers_with(card: Card, lots: [Lot], slip: Slip) -> List<Answer> {
  hers = rework(card, lots, [slip])
  exact = hers.weighing.chargeable
  var answers = [Answer { weight: hers.pricing.billed.weight, price: hers.pricing.total }].list()
  right = quote(card, lots).pricing
  if slip is :no_band | :band_by_scale and right.billed == right.own {
    freight = max(hers.pricing.own.amount, card.minimum)
    answers.push(Answer { weight: exact, price: freight + fuel_on(card, freight) })
  }

  for place in [100 * gram, 10 * gram, gram] {
    for weight in [exact / place * place, divide_to_nearest(exact, place) * place] {
      as_written = reprice(card, Weighing { ..hers.weighing, chargeable: weight }, [slip])
      for price in [hers.pricing.total, as_written.total] {
        if not answers.has(Answer { weight, price }) { answers.push(Answer { weight, price }) }
      }
    }
  }

  if slip == :no_rounding { answers + unrounded_answers(card, lots) } else { answers }
}

// The unrounded weight to one, two or three places, but off a half kilogram. Each comes with the
// right price, and with the price of that weight cut or rounded to each of one to six places.
pub fn unrounded_answers(card: Card, lots: [Lot]) -> List<Answer> {
  right = quote(card, lots)
  exact = right.weighing.greater
  var prices = Set.of([right.pricing.total]), weights = Set<Int>()
  for places in 1..=6 {
    scale = 10.pow(places)
    for digits in [exact * scale / kilogram, divide_to_nearest(exact * scale, kilogram)] {
      prices.add(cheapest_price(card, digits, scale))
      if places <= 3 and digits * 2 % scale != 0 { weights.add(digits * kilogram / scale) }
    }
  }

  var answers = List<Answer>()
  for weight in weights {
    for price in prices { answers.push(Answer { weight, price }) }
  }

  answers
}

// The card's price for `digits` / `scale` kilograms.
fn cheapest_price(card: Card, digits: Int, scale: Int) -> Int {
  var amounts = List<Int>()
  for band in Band.all {
    if band.from_kg * scale <= digits { amounts.clear() }
    amounts.push(divide_to_nearest(max(digits, band.from_kg * scale) * card.rate(band), scale))
  }

  freight = max(amounts.min() else panic("there are bands"), card.minimum)
  freight + fuel_on(card, freight)
}

// Gives a text plain spaces, so that a test can spell out what it should say.
pub fn as_read(text: Str) -> Text { text.replace("\u{a0}", " ") }
