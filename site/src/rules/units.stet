// Weights and money are whole numbers, so nothing is rounded until the rate card says so.

// A weight is counted in 30,000ths of a kilogram. Both divisors go into that exactly, and so do a
// gram and the card's pound.
pub const kilogram = 30_000
pub const gram = kilogram / 1000
pub const pound = kilogram * 4536 / 10_000

// In hundredths of a centimeter.
pub const inch = 254

pub type Weight = Int where it >= 0
pub type Cents = Int where it >= 0

// Divides to the nearest whole number. An exact half goes up.
pub fn divide_to_nearest(amount: Int, divisor: Int) -> Int {
  require amount >= 0 and divisor > 0

  (amount + divisor / 2) / divisor
}

// Turns parts of the unit of weight into a weight. One that isn't whole goes to the odd number
// beside it. Increments are even, so it's then rounded up or down just as the exact weight would
// be.
pub fn weight_from_parts(amount: Int, parts: Int) -> Weight {
  require amount >= 0 and parts > 0
  claim (result - 1) * parts < amount < (result + 1) * parts
  claim result % 2 == 1 or result * parts == amount

  whole = amount / parts
  if amount % parts == 0 or whole % 2 == 1 { whole } else { whole + 1 }
}

// Gives from one decimal place to `places`, as in "45.0" and "92.33". A weight that would seem to
// be on a tenth of a kilogram gets more, or the working would seem to round up a round weight.
pub fn kg_number(weight: Weight, places: Int = 2) -> Text {
  scale = 10.pow(places)
  rounded = divide_to_nearest(weight * scale, kilogram)
  if rounded * 10 % scale == 0 and weight % (100 * gram) != 0 {
    return kg_number(weight, places + 1)
  }

  var decimals = (rounded % scale).zero_pad(places)
  while decimals.size > 1 and decimals.ends_with("0") { decimals.truncate(decimals.size - 1) }

  "{(rounded / scale).with_commas()}.{decimals}"
}

// Every weight on the page has a no-break space, so that a line never ends before its "kg".
pub fn kg(weight: Weight, places: Int = 2) -> Text { "{kg_number(weight, places)}\u{a0}kg" }

pub fn lb(pounds: Int) -> Text { "{pounds.with_commas()}\u{a0}lb" }

// A line never ends inside a size, either.
pub fn size(sides: [Text], unit: Str) -> Text { "{sides.join("\u{a0}×\u{a0}")}\u{a0}{unit}" }

pub fn dollars(amount: Cents) -> Text {
  "${(amount / 100).with_commas()}.{(amount % 100).zero_pad(2)}"
}

expect kg(45 * kilogram) == "45.0\u{a0}kg"
expect kg(277 * kilogram / 3) == "92.33\u{a0}kg"
expect kg(99_996 * gram) == "99.996\u{a0}kg"
expect kg(100 * kilogram + 1) == "100.00003\u{a0}kg"
expect kg(1_200_050 * gram) == "1,200.05\u{a0}kg"
expect kg(92_333 * gram, places: 3) == "92.333\u{a0}kg"
expect dollars(5) == "$0.05"
expect dollars(123_450) == "$1,234.50"
