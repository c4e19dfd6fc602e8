import ./units { dollars, kg }

test "a weight may have its unit, and either decimal mark" {
  typed = each("92.5", "92,5", " 92.50 kg ", "92.5KG", "92.500kgs")
  expect read_weight(typed) == 92_500 * gram
}

test "a price may have its sign and its commas" {
  typed = each("1234.5", "1,234.50", "$1,234.50", "$ 1234,50", "1234.50 USD")
  expect read_price(typed) == 1234_50
}

test "a whole number needs no point" {
  expect read_price(each("1234", "1234.", "1,234.")) == 1234_00
}

test "anything else is refused" {
  typed = each(
    "",
    ".",
    "$",
    "-5",
    "+5",
    "1e3",
    "12.3456",
    "1.2.3",
    "1,23,4",
    "12,34.5",
    "1.234,50",
    "4 5",
    "ten",
    "99999999999999999999",
    "2000000",
  )
  expect read_price(typed) is none and read_weight(typed) is none
}

expect read_price("330.255") is none

test "a figure that's copied from the page reads back" (cents: AnswerPrice, grams: u16) {
  expect read_price(dollars(cents)) == cents
  expect read_weight(kg(Int(grams) * gram, places: 3)) == Int(grams) * gram
}

test "no text upsets the readers" (typed: Text) { _ = (read_price(typed), read_weight(typed)) }

// These build their text without units.stet, which could share a mistake with the readers.
test "any price reads as what was typed, and is shown the same way" (cents: AnswerPrice) {
  plain = "{cents / 100}.{(cents % 100).zero_pad(2)}"
  expect read_price(plain) == cents and read_price(plain.replace(".", ",")) == cents
  expect dollars(cents).replace(",", "") == "${plain}"
}

test "any weight reads as what was typed, and is shown the same way" (weight: AnswerWeight) {
  grams = weight / 30
  expect read_weight("{grams / 1000}.{(grams % 1000).zero_pad(3)}") == 30 * grams
  expect read_weight(kg(30 * grams, places: 3)) == 30 * grams

  tenths = grams / 100
  expect kg(3000 * tenths).replace(",", "") == "{tenths / 10}.{tenths % 10}\u{a0}kg"
}

test "the largest figures are read, and a step beyond them is refused" {
  expect read_price("1,000,000.00") == 1_000_000_00 and read_price("1,000,000.01") is none
  expect read_weight("100,000.0") == 100_000_000 * gram and read_weight("100,000.001") is none
  expect read_price("999999999.99") is none and read_weight("999999999.999") is none
}

test "a comma before three digits marks thousands only if a point or another comma says so" {
  expect read_weight("1,200") is none and read_price("1,234") is none
  expect read_weight("1,200.0") == 1_200_000 * gram and read_price("1,000,000") == 1_000_000_00
}

// Scale weights and increments are whole tenths of a kilogram, which are 3,000 units.
test "a weight is shown on the side of each tenth that it's on" (tenths: u16, offset: i8) {
  tenth = 3000 * (Int(tenths) + 1)
  shown = kilograms_in(kg(tenth + offset))
  exact = kilograms_in(kg(tenth))
  expect (shown < exact, shown > exact) == (offset < 0, offset > 0)
}

fn kilograms_in(text: Str) -> F64 {
  text.replace(",", "").replace("\u{a0}kg", "").to_float() else panic("it's a number")
}

// Writes a number of thousandths with this many places, and with or without a mark for thousands.
fn written(thousandths: Int, places: Int, decimal_mark: Str, is_grouped: Bool) -> Text {
  whole = if is_grouped { (thousandths / 1000).with_commas() } else { "{thousandths / 1000}" }
  if places == 0 { return whole }
  "{whole}{decimal_mark}{(thousandths % 1000).zero_pad(3).first_bytes(places)}"
}

test "a figure is read as it was meant or is refused, however it's written" (digits: u16) {
  places = each(0..=3)
  (mark, is_grouped) = each((".", false), (".", true), (",", false))
  thousandths = digits * 10.pow(3 - places)
  typed = written(thousandths, places, mark, is_grouped)
  if read_weight(typed) is some(weight) { expect weight == thousandths * gram }
  if read_price(typed) is some(cents) { expect 10 * cents == thousandths }

  // She's only asked again about a comma that has three digits after it, or a part of a cent.
  is_plain = not typed.contains(",") or typed.contains(".") or 1 <= places <= 2
  if is_plain { expect read_weight(typed) is not none }
  if is_plain and places < 3 { expect read_price(typed) is not none }
}
