import ./units { dollars, kg }

test "a weight may have its unit, and either decimal mark" {
  typed = each("92.5", "92,5", " 92.50 kg ", "92.5KG", "92.500kgs")
  expect read_weight(typed) == 92_500 * gram
}

test "a price may have its sign and its commas" {
  typed = each("1234.5", "1,234.50", "$1,234.50", "$ 1234,50", "1234.50 USD")
  expect read_price(typed) == 1234_50
}

test "a whole number needs no point" {
  expect read_price(each("1,234", "1234", "1234.")) == 1234_00
}

test "anything else is refused" {
  typed = each(
    "",
    ".",
    "$",
    "-5",
    "+5",
    "1e3",
    "12.3456",
    "1.2.3",
    "1,23,4",
    "12,34.5",
    "1.234,50",
    "4 5",
    "ten",
    "99999999999999999999",
    "2000000",
  )
  expect read_price(typed) is none and read_weight(typed) is none
}

expect read_price("330.255") is none

test "a figure that's copied from the page reads back" (cents: AnswerPrice, grams: u16) {
  expect read_price(dollars(cents)) == cents
  expect read_weight(kg(Int(grams) * gram, places: 3)) == Int(grams) * gram
}

test "no text upsets the readers" (typed: Text) { _ = (read_price(typed), read_weight(typed)) }
