import ./units { dollars }

test "sums follow the usual order" {
  expect results("2 + 3 * 4\n(2 + 3) * 4\n10 - 4 - 3\n100 / 10 / 4") == ["14", "20", "3", "2.5"]
}

test "figures can be copied from the page, with their units" {
  expect results("3 x 70 × 50 × 35 cm ÷ 6,000\n61.5 kg × $5.37/kg =") == ["61.25", "330.255"]
}

test "inches and pounds can be copied too, and it's left to her to convert them" {
  expect results("28 × 20 × 14 in\n1,210\u{a0}lb × 0.4536\u{a0}kg") == ["7840", "548.856"]
}

test "a line that starts with an operator carries on from the one above" {
  expect results("350,000\n\n/ 6000\n* 3 + 1") == ["350000", "", "58.333333", "176"]
  expect results("* 2\n5\noops\n* 2") == ["?", "5", "?", "?"]
}

test "a percentage is taken or added as on a calculator" {
  expect results("330.26 * 17%\n17% * 200\n200 + 17%\n200 + 17% * 100")
    == ["56.1442", "34", "234", "217"]
}

test "what isn't a sum has no result" {
  expect results(each("1 / 0", "0 / 0", "2 +", "(1", "1)", "4 5", "1.2.3", "é", "%")) == ["?"]
  expect results("(".repeat(100_000)) == ["?"]
}

test "there's a result for each line, whatever is typed" (notes: Text) {
  expect results(notes).size == notes.bytes.count(byte => byte == '\n') + 1
}

test "a comma marks thousands as it does on the card, unless it can't" {
  expect results("6,000\n61,5\n0,125 * 8") == ["6000", "61.5", "1"]
}

test "an answer that's written after a sum isn't run into its last number" {
  expect results("3x18=54\n3x18=") == ["?", "54"]
}

test "two figures that agree differ by 0, with no sign" {
  expect results("0.3 - 0.1 - 0.2") == ["0"]
}

test "spaces around a sign or a unit never change a result" (first: u8, second: u8) {
  between = each(spellings.map(it => it.0) + ["+", "-", "*", "/", "%", "(", ")"])
  expect results("{first}{between}{second}") == results("{first} {between} {second}")
}

test "sums of money are exact" (first: u16, second: u16) {
  (a, b, total) = (dollars(first), dollars(second), dollars(Int(first) + second))
  expect results("{total} - {a} - {b}") == ["0"]
}
