import test_tabs { css }
import ./rules/card { Card }
import ./rules/samples { mixed, sample_card }
import ./trainee { open_with }

with test_tabs

test "the message gives every lot, and the card gives every rate and term" {
  tab = open_with(mixed())
  lots = tab.texts(css(".lots li"))
  expect lots.size == 2
  expect ["2 cartons", "60 × 40 × 40 cm", "10.1 kg"].all(fact => lots[0].contains(fact))
  expect ["1 carton", "40 × 40 × 30 cm", "25.1 kg"].all(fact => lots[1].contains(fact))
  expect tab.texts(css(".rates td")).chunks(3).map(row => row.join(" | ")) == [
    "M | Minimum charge | $75.00",
    "N | Under 45 kg | $6.51/kg",
    "+45 | 45 kg and over | $5.37/kg",
    "+100 | 100 kg and over | $4.45/kg",
    "+300 | 300 kg and over | $3.90/kg",
    "+500 | 500 kg and over | $3.42/kg",
  ]
  expect tab.texts(css(".terms b")) == ["6,000 cm³/kg", "up to the next 0.5 kg", "17% fuel"]
}

test "another card has other terms" {
  card = Card { ..sample_card, divisor: :express, increment: :whole_kg, fuel_percent: 0 }
  expect open_with(mixed(), card).texts(css(".terms b"))
    == ["5,000 cm³/kg", "up to the next whole kg", "no fuel"]
}
