import ./samples { bulky, near_break, sample_card, small }
import ./shipment { Lot }
import ./units { as_read, kg }

fn described(lots: [Lot]) -> List<Text> {
  points = points_around(sample_card, pricing.quote(sample_card, lots))
  stretches(points).map(it => as_read("{it.rule.label()}: {kg(it.first)} to {kg(it.last)}"))
}

test "the minimum gives way where the rate first passes it" {
  // 11.5 kg is $74.87, and 12 kg is $78.12.
  expect described(small()) == ["Minimum: 1.0 kg to 11.5 kg", "N rate: 12.0 kg to 18.0 kg"]
}

test "a break is claimed from where it's first cheaper, until it's reached" {
  // 82.5 kg is $443.03, and 83 kg is $445.71.
  expect described(near_break()) == [
    "+45 rate: 56.0 kg to 82.5 kg",
    "As 100 kg: 83.0 kg to 99.5 kg",
    "+100 rate: 100.0 kg to 138.0 kg",
  ]
  expect described(bulky()).first() == "As 45 kg: 38.0 kg to 44.5 kg"
}

test "the plain price is the one that misses the break" {
  point = point_at(sample_card, 177 * kilogram / 2)
  expect (point.total, point.plain) == (520_65, 556_04)
}
