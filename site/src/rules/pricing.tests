import ./samples {
  bulky, dense, half_metric, imperial, imperial_lot, in_inches, in_pounds, lot, mixed, near_break,
  sample_card, small,
}
import ./units { as_read, dollars, gram, kg }

fn summary(card: Card, lots: [Lot]) -> Text {
  Quote { weighing, pricing } = quote(card, lots)
  as_read("{kg(weighing.chargeable)} as {kg(pricing.billed.weight)}, {dollars(pricing.total)}")
}

test "bulk is charged when it's the greater" {
  // 61.5 × 5.37 is 330.255, which rounds to 330.26. Fuel on that is 56.14.
  expect summary(sample_card, bulky()) == "61.5 kg as 61.5 kg, $386.40"
}

test "the scale weight is charged when it's the greater" {
  expect summary(sample_card, dense()) == "57.5 kg as 57.5 kg, $361.27"
}

test "lots are added up before they're compared or rounded" {
  expect summary(sample_card, mixed()) == "45.5 kg as 45.5 kg, $285.88"
}

test "the card's own divisor and increment are used" {
  express = Card { ..sample_card, divisor: :express, increment: :whole_kg }
  expect summary(express, bulky()) == "74.0 kg as 74.0 kg, $464.93"
}

test "a heavier break is claimed when it's cheaper" {
  expect summary(sample_card, near_break()) == "88.5 kg as 100.0 kg, $520.65"
}

test "on a steep card, the cheapest break isn't the next one" {
  steep = Card { ..sample_card, rates: [900, 800, 300, 290, 280], fuel_percent: 0 }
  expect summary(steep, [lot(1, (10, 10, 10), 42_000)]) == "42.0 kg as 100.0 kg, $300.00"
}

test "a tie leaves the weight alone" {
  even = Card { ..sample_card, rates: [600, 500, 400, 390, 380], fuel_percent: 0 }
  expect summary(even, [lot(1, (10, 10, 10), 80_000)]) == "80.0 kg as 80.0 kg, $400.00"
}

test "fuel is charged on top of the minimum" {
  expect summary(sample_card, small()) == "8.5 kg as 8.5 kg, $87.75"
}

test "a weight on an increment stays, and a cubic centimeter more goes up" {
  exact = [lot(1, (100, 60, 45), 1000)]
  expect summary(sample_card, exact) == "45.0 kg as 45.0 kg, $282.73"
  expect summary(sample_card, exact + [lot(1, (1, 1, 1), 1)]) == "45.5 kg as 45.5 kg, $285.88"
}

test "inches and pounds are converted as the card says" {
  weighing = weigh(sample_card, imperial())
  expect (weighing.actual, weighing.volumetric) == (54_432 * gram, 65_178 * gram)
  expect summary(sample_card, imperial()) == "65.5 kg as 65.5 kg, $411.54"
  expect summary(sample_card, half_metric()) == "112.5 kg as 112.5 kg, $585.74"
  expect summary(sample_card, in_inches()) == "57.5 kg as 57.5 kg, $361.27"
  expect summary(sample_card, in_pounds()) == "549.0 kg as 549.0 kg, $2,196.77"
}

test "half a centimeter goes up, and a converted weight isn't rounded" {
  expect half_metric()[1].piece_volume() == 64 * 46 * 33

  // 97 lb is 43.9992 kg, and 248 lb is 112.4928 kg. With 1 g and 8 g more, each is just over.
  (pounds, grams, chargeable) = each((97, 1, 44_500), (248, 7, 112_500), (248, 8, 113_000))
  lots = [imperial_lot(1, (1, 1, 1), pounds), lot(1, (1, 1, 1), grams)]
  expect weigh(sample_card, lots).chargeable == chargeable * gram
}
