import ./samples { imperial_lot, lot, sample_card }
import ./shipment { Lot }

test "ties and weights that are a hair from an increment are turned down" {
  even = Card { ..sample_card, rates: [600, 500, 400, 390, 380] }
  (grams, is_kept) = each(
    (79_500, true),
    (80_000, false),  // It costs the same as 100 kg.
    (12_500, false),  // It costs exactly the minimum.
    (60_020, false),
    (60_480, false),
    (60_100, true),
  )
  expect is_clear_cut(Job { card: even, lots: [lot(1, (10, 10, 10), grams)] }) == is_kept
}

test "a break that the minimum brings level with the right price is a tie too" {
  // 10 kg is $60 and 45 kg is $90, so both pay a minimum of $100.
  (minimum, is_kept) = each((100_00, false), (80_00, true))
  card = Card { ..sample_card, minimum, rates: [600, 200, 190, 180, 170] }
  expect is_clear_cut(Job { card, lots: [lot(1, (10, 10, 10), 10_000)] }) == is_kept
}

test "a converted weight that could be written as a round one is turned down" {
  // Its bulk counts as 509.497 kg. Left unrounded and written as 509.5, that looked like a slip in
  // the fuel.
  by_whole_kg = Card {
    ..sample_card,
    increment: :whole_kg,
    rates: [838, 720, 633, 557, 484],
    fuel_percent: 14,
  }

  crates = [
    Lot { ..imperial_lot(5, (90, 70, 47), 57), side_unit: :centimeters },
    Lot { ..imperial_lot(4, (36, 28, 24), 173), is_weight_total: true },
  ]
  expect not is_clear_cut(Job { card: by_whole_kg, lots: crates })

  // This one's counts as 35.094 kg. Written as 35.0, that looked like claiming a dearer break.
  card = Card { ..sample_card, rates: [679, 529, 428, 350, 287], fuel_percent: 24 }
  cartons = [imperial_lot(1, (28, 20, 16), 6), imperial_lot(3, (14, 10, 9), 4)]
  expect not is_clear_cut(Job { card, lots: cartons })
}
