import ./samples {
  bulky, dense, imperial, imperial_lot, in_inches, in_pounds, lot, mixed, near_break,
}
import ./units { as_read }

test "every wording says whether the weight is of each piece or of them all" {
  expect descriptions(bulky()[0]).map(it => as_read(it)) == [
    "3 cartons, each 70 × 50 × 35 cm and 18.2 kg",
    "3 cartons of 18.2 kg apiece, each 70 × 50 × 35 cm",
  ]
  expect descriptions(dense()[0]).map(it => as_read(it)) == [
    "4 cartons, each 60 × 40 × 30 cm, 57.2 kg in total",
    "4 cartons weighing 57.2 kg together, each 60 × 40 × 30 cm",
  ]
  expect descriptions(lot(1, (120, 80, 95), 140_000)).map(it => as_read(it))
    == ["1 pallet, 120 × 80 × 95 cm, 140.0 kg", "1 pallet of 140.0 kg, measuring 120 × 80 × 95 cm"]
}

test "the message has a line for each lot" (seed: Int) {
  expect tell(seed, near_break()).lines.size == 1
  for i, line in tell(seed, mixed()).lines { expect descriptions(mixed()[i]).has(line) }
}

test "a line has the customer's own units, and is named for its real size" {
  lots = imperial() + in_inches() + in_pounds() + [imperial_lot(1, (48, 40, 30), 300)]
  expect lots.map(it => as_read(descriptions(it)[0])) == [
    "3 cartons, each 28 × 20 × 14 in and 40 lb",
    "4 cartons, each 24 × 16 × 12 in, 57.2 kg in total",
    "2 pallets, each 120 × 100 × 75 cm, 1,210 lb in total",
    "1 pallet, 48 × 40 × 30 in, 300 lb",
  ]
}
