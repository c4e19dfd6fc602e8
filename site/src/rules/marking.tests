import ./answers { answer }
import ./samples { bulky, dense, imperial, in_inches, lot, near_break, sample_card, small }

test "only the steps that mattered earn credit" {
  expect credited_steps(sample_card, bulky(), answer(61_500, 386_40))
    == [:pieces, :bulk, :rounding, :band, :fuel]
  expect credited_steps(sample_card, dense(), answer(57_500, 361_27))
    == [:greater, :rounding, :band, :fuel]
  expect credited_steps(sample_card, small(), answer(8500, 87_75))
    == [:greater, :rounding, :minimum, :fuel]
}

test "an answer that's a cent or half a kilogram out earns nothing" {
  expect credited_steps(sample_card, bulky(), answer(61_500, 386_39)).is_empty()
  expect credited_steps(sample_card, bulky(), answer(61_000, 386_40)).is_empty()
}

test "a claimed break is accepted as the weight, but then shows nothing about rounding" {
  expect credited_steps(sample_card, near_break(), answer(88_500, 520_65))
    == [:pieces, :greater, :rounding, :breaks, :fuel]
  expect credited_steps(sample_card, near_break(), answer(100_000, 520_65))
    == [:pieces, :greater, :breaks, :fuel]
}

test "a right answer earns nothing if no step could have changed it" {
  all_in = Card { ..sample_card, fuel_percent: 0 }
  expect credited_steps(all_in, [lot(1, (60, 50, 40), 20_000)], answer(20_000, 130_20)).is_empty()
}

test "converting earns credit only where it changes the answer" {
  expect credited_steps(sample_card, imperial(), answer(65_500, 411_54))
    == [:units, :pieces, :bulk, :rounding, :band, :fuel]
  expect credited_steps(sample_card, in_inches(), answer(57_500, 361_27))
    == [:greater, :rounding, :band, :fuel]
}
