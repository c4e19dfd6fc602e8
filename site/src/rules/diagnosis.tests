import ./answers { answer, unrounded_answers }
import ./builder { build }
import ./finding { Digits }
import ./job { Job }
import ./samples { bulky, dense, imperial, in_pounds, lot, near_break, sample_card, small }
import ./steps { Step }

fn traced(lots: [Lot], grams: Int, cents: Int) -> List<List<Slip>> {
  :traced(found) = diagnose(sample_card, lots, answer(grams, cents)) else return []
  found.map(reworking => reworking.slips)
}

test "a right answer has no slip" {
  expect diagnose(sample_card, bulky(), answer(61_500, 386_40)) is :right
  expect diagnose(sample_card, near_break(), answer(100_000, 520_65)) is :right
}

test "one slip is found from the figures that it gives" {
  expect traced(near_break(), 88_500, 556_04) == [[:no_break]]
  expect traced(dense(), 229_000, 1192_29) == [[:total_multiplied]]
}

test "slips that give the same figures are all named, with the likeliest first" {
  expect traced(bulky(), 55_000, 345_56) == [[:no_bulk], [:one_volume]]
  expect traced(small(), 8500, 75_00) == [[:no_fuel], [:fuel_under_minimum]]
}

test "a slip in the weight is found even when the minimum hides it from the price" {
  expect traced(small(), 6000, 87_75) == [[:no_scale]]
}

test "two slips at once are found" {
  expect traced(near_break(), 88_500, 475_25) == [[:no_break, :no_fuel]]
  expect traced(near_break(), 80_000, 429_60) == [[:no_fuel, :no_scale], [:no_fuel, :one_weight]]
}

test "an unrounded weight is found, however many of its digits were kept" {
  // Its bulk counts as 58.3333 kg.
  thirds = [lot(1, (100, 70, 50), 40_000)]
  expect traced(thirds, 58_333, 366_50) == [[:no_rounding]]
  expect traced(thirds, 58_300, 366_50) == [[:no_rounding]]
  expect traced(thirds, 58_300, 366_29) == [[:no_rounding]]
}

test "a weight that was rounded down isn't taken for one that was cut short" {
  expect traced([lot(1, (10, 10, 10), 61_050)], 61_000, 383_26) == [[:rounded_down]]
}

test "a weight can be traced when its price can't" {
  finding = diagnose(sample_card, bulky(), answer(73_500, 500_00))
  expect finding is :weight_traced([Reworking { slips: [:other_divisor], .. }])
}

test "when no slip fits, the half that went wrong is named" {
  expect diagnose(sample_card, bulky(), answer(61_500, 368_40)) is :in_price
  expect diagnose(sample_card, bulky(), answer(70_000, 439_80)) is :in_weight
  expect diagnose(sample_card, bulky(), answer(16_500, 386_40)) is :in_weight
  expect diagnose(sample_card, bulky(), answer(70_000, 400_00)) is :untraced
  expect diagnose(sample_card, bulky(), answer(0, 0)) is :untraced
}

test "a weight that needed no rounding isn't blamed on leaving it unrounded" {
  // It weighs exactly 60 kg, and costs $376.97.
  exact = [lot(1, (10, 10, 10), 60_000)]
  expect diagnose(sample_card, exact, answer(60_050, 376_97)) is :in_weight
  expect diagnose(sample_card, exact, answer(59_950, 400_00)) is :untraced
}

test "quoting the minimum isn't blamed on a break that's 32 kg away" {
  // 13 kg is $84.63. At the +45 rate it would be $69.81, which is raised to the minimum too.
  expect traced([lot(1, (10, 10, 10), 13_000)], 13_000, 87_75) == [[:flat_minimum], [:unpaid_break]]
}

test "quoting a dearer break's price isn't blamed on the N rate" {
  // 75 kg is $402.75. At the N rate it would be $488.25, which is cheaper as 100 kg too.
  grams = each(75_000, 100_000)
  expect traced([lot(1, (10, 10, 10), 75_000)], grams, 520_65) == [[:dearer_break], [:no_band]]
}

test "a slip in converting pairs with the others" {
  expect traced(imperial(), 120_000, 534_00)
    == [[:no_conversion, :no_fuel], [:pounds_as_kg, :no_fuel]]
}

test "the finer slips in converting are told apart" {
  expect traced(imperial(), 64_500, 405_25) == [[:unrounded_sides]]
  expect traced(imperial(), 66_500, 417_82) == [[:sides_rounded_up]]
  expect traced(in_pounds(), 550_000, 2200_77) == [[:pounds_divided]]
}

test "three slips in converting are the likeliest of all, and three the least likely" {
  expect Slip.all[..3].list() + Slip.all[27..].list() == Step.units.slips()
}

test "the N rate on the whole weight is one slip, which pairs with another" {
  // 75 kg at the N rate is $488.25. The second's bulk counts as that, and it weighs just 40 kg.
  lots = each([lot(1, (10, 10, 10), 75_000)], [lot(1, (100, 90, 50), 40_000)])
  expect traced(lots, 75_000, 571_25) == [[:no_band]]
  expect traced(lots, 75_000, 488_25) == [[:no_fuel, :no_band]]
}

test "the N rate with a break to claim is two slips, and leaves no room for a third" {
  expect traced(near_break(), 88_500, 674_08) == [[:no_break, :no_band]]
  expect diagnose(sample_card, near_break(), answer(88_500, 576_14)) is :in_price
}

test "a reworking says where its quote isn't just what its slips give" {
  // Its bulk counts as 58.3333 kg. 58.33 kg is $313.23, and 58.3 kg is $313.07.
  (thirds, dense_75) = ([lot(1, (100, 70, 50), 40_000)], [lot(1, (10, 10, 10), 75_000)])
  (lots, given, digits, leaves_false_break) = each(
    (thirds, answer(58_300, 366_50), Digits.in_full, false),
    (thirds, answer(58_300, 366_29), Digits.as_written, false),
    (thirds, answer(58_300, 366_48), Digits.to_places, false),
    (dense_75, answer(75_000, 571_25), Digits.in_full, true),
  )
  [found] = diagnose(sample_card, lots, given).reworkings() else panic("just one fits")
  expect (found.digits, found.leaves_false_break) == (digits, leaves_false_break)
  expect (found.quote == rework(sample_card, lots, found.slips))
    == (digits == :in_full and not leaves_false_break)
}

test "an unrounded weight is the only slip that's named, whichever digits she writes and prices" {
  aim = each(Slip.all)
  for seed in 0..40 {
    Job { card, lots } = build(aim, :full, seed)
    for given in unrounded_answers(card, lots) {
      expect diagnose(card, lots, given).reworkings().map(it => it.slips) == [[:no_rounding]]
    }
  }
}

test "an unrounded weight that's on a half kilogram may have been rounded, but is one slip" {
  // 35.5 kg is $258.80. It goes up to 36 kg, which is cheaper as 45 kg, at $260.10.
  card = Card { ..sample_card, increment: :whole_kg, rates: [729, 578, 500, 410, 319] }
  finding = diagnose(card, [lot(1, (10, 10, 10), 35_500)], answer(35_500, 304_32))
  expect finding.reworkings().map(it => it.slips) == [[:no_rounding], [:other_increment]]
}

test "a weight that's written on a half kilogram is read as rounded, whichever was priced" {
  // 61.05 kg costs $383.57.
  finding = diagnose(sample_card, [lot(1, (10, 10, 10), 61_050)], answer(61_000, 383_57))
  expect finding.suspects() == [:rounded_down]
}
