import ./samples {
  bulky, dense, imperial, imperial_lot, lot, mixed, near_break, sample_card, small,
}
import ./shipment { Shipment }
import ./steps { Step }
import ./units { as_read, dollars, kg }

fn with_slips(lots: [Lot], slips: [Slip]) -> Text {
  reworked = rework(sample_card, lots, slips)
  as_read("{kg(reworked.weighing.chargeable)}, {dollars(reworked.pricing.total)}")
}

test "each step can be left out" {
  expect with_slips(bulky(), [:no_count]) == "20.5 kg, $156.15"
  expect with_slips(bulky(), [:no_bulk]) == "55.0 kg, $345.56"
  expect with_slips(dense(), [:no_scale]) == "48.0 kg, $301.58"
  expect with_slips(bulky(), [:no_rounding]) == "61.25 kg, $384.82"
  expect with_slips(bulky(), [:no_band]) == "61.5 kg, $468.43"
  expect with_slips(near_break(), [:no_break]) == "88.5 kg, $556.04"
  expect with_slips(small(), [:no_minimum]) == "8.5 kg, $64.75"
  expect with_slips(bulky(), [:no_fuel]) == "61.5 kg, $330.26"
}

test "the weighing can be altered" {
  expect with_slips(bulky(), [:one_volume]) == "55.0 kg, $345.56"
  expect with_slips(dense(), [:total_multiplied]) == "229.0 kg, $1,192.29"
  expect with_slips(bulky(), [:other_divisor]) == "73.5 kg, $461.80"
  expect with_slips(mixed(), [:compared_by_lot]) == "57.5 kg, $361.27"
  expect with_slips(bulky(), [:rounded_down]) == "61.0 kg, $383.26"
  expect with_slips(bulky(), [:other_increment]) == "62.0 kg, $389.54"
  expect with_slips(mixed(), [:rounded_by_lot]) == "46.0 kg, $289.01"
}

test "taking one piece's weight leaves the volumes and a whole line's weight as they are" {
  expect with_slips(near_break(), [:one_weight]) == "80.0 kg, $502.63"

  // One line is 2 × 30.2 kg, and the other is 12 kg for all three.
  both = [
    lot(2, (40, 30, 30), 30_200),
    Lot { ..lot(3, (30, 20, 20), 12_000), is_weight_total: true },
  ]
  expect with_slips(both, [:one_weight]) == "42.5 kg, $282.73"
  expect with_slips(both, [:one_weight, :total_multiplied]) == "66.5 kg, $417.82"
}

test "the pricing can be altered" {
  light = [lot(1, (100, 60, 46), 40_000)]
  expect with_slips(light, [:band_by_scale]) == "46.0 kg, $350.37"
  expect with_slips(near_break(), [:unpaid_break]) == "88.5 kg, $460.78"
  expect with_slips(bulky(), [:dearer_break]) == "61.5 kg, $520.65"
  expect with_slips(bulky(), [:flat_minimum]) == "61.5 kg, $87.75"
  expect with_slips(small(), [:fuel_under_minimum]) == "8.5 kg, $75.00"
}

test "the cents can be rounded wrongly" {
  expect with_slips(bulky(), [:freight_chopped]) == "61.5 kg, $386.39"

  // The freight is 303.405, which rounds to 303.41, and fuel on that is 51.5797.
  heavier = [lot(1, (10, 10, 10), 56_500)]
  expect with_slips(heavier, []) == "56.5 kg, $354.99"
  expect with_slips(heavier, [:fuel_chopped]) == "56.5 kg, $354.98"
  expect with_slips(heavier, [:rounded_at_end]) == "56.5 kg, $354.98"
}

test "two slips add up" {
  expect with_slips(bulky(), [:no_bulk, :no_fuel]) == "55.0 kg, $295.35"
}

test "any slips can be made on any shipment" (card: Card, lots: Shipment, slips: List<Slip>) {
  expect rework(card, lots, slips).pricing.total >= 0
}

test "a slip in the pricing leaves the weight alone" (card: Card, lots: Shipment, slip: Slip) {
  if slip.step.is_weighing() { return }
  expect rework(card, lots, [slip]).weighing == pricing.weigh(card, lots)
}

test "neither of two slips is lost when they meet in one figure" {
  // The lots weigh 30.2 and 25.1 kg, and their bulks count as 8 and 7.5 kg. 15.5 kg is $100.91.
  dense_pair = [lot(1, (40, 40, 30), 30_200), lot(1, (50, 30, 30), 25_100)]
  expect with_slips(dense_pair, [:no_scale, :rounded_by_lot]) == "15.5 kg, $118.06"

  // It weighs 88.7 kg, and 88 kg is still cheaper as 100 kg.
  expect with_slips([lot(1, (10, 10, 10), 88_700)], [:rounded_down, :other_increment])
    == "88.0 kg, $520.65"

  // 88.5 × 4.45 is 393.825, and fuel on 393.82 is 66.9494.
  expect with_slips(near_break(), [:unpaid_break, :freight_chopped]) == "88.5 kg, $460.77"
}

test "two slips in converting add up, unless they contradict each other" {
  // Unrounded, its bulk counts as 64.237 kg, and 3 × 40 lb ÷ 2.2 is 54.545 kg.
  expect with_slips(imperial(), [:unrounded_sides, :no_rounding]) == "64.24 kg, $403.59"
  expect with_slips(imperial(), [:inches_as_cm, :pounds_divided]) == "55.0 kg, $345.56"
  expect with_slips(imperial(), [:unrounded_sides, :sides_rounded_up]) == "64.5 kg, $405.25"
}

test "pounds that come to a round weight when divided by 2.2 aren't rounded off it" {
  // 110 lb is 50 kg, though no line's share is a whole number of grams.
  lots = each([4, 4, 102], [7, 7, 96]).map(pounds => imperial_lot(1, (1, 1, 1), pounds))
  expect with_slips(lots, [:pounds_divided]) == "50.0 kg, $314.15"
  expect with_slips(lots, [:pounds_divided, :rounded_down]) == "50.0 kg, $314.15"
}

// This works the six slips as exact fractions of a half kilogram.
test "a slip in converting is rounded as its exact weight would be" (
  lots: Shipment,
  is_down: Bool,
) {
  slip = each(Step.units.slips())
  var scale: Int = 0, space: Int = 0
  for line in lots {
    sides = line.sides().map(side => if not line.has_inches() {
      100 * side
    } else {
      match slip {
        :no_conversion | :inches_as_cm => 100 * side
        :unrounded_sides => 254 * side
        :sides_rounded_up => (254 * side + 99) / 100 * 100
        else => (254 * side + 50) / 100 * 100
      }
    })

    // These are 110,000ths of a kilogram.
    stated = match line.stated {
      :grams(grams) => 110 * grams
      :pounds(pounds) if slip is :no_conversion | :pounds_as_kg => 110_000 * pounds
      :pounds(pounds) => (if slip == :pounds_divided { 50_000 } else { 49_896 }) * pounds
    }

    scale += stated * (if line.is_weight_total { 1 } else { line.count })
    space += sides[0] * sides[1] * sides[2] * line.count
  }

  up = if is_down { 0 } else { 1 }
  halves = max((scale + up * 54_999) / 55_000, (space + up * 2_999_999_999) / 3_000_000_000)
  slips: List<Slip> = if is_down { [slip, :rounded_down] } else { [slip] }
  expect rework(sample_card, lots, slips).weighing.chargeable == halves * 15_000
}

test "the largest shipment can be reworked with any two slips" {
  largest = imperial_lot(99, (400, 400, 400), 9999)
  dearest = Card { ..sample_card, divisor: :express, rates: [9999; 5], fuel_percent: 100 }
  for first in Slip.all {
    for second in Slip.all {
      expect rework(dearest, [largest, largest, largest], [first, second]).pricing.total > 0
    }
  }
}
