import test_tabs { BrowserTab, css }
import ../rules/builder { build }
import ../rules/card { Card }
import ../rules/samples {
  bulky, dense, half_metric, imperial, imperial_lot, in_pounds, lot, mixed, near_break, sample_card,
  small,
}
import ../rules/steps { Slip }
import ../rules/units { dollars, kg }
import ../trainee { open_with, restarted_steps, send, send_with }

with test_tabs

fn methods(tab: BrowserTab) -> List<Text> { tab.texts(css(".working small")) }

fn beside(tab: BrowserTab) -> List<Text> { tab.texts(css(".working .beside")) }

test "the working is hidden until there's a reply, and then gives every step" {
  tab = open_with(bulky())
  expect tab.count(css(".working")) == 0

  send(tab, "61.5", "386.40")
  expect methods(tab) == [
    "There was nothing to convert",
    "3 × 18.2 kg 3 × 70×50×35 cm",
    "367,500 ÷ 6,000",
    "It says 54.6 kg, so the bulk is charged",
    "Up to the next 0.5 kg",
    "Band +45: 61.5 kg × $5.37",
    "100.0 kg × $4.45 is $445.00, no cheaper",
    "Not below the minimum of $75.00",
    "17% of $330.26 is $56.14",
  ]
  expect tab.texts(css(".working .figure")).join(" | ")
    == "As written | 54.6 kg 367,500 cm³ | 61.25 kg | 61.25 kg | 61.5 kg | $330.26 | $330.26 | $330.26 | $386.40"
  expect beside(tab).join(" | ")
    == "No change | $230.25 short | $40.84 short | No change | $1.58 short | $82.03 over | No change | No change | $56.14 short"
}

test "each step says what it did on this shipment" {
  (lots, step, words) = each(
    (mixed(), Step.pieces, "2 × 10.1 kg + 25.1 kg 2 × 60×40×40 cm + 40×40×30 cm"),
    (dense(), Step.pieces, "57.2 kg 4 × 60×40×30 cm"),
    (dense(), Step.greater, "It says 57.2 kg, which covers the bulk"),
    (near_break(), Step.breaks, "100.0 kg × $4.45 is cheaper, so claim it"),
    ([lot(5, (50, 50, 50), 110_000)].list(), Step.breaks, "There's no heavier band"),
    (small(), Step.minimum, "Raised to the minimum"),
  )
  tab = open_with(lots)
  tab.click("Give up and show me")
  expect methods(tab)[Int(step)] == words
}

test "under the minimum, skipping a step can spoil just the weight" {
  tab = open_with(small())
  tab.click("Give up and show me")
  expect beside(tab)[..5] == ["No change", "No change", "No change", "Wrong weight", "Wrong weight"]
  expect beside(tab)[7] == "$23.00 short"
}

test "a slip is marked on its own line, and followed down to her price" {
  tab = open_with(bulky())
  send(tab, "55", "345.56")
  expect beside(tab).join(" | ")
    == "As written | 54.6 kg 367,500 cm³ | Left out | 54.6 kg | 55.0 kg | $295.35 | $295.35 | $295.35 | $345.56"
  expect tab.texts(css(".slipped")) == ["Left out"] and tab.count(css(".carried")) == 6
}

test "no price is put in her mouth when only her weight was traced" {
  tab = open_with(bulky())
  send(tab, "73.5", "500")
  expect beside(tab)[4..] == ["73.5 kg", "Not traced", "Not traced", "Not traced", "Not traced"]
}

test "an unrounded weight is followed down to her price, by the digits that she priced" {
  // Its bulk counts as 21.3333 kg, and she prices 21.33 kg.
  card = Card { ..sample_card, minimum: 100_00, rates: [541, 465, 362, 318, 260], fuel_percent: 19 }
  tab = open_with([lot(4, (50, 40, 16), 4700)], card)
  send(tab, "21.3", "137.33")
  expect tab.texts(css(".slip h4, .others, .doubt")) == ["Left the weight unrounded"]
  expect beside(tab)[4..] == ["21.33 kg", "$115.40", "$115.40", "$115.40", "$137.33"]
  expect tab.texts(css(".slipped")) == ["21.33 kg"]
}

test "a converted weight is shown in full, though she priced two places and wrote one" {
  tab = open_with(imperial())
  send(tab, "65.2", "409.52")
  expect tab.texts(css(".verdict .figure")) == ["65.5 kg", "$411.54"]
  expect tab.texts(css(".slip h4, .others")) == ["Left the weight unrounded"]
  expect beside(tab)[4..] == ["65.178 kg", "$350.02", "$350.02", "$350.02", "$409.52"]
  expect restarted_steps(tab) == [:rounding]
}

test "the right price beside an unrounded weight has just its weight traced" {
  tab = open_with(bulky())
  send(tab, "61.25", "386.40")
  expect tab.texts(css(".stamp, .verdict h3, .slip h4, .others"))
    == ["Wrong weight", "Your weight fits this", "Left the weight unrounded"]
  expect beside(tab)[5..] == List.filled(4, "Not traced")
  expect restarted_steps(tab) == [:rounding]
}

test "the working follows the card that's on the desk" {
  card = Card { ..sample_card, divisor: :express, increment: :whole_kg, fuel_percent: 0 }
  (grams, rounding) = each((74_000, "It needs no rounding"), (73_600, "Up to the next whole kg"))
  tab = open_with([lot(1, (100, 70, 50), grams)], card)
  tab.click("Give up and show me")
  expect [2, 4, 8].map(step => methods(tab)[step])
    == ["350,000 ÷ 5,000", rounding, "These rates include fuel"]
  expect tab.texts(css(".working .figure")).last() == "$397.38"
}

test "each line has its own figure when a break or the minimum takes over" {
  (lots, figures) = each(
    (near_break(), "80.0 kg | 88.2 kg | 88.5 kg | $475.25 | $445.00 | $445.00 | $520.65"),
    (small(), "6.0 kg | 8.2 kg | 8.5 kg | $55.34 | $55.34 | $75.00 | $87.75"),
  )
  tab = open_with(lots)
  tab.click("Give up and show me")
  expect tab.texts(css(".working .figure"))[2..].join(" | ") == figures
}

test "fuel is shown on the minimum when that's what is paid" {
  tab = open_with(small())
  tab.click("Give up and show me")
  expect methods(tab)[8] == "17% of $75.00 is $12.75"
}

test "the last column says whether it's her own working or the cost of skipping" {
  (price, heading) = each(("386.40", "If skipped"), ("330.26", "Yours, reworked"))
  tab = open_with(bulky())
  send(tab, "61.5", price)
  expect tab.texts(css(".working th")) == ["Step", "By the card", heading]
}

test "a claimed break is shown after the shipment's own band, each with its own rate" {
  tab = open_with([lot(4, (50, 50, 50), 72_500)])
  tab.click("Give up and show me")
  expect methods(tab)[5..7]
    == ["Band +100: 290.0 kg × $4.45", "300.0 kg × $3.90 is cheaper, so claim it"]
}

test "when she gave the break as her weight, skipping the rounding isn't called wrong" {
  (weight, cost) = each(("88.5", "Wrong weight"), ("100", "No change"))
  tab = open_with(near_break())
  send(tab, weight, "520.65")
  expect beside(tab)[Int(Step.rounding)] == cost
}

test "the steps that earn no credit are just those that the working says change nothing" {
  Job { card, lots } = build(each(Step.all).skipped(), :full, each(0..3))
  right = quote(card, lots)
  tab = open_with(lots, card)
  send(
    tab,
    kg(each(right.weighing.chargeable, right.pricing.billed.weight)),
    dollars(right.pricing.total),
  )
  idle = Step.all.filter(step => beside(tab)[Int(step)] == "No change")
  expect tab.texts(css(".idle li")) == idle.map(step => "{step.title}")
}

test "the working says that it's one possibility, just when there are others" {
  (weight, price, note) = each(
    ("55", "345.56", "This shows one possibility: Left out the bulk."),
    ("55", "500", "This shows one possibility: Left out the bulk."),
    ("55", "295.35", "This shows one possibility: Left out the bulk + Left off the fuel."),
    ("73.5", "461.80", ""),
    ("61.5", "386.40", ""),
  )
  tab = open_with(bulky())
  send(tab, weight, price)
  expect tab.texts(css(".possibility")).join("") == note
}

test "the working starts with each conversion, and goes on from the converted figures" {
  tab = open_with(imperial())
  send(tab, "65.5", "411.54")
  expect methods(tab)[..4] == [
    "28×20×14 in is 71×51×36 cm 40 lb is 18.144 kg",
    "3 × 18.144 kg 3 × 71×51×36 cm",
    "391,068 ÷ 6,000",
    "It says 54.432 kg, so the bulk is charged",
  ]
  expect tab.texts(css(".working .figure"))[..5].join(" | ")
    == "71×51×36 cm 18.144 kg | 54.432 kg 391,068 cm³ | 65.178 kg | 65.178 kg | 65.5 kg"
  expect beside(tab)[0] == "$213.24 over"
}

test "only the lines that need it are converted, and a slip in that is followed down" {
  tab = open_with(half_metric())
  send(tab, "82", "515.20")
  expect methods(tab)[0] == "25×18×13 in is 64×46×33 cm 14 lb is 6.3504 kg"
  expect tab.texts(css(".slipped")) == ["25×18×13 cm 14.0 kg"]
  expect beside(tab)[1..5] == ["33.0 kg 491,700 cm³", "81.95 kg", "81.95 kg", "82.0 kg"]
}

test "on a phone, the working has room for the longest sizes" {
  (lots, slip) = each(
    (
      [imperial_lot(1, (48, 40, 57), 210), imperial_lot(2, (48, 40, 43), 111)].list(),
      Slip.unrounded_sides,
    ),
    (in_pounds(), Slip.pounds_as_kg),
  )
  tab = open_with(lots)
  tab.resize(390, 664)
  send_with(tab, [slip])
  expect tab.count(css(".slipped")) == 1
  expect not tab.overflows_horizontally(css("html, .working, .working td"))

  // "120×100×150 cm" is under 100 pixels wide.
  expect tab.bounding_boxes(css(".working td:first-child")).all(cell => cell.width >= 110.0)
}
