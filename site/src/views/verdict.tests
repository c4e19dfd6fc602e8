import test_tabs { css, open_tab }
import ../rules/builder { build }
import ../rules/card { Card }
import ../rules/rework { rework }
import ../rules/samples { bulky, imperial_lot, lot, near_break, sample_card, small }
import ../rules/steps { Slip }
import ../trainee { move_on, open_with, restarted_steps, saved_drill, saved_job, send, send_with }

with test_tabs

test "a right quote earns credit for just the steps that mattered" {
  tab = open_with(bulky())
  send(tab, "61.5 kg", "$386.40")
  expect tab.texts(css(".stamp")) == ["Right to the cent"] and tab.is_focused(css(".stamp"))
  expect tab.texts(css(".verdict dd")) == ["61.5 kg", "$386.40"]
  expect tab.texts(css(".earned li"))
    == ["Total the pieces", "Convert the bulk", "Round up", "Rate the band", "Add the fuel"]
  expect tab.texts(css(".idle li"))
    == ["Convert the units", "Check the scale", "Try the next break", "Check the minimum"]
}

test "a missed break is named, and the next shipment has a break to claim" {
  tab = open_with(near_break())
  send(tab, "88.5", "556.04")
  expect tab.texts(css(".stamp")) == ["Over by $35.39"]
  expect tab.texts(css(".verdict dd"))
    == ["88.5 kg", "billed as 100.0 kg", "$520.65", "You gave $556.04"]
  expect tab.texts(css(".slip h4, .follow-up b"))
    == ["Missed a cheaper break", "Missed a cheaper break"]

  move_on(tab)
  expect tab.is_visible("No. 2") and tab.value("Total price") == ""
  Job { card, lots } = saved_job(tab)
  priced = quote(card, lots).pricing
  expect priced.billed.amount < priced.own.amount
}

test "a second slip that fits is named too" {
  tab = open_with(bulky())
  send(tab, "55", "345.56")
  expect tab.texts(css(".stamp, .wrong"))
    == ["Short by $40.84", "You gave 55.0 kg", "You gave $345.56"]
  expect tab.texts(css(".slip h4, .others")) == [
    "Left out the bulk",
    "Took the volume of one piece. The dimensions are of one piece. "
      + "Multiply its volume by the number of pieces.",
  ]
}

test "the right price with a wrong weight isn't right" {
  tab = open_with(small())
  send(tab, "6", "87.75")
  expect tab.texts(css(".stamp, .slip h4")) == ["Wrong weight", "Charged bulk on a dense shipment"]
}

test "figures that fit no slip say which half to check" {
  (weight, price, words) = each(
    ("61.5", "368.40", "Your weight is right"),
    ("70", "439.80", "The slip is in your weight"),
    ("73.5", "500", "Your weight fits this"),
    ("70", "400", "No usual slip gives these figures"),
  )
  tab = open_with(bulky())
  send(tab, weight, price)
  expect tab.has_text(css(".verdict"), words)
}

test "a cent either way is wrong, and shows no credit" {
  (price, stamp) = each(("386.39", "Short by $0.01"), ("386.41", "Over by $0.01"))
  tab = open_with(bulky())
  send(tab, "61.5", price)
  expect tab.texts(css(".stamp")) == [stamp]
  expect tab.count(css(".stamp.right, .earned, .lit")) == 0
}

test "a claimed break is right as the weight, and its credits are the ones that are kept" {
  tab = open_with(near_break())
  send(tab, "100", "520.65")
  expect tab.texts(css(".stamp.right")) == ["Right to the cent"] and tab.count(css(".wrong")) == 0

  earned: List<Text> = ["Total the pieces", "Check the scale", "Try the next break", "Add the fuel"]
  expect tab.texts(css(".earned li")) == earned
  expect tab.texts(css(".route li:has(.lit) .name")) == earned
  expect tab.texts(css(".verdict h3"))
    == ["Credit earned", "No credit, as skipping gives the same answer"]
}

test "both of two slips are explained, with her own figures" {
  tab = open_with(bulky())
  send(tab, "61", "383.25")
  expect tab.texts(css(".verdict h3")) == ["Your figures fit this"]
  expect tab.texts(css(".slip h4")) == ["Rounded down", "Rounded the fuel down"]
  expect tab.texts(css(".owed .name")).has("Round up")
    and tab.texts(css(".owed .name")).has("Add the fuel")
}

test "advice sets the figures that she missed beside hers" {
  (weight, price, advice) = each(
    ("55", "345.56", "The scale says 54.6 kg, but the space that it takes counts as 61.25 kg."),
    ("61.5", "520.65", "100.0 kg costs $445.00, but 61.5 kg costs $330.26."),
  )
  tab = open_with(bulky())
  send(tab, weight, price)
  expect tab.texts(css(".slip p"))[0].starts_with(advice)
}

test "the follow-up that's promised is for the latest slip" {
  tab = open_with(bulky())
  send(tab, "55", "345.56")
  expect tab.texts(css(".follow-up"))
    == ["The next one is sized so that this would change its price: Left out the bulk"]
}

test "giving up shows the right quote, and counts neither way" {
  tab = open_with(near_break())
  tab.click("Give up and show me")
  expect tab.texts(css(".verdict dd")) == ["88.5 kg", "billed as 100.0 kg", "$520.65"]
  expect tab.is_visible("This shipment earns no credit, and counts no slip against you.")
  expect tab.count(css(".lit, .owed")) == 0
}

test "someone who adds the fuel before the minimum is told which comes first" {
  tab = open_with(small())
  send(tab, "8.5", "75")
  expect tab.has_text(css(".verdict"), "Raise the freight to $75.00 first")
}

test "whichever slip she makes, she's given its name and its advice" {
  set_time_limit(2m)
  slip = each(Slip.all)
  Job { card, lots } = build(slip, :full, each(0..3))
  tab = open_with(lots, card)
  send_with(tab, [slip])
  advice = explain(slip, card, lots, rework(card, lots, [slip]))
  expect tab.has_text(css(".verdict"), slip.title) and tab.has_text(css(".verdict"), advice)
}

test "the advice for one of two slips uses the figures that the other left her with" {
  // It weighs 66 kg. Its bulk counts as 73.5 kg, but as 61.25 kg by the other divisor.
  tab = open_with([lot(3, (70, 50, 35), 22_000)], Card { ..sample_card, divisor: :express })
  send(tab, "61.5", "386.40")
  expect tab.texts(css(".slip h4"))
    == ["Charged bulk on a dense shipment", "Used the other divisor"]
  expect tab.texts(css(".slip p"))[0]
    .starts_with("The space that it takes counts as 61.25 kg, but the scale says 66.0 kg.")
}

test "when her figures point to different steps, she's told which keep their credits" {
  // These fit two slips, then two pairs that both leave off the fuel, and then only by the weight.
  price = each("345.56", "295.35", "500")
  tab = open_with(bulky())
  send(tab, "55", price)
  expect tab.texts(css(".doubt")) == [
    "Your figures can't tell which it was, so Total the pieces and Convert the bulk keep their "
      + "credits.",
  ]
}

test "one step in doubt, or three, are named in a sentence too" {
  // The first is 61.7 kg rounded down to a whole kilogram, or else 60.2 kg rounded up to one.
  (lots, ending) = each(
    ([lot(1, (100, 74, 50), 60_200)].list(), "Convert the bulk keeps its credits."),
    (
      [lot(3, (70, 50, 35), 20_200)].list(),
      "Total the pieces, Convert the bulk and Round up keep their credits.",
    ),
  )
  tab = open_with(lots)
  send(tab, "61", "383.26")
  expect tab.texts(css(".doubt")) == ["Your figures can't tell which it was, so {ending}"]
}

test "no step is in doubt when all that fits is in one, or when nothing fits" {
  (weight, price) = each(("20.5", "156.15"), ("73.5", "461.80"), ("70", "400"), ("61.5", "386.40"))
  tab = open_with([lot(3, (70, 50, 35), 5000)])
  send(tab, weight, price)
  expect tab.count(css(".verdict")) == 1 and tab.count(css(".doubt")) == 0
}

test "charging the N rate is one slip where there's no break to claim" {
  // The first shipment is 308 kg, and the N rate is $7.64.
  tab = open_tab("/")
  send(tab, "308", "2353.12")
  expect tab.texts(css(".stamp, .slip h4, .others, .doubt"))
    == ["Over by $948.64", "Used the N rate"]
  expect tab.texts(css(".follow-up b")) == ["Used the N rate"]
  expect tab.texts(css(".working tr:has(.slipped) b")) == ["Rate the band"]
  expect tab.texts(css(".working .beside"))[5..] == List.filled(4, "$2,353.12")
  expect restarted_steps(tab) == [:band] and saved_drill(tab).progress.owed == [:no_band]
}

test "the scale weight's band is one slip of a pair, though it makes a break look cheaper" {
  // Its bulk counts as 400 kg, which she charges at the $4.45 of its 290 kg on the scale.
  tab = open_with([lot(1, (200, 120, 100), 290_000)])
  send(tab, "400", "1780.00")
  expect tab.texts(css(".verdict .figure")) == ["400.0 kg", "$1,825.20"]
  expect tab.texts(css(".slip h4, .others"))
    == ["Left off the fuel", "Chose the band by scale weight"]
  expect saved_drill(tab).progress.owed == [:no_fuel, :band_by_scale]
  expect restarted_steps(tab) == [:band, :fuel]
}

test "a slip that isn't listed can be taken for one that is, in a step that she got right" {
  card = Card {
    ..sample_card,
    divisor: :express,
    rates: [705, 613, 508, 441, 388],
    fuel_percent: 16,
  }

  // She takes a pound as 0.45 kg, and rightly rounds 74.7 kg up.
  tab = open_with([imperial_lot(1, (36, 28, 20), 166)], card)
  send(tab, "75", "533.31")
  expect tab.texts(css(".verdict .figure")) == ["75.5 kg", "$536.87"]
  expect tab.texts(css(".slip h4, .others")) == ["Rounded down"]
  expect restarted_steps(tab) == [:rounding]
}
