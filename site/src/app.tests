import test_tabs { BrowserTab, css, open_tab }
import ./rules/builder { build }
import ./rules/card { Card }
import ./rules/job { Job }
import ./rules/lessons { Lesson }
import ./rules/samples { bulky, imperial, mixed, sample_card }
import ./rules/steps { Slip }
import ./trainee { open_with, send, send_with }

with test_tabs

test "the first shipment is quoted as README.md shows" {
  tab = open_tab("/")
  [line] = tab.texts(css(".lots li")) else panic("the message has one line")
  expect ["3 crates", "100 × 80 × 77 cm", "82.6 kg"].all(fact => line.contains(fact))
  tab.type("Scratchpad", "3 x 100 x 80 x 77\n/ 6000\nx 4.56")
  expect tab.texts(css(".results li")) == ["1848000", "308", "1404.48"]
  send(tab, "308", "1404.48")
  expect tab.texts(css(".stamp")) == ["Right to the cent"]
  expect tab.texts(css(".earned li")) == ["Total the pieces", "Convert the bulk", "Rate the band"]
}

test "the message gives every lot, and the card gives every rate and term" {
  tab = open_with(mixed())
  lots = tab.texts(css(".lots li"))
  expect lots.size == 2
  expect ["2 cartons", "60 × 40 × 40 cm", "10.1 kg"].all(fact => lots[0].contains(fact))
  expect ["1 carton", "40 × 40 × 30 cm", "25.1 kg"].all(fact => lots[1].contains(fact))
  expect tab.texts(css(".rates td")).chunks(3).map(row => row.join(" | ")) == [
    "M | Minimum charge | $75.00",
    "N | Under 45 kg | $6.51/kg",
    "+45 | 45 kg and over | $5.37/kg",
    "+100 | 100 kg and over | $4.45/kg",
    "+300 | 300 kg and over | $3.90/kg",
    "+500 | 500 kg and over | $3.42/kg",
  ]
  expect tab.texts(css(".terms b"))
    == ["2.54 cm", "0.4536 kg", "6,000 cm³/kg", "up to the next 0.5 kg", "17% fuel"]
}

test "the card is for the lane that the customer asks about" {
  tab = open_tab("/")
  expect tab.has_text(css(".message"), "Frankfurt will have to get this lot by air")
  expect tab.texts(css(".lane")) == ["LIM FRA"]
}

test "another card has other terms" {
  card = Card { ..sample_card, divisor: :express, increment: :whole_kg, fuel_percent: 0 }
  expect open_with(mixed(), card).texts(css(".terms b"))
    == ["2.54 cm", "0.4536 kg", "5,000 cm³/kg", "up to the next whole kg", "no fuel"]
}

test "every screen fits a phone, where the form repeats the shipment" {
  tab = open_with(mixed())
  tab.resize(360, 740)
  expect tab.texts(css(".reminder li")) == tab.texts(css(".lots li"))
  send(tab, "57.5", "308.78")
  expect not tab.overflows_horizontally(css(".working"))
  for screen in ["Quote desk", "Learn", "Logbook"] {
    tab.click(screen)
    expect not tab.overflows_horizontally(css("html"))
  }
}

fn has_loose_unit(tab: BrowserTab) -> Bool {
  "0123456789".chars.any(digit => {
    ["kg", "lb"].any(unit => tab.has_text(css("body"), "{digit} {unit}"))
  })
}

test "no weight on the desk can break from its unit, whichever slip she makes" {
  set_time_limit(2m)
  slip = each(Slip.all)
  Job { card, lots } = build(slip, :full, 0)
  tab = open_with(lots, card)
  unit = if lots[0].has_pounds() { "lb" } else { "kg" }
  expect tab.has_text(css(".lots"), "\u{a0}{unit}") and not has_loose_unit(tab)
  send_with(tab, [slip])
  expect not has_loose_unit(tab)
}

test "no weight in a lesson can break from its kg" {
  tab = open_tab("/")
  tab.click("Learn")
  tab.click("Show an example: {each(Lesson.all).title}")
  expect tab.has_text(css(".outcome"), "\u{a0}kg") and not has_loose_unit(tab)
}

test "a weight that's copied from the page is read by the scratchpad and the form" {
  tab = open_with(bulky())
  tab.type("Scratchpad", "3 × 18.2\u{a0}kg")
  expect tab.is_visible("54.6")
  send(tab, "61.5\u{a0}kg", "386.40")
  expect tab.is_visible("Right to the cent")
}

test "no converted figure is shown until she has answered" {
  tab = open_with(imperial())
  converted = ["71", "18.14", "54.43", "65.1"]
  expect ["28 × 20 × 14 in", "40 lb"].all(fact => tab.texts(css(".lots li"))[0].contains(fact))
  expect not converted.any(figure => tab.screen().contains(figure))
  tab.click("Give up and show me")
  expect converted.all(figure => tab.screen().contains(figure))
}

test "a size can't break across lines, in the message, on the form or in the working" {
  tab = open_with(imperial() + mixed())
  tab.resize(390, 664)
  for written in ["28 × 20 × 14 in", "60 × 40 × 40 cm", "40 lb"] {
    whole = written.replace(" ", "\u{a0}")
    expect tab.has_text(css(".lots"), whole) and tab.has_text(css(".reminder"), whole)
  }

  tab.click("Give up and show me")
  expect tab.has_text(css(".working"), "71×51×36\u{a0}cm")
}

test "random use never breaks the page" {
  set_time_limit(3m)
  tab = open_tab("/")
  tab.run_random_steps(150)
  expect tab.is_visible("Chargeable Weight Practice")
}
