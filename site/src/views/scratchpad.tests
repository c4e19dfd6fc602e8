import random
import test_tabs { BrowserTab, css, open_tab }
import ../rules/card { Card }
import ../rules/pricing { price }
import ../rules/samples { bulky, lot, sample_card }
import ../rules/units { dollars, kg_number }
import ../trainee { digits, move_on, open_with, send }

test "sums are worked as they're typed, and last until the next shipment" with test_tabs {
  tab = open_with(bulky())
  tab.type("Scratchpad", "3*70*50*35\n/6000\n61.5*5.37")
  expect tab.texts(css(".results li")) == ["367500", "61.25", "330.255"]

  send(tab, "61.5", "330.26")
  tab.click("Your scratchpad")
  expect tab.texts(css(".results li")) == ["367500", "61.25", "330.255"]

  move_on(tab)
  expect tab.value("Scratchpad") == ""
}

test "a half-worked quote outlasts a reload" with test_tabs {
  tab = open_with(bulky())
  tab.type("Scratchpad", "3*70*50*35\n/6000")
  tab.type("Chargeable weight", "61.5")
  tab.type("Total price", "38")
  tab.reload()
  expect ["Scratchpad", "Chargeable weight", "Total price"].map(field => tab.value(field))
    == ["3*70*50*35\n/6000", "61.5", "38"]
}

test "the sums stay beside the verdict in every tab, even as she clears them" with test_tabs {
  tab = open_with(bulky())
  other = open_tab("/")
  other.type("Scratchpad", "61.5*5.37")
  send(tab, "61.5", "330.26")
  other.click("Your scratchpad")
  expect other.texts(css(".results li")) == ["330.255"]

  other.type("Scratchpad", "")
  expect other.is_visible("Scratchpad")
}

// What the pad shows, to the nearest cent. Half a cent goes up.
fn to_cent(shown: Str) -> Text {
  (whole, decimals) = shown.cut('.')
  cents = (digits("{whole}{(decimals else "").pad_end(6, fill: '0')}") + 5000) / 10_000
  "{cents / 100}.{(cents % 100).zero_pad(2)}"
}

fn results(tab: BrowserTab) -> List<Text> { tab.texts(css(".results li")) }

// Types the empty pad's example with her own figures, and gives the price that it leads her to. She
// writes the product out again only if the example does, and rounds it only if the example does.
fn follow_example(tab: BrowserTab, weight: Str, rate: Str, percent: Int) -> Text {
  example = tab.attribute("Scratchpad", "placeholder") else panic("there's no example")
  [_, second] = example.lines() else panic("the example has two lines")
  carried = second.cut('+').0.trim()
  is_rounded = carried != results(tab)[0] and carried == to_cent(results(tab)[0])

  tab.type("Scratchpad", "{weight} x {rate}")
  product = results(tab)[0]
  start = if carried.is_empty() { "" } else if is_rounded { to_cent(product) } else { product }
  tab.type("Scratchpad", "{weight} x {rate}\n{start} + {percent}%")
  to_cent(results(tab)[1])
}

test "following the example gives the right price, though the pad rounds nothing" with test_tabs {
  card = Card { ..sample_card, rates: [853, 700, 600, 500, 400], fuel_percent: 18 }
  tab = open_with([lot(1, (40, 30, 30), 16_300)], card)
  total = follow_example(tab, "16.5", "8.53", 18)
  expect total == "166.09" and results(tab) == ["140.745", "166.085"]

  tab.type("Scratchpad", "16.5 x 8.53\n+ 18%")
  expect results(tab) == ["140.745", "166.0791"]
  send(tab, "16.5", total)
  expect tab.is_visible("Right to the cent")
}

test "the example's way of working gives the card's price, whatever the figures" with test_tabs {
  tab = open_tab("/")
  var rng = random.new(1)
  for _ in 0..40 {
    // An odd rate on an odd number of half kilograms leaves half a cent.
    weight = 15_000 * (2 * rng.between(1, 600) + 1)
    (rate, percent) = (2 * rng.between(100, 460) + 1, rng.between(8, 24))
    card = Card { ..sample_card, minimum: 0, rates: [rate; 5], fuel_percent: percent }
    tab.type("Scratchpad", "")
    expect digits(follow_example(tab, kg_number(weight), dollars(rate), percent))
      == price(card, weight).total
  }
}

test "the empty pad shows its example's results" with test_tabs {
  tab = open_tab("/")
  expect tab.attribute("Scratchpad", "placeholder") == "12.5 x 4.51\n56.38 + 12%"
  expect results(tab) == ["56.375", "63.1456"]
}
