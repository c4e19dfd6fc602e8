import test_tabs { BrowserTab, css, open_tab }

with test_tabs

fn outcome(tab: BrowserTab) -> Text { tab.texts(css(".outcome b, .outcome span")).join(" ") }

test "each example shows what its lesson says" {
  tab = open_tab("/")
  tab.click("Learn")
  expect outcome(tab) == "$375.40 The bulk makes it 61.5 kg, which pays the +45 rate."
  tab.click("Show an example: Heavier can be cheaper")
  expect outcome(tab) == "$492.80 The scale makes it 87.5 kg, which is cheaper as 100 kg."
  tab.click("Show an example: Small ones pay a minimum")
  expect outcome(tab) == "$106.40 The scale makes it 10.5 kg, which pays the minimum."
}

test "resizing carries the shipment across each point, and earns no credit" {
  tab = open_tab("/")
  tab.click("Learn")
  tab.type("Height", "29")
  expect outcome(tab) == "$320.47 The scale makes it 52.5 kg, which pays the +45 rate."
  tab.type("Weight of each", "27000")
  expect outcome(tab) == "$492.80 The scale makes it 81.0 kg, which is cheaper as 100 kg."
  tab.type("Pieces", "1")
  expect outcome(tab) == "$205.63 The scale makes it 27.0 kg, which pays the N rate."
  expect tab.texts(css(".working .figure")).last() == "$205.63"
  expect tab.texts(css(".sliders b")) == ["1", "70 cm", "50 cm", "29 cm", "27.0 kg"]
  expect tab.stored(:local, "drill") is none
}

test "the chart holds at the sliders' ends" {
  (side, grams) = each(("20", "1000"), ("20", "100000"), ("120", "1000"))
  tab = open_tab("/")
  tab.click("Learn")
  for name in ["Length", "Width", "Height"] { tab.type(name, side) }
  tab.type("Weight of each", grams)
  tab.type("Pieces", each("1", "6"))
  expect tab.count(css(".chart .right")) == 1
}
