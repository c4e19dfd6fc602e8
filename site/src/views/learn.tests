import test_tabs { BrowserTab, css, open_tab }

with test_tabs

fn outcome(tab: BrowserTab) -> Text { tab.texts(css(".outcome b, .outcome span")).join(" ") }

test "each example shows what its lesson says" {
  tab = open_tab("/")
  tab.click("Learn")
  expect outcome(tab) == "$375.40 The bulk makes it 61.5 kg, which pays the +45 rate."
  tab.click("Show an example: Heavier can be cheaper")
  expect outcome(tab) == "$492.80 The scale makes it 87.5 kg, which is cheaper as 100 kg."
  tab.click("Show an example: Small ones pay a minimum")
  expect outcome(tab) == "$106.40 The scale makes it 10.5 kg, which pays the minimum."
}

test "resizing carries the shipment across each point, and earns no credit" {
  tab = open_tab("/")
  tab.click("Learn")
  tab.type("Height", "29")
  expect outcome(tab) == "$320.47 The scale makes it 52.5 kg, which pays the +45 rate."
  tab.type("Weight of each", "27000")
  expect outcome(tab) == "$492.80 The scale makes it 81.0 kg, which is cheaper as 100 kg."
  tab.type("Pieces", "1")
  expect outcome(tab) == "$205.63 The scale makes it 27.0 kg, which pays the N rate."
  expect tab.texts(css(".working .figure")).last() == "$205.63"
  expect tab.texts(css(".sliders b")) == ["1", "70 cm", "50 cm", "29 cm", "27.0 kg"]
  expect tab.stored(:local, "drill") is none
}

test "the chart holds at the sliders' ends" {
  (side, grams) = each(("20", "1000"), ("20", "100000"), ("120", "1000"))
  tab = open_tab("/")
  tab.click("Learn")
  for name in ["Length", "Width", "Height"] { tab.type(name, side) }
  tab.type("Weight of each", grams)
  tab.type("Pieces", each("1", "6"))
  expect tab.count(css(".chart .right")) == 1
}

test "the lessons state the rules that the card is priced by" {
  tab = open_tab("/")
  tab.click("Learn")
  expect tab.texts(css(".lessons :is(h2, p)")) == [
    "Bulk can outweigh the scale",
    "An aircraft can run out of room before it runs out of lift. So volume is converted to a "
      + "weight, and the greater of the two is charged.",
    "Heavier can be cheaper",
    "The rate drops at each weight break. Just below one, it costs less to pay for weight that "
      + "isn't there, and the customer is owed that price.",
    "Small ones pay a minimum",
    "Even the smallest parcel has to be booked, screened and loaded. So the freight never falls "
      + "below the card's minimum.",
    "Convert inches and pounds first",
    "The card is metric, and not every customer is. Convert each side and each weight before "
      + "anything else, since taking pounds for kilograms can double a quote.",
  ]
}

test "the card that's shown is the one that priced the examples" {
  tab = open_tab("/")
  tab.click("Learn")
  expect tab.texts(css(".review .rates td")).chunks(3).map(row => row[2])
    == ["$95.00", "$6.80/kg", "$5.45/kg", "$4.40/kg", "$3.75/kg", "$3.20/kg"]
  expect tab.texts(css(".review .terms b"))
    == ["2.54 cm", "0.4536 kg", "6,000 cm³/kg", "up to the next 0.5 kg", "12% fuel"]
}

test "a bulk that's half a gram over 60 kg isn't shown as 60 kg and then rounded up" {
  // 3 × 79 × 49 × 31 is 360,003 cm³.
  tab = open_tab("/")
  tab.click("Learn")
  for (name, side) in [("Length", "79"), ("Width", "49"), ("Height", "31")] { tab.type(name, side) }
  expect tab.texts(css(".working .figure"))[2..5] == ["60.001 kg", "60.001 kg", "60.5 kg"]
}

fn open_units_lesson() -> BrowserTab {
  tab = open_tab("/")
  tab.click("Learn")
  tab.click("Show an example: Convert inches and pounds first")
  tab
}

test "the fourth lesson is resized in inches and pounds, and shows each conversion" {
  tab = open_units_lesson()
  expect outcome(tab) == "$399.82 The bulk makes it 65.5 kg, which pays the +45 rate."
  expect tab.texts(css(".sliders b")) == ["3", "28 in", "20 in", "14 in", "40 lb"]

  tab.type("Length", "25")
  tab.type("Weight of each", "51")
  expect tab.texts(css(".working small"))[0] == "25×20×14 in is 64×51×36 cm 51 lb is 23.1336 kg"
  expect outcome(tab) == "$424.23 The scale makes it 69.5 kg, which pays the +45 rate."
}

test "the sliders follow a lesson from one unit to the other, in a real browser" {
  tab = open_units_lesson()
  tab.resize(390, 664)
  names = ["Length", "Width", "Height", "Weight of each"]
  expect not tab.overflows_horizontally(css("html"))
  expect names.map(name => tab.value(name)) == ["28", "20", "14", "40"]
  tab.click("Show an example: Heavier can be cheaper")
  expect names.map(name => tab.value(name)) == ["80", "60", "45", "43600"]
}

test "the chart holds at the sliders' ends in inches and pounds" {
  (side, pounds) = each(("8", "2"), ("8", "220"), ("48", "2"))
  tab = open_units_lesson()
  for name in ["Length", "Width", "Height"] { tab.type(name, side) }
  tab.type("Weight of each", pounds)
  tab.type("Pieces", each("1", "6"))
  expect tab.count(css(".chart .right")) == 1
}
