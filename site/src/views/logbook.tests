import test_tabs { BrowserTab, css, open_tab, role, wait }
import ../rules/pricing { quote }
import ../rules/samples { bulky, near_break, small }
import ../trainee { move_on, open_with, saved_job, send, send_with }

with test_tabs

fn right_price(tab: BrowserTab) -> Int {
  job = saved_job(tab)
  quote(job.card, job.lots).pricing.total
}

fn column(tab: BrowserTab, position: Int) -> List<Text> {
  tab.texts(css(".past tbody td")).chunks(5).map(row => row[position])
}

test "the logbook starts empty" {
  tab = open_tab("/")
  tab.click("Logbook")
  expect tab.texts(css(".stats dd")) == ["0 of 0", "0 of 9", "$0.00", "$0.00"]
  expect tab.is_visible("Send a quote, and it will be listed here.")
    and tab.is_disabled("Start over")
}

test "the logbook adds up and lists what she quoted, latest first" {
  tab = open_with(near_break())
  send(tab, "88.5", "556.04")
  move_on(tab)
  second = right_price(tab)
  send_with(tab, [])
  move_on(tab)
  third = right_price(tab)
  send(tab, "9000", dollars(third - 12_34))
  move_on(tab)
  fourth = right_price(tab)
  tab.click("Give up and show me")

  tab.click("Logbook")
  expect tab.texts(css(".stats dd")) == ["1 of 3", "0 of 9", "$12.34", "$35.39"]
  expect column(tab, 0) == ["No. 4", "No. 3", "No. 2", "No. 1"]
  expect column(tab, 2) == ["None", dollars(third - 12_34), dollars(second), "$556.04"]
  expect column(tab, 3) == [dollars(fourth), dollars(third), dollars(second), "$520.65"]
  expect column(tab, 4)
    == ["Not quoted", "Wrong, with no usual slip", "Right", "Missed a cheaper break"]
  expect tab.texts(css(".standings small"))[6..8] == ["1 slip", "0 slips"]
  expect tab.texts(css(".standings .badge"))[6] == "1 of 3 credits"
}

test "a search for a slip leaves the shipments on which it was named" {
  tab = open_tab("/")
  send(tab, "308", "2353.12")
  move_on(tab)
  send_with(tab, [])
  move_on(tab)
  tab.click("Give up and show me")

  tab.click("Logbook")
  expect column(tab, 0) == ["No. 3", "No. 2", "No. 1"]
  tab.type(css(`input[type="search"]`), "N rate")
  wait(1s)
  expect tab.texts(css(".past tbody td"))
    == ["No. 1", "Tres Cumbres Knitwear", "$2,353.12", "$1,404.48", "Used the N rate"]
}

test "the right price with a wrong weight isn't counted as right" {
  tab = open_with(small())
  send(tab, "6", "87.75")
  tab.click("Logbook")
  expect tab.texts(css(".stats dd")) == ["0 of 1", "0 of 9", "$0.00", "$0.00"]
  expect tab.texts(css(".past .danger")) == ["Charged bulk on a dense shipment"]
}

test "an old shipment opens with its own working, and leaves a half-worked quote alone" {
  tab = open_with(near_break())
  send(tab, "88.5", "556.04")
  move_on(tab)
  tab.type("Chargeable weight", "12")

  tab.click("Logbook")
  tab.click(role(:button, "No. 1"))
  expect tab.texts(css("dialog .stamp, dialog .slipped")) == ["Over by $35.39", "$475.25"]
  tab.click("Back to the logbook")
  tab.click("Quote desk")
  expect tab.value("Chargeable weight") == "12"
}

test "starting over clears everything, but only once she has agreed" {
  tab = open_with(bulky())
  send(tab, "61.5", "386.40")
  tab.click("Logbook")
  tab.click("Start over")
  tab.press("escape")
  expect tab.texts(css(".stats dd"))[0] == "1 of 1"

  tab.click("Start over")
  tab.click("Clear it all")
  expect tab.texts(css(".stats dd"))[0] == "0 of 0"
  tab.click("Quote desk")
  expect tab.count(css(".lit")) == 0 and tab.value("Total price") == ""
}

test "an old shipment opens with its own message and card" {
  tab = open_with(near_break())
  facts = ":is(.lots li, .rates td, .terms li)"
  shown = tab.texts(css("#desk {facts}"))
  tab.click("Give up and show me")
  tab.click("Next shipment")
  tab.click("Give up and show me")
  expect tab.texts(css("#desk {facts}")) != shown

  tab.click("Logbook")
  tab.click(role(:button, "No. 1"))
  expect tab.texts(css("dialog {facts}")) == shown
}

test "the shipment on the desk isn't listed with its price until she has replied" {
  tab = open_with(bulky())
  tab.click("Give up and show me")
  tab.click("Next shipment")
  tab.click("Logbook")
  expect column(tab, 0) == ["No. 1"]
}

test "the logbook names its totals, and states the rule for credit" {
  tab = open_tab("/")
  tab.click("Logbook")
  expect tab.texts(css(".stats dt"))
    == ["Right to the cent", "Steps signed off", "Undercharged", "Overcharged"]
  expect tab.is_visible(
    "A right quote earns credit for each step that changed the answer. "
      + "Three credits sign a step off, and a slip starts it again, "
      + "unless another step could explain your figures."
  )
}

test "the logbook names every slip or pair that fits, and counts just the sure ones" {
  (price, result, slips) = each(
    ("345.56", "Left out the bulk or Took the volume of one piece", "000000000"),
    (
      "295.35",
      "Left out the bulk + Left off the fuel or Left off the fuel + Took the volume of one piece",
      "000000001",
    ),
  )
  tab = open_with(bulky())
  send(tab, "55", price)
  tab.click("Logbook")
  expect column(tab, 4) == [result]
  expect tab.texts(css(".standings small")).map(text => text.cut(' ').0).join("") == slips
}

test "a long result is never cut off" {
  tab = open_with(bulky())
  send(tab, "55", "295.35")
  tab.click("Logbook")
  for width in [1360, 390] {
    tab.resize(width, 850)
    (result, table) = (tab.bounding_box(css(".result")), tab.bounding_box(css(".past")))
    expect result.x + result.width <= table.x + table.width
  }
}
