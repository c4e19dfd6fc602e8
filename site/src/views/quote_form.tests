import test_tabs { css, open_tab, role }
import ../rules/samples { bulky, in_pounds, near_break, small }
import ../trainee { open_with, send }

with test_tabs

test "the form asks for the cheapest price, in the card's units" {
  tab = open_tab("/")
  expect tab.is_visible("Find the cheapest price that the card permits.")
  expect tab.texts(css(".quote-form .figures label")) == ["Chargeable weight kg", "Total price USD"]
}

test "the form says that either weight is accepted, whether or not there's a break to claim" {
  expect open_with(each(near_break(), bulky(), small())).is_visible(
    "Where a break is claimed, either the shipment's own chargeable weight or the break's is "
      + "accepted."
  )
}

test "a half-filled or mistyped quote isn't marked" {
  tab = open_with(bulky())
  tab.click("Send quote")
  expect tab.has_text(role(:alert), "Give the weight") and tab.is_focused("Chargeable weight")
  send(tab, "61.5", "386.404")
  expect tab.has_text(role(:alert), "Give the price") and tab.is_focused("Total price")
  tab.type("Total price", "386.4")
  expect tab.count(role(:alert)) == 0
  tab.press_in("Total price", "enter")
  tab.press("enter")
  expect tab.is_visible("Right to the cent")
}

test "a right weight with a decimal comma and three places isn't marked as 61 tonnes" {
  tab = open_with(bulky())
  send(tab, "61,500", "386,40")
  expect tab.count(css(".verdict")) == 0
  expect tab.has_text(role(:alert), "Give the weight") and tab.is_focused("Chargeable weight")
  send(tab, "61,5", "386,40")
  expect tab.is_visible("Right to the cent")
}

test "a weight in pounds is asked again, and nothing is marked" {
  tab = open_with(in_pounds())
  before = tab.stored(:local, "drill")
  send(tab, each("1210 lb", "1210lb", "549 LBS", "1,210\u{a0}lb"), "2196.77")
  expect tab.has_text(role(:alert), "Give the weight in kilograms")
  expect tab.is_focused("Chargeable weight") and tab.stored(:local, "drill") == before
  send(tab, "549", "2196.77")
  expect tab.is_visible("Right to the cent")
}
