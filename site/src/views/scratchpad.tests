import test_tabs { css, open_tab }
import ../rules/samples { bulky }
import ../trainee { open_with, send }

test "sums are worked as they're typed, and last until the next shipment" with test_tabs {
  tab = open_with(bulky())
  tab.type("Scratchpad", "3*70*50*35\n/6000\n61.5*5.37")
  expect tab.texts(css(".results li")) == ["367500", "61.25", "330.255"]

  send(tab, "61.5", "330.26")
  tab.click("Your scratchpad")
  expect tab.texts(css(".results li")) == ["367500", "61.25", "330.255"]

  tab.click("Next shipment")
  expect tab.value("Scratchpad") == ""
}

test "a half-worked quote outlasts a reload" with test_tabs {
  tab = open_with(bulky())
  tab.type("Scratchpad", "3*70*50*35\n/6000")
  tab.type("Chargeable weight", "61.5")
  tab.type("Total price", "38")
  tab.reload()
  expect ["Scratchpad", "Chargeable weight", "Total price"].map(field => tab.value(field))
    == ["3*70*50*35\n/6000", "61.5", "38"]
}

test "the sums stay beside the verdict in every tab, even as she clears them" with test_tabs {
  tab = open_with(bulky())
  other = open_tab("/")
  other.type("Scratchpad", "61.5*5.37")
  send(tab, "61.5", "330.26")
  other.click("Your scratchpad")
  expect other.texts(css(".results li")) == ["330.255"]

  other.type("Scratchpad", "")
  expect other.is_visible("Scratchpad")
}
