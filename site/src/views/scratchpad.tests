import test_tabs { css }
import ../rules/samples { bulky }
import ../trainee { open_with, send }

test "sums are worked as they're typed, and last until the next shipment" with test_tabs {
  tab = open_with(bulky())
  tab.type("Scratchpad", "3*70*50*35\n/6000\n61.5*5.37")
  expect tab.texts(css(".results li")) == ["367500", "61.25", "330.255"]

  send(tab, "61.5", "330.26")
  tab.click("Your scratchpad")
  expect tab.texts(css(".results li")) == ["367500", "61.25", "330.255"]

  tab.click("Next shipment")
  expect tab.value("Scratchpad") == ""
}

test "a half-worked quote outlasts a reload" with test_tabs {
  tab = open_with(bulky())
  tab.type("Scratchpad", "3*70*50*35\n/6000")
  tab.type("Chargeable weight", "61.5")
  tab.type("Total price", "38")
  tab.reload()
  expect ["Scratchpad", "Chargeable weight", "Total price"].map(field => tab.value(field))
    == ["3*70*50*35\n/6000", "61.5", "38"]
}
