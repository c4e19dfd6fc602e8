// A second press mustn't carry her past a verdict.
import test_tabs { BoundingBox, BrowserTab, css, role, wait }
import ../rules/samples { bulky }
import ../trainee { open_with, send }

with test_tabs

// Presses the middle of this part of the window, whatever is there by now.
fn press_at(tab: BrowserTab, spot: BoundingBox, is_touch: Bool = false) {
  (page, corner) = (css("html"), tab.bounding_box(css("html")))
  (x, y) = (spot.x + spot.width / 2.0 - corner.x, spot.y + spot.height / 2.0 - corner.y)
  if is_touch {
    tab.finger_down(page, x, y)
    tab.finger_up()
  } else {
    tab.point_at(page, x, y)
    tab.pointer_down()
    tab.pointer_up()
  }
}

// Scrolls a control into view, and says where it is.
fn reach(tab: BrowserTab, control: Str) -> BoundingBox {
  tab.hover(control)
  tab.bounding_box(control)
}

test "a double click neither skips the verdict nor sends an empty quote" {
  tab = open_with(bulky())
  tab.resize(1360, 850)
  tab.type("Chargeable weight", "61.5")
  tab.type("Total price", "386.40")
  place = tab.bounding_box("Send quote")
  tab.double_click("Send quote")
  expect tab.is_visible("Right to the cent")

  // The second click of each lands on the other button.
  expect (tab.bounding_box("Next shipment").y - place.y).abs() < place.height / 2.0
  wait(1s)
  tab.double_click("Next shipment")
  expect tab.is_visible("No. 2") and tab.count(role(:alert)) == 0
}

test "a second press on Send quote leaves the verdict, and one after a second moves on" {
  (width, height) = each((1360, 850), (390, 844))
  tab = open_with(bulky())
  tab.resize(width, height)
  tab.type("Chargeable weight", "61.5")
  tab.type("Total price", "330.26")
  spot = reach(tab, "Send quote")
  press_at(tab, spot)
  wait(600ms)
  press_at(tab, spot)
  expect tab.is_visible("No. 1") and tab.is_visible("Left off the fuel")

  wait(2s)
  tab.click("Next shipment")
  expect tab.is_visible("No. 2")
}

test "however she replies, pressing that spot again within a second leaves the verdict in view" {
  set_time_limit(3m)
  (width, height) =
    each((320, 568), (390, 844), (844, 390), (768, 1024), (1024, 300), (1360, 850), (1920, 1080))
  window = BoundingBox { x: 0.0, y: 0.0, width: F64(width), height: F64(height) }
  tab = open_with(bulky())
  tab.resize(width, height)
  unanswered = tab.stored(:local, "drill")

  // The verdicts differ in height, and so in what falls under her finger.
  for (control, price, is_touch) in [
    ("Send quote", "386.40", false),
    ("Send quote", "330.26", true),
    ("Send quote", "1", false),
    ("Give up and show me", "1", true),
  ] {
    tab.type("Chargeable weight", "61.5")
    tab.type("Total price", price)
    spot = reach(tab, control)
    press_at(tab, spot, is_touch: is_touch)
    for pause in [600ms, 390ms] {
      wait(pause)
      press_at(tab, spot, is_touch: is_touch)
      expect tab.is_visible("No. 1") and tab.bounding_box(css(".stamp")).overlaps(window)
    }

    tab.store(:local, "drill", unanswered)
    tab.reload()
  }
}

test "Next shipment is shown as waiting for that second, and no longer" {
  tab = open_with(bulky())
  send(tab, "61.5", "330.26")
  wait(999ms)
  expect tab.attribute("Next shipment", "aria-disabled") == "true"
  wait(1ms)
  expect tab.attribute("Next shipment", "aria-disabled") == "false"
  tab.click("Next shipment")
  expect tab.is_visible("No. 2")
}

test "only Next shipment is held, and only after a quote" {
  tab = open_with(bulky())
  send(tab, "61.5", "330.26")
  tab.click("Stay on this card")
  expect tab.is_checked("Stay on this card")
    and tab.attribute("Next shipment", "aria-disabled") == "true"

  tab.close()
  other = open_with(bulky())
  other.click("Give up and show me")
  expect other.attribute("Next shipment", "aria-disabled") == "false"
}
