import test_tabs { BrowserTab, css, wait }
import ../rules/samples { bulky, imperial_lot, mixed, near_break }
import ../rules/shipment { Lot }
import ../trainee { move_on, open_with, send, send_with }

with test_tabs

fn standing(tab: BrowserTab, step: Step) -> Text { tab.texts(css(".route small"))[Int(step)] }

test "credits show on the route, and outlast a reload" {
  tab = open_with(bulky())
  send(tab, "61.5", "386.40")
  tab.reload()
  expect tab.texts(css(".route small")).map(text => text.cut(' ').0).join("") == "011011001"
  expect tab.count(css(".lit")) == 5
}

test "a neglected step comes back until it's put right" {
  tab = open_with(near_break())
  for _ in 0..3 {
    send_with(tab, [:no_break])
    expect tab.has_text(css(".stamp"), "Over by") and standing(tab, :breaks) == "To be retested"
    move_on(tab)
  }

  send_with(tab, [])
  expect standing(tab, :breaks) == "1 of 3 credits" and tab.count(css(".follow-up")) == 0
}

test "she can choose what to practice" {
  tab = open_with(bulky())
  send_with(tab, [])
  tab.type("Next, practice", "minimum")
  for _ in 0..6 {
    move_on(tab)
    send_with(tab, [])
    expect tab.texts(css(".zone-name")).has("Minimum")
  }

  tab.type("Next, practice", "")
  tab.reload()
  expect tab.value("Next, practice") == ""
}

test "careful quoting signs off every step" {
  tab = open_with(bulky())
  for _ in 0..30 {
    if tab.is_visible("All nine steps are signed off.") { break }
    expect tab.count(css(".signed")) < 9
    send_with(tab, [])
    move_on(tab)
  }

  expect tab.is_visible("All nine steps are signed off.")
  expect tab.texts(css(".route small")) == List.filled(9, "Signed off")
}

test "a step that's under suspicion isn't shown as signed off" {
  tab = open_with(bulky())
  send(tab, "61.5", "386.40")

  // Reopening the first shipment lets her earn its credits again, and then slip on it.
  for (weight, price) in [("61.5", "386.40"), ("61.5", "386.40"), ("55", "345.56")] {
    saved = tab.stored(:local, "drill") else panic("nothing is saved")
    reply = `{"quoted":{"weight":1845000,"price":38640}}`
    tab.store(:local, "drill", saved.replace(reply, `"waiting"`))
    send(tab, weight, price)
  }

  expect standing(tab, :pieces) == "To be retested" and tab.count(css(".owed .lit")) == 6
  expect tab.texts(css(".signed .name")) == ["Round up", "Rate the band", "Add the fuel"]
  tab.click("Logbook")
  expect tab.texts(css(".stats dd"))[1] == "3 of 9" and tab.count(css(".standings .success")) == 3
}

test "a phone's first screen has each step's name and standing, and the message's words" {
  tab = open_with(mixed())
  tab.resize(390, 664)
  message = tab.bounding_box(css(".message"))
  labels = tab.bounding_boxes(css(".route .name, .route small"))
  expect labels.size == 18 and not tab.overflows_horizontally(css(".route, .route li"))
  expect labels.all(it => it.width > 40.0 and it.height > 12.0 and it.y + it.height <= message.y)
  expect tab.bounding_boxes(css(".message p, .lots")).all(it => it.y + it.height <= 664.0)
}

test "the longest lines stay on a phone's first screen" {
  longest = Lot { ..imperial_lot(8, (48, 40, 57), 1210), is_weight_total: true }
  tab = open_with([longest, Lot { ..longest, length: 120, width: 100, side_unit: :centimeters }])
  tab.resize(390, 664)
  lines = tab.bounding_box(css(".lots"))
  expect lines.y + lines.height <= 664.0 and not tab.overflows_horizontally(css("html"))
}

test "on a phone, moving on brings the new message's lines into view" {
  tab = open_with(mixed())
  tab.resize(390, 664)
  for _ in 0..6 {
    send_with(tab, [])
    expect tab.bounding_box(css(".lots")).y < 0.0
    move_on(tab)
    wait(1s)
    (message, lines) = (tab.bounding_box(css(".message")), tab.bounding_box(css(".lots")))
    expect message.y >= 0.0 and lines.y + lines.height <= 664.0 and tab.is_focused(css("#desk"))
  }
}
