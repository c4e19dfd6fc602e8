// A trainee who knows only what's on the screen. Her sums share no code with the page's.
import json
import test_tabs { BoundingBox, BrowserTab, css, open_tab, role, wait }
import ../rules/card { Card }
import ../rules/samples { bulky, near_break, sample_card, small }
import ../rules/steps { Slip }
import ../trainee { digits, move_on, open_with, read_line, saved_drill, saved_job, send, send_with }

with test_tabs

fn chargeable_tenths(tab: BrowserTab) -> Int {
  terms = tab.texts(css(".terms b"))
  var weight = 0, volume = 0
  for text in tab.texts(css(".lots li")) {
    var line = read_line(text)
    if line.is_in_inches {
      line.sides = line.sides.map(it => (it * digits(terms[0]) + 50) / 100)
    }

    weight += if line.is_in_pounds { line.weight / 10_000 * digits(terms[1]) } else { line.weight }
    volume += line.volume()
  }

  step = if terms[3].contains("whole") { 10 } else { 5 }
  var tenths = 0
  while 1000 * tenths < weight or tenths * digits(terms[2]) < 10 * volume { tenths += step }

  tenths
}

// Tries every weight that could be billed.
fn cheapest_cents(tab: BrowserTab, chargeable: Int) -> Int {
  rows = tab.texts(css(".rates td")).chunks(3).map(row => (10 * digits(row[0]), digits(row[2])))
  (minimum, fuel) = (rows[0].1, digits(tab.texts(css(".terms b"))[4]))

  var best = Int.max_value()
  for tenths in chargeable..=chargeable + 5000 {
    rate = rows.last_where(row => row.0 <= tenths)?.1 else 0
    freight = max(minimum, (tenths * rate + 5) / 10)
    best = min(best, freight + (freight * fuel + 50) / 100)
  }

  best
}

fn quote_from_screen(tab: BrowserTab) {
  tenths = chargeable_tenths(tab)
  cents = cheapest_cents(tab, tenths)
  send(tab, "{tenths / 10}.{tenths % 10}", "{cents / 100}.{(cents % 100).zero_pad(2)}")
}

test "a quote that's worked from the screen alone is always marked right" {
  set_time_limit(2m)
  tab = open_tab("/")
  for _ in 0..40 {
    quote_from_screen(tab)
    expect tab.texts(css(".stamp")) == ["Right to the cent"]
    move_on(tab)
  }
}

test "random use never breaks the page" {
  set_time_limit(3m)
  tab = open_tab("/")
  tab.run_random_steps(150)
  expect tab.is_visible("Chargeable Weight Practice")
}

test "the form asks for the cheapest price, in the card's units" {
  tab = open_tab("/")
  expect tab.is_visible("Find the cheapest price that the card permits.")
  expect tab.texts(css(".quote-form .figures label")) == ["Chargeable weight kg", "Total price USD"]
}

test "the form says that either weight is accepted, whether or not there's a break to claim" {
  expect open_with(each(near_break(), bulky(), small())).is_visible(
    "Where a break is claimed, either the shipment's own chargeable weight or the break's is "
      + "accepted."
  )
}

const stay = "Stay on this card"

// The carrier, the minimum and the rates, and then the divisor, the increment and the fuel.
fn read_card(tab: BrowserTab, within: Literal = "#desk") -> List<Text> {
  tab.texts(css("{within} .rate-card :is(h2, td:last-child)"))
    + tab.texts(css("{within} .terms b"))[2..]
}

const first_card: List<Text> = [
  "Godwit Air Cargo", "$75.00", "$6.51/kg", "$5.37/kg", "$4.45/kg", "$3.90/kg", "$3.42/kg",
  "6,000 cm³/kg", "up to the next 0.5 kg", "17% fuel",
]

fn says_same_card(tab: BrowserTab) -> Bool {
  tab.has_text(css("#desk .rate-card header"), "Same card")
}

// All that's shown of the shipment, its marking and her credits.
fn read_desk(tab: BrowserTab) -> List<Text> {
  tab.texts(css(".route, .message, .rates, .terms, .verdict > :not(footer), .working"))
}

// She has quoted No. 1, ticked the box and moved on.
fn open_second_shipment() -> BrowserTab {
  tab = open_with(bulky())
  send(tab, "61.5", "386.40")
  tab.click(stay)
  move_on(tab)
  tab
}

test "the box comes unticked with her reply, and ticking it changes nothing on the desk" {
  tab = open_with(bulky())
  expect not tab.is_visible(stay) and not says_same_card(tab) and read_card(tab) == first_card
  send(tab, "61.5", "386.40")
  expect tab.is_visible("Right to the cent") and not tab.is_checked(stay)
  expect tab.texts(css(".earned li"))
    == ["Total the pieces", "Convert the bulk", "Round up", "Rate the band", "Add the fuel"]

  before = read_desk(tab)
  for is_ticked in [true, false] {
    tab.click(stay)
    expect tab.is_checked(stay) == is_ticked and read_desk(tab) == before
    expect not says_same_card(tab) and read_card(tab) == first_card
  }
}

test "the next message comes on the same card, and a reload keeps it, the mark and the tick" {
  tab = open_second_shipment()
  expect tab.is_visible("No. 2") and read_card(tab) == first_card and says_same_card(tab)
  before = read_desk(tab)
  tab.reload()
  expect read_desk(tab) == before and read_card(tab) == first_card and says_same_card(tab)
  expect not tab.is_visible(stay)
  tab.click("Give up and show me")
  expect tab.is_checked(stay)
}

test "sixty shipments stay on one card, and try all of it" {
  set_time_limit(3m)
  tab = open_with(bulky())
  tab.click("Give up and show me")
  tab.click(stay)
  var kinds = Set<Text>(), lanes = Set<Text>(), customers = Set<Text>()
  for _ in 0..60 {
    move_on(tab)
    expect read_card(tab) == first_card and says_same_card(tab)
    quote_from_screen(tab)
    expect tab.texts(css(".stamp")) == ["Right to the cent"]

    // The minimum comes to $87.75 with its fuel.
    is_minimum = tab.texts(css(".verdict .figure"))[1] == "$87.75"
    is_claimed = tab.has_text(css(".verdict"), "billed as")
    kinds.add(if is_minimum { "minimum" } else if is_claimed { "break" } else { "neither" })
    lines = tab.texts(css(".lots li")).map(text => read_line(text))
    if lines.any(line => line.is_in_inches or line.is_in_pounds) { kinds.add("imperial") }
    lanes.add(tab.texts(css(".lane"))[0])
    customers.add(tab.texts(css(".message h2"))[0])
  }

  expect kinds.size == 4 and lanes.size >= 8 and customers.size >= 8
}

test "unticking brings a new card, and the logbook keeps the old one" {
  tab = open_second_shipment()
  tab.click("Give up and show me")
  tab.click(stay)
  expect says_same_card(tab) and read_card(tab) == first_card
  tab.click("Next shipment")
  expect tab.is_visible("No. 3") and not says_same_card(tab) and tab.count(css(".replaced")) == 0
  expect read_card(tab)[1..] != first_card[1..]

  tab.click("Logbook")
  for number in 1..=2 {
    tab.click(role(:button, "No. {number}"))
    expect read_card(tab, within: "dialog") == first_card
    expect tab.count(css("dialog :is(.same-card, .stay)")) == 0
    tab.click("Back to the logbook")
  }
}

test "starting over clears the mark and the tick" {
  tab = open_second_shipment()
  for control in ["Logbook", "Start over", "Clear it all", "Quote desk"] { tab.click(control) }
  expect tab.is_visible("No. 1") and not says_same_card(tab)
  tab.click("Give up and show me")
  expect not tab.is_checked(stay)
}

test "a quote is priced, marked and credited the same whether or not she stayed" {
  stayed = open_second_shipment()
  drill = saved_drill(stayed)
  other = open_tab("/", browser: "other")
  other.store(
    :local,
    "drill",
    json.encode(drill)
      .replace(`{"kept":"Godwit Air Cargo"}`, `"drawn"`)
      .replace(`"is_staying":true`, `"is_staying":false`),
  )
  expect says_same_card(stayed) and not says_same_card(other)

  slips = each(List<Slip>(), [Slip.no_fuel].list(), [Slip.no_count, :no_fuel].list())
  send_with(stayed, slips)
  send_with(other, slips)
  expect read_desk(stayed) == read_desk(other)
  expect saved_drill(stayed).progress == saved_drill(other).progress
}

test "she's told when her card can't test the step that she chose, and stays on the new one" {
  tab = open_with(bulky(), Card { ..sample_card, fuel_percent: 0 })
  tab.click("Give up and show me")
  tab.click(stay)
  tab.type("Next, practice", "Add the fuel")
  tab.click("Next shipment")
  tab.reload()
  expect tab.texts(css(".replaced"))
    == ["This is a new card, so read it afresh. The last one couldn't test what you're practicing."]
  expect not says_same_card(tab) and saved_job(tab).card.fuel_percent > 0

  with_fuel = read_card(tab)
  tab.click("Give up and show me")
  expect tab.is_checked(stay)
  tab.click("Next shipment")
  expect says_same_card(tab) and read_card(tab) == with_fuel and tab.count(css(".replaced")) == 0
}

test "the box is there after a slip too, whose follow-up is on the same card" {
  tab = open_with(near_break())
  send(tab, "88.5", "556.04")
  tab.click(stay)
  move_on(tab)
  expect says_same_card(tab) and read_card(tab) == first_card
  send_with(tab, [:no_break])
  expect tab.texts(css(".slip h4")) == ["Missed a cheaper break"]
}

test "on a phone, the mark leaves the longest name on one line, and the box is clear of the button" {
  tab = open_second_shipment()
  tab.click("Give up and show me")
  tab.resize(390, 800)
  line_height = tab.bounding_box(css(".rate-card h2")).height
  saved = tab.stored(:local, "drill") else panic("it's saved")
  tab.store(:local, "drill", saved.replace("Godwit Air Cargo", "Tradewind Skyfreight"))
  expect read_card(tab)[0] == "Tradewind Skyfreight"

  [name, mark, lane] = [css(".rate-card h2"), css(".same-card"), css(".lane")].map(
    target => tab.bounding_box(target)
  ) else panic("there are three")
  expect name.height == line_height and mark.y >= name.y + name.height
  expect max(name.x + name.width, mark.x + mark.width) + 8.0 <= lane.x

  (box, button) = (tab.bounding_box(css(".stay")), tab.bounding_box("Next shipment"))
  expect 4.0 <= button.y - (box.y + box.height) <= 16.0 and box.height >= 24.0
  expect not tab.overflows_horizontally(css("html"))
}

test "she can finish while staying on her card, and is told when it has to give way" {
  set_time_limit(2m)
  tab = open_tab("/")
  send(tab, "308", "1404.48")
  tab.click(stay)
  var card = read_card(tab), new_cards = 0
  for _ in 2..=40 {
    if tab.is_visible("All nine steps are signed off.") { break }
    is_due = tab.count(css(".signed")) == 8 and new_cards == 0
    expect tab.is_checked(stay)
    move_on(tab)
    expect says_same_card(tab) != is_due and tab.is_visible(css(".replaced")) == is_due
    if is_due { (card, new_cards) = (read_card(tab), 1) }
    expect read_card(tab) == card and (card.last() == "no fuel") == (new_cards == 0)
    quote_from_screen(tab)
  }

  expect tab.is_visible("All nine steps are signed off.")
}

// Presses the middle of this part of the window, whatever is there by now.
fn press_at(tab: BrowserTab, spot: BoundingBox, is_touch: Bool = false) {
  (page, corner) = (css("html"), tab.bounding_box(css("html")))
  (x, y) = (spot.x + spot.width / 2.0 - corner.x, spot.y + spot.height / 2.0 - corner.y)
  if is_touch {
    tab.finger_down(page, x, y)
    tab.finger_up()
  } else {
    tab.point_at(page, x, y)
    tab.pointer_down()
    tab.pointer_up()
  }
}

// Scrolls a control into view, and says where it is.
fn reach(tab: BrowserTab, control: Str) -> BoundingBox {
  tab.hover(control)
  tab.bounding_box(control)
}

test "a second press on Send quote leaves the verdict, and one after a second moves on" {
  (width, height) = each((1360, 850), (390, 844))
  tab = open_with(bulky())
  tab.resize(width, height)
  tab.type("Chargeable weight", "61.5")
  tab.type("Total price", "330.26")
  spot = reach(tab, "Send quote")
  press_at(tab, spot)
  wait(600ms)
  press_at(tab, spot)
  expect tab.is_visible("No. 1") and tab.is_visible("Left off the fuel")

  wait(2s)
  tab.click("Next shipment")
  expect tab.is_visible("No. 2")
}

test "however she replies, pressing that spot again within a second leaves the verdict in view" {
  set_time_limit(3m)
  (width, height) =
    each((320, 568), (390, 844), (844, 390), (768, 1024), (1024, 300), (1360, 850), (1920, 1080))
  window = BoundingBox { x: 0.0, y: 0.0, width: F64(width), height: F64(height) }
  tab = open_with(bulky())
  tab.resize(width, height)
  unanswered = tab.stored(:local, "drill")

  // The verdicts differ in height, and so in what falls under her finger.
  for (control, price, is_touch) in [
    ("Send quote", "386.40", false),
    ("Send quote", "330.26", true),
    ("Send quote", "1", false),
    ("Give up and show me", "1", true),
  ] {
    tab.type("Chargeable weight", "61.5")
    tab.type("Total price", price)
    spot = reach(tab, control)
    press_at(tab, spot, is_touch: is_touch)
    for pause in [600ms, 390ms] {
      wait(pause)
      press_at(tab, spot, is_touch: is_touch)
      expect tab.is_visible("No. 1") and tab.bounding_box(css(".stamp")).overlaps(window)
    }

    tab.store(:local, "drill", unanswered)
    tab.reload()
  }
}

test "Next shipment is shown as waiting for that second, and no longer" {
  tab = open_with(bulky())
  send(tab, "61.5", "330.26")
  wait(999ms)
  expect tab.attribute("Next shipment", "aria-disabled") == "true"
  wait(1ms)
  expect tab.attribute("Next shipment", "aria-disabled") == "false"
  tab.click("Next shipment")
  expect tab.is_visible("No. 2")
}

test "only Next shipment is held, and only after a quote" {
  tab = open_with(bulky())
  send(tab, "61.5", "330.26")
  tab.click(stay)
  expect tab.is_checked(stay) and tab.attribute("Next shipment", "aria-disabled") == "true"

  tab.close()
  other = open_with(bulky())
  other.click("Give up and show me")
  expect other.attribute("Next shipment", "aria-disabled") == "false"
}
