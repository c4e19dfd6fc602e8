// Staying on a card, as the page shows it.
import json
import test_tabs { BrowserTab, css, open_tab, role }
import ../rules/card { Card }
import ../rules/samples { bulky, near_break, sample_card }
import ../rules/steps { Slip }
import ../screen_trainee { quote_from_screen }
import ../trainee { move_on, open_with, read_line, saved_drill, saved_job, send, send_with }

with test_tabs

const stay = "Stay on this card"

// The carrier, the minimum and the rates, and then the divisor, the increment and the fuel.
fn read_card(tab: BrowserTab, within: Literal = "#desk") -> List<Text> {
  tab.texts(css("{within} .rate-card :is(h2, td:last-child)"))
    + tab.texts(css("{within} .terms b"))[2..]
}

const first_card: List<Text> = [
  "Godwit Air Cargo", "$75.00", "$6.51/kg", "$5.37/kg", "$4.45/kg", "$3.90/kg", "$3.42/kg",
  "6,000 cm³/kg", "up to the next 0.5 kg", "17% fuel",
]

fn says_same_card(tab: BrowserTab) -> Bool {
  tab.has_text(css("#desk .rate-card header"), "Same card")
}

// All that's shown of the shipment, its marking and her credits.
fn read_desk(tab: BrowserTab) -> List<Text> {
  tab.texts(css(".route, .message, .rates, .terms, .verdict > :not(footer), .working"))
}

// She has quoted No. 1, ticked the box and moved on.
fn open_second_shipment() -> BrowserTab {
  tab = open_with(bulky())
  send(tab, "61.5", "386.40")
  tab.click(stay)
  move_on(tab)
  tab
}

test "the box comes unticked with her reply, and ticking it changes nothing on the desk" {
  tab = open_with(bulky())
  expect not tab.is_visible(stay) and not says_same_card(tab) and read_card(tab) == first_card
  send(tab, "61.5", "386.40")
  expect tab.is_visible("Right to the cent") and not tab.is_checked(stay)
  expect tab.texts(css(".earned li"))
    == ["Total the pieces", "Convert the bulk", "Round up", "Rate the band", "Add the fuel"]

  before = read_desk(tab)
  for is_ticked in [true, false] {
    tab.click(stay)
    expect tab.is_checked(stay) == is_ticked and read_desk(tab) == before
    expect not says_same_card(tab) and read_card(tab) == first_card
  }
}

test "the next message comes on the same card, and a reload keeps it, the mark and the tick" {
  tab = open_second_shipment()
  expect tab.is_visible("No. 2") and read_card(tab) == first_card and says_same_card(tab)
  before = read_desk(tab)
  tab.reload()
  expect read_desk(tab) == before and read_card(tab) == first_card and says_same_card(tab)
  expect not tab.is_visible(stay)
  tab.click("Give up and show me")
  expect tab.is_checked(stay)
}

test "sixty shipments stay on one card, and try all of it" {
  set_time_limit(3m)
  tab = open_with(bulky())
  tab.click("Give up and show me")
  tab.click(stay)
  var kinds = Set<Text>(), lanes = Set<Text>(), customers = Set<Text>()
  for _ in 0..60 {
    move_on(tab)
    expect read_card(tab) == first_card and says_same_card(tab)
    quote_from_screen(tab)
    expect tab.texts(css(".stamp")) == ["Right to the cent"]

    // The minimum comes to $87.75 with its fuel.
    is_minimum = tab.texts(css(".verdict .figure"))[1] == "$87.75"
    is_claimed = tab.has_text(css(".verdict"), "billed as")
    kinds.add(if is_minimum { "minimum" } else if is_claimed { "break" } else { "neither" })
    lines = tab.texts(css(".lots li")).map(text => read_line(text))
    if lines.any(line => line.is_in_inches or line.is_in_pounds) { kinds.add("imperial") }
    lanes.add(tab.texts(css(".lane"))[0])
    customers.add(tab.texts(css(".message h2"))[0])
  }

  expect kinds.size == 4 and lanes.size >= 8 and customers.size >= 8
}

test "unticking brings a new card, and the logbook keeps the old one" {
  tab = open_second_shipment()
  tab.click("Give up and show me")
  tab.click(stay)
  expect says_same_card(tab) and read_card(tab) == first_card
  tab.click("Next shipment")
  expect tab.is_visible("No. 3") and not says_same_card(tab) and tab.count(css(".replaced")) == 0
  expect read_card(tab)[1..] != first_card[1..]

  tab.click("Logbook")
  for number in 1..=2 {
    tab.click(role(:button, "No. {number}"))
    expect read_card(tab, within: "dialog") == first_card
    expect tab.count(css("dialog :is(.same-card, .stay)")) == 0
    tab.click("Back to the logbook")
  }
}

test "starting over clears the mark and the tick" {
  tab = open_second_shipment()
  for control in ["Logbook", "Start over", "Clear it all", "Quote desk"] { tab.click(control) }
  expect tab.is_visible("No. 1") and not says_same_card(tab)
  tab.click("Give up and show me")
  expect not tab.is_checked(stay)
}

test "a quote is priced, marked and credited the same whether or not she stayed" {
  stayed = open_second_shipment()
  drill = saved_drill(stayed)
  other = open_tab("/", browser: "other")
  other.store(
    :local,
    "drill",
    json.encode(drill)
      .replace(`{"kept":"Godwit Air Cargo"}`, `"drawn"`)
      .replace(`"is_staying":true`, `"is_staying":false`),
  )
  expect says_same_card(stayed) and not says_same_card(other)

  slips = each(List<Slip>(), [Slip.no_fuel].list(), [Slip.no_count, :no_fuel].list())
  send_with(stayed, slips)
  send_with(other, slips)
  expect read_desk(stayed) == read_desk(other)
  expect saved_drill(stayed).progress == saved_drill(other).progress
}

test "she's told when her card can't test the step that she chose, and stays on the new one" {
  tab = open_with(bulky(), Card { ..sample_card, fuel_percent: 0 })
  tab.click("Give up and show me")
  tab.click(stay)
  tab.type("Next, practice", "Add the fuel")
  tab.click("Next shipment")
  tab.reload()
  expect tab.texts(css(".replaced"))
    == ["This is a new card, so read it afresh. The last one couldn't test what you're practicing."]
  expect not says_same_card(tab) and saved_job(tab).card.fuel_percent > 0

  with_fuel = read_card(tab)
  tab.click("Give up and show me")
  expect tab.is_checked(stay)
  tab.click("Next shipment")
  expect says_same_card(tab) and read_card(tab) == with_fuel and tab.count(css(".replaced")) == 0
}

test "the box is there after a slip too, whose follow-up is on the same card" {
  tab = open_with(near_break())
  send(tab, "88.5", "556.04")
  tab.click(stay)
  move_on(tab)
  expect says_same_card(tab) and read_card(tab) == first_card
  send_with(tab, [:no_break])
  expect tab.texts(css(".slip h4")) == ["Missed a cheaper break"]
}

test "on a phone, the mark leaves the longest name on one line, and the box is clear of the button" {
  tab = open_second_shipment()
  tab.click("Give up and show me")
  tab.resize(390, 800)
  line_height = tab.bounding_box(css(".rate-card h2")).height
  saved = tab.stored(:local, "drill") else panic("it's saved")
  tab.store(:local, "drill", saved.replace("Godwit Air Cargo", "Tradewind Skyfreight"))
  expect read_card(tab)[0] == "Tradewind Skyfreight"

  [name, mark, lane] = [css(".rate-card h2"), css(".same-card"), css(".lane")].map(
    target => tab.bounding_box(target)
  ) else panic("there are three")
  expect name.height == line_height and mark.y >= name.y + name.height
  expect max(name.x + name.width, mark.x + mark.width) + 8.0 <= lane.x

  (box, button) = (tab.bounding_box(css(".stay")), tab.bounding_box("Next shipment"))
  expect 4.0 <= button.y - (box.y + box.height) <= 16.0 and box.height >= 24.0
  expect not tab.overflows_horizontally(css("html"))
}

test "she can finish while staying on her card, and is told when it has to give way" {
  set_time_limit(2m)
  tab = open_tab("/")
  send(tab, "308", "1404.48")
  tab.click(stay)
  var card = read_card(tab), new_cards = 0
  for _ in 2..=40 {
    if tab.is_visible("All nine steps are signed off.") { break }
    is_due = tab.count(css(".signed")) == 8 and new_cards == 0
    expect tab.is_checked(stay)
    move_on(tab)
    expect says_same_card(tab) != is_due and tab.is_visible(css(".replaced")) == is_due
    if is_due { (card, new_cards) = (read_card(tab), 1) }
    expect read_card(tab) == card and (card.last() == "no fuel") == (new_cards == 0)
    quote_from_screen(tab)
  }

  expect tab.is_visible("All nine steps are signed off.")
}
