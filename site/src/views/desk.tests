// A trainee who knows only what's on the screen. Her sums share no code with the page's.
import test_tabs { BrowserTab, css, open_blank_tab, open_tab, role }
import ../rules/samples { bulky, near_break, small }
import ../trainee { digits, open_with, read_line, send }

with test_tabs

fn chargeable_tenths(tab: BrowserTab) -> Int {
  terms = tab.texts(css(".terms b"))
  var weight = 0, volume = 0
  for text in tab.texts(css(".lots li")) {
    var line = read_line(text)
    if line.is_in_inches {
      line.sides = line.sides.map(it => (it * digits(terms[0]) + 50) / 100)
    }

    weight += if line.is_in_pounds { line.weight / 10_000 * digits(terms[1]) } else { line.weight }
    volume += line.volume()
  }

  step = if terms[3].contains("whole") { 10 } else { 5 }
  var tenths = 0
  while 1000 * tenths < weight or tenths * digits(terms[2]) < 10 * volume { tenths += step }

  tenths
}

// Tries every weight that could be billed.
fn cheapest_cents(tab: BrowserTab, chargeable: Int) -> Int {
  rows = tab.texts(css(".rates td")).chunks(3).map(row => (10 * digits(row[0]), digits(row[2])))
  (minimum, fuel) = (rows[0].1, digits(tab.texts(css(".terms b"))[4]))

  var best = Int.max_value()
  for tenths in chargeable..=chargeable + 5000 {
    rate = rows.last_where(row => row.0 <= tenths)?.1 else 0
    freight = max(minimum, (tenths * rate + 5) / 10)
    best = min(best, freight + (freight * fuel + 50) / 100)
  }

  best
}

test "a quote that's worked from the screen alone is always marked right" {
  set_time_limit(2m)
  tab = open_tab("/")
  for _ in 0..40 {
    tenths = chargeable_tenths(tab)
    cents = cheapest_cents(tab, tenths)
    send(tab, "{tenths / 10}.{tenths % 10}", "{cents / 100}.{(cents % 100).zero_pad(2)}")
    expect tab.texts(css(".stamp")) == ["Right to the cent"]
    tab.click("Next shipment")
  }
}

test "a damaged save gives a fresh start" {
  tab = open_blank_tab()
  tab.store(:local, "drill", `{"current": {"number": "seven"`)
  tab.visit("/")
  tab.click("Give up and show me")
  tab.click("Next shipment")
  expect tab.is_visible("No. 2")
}

test "she's told when her saved progress couldn't be read, and the text is kept" {
  tab = open_with(bulky())
  expect tab.count(role(:alert)) == 0
  saved = tab.stored(:local, "drill") else panic("it's saved")
  damaged = each(saved.first_bytes(saved.size / 2), saved.replace("651", "0"), "[]")
  tab.store(:local, "drill", damaged)
  tab.reload()
  expect tab.has_text(css("body"), "Your saved progress couldn't be read")

  tab.click("Give up and show me")
  expect tab.count(role(:alert)) == 0 and tab.stored(:local, "drill.unread") == damaged
}

test "the drill goes on when nothing can be saved" {
  tab = open_with(bulky())
  tab.set_storage_full(true)
  send(tab, "61.5", "386.40")
  expect tab.is_visible("Right to the cent")
  tab.click("Next shipment")
  expect tab.is_visible("No. 2") and tab.count(css(".lit")) == 5
}

test "random use never breaks the page" {
  set_time_limit(3m)
  tab = open_tab("/")
  tab.run_random_steps(150)
  expect tab.is_visible("Chargeable Weight Practice")
}

test "the form asks for the cheapest price, in the card's units" {
  tab = open_tab("/")
  expect tab.is_visible("Find the cheapest price that the card permits.")
  expect tab.texts(css(".quote-form .figures label")) == ["Chargeable weight kg", "Total price USD"]
}

test "the form says that either weight is accepted, whether or not there's a break to claim" {
  expect open_with(each(near_break(), bulky(), small())).is_visible(
    "Where a break is claimed, either the shipment's own chargeable weight or the break's is "
      + "accepted."
  )
}
