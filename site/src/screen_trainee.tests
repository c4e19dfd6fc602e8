// A trainee who knows only what's on the screen. Her sums share no code with the page's.
import test_tabs { BrowserTab, css, open_tab }
import ./trainee { digits, move_on, read_line, send }

with test_tabs

fn chargeable_tenths(tab: BrowserTab) -> Int {
  terms = tab.texts(css(".terms b"))
  var weight = 0, volume = 0
  for text in tab.texts(css(".lots li")) {
    var line = read_line(text)
    if line.is_in_inches {
      line.sides = line.sides.map(it => (it * digits(terms[0]) + 50) / 100)
    }

    weight += if line.is_in_pounds { line.weight / 10_000 * digits(terms[1]) } else { line.weight }
    volume += line.volume()
  }

  step = if terms[3].contains("whole") { 10 } else { 5 }
  var tenths = 0
  while 1000 * tenths < weight or tenths * digits(terms[2]) < 10 * volume { tenths += step }

  tenths
}

// Tries every weight that could be billed.
fn cheapest_cents(tab: BrowserTab, chargeable: Int) -> Int {
  rows = tab.texts(css(".rates td")).chunks(3).map(row => (10 * digits(row[0]), digits(row[2])))
  (minimum, fuel) = (rows[0].1, digits(tab.texts(css(".terms b"))[4]))

  var best = Int.max_value()
  for tenths in chargeable..=chargeable + 5000 {
    rate = rows.last_where(row => row.0 <= tenths)?.1 else 0
    freight = max(minimum, (tenths * rate + 5) / 10)
    best = min(best, freight + (freight * fuel + 50) / 100)
  }

  best
}

pub fn quote_from_screen(tab: BrowserTab) {
  tenths = chargeable_tenths(tab)
  cents = cheapest_cents(tab, tenths)
  send(tab, "{tenths / 10}.{tenths % 10}", "{cents / 100}.{(cents % 100).zero_pad(2)}")
}

test "a quote that's worked from the screen alone is always marked right" {
  set_time_limit(2m)
  tab = open_tab("/")
  for _ in 0..40 {
    quote_from_screen(tab)
    expect tab.texts(css(".stamp")) == ["Right to the cent"]
    move_on(tab)
  }
}
