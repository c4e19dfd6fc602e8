// A trainee who does just what the card's words say, a line at a time and in their order. She
// refuses a line that she doesn't know, so a reworded term has to be taught to her here, and then
// has to give the page's price.
import test_tabs { BrowserTab, css, open_tab }
import ../rules/samples { bulky, dense, lot, mixed, near_break, sample_card, small }
import ../rules/shipment { Lot, Shipment }
import ../trainee { digits, open_with, read_line, send }

with test_tabs

// A text with each of its numbers as "#", so that "$6.51/kg" is "$#/kg".
fn wording(text: Str) -> Text {
  var words = Text()
  for char in text.chars {
    if not words.ends_with("#") {
      words.push_char(if char.is_digit() { '#' } else { char })
    } else if not char.is_digit() and char is not '.' | ',' {
      words.push_char(char)
    }
  }

  words
}

// Weights are in tenths of a kilogram, and money is in cents.
data Tier { from: Int, rate: Int }

data Sheet {
  actual: Int,
  volume: Int,
  tiers: List<Tier> = [],
  minimum: Int = 0,
  divisor: Int = 0,
  weight: Int = 0,
  price: Int = 0,
}

fn Sheet.read_row(edit self, weights: Str, charge: Str) {
  match "{wording(weights)}: {wording(charge)}" {
    "Minimum charge: $#" => @minimum = digits(charge)
    "Under # kg: $#/kg" => @tiers.push(Tier { from: 0, rate: digits(charge) })
    "# kg and over: $#/kg" => @tiers.push(Tier { from: 10 * digits(weights), rate: digits(charge) })
    else => panic("she can't read the row {weights}: {charge}")
  }
}

fn Sheet.follow(edit self, term: Str) {
  greater =
    "Take that or the total actual weight, whichever is greater, and round it up to the next"
  rating = "Charge all of it at its band's rate, to the nearest cent. "
    + "If it's cheaper, pay for a heavier band's starting weight instead."

  if wording(term) == "Divide the total volume by # cm³/kg." {
    @divisor = digits(term)
  } else if term == "{greater} 0.5 kg unless it's on one." {
    @weight = max(@actual, (10 * @volume).ceil_div(@divisor)).ceil_div(5) * 5
  } else if term == "{greater} whole kg unless it's on one." {
    @weight = max(@actual, (10 * @volume).ceil_div(@divisor)).ceil_div(10) * 10
  } else if term == rating {
    own = @tiers.last_where(tier => tier.from <= @weight) else panic("no band has this weight")
    @price = to_nearest_cent(@weight * own.rate, 10)
    for tier in @tiers {
      if tier.from > @weight { @price = min(@price, tier.from * tier.rate / 10) }
    }
  } else if term == "Raise the freight to the minimum if it's below." {
    @price = max(@price, @minimum)
  } else if wording(term) == "Add #% fuel on that, to the nearest cent." {
    @price += to_nearest_cent(@price * digits(term), 100)
  } else if term != "Add no fuel, as these rates include it." {
    panic("she can't follow the term: {term}")
  }
}

const small_print = "Prices are in US dollars. Half a cent rounds up."

fn to_nearest_cent(parts: Int, per_cent: Int) -> Int {
  parts / per_cent + (if 2 * (parts % per_cent) >= per_cent { 1 } else { 0 })
}

// Quotes the shipment on the desk, and gives her figures and the page's verdict.
fn quote_by_the_card(tab: BrowserTab) -> (Text, Text, Text) {
  lines = tab.texts(css(".lots li")).map(line => read_line(line))
  var sheet = Sheet { actual: lines.sum(it => it.0), volume: lines.sum(it => it.1) }
  for row in tab.texts(css(".rates td")).chunks(3) { sheet.read_row(row[1], row[2]) }
  for term in tab.texts(css(".terms li")) { sheet.follow(term) }
  expect tab.texts(css(".rate-card h3, .rate-card small")) == ["Work in this order", small_print]

  // The card says nothing that she hasn't read.
  parts = tab.texts(css(".rate-card :is(h2, .lane, th, td, h3, .terms li, small)"))
  expect tab.texts(css(".rate-card")) == [parts.join(" ")]

  weight = "{sheet.weight / 10}.{sheet.weight % 10}"
  price = "{sheet.price / 100}.{(sheet.price % 100).zero_pad(2)}"
  send(tab, weight, price)
  expect tab.texts(css(".verdict .figure")).map(it => digits(it)) == [sheet.weight, sheet.price]
  (weight, price, tab.texts(css(".stamp")).join(""))
}

test "the card's words give the figures that were worked by hand" {
  (lots, weight, price) = each(
    (bulky(), "61.5", "386.40"),  // Its freight is $330.255.
    (dense(), "57.5", "361.27"),
    (mixed(), "45.5", "285.88"),
    (near_break(), "88.5", "520.65"),
    (small(), "8.5", "87.75"),
    ([lot(1, (10, 10, 10), 50_000)].list(), "50.0", "314.15"),     // Its fuel is $45.645.
    ([lot(1, (100, 60, 50), 100_000)].list(), "100.0", "520.65"),  // It's just on a break.
  )
  expect quote_by_the_card(open_with(lots)) == (weight, price, "Right to the cent")
}

test "the card's words give the right quote for each shipment that's dealt" {
  set_time_limit(2m)
  tab = open_tab("/")
  for _ in 0..30 {
    expect quote_by_the_card(tab).2 == "Right to the cent"
    tab.click("Next shipment")
  }
}

// A lot of up to 480 kg or 2 m³, weighed to a tenth of a kilogram as the builder's are.
type Pieces = Int where 1 <= it <= 4
type Side = Int where 1 <= it <= 80
type Tenths = Int where 1 <= it <= 1200
data SmallLot { count: Pieces, size: (Side, Side, Side), tenths: Tenths, is_weight_total: Bool }
type SmallLots = List<SmallLot> where 1 <= it.size <= 3

test "the words of any card give the right quote" (card: Card, drawn: SmallLots) {
  set_time_limit(5m)
  lots: Shipment = drawn.map(it => Lot {
    ..lot(it.count, it.size, 100 * it.tenths),
    is_weight_total: it.is_weight_total,
  })

  expect quote_by_the_card(open_with(lots, card)).2 == "Right to the cent"
}

test "the N band ends where the next begins" {
  tab = open_with(bulky(), sample_card)
  expect tab.texts(css(".rates td")).chunks(3).map(row => digits(row[1]))
    == [0, 45, 45, 100, 300, 500]
}
