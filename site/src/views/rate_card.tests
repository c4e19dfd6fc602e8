// A trainee who does just what the card's words say, a line at a time and in their order. She
// refuses a line that she doesn't know, so a reworded term has to be taught to her here, and then
// has to give the page's price.
import test_tabs { BrowserTab, css, open_tab }
import ../rules/samples {
  bulky, dense, half_metric, imperial, in_inches, in_pounds, lot, mixed, near_break, sample_card,
  small,
}
import ../rules/shipment { Lot, Shipment }
import ../trainee { Line, digits, move_on, open_with, read_line, send }

with test_tabs

// A text with each of its numbers as "#", so that "$6.51/kg" is "$#/kg".
fn wording(text: Str) -> Text {
  var words = Text()
  for char in text.chars {
    if not words.ends_with("#") {
      words.push_char(if char.is_digit() { '#' } else { char })
    } else if not char.is_digit() and char is not '.' | ',' {
      words.push_char(char)
    }
  }

  words
}

// Weights are in tenths of a kilogram, and money is in cents.
data Tier { from: Int, rate: Int }

data Sheet {
  lines: List<Line>,
  tiers: List<Tier> = [],
  minimum: Int = 0,
  divisor: Int = 0,
  weight: Int = 0,
  price: Int = 0,
}

fn Sheet.read_row(edit self, weights: Str, charge: Str) {
  match "{wording(weights)}: {wording(charge)}" {
    "Minimum charge: $#" => @minimum = digits(charge)
    "Under # kg: $#/kg" => @tiers.push(Tier { from: 0, rate: digits(charge) })
    "# kg and over: $#/kg" => @tiers.push(Tier { from: 10 * digits(weights), rate: digits(charge) })
    else => panic("she can't read the row {weights}: {charge}")
  }
}

fn Sheet.convert(edit self) {
  for edit line in @lines {
    if line.is_in_inches {
      line.sides = line.sides.map(side => to_nearest(side * 254, 100))
    }

    if line.is_in_pounds { line.weight = line.weight / 10_000 * 4536 }
  }
}

// The greater weight, up to the next tenth of a kilogram.
fn Sheet.greater(self) -> Int {
  bulk = (10 * @lines.sum(line => line.volume())).ceil_div(@divisor)
  max(@lines.sum(line => line.weight).ceil_div(1000), bulk)
}

fn Sheet.follow(edit self, term: Str) {
  converting = "An inch is 2.54 cm, and each converted side goes to the nearest whole centimeter, "
    + "with a half going up. A pound is 0.4536 kg, and converted weights aren't rounded."
  greater =
    "Take that or the total actual weight, whichever is greater, and round it up to the next"
  rating = "Charge all of it at its band's rate, to the nearest cent. "
    + "If it's cheaper, pay for a heavier band's starting weight instead."

  if term == converting {
    @convert()
  } else if wording(term) == "Divide the total volume by # cm³/kg." {
    @divisor = digits(term)
  } else if term == "{greater} 0.5 kg unless it's on one." {
    @weight = @greater().ceil_div(5) * 5
  } else if term == "{greater} whole kg unless it's on one." {
    @weight = @greater().ceil_div(10) * 10
  } else if term == rating {
    own = @tiers.last_where(tier => tier.from <= @weight) else panic("no band has this weight")
    @price = to_nearest(@weight * own.rate, 10)
    for tier in @tiers {
      if tier.from > @weight { @price = min(@price, tier.from * tier.rate / 10) }
    }
  } else if term == "Raise the freight to the minimum if it's below." {
    @price = max(@price, @minimum)
  } else if wording(term) == "Add #% fuel on that, to the nearest cent." {
    @price += to_nearest(@price * digits(term), 100)
  } else if term != "Add no fuel, as these rates include it." {
    panic("she can't follow the term: {term}")
  }
}

const small_print = "Prices are in US dollars. Half a cent rounds up."

fn to_nearest(parts: Int, per_whole: Int) -> Int {
  parts / per_whole + (if 2 * (parts % per_whole) >= per_whole { 1 } else { 0 })
}

// Quotes the shipment on the desk, and gives her figures and the page's verdict.
fn quote_by_the_card(tab: BrowserTab) -> (Text, Text, Text) {
  var sheet = Sheet { lines: tab.texts(css(".lots li")).map(line => read_line(line)) }
  for row in tab.texts(css(".rates td")).chunks(3) { sheet.read_row(row[1], row[2]) }
  for term in tab.texts(css(".terms li")) { sheet.follow(term) }
  expect tab.texts(css(".rate-card h3, .rate-card small")) == ["Work in this order", small_print]

  // The card says nothing that she hasn't read.
  parts = tab.texts(css(".rate-card :is(h2, .lane, th, td, h3, .terms li, small)"))
  expect tab.texts(css(".rate-card")) == [parts.join(" ")]

  weight = "{sheet.weight / 10}.{sheet.weight % 10}"
  price = "{sheet.price / 100}.{(sheet.price % 100).zero_pad(2)}"
  send(tab, weight, price)
  expect tab.texts(css(".verdict .figure")).map(it => digits(it)) == [sheet.weight, sheet.price]
  (weight, price, tab.texts(css(".stamp")).join(""))
}

test "the card's words give the figures that were worked by hand" {
  (lots, weight, price) = each(
    (bulky(), "61.5", "386.40"),  // Its freight is $330.255.
    (dense(), "57.5", "361.27"),
    (mixed(), "45.5", "285.88"),
    (near_break(), "88.5", "520.65"),
    (small(), "8.5", "87.75"),
    ([lot(1, (10, 10, 10), 50_000)].list(), "50.0", "314.15"),     // Its fuel is $45.645.
    ([lot(1, (100, 60, 50), 100_000)].list(), "100.0", "520.65"),  // It's just on a break.
    (imperial(), "65.5", "411.54"),
    (half_metric(), "112.5", "585.74"),  // One side is 63.5 cm.
    (in_inches(), "57.5", "361.27"),
    (in_pounds(), "549.0", "2196.77"),
  )
  expect quote_by_the_card(open_with(lots)) == (weight, price, "Right to the cent")
}

test "the card's words give the right quote for each shipment that's dealt" {
  set_time_limit(2m)
  tab = open_tab("/")
  for _ in 0..30 {
    expect quote_by_the_card(tab).2 == "Right to the cent"
    move_on(tab)
  }
}

// A lot of up to 480 kg or 2 m³, weighed to a tenth of a kilogram or a pound as the builder's are.
type Pieces = Int where 1 <= it <= 4
type Side = Int where 1 <= it <= 80
type Tenths = Int where 1 <= it <= 1200

data SmallLot {
  count: Pieces,
  size: (Side, Side, Side),
  tenths: Tenths,
  is_weight_total: Bool,
  is_in_inches: Bool,
  is_in_pounds: Bool,
}

type SmallLots = List<SmallLot> where 1 <= it.size <= 3

fn SmallLot.written(self) -> Lot {
  inches = (@size.0.ceil_div(3), @size.1.ceil_div(3), @size.2.ceil_div(3))
  Lot {
    ..lot(@count, if @is_in_inches { inches } else { @size }, 1),
    side_unit: if @is_in_inches { :inches } else { :centimeters },
    stated: if @is_in_pounds { :pounds(@tenths.ceil_div(5)) } else { :grams(100 * @tenths) },
    is_weight_total: @is_weight_total,
  }
}

test "the words of any card give the right quote" (card: Card, drawn: SmallLots) {
  set_time_limit(5m)
  lots: Shipment = drawn.map(it => it.written())
  expect quote_by_the_card(open_with(lots, card)).2 == "Right to the cent"
}

test "the N band ends where the next begins" {
  tab = open_with(bulky(), sample_card)
  expect tab.texts(css(".rates td")).chunks(3).map(row => digits(row[1]))
    == [0, 45, 45, 100, 300, 500]
}
