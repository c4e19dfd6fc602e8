import json
import test_tabs { BrowserTab, css, open_blank_tab, open_tab, role }
import ./rules/answers { answer_with }
import ./rules/marking { Answer }
import ./rules/rework { changes_price }
import ./rules/samples { bulky }
import ./rules/steps { Slip }
import ./rules/units { dollars, gram, kg }
import ./trainee { move_on, open_with, saved_drill, saved_job, send, send_with }

with test_tabs

// Gives up on every seventh shipment, and slips on every third.
fn reply_to(tab: BrowserTab, drill: Drill) -> Reply {
  (number, job) = (drill.current.number, drill.current.job)
  if number % 7 == 0 {
    tab.click("Give up and show me")
    return :gave_up
  }

  slips: List<Slip> = if number % 3 == 0 { [Slip.all[number / 3 % Slip.all.size]] } else { [] }
  exact = answer_with(job, slips)

  // The form takes nothing finer than a gram.
  answer = Answer { ..exact, weight: exact.weight / gram * gram }
  send(tab, kg(answer.weight, places: 3), dollars(answer.price))
  :quoted(answer)
}

test "however long she goes on, the page does to the drill just what she asked, once" {
  set_time_limit(3m)
  tab = open_with(bulky())
  var expected = saved_drill(tab)
  for number in 1..=205 {
    expect tab.is_visible("No. {number}")
    expected.reply(copy expected.current, reply_to(tab, expected))
    expect saved_drill(tab) == expected
    expect tab.count(css(".lit"))
      == Step.all.sum(step => min(3, expected.progress.standing(step).run))

    move_on(tab)
    expected.advance(saved_drill(tab).current.seed)
  }

  tab.click("Logbook")
  expect tab.is_visible("Your last 200 shipments") and saved_drill(tab) == expected

  // Each shipment was drawn afresh.
  expect Set.of(expected.past.map(case => case.seed)).size == 200
}

test "two tabs that both send the right quote earn its credit once" {
  tab = open_with(bulky())
  before = tab.stored(:local, "drill")
  other = open_tab("/", browser: "other")
  other.store(:local, "drill", before)
  send(other, "61.5", "386.40")

  // This tab hasn't heard yet that the other has sent its quote.
  tab.store(:local, "drill", other.stored(:local, "drill"), is_heard: false)
  send(tab, "61.5", "386.40")
  expect saved_drill(tab) == saved_drill(other) and tab.count(css(".lit")) == 5
}

test "a quote isn't marked against a shipment that she hasn't seen" {
  tab = open_with(bulky())
  var moved_on = saved_drill(tab)
  moved_on.reply(copy moved_on.current, :gave_up)
  moved_on.advance(5)

  // Another tab has moved on, or has started over and so is at No. 1 again.
  elsewhere = each(moved_on, Drill(5))
  tab.store(:local, "drill", json.encode(elsewhere), is_heard: false)
  send(tab, "61.5", "386.40")
  expect saved_drill(tab) == elsewhere
  expect tab.count(css(".verdict")) == 0 and tab.value("Total price") == ""
}

test "a tick from a tab that hasn't heard of the next shipment leaves that shipment alone" {
  tab = open_with(bulky())
  send(tab, "61.5", "386.40")
  var moved_on = saved_drill(tab)
  moved_on.advance(5)
  tab.store(:local, "drill", json.encode(moved_on), is_heard: false)
  tab.click("Stay on this card")

  moved_on.is_staying = true
  expect saved_drill(tab) == moved_on
  expect tab.is_visible("No. 2") and tab.count(css(".same-card, .replaced")) == 0
}

// A field that's typed in, or something that happens to the page while she works.
type Field = notes | weight | price
type Event = type_in(Field, u8) | reload | reopen | visit_logbook | give_up | next
type Events = List<Event> where it.size <= 10

table Field.label(self) -> Str {
  :notes  => "Scratchpad"
  :weight => "Chargeable weight"
  :price  => "Total price"
}

test "what she types stays with its shipment, whatever happens to the page" (events: Events) {
  set_time_limit(3m)
  var tab = open_with(bulky()), typed = List<Text>.filled(3, ""), is_open = true
  for event in events {
    match event {
      :type_in(field, number) => if is_open {
        tab.type(field.label(), "{number}")
        typed[Int(field)] = "{number}"
      }
      :reload => tab.reload()
      :reopen => {
        tab.close()
        tab = open_tab("/")
      }
      :visit_logbook => for screen in ["Logbook", "Quote desk"] { tab.click(screen) }
      :give_up => if is_open {
        tab.click("Give up and show me")
        is_open = false
      }
      :next => if not is_open {
        tab.click("Next shipment")
        (typed, is_open) = (List<Text>.filled(3, ""), true)
      }
    }

    if is_open {
      expect Field.all.map(field => tab.value(field.label())) == typed
    } else if not typed[0].is_empty() {
      expect tab.value(css(".verdict textarea")) == typed[0]
    }
  }
}

// The page saved this when it knew 23 slips.
const older_drill = concat([
  `{"progress":{"standings":[["pieces",{"run":1,"slips":0}],["bulk",{"run":1,"slips":0}],`,
  `["band",{"run":1,"slips":0}],["breaks",{"run":0,"slips":1}]],"owed":["unpaid_break"]},`,
  `"current":{"number":3,"job":{"card":{"divisor":"standard","increment":"half_kg",`,
  `"minimum":12500,"rates":[762,647,537,472,382],"fuel_percent":0},"lots":[{"count":3,`,
  `"length":70,"width":50,"height":51,"grams":26000,"is_weight_total":false}]},"seed":14,`,
  `"reply":"waiting"},"past":[{"number":1,"job":{"card":{"divisor":"standard",`,
  `"increment":"half_kg","minimum":9000,"rates":[764,641,544,456,360],"fuel_percent":0},`,
  `"lots":[{"count":3,"length":100,"width":80,"height":77,"grams":82600,`,
  `"is_weight_total":false}]},"seed":1,"reply":{"quoted":{"weight":9240000,"price":140448}}},`,
  `{"number":2,"job":{"card":{"divisor":"standard","increment":"half_kg","minimum":14000,`,
  `"rates":[625,487,389,318,248],"fuel_percent":0},"lots":[{"count":1,"length":60,"width":50,`,
  `"height":59,"grams":35400,"is_weight_total":false}]},"seed":11,`,
  `"reply":{"quoted":{"weight":1065000,"price":17289}}}]}`,
]).utf8_lossy()

test "an older drill opens with its credits, its owed slips and its open shipment" {
  tab = open_blank_tab()
  tab.store(:local, "drill", older_drill)
  tab.visit("/")
  expect tab.texts(css(".route li:has(.lit) .name"))
    == ["Total the pieces", "Convert the bulk", "Rate the band"]
  expect tab.texts(css(".owed .name")) == ["Try the next break"]
  expect tab.is_visible("No. 3") and tab.texts(css(".lots"))[0].contains("70 × 50 × 51 cm")

  // Only the layout of a lot has changed, and the fields for staying on a card are new.
  expect json.encode(saved_drill(tab))
    == older_drill
      .replace(`"count"`, `"stet_version":2,"count"`)
      .replace(`"grams"`, `"side_unit":"centimeters","stated":{"grams"`)
      .replace(`,"is_weight_total"`, `},"is_weight_total"`)
      .replace(`"waiting"`, `"waiting","card_source":"drawn"`)
      .replace(`}}}`, `}},"card_source":"drawn"}`)
      .replace(`"drawn"}]`, `"drawn"}],"is_staying":false`)

  // The first shipment isn't saved until it has a reply, so it has to be dealt the same way again.
  expect saved_drill(tab).past[0].job == first_drill.current.job
}

// The page saved this when it had eight steps, and every message was metric.
const eight_steps: [u8] = embed "eight_steps.json"

fn open_eight_steps() -> BrowserTab {
  tab = open_blank_tab()
  tab.store(:local, "drill", eight_steps.utf8_lossy())
  tab.visit("/")
  tab
}

// Each shipment's lines, right price and result, latest first.
fn read_logbook(tab: BrowserTab) -> List<Text> {
  var entries = List<Text>()
  for row in tab.texts(css(".past tbody td")).chunks(5) {
    tab.click(role(:button, row[0]))
    entries.push("{tab.texts(css("dialog .lots li")).join(" / ")} > {row[3]} > {row[4]}")
    tab.click("Back to the logbook")
  }

  entries
}

// This is what that page showed.
const eight_steps_logbook = """
  2 cartons, each 30 × 20 × 26 cm, 7.4 kg in total / 1 carton of 4.3 kg, measuring 50 × 40 × 16 cm > $166.60 > Right
  2 cartons, each 60 × 40 × 50 cm and 22.7 kg > $304.67 > Right
  5 crates, each 90 × 70 × 59 cm and 79.7 kg > $1,315.05 > Right
  7 crates weighing 242.6 kg together, each 100 × 80 × 36 cm / 2 crates, each 100 × 80 × 88 cm and 95.3 kg > $1,758.68 > Right
  2 cartons, each 45 × 35 × 13 cm and 4.4 kg / 1 carton, 40 × 30 × 14 cm, 4.1 kg > $100.00 > Right
  3 cartons, each 35 × 25 × 26 cm and 2.0 kg / 1 carton of 8.3 kg, measuring 50 × 40 × 19 cm > $177.07 > Right
  5 crates, each 100 × 80 × 65 cm and 79.7 kg > $1,705.85 > Right
  7 crates, each 90 × 70 × 65 cm, 530.1 kg in total > $2,156.36 > Right
  1 carton, 45 × 35 × 14 cm, 3.5 kg / 2 cartons of 3.1 kg apiece, each 30 × 20 × 28 cm > $128.70 > Right
  3 cartons, each 45 × 35 × 13 cm, 10.9 kg in total > $115.00 > Right
  1 crate of 100.3 kg, measuring 100 × 80 × 92 cm / 3 crates, each 80 × 60 × 56 cm and 64.9 kg > $1,442.28 > Right
  7 cartons, each 60 × 50 × 32 cm and 10.7 kg / 7 cartons of 19.9 kg apiece, each 50 × 40 × 26 cm > $1,168.60 > Right
  5 crates, each 90 × 70 × 48 cm, 212.3 kg in total > $1,223.81 > Wrong, with no usual slip
  1 carton, 60 × 40 × 50 cm, 25.1 kg > $177.71 > Not quoted
  1 carton, 50 × 40 × 24 cm, 9.9 kg > $126.00 > Right
  1 carton of 28.9 kg, measuring 60 × 50 × 31 cm / 1 carton, 60 × 50 × 32 cm, 19.3 kg > $374.67 > Right
  1 carton of 6.0 kg, measuring 40 × 30 × 17 cm / 1 carton, 45 × 35 × 13 cm, 3.5 kg > $125.35 > Left off the fuel or Added fuel before the minimum
  4 cartons weighing 3.8 kg together, each 40 × 30 × 21 cm > $124.44 > Right
  1 crate, 100 × 80 × 148 cm, 179.4 kg > $1,260.00 > Right
  3 crates, each 100 × 80 × 77 cm and 82.6 kg > $1,404.48 > Left out the bulk or Took the volume of one piece
  """

test "a drill from before inches and pounds keeps its messages, prices and results" {
  tab = open_eight_steps()
  expect tab.texts(css(".lots li")) == [
    "7 cartons of 12.6 kg apiece, each 50 × 40 × 44 cm",
    "5 cartons of 25.5 kg apiece, each 60 × 50 × 42 cm",
  ]

  tab.click("Logbook")
  expect tab.texts(css(".stats dd")) == ["16 of 19", "8 of 9", "$889.52", "$0.00"]
  expect read_logbook(tab).join("\n") == eight_steps_logbook
}

test "a drill that had every step signed off goes on to converting units" {
  tab = open_eight_steps()
  standings = tab.texts(css(".route small"))
  expect standings[0] == "0 of 3 credits" and standings[1..].count(it => it == "Signed off") == 8
  expect tab.count(css(".cleared")) == 0

  send_with(tab, [])
  move_on(tab)
  tab.reload()
  job = saved_job(tab)
  expect tab.is_visible("No. 22") and changes_price(job.card, job.lots, :no_conversion)
}

// The page saved this when every shipment had a new card.
const new_cards: [u8] = embed "new_cards.json"

fn open_new_cards() -> BrowserTab {
  tab = open_blank_tab()
  tab.store(:local, "drill", new_cards.utf8_lossy())
  tab.visit("/")
  tab
}

// Each shipment's carrier and customer, latest first.
fn read_names(tab: BrowserTab) -> List<Text> {
  var names = List<Text>()
  for row in tab.texts(css(".past tbody td")).chunks(5) {
    tab.click(role(:button, row[0]))
    names.push("{tab.texts(css("dialog .rate-card h2"))[0]} for {row[1]}")
    tab.click("Back to the logbook")
  }

  names
}

// This is what that page showed.
const new_cards_names = """
  Tradewind Skyfreight for Polder Cycle Works
  Paper Crane Cargo for Canyon Wren Strings
  Nightjar Airfreight for Canyon Wren Strings
  Nightjar Airfreight for Albrecht Optik
  Godwit Air Cargo for Ridge Road Tea
  Godwit Air Cargo for Mori & Daughter Audio
  Tradewind Skyfreight for Varela Lighting
  Paper Crane Cargo for Blue Kiln Exports
  Godwit Air Cargo for Mori & Daughter Audio
  Nightjar Airfreight for Varela Lighting
  Paper Crane Cargo for Canyon Wren Strings
  Godwit Air Cargo for Ridge Road Tea
  Paper Crane Cargo for Polder Cycle Works
  Godwit Air Cargo for Ridge Road Tea
  Tradewind Skyfreight for Mori & Daughter Audio
  Nightjar Airfreight for Varela Lighting
  Nightjar Airfreight for Tin Lantern Theater
  Nightjar Airfreight for Blue Kiln Exports
  Tradewind Skyfreight for Ridge Road Tea
  Godwit Air Cargo for Tres Cumbres Knitwear
  """

const new_cards_logbook = """
  2 cartons of 12.7 kg apiece, each 50 × 40 × 37 cm > $184.56 > Right
  2 cartons, each 70 × 50 × 36 cm, 9.6 kg in total > $240.57 > Right
  3 crates, each 80 × 60 × 34 cm and 37.0 kg > $609.77 > Right
  1 carton, 50 × 40 × 40 cm, 24 lb > $124.01 > Right
  4 cartons weighing 10.4 kg together, each 40 × 30 × 15 cm > $109.30 > Left out the bulk or Counted one piece or Took the volume of one piece
  1 carton of 26.0 kg, measuring 60 × 40 × 42 cm > $167.49 > Right
  4 cartons of 3.7 kg apiece, each 18 × 14 × 5 in > $105.00 > Not quoted
  2 cartons weighing 27 lb together, each 14 × 10 × 14 in > $101.64 > Right
  8 crates, each 80 × 60 × 65 cm and 109 lb > $1,955.00 > Right
  4 crates weighing 282 lb together, each 40 × 32 × 13 in / 8 cartons of 17.3 kg apiece, each 60 × 40 × 33 cm > $1,470.00 > Left the units unconverted or Took pounds for kilograms
  1 carton of 8.2 kg, measuring 40 × 30 × 33 cm > $80.00 > Right
  4 cartons of 2.1 kg apiece, each 30 × 20 × 23 cm > $90.00 > Right
  1 carton, 24 × 16 × 9 in, 38 lb / 3 cartons of 2.5 kg apiece, each 45 × 35 × 13 cm > $200.07 > Right
  2 cartons, each 35 × 25 × 32 cm and 2.4 kg / 1 carton of 10.5 kg, measuring 40 × 30 × 31 cm > $141.25 > Not quoted
  2 cartons, each 24 × 16 × 20 in, 76 lb in total / 7 cartons of 24 lb apiece, each 20 × 16 × 7 in > $617.83 > Right
  5 cartons, each 18 × 14 × 15 in and 24 lb / 7 cartons, each 18 × 14 × 7 in, 55 lb in total > $441.00 > Right
  5 cartons, each 50 × 40 × 23 cm and 6.9 kg > $401.84 > Right
  1 crate, 100 × 80 × 35 cm, 41.2 kg > $358.14 > Right
  6 cartons, each 30 × 20 × 24 cm, 12.7 kg in total > $120.00 > Left out the bulk or Counted one piece or Took the volume of one piece
  3 crates, each 100 × 80 × 77 cm and 82.6 kg > $1,404.48 > Right
  """

test "a drill from before she could stay on a card keeps its carriers, messages and results" {
  tab = open_new_cards()
  expect tab.texts(css(".message :is(h2, p, li), .rate-card h2, .lane")) == [
    "Haruto Mori",
    "Good morning,",
    "We have an order of loudspeakers to get from Osaka to Los Angeles this week.",
    "5 cartons of 3.8 kg apiece, each 40 × 30 × 20 cm",
    "We're comparing three forwarders, so please send the lowest price that you can.",
    "Godwit Air Cargo",
    "KIX LAX",
  ]
  expect not tab.is_visible("Same card")

  tab.click("Logbook")
  expect tab.texts(css(".stats dd")) == ["15 of 18", "8 of 9", "$10.30", "$560.00"]
  expect read_names(tab).join("\n") == new_cards_names
  expect read_logbook(tab).join("\n") == new_cards_logbook

  // Its bulk counts as just 20 kg, at $6.25.
  tab.click("Quote desk")
  send(tab, "20", "125.00")
  expect tab.is_visible("Right to the cent") and not tab.is_checked("Stay on this card")
}

// The page saved this when charging the N rate on No. 1 was counted as two slips.
const two_slips = concat([
  `{"progress":{"standings":[["band",{"run":0,"slips":1}],["breaks",{"run":0,"slips":1}]],`,
  `"owed":["no_break","no_band"]},"current":{"number":1,"job":{"card":{"divisor":"standard",`,
  `"increment":"half_kg","minimum":9000,"rates":[764,641,544,456,360],"fuel_percent":0},`,
  `"lots":[{"stet_version":2,"count":3,"length":100,"width":80,"height":77,`,
  `"side_unit":"centimeters","stated":{"grams":82600},"is_weight_total":false}]},"seed":1,`,
  `"reply":{"quoted":{"weight":9240000,"price":235312}},"card_source":"drawn"},"past":[],`,
  `"is_staying":false}`,
]).utf8_lossy()

test "an old answer is explained by today's rules, but isn't counted again" {
  tab = open_blank_tab()
  tab.store(:local, "drill", two_slips)
  tab.visit("/")
  expect tab.texts(css(".slip h4")) == ["Used the N rate"]
  expect tab.texts(css(".owed .name")) == ["Rate the band", "Try the next break"]
  expect tab.stored(:local, "drill") == two_slips

  before = saved_drill(tab).progress
  tab.click("Next shipment")
  expect tab.is_visible("No. 2") and saved_drill(tab).progress == before
}
