// Drills that earlier pages saved have to open as they were.
import json
import test_tabs { BrowserTab, css, open_tab, role }
import ./rules/rework { changes_price }
import ./trainee { move_on, open_saved, saved_drill, saved_job, send, send_with }

with test_tabs

// These are oldest first. Each is just as its page wrote it, so never edit one.
const save_1: Str = embed "old_saves/1_when_there_were_23_slips.json"
const save_2: Str = embed "old_saves/2_before_inches_and_pounds.json"
const save_3: Str = embed "old_saves/3_before_staying_on_a_card.json"
const save_4: Str = embed "old_saves/4_when_the_n_rate_was_two_slips.json"

// `names` has a shipment's carrier and customer, and `result` its lines, right price and outcome.
data Entry { names: Text, result: Text }

// Opens each shipment in the logbook, latest first.
fn read_logbook(tab: BrowserTab) -> List<Entry> {
  var entries = List<Entry>()
  for row in tab.texts(css(".past tbody td")).chunks(5) {
    tab.click(role(:button, row[0]))
    entries.push(Entry {
      names: "{tab.texts(css("dialog .rate-card h2"))[0]} for {row[1]}",
      result: "{tab.texts(css("dialog .lots li")).join(" / ")} > {row[3]} > {row[4]}",
    })

    tab.click("Back to the logbook")
  }

  entries
}

test "a drill from when there were 23 slips opens with its credits, its owed slips and its open shipment" {
  tab = open_saved(save_1)
  expect tab.texts(css(".route li:has(.lit) .name"))
    == ["Total the pieces", "Convert the bulk", "Rate the band"]
  expect tab.texts(css(".owed .name")) == ["Try the next break"]
  expect tab.is_visible("No. 3") and tab.texts(css(".lots"))[0].contains("70 × 50 × 51 cm")

  // Only the layout of a lot has changed, and the fields for staying on a card are new.
  expect json.encode(saved_drill(tab))
    == save_1
      .replace(`"count"`, `"stet_version":2,"count"`)
      .replace(`"grams"`, `"side_unit":"centimeters","stated":{"grams"`)
      .replace(`,"is_weight_total"`, `},"is_weight_total"`)
      .replace(`"waiting"`, `"waiting","card_source":"drawn"`)
      .replace(`}}}`, `}},"card_source":"drawn"}`)
      .replace(`"drawn"}]`, `"drawn"}],"is_staying":false`)

  // The first shipment isn't saved until it has a reply, so it has to be dealt the same way again.
  first_visit = open_tab("/", browser: "other")
  first_visit.click("Give up and show me")
  expect saved_drill(tab).past[0].job == saved_job(first_visit)
}

// This is what the page that saved it showed.
const save_2_results = """
  2 cartons, each 30 × 20 × 26 cm, 7.4 kg in total / 1 carton of 4.3 kg, measuring 50 × 40 × 16 cm > $166.60 > Right
  2 cartons, each 60 × 40 × 50 cm and 22.7 kg > $304.67 > Right
  5 crates, each 90 × 70 × 59 cm and 79.7 kg > $1,315.05 > Right
  7 crates weighing 242.6 kg together, each 100 × 80 × 36 cm / 2 crates, each 100 × 80 × 88 cm and 95.3 kg > $1,758.68 > Right
  2 cartons, each 45 × 35 × 13 cm and 4.4 kg / 1 carton, 40 × 30 × 14 cm, 4.1 kg > $100.00 > Right
  3 cartons, each 35 × 25 × 26 cm and 2.0 kg / 1 carton of 8.3 kg, measuring 50 × 40 × 19 cm > $177.07 > Right
  5 crates, each 100 × 80 × 65 cm and 79.7 kg > $1,705.85 > Right
  7 crates, each 90 × 70 × 65 cm, 530.1 kg in total > $2,156.36 > Right
  1 carton, 45 × 35 × 14 cm, 3.5 kg / 2 cartons of 3.1 kg apiece, each 30 × 20 × 28 cm > $128.70 > Right
  3 cartons, each 45 × 35 × 13 cm, 10.9 kg in total > $115.00 > Right
  1 crate of 100.3 kg, measuring 100 × 80 × 92 cm / 3 crates, each 80 × 60 × 56 cm and 64.9 kg > $1,442.28 > Right
  7 cartons, each 60 × 50 × 32 cm and 10.7 kg / 7 cartons of 19.9 kg apiece, each 50 × 40 × 26 cm > $1,168.60 > Right
  5 crates, each 90 × 70 × 48 cm, 212.3 kg in total > $1,223.81 > Wrong, with no usual slip
  1 carton, 60 × 40 × 50 cm, 25.1 kg > $177.71 > Not quoted
  1 carton, 50 × 40 × 24 cm, 9.9 kg > $126.00 > Right
  1 carton of 28.9 kg, measuring 60 × 50 × 31 cm / 1 carton, 60 × 50 × 32 cm, 19.3 kg > $374.67 > Right
  1 carton of 6.0 kg, measuring 40 × 30 × 17 cm / 1 carton, 45 × 35 × 13 cm, 3.5 kg > $125.35 > Left off the fuel or Added fuel before the minimum
  4 cartons weighing 3.8 kg together, each 40 × 30 × 21 cm > $124.44 > Right
  1 crate, 100 × 80 × 148 cm, 179.4 kg > $1,260.00 > Right
  3 crates, each 100 × 80 × 77 cm and 82.6 kg > $1,404.48 > Left out the bulk or Took the volume of one piece
  """

test "a drill from before inches and pounds keeps its messages, prices and results" {
  tab = open_saved(save_2)
  expect tab.texts(css(".lots li")) == [
    "7 cartons of 12.6 kg apiece, each 50 × 40 × 44 cm",
    "5 cartons of 25.5 kg apiece, each 60 × 50 × 42 cm",
  ]

  tab.click("Logbook")
  expect tab.texts(css(".stats dd")) == ["16 of 19", "8 of 9", "$889.52", "$0.00"]
  expect read_logbook(tab).map(entry => entry.result).join("\n") == save_2_results
}

test "a drill that had every step signed off goes on to converting units" {
  tab = open_saved(save_2)
  standings = tab.texts(css(".route small"))
  expect standings[0] == "0 of 3 credits" and standings[1..].count(it => it == "Signed off") == 8
  expect tab.count(css(".cleared")) == 0

  send_with(tab, [])
  move_on(tab)
  tab.reload()
  job = saved_job(tab)
  expect tab.is_visible("No. 22") and changes_price(job.card, job.lots, :no_conversion)
}

// This is what the page that saved it showed.
const save_3_names = """
  Tradewind Skyfreight for Polder Cycle Works
  Paper Crane Cargo for Canyon Wren Strings
  Nightjar Airfreight for Canyon Wren Strings
  Nightjar Airfreight for Albrecht Optik
  Godwit Air Cargo for Ridge Road Tea
  Godwit Air Cargo for Mori & Daughter Audio
  Tradewind Skyfreight for Varela Lighting
  Paper Crane Cargo for Blue Kiln Exports
  Godwit Air Cargo for Mori & Daughter Audio
  Nightjar Airfreight for Varela Lighting
  Paper Crane Cargo for Canyon Wren Strings
  Godwit Air Cargo for Ridge Road Tea
  Paper Crane Cargo for Polder Cycle Works
  Godwit Air Cargo for Ridge Road Tea
  Tradewind Skyfreight for Mori & Daughter Audio
  Nightjar Airfreight for Varela Lighting
  Nightjar Airfreight for Tin Lantern Theater
  Nightjar Airfreight for Blue Kiln Exports
  Tradewind Skyfreight for Ridge Road Tea
  Godwit Air Cargo for Tres Cumbres Knitwear
  """

const save_3_results = """
  2 cartons of 12.7 kg apiece, each 50 × 40 × 37 cm > $184.56 > Right
  2 cartons, each 70 × 50 × 36 cm, 9.6 kg in total > $240.57 > Right
  3 crates, each 80 × 60 × 34 cm and 37.0 kg > $609.77 > Right
  1 carton, 50 × 40 × 40 cm, 24 lb > $124.01 > Right
  4 cartons weighing 10.4 kg together, each 40 × 30 × 15 cm > $109.30 > Left out the bulk or Counted one piece or Took the volume of one piece
  1 carton of 26.0 kg, measuring 60 × 40 × 42 cm > $167.49 > Right
  4 cartons of 3.7 kg apiece, each 18 × 14 × 5 in > $105.00 > Not quoted
  2 cartons weighing 27 lb together, each 14 × 10 × 14 in > $101.64 > Right
  8 crates, each 80 × 60 × 65 cm and 109 lb > $1,955.00 > Right
  4 crates weighing 282 lb together, each 40 × 32 × 13 in / 8 cartons of 17.3 kg apiece, each 60 × 40 × 33 cm > $1,470.00 > Left the units unconverted or Took pounds for kilograms
  1 carton of 8.2 kg, measuring 40 × 30 × 33 cm > $80.00 > Right
  4 cartons of 2.1 kg apiece, each 30 × 20 × 23 cm > $90.00 > Right
  1 carton, 24 × 16 × 9 in, 38 lb / 3 cartons of 2.5 kg apiece, each 45 × 35 × 13 cm > $200.07 > Right
  2 cartons, each 35 × 25 × 32 cm and 2.4 kg / 1 carton of 10.5 kg, measuring 40 × 30 × 31 cm > $141.25 > Not quoted
  2 cartons, each 24 × 16 × 20 in, 76 lb in total / 7 cartons of 24 lb apiece, each 20 × 16 × 7 in > $617.83 > Right
  5 cartons, each 18 × 14 × 15 in and 24 lb / 7 cartons, each 18 × 14 × 7 in, 55 lb in total > $441.00 > Right
  5 cartons, each 50 × 40 × 23 cm and 6.9 kg > $401.84 > Right
  1 crate, 100 × 80 × 35 cm, 41.2 kg > $358.14 > Right
  6 cartons, each 30 × 20 × 24 cm, 12.7 kg in total > $120.00 > Left out the bulk or Counted one piece or Took the volume of one piece
  3 crates, each 100 × 80 × 77 cm and 82.6 kg > $1,404.48 > Right
  """

test "a drill from before she could stay on a card keeps its carriers, messages and results" {
  tab = open_saved(save_3)
  expect tab.texts(css(".message :is(h2, p, li), .rate-card h2, .lane")) == [
    "Haruto Mori",
    "Good morning,",
    "We have an order of loudspeakers to get from Osaka to Los Angeles this week.",
    "5 cartons of 3.8 kg apiece, each 40 × 30 × 20 cm",
    "We're comparing three forwarders, so please send the lowest price that you can.",
    "Godwit Air Cargo",
    "KIX LAX",
  ]
  expect not tab.is_visible("Same card")

  tab.click("Logbook")
  expect tab.texts(css(".stats dd")) == ["15 of 18", "8 of 9", "$10.30", "$560.00"]
  entries = read_logbook(tab)
  expect entries.map(entry => entry.names).join("\n") == save_3_names
  expect entries.map(entry => entry.result).join("\n") == save_3_results

  // Its bulk counts as just 20 kg, at $6.25.
  tab.click("Quote desk")
  send(tab, "20", "125.00")
  expect tab.is_visible("Right to the cent") and not tab.is_checked("Stay on this card")
}

test "an old answer is explained by today's rules, but isn't counted again" {
  tab = open_saved(save_4)
  expect tab.texts(css(".slip h4")) == ["Used the N rate"]
  expect tab.texts(css(".owed .name")) == ["Rate the band", "Try the next break"]
  expect tab.stored(:local, "drill") == save_4

  before = saved_drill(tab).progress
  tab.click("Next shipment")
  expect tab.is_visible("No. 2") and saved_drill(tab).progress == before
}
