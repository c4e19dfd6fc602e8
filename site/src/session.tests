import json
import test_tabs { BrowserTab, css, open_blank_tab, open_tab }
import ./rules/marking { Answer }
import ./rules/rework { rework }
import ./rules/samples { bulky }
import ./rules/steps { Slip }
import ./rules/units { dollars, gram, kg }
import ./trainee { open_with, saved_drill, send }

with test_tabs

// Gives up on every seventh shipment, and slips on every third.
fn reply_to(tab: BrowserTab, drill: Drill) -> Reply {
  (number, job) = (drill.current.number, drill.current.job)
  if number % 7 == 0 {
    tab.click("Give up and show me")
    return :gave_up
  }

  slips: List<Slip> = if number % 3 == 0 { [Slip.all[number / 3 % Slip.all.size]] } else { [] }
  worked = rework(job.card, job.lots, slips)
  answer = Answer { weight: worked.weighing.chargeable / gram * gram, price: worked.pricing.total }
  send(tab, kg(answer.weight, places: 3), dollars(answer.price))
  :quoted(answer)
}

test "however long she goes on, the page does to the drill just what she asked, once" {
  set_time_limit(3m)
  tab = open_with(bulky())
  var expected = saved_drill(tab)
  for number in 1..=205 {
    expect tab.is_visible("No. {number}")
    expected.reply(copy expected.current, reply_to(tab, expected))
    expect saved_drill(tab) == expected
    expect tab.count(css(".lit"))
      == Step.all.sum(step => min(3, expected.progress.standing(step).run))

    tab.click("Next shipment")
    expected.advance(saved_drill(tab).current.seed)
  }

  tab.click("Logbook")
  expect tab.is_visible("Your last 200 shipments") and saved_drill(tab) == expected

  // Each shipment was drawn afresh.
  expect Set.of(expected.past.map(case => case.seed)).size == 200
}

test "two tabs that both send the right quote earn its credit once" {
  tab = open_with(bulky())
  before = tab.stored(:local, "drill")
  other = open_tab("/", browser: "other")
  other.store(:local, "drill", before)
  send(other, "61.5", "386.40")

  // This tab hasn't heard yet that the other has sent its quote.
  tab.store(:local, "drill", other.stored(:local, "drill"), is_heard: false)
  send(tab, "61.5", "386.40")
  expect saved_drill(tab) == saved_drill(other) and tab.count(css(".lit")) == 5
}

test "a quote isn't marked against a shipment that she hasn't seen" {
  tab = open_with(bulky())
  var moved_on = saved_drill(tab)
  moved_on.reply(copy moved_on.current, :gave_up)
  moved_on.advance(5)

  // Another tab has moved on, or has started over and so is at No. 1 again.
  elsewhere = each(moved_on, Drill(5))
  tab.store(:local, "drill", json.encode(elsewhere), is_heard: false)
  send(tab, "61.5", "386.40")
  expect saved_drill(tab) == elsewhere
  expect tab.count(css(".verdict")) == 0 and tab.value("Total price") == ""
}

// A field that's typed in, or something that happens to the page while she works.
type Field = notes | weight | price
type Event = type_in(Field, u8) | reload | reopen | visit_logbook | give_up | next
type Events = List<Event> where it.size <= 10

table Field.label(self) -> Str {
  :notes  => "Scratchpad"
  :weight => "Chargeable weight"
  :price  => "Total price"
}

test "what she types stays with its shipment, whatever happens to the page" (events: Events) {
  set_time_limit(3m)
  var tab = open_with(bulky()), typed = List<Text>.filled(3, ""), is_open = true
  for event in events {
    match event {
      :type_in(field, number) => if is_open {
        tab.type(field.label(), "{number}")
        typed[Int(field)] = "{number}"
      }
      :reload => tab.reload()
      :reopen => {
        tab.close()
        tab = open_tab("/")
      }
      :visit_logbook => for screen in ["Logbook", "Quote desk"] { tab.click(screen) }
      :give_up => if is_open {
        tab.click("Give up and show me")
        is_open = false
      }
      :next => if not is_open {
        tab.click("Next shipment")
        (typed, is_open) = (List<Text>.filled(3, ""), true)
      }
    }

    if is_open {
      expect Field.all.map(field => tab.value(field.label())) == typed
    } else if not typed[0].is_empty() {
      expect tab.value(css(".verdict textarea")) == typed[0]
    }
  }
}

// The page saved this when it knew 23 slips.
const older_drill = concat([
  `{"progress":{"standings":[["pieces",{"run":1,"slips":0}],["bulk",{"run":1,"slips":0}],`,
  `["band",{"run":1,"slips":0}],["breaks",{"run":0,"slips":1}]],"owed":["unpaid_break"]},`,
  `"current":{"number":3,"job":{"card":{"divisor":"standard","increment":"half_kg",`,
  `"minimum":12500,"rates":[762,647,537,472,382],"fuel_percent":0},"lots":[{"count":3,`,
  `"length":70,"width":50,"height":51,"grams":26000,"is_weight_total":false}]},"seed":14,`,
  `"reply":"waiting"},"past":[{"number":1,"job":{"card":{"divisor":"standard",`,
  `"increment":"half_kg","minimum":9000,"rates":[764,641,544,456,360],"fuel_percent":0},`,
  `"lots":[{"count":3,"length":100,"width":80,"height":77,"grams":82600,`,
  `"is_weight_total":false}]},"seed":1,"reply":{"quoted":{"weight":9240000,"price":140448}}},`,
  `{"number":2,"job":{"card":{"divisor":"standard","increment":"half_kg","minimum":14000,`,
  `"rates":[625,487,389,318,248],"fuel_percent":0},"lots":[{"count":1,"length":60,"width":50,`,
  `"height":59,"grams":35400,"is_weight_total":false}]},"seed":11,`,
  `"reply":{"quoted":{"weight":1065000,"price":17289}}}]}`,
]).utf8_lossy()

test "an older drill opens with its credits, its owed slips and its open shipment" {
  tab = open_blank_tab()
  tab.store(:local, "drill", older_drill)
  tab.visit("/")
  expect tab.texts(css(".route li:has(.lit) .name"))
    == ["Total the pieces", "Convert the bulk", "Rate the band"]
  expect tab.texts(css(".owed .name")) == ["Try the next break"]
  expect tab.is_visible("No. 3") and tab.has_text(css(".lots"), "70 × 50 × 51 cm")
  expect json.encode(saved_drill(tab)) == older_drill

  // The first shipment isn't saved until it has a reply, so it has to be dealt the same way again.
  expect saved_drill(tab).past[0].job == first_drill.current.job
}
