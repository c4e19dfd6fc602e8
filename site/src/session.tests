import json
import test_tabs { BrowserTab, css, open_tab, role }
import ./rules/answers { answer_with }
import ./rules/marking { Answer }
import ./rules/samples { bulky }
import ./rules/steps { Slip }
import ./rules/units { dollars, gram, kg }
import ./trainee { move_on, open_saved, open_with, saved_drill, send }

with test_tabs

// Gives up on every seventh shipment, and slips on every third.
fn reply_to(tab: BrowserTab, drill: Drill) -> Reply {
  (number, job) = (drill.current.number, drill.current.job)
  if number % 7 == 0 {
    tab.click("Give up and show me")
    return :gave_up
  }

  slips: List<Slip> = if number % 3 == 0 { [Slip.all[number / 3 % Slip.all.size]] } else { [] }
  exact = answer_with(job, slips)

  // The form takes nothing finer than a gram.
  answer = Answer { ..exact, weight: exact.weight / gram * gram }
  send(tab, kg(answer.weight, places: 3), dollars(answer.price))
  :quoted(answer)
}

test "however long she goes on, the page does to the drill just what she asked, once" {
  set_time_limit(3m)
  tab = open_with(bulky())
  var expected = saved_drill(tab)
  for number in 1..=205 {
    expect tab.is_visible("No. {number}")
    expected.reply(copy expected.current, reply_to(tab, expected))
    expect saved_drill(tab) == expected
    expect tab.count(css(".lit"))
      == Step.all.sum(step => min(3, expected.progress.standing(step).run))

    move_on(tab)
    expected.advance(saved_drill(tab).current.seed)
  }

  tab.click("Logbook")
  expect tab.is_visible("Your last 200 shipments") and saved_drill(tab) == expected

  // Each shipment was drawn afresh.
  expect Set.of(expected.past.map(case => case.seed)).size == 200
}

test "once the working is shown, neither a reload nor another tab can quote it" {
  tab = open_with(bulky())
  other = open_tab("/")
  other.type("Total price", "386.40")
  tab.click("Give up and show me")
  tab.reload()
  expect tab.is_visible("Not quoted") and other.is_visible("Not quoted")

  tab.click("Next shipment")
  expect other.is_visible("No. 2") and other.value("Total price") == ""
}

test "two tabs that both send the right quote earn its credit once" {
  tab = open_with(bulky())
  before = tab.stored(:local, "drill")
  other = open_tab("/", browser: "other")
  other.store(:local, "drill", before)
  send(other, "61.5", "386.40")

  // This tab hasn't heard yet that the other has sent its quote.
  tab.store(:local, "drill", other.stored(:local, "drill"), is_heard: false)
  send(tab, "61.5", "386.40")
  expect saved_drill(tab) == saved_drill(other) and tab.count(css(".lit")) == 5
}

test "a quote isn't marked against a shipment that she hasn't seen" {
  tab = open_with(bulky())
  var moved_on = saved_drill(tab)
  moved_on.reply(copy moved_on.current, :gave_up)
  moved_on.advance(5)

  // Another tab has moved on, or has started over and so is at No. 1 again.
  elsewhere = each(moved_on, Drill(5))
  tab.store(:local, "drill", json.encode(elsewhere), is_heard: false)
  send(tab, "61.5", "386.40")
  expect saved_drill(tab) == elsewhere
  expect tab.count(css(".verdict")) == 0 and tab.value("Total price") == ""
}

test "a tick from a tab that hasn't heard of the next shipment leaves that shipment alone" {
  tab = open_with(bulky())
  send(tab, "61.5", "386.40")
  var moved_on = saved_drill(tab)
  moved_on.advance(5)
  tab.store(:local, "drill", json.encode(moved_on), is_heard: false)
  tab.click("Stay on this card")

  moved_on.is_staying = true
  expect saved_drill(tab) == moved_on
  expect tab.is_visible("No. 2") and tab.count(css(".same-card, .replaced")) == 0
}

// A field that's typed in, or something that happens to the page while she works.
type Field = notes | weight | price
type Event = type_in(Field, u8) | reload | reopen | visit_logbook | give_up | next
type Events = List<Event> where it.size <= 10

table Field.label(self) -> Str {
  :notes  => "Scratchpad"
  :weight => "Chargeable weight"
  :price  => "Total price"
}

test "what she types stays with its shipment, whatever happens to the page" (events: Events) {
  set_time_limit(3m)
  var tab = open_with(bulky()), typed = List<Text>.filled(3, ""), is_open = true
  for event in events {
    match event {
      :type_in(field, number) => if is_open {
        tab.type(field.label(), "{number}")
        typed[Int(field)] = "{number}"
      }
      :reload => tab.reload()
      :reopen => {
        tab.close()
        tab = open_tab("/")
      }
      :visit_logbook => for screen in ["Logbook", "Quote desk"] { tab.click(screen) }
      :give_up => if is_open {
        tab.click("Give up and show me")
        is_open = false
      }
      :next => if not is_open {
        tab.click("Next shipment")
        (typed, is_open) = (List<Text>.filled(3, ""), true)
      }
    }

    if is_open {
      expect Field.all.map(field => tab.value(field.label())) == typed
    } else if not typed[0].is_empty() {
      expect tab.value(css(".verdict textarea")) == typed[0]
    }
  }
}

test "a damaged save gives a fresh start" {
  tab = open_saved(`{"current": {"number": "seven"`)
  tab.click("Give up and show me")
  tab.click("Next shipment")
  expect tab.is_visible("No. 2")
}

test "she's told when her saved progress couldn't be read, and the text is kept" {
  tab = open_with(bulky())
  expect tab.count(role(:alert)) == 0
  intact = tab.stored(:local, "drill") else panic("it's saved")
  damaged = each(intact.first_bytes(intact.size / 2), intact.replace("651", "0"), "[]")
  tab.store(:local, "drill", damaged)
  tab.reload()
  expect tab.has_text(css("body"), "Your saved progress couldn't be read")

  tab.click("Give up and show me")
  expect tab.count(role(:alert)) == 0 and tab.stored(:local, "drill.unread") == damaged
}

test "the drill goes on when nothing can be saved" {
  tab = open_with(bulky())
  tab.set_storage_full(true)
  send(tab, "61.5", "386.40")
  expect tab.is_visible("Right to the cent")
  move_on(tab)
  expect tab.is_visible("No. 2") and tab.count(css(".lit")) == 5
}
