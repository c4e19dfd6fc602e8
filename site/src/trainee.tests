// Helpers for page tests.
import json
import test_tabs { BrowserTab, open_blank_tab, wait }
import ./rules/answers { answer_with }
import ./rules/card { Card }
import ./rules/drill { Drill, starting_with }
import ./rules/job { Job }
import ./rules/samples { sample_card }
import ./rules/shipment { Shipment }
import ./rules/steps { Slip, Step }
import ./rules/units { dollars, kg }

// Opens the page in a browser that has this text saved as its drill.
pub fn open_saved(saved: Str) -> BrowserTab {
  tab = open_blank_tab()
  tab.store(:local, "drill", saved)
  tab.visit("/")
  tab
}

// Opens the page on a first shipment whose quote has been worked out by hand.
pub fn open_with(lots: Shipment, card: Card = sample_card) -> BrowserTab {
  open_saved(json.encode(starting_with(Job { card, lots })))
}

pub fn send(tab: BrowserTab, weight: Str, price: Str) {
  tab.type("Chargeable weight", weight)
  tab.type("Total price", price)
  tab.click("Send quote")
}

// A verdict stays for a second after its quote was sent.
pub fn move_on(tab: BrowserTab) {
  wait(1s)
  tab.click("Next shipment")
}

pub fn saved_drill(tab: BrowserTab) -> Drill {
  saved = tab.stored(:local, "drill") else panic("nothing is saved")
  json.try_decode<Drill>(saved) else panic("the drill can't be read")
}

pub fn saved_job(tab: BrowserTab) -> Job { saved_drill(tab).current.job }

// A step has a slip counted just when it starts again.
pub fn restarted_steps(tab: BrowserTab) -> List<Step> {
  progress = saved_drill(tab).progress
  Step.all.filter(step => progress.standing(step).slips > 0)
}

// Answers the saved shipment as someone who makes these slips would.
pub fn send_with(tab: BrowserTab, slips: [Slip]) {
  answer = answer_with(saved_job(tab), slips)
  send(tab, kg(answer.weight), dollars(answer.price))
}

// The digits in a text, so that "$6.51/kg" is 651 and "18.2" is 182.
pub fn digits(text: Str) -> Int {
  var number = 0
  for byte in text.bytes {
    if byte.is_digit() { number = number * 10 + Int(byte - '0') }
  }

  number
}

// A line of the customer's message. Its weight is in ten-thousandths of its unit, for all its
// pieces.
pub data Line { count: Int, sides: List<Int>, is_in_inches: Bool, weight: Int, is_in_pounds: Bool }

pub fn Line.volume(self) -> Int { @count * @sides[0] * @sides[1] * @sides[2] }

pub fn read_line(line: Str) -> Line {
  words = line.replace(",", "").split(' ').map(word => "{word}")
  size_ends = (words.find("×") else panic("it has no size")) + 4
  weight_ends = words.find("kg") else words.find("lb") else panic("it has no weight")
  (count, is_in_pounds) = (digits(words[0]), words[weight_ends] == "lb")
  stated = digits(words[weight_ends - 1]) * (if is_in_pounds { 10_000 } else { 1000 })
  is_total = line.contains("in total") or line.contains("together")
  Line {
    count,
    sides: [5, 3, 1].map(back => digits(words[size_ends - back])),
    is_in_inches: words[size_ends] == "in",
    weight: stated * (if is_total { 1 } else { count }),
    is_in_pounds,
  }
}
