// Helpers for page tests.
import json
import test_tabs { BrowserTab, open_blank_tab }
import ./rules/builder { Job }
import ./rules/card { Card }
import ./rules/drill { Drill }
import ./rules/rework { rework }
import ./rules/samples { sample_card }
import ./rules/shipment { Shipment }
import ./rules/steps { Slip }
import ./rules/units { dollars, kg }

// Opens the page on a first shipment whose quote has been worked out by hand.
pub fn open_with(lots: Shipment, card: Card = sample_card) -> BrowserTab {
  fresh = Drill(1)
  saved =
    json.encode(fresh).replace(json.encode(fresh.current.job), json.encode(Job { card, lots }))
  tab = open_blank_tab()
  tab.store(:local, "drill", saved)
  tab.visit("/")
  tab
}

pub fn send(tab: BrowserTab, weight: Str, price: Str) {
  tab.type("Chargeable weight", weight)
  tab.type("Total price", price)
  tab.click("Send quote")
}

pub fn saved_drill(tab: BrowserTab) -> Drill {
  saved = tab.stored(:local, "drill") else panic("nothing is saved")
  json.try_decode<Drill>(saved) else panic("the drill can't be read")
}

pub fn saved_job(tab: BrowserTab) -> Job { saved_drill(tab).current.job }

// Answers the saved shipment as someone who makes these slips would.
pub fn send_with(tab: BrowserTab, slips: [Slip]) {
  Job { card, lots } = saved_job(tab)
  worked = rework(card, lots, slips)
  send(tab, kg(worked.weighing.chargeable), dollars(worked.pricing.total))
}
