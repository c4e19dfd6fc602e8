// Whether an answer is right, and which steps it earns credit for.
import ./card { Card }
import ./pricing { Quote, quote }
import ./rework { changes_price, rework }
import ./shipment { Lot, is_metric }
import ./steps { Step }

// The limits are 100 tonnes and a million dollars, far above any shipment here.
pub type AnswerWeight = Int where 0 <= it <= 3_000_000_000
pub type AnswerPrice = Int where 0 <= it <= 100_000_000

pub data Answer { weight: AnswerWeight, price: AnswerPrice }

// Where a break is claimed, an air waybill shows the break as the chargeable weight and a quote
// often shows the shipment's own. Either will do.
pub fn Answer.has_weight_of(self, worked: Quote) -> Bool {
  claim result == [worked.weighing.chargeable, worked.pricing.billed.weight].has(@weight)

  @weight == worked.weighing.chargeable or @weight == worked.pricing.billed.weight
}

pub fn Answer.matches(self, worked: Quote) -> Bool {
  claim if result { @price == worked.pricing.total }
  claim if result {
    [worked.weighing.chargeable, worked.pricing.billed.weight].has(@weight)
  }

  claim if (@weight, @price) == (worked.weighing.chargeable, worked.pricing.total) { result }
  claim if (@weight, @price) == (worked.pricing.billed.weight, worked.pricing.total) { result }

  @has_weight_of(worked) and @price == worked.pricing.total
}

spec fn figures(worked: Quote) -> (Int, Int, Int) {
  (worked.weighing.chargeable, worked.pricing.billed.weight, worked.pricing.total)
}

// A step earns credit if the answer is right, and couldn't have been reached without that step.
pub fn credited_steps(card: Card, lots: [Lot], answer: Answer) -> List<Step> {
  spec right = quote(card, lots)
  claim every step in result {
    answer.matches(right) and figures(rework(card, lots, [step.skipped()])) != figures(right)
  }

  // Someone who skips a step never earns credit for it, even when they happen to be right.
  claim every step in result { not answer.matches(rework(card, lots, [step.skipped()])) }

  // Credit that's due is never held back.
  claim every step: Step {
    if answer.matches(right) and changes_price(card, lots, step.skipped()) { result.has(step) }
  }

  // That goes for a step that changes just the weight, too.
  claim every step: Step {
    skipped = rework(card, lots, [step.skipped()])
    if answer.matches(right) and not answer.has_weight_of(skipped) { result.has(step) }
  }

  // A metric message never earns any for converting.
  claim if is_metric(lots) { not result.has(:units) }

  if not answer.matches(quote(card, lots)) { return [] }
  earned = Step.all.filter(step => not answer.matches(rework(card, lots, [step.skipped()])))
  prove every step in Step.all {
    earned.has(step) != answer.matches(rework(card, lots, [step.skipped()]))
  }

  prove every step: Step { Step.all.has(step) }
  earned
}
