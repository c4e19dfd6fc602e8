// Writes a quote out a step at a time.
import ./card { Card }
import ./conversion_wording { all_conversions }
import ./finding { Finding }
import ./job { Job }
import ./marking { Answer }
import ./pricing { Pricing, Quote, Rating, quote }
import ./rework { rework }
import ./shipment { Dimensions, Lot, is_metric }
import ./steps { Slip, Step }
import ./units { Weight, dollars, kg }

// Where a quote that has these slips stands once this step has been worked.
pub fn figure(step: Step, lots: [Lot], slips: [Slip], worked: Quote) -> Text {
  Quote { weighing, pricing } = worked
  match step {
    :units => if is_metric(lots) {
      "As written"
    } else {
      compact(all_conversions(lots, slips).map(it => it.hers))
    }
    :pieces => "{shown(weighing.actual, lots)}\n{weighing.volume.with_commas()} cm³"
    :bulk => if weighing.volumetric == 0 { "Left out" } else { shown(weighing.volumetric, lots) }
    :greater => shown(weighing.greater, lots)
    :rounding => shown(weighing.chargeable, lots)
    :band => dollars(pricing.own.amount)
    :breaks => dollars(pricing.billed.amount)
    :minimum => dollars(pricing.freight)
    :fuel => dollars(pricing.total)
  }
}

// How the right quote reaches this step's figure.
pub fn method(step: Step, job: Job) -> Text {
  card = job.card
  Quote { weighing, pricing } = quote(card, job.lots)
  match step {
    :units => if is_metric(job.lots) {
      "There was nothing to convert"
    } else {
      compact(all_conversions(job.lots, []).map(it => it.text()))
    }
    :pieces => "{job.lots.map(weight_sum).join(" + ")}\n{job.lots.map(volume_sum).join(" + ")}"
    :bulk => "{weighing.volume.with_commas()} ÷ {card.divisor.cm3_per_kg.with_commas()}"
    :greater => if weighing.volumetric > weighing.actual {
      "It says {shown(weighing.actual, job.lots)}, so the bulk is charged"
    } else {
      "It says {shown(weighing.actual, job.lots)}, which covers the bulk"
    }
    :rounding => if weighing.chargeable == weighing.greater {
      "It needs no rounding"
    } else {
      "Up to the next {card.increment.label}"
    }
    :band => "Band {pricing.own.band.label}: {product(card, pricing.own)}"
    :breaks => break_method(card, pricing)
    :minimum => if pricing.freight > pricing.billed.amount {
      "Raised to the minimum"
    } else {
      "Not below the minimum of {dollars(card.minimum)}"
    }
    :fuel => if card.fuel_percent == 0 {
      "These rates include fuel"
    } else {
      "{card.fuel_percent}% of {dollars(pricing.freight)} is {dollars(pricing.fuel)}"
    }
  }
}

// A weight that came from pounds has four places, and mustn't seem to have been rounded.
fn shown(weight: Weight, lots: [Lot]) -> Text {
  kg(weight, places: if is_metric(lots) { 2 } else { 4 })
}

// Sizes are written closely here, so that a phone has room for two side by side.
fn compact(lines: [Text]) -> Text { lines.join("\n").replace("\u{a0}×\u{a0}", "×") }

fn weight_sum(lot: Lot) -> Text {
  stated = shown(lot.stated_weight(), [lot])
  if lot.count == 1 or lot.is_weight_total { stated } else { "{lot.count} × {stated}" }
}

fn volume_sum(lot: Lot) -> Text {
  Dimensions { length, width, height } = lot.dimensions()
  size = "{length}×{width}×{height}\u{a0}cm"
  if lot.count == 1 { size } else { "{lot.count} × {size}" }
}

fn product(card: Card, rating: Rating) -> Text {
  "{kg(rating.weight)} × {dollars(card.rate(rating.band))}"
}

fn break_method(card: Card, priced: Pricing) -> Text {
  if priced.billed != priced.own {
    return "{product(card, priced.billed)} is cheaper, so claim it"
  }

  next = priced.own.band.next() else return "There's no heavier band"
  claimed = pricing.claim_band(card, next)
  "{product(card, claimed)} is {dollars(claimed.amount)}, no cheaper"
}

// What leaving this step out would have done.
pub fn if_skipped(step: Step, job: Job, answer: Answer?) -> Text {
  right = quote(job.card, job.lots)
  skipped = rework(job.card, job.lots, [step.skipped()])
  excess = skipped.pricing.total - right.pricing.total
  if excess > 0 { return "{dollars(excess)} over" }
  if excess < 0 { return "{dollars(-excess)} short" }

  // A right answer is judged as it is for credit, since its weight may be a break that was claimed.
  is_same = if answer is some(given) and given.matches(right) {
    given.matches(skipped)
  } else {
    skipped.weighing.chargeable == right.weighing.chargeable
  }

  if is_same { "No change" } else { "Wrong weight" }
}

// Her own figure at this step, as far as her answer could be traced.
pub fn traced_figure(step: Step, lots: [Lot], finding: Finding) -> Text? {
  likeliest = try finding.reworkings().first()
  if finding is :weight_traced(_) and not step.is_weighing() { return none }
  figure(step, lots, likeliest.slips, likeliest.quote)
}
