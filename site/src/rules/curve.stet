// How a card's price changes with the weight, and which of its rules sets the price where.
import ./card { Band, Card, band_of }
import ./pricing { Pricing, Quote, price }
import ./units { Cents, Weight, kilogram }

pub type Rule = minimum | rated(Band) | claimed(Band)

pub fn rule_of(priced: Pricing) -> Rule {
  if priced.freight > priced.billed.amount { return :minimum }
  if priced.billed == priced.own { :rated(priced.own.band) } else { :claimed(priced.billed.band) }
}

pub fn Rule.label(self) -> Text {
  match self {
    :minimum => "Minimum"
    :rated(band) => "{band.label} rate"
    :claimed(band) => "As {band.from_kg}\u{a0}kg"
  }
}

// `plain` is the price with no break claimed and no minimum.
pub data Point { weight: Weight, total: Cents, plain: Cents, rule: Rule }

// The first and last chargeable weights in a run that one rule prices.
pub data Stretch { rule: Rule, first: Weight, last: Weight }

pub fn point_at(card: Card, weight: Weight) -> Point {
  claim result.weight == weight and result.total == price(card, weight).total

  priced = price(card, weight)
  plain = priced.own.amount + pricing.fuel_on(card, priced.own.amount)
  Point { weight, total: priced.total, plain, rule: rule_of(priced) }
}

// A point for each chargeable weight, from below the shipment's lesser weight to beyond any break
// that it's near. A small shipment's start at 1 kg, so that the minimum is in view.
pub fn points_around(card: Card, right: Quote) -> List<Point> {
  lesser = min(right.weighing.actual, right.weighing.volumetric)
  is_small = band_of(right.weighing.chargeable) == :normal
  first_kg = if is_small { 1 } else { max(1, lesser * 7 / 10 / kilogram) }
  last_kg = right.weighing.chargeable * 3 / 2 / kilogram + 6

  var points = List<Point>()
  var weight = first_kg * kilogram
  while weight <= last_kg * kilogram {
    points.push(point_at(card, weight))
    weight += card.increment.weight
  }

  points
}

pub fn stretches(points: [Point]) -> List<Stretch> {
  var found = List<Stretch>()
  for point in points {
    if found.last()?.rule == point.rule {
      found[found.size - 1].last = point.weight
    } else {
      found.push(Stretch { rule: point.rule, first: point.weight, last: point.weight })
    }
  }

  found
}
