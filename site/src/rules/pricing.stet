// The right quote for a shipment, with each figure on the way to it.
import ./card { Band, Card, Divisor, Increment, band_of }
import ./shipment { Lot }
import ./units { Cents, Weight, divide_to_nearest, kilogram }

pub data Weighing {
  actual: Weight,
  volume: Int,
  volumetric: Weight,
  greater: Weight,
  chargeable: Weight,
}

// A weight at one band's rate.
pub data Rating { band: Band, weight: Weight, amount: Cents }

// `own` is the shipment in its own band, and `billed` is that or a heavier break. `freight` is what
// that comes to once the minimum has been applied.
pub data Pricing { own: Rating, billed: Rating, freight: Cents, fuel: Cents, total: Cents }

pub data Quote { weighing: Weighing, pricing: Pricing }

// What the printed card asks for a consignment that's billed at this weight. The claims below judge
// the code by this, so it shares no helper with it.
pub spec fn card_price(card: Card, weight: Int) -> Int {
  breaks_reached = [45, 100, 300, 500].count(break_kg => weight >= break_kg * 30_000)
  freight = max((weight * card.rates[breaks_reached] + 15_000) / 30_000, card.minimum)
  freight + (freight * card.fuel_percent + 50) / 100
}

// Whether a weight is enough to pay for both the scale weight and the bulk.
spec fn covers(card: Card, lots: [Lot], weight: Int) -> Bool {
  weight >= lots.sum(lot => lot.weight())
    and weight * card.divisor.cm3_per_kg >= lots.sum(lot => lot.volume()) * 30_000
}

pub fn quote(card: Card, lots: [Lot]) -> Quote {
  spec chargeable = result.weighing.chargeable
  spec billed = result.pricing.billed.weight

  // The chargeable weight is the first of the card's increments that covers the shipment.
  claim chargeable % card.increment.weight == 0 and covers(card, lots, chargeable)
  claim not covers(card, lots, chargeable - card.increment.weight)

  // The card permits the price, and no weight that could be billed is cheaper.
  claim billed >= chargeable and result.pricing.total == card_price(card, billed)
  claim every weight: Weight {
    if weight >= chargeable { result.pricing.total <= card_price(card, weight) }
  }

  weighing = weigh(card, lots)
  Quote { weighing, pricing: price(card, weighing.chargeable) }
}

pub fn weigh(card: Card, lots: [Lot]) -> Weighing {
  actual = lots.sum(lot => lot.weight())
  volume = lots.sum(lot => lot.volume())
  volumetric = volumetric_weight(volume, card.divisor)
  greater = max(actual, volumetric)
  Weighing { actual, volume, volumetric, greater, chargeable: round_up(greater, card.increment) }
}

pub fn price(card: Card, chargeable: Weight) -> Pricing {
  claim result.billed.weight >= chargeable
  claim result.total == card_price(card, result.billed.weight)
  claim every weight: Weight {
    if weight >= chargeable { result.total <= card_price(card, weight) }
  }

  // The carrier never gets less than its minimum, and the customer is never billed for extra weight
  // unless that lowers the freight.
  claim result.total >= card.minimum
  claim result.billed.weight == chargeable or result.billed.amount < result.own.amount

  price_from(card, rate(card, band_of(chargeable), chargeable))
}

// Works the steps that come after the band.
pub fn price_from(card: Card, own: Rating) -> Pricing {
  billed = cheapest(card, own)
  freight = max(billed.amount, card.minimum)
  fuel = fuel_on(card, freight)
  Pricing { own, billed, freight, fuel, total: freight + fuel }
}

pub fn volumetric_weight(volume: Int, divisor: Divisor) -> Weight {
  volume * (kilogram / divisor.cm3_per_kg)
}

pub fn round_up(weight: Weight, increment: Increment) -> Weight {
  weight.ceil_div(increment.weight) * increment.weight
}

pub fn rate(card: Card, band: Band, weight: Weight) -> Rating {
  Rating { band, weight, amount: divide_to_nearest(weight * card.rate(band), kilogram) }
}

// Claiming a band means paying for all the weight at which it starts.
pub fn claim_band(card: Card, band: Band) -> Rating { rate(card, band, band.start()) }

// Every heavier break is tried, since on a steep card the cheapest may not be the next. In a tie,
// the lighter weight stays.
pub fn cheapest(card: Card, own: Rating) -> Rating {
  var best = own
  for band in Band.all {
    claimed = claim_band(card, band)
    if claimed.weight > own.weight and claimed.amount < best.amount { best = claimed }
  }

  best
}

pub fn fuel_on(card: Card, freight: Cents) -> Cents {
  divide_to_nearest(freight * card.fuel_percent, 100)
}
