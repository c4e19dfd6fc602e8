// Credit depends on what skipping a step gives. These say that again without meanings.stet, in
// terms of the right quote, so that a mistake in one can't hide in the other.
import ./card { Card }
import ./pricing { card_price, price, quote, round_up }
import ./rework { rework }
import ./shipment { Lot, is_metric }
import ./steps { Slip, Step }

// Skipping the conversion quotes the same numbers as if they were centimeters and kilograms.
pub proof fn skipping_units(card: Card, lots: [Lot], relabeled: [Lot]) {
  require relabeled == lots.map(lot => Lot {
    ..lot,
    side_unit: :centimeters,
    stated: if lot.stated is :pounds(pounds) { :grams(1000 * pounds) } else { lot.stated },
  })

  claim rework(card, lots, [Step.units.skipped()]) == quote(card, relabeled)
}

// With nothing to convert, a slip in converting changes no figure, alone or beside another.
pub proof fn nothing_to_convert(card: Card, lots: [Lot], idle: Slip, other: Slip) {
  require is_metric(lots) and idle.step == :units

  claim rework(card, lots, [idle]) == quote(card, lots)
  claim rework(card, lots, [idle, other]) == rework(card, lots, [other])
  claim rework(card, lots, [other, idle]) == rework(card, lots, [other])
}

// Skipping the count quotes one piece of each lot.
pub proof fn skipping_pieces(card: Card, lots: [Lot], singles: [Lot]) {
  require singles == lots.map(lot => Lot { ..lot, count: 1 })

  claim rework(card, lots, [Step.pieces.skipped()]) == quote(card, singles)

  spec skipped = rework(card, lots, [:no_count])
  prove skipped.weighing.actual == singles.sum(lot => lot.weight())
  prove skipped.weighing.volume == singles.sum(lot => lot.volume())
  prove skipped.weighing == pricing.weigh(card, singles)
  prove skipped.pricing == price(card, skipped.weighing.chargeable)
}

// Skipping another weighing step gives a fair price for the wrong weight.
pub proof fn skipping_weighing(card: Card, lots: [Lot], step: Step) {
  require step is :bulk | :greater | :rounding

  spec right = quote(card, lots).weighing
  spec skipped = rework(card, lots, [step.skipped()])
  claim skipped.pricing == price(card, skipped.weighing.chargeable)
  claim skipped.weighing.chargeable == match step {
    :bulk => round_up(right.actual, card.increment)
    :greater => round_up(right.volumetric, card.increment)
    else => right.greater
  }
}

// Skipping the band charges the right weight at the N rate, unless a heavier break is cheaper.
pub proof fn skipping_band(card: Card, lots: [Lot]) {
  spec skipped = rework(card, lots, [Step.band.skipped()])
  claim skipped.weighing == quote(card, lots).weighing
  claim skipped.pricing.own == pricing.rate(card, :normal, skipped.weighing.chargeable)
  claim skipped.pricing.billed == pricing.cheapest(card, skipped.pricing.own)
}

// Skipping the breaks gives the card's price for the shipment's own weight.
pub proof fn skipping_breaks(card: Card, lots: [Lot]) {
  spec skipped = rework(card, lots, [Step.breaks.skipped()])
  claim skipped.weighing == quote(card, lots).weighing
  claim skipped.pricing.total == card_price(card, skipped.weighing.chargeable)
}

// Skipping the minimum gives the right quote for a card that hasn't one.
pub proof fn skipping_minimum(card: Card, lots: [Lot]) {
  claim rework(card, lots, [Step.minimum.skipped()]) == quote(Card { ..card, minimum: 0 }, lots)
}

// Skipping the fuel stops at the right quote's freight.
pub proof fn skipping_fuel(card: Card, lots: [Lot]) {
  spec right = quote(card, lots)
  spec skipped = rework(card, lots, [Step.fuel.skipped()])
  claim skipped.weighing == right.weighing and skipped.pricing.billed == right.pricing.billed
  claim skipped.pricing.total == right.pricing.freight
}
