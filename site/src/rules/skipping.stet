// Credit depends on what skipping a step gives. These say that again without meanings.stet, in
// terms of the right quote, so that a mistake in one can't hide in the other.
import ./card { Card }
import ./meanings
import ./pricing { card_price, price, quote, round_up }
import ./rework { rework, totals_by_the_card }
import ./shipment { Lot, is_metric }
import ./steps { Slip, Step }

// Skipping the conversion quotes the same numbers as if they were centimeters and kilograms.
pub proof fn skipping_units(card: Card, lots: [Lot], relabeled: [Lot]) {
  require relabeled == lots.map(lot => Lot {
    ..lot,
    side_unit: :centimeters,
    stated: if lot.stated is :pounds(pounds) { :grams(1000 * pounds) } else { lot.stated },
  })

  claim rework(card, lots, [Step.units.skipped()]) == quote(card, relabeled)

  spec skipped = rework(card, lots, [:no_conversion])
  totals_by_the_card(relabeled, [])
  prove lots.sum(lot => meanings.scale_weight(lot, [:no_conversion]))
    == relabeled.sum(lot => meanings.scale_weight(lot, []))
  prove lots.sum(lot => meanings.volume(lot, [:no_conversion]))
    == relabeled.sum(lot => meanings.volume(lot, []))
  prove skipped.weighing == pricing.weigh(card, relabeled)
  prove skipped.pricing == price(card, skipped.weighing.chargeable)
}

// With nothing to convert, slips in converting change no figure, alone or beside others.
pub proof fn nothing_to_convert(card: Card, lots: [Lot], these: [Slip], those: [Slip]) {
  require is_metric(lots)
  require every slip: Slip { slip.step == :units or these.has(slip) == those.has(slip) }

  claim rework(card, lots, these) == rework(card, lots, those)

  spec (one, two) = (rework(card, lots, these), rework(card, lots, those))
  sum_same(lots, lot => meanings.scale_weight(lot, these), lot => meanings.scale_weight(lot, those))
  sum_same(lots, lot => meanings.volume(lot, these), lot => meanings.volume(lot, those))
  prove one.weighing.actual == two.weighing.actual
  prove one.weighing.volumetric == two.weighing.volumetric
  prove every lot in lots {
    meanings.share(card, lot, these, one.weighing) == meanings.share(card, lot, those, two.weighing)
  }

  prove one.weighing.greater == two.weighing.greater
  prove one.weighing == two.weighing
  prove one.pricing.own == two.pricing.own
  prove one.pricing.billed == two.pricing.billed
}

// Skipping the count quotes one piece of each lot.
pub proof fn skipping_pieces(card: Card, lots: [Lot], singles: [Lot]) {
  require singles == lots.map(lot => Lot { ..lot, count: 1 })

  claim rework(card, lots, [Step.pieces.skipped()]) == quote(card, singles)

  spec skipped = rework(card, lots, [:no_count])
  totals_by_the_card(singles, [])
  prove lots.sum(lot => meanings.scale_weight(lot, [:no_count]))
    == singles.sum(lot => meanings.scale_weight(lot, []))
  prove lots.sum(lot => meanings.volume(lot, [:no_count]))
    == singles.sum(lot => meanings.volume(lot, []))
  prove skipped.weighing.actual == singles.sum(lot => lot.weight())
  prove skipped.weighing.volume == singles.sum(lot => lot.volume())
  prove skipped.weighing == pricing.weigh(card, singles)
  prove skipped.pricing == price(card, skipped.weighing.chargeable)
}

// Skipping another weighing step gives a fair price for the wrong weight.
pub proof fn skipping_weighing(card: Card, lots: [Lot], step: Step) {
  require step is :bulk | :greater | :rounding

  spec right = quote(card, lots).weighing
  spec skipped = rework(card, lots, [step.skipped()])
  claim skipped.pricing == price(card, skipped.weighing.chargeable)
  claim skipped.weighing.chargeable == match step {
    :bulk => round_up(right.actual, card.increment)
    :greater => round_up(right.volumetric, card.increment)
    else => right.greater
  }

  totals_by_the_card(lots, [step.skipped()])
  prove skipped.weighing.actual == right.actual
  prove step == :bulk or skipped.weighing.volumetric == right.volumetric
  prove skipped.weighing.chargeable
    == meanings.rounded(card, skipped.weighing.greater, [step.skipped()])
  prove step == :rounding
    or skipped.weighing.chargeable == round_up(skipped.weighing.greater, card.increment)
}

// Skipping the band charges the right weight at the N rate, unless a heavier break is cheaper.
pub proof fn skipping_band(card: Card, lots: [Lot]) {
  spec skipped = rework(card, lots, [Step.band.skipped()])
  claim skipped.weighing == quote(card, lots).weighing
  claim skipped.pricing.own == pricing.rate(card, :normal, skipped.weighing.chargeable)
  claim skipped.pricing.billed == pricing.cheapest(card, skipped.pricing.own)

  totals_by_the_card(lots, [:no_band])
}

// Skipping the breaks gives the card's price for the shipment's own weight.
pub proof fn skipping_breaks(card: Card, lots: [Lot]) {
  spec skipped = rework(card, lots, [Step.breaks.skipped()])
  claim skipped.weighing == quote(card, lots).weighing
  claim skipped.pricing.total == card_price(card, skipped.weighing.chargeable)

  totals_by_the_card(lots, [:no_break])
}

// Skipping the minimum gives the right quote for a card that hasn't one.
pub proof fn skipping_minimum(card: Card, lots: [Lot]) {
  claim rework(card, lots, [Step.minimum.skipped()]) == quote(Card { ..card, minimum: 0 }, lots)

  totals_by_the_card(lots, [:no_minimum])
}

// Skipping the fuel stops at the right quote's freight.
pub proof fn skipping_fuel(card: Card, lots: [Lot]) {
  spec right = quote(card, lots)
  spec skipped = rework(card, lots, [Step.fuel.skipped()])
  claim skipped.weighing == right.weighing and skipped.pricing.billed == right.pricing.billed
  claim skipped.pricing.total == right.pricing.freight

  totals_by_the_card(lots, [:no_fuel])
}
