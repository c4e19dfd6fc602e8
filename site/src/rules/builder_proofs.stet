// Shows that a card is ruled out only for a slip that can't show on it.
part of builder

// She isn't moved off her card by that shortcut when a shipment on it would have done.
pub proof fn is_rightly_ruled_out(card: Card, lots: Shipment, slip: Slip) {
  require rules_out(card, slip)
  claim not changes_price(card, lots, slip)

  spec (right, slipped) = (quote(card, lots), rework(card, lots, [slip]))
  totals_by_the_card(lots, [slip])
  prove slipped.weighing.actual == right.weighing.actual
  prove slipped.weighing.volumetric == right.weighing.volumetric
  prove slipped.weighing.chargeable == right.weighing.chargeable

  if slip is :freight_chopped or card.fuel_percent > 0 {
    spec (own, billed) = (right.pricing.own, right.pricing.billed)
    whole_cents(own.weight, card.increment, card.rate(own.band), own.amount)
    whole_cents(billed.weight, card.increment, card.rate(billed.band), billed.amount)
    prove slipped.pricing.own == own
    prove slipped.pricing.billed == billed
    prove slipped.pricing.freight == right.pricing.freight
    prove billed.weight * card.rate(billed.band) * (100 + card.fuel_percent)
      == 30_000 * (100 * billed.amount + billed.amount * card.fuel_percent)
    prove slipped.pricing.fuel == right.pricing.fuel
  } else {
    prove slipped.pricing.own == right.pricing.own
    prove slipped.pricing.billed == right.pricing.billed
  }
}

// Whole kilograms, or an even rate, leave nothing to round.
proof fn whole_cents(weight: Weight, increment: Increment, rate: Rate, amount: Int) {
  require weight % increment.weight == 0 and (increment == :whole_kg or rate % 2 == 0)
  require amount == (weight * rate + 15_000) / 30_000
  claim weight * rate == 30_000 * amount

  // Half a kilogram at an even rate is a whole number of cents.
  prove if rate % 2 == 0 { weight * rate == 30_000 * (weight / 15_000 * (rate / 2)) }
}
