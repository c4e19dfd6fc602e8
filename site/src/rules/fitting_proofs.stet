// Shows that the habits in diagnosis_specs.stet are among the answers that are fitted.
part of fitting

// A slip in the band changes only the rate, and leaving the break alone then bills that rating.
proof fn charged_as_rated(card: Card, lots: [Lot], slips: [Slip], answer: Answer) {
  require slips is [:no_band | :band_by_scale] | [:no_band | :band_by_scale, :no_break]

  spec (right, worked) = (quote(card, lots), rework(card, lots, slips))
  spec (own, billed) = (worked.pricing.own, worked.pricing.billed)
  spec band = if slips.has(:no_band) { 0 } else { diagnosis_specs.scale_band(right) }
  spec amount = (right.weighing.chargeable * card.rates[band] + 15_000) / 30_000
  claim if is_habit(card, right, slips[0], answer) and not answer.matches(worked) {
    slips.size == 1
      and right.pricing.billed == right.pricing.own
      and billed != own
      and own.band != band_of(own.weight)
      and (own.band != :normal or slips.has(:no_band))
  }

  totals_by_the_card(lots, slips)
  prove worked.weighing.actual == right.weighing.actual
  prove worked.weighing.volumetric == right.weighing.volumetric
  prove worked.weighing == right.weighing
  prove Int(own.band) == band
  prove own.amount == amount
  prove if billed == own { worked.pricing.freight == max(amount, card.minimum) }
  prove if own.band == band_of(own.weight) { own == right.pricing.own }
  prove if billed == own {
    worked.pricing.total == diagnosis_specs.total_for(card, amount)
  }

  prove if slips.size == 2 { billed == own }
  prove if own == right.pricing.own == right.pricing.billed { billed == own }
}

// Reworking with the weight unrounded gives the greater weight, at the card's price.
proof fn left_unrounded(card: Card, lots: [Lot], slips: [Slip]) {
  require slips == [:no_rounding]

  spec (right, worked) = (quote(card, lots), rework(card, lots, slips))
  claim worked.weighing.chargeable == right.weighing.greater
  claim worked.pricing.total == price_of(card, right.weighing.greater, 30_000)

  totals_by_the_card(lots, slips)
  prove worked.weighing.actual == right.weighing.actual
  prove worked.weighing.volumetric == right.weighing.volumetric
  prove worked.weighing.chargeable == right.weighing.greater
  priced_by_the_card(card, worked.weighing, slips, worked.pricing)
}

// Leaving the weight unrounded changes nothing in how it's priced.
proof fn priced_by_the_card(card: Card, weighing: Weighing, slips: [Slip], priced: Pricing) {
  require slips == [:no_rounding] and is_priced_with(card, weighing, slips, priced)
  claim priced.total == price_of(card, weighing.chargeable, 30_000)
}

// A wrong answer that has the unrounded weight is on none of the card's increments.
pub proof fn off_the_increments(card: Card, lots: [Lot], answer: Answer) {
  spec right = quote(card, lots)

  require is_left_unrounded(card, right, answer) and not answer.matches(right)

  claim answer.weight % card.increment.weight != 0 and not answer.has_weight_of(right)

  prove right.pricing.total == price_of(card, right.weighing.chargeable, 30_000)
}

// Every other slip's weight is on one, or at least on a half kilogram.
proof fn is_rounded(card: Card, lots: [Lot], slips: [Slip]) {
  require not slips.has(:no_rounding)

  spec reworked = rework(card, lots, slips)
  spec unit = if slips.has(:other_increment) { 15_000 } else { card.increment.weight }
  claim reworked.weighing.chargeable % unit == 0 and reworked.pricing.billed.weight % unit == 0

  spec totals = reworked.weighing
  sum_scaled(
    lots,
    unit,
    lot => meanings.rounded(card, meanings.share(card, lot, slips, totals), slips) / unit,
    lot => meanings.rounded(card, meanings.share(card, lot, slips, totals), slips),
  )
}
