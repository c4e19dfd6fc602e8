// Answers that count as one slip, though reworking the quote with that slip may not give them. The
// claims about blame use these, so they're said from the card and the right quote alone.
import ./card { Card }
import ./marking { Answer }
import ./pricing { Quote }

// She charges the whole weight at the N rate, or at the rate for the scale weight.
pub spec fn is_charged_in_wrong_band(card: Card, right: Quote, answer: Answer) -> Bool {
  is_charged_in(card, right, 0, answer) or is_charged_in(card, right, scale_band(right), answer)
}

// The right quote claims no break, and she charges its weight in this band. N is band 0.
pub spec fn is_charged_in(card: Card, right: Quote, band: Int, answer: Answer) -> Bool {
  require 0 <= band <= 4

  right.pricing.billed == right.pricing.own
    and answer.weight == right.weighing.chargeable
    and answer.price == total_for(card, (answer.weight * card.rates[band] + 15_000) / 30_000)
}

pub spec fn scale_band(right: Quote) -> Int { band_at(right.weighing.actual, 30_000) }

// She gives the unrounded weight, with the right price or the card's price for that weight.
pub spec fn is_left_unrounded(card: Card, right: Quote, answer: Answer) -> Bool {
  is_written(right.weighing.greater, answer)
    and (answer.price == right.pricing.total or is_priced(card, right.weighing.greater, answer))
}

// What she writes may be off by under 100 g, unless either weight is on a half kilogram.
pub spec fn is_written(weight: Int, answer: Answer) -> Bool {
  answer.weight == weight
    or ((answer.weight - weight).abs() < 3000
      and answer.weight % 15_000 != 0
      and weight % 15_000 != 0)
}

// She priced this weight in full, or as she wrote it, or to some other number of places.
pub spec fn is_priced(card: Card, weight: Int, answer: Answer) -> Bool {
  answer.price == price_of(card, weight, 30_000)
    or answer.price == price_of(card, answer.weight, 30_000)
    or (weight % 15_000 != 0 and is_price_to_places(card, weight, answer.price))
}

// Whether it's the card's price for this weight, cut or rounded to between one and six places.
pub spec fn is_price_to_places(card: Card, weight: Int, total: Int) -> Bool {
  opaque

  any place in [100_000, 10_000, 1000, 100, 10, 1] { is_price_to(card, weight, place, total) }
}

// `place` is what the last digit that she keeps is worth, in milligrams.
spec fn is_price_to(card: Card, weight: Int, place: Int, total: Int) -> Bool {
  require place > 0

  (exact, unit) = (weight * 1_000_000, 30_000 * place)
  total == price_of(card, exact / unit * place, 1_000_000)
    or total == price_of(card, (exact + unit / 2) / unit * place, 1_000_000)
}

// The cheapest of a weight in its own band, and each heavier break. It's in `parts` of a kilogram.
pub spec fn price_of(card: Card, weight: Int, parts: Int) -> Int {
  require parts > 0

  band = band_at(weight, parts)
  own = (weight * card.rates[band] + parts / 2) / parts
  claims = [45 * card.rates[1], 100 * card.rates[2], 300 * card.rates[3], 500 * card.rates[4]]
  total_for(card, min(own, claims[band..].min() else own))
}

spec fn band_at(weight: Int, parts: Int) -> Int {
  [45, 100, 300, 500].count(break_kg => weight >= break_kg * parts)
}

pub spec fn total_for(card: Card, amount: Int) -> Int {
  freight = max(amount, card.minimum)
  freight + (freight * card.fuel_percent + 50) / 100
}
