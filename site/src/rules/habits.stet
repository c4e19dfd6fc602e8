// Answers that count as one slip, though reworking the quote with that slip may not give them. The
// claims about blame use these, so nothing here may call the reworking or the diagnosis.
import ./card { Card }
import ./marking { Answer }
import ./pricing { price, quote }
import ./shipment { Lot }

// The right quote claims no break, and she charges its whole weight at the N rate, or at the rate
// for the scale weight.
pub spec fn is_charged_in_wrong_band(card: Card, lots: [Lot], answer: Answer) -> Bool {
  right = quote(card, lots)
  scale_band = [45, 100, 300, 500].count(break_kg => right.weighing.actual >= break_kg * 30_000)
  answer.weight == right.weighing.chargeable
    and answer.weight == right.pricing.billed.weight
    and any band in [0, scale_band] {
      answer.price == total_for(card, (answer.weight * card.rates[band] + 15_000) / 30_000)
    }
}

// She gives the unrounded weight, with the right price or the card's price for that weight. Unless
// either is on a half kilogram, what she writes may be off by under 100 g, and she may have priced
// that, or the weight to some other number of places.
pub spec fn is_left_unrounded(card: Card, lots: [Lot], answer: Answer) -> Bool {
  right = quote(card, lots)
  exact = right.weighing.greater
  is_plain_price = answer.price == right.pricing.total or answer.price == price(card, exact).total
  if exact % 15_000 == 0 { return answer.weight == exact and is_plain_price }

  (answer.weight - exact).abs() < 3000
    and answer.weight % 15_000 != 0
    and (is_plain_price
      or answer.price == price(card, answer.weight).total
      or is_price_to_places(card, exact, answer.price))
}

// Whether it's the card's price for this weight, cut or rounded to between one and six places.
pub spec fn is_price_to_places(card: Card, weight: Int, total: Int) -> Bool {
  any place in [100_000, 10_000, 1000, 100, 10, 1] {
    total == price_of_milligrams(card, 100 * weight / (3 * place) * place)
      or total == price_of_milligrams(card, (200 * weight + 3 * place) / (6 * place) * place)
  }
}

// The cheapest of the weight in its own band, and each heavier break.
pub spec fn price_of_milligrams(card: Card, milligrams: Int) -> Int {
  band = [45, 100, 300, 500].count(break_kg => milligrams >= break_kg * 1_000_000)
  own = (milligrams * card.rates[band] + 500_000) / 1_000_000
  claims = [45 * card.rates[1], 100 * card.rates[2], 300 * card.rates[3], 500 * card.rates[4]]
  total_for(card, min(own, claims[band..].min() else own))
}

spec fn total_for(card: Card, amount: Int) -> Int {
  freight = max(amount, card.minimum)
  freight + (freight * card.fuel_percent + 50) / 100
}
