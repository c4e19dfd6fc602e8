// Answers that count as one slip, though reworking the quote with that slip may not give them. The
// claims about blame use these, so nothing here may call the reworking or the diagnosis.
import ./card { Card }
import ./marking { Answer }
import ./pricing { quote }
import ./shipment { Lot }

// The right quote claims no break, and she charges its whole weight at the N rate, or at the rate
// for the scale weight.
pub spec fn is_charged_in_wrong_band(card: Card, lots: [Lot], answer: Answer) -> Bool {
  right = quote(card, lots)
  scale_band = [45, 100, 300, 500].count(break_kg => right.weighing.actual >= break_kg * 30_000)
  answer.weight == right.weighing.chargeable
    and answer.weight == right.pricing.billed.weight
    and any band in [0, scale_band] {
      answer.price == total_for(card, (answer.weight * card.rates[band] + 15_000) / 30_000)
    }
}

spec fn total_for(card: Card, amount: Int) -> Int {
  freight = max(amount, card.minimum)
  freight + (freight * card.fuel_percent + 50) / 100
}
