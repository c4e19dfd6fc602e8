// Says what a slip was, with the figures of the quote in which it was made.
import ./card { Card, band_of }
import ./conversion_wording { Conversion, all_conversions, size_conversions, weight_conversions }
import ./pricing { Quote, Rating, volumetric_weight }
import ./rework { divisor_used }
import ./shipment { Lot }
import ./steps { Slip }
import ./units { dollars, kg }

// The figures are hers, since another slip may have changed them before this one was made.
pub fn explain(slip: Slip, card: Card, lots: [Lot], hers: Quote) -> Text {
  (weighed, own, billed) = (hers.weighing, hers.pricing.own, hers.pricing.billed)
  (increment, minimum) = (card.increment.label, dollars(card.minimum))
  bulk = volumetric_weight(weighed.volume, card.divisor)
  link = if bulk > weighed.actual { "but" } else { "and" }

  match slip {
    :no_conversion => "The card is in centimeters and kilograms, so convert first: "
      + "{listed(all_conversions(lots, [slip]))}."
    :inches_as_cm => "An inch is 2.54\u{a0}cm, so {listed(size_conversions(lots, [slip]))}."
    :pounds_as_kg => "A pound is 0.4536\u{a0}kg, so {listed(weight_conversions(lots, [slip]))}."
    :unrounded_sides => "Round each converted side to the nearest centimeter before you multiply: "
      + "{corrected(size_conversions(lots, [slip]))}."
    :sides_rounded_up => "A converted side goes to the nearest centimeter, even when that's down: "
      + "{corrected(size_conversions(lots, [slip]))}."
    :pounds_divided => "This card says that a pound is 0.4536\u{a0}kg, so "
      + "{corrected(weight_conversions(lots, [slip]))}."
    :no_count => "Every piece flies, so multiply by the number of pieces before anything else."
    :one_volume => "The dimensions are of one piece. Multiply its volume by the number of pieces."
    :one_weight =>
      "The customer gave the weight of each piece. Multiply it by the number of pieces."
    :total_multiplied => "The customer gave a weight for the whole lot, so it isn't multiplied."
    :no_bulk => "The scale says {kg(weighed.actual)}, {link} the space that it takes counts as "
      + "{kg(bulk)}. Work out both, and charge the greater."
    :other_divisor => "You divided by {divisor_used(card, [slip]).cm3_per_kg.with_commas()}, and "
      + "this card says {card.divisor.cm3_per_kg.with_commas()}."
    :no_scale => "The space that it takes counts as {kg(weighed.volumetric)}, but the scale "
      + "says {kg(weighed.actual)}. Work out both, and charge the greater."
    :compared_by_lot => "Add up all the weight and all the volume, and compare just those totals."
    :no_rounding => "{kg(weighed.greater)} has to go up to the next {increment} before it's priced."
    :rounded_down => "You took {kg(weighed.greater)} down to {kg(weighed.chargeable)}. Weight goes "
      + "up, even when the {increment} below is nearer."
    :other_increment => "This card rounds up to the next {increment}."
    :rounded_by_lot => "Round once, on the total. Rounding each line adds weight that isn't there."
    :no_band => "The N rate is for shipments under 45\u{a0}kg. {in_band(own)}"
    :band_by_scale => "The chargeable weight picks the band, and not the scale. {in_band(own)}"
    :freight_chopped => "Freight goes to the nearest cent, and half a cent rounds up."
    :no_break => "{costs(own)}, but {costs(pricing.cheapest(card, own))}. The card lets you pay "
      + "for the heavier weight."
    :dearer_break => "{costs(billed)}, but {costs(own)}. Claim a break only when it's cheaper."
    :unpaid_break => "To get the {billed.band.label} rate, you have to pay for all "
      + "{billed.band.from_kg}\u{a0}kg."
    :no_minimum => "The freight comes to {dollars(billed.amount)}, which is below the card's "
      + "minimum of {minimum}."
    :flat_minimum => "The minimum of {minimum} is only a floor, and this freight comes to "
      + "{dollars(billed.amount)}."
    :no_fuel => "This card adds {card.fuel_percent}% for fuel on top of the freight."
    :fuel_under_minimum => "Raise the freight to {minimum} first, and then add the fuel on that."
    :fuel_chopped => "Fuel goes to the nearest cent, and half a cent rounds up."
    :rounded_at_end => "Round the freight to the cent first, and work out the fuel on that."
  }
}

fn listed(conversions: [Conversion]) -> Text { conversions.map(it => it.text()).join(", and ") }

fn corrected(conversions: [Conversion]) -> Text {
  wrong = conversions.filter(it => it.hers != it.right)
  wrong.map(it => "{it.text()}, not {it.hers}").join(", and ")
}

fn costs(rating: Rating) -> Text { "{kg(rating.weight)} costs {dollars(rating.amount)}" }

fn in_band(rating: Rating) -> Text {
  "{kg(rating.weight)} is in the {band_of(rating.weight).label} band."
}
