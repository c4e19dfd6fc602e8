import ./rework { rework }
import ./samples { bulky, dense, near_break, sample_card, small }
import ./shipment { Lot }

fn advice(slip: Slip, lots: [Lot]) -> Text {
  right = pricing.quote(sample_card, lots)
  explain(slip, sample_card, right, rework(sample_card, lots, [slip]))
}

fn opening(slip: Slip, lots: [Lot]) -> Text { advice(slip, lots).cut_text(". ").0 }

test "advice quotes the shipment's own figures" {
  expect opening(:no_bulk, bulky())
    == "The scale says 54.6 kg, but the space that it takes counts as 61.25 kg"
  expect opening(:no_scale, dense())
    == "The space that it takes counts as 48.0 kg, but the scale says 57.2 kg"
  expect opening(:other_divisor, bulky()) == "You divided by 5,000, and this card says 6,000."
  expect opening(:no_break, near_break()) == "88.5 kg costs $475.25, but 100.0 kg costs $445.00"
  expect opening(:dearer_break, bulky()) == "100.0 kg costs $445.00, but 61.5 kg costs $330.26"
  expect opening(:unpaid_break, bulky()) == "To get the +100 rate, you have to pay for all 100 kg."
  expect opening(:no_minimum, small())
    == "The freight comes to $55.34, which is below the card's minimum of $75.00."
}

test "advice on rounding and bands names the weight that was charged" {
  expect opening(:no_rounding, bulky()).starts_with("61.25 kg has to go up to the next 0.5 kg")
  expect opening(:rounded_down, bulky()).starts_with("61.25 kg goes up")
  expect advice(:no_band, bulky()).ends_with("61.5 kg is in the +45 band.")
}

test "advice on the minimum and the fuel gives the card's figures" {
  expect advice(:flat_minimum, bulky())
    == "The minimum of $75.00 is only a floor, and this freight comes to $330.26."
  expect advice(:fuel_under_minimum, small()).starts_with("Raise the freight to $75.00 first")
  expect advice(:no_fuel, small()).starts_with("This card adds 17%")
}
