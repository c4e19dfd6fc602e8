import ./rework { rework }
import ./samples { bulky, dense, near_break, sample_card, small }
import ./shipment { Lot }

fn opening(slip: Slip, lots: [Lot]) -> Text {
  right = pricing.quote(sample_card, lots)
  explain(slip, sample_card, right, rework(sample_card, lots, [slip])).cut_text(". ").0
}

test "advice quotes the shipment's own figures" {
  expect opening(:no_bulk, bulky())
    == "The scale says 54.6 kg, but the space that it takes counts as 61.25 kg"
  expect opening(:no_scale, dense())
    == "The space that it takes counts as 48.0 kg, but the scale says 57.2 kg"
  expect opening(:other_divisor, bulky()) == "You divided by 5,000, and this card says 6,000."
  expect opening(:no_break, near_break()) == "88.5 kg costs $475.25, but 100.0 kg costs $445.00"
  expect opening(:dearer_break, bulky()) == "100.0 kg costs $445.00, but 61.5 kg costs $330.26"
  expect opening(:unpaid_break, bulky()) == "To get the +100 rate, you have to pay for all 100 kg."
  expect opening(:no_minimum, small())
    == "The freight comes to $55.34, which is below the card's minimum of $75.00."
}
