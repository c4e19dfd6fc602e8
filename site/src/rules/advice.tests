import ./answers { answer_with }
import ./builder { build }
import ./diagnosis { diagnose }
import ./job { Job }
import ./rework { changes_price, rework }
import ./samples {
  bulky, dense, half_metric, imperial, imperial_lot, in_pounds, lot, mixed, near_break, sample_card,
  small,
}
import ./shipment { Lot }
import ./steps { Step }
import ./units { as_read }

fn advice(slip: Slip, lots: [Lot]) -> Text {
  as_read(explain(slip, sample_card, lots, rework(sample_card, lots, [slip])))
}

fn opening(slip: Slip, lots: [Lot]) -> Text { advice(slip, lots).cut_text(". ").0 }

test "advice quotes the shipment's own figures" {
  expect opening(:no_bulk, bulky())
    == "The scale says 54.6 kg, but the space that it takes counts as 61.25 kg"
  expect opening(:no_scale, dense())
    == "The space that it takes counts as 48.0 kg, but the scale says 57.2 kg"
  expect opening(:other_divisor, bulky()) == "You divided by 5,000, and this card says 6,000."
  expect opening(:no_break, near_break()) == "88.5 kg costs $475.25, but 100.0 kg costs $445.00"
  expect opening(:dearer_break, bulky()) == "100.0 kg costs $445.00, but 61.5 kg costs $330.26"
  expect opening(:unpaid_break, bulky()) == "To get the +100 rate, you have to pay for all 100 kg."
  expect opening(:no_minimum, small())
    == "The freight comes to $55.34, which is below the card's minimum of $75.00."
}

test "advice on rounding and bands names the weight that was charged" {
  expect opening(:no_rounding, bulky()).starts_with("61.25 kg has to go up to the next 0.5 kg")
  expect opening(:rounded_down, bulky()) == "You took 61.25 kg down to 61.0 kg"
  expect advice(:no_band, bulky()).ends_with("61.5 kg is in the +45 band.")
}

test "advice on the minimum and the fuel gives the card's figures" {
  expect advice(:flat_minimum, bulky())
    == "The minimum of $75.00 is only a floor, and this freight comes to $330.26."
  expect advice(:fuel_under_minimum, small()).starts_with("Raise the freight to $75.00 first")
  expect advice(:no_fuel, small()).starts_with("This card adds 17%")
}

test "advice on units gives each line that it applies to, and no other" {
  expect advice(:pounds_as_kg, half_metric() + imperial())
    == "A pound is 0.4536 kg, so 14 lb is 6.3504 kg, and 40 lb is 18.144 kg."
  expect advice(:inches_as_cm, half_metric())
    == "An inch is 2.54 cm, so 25 × 18 × 13 in is 64 × 46 × 33 cm."

  // Each side of the first lot goes up anyway, and 50 in is exactly 127 cm.
  expect advice(:sides_rounded_up, [
    imperial_lot(1, (20, 18, 14), 9), imperial_lot(1, (50, 28, 20), 9),
  ]).ends_with(": 50 × 28 × 20 in is 127 × 71 × 51 cm, not 127 × 72 × 51 cm.")
}

// A new slip has to be given its case here.
fn lots_that_show(slip: Slip) -> List<Lot> {
  match slip {
    :no_conversion | :inches_as_cm | :pounds_as_kg | :unrounded_sides | :sides_rounded_up =>
      imperial()
    :pounds_divided => in_pounds()
    :no_count | :one_volume | :no_bulk | :other_divisor | :no_rounding | :rounded_down => bulky()
    :other_increment | :no_band | :freight_chopped | :dearer_break | :flat_minimum => bulky()
    :total_multiplied | :no_scale | :no_fuel => dense()
    :compared_by_lot | :rounded_by_lot => mixed()
    :no_break | :unpaid_break | :one_weight => near_break()
    :no_minimum | :fuel_under_minimum => small()
    :band_by_scale => [lot(1, (100, 60, 46), 40_000)]
    :fuel_chopped | :rounded_at_end => [lot(1, (10, 10, 10), 56_500)]
  }
}

// Each line was read against the card's terms and meanings.stet. Read a changed one again.
const lessons = """
  Convert the units > Left the units unconverted > The card is in centimeters and kilograms, so convert first: 28 × 20 × 14 in is 71 × 51 × 36 cm, and 40 lb is 18.144 kg.
  Convert the units > Took inches for centimeters > An inch is 2.54 cm, so 28 × 20 × 14 in is 71 × 51 × 36 cm.
  Convert the units > Took pounds for kilograms > A pound is 0.4536 kg, so 40 lb is 18.144 kg.
  Convert the units > Left the converted sides unrounded > Round each converted side to the nearest centimeter before you multiply: 28 × 20 × 14 in is 71 × 51 × 36 cm, not 71.12 × 50.8 × 35.56 cm.
  Convert the units > Rounded the converted sides up > A converted side goes to the nearest centimeter, even when that's down: 28 × 20 × 14 in is 71 × 51 × 36 cm, not 72 × 51 × 36 cm.
  Convert the units > Divided pounds by 2.2 > This card says that a pound is 0.4536 kg, so 1,210 lb is 548.856 kg, not 550.0 kg.
  Total the pieces > Counted one piece > Every piece flies, so multiply by the number of pieces before anything else.
  Total the pieces > Took the volume of one piece > The dimensions are of one piece. Multiply its volume by the number of pieces.
  Total the pieces > Took the weight of one piece > The customer gave the weight of each piece. Multiply it by the number of pieces.
  Total the pieces > Multiplied a total weight > The customer gave a weight for the whole lot, so it isn't multiplied.
  Convert the bulk > Left out the bulk > The scale says 54.6 kg, but the space that it takes counts as 61.25 kg. Work out both, and charge the greater.
  Convert the bulk > Used the other divisor > You divided by 5,000, and this card says 6,000.
  Check the scale > Charged bulk on a dense shipment > The space that it takes counts as 48.0 kg, but the scale says 57.2 kg. Work out both, and charge the greater.
  Check the scale > Compared line by line > Add up all the weight and all the volume, and compare just those totals.
  Round up > Left the weight unrounded > 61.25 kg has to go up to the next 0.5 kg before it's priced.
  Round up > Rounded down > You took 61.25 kg down to 61.0 kg. Weight goes up, even when the 0.5 kg below is nearer.
  Round up > Rounded to the wrong increment > This card rounds up to the next 0.5 kg.
  Round up > Rounded line by line > Round once, on the total. Rounding each line adds weight that isn't there.
  Rate the band > Used the N rate > The N rate is for shipments under 45 kg. 61.5 kg is in the +45 band.
  Rate the band > Chose the band by scale weight > The chargeable weight picks the band, and not the scale. 46.0 kg is in the +45 band.
  Rate the band > Rounded the freight down > Freight goes to the nearest cent, and half a cent rounds up.
  Try the next break > Missed a cheaper break > 88.5 kg costs $475.25, but 100.0 kg costs $445.00. The card lets you pay for the heavier weight.
  Try the next break > Claimed a dearer break > 100.0 kg costs $445.00, but 61.5 kg costs $330.26. Claim a break only when it's cheaper.
  Try the next break > Took a break's rate without its weight > To get the +100 rate, you have to pay for all 100 kg.
  Check the minimum > Left out the minimum > The freight comes to $55.34, which is below the card's minimum of $75.00.
  Check the minimum > Charged only the minimum > The minimum of $75.00 is only a floor, and this freight comes to $330.26.
  Add the fuel > Left off the fuel > This card adds 17% for fuel on top of the freight.
  Add the fuel > Added fuel before the minimum > Raise the freight to $75.00 first, and then add the fuel on that.
  Add the fuel > Rounded the fuel down > Fuel goes to the nearest cent, and half a cent rounds up.
  Add the fuel > Rounded the money only at the end > Round the freight to the cent first, and work out the fuel on that.
  """

test "every slip is in its own step, has its own name, and teaches the card's rule" {
  slips = Step.all.flat_map(step => step.slips())
  expect slips.size == lessons.lines().size
  for i, slip in slips {
    lots = lots_that_show(slip)
    expect changes_price(sample_card, lots, slip)
    expect "{slip.step.title} > {slip.title} > {advice(slip, lots)}" == lessons.lines()[i]
  }
}

// The weights and prices in a text, in order.
fn figures_in(text: Str) -> List<F64> {
  as_read(text).split(' ').list().filter_map(word => {
    plain = word.replace(",", "").replace("$", "")
    (plain.strip_suffix(".") else plain).to_float()
  })
}

// Whether advice that argues from figures has figures that agree with it.
fn is_borne_out(slip: Slip, card: Card, text: Str) -> Bool {
  figures = figures_in(text)
  match slip {
    :no_bulk => text.contains(", but ") == (figures[0] < figures[1])
    :no_scale | :no_minimum | :flat_minimum => figures[0] < figures[1]
    :no_break | :dearer_break => figures[1] > figures[3]
    :no_band => figures[1] >= 45.0
    :rounded_down => figures[0] > figures[1]
    :no_rounding => {
      increments = figures[0] * (if card.increment == :half_kg { 2.0 } else { 1.0 })
      increments != increments.floor()
    }
    else => true
  }
}

test "the figures in her advice bear it out, whichever two slips she makes" (seed: Int, aim: Slip) {
  set_time_limit(3m)
  Job { card, lots } = build(aim, :full, seed)
  for position, second in Slip.all {
    for first in Slip.all[..position] {
      answer = answer_with(Job { card, lots }, [first, second])
      for it in diagnose(card, lots, answer).reworkings() {
        for slip in it.slips {
          expect is_borne_out(slip, card, explain(slip, card, lots, it.quote))
        }
      }
    }
  }
}
