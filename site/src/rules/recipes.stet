// What's special about each slip, when a job is sized for it.
import ./steps { Slip, Step }

// A zone is one side of a point on the card. Its columns are percentages of that point's weight.
pub table Zone   | low: Int | high: Int {
  under_minimum  | 65       | 96
  over_minimum   | 103      | 135
  short_of_claim | 86       | 99
  worth_claiming | 101      | 112
  past_break     | 100      | 115
}

// The defaults suit most slips.
pub data Recipe {
  zones: [Zone] = Zone.all,

  // The lesser weight is otherwise close behind, so that a glance won't tell which is the greater.
  needs_wide_gap: Bool = false,
  needs_two_lots: Bool = false,
  needs_fuel: Bool = false,
  needs_half_cents: Bool = false,

  // It applies a rule where that doesn't belong, so it shows only where leaving the rule out would
  // be harmless.
  is_overdone: Bool = false,

  // It gives a likelier slip's figures on every shipment, but can at least be taken for this one,
  // which is in its own step.
  stand_in: Slip? = none,
}

pub fn recipe_for(slip: Slip) -> Recipe {
  match slip {
    // This looks like leaving out the bulk, unless another lot is in centimeters and its bulk
    // outweighs the scale.
    :inches_as_cm => Recipe { needs_two_lots: true, needs_wide_gap: true }
    :pounds_as_kg => Recipe { stand_in: :no_conversion }

    // Unless one piece's bulk outweighs the scale, taking it alone looks like leaving out the bulk.
    // The same goes the other way for one piece's weight.
    :one_volume | :one_weight => Recipe { needs_wide_gap: true, stand_in: :no_count }
    :compared_by_lot | :rounded_by_lot => Recipe { needs_two_lots: true }
    :freight_chopped => Recipe { needs_half_cents: true }
    :dearer_break => Recipe { zones: [:short_of_claim], is_overdone: true }
    :flat_minimum => Recipe { zones: [:over_minimum], is_overdone: true }
    :no_fuel | :fuel_chopped => Recipe { needs_fuel: true }
    :fuel_under_minimum => Recipe { needs_fuel: true, stand_in: :no_fuel }

    // A minimum or a claimed break is in whole cents already, so this rare slip can't show there.
    :rounded_at_end => Recipe {
      zones: [:over_minimum, :short_of_claim, :past_break],
      needs_fuel: true,
      needs_half_cents: true,
      stand_in: :fuel_chopped,
    }
    else => Recipe {}
  }
}

expect Slip.all.filter(slip => recipe_for(slip).needs_fuel) == Step.fuel.slips()
