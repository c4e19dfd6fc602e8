// The steps of a quote, and the ways in which each goes wrong.

// These are in the order in which they're worked.
pub table Step | title: Str {
  units        | "Convert the units"
  pieces       | "Total the pieces"
  bulk         | "Convert the bulk"
  greater      | "Check the scale"
  rounding     | "Round up"
  band         | "Rate the band"
  breaks       | "Try the next break"
  minimum      | "Check the minimum"
  fuel         | "Add the fuel"
}

// When two slips give the same figures, the one that's higher in this table is taken as likelier. A
// break's price or the minimum is likelier to have been chosen than reached by way of a wrong rate.
pub table Slip       | step: Step | title: Str {
  no_conversion      | :units     | "Left the units unconverted"
  inches_as_cm       | :units     | "Took inches for centimeters"
  pounds_as_kg       | :units     | "Took pounds for kilograms"
  no_bulk            | :bulk      | "Left out the bulk"
  no_break           | :breaks    | "Missed a cheaper break"
  no_minimum         | :minimum   | "Left out the minimum"
  no_fuel            | :fuel      | "Left off the fuel"
  no_scale           | :greater   | "Charged bulk on a dense shipment"
  no_rounding        | :rounding  | "Left the weight unrounded"
  dearer_break       | :breaks    | "Claimed a dearer break"
  flat_minimum       | :minimum   | "Charged only the minimum"
  no_band            | :band      | "Used the N rate"
  no_count           | :pieces    | "Counted one piece"
  rounded_down       | :rounding  | "Rounded down"
  other_divisor      | :bulk      | "Used the other divisor"
  other_increment    | :rounding  | "Rounded to the wrong increment"
  one_volume         | :pieces    | "Took the volume of one piece"
  one_weight         | :pieces    | "Took the weight of one piece"
  total_multiplied   | :pieces    | "Multiplied a total weight"
  compared_by_lot    | :greater   | "Compared line by line"
  rounded_by_lot     | :rounding  | "Rounded line by line"
  band_by_scale      | :band      | "Chose the band by scale weight"
  unpaid_break       | :breaks    | "Took a break's rate without its weight"
  fuel_under_minimum | :fuel      | "Added fuel before the minimum"
  freight_chopped    | :band      | "Rounded the freight down"
  fuel_chopped       | :fuel      | "Rounded the fuel down"
  rounded_at_end     | :fuel      | "Rounded the money only at the end"
  unrounded_sides    | :units     | "Left the converted sides unrounded"
  sides_rounded_up   | :units     | "Rounded the converted sides up"
  pounds_divided     | :units     | "Divided pounds by 2.2"
}

// The slip that leaves a step out altogether. Its other slips alter it.
pub table Step.skipped(self) -> Slip {
  :units    => :no_conversion
  :pieces   => :no_count
  :bulk     => :no_bulk
  :greater  => :no_scale
  :rounding => :no_rounding
  :band     => :no_band
  :breaks   => :no_break
  :minimum  => :no_minimum
  :fuel     => :no_fuel
}

claim every step: Step { step.skipped().step == step }

pub fn Step.slips(self) -> List<Slip> { Slip.all.filter(slip => slip.step == self) }

// Whether a step leads up to the chargeable weight. The others turn that into a price.
pub fn Step.is_weighing(self) -> Bool { self is :units | :pieces | :bulk | :greater | :rounding }
