// Divides a weight and a volume among boxes of believable sizes.
import random { Rng }
import ./shipment { Lot, Shipment, SideUnit, StatedWeight }
import ./units { Weight, divide_to_nearest, gram, inch, pound }

// The lengths and widths of common cartons, crates and pallets, in centimeters.
const footprints: List<(Int, Int)> = [
  (25, 20), (30, 20), (35, 25), (40, 30), (45, 35), (50, 40), (60, 40), (60, 50), (70, 50),
  (80, 60), (90, 70), (100, 80), (120, 80), (120, 100),
]

// These bound the volume of one piece, in cubic centimeters.
const smallest_piece = 14_000
const largest_piece = 1_800_000

// The totals come out near those asked for, since sides are in whole centimeters or inches, and
// weights in tenths of a kilogram or whole pounds. If `is_imperial`, each lot's units are drawn.
pub fn pack(
  edit rng: Rng,
  weight: Weight,
  volume: Int,
  is_mixed: Bool,
  is_imperial: Bool,
) -> Shipment {
  if not is_mixed { return [draw_lot(edit rng, weight, volume, is_imperial)] }

  // The shares are drawn apart, so one lot is often bulky while the other is dense.
  first_weight = weight * rng.between(30, 70) / 100
  first_volume = volume * rng.between(35, 70) / 100
  [
    draw_lot(edit rng, first_weight, first_volume, is_imperial),
    draw_lot(edit rng, weight - first_weight, volume - first_volume, is_imperial),
  ]
}

fn draw_lot(edit rng: Rng, weight: Weight, volume: Int, is_imperial: Bool) -> Lot {
  count = rng.between(volume.ceil_div(largest_piece), (volume / smallest_piece).clamp(1, 8))
  piece_volume = volume / count
  footprint = draw_footprint(edit rng, piece_volume)
  is_weight_total = count > 1 and rng.chance(0.35)
  side_unit: SideUnit = if is_imperial and rng.chance(0.65) { :inches } else { :centimeters }
  is_in_pounds = is_imperial and rng.chance(0.65)

  (length, width, height) = sides_for(piece_volume, footprint, side_unit)
  stated = state(if is_weight_total { weight } else { weight / count }, is_in_pounds)
  Lot { count, length, width, height, side_unit, stated, is_weight_total }
}

// In inches, the common boxes have two for each 5 cm, so a pallet of 120 × 100 is one of 48 × 40.
fn sides_for(volume: Int, footprint: (Int, Int), unit: SideUnit) -> (Int, Int, Int) {
  if unit == :centimeters {
    return (footprint.0, footprint.1, divide_to_nearest(volume, footprint.0 * footprint.1))
  }

  (length, width) = (footprint.0 * 2 / 5, footprint.1 * 2 / 5)
  floor = unit.in_centimeters(length) * unit.in_centimeters(width)
  (length, width, divide_to_nearest(100 * volume, floor * inch))
}

// Nobody writes that a parcel weighs 0 lb.
fn state(weight: Weight, is_in_pounds: Bool) -> StatedWeight {
  if is_in_pounds { return :pounds(max(1, divide_to_nearest(weight, pound))) }
  :grams(100 * divide_to_nearest(weight, 100 * gram))
}

// Picks one of the three footprints on which this volume would be about as tall as it's wide.
fn draw_footprint(edit rng: Rng, volume: Int) -> (Int, Int) {
  ranked = footprints.sorted_by(((length, width)) => {
    (100 * volume / (length * width * width) - 90).abs()
  })

  ranked[rng.below(3)]
}
