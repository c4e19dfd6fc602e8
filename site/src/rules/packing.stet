// Divides a weight and a volume among boxes of believable sizes.
import random { Rng }
import ./shipment { Lot, Shipment }
import ./units { Weight, divide_to_nearest, gram }

// The lengths and widths of common cartons, crates and pallets, in centimeters.
const footprints: List<(Int, Int)> = [
  (25, 20), (30, 20), (35, 25), (40, 30), (45, 35), (50, 40), (60, 40), (60, 50), (70, 50),
  (80, 60), (90, 70), (100, 80), (120, 80), (120, 100),
]

// These bound the volume of one piece, in cubic centimeters.
const smallest_piece = 14_000
const largest_piece = 1_800_000

// The totals come out near those asked for, since sides are in whole centimeters and weights in
// tenths of a kilogram.
pub fn pack(edit rng: Rng, weight: Weight, volume: Int, is_mixed: Bool) -> Shipment {
  if not is_mixed { return [draw_lot(edit rng, weight, volume)] }

  // The shares are drawn apart, so one lot is often bulky while the other is dense.
  first_weight = weight * rng.between(30, 70) / 100
  first_volume = volume * rng.between(35, 70) / 100
  [
    draw_lot(edit rng, first_weight, first_volume),
    draw_lot(edit rng, weight - first_weight, volume - first_volume),
  ]
}

fn draw_lot(edit rng: Rng, weight: Weight, volume: Int) -> Lot {
  count = rng.between(volume.ceil_div(largest_piece), (volume / smallest_piece).clamp(1, 8))
  piece_volume = volume / count
  (length, width) = draw_footprint(edit rng, piece_volume)
  is_weight_total = count > 1 and rng.chance(0.35)
  stated = if is_weight_total { weight } else { weight / count }

  Lot {
    count,
    length,
    width,
    height: divide_to_nearest(piece_volume, length * width),
    stated: :grams(100 * divide_to_nearest(stated, 100 * gram)),
    is_weight_total,
  }
}

// Picks one of the three footprints on which this volume would be about as tall as it's wide.
fn draw_footprint(edit rng: Rng, volume: Int) -> (Int, Int) {
  ranked = footprints.sorted_by(((length, width)) => {
    (100 * volume / (length * width * width) - 90).abs()
  })

  ranked[rng.below(3)]
}
