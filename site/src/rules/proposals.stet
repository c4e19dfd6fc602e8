// Draws a card and a shipment at random, near a point where one rule takes over from another.
import random { Rng }
import ./card { Band, Card, Rate, band_of }
import ./job { Job, Level }
import ./packing
import ./pricing
import ./shipment { is_metric }
import ./steps { Slip }
import ./units { Weight, kilogram }

// A zone is one side of a point on the card. Its columns are percentages of that point's weight.
table Zone       | low: Int | high: Int {
  under_minimum  | 65       | 96
  over_minimum   | 103      | 135
  short_of_claim | 86       | 99
  worth_claiming | 101      | 112
  past_break     | 100      | 115
}

// An imperial job has some inches or pounds.
pub fn propose(edit rng: Rng, kept: Card?, aim: Slip, level: Level, is_imperial: Bool) -> Job? {
  claim if result is some(job) {
    every lot in job.lots {
      if lot.stated is :grams(grams) { grams % 100 == 0 }
    }
  }

  claim if result is some(job) { is_metric(job.lots) != is_imperial }
  claim if result is some(job) and kept is some(card) { job.card == card }

  card = kept
    else draw_card(edit rng, has_fuel: aim.step == :fuel or (level == :full and rng.chance(0.7)))
  zone = draw_zone(edit rng, aim)
  greater = draw_point(edit rng, card, zone) * rng.between(zone.low, zone.high) / 100

  // The other weight is seldom far behind, so a glance won't tell which is the greater. But unless
  // one piece's bulk outweighs the scale, taking it alone looks just like leaving the bulk out. The
  // same goes the other way for one piece's weight. Taking inches for centimeters looks like it
  // too, unless another lot is in centimeters and its bulk outweighs the scale.
  share = if aim is :one_volume | :one_weight | :inches_as_cm {
    rng.between(22, 45)
  } else {
    rng.between(76, 97)
  }

  lesser = greater * share / 100
  (actual, volumetric) = if rng.chance(0.55) { (lesser, greater) } else { (greater, lesser) }
  volume = volumetric * card.divisor.cm3_per_kg / kilogram

  is_mixed = aim is :compared_by_lot | :rounded_by_lot | :inches_as_cm
    or (level == :full and rng.chance(0.4))

  // Whole inches and pounds are coarse, and can carry a small shipment well away from its point.
  // It's packed again if so, or small ones would seldom have them.
  for _ in 0..10 {
    lots = packing.pack(edit rng, actual, volume, is_mixed, is_imperial)
    is_near = (pricing.weigh(card, lots).greater - greater).abs() <= greater / 50
    if not is_imperial or (is_near and not is_metric(lots)) { return Job { card, lots } }
  }

  none
}

pub fn draw_card(edit rng: Rng, has_fuel: Bool) -> Card {
  var rates: [Rate; 5] = [rng.between(540, 920); 5]
  for band in 1..5 { rates[band] = rates[band - 1] * rng.between(78, 88) / 100 }

  Card {
    divisor: if rng.chance(0.7) { :standard } else { :express },
    increment: if rng.chance(0.7) { :half_kg } else { :whole_kg },
    minimum: 500 * rng.between(15, 28),
    rates,
    fuel_percent: if has_fuel { rng.between(8, 24) } else { 0 },
  }
}

fn draw_zone(edit rng: Rng, aim: Slip) -> Zone {
  match aim {
    :flat_minimum => :over_minimum
    :dearer_break => :short_of_claim

    // A minimum or a claimed break is in whole cents already, so this rare slip can't show there.
    :rounded_at_end => [Zone.over_minimum, :short_of_claim, :past_break][rng.below(3)]
    else => Zone.all[rng.below(Zone.all.size)]
  }
}

// Gives the weight at which the minimum stops applying, a break becomes worth claiming, or a band
// starts.
fn draw_point(edit rng: Rng, card: Card, zone: Zone) -> Weight {
  heavier = Band.all[rng.between(1, Band.all.size - 1)]
  lighter = band_of(heavier.start() - 1)

  match zone {
    :under_minimum | :over_minimum => card.minimum * kilogram / card.rate(:normal)
    :short_of_claim | :worth_claiming => heavier.start() * card.rate(heavier) / card.rate(lighter)
    :past_break => heavier.start()
  }
}
