// Draws a card and a shipment at random, near a point where one rule takes over from another.
import random { Rng }
import ./card { Band, Card, Rate, band_of }
import ./job { Job, Level }
import ./packing
import ./pricing
import ./recipes { Recipe, Zone }
import ./shipment { is_metric }
import ./units { Weight, kilogram }

// An imperial job has some inches or pounds.
pub fn propose(
  edit rng: Rng,
  kept: Card?,
  recipe: Recipe,
  level: Level,
  is_imperial: Bool,
) -> Job? {
  claim if result is some(job) {
    every lot in job.lots {
      if lot.stated is :grams(grams) { grams % 100 == 0 }
    }
  }

  claim if result is some(job) { is_metric(job.lots) != is_imperial }
  claim if result is some(job) and kept is some(card) { job.card == card }

  card = kept
    else draw_card(edit rng, has_fuel: recipe.needs_fuel or (level == :full and rng.chance(0.7)))
  zone = draw_zone(edit rng, recipe.zones)
  greater = draw_point(edit rng, card, zone) * rng.between(zone.low, zone.high) / 100

  share = if recipe.needs_wide_gap { rng.between(22, 45) } else { rng.between(76, 97) }
  lesser = greater * share / 100
  (actual, volumetric) = if rng.chance(0.55) { (lesser, greater) } else { (greater, lesser) }
  volume = volumetric * card.divisor.cm3_per_kg / kilogram

  is_mixed = recipe.needs_two_lots or (level == :full and rng.chance(0.4))

  // Whole inches and pounds are coarse, and can carry a small shipment well away from its point.
  // It's packed again if so, or small ones would seldom have them.
  for _ in 0..10 {
    lots = packing.pack(edit rng, actual, volume, is_mixed, is_imperial)
    is_near = (pricing.weigh(card, lots).greater - greater).abs() <= greater / 50
    if not is_imperial or (is_near and not is_metric(lots)) { return Job { card, lots } }
  }

  none
}

pub fn draw_card(edit rng: Rng, has_fuel: Bool) -> Card {
  var rates: [Rate; 5] = [rng.between(540, 920); 5]
  for band in 1..5 { rates[band] = rates[band - 1] * rng.between(78, 88) / 100 }

  Card {
    divisor: if rng.chance(0.7) { :standard } else { :express },
    increment: if rng.chance(0.7) { :half_kg } else { :whole_kg },
    minimum: 500 * rng.between(15, 28),
    rates,
    fuel_percent: if has_fuel { rng.between(8, 24) } else { 0 },
  }
}

// A lone zone uses up no random number. Changing that would change what a seed deals.
fn draw_zone(edit rng: Rng, zones: [Zone]) -> Zone {
  if zones is [only] { only } else { zones[rng.below(zones.size)] }
}

// Gives the weight at which the minimum stops applying, a break becomes worth claiming, or a band
// starts.
fn draw_point(edit rng: Rng, card: Card, zone: Zone) -> Weight {
  heavier = Band.all[rng.between(1, Band.all.size - 1)]
  lighter = band_of(heavier.start() - 1)

  match zone {
    :under_minimum | :over_minimum => card.minimum * kilogram / card.rate(:normal)
    :short_of_claim | :worth_claiming => heavier.start() * card.rate(heavier) / card.rate(lighter)
    :past_break => heavier.start()
  }
}
