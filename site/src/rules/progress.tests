import random
import ./answers { answer, answer_with, possible_answers }
import ./builder { build }
import ./card { Card }
import ./samples { bulky, dense, half_metric, imperial, lot, near_break, sample_card }
import ./shipment { Shipment }

fn job(lots: Shipment) -> Job { Job { card: sample_card, lots } }

// Progress that has credits in just this step, and owes these slips.
pub fn progress_with(step: Step, credits: Size, owed: [Slip] = []) -> Progress {
  Progress { standings: Map.of([step], it => (it, Standing { run: credits })), owed }
}

fn runs(progress: Progress) -> List<Int> { Step.all.map(step => Int(progress.standing(step).run)) }

fn some_aims(progress: Progress, focus: Step?) -> List<Slip> {
  var rng = random.new(1)
  List.filled_by(60, _ => progress.next_aims(focus, :full, edit rng)[0])
}

test "three credits sign a step off, and a slip starts it again" {
  var progress = Progress()
  for _ in 0..3 {
    expect progress.signed_off() == 0
    progress.record(job(bulky()), answer(61_500, 386_40))
  }

  expect runs(progress) == [0, 3, 3, 0, 3, 3, 0, 0, 3] and progress.signed_off() == 5

  progress.record(job(bulky()), answer(61_500, 330_26))
  expect runs(progress) == [0, 3, 3, 0, 3, 3, 0, 0, 0] and progress.standing(:fuel).slips == 1
}

test "a step that's under suspicion isn't signed off, though it keeps its credits" {
  var progress = Progress()
  for _ in 0..3 { progress.record(job(bulky()), answer(61_500, 386_40)) }
  progress.record(job(bulky()), answer(55_000, 345_56))
  expect progress.standing(:pieces).run == 3 and not progress.is_signed_off(:pieces)
}

test "a slip stays owed until it's put right where it matters" {
  var progress = Progress()
  progress.record(job(near_break()), answer(88_500, 556_04))
  progress.record(job(near_break()), answer(88_500, 556_04))
  progress.record(job(dense()), answer(57_500, 361_27))
  expect progress.owed == [:no_break]

  progress.record(job(near_break()), answer(88_500, 520_65))
  expect progress.owed.is_empty()
}

test "every slip that fits is owed, ahead of older ones, though neither is counted against her" {
  var progress = Progress()
  progress.record(job(near_break()), answer(88_500, 556_04))
  progress.record(job(bulky()), answer(55_000, 345_56))
  expect progress.owed == [:no_bulk, :one_volume, :no_break]
  expect (progress.standing(:bulk).slips, progress.standing(:pieces).slips) == (0, 0)
}

test "an answer that can't be traced blames no step" {
  var progress = Progress()
  progress.record(job(bulky()), answer(70_000, 400_00))
  expect progress == Progress()
}

test "the weakest steps are asked next, on both sides of their points" {
  var progress = Progress()
  progress.record(job(imperial()), answer(65_500, 411_54))
  progress.record(job(dense()), answer(57_500, 361_27))
  aims = some_aims(progress, none)
  expect aims.all(aim => aim.step is :breaks | :minimum)
  expect [Slip.no_break, :dearer_break, :no_minimum, :flat_minimum].all(aim => aims.has(aim))
}

test "a chosen step is asked only once nothing is owed" {
  var progress = Progress()
  expect some_aims(progress, :rounding).all(aim => aim.step == :rounding)

  progress.record(job(near_break()), answer(88_500, 556_04))
  expect some_aims(progress, :rounding).all(aim => aim == :no_break)
}

fn with_two_credits() -> Progress {
  Progress { standings: Map.of(Step.all, step => (step, Standing { run: 2 })) }
}

test "figures that fit the bulk or one piece's volume cost neither step its credits" {
  var progress = with_two_credits()
  progress.record(job(bulky()), answer(55_000, 345_56))
  expect progress.owed == [:no_bulk, :one_volume]
  expect runs(progress) == List.filled(9, 2)
  expect Step.all.all(step => progress.standing(step).slips == 0)
}

// Records an answer when every step has two credits. Gives the step of each slip that's counted,
// which have to be just the steps that restart, and then the slips that are owed.
fn counted_and_owed(
  lots: Shipment,
  grams: Int,
  cents: Int,
  card: Card = sample_card,
) -> (List<Step>, List<Slip>) {
  var progress = with_two_credits()
  progress.record(Job { card, lots }, answer(grams, cents))
  counted = Step.all.flat_map(step => List.filled(progress.standing(step).slips, step))
  expect runs(progress) == Step.all.map(step => if counted.has(step) { 0 } else { 2 })
  (counted, progress.owed)
}

test "figures that fit just one slip restart its step" {
  expect counted_and_owed([lot(1, (100, 80, 46), 54_600)], 55_000, 345_56) == ([:bulk], [:no_bulk])
  expect counted_and_owed(dense(), 48_000, 301_58) == ([:greater], [:no_scale])
}

test "slips that share a step restart it" {
  expect counted_and_owed([lot(3, (70, 50, 35), 5000)], 20_500, 156_15)
    == ([:pieces], [:no_count, :one_volume])
}

test "one piece's weight is owed beside the scale, and is counted beside its own step's slip" {
  expect counted_and_owed(near_break(), 80_000, 502_63) == ([], [:no_scale, :one_weight])
  expect counted_and_owed([lot(2, (40, 30, 30), 30_200)], 30_500, 232_32)
    == ([:pieces], [:no_count, :one_weight])
}

test "pairs restart just the step that's in them all" {
  expect counted_and_owed(bulky(), 55_000, 295_35) == ([:fuel], [:no_bulk, :no_fuel, :one_volume])
}

test "the only pair that fits has both of its slips counted, even in one step" {
  expect counted_and_owed(near_break(), 88_500, 475_25).0 == [:breaks, :fuel]

  // 61.7 kg goes down to a whole kilogram.
  expect counted_and_owed([lot(1, (10, 10, 10), 61_700)], 61_000, 383_26)
    == ([:rounding, :rounding], [:rounded_down, :other_increment])
}

test "when only her weight is traced, it has to leave no doubt either" {
  expect counted_and_owed(bulky(), 55_000, 500_00) == ([], [:no_bulk, :one_volume])
  expect counted_and_owed(bulky(), 73_500, 500_00) == ([:bulk], [:other_divisor])
}

test "one slip never costs another step, whatever the shipment was sized for" (
  seed: Int,
  aim: Slip,
) {
  dealt = build(aim, :full, seed)
  for made in Slip.all {
    for given in possible_answers(dealt.card, dealt.lots, made) {
      var progress = with_two_credits()
      progress.record(dealt, given)
      for step in Step.all.filter(step => step != made.step) {
        expect progress.standing(step).run >= 2 and progress.standing(step).slips == 0
      }
    }
  }
}

test "figures that fit only slips in converting restart that step" {
  expect counted_and_owed(imperial(), 120_000, 624_78)
    == ([:units], [:no_conversion, :pounds_as_kg])
  expect counted_and_owed(imperial(), 120_000, 534_00)
    == ([:units, :fuel], [:no_conversion, :no_fuel, :pounds_as_kg])
  expect counted_and_owed(half_metric(), 82_000, 515_20)
    == ([:units], [:no_conversion, :inches_as_cm])
}

test "taking inches for centimeters isn't blamed where it looks like leaving out the bulk" {
  expect counted_and_owed(imperial(), 54_500, 342_42)
    == ([], [:inches_as_cm, :no_bulk, :one_volume])
}

test "whatever two slips she makes on a metric message, converting is neither credited nor blamed" {
  lots = each(bulky(), dense(), near_break())
  for first in Slip.all {
    for second in Slip.all {
      var progress = with_two_credits()
      progress.record(job(lots), answer_with(job(lots), [first, second]))
      expect progress.standing(:units) == Standing { run: 2 } and not progress.owes(:units)
    }
  }
}

test "charging the N rate misses a break only if the right quote claims one" {
  // 75 kg at $6.51 is dearer than 100 kg, but at its own rate it isn't.
  expect counted_and_owed([lot(1, (10, 10, 10), 75_000)], 75_000, 571_25) == ([:band], [:no_band])
  expect counted_and_owed(near_break(), 88_500, 674_08) == ([:band, :breaks], [:no_break, :no_band])
}

test "so does charging the rate of the scale weight's band" {
  // They weigh 290 kg, and their bulks count as 400 and 480 kg. Both are charged at $4.45.
  expect counted_and_owed([lot(1, (200, 120, 100), 290_000)], 400_000, 2082_60)
    == ([:band], [:band_by_scale])
  expect counted_and_owed([lot(1, (200, 120, 120), 290_000)], 480_000, 2499_12)
    == ([:band, :breaks], [:no_break, :band_by_scale])
}

test "an unrounded weight is one slip, though she priced other digits than she wrote" {
  // She priced 45.333 kg.
  all_in = Card { ..sample_card, rates: [806, 644, 553, 442, 375], fuel_percent: 0 }
  expect counted_and_owed([lot(4, (50, 40, 34), 8600)], 45_330, 291_94, card: all_in)
    == ([:rounding], [:no_rounding])
}

test "an unrounded weight is one slip, though other digits change the fuel" {
  // She priced 21.33 kg.
  card = Card { ..sample_card, minimum: 100_00, rates: [541, 465, 362, 318, 260], fuel_percent: 19 }
  expect counted_and_owed([lot(4, (50, 40, 16), 4700)], 21_300, 137_33, card: card)
    == ([:rounding], [:no_rounding])
}

test "an unrounded weight is one slip beside the right price" {
  // 35.5 kg is cheaper as 45 kg, and 35.2 kg isn't.
  card = Card { ..sample_card, minimum: 80_00, rates: [729, 575, 500, 410, 319] }
  expect counted_and_owed([lot(4, (60, 40, 22), 8200)], 35_200, 302_74, card: card)
    == ([:rounding], [:no_rounding])
}

test "an unrounded weight is one slip, though cutting it to six places loses half a cent" {
  // 46.08333 kg at $5.34 is exactly $246.085, and 46.083333 kg is just under that.
  card = Card { ..sample_card, rates: [651, 534, 445, 390, 342], fuel_percent: 0 }
  expect counted_and_owed([lot(1, (100, 79, 35), 9000)], 46_100, 246_08, card: card)
    == ([:rounding], [:no_rounding])
}

test "an unrounded weight with no fuel on its price is still two slips" {
  expect counted_and_owed(bulky(), 61_250, 328_91) == ([:rounding, :fuel], [:no_fuel, :no_rounding])
}
