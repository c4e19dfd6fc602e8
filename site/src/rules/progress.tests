import random
import ./builder { build }
import ./samples { answer, answers_with, bulky, dense, near_break, sample_card }
import ./shipment { Shipment }

fn job(lots: Shipment) -> Job { Job { card: sample_card, lots } }

fn runs(progress: Progress) -> List<Int> { Step.all.map(step => Int(progress.standing(step).run)) }

fn some_aims(progress: Progress, focus: Step?) -> List<Slip> {
  var rng = random.new(1)
  List.filled_by(60, _ => progress.next_aim(focus, edit rng))
}

test "three credits sign a step off, and a slip starts it again" {
  var progress = Progress()
  for _ in 0..3 {
    expect progress.signed_off() == 0
    progress.record(job(bulky()), answer(61_500, 386_40))
  }

  expect runs(progress) == [3, 3, 0, 3, 3, 0, 0, 3] and progress.signed_off() == 5

  progress.record(job(bulky()), answer(61_500, 330_26))
  expect runs(progress) == [3, 3, 0, 3, 3, 0, 0, 0] and progress.standing(:fuel).slips == 1
}

test "a step that's under suspicion isn't signed off, though it keeps its credits" {
  var progress = Progress()
  for _ in 0..3 { progress.record(job(bulky()), answer(61_500, 386_40)) }
  progress.record(job(bulky()), answer(55_000, 345_56))
  expect progress.standing(:pieces).run == 3 and not progress.is_signed_off(:pieces)
}

test "a slip stays owed until it's put right where it matters" {
  var progress = Progress()
  progress.record(job(near_break()), answer(88_500, 556_04))
  progress.record(job(near_break()), answer(88_500, 556_04))
  progress.record(job(dense()), answer(57_500, 361_27))
  expect progress.owed == [:no_break]

  progress.record(job(near_break()), answer(88_500, 520_65))
  expect progress.owed.is_empty()
}

test "every slip that fits is owed, but only the likeliest is counted against her" {
  var progress = Progress()
  progress.record(job(near_break()), answer(88_500, 556_04))
  progress.record(job(bulky()), answer(55_000, 345_56))
  expect progress.owed == [:no_bulk, :one_volume, :no_break]
  expect (progress.standing(:bulk).slips, progress.standing(:pieces).slips) == (1, 0)
}

test "an answer that can't be traced blames no step" {
  var progress = Progress()
  progress.record(job(bulky()), answer(70_000, 400_00))
  expect progress == Progress()
}

test "the weakest steps are asked next, on both sides of their points" {
  var progress = Progress()
  progress.record(job(bulky()), answer(61_500, 386_40))
  progress.record(job(dense()), answer(57_500, 361_27))
  aims = some_aims(progress, none)
  expect aims.all(aim => aim.step is :breaks | :minimum)
  expect [Slip.no_break, :dearer_break, :no_minimum, :flat_minimum].all(aim => aims.has(aim))
}

test "a chosen step is asked only once nothing is owed" {
  var progress = Progress()
  expect some_aims(progress, :rounding).all(aim => aim.step == :rounding)

  progress.record(job(near_break()), answer(88_500, 556_04))
  expect some_aims(progress, :rounding).all(aim => aim == :no_break)
}

fn with_two_credits() -> Progress {
  Progress { standings: Map.of(Step.all, step => (step, Standing { run: 2 })) }
}

test "figures that fit the bulk or one piece's volume cost neither step its credits" {
  var progress = with_two_credits()
  progress.record(job(bulky()), answer(55_000, 345_56))
  expect progress.owed == [:no_bulk, :one_volume]
  expect runs(progress) == List.filled(8, 2)
  expect Step.all.all(step => progress.standing(step).slips == 0)
}

test "one slip never costs another step, whatever the shipment was sized for" (
  seed: Int,
  aim: Slip,
) {
  dealt = build(aim, :full, seed)
  for made in Slip.all {
    for given in answers_with(dealt.card, dealt.lots, made) {
      var progress = with_two_credits()
      progress.record(dealt, given)
      for step in Step.all.filter(step => step != made.step) {
        expect progress.standing(step).run >= 2 and progress.standing(step).slips == 0
      }
    }
  }
}
