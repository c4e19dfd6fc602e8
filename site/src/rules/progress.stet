// What a trainee has shown that she can do, and what she should be asked next.
import json { Json }
import random { Rng }
import ./diagnosis { diagnose }
import ./diagnosis_specs { is_charged_in_wrong_band, is_left_unrounded }
import ./finding { Finding }
import ./job { Job, Level }
import ./marking { Answer, credited_steps }
import ./pricing
import ./rework { changes_price, rework }
import ./shipment { is_metric }
import ./steps { Slip, Step }

pub const credits_to_sign_off = 3

// `run` counts the credits since the step's last slip.
pub data Standing { run: Size = 0, slips: Size = 0 }

// `owed` has the slips that she has made and not yet put right, starting with the latest.
pub type Progress { standings: Map<Step, Standing> = Map(), pub readonly owed: List<Slip> = [] }

pub Progress is Json

pub fn Progress.new() -> Progress {
  claim result.is_blank()

  Progress {}
}

pub spec fn Progress.is_blank(self) -> Bool {
  @owed.is_empty() and every step: Step { @standing(step) == Standing { run: 0, slips: 0 } }
}

pub fn Progress.standing(self, step: Step) -> Standing {
  claim result == (@standings.get(step) else Standing { run: 0, slips: 0 })

  @standings.get(step) else Standing {}
}

pub fn Progress.owes(self, step: Step) -> Bool {
  claim result == any slip in @owed { slip.step == step }

  @owed.any(slip => slip.step == step)
}

pub fn Progress.is_signed_off(self, step: Step) -> Bool {
  claim result == (@standing(step).run >= 3 and every slip in @owed { slip.step != step })

  @standing(step).run >= credits_to_sign_off and not @owes(step)
}

// Whether this is the only step that's left to sign off.
pub spec fn Progress.has_only_left(self, last: Step) -> Bool {
  every step: Step { @is_signed_off(step) == (step != last) }
}

pub fn Progress.signed_off(self) -> Int {
  claim result == Step.all.count(step => @standing(step).run >= 3 and not @owes(step))

  Step.all.count(step => @is_signed_off(step))
}

// Whether `after` is `before` with this answer recorded exactly once.
pub spec fn is_recorded(before: Progress, after: Progress, job: Job, answer: Answer) -> Bool {
  if answer.matches(pricing.quote(job.card, job.lots)) {
    return is_credited(before, after, credited_steps(job.card, job.lots, answer))
      and after.owed == before.owed.filter(slip => not changes_price(job.card, job.lots, slip))
  }

  finding = diagnose(job.card, job.lots, answer)
  suspects = finding.suspects()
  is_blamed(before, after, finding)
    and after.owed == suspects + before.owed.filter(slip => not suspects.has(slip))
}

spec fn is_credited(before: Progress, after: Progress, steps: [Step]) -> Bool {
  every step: Step {
    (was, now) = (before.standing(step), after.standing(step))
    now.run == was.run + (if steps.has(step) { 1 } else { 0 }) and now.slips == was.slips
  }
}

// A step starts again only if her figures leave no doubt that she slipped in it.
spec fn is_blamed(before: Progress, after: Progress, finding: Finding) -> Bool {
  every step: Step {
    (was, now) = (before.standing(step), after.standing(step))
    made = finding.sure_slips(step)
    now.run == (if made == 0 { was.run } else { 0 }) and now.slips == was.slips + made
  }
}

// Whether every step but this one keeps its credits, and has no slip counted.
spec fn costs_only(slipped: Step, before: Progress, after: Progress) -> Bool {
  every step: Step {
    (was, now) = (before.standing(step), after.standing(step))
    if step != slipped { now.run >= was.run and now.slips == was.slips }
  }
}

pub fn Progress.record(edit self, job: Job, answer: Answer) {
  claim is_recorded(old self, self, job, answer)

  // A step moves toward being signed off only when it has earned credit, and then by one.
  claim every step: Step {
    if credited_steps(job.card, job.lots, answer).has(step) {
      @standing(step).run == old @standing(step).run + 1
    } else {
      @standing(step).run <= old @standing(step).run
    }
  }

  // Someone who makes just one slip loses nothing in any other step.
  claim every made: Slip {
    if answer.matches(rework(job.card, job.lots, [made])) { costs_only(made.step, old self, self) }
  }

  // Nor does someone who charges a wrong band's rate, where there's no break to claim.
  spec right = pricing.quote(job.card, job.lots)
  claim if is_charged_in_wrong_band(job.card, right, answer) { costs_only(:band, old self, self) }

  // Nor does someone who leaves the weight unrounded, whichever of its digits she prices.
  claim if is_left_unrounded(job.card, right, answer) { costs_only(:rounding, old self, self) }

  // A message in centimeters and kilograms never earns or costs a credit in converting units.
  claim if is_metric(job.lots) { @standing(:units) == old @standing(:units) }

  // A slip is put right only by a right answer, on a shipment where it would have changed the
  // price.
  claim every slip in old @owed {
    @owed.has(slip) or (answer.matches(right) and changes_price(job.card, job.lots, slip))
  }

  // The likeliest slip behind a wrong answer is the next to be tested.
  spec suspects = diagnose(job.card, job.lots, answer).suspects()
  claim suspects.is_empty() or @owed.first() == suspects.first()

  finding = diagnose(job.card, job.lots, answer)
  if finding is :right {
    @credit(credited_steps(job.card, job.lots, answer))
    @put_right(job)
  } else {
    prove if is_metric(job.lots) { finding.sure_slips(:units) == 0 }
    @blame(finding)
    @owe(finding.suspects())
  }
}

fn Progress.credit(edit self, steps: [Step]) {
  claim @owed == old @owed
  claim is_credited(old self, self, steps)

  for position, step in Step.all {
    invariant every other: Step {
      is_done = steps.has(other) and Int(other) < position
      @standing(other).run == old @standing(other).run + (if is_done { 1 } else { 0 })
        and @standing(other).slips == old @standing(other).slips
    }

    if steps.has(step) { @standings.get_or_insert(step, Standing {}).run += 1 }
  }
}

fn Progress.put_right(edit self, job: Job) {
  claim identical(@standings, old @standings)
  claim every slip in old @owed { @owed.has(slip) != changes_price(job.card, job.lots, slip) }
  claim @owed == (old @owed).filter(slip => not changes_price(job.card, job.lots, slip))

  var untested = List<Slip>()
  for slip in @owed {
    if not changes_price(job.card, job.lots, slip) { untested.push(slip) }
  }

  @owed = untested
}

fn Progress.blame(edit self, finding: Finding) {
  claim @owed == old @owed
  claim is_blamed(old self, self, finding)

  for position, step in Step.all {
    invariant every other: Step {
      counted = if Int(other) < position { finding.sure_slips(other) } else { 0 }
      @standing(other).run == (if counted == 0 { old @standing(other).run } else { 0 })
        and @standing(other).slips == old @standing(other).slips + counted
    }

    made = finding.sure_slips(step)
    if made > 0 {
      @standings[step] = Standing { run: 0, slips: @standing(step).slips + made }
    }
  }
}

// Her figures can't say which of several slips was hers, so all of them are tested again.
fn Progress.owe(edit self, suspects: [Slip]) {
  claim identical(@standings, old @standings)
  claim @owed == suspects + (old @owed).filter(slip => not suspects.has(slip))

  @owed = suspects + @owed.filter(slip => not suspects.has(slip))
}

// The slips that the next shipment may be sized for, best first. A new card can test the first, and
// the others are for a card that's kept and can't. One that's owed comes before `focus`.
pub fn Progress.next_aims(self, focus: Step?, level: Level, edit rng: Rng) -> List<Slip> {
  claim if @owed.first() is some(latest) { result == [latest] }
  claim every aim in result {
    if @owed.is_empty() and focus is some(chosen) { aim.step == chosen }
  }

  claim every aim in result {
    if @owed.is_empty() and focus is none and level == :gentle { aim.step != :units }
  }

  claim every last: Step {
    if @has_only_left(last) and @owed.is_empty() and focus is none and level == :full {
      every aim in result { aim.step == last }
    }
  }

  if @owed.first() is some(latest) { return [latest] }
  steps: List<Step> = if focus is some(chosen) { [chosen] } else { @most_needed(level, edit rng) }

  var aims = List<Slip>()
  for step in steps {
    // Altered slips put some shipments on the other side of the point, where the rule doesn't
    // apply.
    altered = step.slips().filter(slip => slip != step.skipped())
    if not rng.chance(0.55) { aims.push(altered[rng.below(altered.size)]) }
    aims.push(step.skipped())
  }

  aims
}

// The weakest step comes first, and the last one that's left to sign off comes alone. Gentle
// shipments are metric, so they leave out converting.
fn Progress.most_needed(self, level: Level, edit rng: Rng) -> List<Step> {
  claim every step in result { step != :units or level == :full }
  claim every last: Step {
    if @has_only_left(last) and level == :full { result == [last] }
  }

  var steps = Step.all.filter(step => step != :units or level == :full)

  // If a kept card could pass over the last step that's left, she would never finish.
  left = Step.all.filter(step => not @is_signed_off(step))
  if left is [last] and steps.has(last) { return left }

  rng.shuffle(edit steps)
  steps.sorted_by(step => min(@standing(step).run, credits_to_sign_off))
}
