// One trainee's run of shipments. This is all that the page saves.
import json { Json }
import random
import ./builder { build, build_on }
import ./diagnosis { diagnose }
import ./job { Job, Level, Purpose }
import ./marking { Answer }
import ./progress { Progress, is_recorded }
import ./rework { changes_price, rework }
import ./shipment { is_metric }
import ./steps { Slip, Step }
import ./story { tell }

pub const cases_kept = 200
const gentle_cases = 3

pub type Reply = waiting | quoted(Answer) | gave_up

// A card is `replaced` if she asked to stay on the last one, but that couldn't test the slip that
// she owed, the step that she had chosen, or the last step that was left to sign off.
pub type CardSource = drawn | kept(carrier: Text) | replaced

// `seed` picks the customer, the wording of their message, and the carrier of a new card.
pub data Case {
  number: Int,
  job: Job,
  seed: Int,
  reply: Reply = :waiting,
  card_source: CardSource = :drawn,
}

pub fn Case.is_on_same_card(self) -> Bool { @card_source is :kept(_) }

pub fn Case.carrier(self) -> Text {
  if @card_source is :kept(carrier) { carrier } else { tell(@seed, @job.lots).carrier }
}

pub fn Case.answer(self) -> Answer? {
  claim if @reply is :quoted(answer) { result == answer } else { result is none }

  if @reply is :quoted(answer) { answer } else { none }
}

pub type Drill {
  pub readonly progress: Progress,
  pub readonly current: Case,
  pub readonly past: List<Case>,
  pub focus: Step?,
  pub is_staying: Bool = false,
}
  // Whatever is done to a drill, progress changes only as its open case is quoted, and then by
  // recording that answer once.
  claim every method {
    if old @current.reply is :waiting and @current.reply is :quoted(answer) {
      is_recorded(old @progress, @progress, old @current.job, answer)
    } else {
      identical(@progress, old @progress)
    }
  }
  // An open case can't be swapped for another, and one that has had its reply can't be reopened.
  claim every method {
    if old @current.reply is :waiting {
      @current == Case { ..old @current, reply: @current.reply }
    } else {
      @current == old @current or @current.number == old @current.number + 1
    }
  }
  // A card that's shown as "Same card" is the previous case's, in its carrier and every figure.
  claim every method {
    if @current.number != old @current.number and @current.is_on_same_card() {
      @current.job.card == old @current.job.card and @current.carrier() == old @current.carrier()
    }
  }

pub Drill is Json { is_saved = true }

pub fn Drill.new(seed: Int) -> Drill {
  claim result.progress.is_blank() and result.past.is_empty() and result.current.reply is :waiting
  claim is_metric(result.current.job.lots)
  claim not result.is_staying and result.current.card_source is :drawn

  first = Case { number: 1, job: build(:no_bulk, :gentle, seed, purpose: :opener), seed }
  Drill { progress: Progress(), current: first, past: [], focus: none }
}

// `seen` is the case that she was looking at, since another tab may have moved on. Its number alone
// wouldn't do, as starting over uses the numbers again.
pub fn Drill.reply(edit self, seen: Case, reply: Reply) {
  // A case is marked once, so an answer can't be sent again after its working has been seen.
  spec is_open = seen == old @current and old @current.reply is :waiting
  claim if is_open { @current.reply == reply } else { identical(self, old self) }
  claim if reply is not :quoted(_) { identical(@progress, old @progress) }
  claim identical(@past, old @past) and @focus == old @focus and @is_staying == old @is_staying

  if seen != @current or @current.reply is not :waiting { return }
  @current.reply = reply
  if reply is :quoted(answer) { @progress.record(@current.job, answer) }
}

// Moves on to a new case, if this one has had its reply.
pub fn Drill.advance(edit self, seed: Int) {
  claim identical(@progress, old @progress)
  claim @current.reply is :waiting
  claim @focus == old @focus and @is_staying == old @is_staying
  claim if old @current.reply is :waiting {
    identical(self, old self)
  } else {
    @has_logged_case_of(old self)
      and @tests_owed_slip()
      and @tests_chosen_step()
      and @tests_last_step()
      and @starts_metric()
      and @heeds_staying()
  }

  if @current.reply is :waiting { return }

  next = @next_case(seed)
  @past.push(replace(edit @current, next))
  if @past.size > cases_kept { @past.remove(0) }
}

// The case that she leaves joins the logbook, which drops only its oldest, and only when full.
spec fn Drill.has_logged_case_of(self, before: Drill) -> Bool {
  dropped = if before.past.size >= 200 { 1 } else { 0 }
  @current.number == before.current.number + 1
    and @past == before.past[dropped..] + [before.current]
}

// While a slip is owed, every new shipment is one on which the latest would change the price.
spec fn Drill.tests_owed_slip(self) -> Bool {
  latest = @progress.owed.first() else return true
  Job { card, lots } = @current.job

  // So would leaving its step out, unless the slip was to apply that step where it doesn't belong.
  needs_step =
    latest is :dearer_break | :flat_minimum or changes_price(card, lots, latest.step.skipped())

  // Making that slip there leaves no doubt about its step, which therefore starts again.
  is_settled = every answer: Answer {
    if answer.matches(rework(card, lots, [latest])) {
      diagnose(card, lots, answer).sure_slips(latest.step) > 0
    }
  }

  changes_price(card, lots, latest) and needs_step and is_settled
}

// With nothing owed, a new shipment tests the step that she chose.
spec fn Drill.tests_chosen_step(self) -> Bool {
  if @progress.owed.is_empty() and @focus is some(chosen) { tests_step(@current.job, chosen) }
}

// The last step that's left to sign off is never passed over, whichever card she was on.
spec fn Drill.tests_last_step(self) -> Bool {
  is_free = @progress.owed.is_empty() and @focus is none and @current.number > 3
  every last: Step {
    if is_free and @progress.has_only_left(last) { tests_step(@current.job, last) }
  }
}

spec fn tests_step(job: Job, step: Step) -> Bool {
  any slip: Slip {
    slip.step == step and changes_price(job.card, job.lots, slip)
  }
}

// The first three are metric, unless she chose to convert units or has slipped in that.
spec fn Drill.starts_metric(self) -> Bool {
  if @current.number <= 3 {
    is_metric(@current.job.lots) or @focus == :units or @progress.owes(:units)
  }
}

// If she asked to stay, the card is either kept or said to be replaced. If not, it's neither.
spec fn Drill.heeds_staying(self) -> Bool { @is_staying == (@current.card_source is not :drawn) }

fn Drill.next_case(self, seed: Int) -> Case {
  var rng = random.stream(seed, 1)
  number = @current.number + 1
  level: Level = if number <= gentle_cases { :gentle } else { :full }
  aims = @progress.next_aims(@focus, level, edit rng)
  purpose: Purpose = if @progress.owed.is_empty() { :practice } else { :follow_up }

  if @is_staying {
    for aim in aims {
      job = build_on(@current.job.card, aim, level, seed, purpose) else continue
      return Case { number, job, seed, card_source: :kept(@current.carrier()) }
    }
  }

  job = build(aims[0], level, seed, purpose: purpose)
  Case { number, job, seed, card_source: if @is_staying { :replaced } else { :drawn } }
}

// The cases that have had a reply, oldest first.
pub fn Drill.finished(self) -> List<Case> {
  claim result == @past + [@current].filter(case => case.reply is not :waiting)

  if @current.reply is :waiting { @past } else { @past + [@current] }
}
