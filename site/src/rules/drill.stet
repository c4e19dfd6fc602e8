// One trainee's run of shipments. This is all that the page saves.
import json { Json }
import random
import ./builder { Job, Level, build }
import ./marking { Answer }
import ./progress { Progress }
import ./rework { changes_price }
import ./steps { Step }

pub const cases_kept = 200
const gentle_cases = 3

pub type Reply = waiting | quoted(Answer) | gave_up

// `seed` picks the customer and the wording of their message.
pub data Case { number: Int, job: Job, seed: Int, reply: Reply = :waiting }

pub fn Case.answer(self) -> Answer? {
  if @reply is :quoted(answer) { answer } else { none }
}

pub type Drill {
  pub readonly progress: Progress,
  pub readonly current: Case,
  pub readonly past: List<Case>,
  pub focus: Step?,
}

pub Drill is Json

pub fn Drill.new(seed: Int) -> Drill {
  first = Case { number: 1, job: build(:no_bulk, :gentle, seed), seed }
  Drill { progress: Progress(), current: first, past: [], focus: none }
}

// `number` says which case she was looking at, since another tab may have moved on.
pub fn Drill.reply(edit self, number: Int, reply: Reply) {
  // A case is marked once, so an answer can't be sent again after its working has been seen.
  spec is_open = number == old @current.number and old @current.reply is :waiting
  claim if is_open { @current.reply == reply } else { identical(self, old self) }
  claim if reply is not :quoted(_) { identical(@progress, old @progress) }

  if number != @current.number or @current.reply is not :waiting { return }
  @current.reply = reply
  if reply is :quoted(answer) { @progress.record(@current.job, answer) }
}

// Moves on to a new case, if this one has had its reply.
pub fn Drill.advance(edit self, seed: Int) {
  claim identical(@progress, old @progress)
  claim @current.reply is :waiting
  claim if old @current.reply is :waiting { identical(self, old self) }

  // While a slip is owed, every new shipment is one on which the latest would change the price.
  claim if old @current.reply is not :waiting and @progress.owed.first() is some(latest) {
    changes_price(@current.job.card, @current.job.lots, latest)
  }

  if @current.reply is :waiting { return }

  var rng = random.stream(seed, 1)
  aim = @progress.next_aim(@focus, edit rng)
  number = @current.number + 1
  level: Level = if number <= gentle_cases { :gentle } else { :full }
  next = Case { number, job: build(aim, level, seed), seed }

  @past.push(replace(edit @current, next))
  if @past.size > cases_kept { @past.remove(0) }
}

// The cases that have had a reply, oldest first.
pub fn Drill.finished(self) -> List<Case> {
  if @current.reply is :waiting { @past } else { @past + [@current] }
}
