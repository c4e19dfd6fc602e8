// The drill that's saved in this browser. Every open tab shows the same one.
import storage
import ./rules/drill { Case, Drill, Reply }
import ./rules/steps { Step }

// Everyone starts with the same shipment, so that it stays put until there's something to save.
const first_seed = 1

live saved = storage.slot("drill", Drill(first_seed))

pub live current = @saved.value.current
pub live progress = @saved.value.progress
pub live focus = @saved.value.focus
pub live finished = @saved.value.finished()

pub fn reply(seen: Case, given: Reply) { @saved.change(drill => drill.reply(seen, given)) }

pub fn advance() {
  seed = new_seed()
  @saved.change(drill => drill.advance(seed))
}

pub fn choose_focus(step: Step?) { @saved.change(drill => drill.focus = step) }

pub fn start_over() { @saved.set(Drill(new_seed())) }

fn new_seed() -> Int { Random.below(1_000_000_000) }
