// What's saved in this browser: the drill, and a half-worked quote. Every open tab shows the same.
import json { Json }
import storage
import ./rules/drill { Case, Drill, Reply }
import ./rules/steps { Step }

// Everyone starts with the same shipment, so that it stays put until there's something to save.
const first_drill = Drill(1)

live saved = storage.slot("drill", first_drill)

pub live current = @saved.value.current
pub live progress = @saved.value.progress
pub live focus = @saved.value.focus
pub live is_staying = @saved.value.is_staying
pub live finished = @saved.value.finished()
pub live is_unreadable = @saved.is_unreadable

// What she has typed for the shipment that has this seed. It's saved apart from the drill, so that
// a keystroke can't write over a reply from another tab.
pub data Draft { seed: Int, notes: Text = "", weight: Text = "", price: Text = "" }
pub Draft is Json

live saved_draft = storage.slot("draft", Draft { seed: first_drill.current.seed })

pub live draft = if @saved_draft.value.seed == @current.seed {
  @saved_draft.value
} else {
  Draft { seed: @current.seed }
}

pub fn write_notes(notes: Str) { @saved_draft.set(Draft { ..@draft, notes }) }

pub fn write_weight(weight: Str) { @saved_draft.set(Draft { ..@draft, weight }) }

pub fn write_price(price: Str) { @saved_draft.set(Draft { ..@draft, price }) }

pub fn reply(seen: Case, given: Reply) { @saved.change(drill => drill.reply(seen, given)) }

pub fn advance() {
  seed = new_seed()
  @saved.change(drill => drill.advance(seed))
}

pub fn choose_focus(step: Step?) { @saved.change(drill => drill.focus = step) }

pub fn choose_to_stay(is_ticked: Bool) { @saved.change(drill => drill.is_staying = is_ticked) }

pub fn start_over() { @saved.set(Drill(new_seed())) }

fn new_seed() -> Int { Random.below(1_000_000_000) }
