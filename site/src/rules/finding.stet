// What an answer was traced to, and what that says about each step.
import ./pricing { Quote }
import ./steps { Slip, Step }

// Which digits of an unrounded weight she priced: all that her calculator showed, just those that
// she wrote down, or some other number of places. They're tried in this order.
pub type Digits = in_full | as_written | to_places

// The slips that she's told of, and her working. That's just what those slips give, unless one of
// the last two fields says otherwise.
pub data Reworking {
  slips: List<Slip>,
  quote: Quote,
  digits: Digits = :in_full,

  // The slips would claim a break, but only as they have the wrong band, and she didn't claim it.
  leaves_false_break: Bool = false,
}

pub fn Reworking.title(self) -> Text { @slips.map(slip => slip.title).join(" + ") }

// A list of reworkings has the likeliest first, and is never empty.
pub type Finding =
  | right
  | traced(List<Reworking>)  // These give both of the answer's figures.
  | weight_traced(List<Reworking>)  // These give its weight, but not its price.
  | in_weight  // The price is the right one, or else is right for the weight that was given.
  | in_price  // The weight is right.
  | untraced

pub fn Finding.reworkings(self) -> [Reworking] {
  claim if self is :traced(found) | :weight_traced(found) { result == found } else { result == [] }

  match self {
    :traced(found) | :weight_traced(found) => found
    else => []
  }
}

pub fn Finding.likeliest(self) -> List<Slip> {
  claim result == (if @reworkings().first() is some(first) { first.slips } else { [] })

  @reworkings().first()?.slips else []
}

// How many slips she must have made in this step, whichever of the reworkings is hers.
pub fn Finding.sure_slips(self, step: Step) -> Size {
  claim every it in @reworkings() { result <= it.slips.count(slip => slip.step == step) }
  claim every it in @reworkings() {
    if it.slips is [slip] and slip.step != step { result == 0 }
  }

  claim if @reworkings().is_empty() {
    result == 0
  } else {
    any it in @reworkings() { result == it.slips.count(slip => slip.step == step) }
  }

  @reworkings().map(it => it.slips.count(slip => slip.step == step)).min() else 0
}

// The steps that keep their credits only because her figures can't tell which slip was hers.
pub fn Finding.steps_in_doubt(self) -> List<Step> {
  suspects = @suspects()
  Step.all.filter(step => @sure_slips(step) == 0 and suspects.any(slip => slip.step == step))
}

// Every slip that she may have made, each once, starting with the likeliest.
pub fn Finding.suspects(self) -> List<Slip> {
  claim if self is :right { result.is_empty() }
  claim every slip: Slip {
    result.has(slip) == @reworkings().any(it => it.slips.has(slip))
  }

  claim @likeliest().is_empty() or result.first() == @likeliest().first()

  named = @reworkings().flat_map(reworking => reworking.slips)
  prove every slip: Slip {
    named.has(slip) == @reworkings().any(it => it.slips.has(slip))
  }

  prove if not @likeliest().is_empty() { named.first() == @likeliest().first() } by {
    spec all = @reworkings()
    prove all[..1].flat_map(reworking => reworking.slips) == all[0].slips
  }

  var suspects = List<Slip>()
  for position, slip in named {
    invariant every other: Slip { suspects.has(other) == named[..position].has(other) }
    invariant suspects.first() == named[..position].first()

    if not suspects.has(slip) { suspects.push(slip) }
  }

  suspects
}
