// Sums up the shipments that have been answered.
import ./diagnosis { diagnose }
import ./drill { Case }
import ./pricing { quote }
import ./units { Cents }

// `short` and `over` add up how far her prices were below and above the right ones.
pub data Tally { quoted: Int = 0, right: Int = 0, short: Cents = 0, over: Cents = 0 }

pub fn tally(cases: [Case]) -> Tally {
  var sums = Tally {}
  for case in cases {
    answer = case.answer() else continue
    right = quote(case.job.card, case.job.lots)
    sums.quoted += 1
    if answer.matches(right) { sums.right += 1 }
    sums.short += max(0, right.pricing.total - answer.price)
    sums.over += max(0, answer.price - right.pricing.total)
  }

  sums
}

pub fn outcome(case: Case) -> Text {
  answer = case.answer() else return "Not quoted"
  finding = diagnose(case.job.card, case.job.lots, answer)
  if finding is :right { return "Right" }
  finding.reworkings().first()?.title() else "Wrong, with no usual slip"
}
