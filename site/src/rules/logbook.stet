// Sums up the shipments that have been answered.
import ./diagnosis { diagnose }
import ./drill { Case }
import ./pricing { quote }
import ./units { Cents }

// `short` and `over` add up how far her prices were below and above the right ones.
pub data Tally { quoted: Int = 0, right: Int = 0, short: Cents = 0, over: Cents = 0 }

// How far her price was above the right one, or 0 if she gave none.
spec fn excess(case: Case) -> Int {
  :quoted(answer) = case.reply else return 0
  answer.price - quote(case.job.card, case.job.lots).pricing.total
}

spec fn is_right(case: Case) -> Bool {
  case.reply is :quoted(answer) and answer.matches(quote(case.job.card, case.job.lots))
}

spec fn is_tally_of(sums: Tally, cases: [Case]) -> Bool {
  sums.quoted == cases.count(case => case.reply is :quoted(_))
    and sums.right == cases.count(case => is_right(case))
    and sums.short == cases.sum(case => max(0, -excess(case)))
    and sums.over == cases.sum(case => max(0, excess(case)))
}

pub fn tally(cases: [Case]) -> Tally {
  claim is_tally_of(result, cases)

  var sums = Tally {}
  for position, case in cases {
    invariant is_tally_of(sums, cases[..position])

    answer = case.answer() else continue
    right = quote(case.job.card, case.job.lots)
    sums.quoted += 1
    if answer.matches(right) { sums.right += 1 }
    sums.short += max(0, right.pricing.total - answer.price)
    sums.over += max(0, answer.price - right.pricing.total)
  }

  sums
}

pub fn outcome(case: Case) -> Text {
  answer = case.answer() else return "Not quoted"
  finding = diagnose(case.job.card, case.job.lots, answer)
  if finding is :right { return "Right" }
  if finding.reworkings().is_empty() { return "Wrong, with no usual slip" }
  finding.reworkings().map(it => it.title()).join(" or ")
}
