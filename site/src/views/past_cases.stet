// The table of answered shipments, any of which can be opened again.
import fields
import extra/data_table { DataTable }
import widgets/dialog { Dialog }
import ../rules/drill { Case }
import ../rules/logbook { outcome }
import ../rules/pricing { quote }
import ../rules/story { tell }
import ../rules/units { Cents, dollars }
import ./message { Message }
import ./rate_card { RateCard }
import ./review { Review }
import ./verdict { Verdict }

data Entry {
  number: Int,
  customer: Text,
  given: Cents?,
  price: Cents,
  outcome: Text,
  is_right: Bool,
}

Entry is fields.Fields

const columns: List<data_table.Column> = [
  data_table.column("number", "Shipment"),
  data_table.column("customer", "Customer"),
  data_table.column("given", "You quoted", numeric: true, searchable: false),
  data_table.column("price", "Right price", numeric: true, searchable: false),
  data_table.column("outcome", "Result", filter: true),
]

fn entry(case: Case) -> Entry {
  right = quote(case.job.card, case.job.lots)
  Entry {
    number: case.number,
    customer: tell(case.seed, case.job.lots).customer.company,
    given: case.answer()?.price,
    price: right.pricing.total,
    outcome: outcome(case),
    is_right: case.answer()?.matches(right) else false,
  }
}

pub view PastCases(cases: [Case]) {
  var opened: Case? = none
  live entries = cases.map(entry)
  live table = data_table.table(@entries, it => "{it.number}", columns, default_sort: "-number")

  fn open(number: Int) { @opened = cases.first_where(case => case.number == number) }

  <section class="paper">
    <h2>"Shipments"</h2>
    <DataTable
      table={@table}
      label="Shipments"
      empty="Send a quote, and it will be listed here."
      class="past"
    >
      view cell(row, field) {
        match field {
          "number" => <button class="link" on.click={open(row.number)}>"No. {row.number}"</button>
          "given" => if row.given is some(given) { "{dollars(given)}" } else { "None" }
          "price" => "{dollars(row.price)}"
          "outcome" => <span
            class="result"
            class.success={row.is_right}
            class.danger={row.given is not none and not row.is_right}
          >
            {row.outcome}
          </span>
          else => "{row.customer}"
        }
      }
    </DataTable>
  </section>
  if @opened is some(case) { <Reopened case={case} on.close={@opened = none}/> }
}

view Reopened(case: Case, on.close) {
  <Dialog class="reopened" aria-label="Shipment {case.number}" on.close={on.close()}>
    <div class="desk">
      <Message case={case}/>
      <RateCard case={case}/>
      <Verdict case={case}><button on.click={on.close()}>"Back to the logbook"</button></Verdict>
    </div>
    <Review case={case}/>
  </Dialog>
}
