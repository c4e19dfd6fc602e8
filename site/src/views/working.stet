import fields
import extra/data_table
import ../rules/diagnosis { diagnose }
import ../rules/finding { Finding }
import ../rules/job { Job }
import ../rules/marking { Answer }
import ../rules/pricing { quote }
import ../rules/steps { Step }
import ../rules/worksheet

type Mark = same | slipped | carried

// `beside` is her own figure if that was traced, and otherwise the cost of skipping the step.
data Line { title: Text, method: Text, figure: Text, beside: Text, mark: Mark }
Line is fields.Fields

pub view Working(job: Job, answer: Answer?) {
  live finding: Finding = answer.map(it => diagnose(job.card, job.lots, it)) else :untraced
  live is_traced = not @finding.reworkings().is_empty()
  live columns = [
    data_table.column("title", "Step", sortable: false),
    data_table.column("figure", "By the card", sortable: false, numeric: true),
    data_table.column(
      "beside",
      if @is_traced { "Yours, reworked" } else { "If skipped" },
      sortable: false,
      numeric: true,
    ),
  ]
  live table = data_table.table(
    Step.all.map(step => line(step, job, answer, @finding)),
    it => it.title,
    @columns,
  )

  <section class="paper" class.with-sizes={job.lots.any(lot => lot.has_inches())}>
    <h2>"The working"</h2>
    if @finding.reworkings() is [shown, _, ..] {
      <p class="muted possibility">"This shows one possibility: " <b>{shown.title()}</b> "."</p>
    }
    <data_table.Table table={@table} label="The working" cards={false} class="working">
      view cell(row, field) {
        match field {
          "title" => <div><b>{row.title}</b><small>{row.method}</small></div>
          "figure" => <span class="figure">{row.figure}</span>
          else => <span class="beside {row.mark.name}">{row.beside}</span>
        }
      }
    </data_table.Table>
  </section>
}

fn line(step: Step, job: Job, answer: Answer?, finding: Finding) -> Line {
  figure = worksheet.figure(step, job.lots, [], quote(job.card, job.lots))
  traced = worksheet.traced_figure(step, job.lots, finding)
  mark: Mark = if finding.likeliest().any(slip => slip.step == step) {
    :slipped
  } else if traced is not none and traced != figure {
    :carried
  } else {
    :same
  }

  beside = if finding.reworkings().is_empty() {
    worksheet.if_skipped(step, job, answer)
  } else {
    traced else "Not traced"
  }

  Line { title: step.title, method: worksheet.method(step, job), figure, beside, mark }
}
