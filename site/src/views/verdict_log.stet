// Every verdict so far, newest first, with a way to take each back.
import fields
import extra/data_table { DataTable, column }
import ../desk
import ../rules/plot { Plot }
import ../rules/review { Verdict, can_withdraw }
import ../rules/wording
import ../verdicts

data Row { number: Size, plot: Text, oddity: Text, decision: Text }
Row is fields.Fields

pub view VerdictLog() {
  live rows = rows_for(desk.verdicts, desk.plots)
  live columns = [
    column("number", "No."),
    column("plot", "Plot", filter: true),
    column("oddity", "Oddity"),
    column("decision", "Verdict", cell_class: "wrap"),
    data_table.actions_column("Take back", width: 120),
  ]
  live table = data_table.table(@rows, row => "{row.number}", @columns, default_sort: "-number")

  <section class="report">
    <header>
      <hgroup>
        <h2>"Verdicts"</h2>
        <p>"You can take any of these back, unless a later one is about the same trees."</p>
      </hgroup>
    </header>
    <div class="panel log">
      <DataTable table={@table} label="Your verdicts" empty="You haven’t given a verdict yet.">
        view cell(row, field) {
          if field == "actions" {
            <button
              class="small"
              aria-label="Take back verdict {row.number}"
              disabled={not can_withdraw(desk.verdicts, row.number - 1)}
              on.click={verdicts.withdraw(row.number - 1)}
            >
              "Take back"
            </button>
          } else {
            "{@table.cell_text(row, field)}"
          }
        }
      </DataTable>
    </div>
  </section>
}

fn rows_for(given: [Verdict], plots: [Plot]) -> List<Row> {
  var rows = List<Row>()
  for index, verdict in given {
    plot = plots.first_where(plot => verdict.fits(plot)) else continue
    rows.push(Row {
      number: index + 1,
      plot: plot.name,
      oddity: wording.headline(plot, verdict.oddity),
      decision: wording.decision(plot, verdict.decision),
    })
  }

  rows
}
