// The trees for the crew to go back to, and a place to enter what they find.
import icons { Icon }
import time { Date }
import extra/data_table { column }
import ../desk
import ../rules/cells
import ../rules/errands { Errand, errands_in }
import ../rules/exports
import ../rules/formats
import ../rules/places { identity }
import ../rules/plot { Plot }
import ../rules/reading { Reading }
import ../rules/review { Order, Review }
import ../rules/wording
import ../verdicts
import ./download_button { DownloadButton, download }
import ./plot_map { PlotMap }

// Tells one order from another without any index, since a paste that adds a tree moves those.
data OrderKey { plot: Text, tree: (Int, Int), visit: Date, reading: Reading?, symptom: Text }

fn key_of(plot: Plot, order: Order) -> OrderKey {
  OrderKey {
    plot: plot.name,
    tree: identity(plot.trees[order.oddity.tree]),
    visit: plot.visits[order.visit].date,
    reading: order.oddity.reading,
    symptom: wording.symptom(order.oddity),
  }
}

// What she has typed and not yet saved for each order. It's kept here so that it outlasts a look at
// another section.
var unsaved = Map<OrderKey, Text>()

pub view FieldList() {
  if desk.awaiting_count == 0 {
    <div class="empty">
      <Icon name={icons.ruler}/>
      <h2>"No tree awaits remeasurement"</h2>
      <p>
        "When no explanation convinces you, order a remeasurement, and the tree will be listed here."
      </p>
    </div>
    return
  }

  <section class="report" tabindex="-1">
    <header>
      <hgroup>
        <h2>"{desk.awaiting_count.with_noun("tree", "trees")} to remeasure"</h2>
        <p>
          "Give each new diameter in cm, or “dead”. It stands in for the value at the visit that’s listed."
        </p>
      </hgroup>
      <button on.click={Window.print()}><Icon name={icons.printer}/>"Print"</button>
      <DownloadButton
        label="Download list"
        on.click={download("field-list.csv", exports.field_list_csv(desk.reviews))}
      />
    </header>
    for review in desk.reviews key review.written.name {
      if review.orders.size > 0 { <PlotErrands review={review}/> }
    }
  </section>
}

view PlotErrands(review: Review) {
  live plot = review.cleaned
  live errands = errands_in(review)
  live columns = [
    column("tree", "Tree", sortable: false),
    column("row", "Row", sortable: false),
    column("position", "Position", sortable: false),
    column("task", "What to do", sortable: false, cell_class: "wrap"),
    column("visit", "For the visit of", sortable: false),
    column("result", "New diameter", has_data: false),
  ]

  // They're all on one page, so that they're all printed.
  live query = data_table.Query { page_size: max(1, @errands.size) }
  live table = data_table.table(@errands, errand => errand.tree, @columns, @query)

  <div class="panel errands">
    <figure>
      <figcaption>"Plot {@plot.name}"</figcaption>
      <PlotMap plot={@plot} visit={@plot.visits.size - 1} marked={review.orders.keys()}/>
    </figure>
    <data_table.Table table={@table} label="Trees to remeasure in plot {@plot.name}">
      view cell(errand, field) {
        match field {
          "tree" => <span class="tree-tag odd">{errand.tree}</span>
          "task" => <span>"{errand.task} " <small class="muted">{errand.reason}</small></span>
          "visit" => "{formats.long_date(errand.visit)}"
          "result" => <ResultForm review={review} errand={errand}/>
          else => "{@table.cell_text(errand, field)}"
        }
      }
    </data_table.Table>
  </div>
}

view ResultForm(review: Review, errand: Errand) {
  live order = review.orders.get(errand.index) else panic("each errand has an order")
  live order_key = key_of(review.written, @order)
  live typed = @unsaved.get(@order_key) else ""
  live reading = cells.read_reading(@typed.trim(), false)
  live name = "tree {errand.tree} in plot {errand.plot}"

  fn save() {
    (answered, report) = (@order_key, review.report_on(errand.index, @reading else return))
    verdicts.give(review.cleaned, report.oddity, report.decision)
    if desk.verdicts.last() == report { _ = @unsaved.swap_remove(answered) }
  }

  <form on.submit={save()}>
    <input
      aria-label="New diameter of {@name}"
      aria-invalid={@reading is none and not @typed.is_blank()}
      placeholder="cm"
      value={@typed}
      on.input={@unsaved[@order_key] = value}
    />
    <button aria-label="Save {@name}" disabled={@reading is none}>"Save"</button>
  </form>
}
