// A plot's trees, basal area and volume per hectare, and the change in that volume.
import fields
import extra/data_table { column }
import ../desk
import ../rules/cells
import ../rules/exports
import ../rules/formats { two_decimals }
import ../rules/hectare { Interval, Stock, per_hectare }
import ../rules/review { Review }
import ../rules/stems { FormFactor, form_factor_label }
import ../rules/warnings
import ./download_button { DownloadButton, download }
import ./revision_table { RevisionTable }

data StockRow { visit: Text, trees: Text, basal_area: Text, volume: Text, awaiting: Int }
StockRow is fields.Fields

data IntervalRow {
  period: Text,
  opening: Text,
  grown: Text,
  new: Text,
  died: Text,
  missing: Text,
  closing: Text,
  written: Text,
  revised: Text,
}

IntervalRow is fields.Fields

pub view PerHectareReport(review: Review) {
  live per_ha = per_hectare(review, desk.form_factor)
  live waiting = review.awaiting_count()

  <section class="panel per-hectare">
    <header>
      <hgroup>
        <h3>"Plot {review.written.name} per hectare"</h3>
        if @per_ha.area is not none { <p>"The plot’s area is {two_decimals(@per_ha.area)} m²."</p> }
      </hgroup>
      <FormFactorField/>
      <DownloadButton
        label="Download every plot per hectare"
        on.click={download(
          "per-hectare.csv",
          exports.per_hectare_csv(desk.reviews, desk.form_factor),
        )}
      />
    </header>
    for reason in warnings.why_blank(review.written, @per_ha) {
      <p class="warning">{reason}</p>
    }
    if @waiting > 0 {
      <p class="warning">
        "These figures leave out {@waiting.with_noun("waiting tree", "waiting trees")}, so the totals are low."
      </p>
    }
    <StockTable review={review} stocks={@per_ha.stocks}/>
    if not @per_ha.intervals.is_empty() {
      <IntervalTable review={review} intervals={@per_ha.intervals}/>
    }
  </section>
}

view FormFactorField() {
  var refused: Text? = none
  live label = form_factor_label(desk.form_factor)

  fn set(typed: Str) {
    number = cells.read_decimal(typed.trim())
    if number is some(it) and FormFactor.of(it) is some(chosen) {
      desk.set_form_factor(chosen)
      @refused = none
    } else {
      @refused = Text(typed)
    }
  }

  <label>
    "Form factor"
    <input
      inputmode="decimal"
      aria-invalid={@refused is not none}
      value={@refused else @label}
      on.change={set(value)}
    />
  </label>
  if @refused is not none {
    <p class="danger" role="alert">
      "The form factor has to be a number from 0.30 to 0.70, so it’s still {@label}."
    </p>
  }
}

fn number_column(field: Str, label: Str) -> data_table.Column {
  column(field, label, sortable: false, numeric: true)
}

view StockTable(review: Review, stocks: List<Stock>) {
  live rows = List.filled_by(stocks.size, visit => StockRow {
    visit: review.written.visits[visit].label,
    trees: two_decimals(stocks[visit].trees),
    basal_area: two_decimals(stocks[visit].basal_area),
    volume: two_decimals(stocks[visit].volume),
    awaiting: review.awaiting_count(),
  })

  live columns = [
    column("visit", "Visit"),
    number_column("trees", "Living trees/ha"),
    number_column("basal_area", "Basal area, m²/ha"),
    number_column("volume", "Volume, m³/ha"),
    number_column("awaiting", "Awaiting crew"),
  ]
  live table = data_table.table(@rows, row => row.visit, @columns)

  <div class="stocks">
    <data_table.Table table={@table} label="Each visit, per hectare"/>
    if @table.page_count > 1 { <data_table.Footer table={@table}/> }
  </div>
}

view IntervalTable(review: Review, intervals: List<Interval>) {
  live rows = List.filled_by(intervals.size, from => row_for(review, from, intervals[from]))
  live columns = [
    column("period", "Visits"),
    number_column("opening", "Opening"),
    number_column("grown", "Grown"),
    number_column("new", "New"),
    number_column("died", "Died"),
    number_column("missing", "Missing"),
    number_column("closing", "Closing"),
    number_column("written", "Net as written, /yr"),
    number_column("revised", "Net revised, /yr"),
  ]
  live table = data_table.table(@rows, row => row.period, @columns)

  <div class="intervals">
    <h4>"Volume between visits, in m³/ha"</h4>
    <RevisionTable table={@table} label="Volume per hectare between visits"/>
    <small class="muted">
      "Opening + grown + new − died − missing = closing. A new tree has a diameter only at the later visit. "
      "A missing one has it only at the earlier, and isn’t marked dead at the later."
    </small>
  </div>
}

fn row_for(review: Review, from: Size, interval: Interval) -> IntervalRow {
  IntervalRow {
    period: formats.period(review.written, from, from + 1),
    opening: two_decimals(interval.opening),
    grown: two_decimals(interval.flows?.grown),
    new: two_decimals(interval.flows?.new),
    died: two_decimals(interval.flows?.died),
    missing: two_decimals(interval.flows?.missing),
    closing: two_decimals(interval.closing),
    written: two_decimals(interval.net_as_written),
    revised: two_decimals(interval.net),
  }
}
