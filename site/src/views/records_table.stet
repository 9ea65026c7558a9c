// The cleaned records, to search and to download.
import extra/data_table { DataTable, column }
import ../desk
import ../rules/exports
import ../rules/records { clean_records }
import ./download_button { DownloadButton, download }

pub view RecordsTable() {
  var shows_only_changes = false
  live all = desk.reviews.flat_map(review => clean_records(review, desk.form_factor))
  live changed = @all.filter(record => record.is_changed)
  live rows = if @shows_only_changes { @changed } else { @all }
  live has_heights = desk.plots.any(plot => plot.has_heights())
  live columns = [
    column("plot", "Plot", filter: true),
    column("tree", "Tree"),
    column("visit", "Visit", filter: true),
    column("original", "As written", sortable: false, numeric: true),
    column("diameter", "Diameter, cm", sortable: false, numeric: true),
    column(
      "pasted_height",
      "Height as written",
      sortable: false,
      hidden: not @has_heights,
      numeric: true,
    ),
    column("height", "Height, m", sortable: false, hidden: not @has_heights, numeric: true),
    column("estimated", "Estimated", sortable: false, hidden: not @has_heights),
    column("volume", "Volume, m³", sortable: false, hidden: not @has_heights, numeric: true),
    column("change", "Change"),
    column("standing", "Standing", filter: true),
  ]
  live table =
    data_table.table(@rows, record => "{record.plot}/{record.tree}/{record.visit}", @columns)

  <section class="report">
    <header>
      <hgroup>
        <h2>"Cleaned records"</h2>
        <p>
          "{@all.size.with_noun("record", "records")}, {@changed.size} changed. What the crew wrote is always kept."
        </p>
      </hgroup>
      <DownloadButton
        label="Download records"
        on.click={download(
          "cleaned-records.csv",
          exports.records_csv(desk.reviews, desk.form_factor),
        )}
      />
    </header>
    <div class="panel records">
      <DataTable table={@table} label="Records" empty="No record has been changed yet.">
        view filters() {
          <label>
            <input type="checkbox" role="switch" checked={edit @shows_only_changes}/>"Only changes"
          </label>
        }
        view cell(record, field) {
          match field {
            "tree" => <span class="tree-tag">{record.tree}</span>
            "diameter" if record.is_changed => <ins>{record.diameter}</ins>
            else => "{@table.cell_text(record, field)}"
          }
        }
      </DataTable>
      <small class="muted">
        if @has_heights {
          "A tree has no height or volume if it’s dead, waiting or without a diameter. "
          "Nor has one that needs an estimate, if its visit has usable heights for fewer than three different diameters."
        } else {
          "These visits have no heights, so the trees have no volumes."
        }
      </small>
    </div>
  </section>
}
