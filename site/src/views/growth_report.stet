// A plot's growth as the crews wrote it, and as the verdicts revise it.
import fields
import extra/data_table { column }
import ../desk
import ../rules/exports
import ../rules/formats
import ../rules/growth { Growth }
import ../rules/review { Review }
import ../rules/thin_visits { thin_visits }
import ../rules/warnings
import ./chart { StandChart, scale_for }
import ./download_button { DownloadButton, download }
import ./per_hectare { PerHectareReport }
import ./revision_table { RevisionTable }

data Row {
  period: Text,
  written: Text,
  revised: Text,
  basal_area: Text,
  used: Int,
  awaiting: Int,
  dead: Int,
  unpaired: Int,
}

Row is fields.Fields

pub view GrowthReport() {
  var name = desk.plots.first()?.name else ""
  live review = desk.reviews.first_where(it => it.written.name == @name) else desk.reviews.first()

  <section class="report">
    <header>
      <hgroup>
        <h2>"Plot growth"</h2>
        <p>
          "Trees that await remeasurement are left out of these charts and estimates, and counted by themselves."
        </p>
      </hgroup>
      <select aria-label="Plot" value={edit @name}>
        for plot in desk.plots key plot.name {
          <option value={plot.name}>"Plot {plot.name}"</option>
        }
      </select>
      <DownloadButton
        label="Download every plot"
        on.click={download("plot-growth.csv", exports.growth_csv(desk.reviews))}
      />
    </header>
    if @review is some(review) {
      for visit in thin_visits(review.written) key visit.date {
        <p class="alert warning">{warnings.thin_visit(visit)}</p>
      }
      <QueueWarning count={review.queue().size}/>
      if review.written.visits.size < 2 {
        <p class="empty">"This plot has only one visit, so its growth isn’t known yet."</p>
      } else {
        <GrowthTable review={review}/>
      }
      <PerHectareReport review={review}/>
      if review.written.visits.size >= 2 { <BeforeAndAfter review={review}/> }
    }
  </section>
}

view QueueWarning(count: Int) {
  if count > 0 {
    <p class="alert warning">
      "This plot still has {count.with_noun("odd tree", "odd trees")} in the queue, so its figures may change."
    </p>
  }
}

view BeforeAndAfter(review: Review) {
  live trees = review.written.all_trees().filter(tree => not review.is_awaiting(tree))
  live scale = scale_for(review.written, review.cleaned, @trees, width: 560.0)
  live changed = @trees.filter(tree => review.written.history(tree) != review.cleaned.history(tree))

  <div class="before-and-after">
    <figure class="panel as-written">
      <figcaption>"Diameters in cm, as written"</figcaption>
      <StandChart
        plot={review.written}
        scale={@scale}
        trees={@trees}
        odd={odd_trees(Review(review.written, []))}
      />
      <p class="legend">
        <span class="key-odd">"Odd, and cut off if too tall"</span>
        <span class="key-plain">"Other trees"</span>
      </p>
    </figure>
    <figure class="panel revised">
      <figcaption>"After your verdicts"</figcaption>
      <StandChart
        plot={review.cleaned}
        scale={@scale}
        trees={@trees}
        odd={odd_trees(review)}
        mended={@changed}
      />
      <p class="legend">
        <span class="key-odd">"Still in the queue"</span><span class="key-mended">"Changed"</span>
      </p>
    </figure>
  </div>
}

fn odd_trees(review: Review) -> List<Size> { review.queue().map(oddity => oddity.tree) }

view GrowthTable(review: Review) {
  live rows =
    List.filled_by(review.written.visits.size - 1, earlier => row_for(review, earlier + 1))
  live columns = [
    column("period", "Visits"),
    column("written", "As written, cm/yr", sortable: false, numeric: true),
    column("revised", "Revised, cm/yr", sortable: false, numeric: true),
    column("basal_area", "Basal area, cm²/yr", sortable: false, numeric: true),
    column("used", "Trees used"),
    column("awaiting", "Awaiting crew"),
    column("dead", "Dead"),
    column("unpaired", "Unpaired"),
  ]
  live table = data_table.table(@rows, row => row.period, @columns)

  <div class="panel growth">
    <RevisionTable table={@table} label="Growth between visits"/>
    <small class="muted">
      "Growth is the mean for a tree that was alive at both visits, ± its standard error. "
      "An unpaired tree has no diameter at one of the two."
    </small>
  </div>
}

fn row_for(review: Review, visit: Size) -> Row {
  revised = growth.revised(review, visit)
  Row {
    period: formats.period(review.written, visit - 1, visit),
    written: estimate(growth.as_written(review, visit)),
    revised: estimate(revised),
    basal_area: revised.basal_area_rate()?.to_fixed(1) else "–",
    used: revised.survivors.size,
    awaiting: revised.awaiting,
    dead: revised.dead,
    unpaired: revised.unpaired,
  }
}

fn estimate(grown: Growth) -> Text {
  rate = grown.diameter_rate() else return "–"
  error = grown.standard_error() else return rate.to_fixed(2)
  "{rate.to_fixed(2)} ± {error.to_fixed(2)}"
}
