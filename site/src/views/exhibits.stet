// The evidence about an oddity, which previews the repair that's picked.
import ../rules/oddity { Oddity }
import ../rules/plot { Plot }
import ../rules/repair { Repair }
import ./chart { TreeChart }
import ./neighbor_table { NeighborTable }
import ./plot_map { PlotMap }

pub view Exhibits(plot: Plot, oddity: Oddity, repair: Repair?) {
  live repaired = repair?.preview(plot) else plot
  live visit = repair?.first_visit else oddity.visit

  <div class="exhibits">
    <figure class="panel">
      <figcaption>"Diameter in cm"</figcaption>
      <TreeChart
        plot={plot}
        repaired={@repaired}
        oddity={oddity}
        partner={partner_of(oddity.tree, repair)}
      />
      <p class="legend">
        <span class="key-odd">"As it stands"</span>
        <span class="key-mended">"If repaired"</span>
        <span class="key-plain">"Neighbors"</span>
      </p>
    </figure>
    <figure class="panel">
      <figcaption>"The plot in {plot.visits[@visit].label}"</figcaption>
      <PlotMap
        plot={plot}
        visit={@visit}
        focus={oddity.tree}
        marked={[oddity.tree]}
        moves={repair?.moves() else []}
      />
      <p class="legend">"Rings are past visits. Arrows show the repair."</p>
    </figure>
    <div class="panel full-width">
      <NeighborTable
        plot={plot}
        repaired={@repaired}
        oddity={oddity}
        touched={repair?.trees() else []}
      />
    </div>
  </div>
}

// The other tree, if the repair is between two.
fn partner_of(tree: Size, repair: Repair?) -> Size? {
  [a, b] = (try repair).trees() else return none
  if a == tree { b } else { a }
}
