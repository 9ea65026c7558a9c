// The evidence about an oddity, which previews the repair that's picked.
import ../rules/oddity { Oddity }
import ../rules/plot { Plot }
import ../rules/repair { Repair }
import ./chart { TreeChart }

pub view Exhibits(plot: Plot, oddity: Oddity, repair: Repair?) {
  live repaired = repair?.preview(plot) else plot

  <div class="exhibits">
    <figure class="panel">
      <figcaption>"Diameter in cm"</figcaption>
      <TreeChart
        plot={plot}
        repaired={@repaired}
        oddity={oddity}
        partner={partner_of(oddity.tree, repair)}
      />
      <p class="legend">
        <span class="key-odd">"As it stands"</span>
        <span class="key-mended">"If repaired"</span>
        <span class="key-plain">"Neighbors"</span>
      </p>
    </figure>
  </div>
}

// The other tree, if the repair is between two.
fn partner_of(tree: Size, repair: Repair?) -> Size? {
  [a, b] = (try repair).change.trees() else return none
  if a == tree { b } else { a }
}
