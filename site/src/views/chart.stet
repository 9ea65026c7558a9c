// Charts of diameter against time.
import ../rules/norms { median }
import ../rules/oddity { Oddity }
import ../rules/plot { Plot }
import ../rules/reading { Reading }
import ./axes { Axes }

const neighbor_count = 8

// Draws the odd tree among its neighbors, as it stands and as it would be after a repair.
pub view TreeChart(plot: Plot, repaired: Plot, oddity: Oddity, partner: Size?) {
  live neighbors = plot.neighbors(oddity.tree, neighbor_count).filter(tree => tree != partner)
  live subjects = [partner, some(oddity.tree)].filter_map(tree => tree)
  live scale = scale_for(plot, repaired, @neighbors + @subjects)

  <Frame
    plot={plot}
    scale={@scale}
    label="The diameters of this tree and its neighbors at each visit"
  >
    if @subjects.any(tree => (plot.history(tree) + repaired.history(tree)).has(Reading.dead)) {
      <text class="tick" x={axes.left - 10.0} y={axes.dead_lane}>"dead"</text>
    }
    for tree in @neighbors {
      <polyline class="neighbor" points={@scale.line(plot, tree)}/>
    }
    for tree in @subjects {
      <g class.partner={tree == partner} class.subject={tree == oddity.tree}>
        <g class="before"><Trace plot={plot} scale={@scale} tree={tree}/></g>
        <g class="after"><Trace plot={repaired} scale={@scale} tree={tree}/></g>
        <Labels plot={plot} repaired={repaired} scale={@scale} tree={tree}/>
      </g>
    }
  </Frame>
}

// Draws a line for each of `trees`.
pub view StandChart(
  plot: Plot,
  scale: Axes,
  trees: List<Size>,
  odd: List<Size>,
  mended: List<Size> = [],
) {
  <Frame plot={plot} scale={scale} label="The diameter of each tree at each visit">
    for tree in trees {
      <polyline
        class={if odd.has(tree) { "odd" } else if mended.has(tree) { "mended" } else { "neighbor" }}
        points={scale.line(plot, tree)}
      />
    }
  </Frame>
}

// A scale for these trees before and after a change. It leaves out the wild values, which are over
// twice the median of every visit.
pub fn scale_for(before: Plot, after: Plot, trees: [Size], width: F64 = 380.0) -> Axes {
  var diameters = List<F64>(), limit = 0.0
  for visit in 0..after.visits.size {
    measured = trees.filter_map(tree => after.cm(tree, visit))
    if not measured.is_empty() { limit = max(limit, 2.0 * median(measured)) }
    diameters += measured + trees.filter_map(tree => before.cm(tree, visit))
  }

  Axes(after, diameters.filter(cm => cm <= limit), width)
}

view Frame(plot: Plot, scale: Axes, label: Str, children: view()) {
  <svg class="chart" viewBox="0 0 {scale.width} {axes.height}" role="img" aria-label={label}>
    for index, cm in scale.ticks() key index {
      <line
        class="rule"
        x1={axes.left - 8.0}
        x2={scale.right() + 8.0}
        y1={scale.y(cm)}
        y2={scale.y(cm)}
      />
      <text class="tick" x={axes.left - 14.0} y={scale.y(cm)}>{cm.to_fixed(0)}</text>
    }
    for visit in scale.labeled_visits(plot) {
      <text class="year" x={scale.x(visit)} y={axes.height - 11.0}>{plot.visits[visit].label}</text>
    }
    children()
  </svg>
}

view Trace(plot: Plot, scale: Axes, tree: Size) {
  <polyline points={scale.line(plot, tree)}/>
  for visit, known in plot.history(tree) key visit {
    reading = known else continue
    if reading.cm() is some(cm) {
      <circle cx={scale.x(visit)} cy={scale.y(cm)} r="3.5"/>
    } else {
      <path d="M{scale.x(visit) - 4.0},{axes.dead_lane - 4.0} l8,8 m0,-8 l-8,8"/>
    }
  }
}

// Names the line, and gives each value that the repair would change.
view Labels(plot: Plot, repaired: Plot, scale: Axes, tree: Size) {
  for visit, known in plot.history(tree) key visit {
    reading = known else continue
    if reading == repaired.reading(tree, visit) { continue }
    y = reading.cm().map(cm => scale.y(cm)) else axes.dead_lane
    side = if visit == 0 { 26.0 } else { -26.0 }
    <text class="suspect" x={scale.x(visit) + side} y={y}>{reading.label()}</text>
  }

  last = repaired.history(tree).find_last_where(reading => reading is some(:alive(_))) else return
  cm = repaired.cm(tree, last) else return

  <text class="name" x={scale.x(last) + 8.0} y={scale.y(cm)}>{plot.trees[tree].tag}</text>
}
