// A plot from above, with each tree cut across at breast height to show its rings.
import ../rules/norms { median }
import ../rules/plot { Plot, Tree }

const spacing = 48.0
const typical_radius = 12.5
const max_radius = 22.0
const max_rows = 8
const max_positions = 10

// A run of rows or of positions.
data Span { first: Int, count: Int }

// The part of a plot that's drawn.
data Patch { rows: Span, positions: Span }

// With a `focus`, a large plot is cut down to the part round that tree. `moves` are drawn as
// arrows.
pub view PlotMap(
  plot: Plot,
  visit: Size,
  marked: List<Size>,
  focus: Size? = none,
  moves: List<(Size, Size)> = [],
) {
  live patch = patch_around(plot, focus)
  live drawn = plot.all_trees().filter(tree => @patch.has(plot.trees[tree]))
  live scale = radius_per_cm(plot, visit)

  <svg
    class="map"
    viewBox="0 0 {spacing * F64(@patch.positions.count)} {spacing * F64(@patch.rows.count)}"
    role="img"
    aria-label="A map of plot {plot.name}"
  >
    for tree in @drawn {
      (x, y) = @patch.center(plot.trees[tree])
      <g class="stump" class.marked={marked.has(tree)} transform="translate({x} {y})">
        <Stump plot={plot} tree={tree} visit={visit} scale={@scale}/>
        <text x="-17" y="-15">{plot.trees[tree].tag}</text>
      </g>
    }
    for (from, to) in moves key (from, to) {
      <path class="move" d={arrow(@patch.center(plot.trees[from]), @patch.center(plot.trees[to]))}/>
    }
  </svg>
}

// The earlier visits are its rings, so a tree that shrank has a ring outside its bark.
view Stump(plot: Plot, tree: Size, visit: Size, scale: F64) {
  if plot.cm(tree, visit) is some(cm) {
    <circle class="trunk" r={radius(cm, scale)}/>
    for earlier in 0..visit {
      was = plot.cm(tree, earlier) else continue
      <circle class="ring" class.outside={was > cm} r={radius(was, scale)}/>
    }
  } else if plot.reading(tree, visit) is none {
    <circle class="blank" r="5"/>
  } else {
    <path class="dead" d="M-5,-5 l10,10 m0,-10 l-10,10"/>
  }
}

fn radius(cm: F64, scale: F64) -> F64 { min(cm * scale, max_radius).round_to(1) }

fn radius_per_cm(plot: Plot, visit: Size) -> F64 {
  diameters = plot.all_trees().filter_map(tree => plot.cm(tree, visit))
  if diameters.is_empty() { 1.0 } else { typical_radius / median(diameters) }
}

fn patch_around(plot: Plot, focus: Size?) -> Patch {
  rows = Span.covering(plot.trees.map(tree => tree.row))
  positions = Span.covering(plot.trees.map(tree => tree.position))
  middle = plot.trees[focus else return Patch { rows, positions }]
  Patch {
    rows: rows.around(middle.row, max_rows),
    positions: positions.around(middle.position, max_positions),
  }
}

fn Span.covering(numbers: [Int]) -> Span {
  first = numbers.min() else 0
  Span { first, count: (numbers.max() else 0) - first + 1 }
}

fn Span.around(self, middle: Int, most: Int) -> Span {
  count = min(most, @count)
  Span { first: (middle - count / 2).clamp(@first, @first + @count - count), count }
}

fn Span.has(self, number: Int) -> Bool { @first <= number < @first + @count }

fn Span.center(self, number: Int) -> F64 { (F64(number - @first) + 0.5) * spacing }

fn Patch.has(self, tree: Tree) -> Bool { @rows.has(tree.row) and @positions.has(tree.position) }

fn Patch.center(self, tree: Tree) -> (F64, F64) {
  (@positions.center(tree.position), @rows.center(tree.row))
}

// An arrow bows to its left, so that the two halves of a swap don't overlap.
fn arrow(from: (F64, F64), to: (F64, F64)) -> Text {
  (dx, dy) = (to.0 - from.0, to.1 - from.1)
  (heading, length) = (dy.atan2(dx), dx.hypot(dy))
  bow = (14.0 + length / 9.0).atan2(length / 2.0)
  start = toward(from, heading - bow, 8.0)
  bend = toward(from, heading - bow, length / 2.0 / bow.cos())
  tip = toward(to, heading + bow, -8.0)
  barbs = [-0.5, 0.5].map(turn => point(toward(tip, heading + bow + turn, -7.0)))
  "M{point(start)} Q{point(bend)} {point(tip)} M{barbs[0]} L{point(tip)} L{barbs[1]}"
}

fn toward(from: (F64, F64), angle: F64, distance: F64) -> (F64, F64) {
  (from.0 + distance * angle.cos(), from.1 + distance * angle.sin())
}

fn point(at: (F64, F64)) -> Text { "{at.0.to_fixed(1)},{at.1.to_fixed(1)}" }
