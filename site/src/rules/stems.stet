// The height and the volume of each living tree.
import ./plot { Plot }
import ./reading { Diameter, Entry, pi }
import ./review { Review }

// A trunk's volume, as a share of the cylinder with its cross-section and height.
pub type FormFactor = F64 where 0.3 <= it <= 0.7

pub const usual_form_factor: FormFactor = 0.45

// It has two decimals, unless she gave more.
pub fn form_factor_label(form_factor: FormFactor) -> Text {
  if form_factor.round_to(2) == form_factor { form_factor.to_fixed(2) } else { "{form_factor}" }
}

// A living tree that isn't waiting, at one visit. `height` is in meters, and is none if it needs an
// estimate that can't be made.
pub data Stem { diameter: Diameter, height: F64?, is_estimated: Bool = false }

// This is in square meters.
pub fn Stem.cross_section(self) -> F64 { pi / 4.0 * (F64(@diameter) / 10_000.0).powi(2) }

// This is in cubic meters.
pub fn Stem.volume(self, form_factor: FormFactor) -> F64? {
  @cross_section() * (try @height) * form_factor
}

// Each tree's entry, with a blank for one that's waiting. All heights and volumes are worked out
// from these. `plot` is the review's, either as written or cleaned.
pub fn counted_at(plot: Plot, review: Review, visit: Size) -> List<Entry> {
  require visit < plot.visits.size
  claim result.size == plot.trees.size and every tree, entry in result {
    entry == if review.is_awaiting(tree) { Entry {} } else { plot.entry(tree, visit) }
  }

  plot.all_trees()
    .map(tree => if review.is_awaiting(tree) { Entry {} } else { plot.entry(tree, visit) })
}

// Just the living trees have stems. A usable height is always used, and any other is an estimate.
pub spec fn is_stem_of(stem: Stem?, entry: Entry) -> Bool {
  some(:alive(diameter)) = entry.reading() else return stem is none
  stem is some(it)
    and it.diameter == diameter
    and if entry.height() is none {
      it.is_estimated == (it.height is not none)
    } else {
      it.height == entry.height() and not it.is_estimated
    }
}

// There's a place for each of the entries, which are those of one visit.
pub fn stems_of(entries: [Entry]) -> List<Stem?> {
  claim result.size == entries.size
    and every tree, stem in result { is_stem_of(stem, entries[tree]) }

  // No estimate exceeds the tallest usable height.
  claim every stem in result {
    if stem is some(it) and it.is_estimated {
      it.height is some(estimate)
        and any entry in entries { entry.height() is some(height) and estimate <= height }
    }
  }

  stems = entries.map(measured)
  curve = fit(stems.filter_map(stem => stem?.point())) else return stems
  stems.map(stem => stem.map(it => curve.complete(it)))
}

fn measured(entry: Entry) -> Stem? {
  :alive(diameter) = try entry.reading() else return none
  Stem { diameter, height: entry.height() }
}

data Point { diameter: Diameter, height: F64 }

fn Stem.point(self) -> Point? { Point { diameter: @diameter, height: try @height } }

// ln(height) = a + b / diameter, up to the tallest tree that it was fitted to.
data Curve { a: F64, b: F64, tallest: F64 }

fn inverse(diameter: Diameter) -> F64 { 100.0 / F64(diameter) }

// This is by least squares.
fn fit(points: [Point]) -> Curve? {
  if Set.of(points.map(point => point.diameter)).size < 3 { return none }
  mean_x = points.sum(point => inverse(point.diameter)) / F64(points.size)
  mean_y = points.sum(point => point.height.ln()) / F64(points.size)
  b = points.sum(point => (inverse(point.diameter) - mean_x) * (point.height.ln() - mean_y))
    / points.sum(point => (inverse(point.diameter) - mean_x).powi(2))
  Curve { a: mean_y - b * mean_x, b, tallest: try points.map(point => point.height).max() }
}

fn Curve.complete(self, stem: Stem) -> Stem {
  if stem.height is not none { return stem }
  fitted = (@a + @b * inverse(stem.diameter)).exp()
  Stem { ..stem, height: if fitted < @tallest { fitted } else { @tallest }, is_estimated: true }
}
