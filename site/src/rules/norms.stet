// What counts as ordinary growth in a plot. It's worked out from medians, so that the mistakes
// which it's meant to find have little say in it.
import ./plot { Plot }

const min_sample = 5

// A tape and peeling bark can lose this many centimeters without anything being wrong.
pub const tape_tolerance = 0.5

// These are in centimeters a year. The usual figures stand in when a plot can't supply its own.
const fastest_growth = 8.0
const usual_growth = 2.0
const usual_spread = 1.5

// Even in a plot of identical clones, the tape makes growth vary by this many centimeters.
const min_spread = 0.35

// This turns a median absolute deviation into a standard deviation.
const deviation_scale = 1.4826

// The growth that's expected, in centimeters, and its standard deviation.
pub data Expected { growth: F64, spread: F64 }

// From one visit to the next, a tree whose diameter was `size` grew as `typical` says.
data Interval { size: F64?, typical: Expected }

pub type Norms { sizes: List<F64?>, intervals: List<Interval> }

pub fn Norms.new(plot: Plot) -> Norms {
  Norms {
    sizes: List.filled_by(plot.visits.size, visit => median_size(plot, visit)),
    intervals: List.filled_by(plot.visits.size - 1, visit => interval_after(plot, visit)),
  }
}

// The median diameter at a visit, if enough trees were measured.
pub fn Norms.size_at(self, visit: Size) -> F64? { @sizes[visit] }

// What a tree that measured `cm` at one visit should have gained by a later one.
pub fn Norms.expected(self, cm: F64, from: Size, to: Size) -> Expected {
  var total = Expected { growth: 0.0, spread: 0.0 }
  for interval in @intervals[from..to] {
    total.growth += interval.typical.growth * vigor(cm + total.growth, interval.size)
    total.spread += interval.typical.spread
  }

  total
}

// In an even-aged stand, the big trees take the light and grow faster than the small ones.
fn vigor(cm: F64, typical_size: F64?) -> F64 { (cm / (typical_size else cm)).clamp(0.5, 1.5) }

fn median_size(plot: Plot, visit: Size) -> F64? {
  sizes = plot.all_trees().filter_map(tree => plot.cm(tree, visit))
  if sizes.size < min_sample { none } else { median(sizes) }
}

fn interval_after(plot: Plot, visit: Size) -> Interval {
  years = plot.years_between(visit, visit + 1)
  pairs = plot.all_trees()
    .filter_map(tree => some((try plot.cm(tree, visit), try plot.cm(tree, visit + 1))))
  possible = pairs.filter(((from, to)) => -tape_tolerance <= to - from <= fastest_growth * years)
  if possible.size < min_sample or possible.size * 2 < pairs.size {
    spread = max(min_spread, usual_spread * years)
    return Interval { size: none, typical: Expected { growth: usual_growth * years, spread } }
  }

  size = median(possible.map(((from, _)) => from))
  growth = max(0.0, median(possible.map(((from, to)) => to - from)))
  misses = possible.map(((from, to)) => (to - from - growth * vigor(from, size)).abs())
  spread = max(min_spread, deviation_scale * median(misses))
  Interval { size, typical: Expected { growth, spread } }
}

pub fn median(numbers: [F64]) -> F64 {
  require not numbers.is_empty()

  sorted = numbers.sorted_by(number => number)
  (sorted[(sorted.size - 1) / 2] + sorted[sorted.size / 2]) / 2.0
}
