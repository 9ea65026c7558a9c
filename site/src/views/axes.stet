// Places diameters and visits on a chart.
import ../rules/plot { Plot }

pub const height = 290.0
pub const left = 44.0
const right_margin = 34.0
pub const top = 22.0
pub const bottom = 246.0

// Marks for dead trees go in a lane of their own, under the scale.
pub const dead_lane = 261.0

// `offsets` has each visit's distance from the first, in years.
pub data Axes { width: F64, low: F64, high: F64, step: F64, offsets: List<F64> }

// The scale covers `diameters` in round steps, with a little room to spare.
pub fn Axes.new(plot: Plot, diameters: [F64], width: F64) -> Axes {
  (least, most) = (diameters.min() else 0.0, diameters.max() else 20.0)
  step = round_step((most - least) / 5.0)
  Axes {
    width,
    low: (least / step).floor() * step,
    high: (most / step + 1.0).floor() * step,
    step,
    offsets: List.filled_by(plot.visits.size, visit => plot.years_between(0, visit)),
  }
}

fn round_step(at_least: F64) -> F64 {
  power = F64(10.0).pow(max(at_least, 1.0).log10().floor())
  [power, 2.0 * power, 5.0 * power].first_where(step => step >= at_least) else (10.0 * power)
}

pub fn Axes.right(self) -> F64 { @width - right_margin }

pub fn Axes.ticks(self) -> List<F64> {
  steps = ((@high - @low) / @step).round().to_int_clamped(0, 20)
  List.filled_by(steps + 1, tick => @low + F64(tick) * @step)
}

pub fn Axes.x(self, visit: Size) -> F64 {
  span = @offsets.last() else 0.0
  share = if span > 0.0 { @offsets[visit] / span } else { 0.5 }
  (left + share * (@right() - left)).round_to(1)
}

// A wild value is pinned just beyond the scale, so that it doesn't flatten everything else.
pub fn Axes.y(self, cm: F64) -> F64 {
  share = (cm - @low) / (@high - @low)
  (bottom - share * (bottom - top)).clamp(top - 12.0, bottom + 6.0).round_to(1)
}

// The points of a polyline through a tree's diameters.
pub fn Axes.line(self, plot: Plot, tree: Size) -> Text {
  var points = List<Text>()
  for visit in 0..plot.visits.size {
    if plot.cm(tree, visit) is some(cm) { points.push("{@x(visit)},{@y(cm)}") }
  }

  points.join(" ")
}

// The visits whose labels have room, counting back from the latest.
pub fn Axes.labeled_visits(self, plot: Plot) -> List<Size> {
  var labeled = List<Size>()
  for visit in reverse 0..plot.visits.size {
    room = 8.0 * F64(plot.visits[visit].label.size)
    if labeled.all(later => @x(later) - @x(visit) >= room) { labeled.push(visit) }
  }

  labeled.reversed()
}
