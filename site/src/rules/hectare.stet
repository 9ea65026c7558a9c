// A plot's trees, basal area and volume per hectare, and how that volume changes between visits.
import time { Date }
import ./area { area_in }
import ./plot { Plot, years_apart }
import ./reading { Entry, Reading }
import ./review { Review }
import ./stems { FormFactor, Stem, counted_at, stems_of }

part proofs/hectare

// One visit's living trees, with their basal area in m² and their volume in m³.
pub data Stock { trees: F64?, basal_area: F64?, volume: F64? }

// What lies between an opening and a closing volume.
pub data Flows<T> { grown: T, new: T, died: T, missing: T }

// `net` and `net_as_written` are for a year.
pub data Interval {
  opening: F64?,
  flows: Flows<F64>?,
  closing: F64?,
  net: F64?,
  net_as_written: F64?,
}

// A figure that can't be worked out is none. There's a stock for each visit, and an interval from
// each to the next. The `short` visits need an estimated height that can't be made.
pub data PerHectare {
  area: F64?,
  stocks: List<Stock>,
  intervals: List<Interval>,
  short: List<Size>,
  short_as_written: List<Size>,
}

pub fn per_hectare(review: Review, form_factor: FormFactor) -> PerHectare {
  plot = review.written
  work_out(
    counted_in(review.cleaned, review),
    counted_in(plot, review),
    plot.visits.map(visit => visit.date),
    area_in(plot.areas),
    form_factor,
  )
}

fn counted_in(plot: Plot, review: Review) -> List<List<Entry>> {
  claim result.size == plot.visits.size
    and every visit, entries in result { entries == counted_at(plot, review, visit) }

  List.filled_by(plot.visits.size, visit => counted_at(plot, review, visit))
}

// `cleaned` and `written` have the entries that count at each visit.
fn work_out(
  cleaned: [List<Entry>],
  written: [List<Entry>],
  dates: [Date],
  area: F64?,
  form_factor: FormFactor,
) -> PerHectare {
  revised = cleaned.map(entries => tally(entries, area, form_factor))
  as_written = written.map(entries => tally(entries, area, form_factor))
  years = List.filled_by(max(dates.size - 1, 0), from => years_apart(dates[from], dates[from + 1]))
  PerHectare {
    area,
    stocks: revised.map(visit => visit.stock),
    intervals: List.filled_by(years.size, from => Interval {
      opening: revised[from].stock.volume,
      flows: flows_between(revised[from], revised[from + 1]),
      closing: revised[from + 1].stock.volume,
      net: net_change(revised[from], revised[from + 1], years[from]),
      net_as_written: net_change(as_written[from], as_written[from + 1], years[from]),
    }),
    short: short_visits(revised),
    short_as_written: short_visits(as_written),
  }
}

// One visit. `shares` has each tree's part of the volume per hectare, if there is such a volume.
data Tally { stock: Stock, shares: List<Share<F64>>?, is_short: Bool }

data Share<T> { reading: Reading?, volume: T }

const hectare = 10_000.0

fn tally(entries: [Entry], area: F64?, form_factor: FormFactor) -> Tally {
  stems = stems_of(entries)
  living = stems.filter_map(stem => stem)
  scale = area.map(square_meters => hectare / square_meters)
  shares = shares_of(entries, stems, scale, form_factor)
  Tally {
    stock: Stock {
      trees: scale.map(it => it * F64(living.size)),
      basal_area: scale.map(it => it * living.sum(stem => stem.cross_section())),
      volume: shares.map(it => total(it)),
    },
    shares,
    is_short: living.any(stem => stem.height is none),
  }
}

fn shares_of(
  entries: [Entry],
  stems: [Stem?],
  scale: F64?,
  form_factor: FormFactor,
) -> List<Share<F64>>? {
  per_hectare = try scale
  var shares = List<Share<F64>>()
  for tree, entry in entries {
    volume = if stems[tree] is some(stem) { try stem.volume(form_factor) } else { 0.0 }
    shares.push(Share { reading: entry.reading(), volume: per_hectare * volume })
  }

  shares
}

fn short_visits(visits: [Tally]) -> List<Size> {
  List.filled_by(visits.size, visit => Size(visit)).filter(visit => visits[visit].is_short)
}

fn net_change(from: Tally, to: Tally, years: F64) -> F64? {
  ((try to.stock.volume) - (try from.stock.volume)) / years
}

fn flows_between(from: Tally, to: Tally) -> Flows<F64>? { flows_of(try from.shares, try to.shares) }

type Flow = grown | new | died | missing

table flow_of(earlier: Reading?, later: Reading?) -> Flow? {
  some(:alive(_)) | some(:alive(_)) => :grown
  _               | some(:alive(_)) => :new
  some(:alive(_)) | some(:dead)     => :died
  some(:alive(_)) | none            => :missing
  _               | _               => none
}

// These two take any kind of number, so that they can be proved to balance where sums are exact.
fn total<T: Number>(shares: [Share<T>]) -> T {
  shares.sum(share => if share.reading is some(:alive(_)) { share.volume } else { 0 })
}

fn flows_of<T: Number>(earlier: [Share<T>], later: [Share<T>]) -> Flows<T> {
  require earlier.size == later.size

  trees = List.filled_by(
    earlier.size,
    tree => (
      flow_of(earlier[tree].reading, later[tree].reading),
      earlier[tree].volume,
      later[tree].volume,
    ),
  )
  Flows {
    grown: trees.sum(((flow, was, now)) => if flow is some(:grown) { now - was } else { 0 }),
    new: trees.sum(((flow, _, now)) => if flow is some(:new) { now } else { 0 }),
    died: trees.sum(((flow, was, _)) => if flow is some(:died) { was } else { 0 }),
    missing: trees.sum(((flow, was, _)) => if flow is some(:missing) { was } else { 0 }),
  }
}
