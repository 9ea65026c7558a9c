// Lists the repairs that are worth trying on an oddity. Most of them will turn out not to fit.
import ./oddity { Oddity }
import ./plot { Plot }
import ./reading { Slip }
import ./repair { Repair }
import ./sheet { Direction }

const swap_partners = 24
const shift_reach = 12

spec fn stays_in_row(repair: Repair, plot: Plot, tree: Size) -> Bool {
  :shift(first, last, _) = repair.change else return true
  first <= tree <= last < plot.trees.size
    and every moved in first..last + 1 { plot.trees[moved].row == plot.trees[tree].row }
}

pub fn candidates(plot: Plot, oddity: Oddity) -> List<Repair> {
  claim if plot.is_in_row_order() {
    every repair in result { stays_in_row(repair, plot, oddity.tree) }
  }

  tree = oddity.tree
  if oddity.sign is :written_twice(spare, _) { return settlements(plot, tree, oddity.visit, spare) }

  var repairs = List<Repair>()
  for suspect in [some(oddity.visit), oddity.since()] {
    visit = suspect else continue
    repairs += slips(plot, tree, visit)
    repairs.push(Repair.at(visit, :set_aside(tree)))

    // With two visits, reordering either fits as well as the other, so the first is trusted.
    if visit > 0 or plot.visits.size > 2 {
      repairs += swaps(plot, tree, visit) + shifts(plot, tree, visit)
    }
  }

  repairs.filter(repair => not disturbs_remeasurement(plot, repair))
}

// Two lines can be mixed up at one visit, but two tags that were rehung stay swapped. A swap
// from the second visit on is the same story as a swap at the first, so it isn't told twice.
fn swaps(plot: Plot, tree: Size, visit: Size) -> List<Repair> {
  claim every repair in result { repair.change is not :shift(..) }

  last_visit = plot.visits.size - 1
  var repairs = List<Repair>()
  for other in plot.neighbors(tree, swap_partners) {
    once = Repair.at(visit, :swap(min(tree, other), max(tree, other)))
    repairs.push(once)
    if 1 < visit < last_visit { repairs.push(Repair { ..once, last_visit }) }
  }

  repairs
}

// A slip starts and ends near the tree, or at an end of its row. It covers at least three trees,
// since a shift of two is a swap.
fn shifts(plot: Plot, tree: Size, visit: Size) -> List<Repair> {
  claim if plot.is_in_row_order() {
    every repair in result { stays_in_row(repair, plot, tree) }
  }

  (row_start, row_end) = plot.row_of(tree)
  ends = plot.all_trees()[row_start..row_end + 1]
    .filter(end => end == row_start or end == row_end or (Int(end) - tree).abs() <= shift_reach)
  var repairs = List<Repair>()
  for first in ends.filter(end => end <= tree) {
    invariant every repair in repairs {
      not plot.is_in_row_order() or stays_in_row(repair, plot, tree)
    }

    for last in ends.filter(end => end >= max(tree, first + 2)) {
      repairs += Direction.all.map(direction => Repair.at(visit, :shift(first, last, direction)))
    }
  }

  repairs
}

fn slips(plot: Plot, tree: Size, visit: Size) -> List<Repair> {
  claim every repair in result { repair.change is not :shift(..) }

  Slip.all
    .filter(slip => plot.entry(tree, visit).can_undo(slip))
    .flat_map(slip => slip_repairs(plot, tree, visit, slip))
}

// Undoes the slip for the tree alone. A crew that reads the wrong side of the tape may go on, so a
// girth's slip is also undone for the tree's row, and for the whole plot.
pub fn slip_repairs(plot: Plot, tree: Size, visit: Size, slip: Slip) -> List<Repair> {
  claim result.has(Repair.at(visit, :undo(tree, tree, slip)))
  claim every repair in result {
    repair.change is :undo(first, last, _) and repair == Repair.at(visit, :undo(first, last, slip))
  }

  var spans = Set.of([(tree, tree)])
  if slip is :girth_as_diameter | :diameter_as_girth {
    spans.add(plot.row_of(tree))
    spans.add((0, plot.trees.size - 1))
  }

  spans.keys().map(((first, last)) => Repair.at(visit, :undo(first, last, slip)))
}

// One of the two values may belong to a tree that has none, whose number was mistyped.
fn settlements(plot: Plot, tree: Size, visit: Size, spare: Size) -> List<Repair> {
  var blanks =
    plot.neighbors(tree, plot.trees.size).filter(other => plot.entry(other, visit).is_blank())
  blanks.truncate(swap_partners)
  var repairs = List<Repair>()
  for keeps_spare in [false, true] {
    if keeps_spare and plot.entry(tree, visit).is_remeasured() { continue }
    repairs.push(Repair.at(visit, :duplicate(tree, spare, keeps_spare, none)))
    repairs += blanks.map(other => Repair.at(visit, :duplicate(tree, spare, keeps_spare, other)))
  }

  repairs
}

// What a crew went back to check isn't second-guessed. Undoing a slip passes over such a value.
fn disturbs_remeasurement(plot: Plot, repair: Repair) -> Bool {
  if repair.change is :undo(..) { return false }
  visits = plot.visits[repair.first_visit..repair.last_visit + 1]
  repair.trees().any(tree => visits.any(visit => visit.sheet.entries[tree].is_remeasured()))
}
