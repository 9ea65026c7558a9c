// The changes that a forester can accept, and what each does to a plot's sheets.
import json { Json }
import ./plot { Plot }
import ./reading { Slip }
import ./sheet { Direction, Sheet }

// A `duplicate` settles a tree that was written twice. The tree keeps one of the two values, and
// the other goes to a tree that has none, or else is set aside.
pub type Change =
  | swap(a: Size, b: Size)
  | shift(first: Size, last: Size, direction: Direction)
  | undo(first: Size, last: Size, slip: Slip)
  | set_aside(tree: Size)
  | duplicate(tree: Size, spare: Size, keeps_spare: Bool, other_goes_to: Size?)

pub Change is Json

// The change is made at each visit from the first to the last.
pub data Repair { change: Change, first_visit: Size, last_visit: Size }
pub Repair is Json

pub fn Repair.at(visit: Size, change: Change) -> Repair {
  Repair { change, first_visit: visit, last_visit: visit }
}

// The trees whose values it may alter.
pub fn Change.trees(self) -> List<Size> {
  match self {
    :swap(a, b) => [a, b]
    :shift(first, last, _) | :undo(first, last, _) =>
      List.filled_by(last - first + 1, i => first + i)
    :set_aside(tree) | :duplicate(tree, _, _, none) => [tree]
    :duplicate(tree, _, _, some(other)) => [tree, other]
  }
}

// Each pair is the tree that a value would leave, and the tree that would get it.
pub fn Change.moves(self) -> List<(Size, Size)> {
  match self {
    :swap(a, b) => [(a, b), (b, a)]
    :shift(first, last, direction) =>
      @trees().map(tree => (tree, direction.destination(tree, first, last)))
    :duplicate(tree, _, _, some(other)) => [(tree, other)]
    else => []
  }
}

// Repairs are read back from the browser's storage, so one may name slots that don't exist.
fn Change.fits(self, sheet: Sheet) -> Bool {
  trees = sheet.tree_count
  match self {
    :swap(a, b) => a < trees and b < trees
    :shift(first, last, _) | :undo(first, last, _) => first <= last < trees
    :set_aside(tree) => tree < trees
    :duplicate(tree, spare, _, other) =>
      tree < trees <= spare < sheet.entries.size and (other else tree) < trees
  }
}

fn Change.make(self, edit sheet: Sheet) {
  require @fits(sheet)
  claim sheet.keeps_originals_of(old sheet)
  claim if self is :swap(..) | :shift(..) { is_permutation(sheet.entries, old sheet.entries) }

  match self {
    :swap(a, b) => sheet.swap(a, b)
    :shift(first, last, direction) => sheet.shift(first, last, direction)
    :undo(first, last, slip) => for tree in first..=last {
      // Blanks, values that were corrected before and those that can't have this slip are passed
      // over.
      entry = sheet.entries[tree]
      original = entry.original else continue
      if entry.correction is none and slip.undo(original) is not none {
        sheet.correct(tree, :undone(slip))
      }
    }
    :set_aside(tree) => sheet.correct(tree, :set_aside)
    :duplicate(tree, spare, keeps_spare, other_goes_to) => {
      if keeps_spare { sheet.swap(tree, spare) }
      if other_goes_to is some(other) {
        sheet.swap(other, spare)
      } else {
        sheet.correct(spare, :set_aside)
      }
    }
  }
}

pub fn Repair.fits(self, plot: Plot) -> Bool {
  @first_visit <= @last_visit < plot.visits.size
    and plot.visits[@first_visit..@last_visit + 1].all(visit => @change.fits(visit.sheet))
}

pub spec fn keeps_originals(after: Plot, before: Plot) -> Bool {
  after.trees == before.trees
    and after.visits.size == before.visits.size
    and every visit in 0..after.visits.size {
      after.visits[visit].sheet.keeps_originals_of(before.visits[visit].sheet)
    }
}

pub fn Repair.apply(self, edit plot: Plot) {
  require @fits(plot)
  claim keeps_originals(plot, old plot)

  // A swap or a shift leaves each visit with the very same entries, corrections and all.
  claim if @change is :swap(..) | :shift(..) {
    every visit in 0..plot.visits.size {
      is_permutation(plot.visits[visit].sheet.entries, (old plot).visits[visit].sheet.entries)
    }
  }

  for visit in @first_visit..=@last_visit { @change.make(edit plot.visits[visit].sheet) }
}

// The plot as it would be if this repair were accepted.
pub fn Repair.preview(self, take plot: Plot) -> Plot {
  @apply(edit plot)
  plot
}
