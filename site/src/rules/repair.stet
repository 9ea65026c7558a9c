// The changes that a forester can accept, and what each does to a plot's sheets.
import json { Json }
import ./plot { Plot }
import ./reading { Correction, Entry, Slip }
import ./sheet { Direction, Sheet }

// A `duplicate` settles a tree that was written twice. The tree keeps one of the two values, and
// the other goes to a tree that has none, or else is set aside.
pub type Change =
  | swap(a: Size, b: Size)
  | shift(first: Size, last: Size, direction: Direction)
  | undo(first: Size, last: Size, slip: Slip)
  | set_aside(tree: Size)
  | duplicate(tree: Size, spare: Size, keeps_spare: Bool, other_goes_to: Size?)

pub Change is Json

// The change is made at each visit from the first to the last. A later paste may put visits between
// those, or trees between the ends of a shift or an undo. She never judged their values, so they're
// passed over.
pub data Repair {
  change: Change,
  first_visit: Size,
  last_visit: Size,
  passed_trees: List<Size> = [],
  passed_visits: List<Size> = [],
}

pub Repair is Json

pub fn Repair.at(visit: Size, change: Change) -> Repair {
  Repair { change, first_visit: visit, last_visit: visit }
}

// Whether `tree` is one of those that the repair is about.
pub spec fn Repair.names(self, tree: Int) -> Bool {
  match @change {
    :swap(a, b) => tree == a or tree == b
    :shift(first, last, _) | :undo(first, last, _) =>
      first <= tree <= last and not @passed_trees.has(tree)
    :set_aside(named) => tree == named
    :duplicate(named, _, _, other) => tree == named or other == tree
  }
}

pub spec fn Repair.is_made_at(self, visit: Int) -> Bool {
  @first_visit <= visit <= @last_visit and not @passed_visits.has(visit)
}

// The numbers from `first` to `last`, in order, but for those that are passed over.
pub fn run(first: Size, last: Size, passed: [Size]) -> List<Size> {
  claim every it: Size {
    result.has(it) == (first <= it <= last and not passed.has(it))
  }

  claim every later in 0..result.size {
    every earlier in 0..later { result[earlier] < result[later] }
  }

  left_out = Set.of(passed)
  var numbers = List<Size>()
  for it in first..=last {
    if not left_out.has(it) { numbers.push(it) }
  }

  numbers
}

// The trees whose values it may alter.
pub fn Repair.trees(self) -> List<Size> {
  claim every tree: Size { result.has(tree) == @names(tree) }

  match @change {
    :swap(a, b) => [a, b]
    :shift(first, last, _) | :undo(first, last, _) => run(first, last, @passed_trees)
    :set_aside(tree) | :duplicate(tree, _, _, none) => [tree]
    :duplicate(tree, _, _, some(other)) => [tree, other]
  }
}

// Each pair is the tree that a value would leave, and the tree that would get it.
pub fn Repair.moves(self) -> List<(Size, Size)> {
  claim if @change is :swap(..) | :shift(..) {
    result.map(move => move.0) == @trees() and every move in result { @source(move.1) == move.0 }
  }

  match @change {
    :swap(a, b) => [(a, b), (b, a)]
    :shift(_, _, direction) => {
      trees = @trees()
      List.filled_by(trees.size, at => (trees[at], trees[direction.destination(at, trees.size)]))
    }
    :duplicate(tree, _, _, some(other)) => [(tree, other)]
    else => []
  }
}

// Repairs are read back from the browser's storage, so one may name slots that don't exist.
fn Change.fits(self, sheet: Sheet) -> Bool {
  trees = sheet.tree_count
  match self {
    :swap(a, b) => a < trees and b < trees
    :shift(first, last, _) | :undo(first, last, _) => first <= last < trees
    :set_aside(tree) => tree < trees
    :duplicate(tree, spare, _, other) =>
      tree < trees <= spare < sheet.entries.size and (other else tree) < trees and other != tree
  }
}

// The slot whose entry the change brings to `slot`.
spec fn Repair.source(self, slot: Int) -> Int {
  match @change {
    :swap(a, b) if slot == a => b
    :swap(a, b) if slot == b => a
    :shift(first, last, direction) if @names(slot) => {
      trees = run(first, last, @passed_trees)
      at = trees.find(slot) else return slot
      match direction {
        :forward => trees[if at == 0 { trees.size - 1 } else { at - 1 }]
        :back => trees[if at == trees.size - 1 { 0 } else { at + 1 }]
      }
    }
    :duplicate(tree, spare, keeps_spare, other) => {
      (kept, rest) = if keeps_spare { (spare, tree) } else { (tree, spare) }
      if slot == tree { return kept }
      if slot == other { return rest }
      if slot == spare { other else rest } else { slot }
    }
    else => slot
  }
}

// What `slot` holds once the change has been made to these entries.
spec fn Repair.made(self, entries: [Entry], slot: Int) -> Entry {
  entry = entries.get(@source(slot)) else Entry {}
  correction: Correction = match @change {
    :undo(_, _, slip) if @names(slot) and can_undo(slip, entry) => :undone(slip)
    :set_aside(aside) | :duplicate(_, aside, _, none) if slot == aside => :set_aside
    else => return entry
  }

  Entry { ..entry, correction }
}

spec fn can_undo(slip: Slip, entry: Entry) -> Bool {
  entry.correction is none and entry.original is some(written) and slip.undo(written) is not none
}

fn Repair.make(self, edit sheet: Sheet) {
  require @change.fits(sheet)
  claim sheet.keeps_originals_of(old sheet)
  claim every slot, entry in sheet.entries { entry == @made((old sheet).entries, slot) }
  claim if @change is :swap(..) | :shift(..) { is_permutation(sheet.entries, old sheet.entries) }

  match @change {
    :swap(a, b) => sheet.swap(a, b)
    :shift(_, _, direction) => sheet.shift(@trees(), direction)
    :undo(_, _, slip) => undo_in(edit sheet, @trees(), slip)
    :set_aside(tree) => sheet.correct(tree, :set_aside)
    :duplicate(tree, spare, keeps_spare, other_goes_to) => {
      if keeps_spare { sheet.swap(tree, spare) }
      if other_goes_to is some(other) {
        sheet.swap(other, spare)
      } else {
        sheet.correct(spare, :set_aside)
      }
    }
  }
}

// Blanks, values that were corrected before and those that can't have this slip are passed over.
fn undo_in(edit sheet: Sheet, trees: [Size], slip: Slip) {
  proved require every tree in trees { tree < sheet.entries.size }
  claim sheet.keeps_originals_of(old sheet)
  claim every slot, entry in (old sheet).entries {
    sheet.entries[slot]
      == if trees.has(slot) and can_undo(slip, entry) {
        Entry { ..entry, correction: :undone(slip) }
      } else {
        entry
      }
  }

  for tree in trees {
    if sheet.entries[tree].can_undo(slip) { sheet.correct(tree, :undone(slip)) }
  }
}

// The trees whose numbers it would correct, if it undoes a slip.
pub fn Repair.undone_trees(self, plot: Plot) -> List<Size> {
  :undo(_, _, slip) = @change else return []
  @trees().filter(tree => plot.entry(tree, @first_visit).can_undo(slip))
}

// Whether there's any such tree.
pub fn Repair.corrects_any(self, plot: Plot) -> Bool {
  claim every tree: Size { @alone(plot, tree) is none or result }

  :undo(_, _, slip) = @change else return false
  @trees().any(tree => plot.entry(tree, @first_visit).can_undo(slip))
}

// If it would undo a slip of this tree's, the repair that does so for that tree alone.
pub spec fn Repair.alone(self, plot: Plot, tree: Size) -> Repair? {
  opaque

  :undo(_, _, slip) = @change else return none
  entry = try (try plot.visits.get(@first_visit)).sheet.entries.get(tree)
  if not (@names(tree) and can_undo(slip, entry)) { return none }
  Repair.at(@first_visit, :undo(tree, tree, slip))
}

pub fn Repair.fits(self, plot: Plot) -> Bool {
  @first_visit <= @last_visit < plot.visits.size
    and plot.visits[@first_visit..@last_visit + 1].all(visit => @change.fits(visit.sheet))
    and @passed_trees.all(tree => tree < plot.trees.size)
    and @passed_visits.all(visit => visit < plot.visits.size)
}

pub spec fn keeps_originals(after: Plot, before: Plot) -> Bool {
  after.name == before.name
    and after.trees == before.trees
    and after.visits.size == before.visits.size
    and every visit in 0..after.visits.size {
      after.visits[visit].date == before.visits[visit].date
        and after.visits[visit].label == before.visits[visit].label
        and after.visits[visit].sheet.keeps_originals_of(before.visits[visit].sheet)
    }
}

// What a visit's `slot` holds after the repair, if that visit had these entries.
pub spec fn Repair.outcome(self, visit: Int, entries: [Entry], slot: Int) -> Entry {
  require 0 <= slot < entries.size

  if @is_made_at(visit) { @made(entries, slot) } else { entries[slot] }
}

pub fn Repair.apply(self, edit plot: Plot) {
  require @fits(plot)
  claim keeps_originals(plot, old plot)

  // Each slot of each visit gets just what the repair says, so other visits stay as they were.
  claim every visit in 0..plot.visits.size {
    every slot, entry in plot.visits[visit].sheet.entries {
      entry == @outcome(visit, (old plot).visits[visit].sheet.entries, slot)
    }
  }

  // No repair touches a tree that it doesn't name.
  claim every visit in 0..plot.visits.size {
    every tree in 0..plot.trees.size {
      @names(tree) or plot.entry(tree, visit) == (old plot).entry(tree, visit)
    }
  }

  // A swap or a shift leaves each visit with the very same entries, corrections and all.
  claim if @change is :swap(..) | :shift(..) {
    every visit in 0..plot.visits.size {
      is_permutation(plot.visits[visit].sheet.entries, (old plot).visits[visit].sheet.entries)
    }
  }

  for visit in @first_visit..=@last_visit {
    if not @passed_visits.has(visit) { @make(edit plot.visits[visit].sheet) }
  }
}

// The plot as it would be if this repair were accepted.
pub fn Repair.preview(self, take plot: Plot) -> Plot {
  @apply(edit plot)
  plot
}
