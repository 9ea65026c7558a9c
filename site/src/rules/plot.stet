// A permanent plot: where its trees stand, and what each visit found.
import time { Date }
import ./cells { Cell, says_no_height }
import ./reading { Entry, Reading }
import ./sheet { Sheet }

// `position` counts along the row. `tag` is the tree's name, which is unique in its plot.
pub data Tree { tag: Text, row: Int, number: Int, position: Int }

pub data Visit { date: Date, label: Text, sheet: Sheet }

// The trees are in order by row and then position, and the visits by date. Elsewhere, a tree or a
// visit is known by its index here. Every visit's sheet has a slot for each tree. `areas` has
// what the plot's lines give as its area.
pub data Plot { name: Text, trees: List<Tree>, visits: List<Visit>, areas: List<Cell> = [] }
  where visits.all(visit => visit.sheet.tree_count == trees.size)

// One tree's reading at each visit.
pub type History = List<Reading?>

pub fn Plot.entry(self, slot: Size, visit: Size) -> read Entry {
  @visits[visit].sheet.entries[slot]
}

pub fn Plot.reading(self, tree: Size, visit: Size) -> Reading? {
  require visit < @visits.size and tree < @visits[visit].sheet.entries.size
  claim result == @visits[visit].sheet.entries[tree].reading()

  @entry(tree, visit).reading()
}

pub fn Plot.cm(self, tree: Size, visit: Size) -> F64? { (try @reading(tree, visit)).cm() }

pub fn Plot.history(self, tree: Size) -> History {
  @visits.map(visit => visit.sheet.entries[tree].reading())
}

// Whether any height was pasted for it, even one that can't be used.
pub fn Plot.has_heights(self) -> Bool {
  @visits.any(visit => visit.sheet.originals.any(original => not says_no_height(original.height)))
}

// The claims about growth and the field list count on this to miss no tree.
pub fn Plot.all_trees(self) -> List<Size> {
  claim result.size == @trees.size and every tree in 0..result.size { result[tree] == tree }

  List.filled_by(@trees.size, tree => tree)
}

pub fn Plot.years_between(self, earlier: Size, later: Size) -> F64 {
  years_apart(@visits[earlier].date, @visits[later].date)
}

// This goes by the calendar, so that the same day a year later is exactly one year on.
pub fn years_apart(from: Date, to: Date) -> F64 {
  months = 12 * (Int(to.year) - from.year) + Int(to.month) - from.month
  F64(months) / 12.0 + F64(Int(to.day) - from.day) / 365.0
}

pub spec fn Plot.is_in_row_order(self) -> Bool {
  every later in 0..@trees.size {
    every earlier in 0..later { @trees[earlier].row <= @trees[later].row }
  }
}

// The first and last trees of the row that `tree` is in.
pub fn Plot.row_of(self, tree: Size) -> (Size, Size) {
  claim if @is_in_row_order() {
    every other, it in @trees {
      (result.0 <= other <= result.1) == (it.row == @trees[tree].row)
    }
  }

  row = @trees[tree].row
  first = @trees.partition_point(other => other.row < row)
  (first, @trees.partition_point(other => other.row <= row) - 1)
}

// How far apart two trees stand, in planting spots.
pub fn Plot.distance(self, a: Size, b: Size) -> F64 {
  F64(@trees[a].row - @trees[b].row).hypot(F64(@trees[a].position - @trees[b].position))
}

// The closest other trees, nearest first.
pub fn Plot.neighbors(self, tree: Size, count: Size) -> List<Size> {
  var others = @all_trees().filter(other => other != tree)
  others.sort_by(other => @distance(tree, other))
  others.truncate(count)
  others
}
