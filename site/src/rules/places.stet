// Finds a plot's trees, visits and values again in a new paste, which may have added others between
// them. A verdict names them by index, so it has to be restated.
import ./oddity { Oddity, Sign }
import ./plot { Plot, Tree }
import ./repair { Change, Repair, run }
import ./review { Decision, Verdict }

// The new index of each tree and visit, by its old one. `slots` has the same for each old visit's
// sheet, including its spare slots.
pub data Places { trees: List<Size>, visits: List<Size>, slots: List<List<Size>> }

// Each old tree has a place of its own with the same row and number, and each old visit has one
// with the same date.
pub spec fn Places.are_of(self, later: Plot, earlier: Plot) -> Bool {
  @trees.size == earlier.trees.size
    and @visits.size == earlier.visits.size
    and @slots.size == earlier.visits.size
    and @trees.all_distinct(place => place)
    and @visits.all_distinct(place => place)
    and (every tree, place in @trees {
      later.trees.get(place) is some(again)
        and (again.row, again.number) == (earlier.trees[tree].row, earlier.trees[tree].number)
    })
    and every visit, place in @visits {
      later.visits.get(place)?.date == earlier.visits[visit].date
        and @slots[visit].size == earlier.visits[visit].sheet.entries.size
        and (every slot in @slots[visit] { slot < later.visits[place].sheet.entries.size })
        and every tree in 0..@trees.size { @slots[visit].get(tree) == @trees[tree] }
    }
}

// Returns none if the later plot lacks one of the earlier one's trees, dates or second values.
pub fn places_in(later: Plot, earlier: Plot) -> Places? {
  trees = try places_of(earlier.trees.map(identity), later.trees.map(identity))
  visits = try places_of(earlier.visits.map(it => it.date), later.visits.map(it => it.date))
  var slots = List<List<Size>>()
  for visit, place in visits {
    spares = try places_of(spare_owners(earlier, visit), spare_owners(later, place))
    slots.push(trees + spares.map(spare => later.trees.size + spare))
  }

  Places { trees, visits, slots }
}

// A new tree can change another's tag and position, but not these.
pub fn identity(tree: Tree) -> (Int, Int) { (tree.row, tree.number) }

fn spare_owners(plot: Plot, visit: Size) -> List<(Int, Int)?> {
  plot.visits[visit].sheet.entries[plot.trees.size..].map(
    entry => entry.original.map(written => identity(plot.trees[written.tree]))
  )
}

// Where each key is among the others. Those that are equal are matched in their order.
fn places_of<K: Key + Copy>(keys: [K], others: [K]) -> List<Size>? {
  var index_of = Map<(K, Int), Size>()
  for index, other in numbered(others) { index_of[other] = index }
  var places = List<Size>()
  for key in numbered(keys) { places.push(try index_of.get(key)) }
  places
}

// Each key, with the number of times that it has come before.
fn numbered<K: Key + Copy>(keys: [K]) -> List<(K, Int)> {
  var counts = Map<K, Int>(), pairs = List<(K, Int)>()
  for key in keys {
    count = counts.get(key) else 0
    pairs.push((key, count))
    counts[key] = count + 1
  }

  pairs
}

// The same verdict on the same trees and visits, for the later plot. It has to fit the earlier one.
pub fn Places.restate(self, verdict: Verdict) -> Verdict {
  decision: Decision = match verdict.decision {
    :repair(repair) => :repair(@restate_repair(repair))
    :order(visit) => :order(@visits[visit])
    :report(visit, reading) => :report(@visits[visit], reading)
    :keep | :undated_order => verdict.decision
  }

  Verdict { ..verdict, oddity: @restate_oddity(verdict.oddity), decision }
}

fn Places.restate_oddity(self, oddity: Oddity) -> Oddity {
  sign: Sign = match oddity.sign {
    :shrank(since, was) => :shrank(@visits[since], was)
    :jumped(since, was) => :jumped(@visits[since], was)
    :returned(since) => :returned(@visits[since])

    // It's read back from the browser's storage, and nothing has checked that there's such a slot.
    :written_twice(spare, other) if spare < @slots[oddity.visit].size =>
      :written_twice(@slots[oddity.visit][spare], other)
    :written_twice(..) | :out_of_scale => oddity.sign
  }

  Oddity { ..oddity, tree: @trees[oddity.tree], visit: @visits[oddity.visit], sign }
}

fn Places.restate_repair(self, repair: Repair) -> Repair {
  var passed_trees = repair.passed_trees
  change: Change = match repair.change {
    :swap(a, b) => :swap(@trees[a], @trees[b])
    :shift(first, last, direction) => {
      span = span_in(@trees, first, last, repair.passed_trees)
      passed_trees = span.passed
      :shift(span.first, span.last, direction)
    }
    :undo(first, last, slip) => {
      span = span_in(@trees, first, last, repair.passed_trees)
      passed_trees = span.passed
      :undo(span.first, span.last, slip)
    }
    :set_aside(tree) => :set_aside(@trees[tree])
    :duplicate(tree, spare, keeps_spare, other) => :duplicate(
      @trees[tree],
      @slots[repair.first_visit][spare],
      keeps_spare,
      other.map(it => @trees[it]),
    )
  }

  visits = span_in(@visits, repair.first_visit, repair.last_visit, repair.passed_visits)
  Repair {
    change,
    first_visit: visits.first,
    last_visit: visits.last,
    passed_trees,
    passed_visits: visits.passed,
  }
}

data Span { first: Size, last: Size, passed: List<Size> }

// Where a run of trees or visits now lies. It passes over whatever else has come between its ends.
fn span_in(places: [Size], first: Size, last: Size, passed: [Size]) -> Span {
  own = places[first..last + 1]
  (some(from), some(to)) = (own.min(), own.max()) else panic("a run has a first place")
  Span { first: from, last: to, passed: passed.map(it => places[it]) + run(from, to, own) }
}
