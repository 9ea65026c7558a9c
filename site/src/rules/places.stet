// Finds a plot's trees, visits and values again in a new paste, which may have added others between
// them. A verdict names them by index, so it has to be restated.
import ./oddity { Oddity, Sign }
import ./plot { Plot, Tree }
import ./reading { Entry }
import ./repair { Change, Repair, run }
import ./review { Decision, Verdict }
import ./sheet { Sheet }

// The new index of each tree and visit, by its old one. `slots` has the same for each old visit's
// sheet, including its spare slots.
pub data Places { trees: List<Size>, visits: List<Size>, slots: List<List<Size>> }

// Each old tree has a place of its own with the same row and number, and each old visit has one
// with the same date.
pub spec fn Places.are_of(self, later: Plot, earlier: Plot) -> Bool {
  @trees.size == earlier.trees.size
    and @visits.size == earlier.visits.size
    and @slots.size == earlier.visits.size
    and @are_apart()
    and (every tree, place in @trees {
      later.trees.get(place) is some(again)
        and (again.row, again.number) == (earlier.trees[tree].row, earlier.trees[tree].number)
    })
    and every visit, place in @visits {
      later.visits.get(place)?.date == earlier.visits[visit].date
        and @slots[visit].size == earlier.visits[visit].sheet.entries.size
        and (every slot in @slots[visit] { slot < later.visits[place].sheet.entries.size })
        and every tree in 0..@trees.size { @slots[visit].get(tree) == @trees[tree] }
    }
}

pub spec fn Places.are_unmoved(self) -> Bool {
  is_in_place(@trees) and is_in_place(@visits) and every slots in @slots { is_in_place(slots) }
}

spec fn is_in_place(places: [Size]) -> Bool {
  every at, place in places { place == at }
}

spec fn are_among<K: Key>(keys: [K], others: [K]) -> Bool {
  every key in keys { keys.count_of(key) <= others.count_of(key) }
}

spec fn begins_with<K: Key>(others: [K], keys: [K]) -> Bool {
  keys.size <= others.size and others[..keys.size] == keys
}

spec fn has_all_of(later: Plot, earlier: Plot) -> Bool {
  are_among(earlier.trees.map(identity), later.trees.map(identity))
    and are_among(earlier.visits.map(it => it.date), later.visits.map(it => it.date))
    and every visit in earlier.visits {
      every again in later.visits {
        again.date != visit.date
          or are_among(owners(visit.sheet, earlier.trees), owners(again.sheet, later.trees))
      }
    }
}

spec fn only_adds_later_visits(later: Plot, earlier: Plot) -> Bool {
  later.trees == earlier.trees and every index, visit in earlier.visits {
    later.visits.get(index) is some(again)
      and again.date == visit.date
      and owners(again.sheet, later.trees) == owners(visit.sheet, earlier.trees)
  }
}

// The tree that each of the sheet's second values was written for.
spec fn owners(sheet: Sheet, trees: [Tree]) -> [(Int, Int)?] {
  sheet.entries[sheet.tree_count..].map(entry => owner(entry, trees))
}

// Returns none if the later plot lacks one of the earlier one's trees, dates or second values.
pub fn places_in(later: Plot, earlier: Plot) -> Places? {
  claim if result is none { not has_all_of(later, earlier) }
  claim if result is some(places) { places.are_of(later, earlier) }
  claim if only_adds_later_visits(later, earlier) {
    result is some(places) and places.are_unmoved()
  }

  trees = try places_of(earlier.trees.map(identity), later.trees.map(identity))
  visits = try places_of(earlier.visits.map(it => it.date), later.visits.map(it => it.date))
  var slots = List<List<Size>>()
  for visit, place in visits {
    spares = try places_of(spare_owners(earlier, visit), spare_owners(later, place))
    slots.push(trees + spares.map(spare => later.trees.size + spare))
  }

  Places { trees, visits, slots }
}

// A new tree can change another's tag and position, but not these.
pub fn identity(tree: Tree) -> (Int, Int) { (tree.row, tree.number) }

fn spare_owners(plot: Plot, visit: Size) -> List<(Int, Int)?> {
  sheet = plot.visits[visit].sheet
  sheet.entries[sheet.tree_count..].map(entry => owner(entry, plot.trees))
}

// The row and number of the tree that its value was written for.
pub fn owner(entry: Entry, trees: [Tree]) -> (Int, Int)? {
  identity(try trees.get(try entry.original?.tree))
}

// Where each key is among the others. Those that are equal are matched in their order.
fn places_of<K: Key + Copy>(keys: [K], others: [K]) -> List<Size>? {
  claim (result is not none) == are_among(keys, others)
  claim if begins_with(others, keys) { result is not none }
  claim if result is some(places) {
    places.size == keys.size
      and places.all_distinct(place => place)
      and (every at, place in places { others.get(place) == keys[at] })
      and (not begins_with(others, keys) or is_in_place(places))
  }

  (wanted, found) = (numbered(keys), numbered(others))
  prove every at, pair in wanted {
    if begins_with(others, keys) { found[at] == pair }
  } by {
    prove others[..at] == keys[..at]
  }

  var index_of = Map<(K, Int), Size>()
  for index, other in found {
    invariant every pair, at in index_of { found.get(at) == pair }
    invariant every pair in found[..index] { index_of.has(pair) }

    index_of[other] = index
  }

  var places = List<Size>()
  for done, key in wanted {
    invariant places.size == done and every at, place in places { found.get(place) == wanted[at] }

    places.push(try index_of.get(key))
  }

  prove every key in keys { keys.count_of(key) <= others.count_of(key) } by {
    prove wanted.has((key, keys.count_of(key) - 1))
  }

  places
}

// Each key, with the number of times that it has come before.
fn numbered<K: Key + Copy>(keys: [K]) -> List<(K, Int)> {
  claim result.size == keys.size and result.all_distinct(pair => pair)
  claim every at, pair in result {
    pair.0 == keys[at] and pair.1 == keys[..at].count_of(keys[at])
  }

  claim every pair: (K, Int) { result.has(pair) == (0 <= pair.1 < keys.count_of(pair.0)) }

  var counts = Map<K, Int>(), pairs = List<(K, Int)>()
  for done, key in keys {
    invariant every it: K { (counts.get(it) else 0) == keys[..done].count_of(it) }
    invariant pairs.size == done and pairs.all_distinct(pair => pair)
    invariant every at, pair in pairs {
      pair.0 == keys[at] and pair.1 == keys[..at].count_of(keys[at])
    }

    invariant every pair: (K, Int) {
      pairs.has(pair) == (0 <= pair.1 < (counts.get(pair.0) else 0))
    }

    count = counts.get(key) else 0
    pairs.push((key, count))
    counts[key] = count + 1
  }

  pairs
}

// `again` decides the same as `verdict`, about just the same trees and visits.
pub spec fn Places.is_restated(self, again: Verdict, verdict: Verdict) -> Bool {
  opaque

  again.plot == verdict.plot
    and again.oddity.tree == @trees.get(verdict.oddity.tree)
    and again.oddity.visit == @visits.get(verdict.oddity.visit)
    and match (again.decision, verdict.decision) {
      (:repair(now), :repair(was)) => @has_same_reach(now, was)
      (:order(now), :order(was)) => now == @visits.get(was)
      (:report(now, figure), :report(was, reading)) => now == @visits.get(was) and figure == reading
      else => verdict.decision is :keep | :undated_order and again.decision == verdict.decision
    }
}

spec fn Places.has_same_reach(self, now: Repair, was: Repair) -> Bool {
  (every it: Size {
    now.names(it) == any tree, place in @trees { place == it and was.names(tree) }
  })
    and every it: Size {
      now.is_made_at(it) == any visit, place in @visits { place == it and was.is_made_at(visit) }
    }
}

pub spec fn Places.are_apart(self) -> Bool {
  @trees.all_distinct(place => place) and @visits.all_distinct(place => place)
}

// The same verdict on the same trees and visits, for the later plot. It has to fit the earlier one.
pub fn Places.restate(self, verdict: Verdict) -> Verdict {
  claim if @are_apart() { @is_restated(result, verdict) }
  claim if @are_unmoved() { result == verdict }

  decision: Decision = match verdict.decision {
    :repair(repair) => :repair(@restate_repair(repair))
    :order(visit) => :order(@visits[visit])
    :report(visit, reading) => :report(@visits[visit], reading)
    :keep | :undated_order => verdict.decision
  }

  Verdict { ..verdict, oddity: @restate_oddity(verdict.oddity), decision }
}

fn Places.restate_oddity(self, oddity: Oddity) -> Oddity {
  sign: Sign = match oddity.sign {
    :shrank(since, was) => :shrank(@visits[since], was)
    :jumped(since, was) => :jumped(@visits[since], was)
    :returned(since) => :returned(@visits[since])

    // It's read back from the browser's storage, and nothing has checked that there's such a slot.
    :written_twice(spare, other) if spare < @slots[oddity.visit].size =>
      :written_twice(@slots[oddity.visit][spare], other)
    :written_twice(..) | :out_of_scale => oddity.sign
  }

  Oddity { ..oddity, tree: @trees[oddity.tree], visit: @visits[oddity.visit], sign }
}

fn Places.restate_repair(self, repair: Repair) -> Repair {
  claim if @are_apart() { @has_same_reach(result, repair) }
  claim if @are_unmoved() { result == repair }

  var passed_trees = repair.passed_trees
  change: Change = match repair.change {
    :swap(a, b) => :swap(@trees[a], @trees[b])
    :shift(first, last, direction) => {
      span = span_in(@trees, first, last, repair.passed_trees)
      passed_trees = span.passed
      :shift(span.first, span.last, direction)
    }
    :undo(first, last, slip) => {
      span = span_in(@trees, first, last, repair.passed_trees)
      passed_trees = span.passed
      :undo(span.first, span.last, slip)
    }
    :set_aside(tree) => :set_aside(@trees[tree])
    :duplicate(tree, spare, keeps_spare, other) => :duplicate(
      @trees[tree],
      @slots[repair.first_visit][spare],
      keeps_spare,
      other.map(it => @trees[it]),
    )
  }

  visits = span_in(@visits, repair.first_visit, repair.last_visit, repair.passed_visits)
  Repair {
    change,
    first_visit: visits.first,
    last_visit: visits.last,
    passed_trees,
    passed_visits: visits.passed,
  }
}

data Span { first: Size, last: Size, passed: List<Size> }

// Where a run of trees or visits now lies. It passes over whatever else has come between its ends.
fn span_in(places: [Size], first: Size, last: Size, passed: [Size]) -> Span {
  claim if places.all_distinct(place => place) {
    every place: Size {
      (result.first <= place <= result.last and not result.passed.has(place))
        == any at in first..last + 1 { places[at] == place and not passed.has(at) }
    }
  }

  claim if is_in_place(places) { result == Span { first, last, passed } }

  own = places[first..last + 1]
  (some(from), some(to)) = (own.min(), own.max()) else panic("a run has a first place")
  between = run(from, to, own)
  prove if is_in_place(places) and between.first() is some(it) { own[it - first] == it }
  Span { first: from, last: to, passed: passed.map(it => places[it]) + between }
}
