// Finds the measurements that are hard to believe.
import json { Json }
import ./norms { Norms, tape_tolerance }
import ./plot { History, Plot }
import ./reading { Reading }

// Growth is odd once it's this many standard deviations above what's expected.
const max_deviations = 4.0

// A tree that was measured only once can be judged only by its size, as a share of the median.
const min_size_ratio = 0.15
const max_size_ratio = 2.5

// `since` is the tree's last visit with a value, and `was` is that value.
pub type Sign =
  | shrank(since: Size, was: Reading)
  | jumped(since: Size, was: Reading)
  | returned(since: Size)
  | out_of_scale
  | written_twice(spare: Size, other: Reading)

pub Sign is Json

// It holds the values that it's about, so it's a different oddity once one of them has changed.
pub data Oddity { tree: Size, visit: Size, reading: Reading?, sign: Sign }
pub Oddity is Json

// The earlier visit that this one disagrees with. The mistake could be at either.
pub fn Oddity.since(self) -> Size? {
  match @sign {
    :shrank(since, _) | :jumped(since, _) | :returned(since) => since
    :out_of_scale | :written_twice(..) => none
  }
}

// The oddity that a spare slot gives, until its value has been given to a tree or set aside.
pub spec fn second_value(plot: Plot, spare: Size, visit: Size) -> Oddity? {
  entry = try (try plot.visits.get(visit)).sheet.entries.get(spare)
  if spare < plot.trees.size { return none }
  tree = try entry.original?.tree
  if tree >= plot.trees.size { return none }
  Oddity {
    tree,
    visit,
    reading: plot.reading(tree, visit),
    sign: :written_twice(spare, try entry.reading()),
  }
}

spec fn has_second_values(found: [Oddity], plot: Plot, tree: Size) -> Bool {
  every visit in 0..plot.visits.size {
    every spare in 0..plot.visits[visit].sheet.entries.size {
      if second_value(plot, spare, visit) is some(oddity) and oddity.tree == tree {
        found.has(oddity)
      }
    }
  }
}

pub fn oddities_of(plot: Plot, norms: Norms, tree: Size) -> List<Oddity> {
  claim has_second_values(result, plot, tree)
  claim every oddity in result {
    oddity.tree == tree and (oddity.since() else 0) <= oddity.visit < plot.visits.size
  }

  var found = duplicates(plot, tree)
  history = plot.history(tree)
  for visit, reading in history {
    sign = sign_at(history, visit, norms) else continue
    found.push(Oddity { tree, visit, reading, sign })
  }

  found
}

fn duplicates(plot: Plot, tree: Size) -> List<Oddity> {
  claim has_second_values(result, plot, tree)

  var found = List<Oddity>()
  for visit in 0..plot.visits.size {
    for spare in plot.trees.size..plot.visits[visit].sheet.entries.size {
      entry = plot.entry(spare, visit)
      if entry.original?.tree != tree { continue }
      other = entry.reading() else continue
      found.push(Oddity {
        tree,
        visit,
        reading: plot.reading(tree, visit),
        sign: :written_twice(spare, other),
      })
    }
  }

  found
}

fn sign_at(history: History, visit: Size, norms: Norms) -> Sign? {
  cm = try (try history[visit]).cm()
  if is_measured_once(history) {
    ratio = cm / try norms.size_at(visit)
    return if min_size_ratio <= ratio <= max_size_ratio { none } else { :out_of_scale }
  }

  since = try history[..visit].find_last_where(reading => reading is not none)
  was = try history[since]
  was_cm = was.cm() else return :returned(since)
  growth = (cm - was_cm).round_to(2)
  expected = norms.expected(was_cm, since, visit)
  if growth < -tape_tolerance { return :shrank(since, was) }
  if growth > expected.growth + max_deviations * expected.spread { return :jumped(since, was) }
  none
}

// Whether the tree has one diameter, with nothing before it to compare it with.
pub fn is_measured_once(history: History) -> Bool {
  readings = history.filter_map(reading => reading)
  readings.first() is some(:alive(_)) and readings[1..].all(reading => reading is :dead)
}
