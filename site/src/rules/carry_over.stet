// Decides which verdicts outlast a new paste, such as one that adds this year's visit or a tree.
import ./places { Places, identity, owner, places_in }
import ./plot { Plot, Tree }
import ./reading { Entry }
import ./review { Review, Verdict, ordered_visit, replayed, waits }

part proofs/carry_over

// Each old slot's value is in its new place, and was written for the same tree. No other slot has a
// value that was written for an old tree.
spec fn are_alike(
  later: Plot,
  now: [Entry],
  earlier: Plot,
  was: [Entry],
  slots: [Size],
  trees: [Size],
) -> Bool {
  (every slot, entry in was {
    slots.get(slot) is some(place)
      and now.get(place) is some(again)
      and again.reading() == entry.reading()
      and owner(again, later.trees) == owner(entry, earlier.trees)
  })
    and every slot, entry in now {
      slots.has(slot) or not (entry.original is some(written) and trees.has(written.tree))
    }
}

spec fn is_written_again(later: Plot, earlier: Plot, places: Places) -> Bool {
  places.are_of(later, earlier) and every index, visit in earlier.visits {
    are_alike(
      later,
      later.visits[places.visits[index]].sheet.entries,
      earlier,
      visit.sheet.entries,
      places.slots[index],
      places.trees,
    )
  }
}

// The old trees read as they did, and `kept` gives them the cleaned values that `given` gave them.
spec fn has_same_values(
  later: Plot,
  kept: [Verdict],
  earlier: Plot,
  given: [Verdict],
  places: Places,
) -> Bool {
  is_written_again(later, earlier, places) and every visit in 0..earlier.visits.size {
    are_alike(
      later,
      replayed(later, kept, places.visits[visit]),
      earlier,
      replayed(earlier, given, visit),
      places.slots[visit],
      places.trees,
    )
  }
}

spec fn fitting(verdicts: [Verdict], plot: Plot) -> [Verdict] {
  verdicts.filter(verdict => verdict.fits(plot))
}

spec fn restated(given: [Verdict], earlier: Plot, places: Places) -> [Verdict] {
  fitting(given, earlier).map(verdict => places.restate(verdict))
}

spec fn outlasts(given: [Verdict], earlier: Plot, later: Plot, places: Places) -> Bool {
  opaque

  later.name == earlier.name
    and places_in(later, earlier) == places
    and (every verdict in fitting(given, earlier) { places.restate(verdict) returns _ })
    and (every verdict in restated(given, earlier, places) { verdict.fits(later) })
    and has_same_values(
      later,
      restated(given, earlier, places),
      earlier,
      fitting(given, earlier),
      places,
    )
}

// The same trees wait, for the same visits.
spec fn has_same_orders(
  later: Plot,
  kept: [Verdict],
  earlier: Plot,
  given: [Verdict],
  places: Places,
) -> Bool {
  every tree, place in places.trees {
    waits(later, kept, place) == waits(earlier, given, tree)
      and ordered_visit(later, kept, place) == match ordered_visit(earlier, given, tree) {
        some(visit) => places.visits.get(visit)
        none => none
      }
  }
}

// She never judged a new tree or a new visit, so it's just as it was pasted, and no new tree waits.
spec fn leaves_alone_what_is_new(later: Plot, kept: [Verdict], places: Places) -> Bool {
  (every tree: Size { places.trees.has(tree) or not waits(later, kept, tree) })
    and every index, visit in later.visits {
      every tree in 0..later.trees.size {
        (places.trees.has(tree) and places.visits.has(index))
          or replayed(later, kept, index)[tree] == visit.sheet.entries[tree]
      }
    }
}

spec fn are_restated(kept: [Verdict], given: [Verdict], places: Places) -> Bool {
  kept.size == given.size and every at, verdict in given { places.is_restated(kept[at], verdict) }
}

spec fn has_same_results(
  later: Plot,
  kept: [Verdict],
  earlier: Plot,
  given: [Verdict],
  places: Places,
) -> Bool {
  opaque

  are_restated(fitting(kept, later), fitting(given, earlier), places)
    and has_same_values(later, kept, earlier, given, places)
    and has_same_orders(later, kept, earlier, given, places)
    and leaves_alone_what_is_new(later, kept, places)
}

// A plot keeps all of its verdicts in order, or none of them. It keeps them just when they still
// fall on the measurements that she judged.
pub spec fn are_carried_over(
  kept: [Verdict],
  given: [Verdict],
  before: [Plot],
  after: [Plot],
) -> Bool {
  (every verdict in kept {
    any later in after {
      verdict.fits(later) and any earlier in before {
        any places: Places { outlasts(given, earlier, later, places) }
      }
    }
  })
    and every earlier in before {
      every later in after {
        every places: Places {
          if outlasts(given, earlier, later, places) {
            fitting(kept, later) == restated(given, earlier, places)
              and has_same_results(later, kept, earlier, given, places)
          }
        }
      }
    }
}

// Verdicts only carry over to a plot that has all of its old trees, with the same values at every
// visit that it had before. That goes for the repaired values too, since a girth and its diameter
// read the same, but have different digits to reverse.
pub fn carried_over(verdicts: [Verdict], before: [Plot], after: [Plot]) -> List<Verdict> {
  spec are_named_apart =
    before.all_distinct(plot => plot.name) and after.all_distinct(plot => plot.name)
  claim if are_named_apart { are_carried_over(result, verdicts, before, after) }

  // She's warned if there are fewer than before. If there aren't, none is lost.
  claim if are_named_apart and result.size >= verdicts.size {
    every verdict in verdicts {
      any earlier in before {
        verdict.fits(earlier) and any later in after {
          any places: Places { outlasts(verdicts, earlier, later, places) }
        }
      }
    }
  }

  // Pasting a plot again unchanged never loses a verdict.
  claim every plot in before {
    not (are_named_apart and after.has(plot))
      or every verdict in verdicts { not verdict.fits(plot) or result.has(verdict) }
  }

  intact = intact_plots(verdicts, before, after)
  kept = verdicts.filter_map(verdict => restate_in(intact, verdict))
  proof if are_named_apart { carries_over(kept, verdicts, before, after, intact) }
  kept
}

// Whatever else two pastes have, a plot that's in both gets the same verdicts from each.
pub proof fn no_other_plot_matters(
  given: [Verdict],
  before: [Plot],
  after: [Plot],
  other: [Plot],
  plot: Plot,
) {
  require before.all_distinct(it => it.name) and after.all_distinct(it => it.name)
  require other.all_distinct(it => it.name) and after.has(plot) and other.has(plot)
  claim if carried_over(given, before, after) returns kept
      and carried_over(given, before, other) returns also {
    fitting(kept, plot) == fitting(also, plot)
  }
}

// A plot whose verdicts outlast the new paste, and where its trees and visits are in that.
data Intact { plot: Plot, places: Places }

spec fn are_intact(intact: [Intact], verdicts: [Verdict], before: [Plot], after: [Plot]) -> Bool {
  (every it in intact {
    before.has(it.plot) and any later in after { outlasts(verdicts, it.plot, later, it.places) }
  })
    and every plot in before {
      every later in after {
        every places: Places {
          if fitting(verdicts, plot).size > 0 and outlasts(verdicts, plot, later, places) {
            intact.has(Intact { plot, places })
          }
        }
      }
    }
}

fn intact_plots(verdicts: [Verdict], before: [Plot], after: [Plot]) -> List<Intact> {
  claim if after.all_distinct(plot => plot.name) { are_intact(result, verdicts, before, after) }
  claim every plot in before {
    if after.all_distinct(it => it.name) and after.has(plot) and fitting(verdicts, plot).size > 0 {
      any it in result { it.plot == plot and it.places.are_unmoved() }
    }
  }

  var intact = List<Intact>()
  for plot in before {
    if places_if_intact(plot, verdicts, after) is some(places) {
      intact.push(Intact { plot, places })
    }
  }

  intact
}

fn restate_in(intact: [Intact], verdict: Verdict) -> Verdict? {
  (try intact.first_where(it => verdict.fits(it.plot))).places.restate(verdict)
}

// Returns none unless the plot has verdicts, which outlast the new paste.
fn places_if_intact(earlier: Plot, verdicts: [Verdict], after: [Plot]) -> Places? {
  claim if result is some(places) {
    any later in after { outlasts(verdicts, earlier, later, places) }
  }

  claim if after.all_distinct(plot => plot.name) and fitting(verdicts, earlier).size > 0 {
    every later in after {
      every places: Places {
        not outlasts(verdicts, earlier, later, places) or result == places
      }
    }
  }

  claim if after.all_distinct(plot => plot.name)
      and fitting(verdicts, earlier).size > 0
      and after.has(earlier) {
    result is some(places) and places.are_unmoved()
  }

  given = verdicts.filter(verdict => verdict.fits(earlier))
  if given.is_empty() { return none }
  later = try after.first_where(plot => plot.name == earlier.name)
  places = try places_in(later, earlier)
  is_intact = continues_with(later, earlier, given, places)
  prove is_intact == outlasts(verdicts, earlier, later, places)
  prove every other in after {
    every it: Places {
      if outlasts(verdicts, earlier, other, it) and after.all_distinct(plot => plot.name) {
        other == later and it == places
      }
    }
  }

  if is_intact { places } else { none }
}

fn continues_with(later: Plot, earlier: Plot, given: [Verdict], places: Places) -> Bool {
  proved require places.are_of(later, earlier)
  spec again = given.map(verdict => places.restate(verdict))
  claim every verdict in given { places.restate(verdict) returns _ }
  claim result
    == ((every verdict in again { verdict.fits(later) })
      and has_same_values(later, again, earlier, given, places))
  claim if later == earlier
      and places.are_unmoved()
      and (every verdict in given { verdict.fits(earlier) }) {
    result
  }

  kept = given.map(verdict => places.restate(verdict))
  continues(later, earlier, places)
    and kept.all(verdict => verdict.fits(later))
    and continues(Review(later, kept).cleaned, Review(earlier, given).cleaned, places)
}

fn continues(later: Plot, earlier: Plot, places: Places) -> Bool {
  proved require places.are_of(later, earlier)
  claim result == is_written_again(later, earlier, places)

  for index, visit in earlier.visits {
    now = later.visits[places.visits[index]].sheet.entries
    if not agree(later, now, earlier, visit.sheet.entries, places.slots[index], places.trees) {
      return false
    }
  }

  true
}

// Line numbers are left out, since new lines may have been put in between.
fn agree(
  later: Plot,
  now: [Entry],
  earlier: Plot,
  was: [Entry],
  slots: [Size],
  trees: [Size],
) -> Bool {
  claim result == are_alike(later, now, earlier, was, slots, trees)

  for slot, entry in was {
    again = now[slots[slot]]
    if again.reading() != entry.reading()
        or owner(again, later.trees) != owner(entry, earlier.trees) {
      return false
    }
  }

  (old_slots, old_trees) = (Set.of(slots), Set.of(trees))
  for slot, entry in now {
    written = entry.original else continue
    if old_trees.has(written.tree) and not old_slots.has(slot) { return false }
  }

  true
}

// The trees that a plot gains, in the records' order.
pub data Gain { plot: Text, trees: List<Tree> }

spec fn added(earlier: Plot, later: Plot) -> [Tree] {
  later.trees.filter(
    tree => not earlier.trees.any(it => it.row == tree.row and it.number == tree.number)
  )
}

spec fn has_gained(kept: [Verdict], earlier: Plot, later: Plot) -> Bool {
  later.name == earlier.name
    and (any verdict in kept { verdict.fits(later) })
    and added(earlier, later).size > 0
}

spec fn is_gain(gain: Gain, kept: [Verdict], earlier: Plot, later: Plot) -> Bool {
  has_gained(kept, earlier, later)
    and gain.plot == later.name
    and gain.trees == added(earlier, later)
}

// Only the plots that keep verdicts are listed.
pub fn gains(kept: [Verdict], before: [Plot], after: [Plot]) -> List<Gain> {
  claim every gain in result {
    any later in after {
      any earlier in before { is_gain(gain, kept, earlier, later) }
    }
  }

  claim if before.all_distinct(plot => plot.name) {
    every later in after {
      every earlier in before {
        if has_gained(kept, earlier, later) {
          any gain in result { is_gain(gain, kept, earlier, later) }
        }
      }
    }
  }

  var found = List<Gain>()
  for later in after {
    if not kept.any(verdict => verdict.fits(later)) { continue }
    earlier = before.first_where(plot => plot.name == later.name) else continue
    trees = new_trees(earlier, later)
    if not trees.is_empty() { found.push(Gain { plot: later.name, trees }) }
  }

  found
}

fn new_trees(earlier: Plot, later: Plot) -> List<Tree> {
  claim result == added(earlier, later)

  known = Set.of(earlier.trees.map(identity))
  later.trees.filter(tree => not known.has(identity(tree)))
}
