// Decides which verdicts outlast a new paste, such as one that adds this year's visit or a tree.
import ./places { Places, identity, places_in }
import ./plot { Plot, Tree }
import ./reading { Entry }
import ./review { Review, Verdict, ordered_visit, replayed, waits }

part proofs/carry_over

// Each old slot's value is in its new place, and was written for the same tree. No other slot has a
// value that was written for an old tree.
spec fn are_alike(now: [Entry], was: [Entry], slots: [Size], trees: [Size]) -> Bool {
  (every slot, entry in was {
    slots.get(slot) is some(place)
      and now.get(place) is some(again)
      and again.reading() == entry.reading()
      and match entry.original {
        some(written) => again.original is some(it) and it.tree == trees.get(written.tree)
        none => again.original is none
      }
  })
    and every slot, entry in now {
      slots.has(slot) or not (entry.original is some(written) and trees.has(written.tree))
    }
}

spec fn is_written_again(later: Plot, earlier: Plot, places: Places) -> Bool {
  places.are_of(later, earlier) and every index, visit in earlier.visits {
    are_alike(
      later.visits[places.visits[index]].sheet.entries,
      visit.sheet.entries,
      places.slots[index],
      places.trees,
    )
  }
}

// The old trees read as they did, and `kept` gives them the cleaned values that `given` gave them.
spec fn has_same_values(
  later: Plot,
  kept: [Verdict],
  earlier: Plot,
  given: [Verdict],
  places: Places,
) -> Bool {
  is_written_again(later, earlier, places) and every visit in 0..earlier.visits.size {
    are_alike(
      replayed(later, kept, places.visits[visit]),
      replayed(earlier, given, visit),
      places.slots[visit],
      places.trees,
    )
  }
}

spec fn fitting(verdicts: [Verdict], plot: Plot) -> [Verdict] {
  verdicts.filter(verdict => verdict.fits(plot))
}

spec fn restated(given: [Verdict], earlier: Plot, places: Places) -> [Verdict] {
  fitting(given, earlier).map(verdict => places.restate(verdict))
}

spec fn outlasts(given: [Verdict], earlier: Plot, later: Plot, places: Places) -> Bool {
  opaque

  later.name == earlier.name
    and places_in(later, earlier) == places
    and (every verdict in restated(given, earlier, places) { verdict.fits(later) })
    and has_same_values(
      later,
      restated(given, earlier, places),
      earlier,
      fitting(given, earlier),
      places,
    )
}

// The old trees have the same values, and the same ones wait, for the same visits.
spec fn has_same_results(
  later: Plot,
  kept: [Verdict],
  earlier: Plot,
  given: [Verdict],
  places: Places,
) -> Bool {
  has_same_values(later, kept, earlier, given, places) and every tree, place in places.trees {
    waits(later, kept, place) == waits(earlier, given, tree)
      and ordered_visit(later, kept, place)
        == ordered_visit(earlier, given, tree).map(visit => places.visits[visit])
  }
}

// A plot keeps all of its verdicts in order, or none of them. It keeps them just when they still
// fall on the measurements that she judged. Nothing here depends on any other plot.
pub spec fn are_carried_over(
  kept: [Verdict],
  given: [Verdict],
  before: [Plot],
  after: [Plot],
) -> Bool {
  (every verdict in kept {
    any later in after {
      verdict.fits(later) and any earlier in before {
        any places: Places { outlasts(given, earlier, later, places) }
      }
    }
  })
    and every earlier in before {
      every later in after {
        every places: Places {
          if outlasts(given, earlier, later, places) {
            fitting(kept, later) == restated(given, earlier, places)
              and has_same_results(later, kept, earlier, given, places)
          }
        }
      }
    }
}

// Verdicts only carry over to a plot that has all of its old trees, with the same values at every
// visit that it had before. That goes for the repaired values too, since a girth and its diameter
// read the same, but have different digits to reverse.
pub fn carried_over(verdicts: [Verdict], before: [Plot], after: [Plot]) -> List<Verdict> {
  spec are_named_apart =
    before.all_distinct(plot => plot.name) and after.all_distinct(plot => plot.name)
  claim if are_named_apart { are_carried_over(result, verdicts, before, after) }

  // Pasting a plot again unchanged never loses a verdict.
  claim every plot in before {
    not (are_named_apart and after.has(plot))
      or every verdict in verdicts { not verdict.fits(plot) or result.has(verdict) }
  }

  intact = before.filter_map(plot => some((plot, try places_if_intact(plot, verdicts, after))))
  verdicts.filter_map(verdict => {
    (_, places) = try intact.first_where(((plot, _)) => verdict.fits(plot))
    places.restate(verdict)
  })
}

// Returns none unless the plot has verdicts, which outlast the new paste.
fn places_if_intact(earlier: Plot, verdicts: [Verdict], after: [Plot]) -> Places? {
  given = verdicts.filter(verdict => verdict.fits(earlier))
  if given.is_empty() { return none }
  later = try after.first_where(plot => plot.name == earlier.name)
  places = try places_in(later, earlier)
  kept = given.map(verdict => places.restate(verdict))
  is_intact = continues(later, earlier, places)
    and kept.all(verdict => verdict.fits(later))
    and continues(Review(later, kept).cleaned, Review(earlier, given).cleaned, places)
  if is_intact { places } else { none }
}

fn continues(later: Plot, earlier: Plot, places: Places) -> Bool {
  for index, visit in earlier.visits {
    now = later.visits[places.visits[index]].sheet.entries
    if not agree(now, visit.sheet.entries, places.slots[index], places.trees) { return false }
  }

  true
}

// Line numbers are left out, since new lines may have been put in between.
fn agree(now: [Entry], was: [Entry], slots: [Size], trees: [Size]) -> Bool {
  for slot, entry in was {
    again = now[slots[slot]]
    if again.reading() != entry.reading()
        or again.original?.tree != entry.original.map(written => trees[written.tree]) {
      return false
    }
  }

  (old_slots, old_trees) = (Set.of(slots), Set.of(trees))
  for slot, entry in now {
    written = entry.original else continue
    if old_trees.has(written.tree) and not old_slots.has(slot) { return false }
  }

  true
}

// The trees that a plot gains, in the records' order.
pub data Gain { plot: Text, trees: List<Tree> }

// Only the plots that keep verdicts are listed.
pub fn gains(kept: [Verdict], before: [Plot], after: [Plot]) -> List<Gain> {
  var found = List<Gain>()
  for later in after {
    if not kept.any(verdict => verdict.fits(later)) { continue }
    earlier = before.first_where(plot => plot.name == later.name) else continue
    known = Set.of(earlier.trees.map(identity))
    trees = later.trees.filter(tree => not known.has(identity(tree)))
    if not trees.is_empty() { found.push(Gain { plot: later.name, trees }) }
  }

  found
}
