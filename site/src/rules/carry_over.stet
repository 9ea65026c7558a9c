// Decides which verdicts outlast a new paste, such as one that adds this year's visit.
import ./plot { Plot, Visit }
import ./reading { Entry, Reading }
import ./review { Review, Verdict, ordered_visit, replayed, waits }

part proofs/carry_over

// Each slot has the same value in both, which was written for the same tree.
spec fn are_alike(entries: [Entry], others: [Entry]) -> Bool {
  entries.size == others.size and every slot, entry in entries {
    entry.original?.tree == others[slot].original?.tree
      and entry.reading() == others[slot].reading()
  }
}

spec fn is_written_again(later: Plot, earlier: Plot) -> Bool {
  later.name == earlier.name
    and later.trees == earlier.trees
    and later.visits.size >= earlier.visits.size
    and every index, visit in earlier.visits {
      later.visits[index].date == visit.date
        and are_alike(later.visits[index].sheet.entries, visit.sheet.entries)
    }
}

// The plot reads as it did, and `kept` gives it the cleaned values that `given` gave it before.
spec fn has_same_values(later: Plot, kept: [Verdict], earlier: Plot, given: [Verdict]) -> Bool {
  is_written_again(later, earlier) and every visit in 0..earlier.visits.size {
    are_alike(replayed(later, kept, visit), replayed(earlier, given, visit))
  }
}

spec fn outlasts(given: [Verdict], earlier: Plot, later: Plot) -> Bool {
  opaque

  has_same_values(later, fitting(given, earlier), earlier, fitting(given, earlier))
}

spec fn fitting(verdicts: [Verdict], plot: Plot) -> [Verdict] {
  verdicts.filter(verdict => verdict.fits(plot))
}

// A plot keeps all of its verdicts in order, or none of them. It keeps them just when they still
// fall on the measurements that she judged, and then the same trees wait, for the same visits.
pub spec fn are_carried_over(
  kept: [Verdict],
  given: [Verdict],
  before: [Plot],
  after: [Plot],
) -> Bool {
  (every verdict in kept {
    any earlier in before {
      verdict.fits(earlier) and any later in after { outlasts(given, earlier, later) }
    }
  })
    and every earlier in before {
      every later in after {
        if outlasts(given, earlier, later) {
          fitting(kept, later) == fitting(given, earlier)
            and has_same_values(later, kept, earlier, given)
            and (every tree: Size { waits(later, kept, tree) == waits(earlier, given, tree) })
            and every tree: Size {
              ordered_visit(later, kept, tree) == ordered_visit(earlier, given, tree)
            }
        }
      }
    }
}

// A verdict names trees and visits by index, so it only carries over to a plot that has the same
// trees, and the same values at every visit that it had before. That goes for the repaired values
// too, since a girth and its diameter read the same, but have different digits to reverse.
pub fn carried_over(verdicts: [Verdict], before: [Plot], after: [Plot]) -> List<Verdict> {
  claim if before.all_distinct(plot => plot.name) {
    are_carried_over(result, verdicts, before, after)
  }

  // Pasting a plot again unchanged never loses a verdict.
  claim every plot in before {
    not after.has(plot)
      or every verdict in verdicts { not verdict.fits(plot) or result.has(verdict) }
  }

  intact = before.filter(earlier => is_intact(earlier, verdicts, after))
  kept = verdicts.filter(verdict => intact.any(plot => verdict.fits(plot)))
  proof if before.all_distinct(plot => plot.name) {
    carries_over(kept, verdicts, before, after, intact)
  }

  kept
}

// Whether the plot has verdicts, which outlast the new paste.
fn is_intact(earlier: Plot, verdicts: [Verdict], after: [Plot]) -> Bool {
  claim result
    == (fitting(verdicts, earlier).size > 0
      and any later in after { outlasts(verdicts, earlier, later) })

  given = verdicts.filter(verdict => verdict.fits(earlier))
  if given.is_empty() { return false }
  for later in after {
    if continues(later, earlier)
        and continues(Review(later, given).cleaned, Review(earlier, given).cleaned) {
      return true
    }
  }

  false
}

fn continues(later: Plot, earlier: Plot) -> Bool {
  claim result == is_written_again(later, earlier)

  if later.name != earlier.name or later.trees != earlier.trees { return false }
  for index, visit in earlier.visits {
    again = later.visits.get(index) else return false
    if again.date != visit.date or contents(again) != contents(visit) { return false }
  }

  true
}

// Line numbers are left out, since new lines may have been put in between.
fn contents(visit: Visit) -> List<(Size?, Reading?)> {
  visit.sheet.entries.map(entry => (entry.original?.tree, entry.reading()))
}
