// Decides which verdicts outlast a new paste, such as one that adds this year's visit.
import ./plot { Plot, Visit }
import ./reading { Reading }
import ./review { Review, Verdict }

// A verdict names trees and visits by index, so it only carries over to a plot that has the same
// trees, and the same values at every visit that it had before. That goes for the repaired values
// too, since a girth and its diameter read the same, but have different digits to reverse.
pub fn carried_over(verdicts: [Verdict], before: [Plot], after: [Plot]) -> List<Verdict> {
  judged = before.filter(plot => verdicts.any(verdict => verdict.fits(plot)))
  intact = judged.filter(earlier => {
    later = after.first_where(later => continues(later, earlier)) else return false
    continues(Review(later, verdicts).cleaned, Review(earlier, verdicts).cleaned)
  })

  verdicts.filter(verdict => intact.any(plot => verdict.fits(plot)))
}

fn continues(later: Plot, earlier: Plot) -> Bool {
  if later.name != earlier.name or later.trees != earlier.trees { return false }
  for index, visit in earlier.visits {
    again = later.visits.get(index) else return false
    if again.date != visit.date or contents(again) != contents(visit) { return false }
  }

  true
}

// Line numbers are left out, since new lines may have been put in between.
fn contents(visit: Visit) -> List<(Size, Reading?)?> {
  visit.sheet.entries.map(entry => entry.original.map(it => (it.tree, entry.reading())))
}
