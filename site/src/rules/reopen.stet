// Work that the first edition of the page saved. That read the leftmost column for each thing, so
// its verdicts may name trees and visits that the same text no longer gives.
import ./carry_over { carried_over }
import ./inventory { plots_in }
import ./paste
import ./plot { Plot }
import ./reading { Measurement }
import ./review { Review, Verdict }

// `kept` has the verdicts that still hold, and `lost` counts the rest. `reworked` has the index in
// `kept` of each repair that now has a different result.
pub data Reopened {
  is_read_differently: Bool,
  kept: List<Verdict>,
  lost: Int,
  reworked: List<Size>,
}

pub fn reopen(text: Str, verdicts: [Verdict]) -> Reopened {
  before = plots_in(paste.read(text, choice: :leftmost))
  now = plots_in(paste.read(text))
  kept = carried_over(verdicts, before, now)
  reworked = now.flat_map(plot => reworked_in(plot, kept)).sorted()
  Reopened { is_read_differently: before != now, kept, lost: verdicts.size - kept.size, reworked }
}

fn reworked_in(plot: Plot, verdicts: [Verdict]) -> List<Size> {
  var review = Review(plot, []), reworked = List<Size>()
  for index, verdict in verdicts {
    if not verdict.fits(review.cleaned) { continue }
    if is_reworked(verdict, review.cleaned) { reworked.push(index) }
    review.decide(verdict)
  }

  reworked
}

// The first edition undid a slip as though the crew had written the diameter that's shown.
fn is_reworked(verdict: Verdict, plot: Plot) -> Bool {
  :repair(repair) = verdict.decision else return false
  :undo(_, _, slip) = repair.change else return false
  repair.change.trees().any(tree => {
    entry = plot.entry(tree, repair.first_visit)
    written = entry.original else return false
    shown = Measurement { ..written, text: written.reading.label(), is_girth: false }
    entry.correction is none and slip.undo(written) != slip.undo(shown)
  })
}
