// Work that an earlier version of the page saved. That version read the leftmost column for each
// thing, so its verdicts may name trees and visits that the same text no longer gives.
import ./carry_over { carried_over }
import ./inventory { plots_in }
import ./paste
import ./review { Verdict }

// `kept` has the verdicts that still hold, and `lost` counts the rest.
pub data Reopened { is_read_differently: Bool, kept: List<Verdict>, lost: Int }

pub fn reopen(text: Str, verdicts: [Verdict]) -> Reopened {
  before = plots_in(paste.read(text, choice: :leftmost))
  now = plots_in(paste.read(text))
  kept = carried_over(verdicts, before, now)
  Reopened { is_read_differently: before != now, kept, lost: verdicts.size - kept.size }
}
