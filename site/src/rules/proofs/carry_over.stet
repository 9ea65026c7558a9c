// Why a plot that keeps its verdicts has the same results as before.
part of carry_over

proof fn replays_what_fits(plot: Plot, verdicts: [Verdict], visit: Int) {
  require 0 <= visit < plot.visits.size
  claim replayed(plot, fitting(verdicts, plot), visit) == replayed(plot, verdicts, visit)

  if verdicts.last() is some(last) {
    rest = verdicts[..verdicts.size - 1]
    replays_what_fits(plot, rest, visit)
  }
}
