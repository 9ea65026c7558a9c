// Work that an earlier edition of the page saved. Its verdicts may name trees, visits and values
// that the same text no longer gives.
import ./carry_over { are_carried_over, carried_over }
import ./editions { Edition }
import ./inventory { plots_in, plots_of }
import ./paste
import ./plot { Plot }
import ./reading { Measurement }
import ./review { Review, Verdict, order_in }

// `kept` has the verdicts that still hold, and `lost` counts the rest. `reworked` has the index in
// `kept` of each repair that now has a different result.
pub data Reopened {
  is_read_differently: Bool,
  kept: List<Verdict>,
  lost: Int,
  reworked: List<Size>,
}

// The plots that this edition showed for the text, whether or not it's refused today.
pub fn judged_plots(text: Str, edition: Edition) -> List<Plot> {
  plots_of(paste.read(text, edition: edition))
}

// The plots that this edition's verdicts are checked against.
fn plots_now(text: Str, edition: Edition) -> List<Plot> {
  plots = plots_in(paste.read(text))
  if plots.is_empty() and edition.had(:loses_refused_verdicts) {
    editions.plots_refused_over_heights(text)
  } else {
    plots
  }
}

pub fn reopen(text: Str, saved: [Verdict], edition: Edition) -> Reopened {
  claim if judged_plots(text, edition) returns before
      and plots_now(text, edition) returns now
      and with_orders_dated(saved, before) returns verdicts {
    if now.is_empty() and edition is not :first {
      result.kept == verdicts
    } else {
      are_carried_over(result.kept, verdicts, before, now)
        and result.is_read_differently == (before != now)
    }
  }

  (before, now) = (judged_plots(text, edition), plots_now(text, edition))
  verdicts = with_orders_dated(saved, before)

  // Refused text has no plots for the verdicts to fall on. They're sorted out once it's mended.
  if now.is_empty() and not edition.had(:loses_refused_verdicts) {
    return Reopened { is_read_differently: true, kept: verdicts, lost: 0, reworked: [] }
  }

  compare(verdicts, before, now, edition)
}

// Only undated orders change. Each becomes an order, which is for its plot's latest visit unless
// the crew has reported on that tree since.
spec fn is_dated(verdict: Verdict, saved: Verdict, later: [Verdict], plots: [Plot]) -> Bool {
  if saved.decision is not :undated_order { return verdict == saved }
  (verdict.plot, verdict.oddity) == (saved.plot, saved.oddity) and every plot in plots {
    if plot.visits.size > 0 and Verdict { ..saved, decision: order_in(plot) }.fits(plot) {
      verdict.is_order(plot, saved.oddity.tree)
        and (verdict.decision == order_in(plot)
          or any other in later { other.is_report(plot, saved.oddity.tree) })
    }
  }
}

fn with_orders_dated(saved: [Verdict], plots: [Plot]) -> List<Verdict> {
  proved require plots.all_distinct(plot => plot.name)
  claim result.size == saved.size
  claim every index, verdict in saved {
    is_dated(result[index], verdict, saved[index + 1..], plots)
  }

  List.filled_by(saved.size, index => dated(saved[index], saved[index + 1..], plots))
}

// An order that was answered takes its figure's visit, in case she takes the figure back to retype
// it.
fn dated(verdict: Verdict, later: [Verdict], plots: [Plot]) -> Verdict {
  proved require plots.all_distinct(plot => plot.name)
  claim is_dated(result, verdict, later, plots)

  if verdict.decision is not :undated_order { return verdict }
  plot = plots.first_where(plot => plot.name == verdict.plot) else return verdict
  for other in later {
    if other.decision is :report(visit, _)
        and other.oddity.tree == verdict.oddity.tree
        and other.fits(plot) {
      return Verdict { ..verdict, decision: :order(visit) }
    }
  }

  Verdict { ..verdict, decision: order_in(plot) }
}

fn compare(verdicts: [Verdict], before: [Plot], now: [Plot], edition: Edition) -> Reopened {
  proved require before.all_distinct(plot => plot.name) and now.all_distinct(plot => plot.name)
  claim are_carried_over(result.kept, verdicts, before, now)
  claim result.is_read_differently == (before != now)
    and result.lost == verdicts.size - result.kept.size
  claim every index in result.reworked { result.kept.get(index)?.decision is some(:repair(_)) }

  // Unless she's warned, no verdict that had any effect is lost.
  claim result.is_read_differently or every plot in before {
    every verdict in verdicts { not verdict.fits(plot) or result.kept.has(verdict) }
  }

  kept = carried_over(verdicts, before, now)
  reworked: List<Size> = if edition.had(:repairs_shown_diameter) {
    now.flat_map(plot => reworked_in(plot, kept)).sorted()
  } else {
    []
  }

  Reopened { is_read_differently: before != now, kept, lost: verdicts.size - kept.size, reworked }
}

fn reworked_in(plot: Plot, verdicts: [Verdict]) -> List<Size> {
  claim every index in result { verdicts.get(index)?.decision is some(:repair(_)) }

  var review = Review(plot, []), reworked = List<Size>()
  for index, verdict in verdicts {
    if not verdict.fits(review.cleaned) { continue }
    if is_reworked(verdict, review.cleaned) { reworked.push(index) }
    review.decide(verdict)
  }

  reworked
}

// Whether it would give another diameter if it started from the one that's shown.
fn is_reworked(verdict: Verdict, plot: Plot) -> Bool {
  :repair(repair) = verdict.decision else return false
  :undo(_, _, slip) = repair.change else return false
  repair.trees().any(tree => {
    entry = plot.entry(tree, repair.first_visit)
    written = entry.original else return false
    shown = Measurement { ..written, text: written.reading.label(), is_girth: false }
    entry.correction is none and slip.undo(written) != slip.undo(shown)
  })
}
