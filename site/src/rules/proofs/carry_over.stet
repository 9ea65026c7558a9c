// Why a plot that keeps its verdicts has the same results as before.
part of carry_over

proof fn still_fits(verdict: Verdict, earlier: Plot, later: Plot) {
  require is_written_again(later, earlier) and verdict.fits(earlier)
  claim verdict.fits(later)
}

proof fn replays_what_fits(plot: Plot, verdicts: [Verdict], visit: Int) {
  require 0 <= visit < plot.visits.size
  claim replayed(plot, fitting(verdicts, plot), visit) == replayed(plot, verdicts, visit)

  if verdicts.last() is some(last) {
    rest = verdicts[..verdicts.size - 1]
    replays_what_fits(plot, rest, visit)
  }
}

proof fn waits_by_what_fits(earlier: Plot, later: Plot, verdicts: [Verdict], tree: Size) {
  require every verdict in verdicts { not verdict.fits(earlier) or verdict.fits(later) }
  claim waits(later, fitting(verdicts, earlier), tree) == waits(earlier, verdicts, tree)
  claim ordered_visit(later, fitting(verdicts, earlier), tree)
    == ordered_visit(earlier, verdicts, tree)

  if verdicts.last() is some(last) {
    rest = verdicts[..verdicts.size - 1]
    waits_by_what_fits(earlier, later, rest, tree)
  }
}

proof fn same_results(kept: [Verdict], given: [Verdict], earlier: Plot, later: Plot) {
  require outlasts(given, earlier, later) and fitting(kept, later) == fitting(given, earlier)
  claim has_same_values(later, kept, earlier, given)
  claim every tree: Size { waits(later, kept, tree) == waits(earlier, given, tree) }
  claim every tree: Size {
    ordered_visit(later, kept, tree) == ordered_visit(earlier, given, tree)
  }

  prove every verdict in given {
    if verdict.fits(earlier) { verdict.fits(later) }
  } by {
    still_fits(verdict, earlier, later)
  }

  prove every visit in 0..earlier.visits.size {
    are_alike(replayed(later, kept, visit), replayed(earlier, given, visit))
  } by {
    replays_what_fits(later, kept, visit)
    replays_what_fits(earlier, given, visit)
  }

  prove every tree: Size {
    waits(later, kept, tree) == waits(earlier, given, tree)
      and ordered_visit(later, kept, tree) == ordered_visit(earlier, given, tree)
  } by {
    waits_by_what_fits(later, later, kept, tree)
    waits_by_what_fits(earlier, later, given, tree)
  }
}

proof fn filters_twice(
  verdicts: [Verdict],
  first: fn(Verdict) -> Bool,
  second: fn(Verdict) -> Bool,
  both: fn(Verdict) -> Bool,
) {
  require every verdict in verdicts { (first(verdict) and second(verdict)) == both(verdict) }
  claim verdicts.filter(first).filter(second) == verdicts.filter(both)
}

proof fn keeps_what_fitted(
  kept: [Verdict],
  given: [Verdict],
  intact: [Plot],
  earlier: Plot,
  later: Plot,
) {
  require kept == given.filter(verdict => intact.any(plot => verdict.fits(plot)))
  require every plot in intact { plot.name != earlier.name or plot == earlier }
  require intact.has(earlier) or fitting(given, earlier).size == 0
  require outlasts(given, earlier, later)
  claim fitting(kept, later) == fitting(given, earlier)

  prove every verdict in given {
    if verdict.fits(earlier) { verdict.fits(later) and intact.has(earlier) }
  }

  filters_twice(
    given,
    verdict => intact.any(plot => verdict.fits(plot)),
    verdict => verdict.fits(later),
    verdict => verdict.fits(earlier),
  )
}

proof fn carries_over(
  kept: [Verdict],
  given: [Verdict],
  before: [Plot],
  after: [Plot],
  intact: [Plot],
) {
  require before.all_distinct(plot => plot.name)
  require kept == given.filter(verdict => intact.any(plot => verdict.fits(plot)))
  require every plot in intact {
    before.has(plot) and any later in after { outlasts(given, plot, later) }
  }

  require every plot in before {
    if fitting(given, plot).size > 0 and (any later in after { outlasts(given, plot, later) }) {
      intact.has(plot)
    }
  }

  claim are_carried_over(kept, given, before, after)

  prove every earlier in before {
    every later in after {
      if outlasts(given, earlier, later) {
        fitting(kept, later) == fitting(given, earlier)
          and has_same_values(later, kept, earlier, given)
          and (every tree: Size { waits(later, kept, tree) == waits(earlier, given, tree) })
          and every tree: Size {
            ordered_visit(later, kept, tree) == ordered_visit(earlier, given, tree)
          }
      }
    }
  } by {
    keeps_what_fitted(kept, given, intact, earlier, later)
    same_results(kept, given, earlier, later)
  }
}
