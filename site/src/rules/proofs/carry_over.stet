// Why a plot that keeps its verdicts has the same results as before.
part of carry_over

proof fn replays_what_fits(plot: Plot, verdicts: [Verdict], visit: Int) {
  require 0 <= visit < plot.visits.size
  claim replayed(plot, fitting(verdicts, plot), visit) == replayed(plot, verdicts, visit)

  if verdicts.last() is some(last) {
    rest = verdicts[..verdicts.size - 1]
    replays_what_fits(plot, rest, visit)
  }
}

proof fn waits_by_what_fits(plot: Plot, verdicts: [Verdict], tree: Size) {
  claim waits(plot, fitting(verdicts, plot), tree) == waits(plot, verdicts, tree)
  claim ordered_visit(plot, fitting(verdicts, plot), tree) == ordered_visit(plot, verdicts, tree)

  if verdicts.last() is some(last) {
    rest = verdicts[..verdicts.size - 1]
    waits_by_what_fits(plot, rest, tree)
  }
}

spec fn all_fit(verdicts: [Verdict], plot: Plot) -> Bool {
  every verdict in verdicts { verdict.fits(plot) }
}

proof fn waits_alike(
  later: Plot,
  kept: [Verdict],
  earlier: Plot,
  given: [Verdict],
  places: Places,
  tree: Size,
) {
  require places.are_apart() and tree < places.trees.size and are_restated(kept, given, places)
  require all_fit(kept, later) and all_fit(given, earlier)
  claim waits(later, kept, places.trees[tree]) == waits(earlier, given, tree)
  claim ordered_visit(later, kept, places.trees[tree])
    == match ordered_visit(earlier, given, tree) {
      some(visit) => places.visits.get(visit)
      none => none
    }

  prove every at, verdict in given {
    kept[at].is_order(later, places.trees[tree]) == verdict.is_order(earlier, tree)
      and kept[at].is_report(later, places.trees[tree]) == verdict.is_report(earlier, tree)
  }

  if given.size > 0 {
    waits_alike(later, kept[..kept.size - 1], earlier, given[..given.size - 1], places, tree)
  }
}

proof fn passes_over(
  later: Plot,
  kept: [Verdict],
  given: [Verdict],
  places: Places,
  visit: Size,
  tree: Size,
) {
  require visit < later.visits.size and tree < later.trees.size
  require are_restated(kept, given, places)
  require not (places.trees.has(tree) and places.visits.has(visit))
  claim replayed(later, kept, visit)[tree] == later.visits[visit].sheet.entries[tree]

  if kept.size > 0 {
    passes_over(later, kept[..kept.size - 1], given[..given.size - 1], places, visit, tree)
  }
}

proof fn same_results(
  kept: [Verdict],
  given: [Verdict],
  earlier: Plot,
  later: Plot,
  places: Places,
) {
  require outlasts(given, earlier, later, places)
  require fitting(kept, later) == restated(given, earlier, places)
  claim has_same_results(later, kept, earlier, given, places)

  (now, was) = (fitting(kept, later), fitting(given, earlier))
  prove places.are_of(later, earlier) and all_fit(now, later) and all_fit(was, earlier)
  prove every visit in 0..later.visits.size {
    replayed(later, kept, visit) == replayed(later, now, visit)
  } by {
    replays_what_fits(later, kept, visit)
  }

  prove every tree, place in places.trees {
    waits(later, kept, place) == waits(earlier, given, tree)
      and ordered_visit(later, kept, place) == match ordered_visit(earlier, given, tree) {
        some(visit) => places.visits.get(visit)
        none => none
      }
  } by {
    waits_by_what_fits(later, kept, place)
    waits_by_what_fits(earlier, given, tree)
    waits_alike(later, now, earlier, was, places, tree)
  }

  prove every tree: Size { places.trees.has(tree) or not waits(later, kept, tree) } by {
    waits_by_what_fits(later, kept, tree)
    prove every at, verdict in now { places.trees.has(verdict.oddity.tree) } by {
      prove places.is_restated(verdict, was[at])
    }
  }

  prove every index, visit in later.visits {
    every tree in 0..later.trees.size {
      if not (places.trees.has(tree) and places.visits.has(index)) {
        replayed(later, kept, index)[tree] == visit.sheet.entries[tree]
      }
    }
  } by {
    passes_over(later, now, was, places, index, tree)
  }
}

proof fn filters_what_is_mapped(
  verdicts: [Verdict],
  carry: fn(Verdict) -> Verdict?,
  fits_after: fn(Verdict) -> Bool,
  fits_before: fn(Verdict) -> Bool,
  restate: fn(Verdict) -> Verdict,
) {
  require every verdict in verdicts {
    if fits_before(verdict) {
      carry(verdict) == restate(verdict) and fits_after(restate(verdict))
    } else {
      not (carry(verdict) is some(again) and fits_after(again))
    }
  }

  claim verdicts.filter_map(carry).filter(fits_after) == verdicts.filter(fits_before).map(restate)
}

proof fn is_carried(
  given: [Verdict],
  earlier: Plot,
  later: Plot,
  places: Places,
  verdict: Verdict,
) {
  require outlasts(given, earlier, later, places) and given.has(verdict) and verdict.fits(earlier)
  claim places.restate(verdict) returns _ and places.restate(verdict).fits(later)
  claim later.name == earlier.name and places_in(later, earlier) == places

  prove fitting(given, earlier).has(verdict)
}

proof fn carries_over(
  kept: [Verdict],
  given: [Verdict],
  before: [Plot],
  after: [Plot],
  intact: [Intact],
) {
  require before.all_distinct(plot => plot.name) and after.all_distinct(plot => plot.name)
  require are_intact(intact, given, before, after)
  require kept == given.filter_map(verdict => restate_in(intact, verdict))
  claim are_carried_over(kept, given, before, after)

  prove every verdict in given {
    if restate_in(intact, verdict) is some(again) {
      any later in after {
        again.fits(later) and any earlier in before {
          any places: Places { outlasts(given, earlier, later, places) }
        }
      }
    }
  } by {
    if intact.first_where(it => verdict.fits(it.plot)) is some(it)
        and after.first_where(later => outlasts(given, it.plot, later, it.places)) is some(later) {
      is_carried(given, it.plot, later, it.places, verdict)
    }
  }

  prove every earlier in before {
    every later in after {
      every places: Places {
        if outlasts(given, earlier, later, places) {
          fitting(kept, later) == restated(given, earlier, places)
            and has_same_results(later, kept, earlier, given, places)
        }
      }
    }
  } by {
    keeps_what_fitted(kept, given, intact, earlier, later, places)
    same_results(kept, given, earlier, later, places)
  }
}

proof fn keeps_what_fitted(
  kept: [Verdict],
  given: [Verdict],
  intact: [Intact],
  earlier: Plot,
  later: Plot,
  places: Places,
) {
  require kept == given.filter_map(verdict => restate_in(intact, verdict))
  require every it in intact {
    it.plot.name != earlier.name or it == Intact { plot: earlier, places }
  }

  require intact.has(Intact { plot: earlier, places }) or fitting(given, earlier).size == 0
  require outlasts(given, earlier, later, places)
  claim fitting(kept, later) == restated(given, earlier, places)

  prove every verdict in given {
    if verdict.fits(earlier) {
      restate_in(intact, verdict) == places.restate(verdict) and places.restate(verdict).fits(later)
    }
  } by {
    is_carried(given, earlier, later, places, verdict)
  }

  filters_what_is_mapped(
    given,
    verdict => restate_in(intact, verdict),
    verdict => verdict.fits(later),
    verdict => verdict.fits(earlier),
    verdict => places.restate(verdict),
  )
}
