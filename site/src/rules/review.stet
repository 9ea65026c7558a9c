// A plot under review. The cleaned records are never stored. They're worked out afresh, from the
// originals and the list of verdicts.
import json { Json }
import ./norms { Norms }
import ./oddity { Oddity, oddities_of, second_value }
import ./plot { Plot }
import ./reading { Entry, Reading }
import ./repair { Repair, keeps_originals }

// `report` is what the crew found when it went back, which stands in for that visit's value.
pub type Decision = repair(Repair) | keep | remeasure | report(visit: Size, reading: Reading)
pub Decision is Json

pub data Verdict { plot: Text, oddity: Oddity, decision: Decision }
pub Verdict is Json

// `orders` has the oddity that each tree on the field list was put there for.
pub type Review {
  pub readonly written: Plot,
  pub readonly cleaned: Plot,
  pub readonly orders: Map<Size, Oddity> = Map(),
  kept: List<Oddity> = [],
}
  claim keeps_originals(@cleaned, @written)
  claim every tree, oddity in @orders { oddity.tree == tree and tree < @written.trees.size }

pub spec fn Verdict.is_order(self, plot: Plot, tree: Size) -> Bool {
  @decision is :remeasure and @oddity.tree == tree and @fits(plot)
}

pub spec fn Verdict.is_report(self, plot: Plot, tree: Size) -> Bool {
  @decision is :report(..) and @oddity.tree == tree and @fits(plot)
}

// Whether the crew was sent to this tree, and hasn't reported on it since.
pub spec fn waits(plot: Plot, verdicts: [Verdict], tree: Size) -> Bool {
  any index, order in verdicts {
    order.is_order(plot, tree)
      and every later in index + 1..verdicts.size { not verdicts[later].is_report(plot, tree) }
  }
}

// What a visit's `slot` holds after this verdict, if that visit had these entries.
spec fn Verdict.outcome(self, visit: Int, entries: [Entry], slot: Int) -> Entry {
  require 0 <= slot < entries.size

  if @decision is :repair(repair) { return repair.outcome(visit, entries, slot) }
  if @decision is :report(at, reading) and at == visit and slot == @oddity.tree {
    return Entry { ..entries[slot], correction: :remeasured(reading) }
  }

  entries[slot]
}

// A visit's entries once each verdict that fits the plot has had its turn.
pub spec fn replayed(plot: Plot, verdicts: [Verdict], visit: Int) -> [Entry] {
  require 0 <= visit < plot.visits.size
  claim result.size == plot.visits[visit].sheet.entries.size

  last = verdicts.last() else return plot.visits[visit].sheet.entries
  before = replayed(plot, verdicts[..verdicts.size - 1], visit)
  if not last.fits(plot) { return before }
  range_list(0, before.size).map(slot => last.outcome(visit, before, slot))
}

pub fn Review.new(plot: Plot, verdicts: [Verdict]) -> Review {
  claim result.written == plot

  // No verdict that fits is skipped, and none has any effect but its own.
  claim every tree: Size { result.is_awaiting(tree) == waits(plot, verdicts, tree) }
  claim every index, visit in result.cleaned.visits {
    visit.sheet.entries == replayed(plot, verdicts, index)
  }

  claim every oddity: Oddity {
    result.is_kept(oddity) == any verdict in verdicts {
      verdict.decision is :keep and verdict.oddity == oddity and verdict.fits(plot)
    }
  }

  var review = Review { written: plot, cleaned: plot }
  for done, verdict in verdicts {
    invariant every index, visit in review.cleaned.visits {
      visit.sheet.entries == replayed(plot, verdicts[..done], index)
    }

    prove verdict.fits(review.cleaned) == verdict.fits(plot)
    if verdict.fits(review.cleaned) { review.decide(verdict) }
  }

  review
}

pub fn Verdict.fits(self, plot: Plot) -> Bool {
  visits = plot.visits
  if @plot != plot.name or @oddity.tree >= plot.trees.size { return false }
  if not (@oddity.since() else 0) <= @oddity.visit < visits.size { return false }
  match @decision {
    :repair(repair) => repair.fits(plot)
    :report(visit, _) => visit < visits.size and @oddity.tree < visits[visit].sheet.tree_count
    :keep | :remeasure => true
  }
}

pub fn Review.decide(edit self, verdict: Verdict) {
  require verdict.fits(@cleaned)
  claim @written == old @written

  // A tree waits from when it's ordered until the crew reports on it, whatever else is decided.
  claim every tree: Size {
    @is_awaiting(tree) == match verdict.decision {
      :remeasure if tree == verdict.oddity.tree => true
      :report(..) if tree == verdict.oddity.tree => false
      else => old @is_awaiting(tree)
    }
  }

  claim every oddity: Oddity {
    @is_kept(oddity)
      == (old @is_kept(oddity) or (verdict.decision is :keep and verdict.oddity == oddity))
  }

  claim if verdict.decision is :keep | :remeasure { @cleaned == old @cleaned }
  claim every visit in 0..@cleaned.visits.size {
    every slot, entry in @cleaned.visits[visit].sheet.entries {
      entry == verdict.outcome(visit, (old @cleaned).visits[visit].sheet.entries, slot)
    }
  }

  oddity = verdict.oddity
  match verdict.decision {
    :repair(repair) => repair.apply(edit @cleaned)
    :keep => @kept.push(oddity)
    :remeasure => @orders[oddity.tree] = oddity
    :report(visit, reading) => {
      @cleaned.visits[visit].sheet.correct(oddity.tree, :remeasured(reading))
      @orders.retain((tree, _) => tree != oddity.tree)
    }
  }
}

pub fn Review.is_awaiting(self, tree: Size) -> Bool { @orders.has(tree) }

pub fn Review.awaiting_count(self) -> Size {
  claim result == @written.all_trees().count(tree => @is_awaiting(tree))

  spec trees = @written.all_trees()
  spec waiting = trees.filter(tree => @is_awaiting(tree))
  prove every tree in @orders.keys() { trees[tree] == tree and waiting.has(tree) }
  proof pigeonhole(waiting, tree => tree, @orders.keys())
  proof pigeonhole(@orders.keys(), tree => tree, waiting)
  @orders.size
}

pub fn Review.is_kept(self, oddity: Oddity) -> Bool { @kept.has(oddity) }

// Whether it still needs a verdict.
pub fn Review.is_open(self, oddity: Oddity) -> Bool {
  not @is_awaiting(oddity.tree) and not @is_kept(oddity)
}

// The first open oddity of each tree. Its later ones often have the same cause.
pub fn Review.queue(self) -> List<Oddity> {
  // An order that's given from the queue is never passed over when the verdicts are replayed.
  claim every oddity in result {
    Verdict { plot: @written.name, oddity, decision: :remeasure }.fits(@written)
  }

  claim @has_second_values(result, @written.trees.size)

  norms = Norms(@cleaned)
  var queue = List<Oddity>()
  for tree in 0..@cleaned.trees.size {
    invariant every oddity in queue {
      Verdict { plot: @written.name, oddity, decision: :remeasure }.fits(@written)
    }

    invariant @has_second_values(queue, tree)

    if oddities_of(@cleaned, norms, tree).first_where(oddity => @is_open(oddity)) is some(oddity) {
      queue.push(oddity)
    }
  }

  queue
}

// Of the first `count` trees, any with a second value is in the queue, unless it's waiting or that
// value was kept.
spec fn Review.has_second_values(self, queue: [Oddity], count: Int) -> Bool {
  every visit in 0..@cleaned.visits.size {
    every spare in 0..@cleaned.visits[visit].sheet.entries.size {
      if second_value(@cleaned, spare, visit) is some(second)
          and second.tree < count
          and not @is_awaiting(second.tree)
          and not @is_kept(second) {
        any oddity in queue { oddity.tree == second.tree }
      }
    }
  }
}

spec fn Verdict.names(self, tree: Size) -> Bool {
  if @decision is :repair(repair) { repair.change.names(tree) } else { @oddity.tree == tree }
}

fn Verdict.trees(self) -> List<Size> {
  claim every tree: Size { result.has(tree) == @names(tree) }

  :repair(repair) = @decision else return [@oddity.tree]
  repair.change.trees()
}

// A verdict can't be taken back from under a later one about the same trees, since that one would
// then fall on a measurement that the forester never judged.
pub fn can_withdraw(verdicts: [Verdict], index: Size) -> Bool {
  claim result
    == (index < verdicts.size and every later in verdicts[index + 1..] {
      later.plot != verdicts[index].plot
        or every tree: Size { not (verdicts[index].names(tree) and later.names(tree)) }
    })

  verdict = verdicts.get(index) else return false
  trees = Set.of(verdict.trees())
  verdicts[index + 1..].all(later => {
    later.plot != verdict.plot or not later.trees().any(tree => trees.has(tree))
  })
}
