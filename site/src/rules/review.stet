// A plot under review. The cleaned records are never stored. They're worked out afresh, from the
// originals and the list of verdicts.
import json { Json }
import ./norms { Norms }
import ./oddity { Oddity, oddities_of, second_value }
import ./plot { Plot }
import ./reading { Entry, Measurement, Reading }
import ./repair { Repair, keeps_originals }

// `order` sends the crew back, and `report` is what it found, which stands in for that visit's
// value. Earlier editions saved an `undated_order`, which does nothing until reopen.stet gives it a
// visit.
pub type Decision =
  | repair(Repair)
  | keep
  | order(visit: Size)
  | report(visit: Size, reading: Reading)
  | undated_order

pub Decision is Json { undated_order as "remeasure" }

// An order is for the visit that's latest when it's given.
pub fn order_in(plot: Plot) -> Decision {
  claim result is :order(visit) and visit == plot.visits.size - 1

  :order(plot.visits.size - 1)
}

pub data Verdict { plot: Text, oddity: Oddity, decision: Decision }
pub Verdict is Json

// Why a tree is on the field list, and the visit that the crew's figure will stand in for.
pub data Order { oddity: Oddity, visit: Size }

pub type Review {
  pub readonly written: Plot,
  pub readonly cleaned: Plot,
  pub readonly orders: Map<Size, Order> = Map(),
  kept: List<Oddity> = [],
}
  claim keeps_originals(@cleaned, @written)
  claim every tree, order in @orders {
    order.oddity.tree == tree
      and Verdict { plot: @written.name, oddity: order.oddity, decision: :order(order.visit) }.fits(
        @written
      )
  }

pub spec fn Verdict.is_order(self, plot: Plot, tree: Size) -> Bool {
  @decision is :order(_) and @oddity.tree == tree and @fits(plot)
}

pub spec fn Verdict.is_report(self, plot: Plot, tree: Size) -> Bool {
  @decision is :report(..) and @oddity.tree == tree and @fits(plot)
}

// Whether the crew was sent to this tree, and hasn't reported on it since.
pub spec fn waits(plot: Plot, verdicts: [Verdict], tree: Size) -> Bool {
  any index, order in verdicts {
    order.is_order(plot, tree)
      and every later in index + 1..verdicts.size { not verdicts[later].is_report(plot, tree) }
  }
}

// The visit that the tree's last order named, unless the crew has reported on it since.
pub spec fn ordered_visit(plot: Plot, verdicts: [Verdict], tree: Size) -> Size? {
  last = try verdicts.last()
  if last.is_report(plot, tree) { return none }
  if last.is_order(plot, tree) and last.decision is :order(visit) { return visit }
  ordered_visit(plot, verdicts[..verdicts.size - 1], tree)
}

// What a visit's `slot` holds after this verdict, if that visit had these entries.
spec fn Verdict.outcome(self, visit: Int, entries: [Entry], slot: Int) -> Entry {
  require 0 <= slot < entries.size

  if @decision is :repair(repair) { return repair.outcome(visit, entries, slot) }
  if @decision is :report(at, reading) and at == visit and slot == @oddity.tree {
    return Entry { ..entries[slot], correction: :remeasured(reading) }
  }

  entries[slot]
}

// A visit's entries once each verdict that fits the plot has had its turn.
pub spec fn replayed(plot: Plot, verdicts: [Verdict], visit: Int) -> [Entry] {
  require 0 <= visit < plot.visits.size
  claim result.size == plot.visits[visit].sheet.entries.size

  last = verdicts.last() else return plot.visits[visit].sheet.entries
  before = replayed(plot, verdicts[..verdicts.size - 1], visit)
  if not last.fits(plot) { return before }
  range_list(0, before.size).map(slot => last.outcome(visit, before, slot))
}

pub fn Review.new(plot: Plot, verdicts: [Verdict]) -> Review {
  claim result.written == plot

  // No verdict that fits is skipped, and none has any effect but its own.
  claim every tree: Size { result.is_awaiting(tree) == waits(plot, verdicts, tree) }
  claim every tree: Size {
    result.orders.get(tree)?.visit == ordered_visit(plot, verdicts, tree)
  }

  claim every index, visit in result.cleaned.visits {
    visit.sheet.entries == replayed(plot, verdicts, index)
  }

  claim every oddity: Oddity {
    result.is_kept(oddity) == any verdict in verdicts {
      verdict.decision is :keep and verdict.oddity == oddity and verdict.fits(plot)
    }
  }

  var review = Review { written: plot, cleaned: plot }
  for done, verdict in verdicts {
    invariant every index, visit in review.cleaned.visits {
      visit.sheet.entries == replayed(plot, verdicts[..done], index)
    }

    prove verdict.fits(review.cleaned) == verdict.fits(plot)
    if verdict.fits(review.cleaned) { review.decide(verdict) }
  }

  review
}

pub fn Verdict.fits(self, plot: Plot) -> Bool {
  visits = plot.visits
  if @plot != plot.name or @oddity.tree >= plot.trees.size { return false }
  if not (@oddity.since() else 0) <= @oddity.visit < visits.size { return false }
  match @decision {
    :repair(repair) => repair.fits(plot)
    :order(visit) | :report(visit, _) =>
      visit < visits.size and @oddity.tree < visits[visit].sheet.tree_count
    :keep => true
    :undated_order => false
  }
}

pub fn Review.decide(edit self, verdict: Verdict) {
  require verdict.fits(@cleaned)
  claim @written == old @written

  // A tree waits from when it's ordered until the crew reports on it, whatever else is decided.
  claim every tree: Size {
    @orders.get(tree) == match verdict.decision {
      :order(visit) if tree == verdict.oddity.tree => some(Order { oddity: verdict.oddity, visit })
      :report(..) if tree == verdict.oddity.tree => none
      else => (old @orders).get(tree)
    }
  }

  claim every oddity: Oddity {
    @is_kept(oddity)
      == (old @is_kept(oddity) or (verdict.decision is :keep and verdict.oddity == oddity))
  }

  claim if verdict.decision is :keep | :order(_) { @cleaned == old @cleaned }
  claim every visit in 0..@cleaned.visits.size {
    every slot, entry in @cleaned.visits[visit].sheet.entries {
      entry == verdict.outcome(visit, (old @cleaned).visits[visit].sheet.entries, slot)
    }
  }

  oddity = verdict.oddity
  match verdict.decision {
    :repair(repair) => repair.apply(edit @cleaned)
    :keep => @kept.push(oddity)
    :order(visit) => @orders[oddity.tree] = Order { oddity, visit }
    :report(visit, reading) => {
      @cleaned.visits[visit].sheet.correct(oddity.tree, :remeasured(reading))
      @orders.retain((tree, _) => tree != oddity.tree)
    }
    :undated_order => panic("an undated order fits no plot")
  }
}

// The verdict that saves what the crew found for a waiting tree.
pub fn Review.report_on(self, tree: Size, reading: Reading) -> Verdict {
  require @is_awaiting(tree)
  claim result.is_report(@written, tree)
    and result.decision == :report(@orders[tree].visit, reading)

  order = @orders[tree]
  Verdict { plot: @written.name, oddity: order.oddity, decision: :report(order.visit, reading) }
}

// The crew's figure changes only its own tree, at the visit that it was ordered for.
pub proof fn a_figure_lands_where_ordered(
  plot: Plot,
  verdicts: [Verdict],
  tree: Size,
  reading: Reading,
) {
  require waits(plot, verdicts, tree)
  claim if Review(plot, verdicts) returns review
      and review.report_on(tree, reading) returns report {
    every visit in 0..plot.visits.size {
      every slot, entry in replayed(plot, verdicts, visit) {
        replayed(plot, verdicts + [report], visit)[slot]
          == if slot == tree and visit == ordered_visit(plot, verdicts, tree) {
            Entry { ..entry, correction: :remeasured(reading) }
          } else {
            entry
          }
      }
    }
  }
}

// A measurement is a diameter and its height, just as they were pasted. Whatever the verdicts, a
// visit has each as often as it was pasted there, and no other.
pub proof fn no_verdict_touches_a_height(
  plot: Plot,
  verdicts: [Verdict],
  visit: Size,
  measurement: Measurement,
) {
  require visit < plot.visits.size
  claim if Review(plot, verdicts) returns review {
    review.cleaned.visits[visit].sheet.entries.count(entry => entry.original == measurement)
      == plot.visits[visit].sheet.originals.count_of(measurement)
  }
}

pub fn Review.is_awaiting(self, tree: Size) -> Bool { @orders.has(tree) }

pub fn Review.awaiting_count(self) -> Size {
  claim result == @written.all_trees().count(tree => @is_awaiting(tree))

  spec trees = @written.all_trees()
  spec waiting = trees.filter(tree => @is_awaiting(tree))
  prove every tree in @orders.keys() { trees[tree] == tree and waiting.has(tree) }
  proof pigeonhole(waiting, tree => tree, @orders.keys())
  proof pigeonhole(@orders.keys(), tree => tree, waiting)
  @orders.size
}

pub fn Review.is_kept(self, oddity: Oddity) -> Bool { @kept.has(oddity) }

// Whether it still needs a verdict.
pub fn Review.is_open(self, oddity: Oddity) -> Bool {
  not @is_awaiting(oddity.tree) and not @is_kept(oddity)
}

// The first open oddity of each tree. Its later ones often have the same cause.
pub fn Review.queue(self) -> List<Oddity> {
  // An order that's given from the queue is never passed over when the verdicts are replayed.
  claim every oddity in result {
    Verdict { plot: @written.name, oddity, decision: order_in(@written) }.fits(@written)
  }

  claim @has_second_values(result, @written.trees.size)

  norms = Norms(@cleaned)
  var queue = List<Oddity>()
  for tree in 0..@cleaned.trees.size {
    invariant every oddity in queue {
      Verdict { plot: @written.name, oddity, decision: order_in(@written) }.fits(@written)
    }

    invariant @has_second_values(queue, tree)

    if oddities_of(@cleaned, norms, tree).first_where(oddity => @is_open(oddity)) is some(oddity) {
      queue.push(oddity)
    }
  }

  queue
}

// Of the first `count` trees, any with a second value is in the queue, unless it's waiting or that
// value was kept.
spec fn Review.has_second_values(self, queue: [Oddity], count: Int) -> Bool {
  every visit in 0..@cleaned.visits.size {
    every spare in 0..@cleaned.visits[visit].sheet.entries.size {
      if second_value(@cleaned, spare, visit) is some(second)
          and second.tree < count
          and not @is_awaiting(second.tree)
          and not @is_kept(second) {
        any oddity in queue { oddity.tree == second.tree }
      }
    }
  }
}

spec fn Verdict.names(self, tree: Size) -> Bool {
  if @decision is :repair(repair) { repair.names(tree) } else { @oddity.tree == tree }
}

fn Verdict.trees(self) -> List<Size> {
  claim every tree: Size { result.has(tree) == @names(tree) }

  :repair(repair) = @decision else return [@oddity.tree]
  repair.trees()
}

// A verdict can't be taken back from under a later one about the same trees, since that one would
// then fall on a measurement that the forester never judged.
pub fn can_withdraw(verdicts: [Verdict], index: Size) -> Bool {
  claim result
    == (index < verdicts.size and every later in verdicts[index + 1..] {
      later.plot != verdicts[index].plot
        or every tree: Size { not (verdicts[index].names(tree) and later.names(tree)) }
    })

  verdict = verdicts.get(index) else return false
  trees = Set.of(verdict.trees())
  verdicts[index + 1..].all(later => {
    later.plot != verdict.plot or not later.trees().any(tree => trees.has(tree))
  })
}
