// A plot under review. The cleaned records are never stored. They're worked out afresh, from the
// originals and the list of verdicts.
import json { Json }
import ./norms { Norms }
import ./oddity { Oddity, oddities_of }
import ./plot { Plot }
import ./reading { Reading }
import ./repair { Repair, keeps_originals }

// `report` is what the crew found when it went back, which stands in for that visit's value.
pub type Decision = repair(Repair) | keep | remeasure | report(visit: Size, reading: Reading)
pub Decision is Json

pub data Verdict { plot: Text, oddity: Oddity, decision: Decision }
pub Verdict is Json

// `orders` has the oddity that each tree on the field list was put there for.
pub type Review {
  pub readonly written: Plot,
  pub readonly cleaned: Plot,
  pub readonly orders: Map<Size, Oddity> = Map(),
  kept: List<Oddity> = [],
}
  claim keeps_originals(@cleaned, @written)

pub fn Review.new(plot: Plot, verdicts: [Verdict]) -> Review {
  claim result.written == plot

  var review = Review { written: plot, cleaned: plot }
  for verdict in verdicts {
    if verdict.fits(review.cleaned) { review.decide(verdict) }
  }

  review
}

pub fn Verdict.fits(self, plot: Plot) -> Bool {
  visits = plot.visits
  if @plot != plot.name or @oddity.tree >= plot.trees.size { return false }
  if not (@oddity.since() else 0) <= @oddity.visit < visits.size { return false }
  match @decision {
    :repair(repair) => repair.fits(plot)
    :report(visit, _) => visit < visits.size and @oddity.tree < visits[visit].sheet.tree_count
    :keep | :remeasure => true
  }
}

pub fn Review.decide(edit self, verdict: Verdict) {
  require verdict.fits(@cleaned)
  claim @written == old @written

  // A tree waits from when it's ordered until the crew reports on it, whatever else is decided.
  claim every tree: Size {
    @is_awaiting(tree) == match verdict.decision {
      :remeasure if tree == verdict.oddity.tree => true
      :report(..) if tree == verdict.oddity.tree => false
      else => old @is_awaiting(tree)
    }
  }

  claim if verdict.decision is :keep | :remeasure { @cleaned == old @cleaned }

  oddity = verdict.oddity
  match verdict.decision {
    :repair(repair) => repair.apply(edit @cleaned)
    :keep => @kept.push(oddity)
    :remeasure => @orders[oddity.tree] = oddity
    :report(visit, reading) => {
      @cleaned.visits[visit].sheet.correct(oddity.tree, :remeasured(reading))
      @orders.retain((tree, _) => tree != oddity.tree)
    }
  }
}

pub fn Review.is_awaiting(self, tree: Size) -> Bool { @orders.has(tree) }

// Whether it still needs a verdict.
pub fn Review.is_open(self, oddity: Oddity) -> Bool {
  not @is_awaiting(oddity.tree) and not @kept.has(oddity)
}

// The first open oddity of each tree. Its later ones often have the same cause.
pub fn Review.queue(self) -> List<Oddity> {
  norms = Norms(@cleaned)
  @cleaned.all_trees().filter_map(tree => {
    oddities_of(@cleaned, norms, tree).first_where(oddity => @is_open(oddity))
  })
}

fn Verdict.trees(self) -> List<Size> {
  :repair(repair) = @decision else return [@oddity.tree]
  repair.change.trees()
}

// A verdict can't be taken back from under a later one about the same trees, since that one would
// then fall on a measurement that the forester never judged.
pub fn can_withdraw(verdicts: [Verdict], index: Size) -> Bool {
  verdict = verdicts.get(index) else return false
  trees = Set.of(verdict.trees())
  verdicts[index + 1..].all(later => {
    later.plot != verdict.plot or not later.trees().any(tree => trees.has(tree))
  })
}
