// Estimates how much a plot grew from one visit to the next.
import ./plot { Plot }
import ./reading { Diameter, Reading, pi }
import ./review { Review, Verdict, waits }

// A tree that was alive and measured at both visits.
pub data Survivor { tree: Size, from: Diameter, to: Diameter }

// The estimates come from the survivors alone. `dead` counts the trees that were dead by the later
// visit, and `unpaired` those that lack a diameter at one end for any other reason.
pub data Growth {
  years: F64,
  survivors: List<Survivor> = [],
  awaiting: Int = 0,
  dead: Int = 0,
  unpaired: Int = 0,
}

// Every tree that has both diameters and isn't waiting, once each and with those diameters.
pub spec fn survivors_in(plot: Plot, review: Review, visit: Size) -> [Survivor] {
  require 1 <= visit < plot.visits.size

  plot.all_trees().filter_map(tree => {
    match (plot.reading(tree, visit - 1), plot.reading(tree, visit)) {
      (some(:alive(from)), some(:alive(to))) if not review.is_awaiting(tree) =>
        some(Survivor { tree, from, to })
      else => none
    }
  })
}

spec fn Growth.tree_count(self) -> Int { @survivors.size + @awaiting + @dead + @unpaired }

// The growth up to `visit`, from the cleaned records.
pub fn revised(review: Review, visit: Size) -> Growth {
  require 1 <= visit < review.written.visits.size

  // No tree that awaits remeasurement is in the estimate, and those trees have their own count.
  claim every survivor in result.survivors { not review.is_awaiting(survivor.tree) }
  claim result.awaiting == review.awaiting_count()
  claim result.survivors == survivors_in(review.cleaned, review, visit)
  claim result.tree_count() == review.written.trees.size

  measure(review.cleaned, review, visit)
}

// The growth that the sheets would have given with no review, for comparison. It's still an
// estimate, so it leaves out the trees that await remeasurement too.
pub fn as_written(review: Review, visit: Size) -> Growth {
  require 1 <= visit < review.written.visits.size
  claim every survivor in result.survivors { not review.is_awaiting(survivor.tree) }
  claim result.awaiting == review.awaiting_count()
  claim result.survivors == survivors_in(review.written, review, visit)
  claim result.tree_count() == review.written.trees.size

  measure(review.written, review, visit)
}

// Once the crew is sent to a tree, it's in neither estimate until they report on it.
pub proof fn an_ordered_tree_is_left_out(plot: Plot, verdicts: [Verdict], visit: Size, tree: Size) {
  require 1 <= visit < plot.visits.size and waits(plot, verdicts, tree)
  claim if Review(plot, verdicts) returns review and revised(review, visit) returns growth {
    growth.leaves_out(tree)
  }

  claim if Review(plot, verdicts) returns review and as_written(review, visit) returns growth {
    growth.leaves_out(tree)
  }
}

spec fn Growth.leaves_out(self, tree: Size) -> Bool {
  @awaiting >= 1 and every survivor in @survivors { survivor.tree != tree }
}

fn measure(plot: Plot, review: Review, visit: Size) -> Growth {
  require 1 <= visit < plot.visits.size
  claim result.awaiting == plot.all_trees().count(tree => review.is_awaiting(tree))
  claim result.survivors == survivors_in(plot, review, visit)
  claim result.tree_count() == plot.trees.size

  var growth = Growth { years: plot.years_between(visit - 1, visit) }
  for tree in plot.all_trees() {
    match (plot.reading(tree, visit - 1), plot.reading(tree, visit)) {
      _ if review.is_awaiting(tree) => growth.awaiting += 1
      (some(:alive(from)), some(:alive(to))) => growth.survivors.push(Survivor { tree, from, to })
      _ if is_dead_by(plot, tree, visit) => growth.dead += 1
      else => growth.unpaired += 1
    }
  }

  growth
}

// Crews often stop listing a tree once they've marked it dead.
fn is_dead_by(plot: Plot, tree: Size, visit: Size) -> Bool {
  plot.history(tree)[..visit + 1].filter_map(reading => reading).last() == Reading.dead
}

pub fn Survivor.gain_cm(self) -> F64 { F64(@to - @from) / 100.0 }

fn Survivor.gain_square_cm(self) -> F64 { pi / 4.0 * F64(@to * @to - @from * @from) / 10_000.0 }

// The mean gain in diameter, in centimeters a year.
pub fn Growth.diameter_rate(self) -> F64? { @yearly_mean(survivor => survivor.gain_cm()) }

// The mean gain in a trunk's cross-section, in square centimeters a year.
pub fn Growth.basal_area_rate(self) -> F64? { @yearly_mean(survivor => survivor.gain_square_cm()) }

fn Growth.yearly_mean(self, gain: fn(Survivor) -> F64) -> F64? {
  if @survivors.is_empty() { return none }
  @survivors.sum(gain) / F64(@survivors.size) / @years
}

// The standard error of `diameter_rate`. Undoing a swap leaves the mean alone, but narrows this.
pub fn Growth.standard_error(self) -> F64? {
  if @survivors.size < 2 { return none }
  (mean, count) = (try @diameter_rate(), F64(@survivors.size))
  squares = @survivors.sum(survivor => (survivor.gain_cm() / @years - mean).powi(2))
  (squares / (count - 1.0) / count).sqrt()
}
