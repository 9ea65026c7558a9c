// Tries repairs on a plot, and ranks them by cost. The costs are negative log likelihoods, so one
// more point makes a story about a third as likely. They were set by judgment.
import ./norms { Norms }
import ./oddity { is_measured_once, oddities_of }
import ./plot { History, Plot }
import ./repair { Repair }
import ./review { Review }

const death_cost = 3.5
const return_cost = 12.0
const blank_cost = 3.0
const oddity_cost = 3.0

// Diameters in a plot vary by about this share of their median.
const size_spread = 0.25

// What a repair would do. Of the trees that it touches, `cleared` would stop being odd, and
// `left_odd` would be odd afterward. `bystanders` aren't in the queue, but would have their numbers
// corrected along with a row or a plot.
pub data Trial {
  repair: Repair,
  cost: F64,
  bystanders: List<Size>,
  cleared: Int = 0,
  left_odd: Int = 0,
}

// The repairs that have been tried, cheapest first, and the sum of their likelihoods.
pub type Ranking { pub readonly trials: List<Trial>, total: F64 }

pub fn Ranking.new(review: Review, repairs: [Repair]) -> Ranking {
  var ranking = Ranking { trials: [], total: 0.0 }
  ranking.add(review, repairs)
  ranking
}

// Tries those that haven't been tried yet.
pub fn Ranking.add(edit self, review: Review, repairs: [Repair]) {
  claim every repair in repairs {
    any trial in @trials { trial.repair == repair }
  }

  untried = repairs.filter(repair => not @trials.any(trial => trial.repair == repair))
  if untried.is_empty() { return }
  @trials.append(run_trials(review, untried))
  @trials.sort_by(trial => trial.cost)
  @total = @trials.sum(trial => @likelihood(trial))
}

// The trial's share of the likelihood among all that have been tried.
pub fn Ranking.fit(self, trial: Trial) -> F64 { @likelihood(trial) / @total }

// This is 1 for the cheapest, so that large costs can't round them all to nothing.
fn Ranking.likelihood(self, trial: Trial) -> F64 { (@trials[0].cost - trial.cost).exp() }

fn run_trials(review: Review, repairs: [Repair]) -> List<Trial> {
  claim result.map(trial => trial.repair) == repairs

  plot = review.cleaned
  norms = Norms(plot)
  before = plot.all_trees().map(tree => judge(review, plot, norms, tree))
  var repaired = copy plot, trials = List<Trial>()
  for repair in repairs {
    repair.apply(edit repaired)
    bystanders = repair.undone_trees(plot).filter(tree => not before[tree].is_odd)
    var trial = Trial { repair, cost: rarity(plot, repair), bystanders }
    for tree in repair.trees() {
      after = judge(review, repaired, norms, tree)
      trial.cost += after.cost - before[tree].cost
      if after.is_odd { trial.left_odd += 1 } else if before[tree].is_odd { trial.cleared += 1 }
    }

    trials.push(trial)

    // Putting back just the visits that changed saves copying the whole plot for each trial.
    for visit in repair.first_visit..=repair.last_visit {
      repaired.visits[visit] = plot.visits[visit]
    }
  }

  trials
}

data Judgment { cost: F64, is_odd: Bool }

fn judge(review: Review, plot: Plot, norms: Norms, tree: Size) -> Judgment {
  open = oddities_of(plot, norms, tree).count(oddity => review.is_open(oddity))
  history = plot.history(tree)
  Judgment {
    cost: growth_cost(history, norms) + events_cost(history) + oddity_cost * F64(open),
    is_odd: open > 0,
  }
}

// The cost of supposing this mistake at all, which keeps an elaborate story from winning by luck.
fn rarity(plot: Plot, repair: Repair) -> F64 {
  match repair.change {
    :swap(a, b) => 4.0 + 2.0 * max(1.0, plot.distance(a, b)).ln()
    :shift(..) => 6.0
    :undo(first, last, _) if first != last => 7.0
    :undo(_, _, :digits_reversed | :diameter_as_girth) => 5.0
    :undo(..) => 3.5
    :set_aside(tree) if plot.reading(tree, repair.first_visit) is some(:dead) => 3.0
    :set_aside(_) => 5.5
    :duplicate(..) => 0.0
  }
}

fn growth_cost(history: History, norms: Norms) -> F64 {
  var cost = 0.0, previous: (Size, F64)? = none
  for visit, reading in history {
    cm = reading?.cm() else continue
    if previous is some((since, was)) {
      expected = norms.expected(was, since, visit)
      cost += surprise((cm - was - expected.growth) / expected.spread)
    } else if is_measured_once(history) and norms.size_at(visit) is some(size) {
      cost += surprise((cm / size).ln() / size_spread)
    }

    previous = (visit, cm)
  }

  cost
}

fn events_cost(history: History) -> F64 {
  var cost = 0.0, is_dead = false
  for reading in history {
    cost += match reading {
      none if not is_dead => blank_cost
      some(:dead) if not is_dead => death_cost
      some(:alive(_)) if is_dead => return_cost
      else => 0.0
    }

    if reading is some(state) { is_dead = state is :dead }
  }

  cost
}

// This is Student's t with eight degrees of freedom, since real trees stray more than a normal
// curve allows.
fn surprise(deviations: F64) -> F64 { 4.5 * (deviations * deviations / 8.0).log1p() }
