// Tries each candidate repair, and ranks them by fit. The costs here are negative log likelihoods,
// so one more point makes a story about a third as likely. They were set by judgment.
import ./candidates { candidates, opposite, with_parts }
import ./norms { Norms, median }
import ./oddity { Oddity, is_measured_once, oddities_of }
import ./plot { History, Plot }
import ./repair { Repair }
import ./review { Review }

const death_cost = 3.5
const return_cost = 12.0
const blank_cost = 3.0
const oddity_cost = 3.0

// Diameters in a plot vary by about this share of their median.
const size_spread = 0.25

// A runner-up of the same kind is shown if its fit is at least this.
const rival_fit = 0.1
const convincing_fit = 0.75

// A diameter is ordinary between these shares of its visit's median, both included.
const min_ordinary = 0.5
const max_ordinary = 1.5

pub type Kind = swap | shift | girth | decimal | digits | stray | duplicate

pub fn kind_of(repair: Repair) -> Kind {
  match repair.change {
    :swap(..) => :swap
    :shift(..) => :shift
    :undo(_, _, :girth_as_diameter | :diameter_as_girth) => :girth
    :undo(_, _, :ten_times | :hundred_times | :one_tenth) => :decimal
    :undo(_, _, :digits_reversed) => :digits
    :set_aside(_) => :stray
    :duplicate(..) => :duplicate
  }
}

// `fit` is its share of the likelihood among all that were tried. Of the trees that it touches,
// `cleared` would stop being odd, and `left_odd` would be odd afterward. `bystanders` aren't in the
// queue, but would have their numbers corrected along with a row or a plot. It `has_opposite` if it
// multiplies several trees by π, and dividing them at the other visit is listed too.
pub data Explanation {
  repair: Repair,
  fit: F64,
  cleared: Int,
  left_odd: Int,
  bystanders: List<Size> = [],
  has_opposite: Bool = false,
}

// Whether to suggest it, in place of sending the crew back. A stray value from the latest visit
// can still be measured again, while an older one can only be set aside.
pub fn Explanation.is_convincing(self, plot: Plot) -> Bool {
  if @repair.change is :set_aside(_) and @repair.last_visit == plot.visits.size - 1 { return false }
  if @has_opposite or rewrites_ordinary_start(plot, @repair) { return false }
  @fit >= convincing_fit and @left_odd == 0
}

// With only two diameters, changing the first can make the growth fit when it's the second that's
// wrong. So a first one that looks like the rest of the plot gets the benefit of the doubt.
fn rewrites_ordinary_start(plot: Plot, repair: Repair) -> Bool {
  :undo(tree, last, _) = repair.change else return false
  has_diameter = plot.history(tree).map(reading => reading is some(:alive(_)))
  tree == last
    and has_diameter.count(it => it) == 2
    and has_diameter.find(true) == repair.first_visit
    and is_ordinary(plot, tree, repair.first_visit)
}

// This counts in whole hundredths, so that the limits are exact. A girth's diameter was rounded to
// one of those, which mustn't push it over a limit.
fn is_ordinary(plot: Plot, tree: Size, visit: Size) -> Bool {
  sizes = plot.all_trees().map(it => plot.cm(it, visit).map(cm => (cm * 100.0).round()))
  size = sizes[tree] else return false
  middle = median(sizes.filter_map(it => it))
  rounding = if plot.entry(tree, visit).is_girth() { 0.5 } else { 0.0 }
  size + rounding >= min_ordinary * (middle - rounding)
    and size - rounding <= max_ordinary * (middle + rounding)
}

data Trial {
  repair: Repair,
  cost: F64,
  bystanders: List<Size>,
  cleared: Int = 0,
  left_odd: Int = 0,
}

data Judgment { cost: F64, is_odd: Bool }

// Gives the best of each kind, even if it fits badly, any close rivals, and what she must be able
// to choose in place of those.
pub fn explain(review: Review, oddity: Oddity) -> List<Explanation> {
  // If one of them would correct the odd tree's number, she can do that to this tree alone.
  claim every it in result {
    if it.repair.alone(review.cleaned, oddity.tree) is some(part) {
      any other in result { other.repair == part }
    }
  }

  plot = review.cleaned
  trials = run_trials(review, candidates(plot, oddity))
  best = best_of(trials)
  opposites = best.filter_map(repair => opposite(plot, oddity, repair))
  listed = with_parts(plot, oddity.tree, best + opposites)
  found = explanations_of(review, listed, trials)
  shown = found.map(it => {
    Explanation { ..it, has_opposite: opposite(plot, oddity, it.repair) is not none }
  })

  prove every repair in listed {
    any it in shown { it.repair == repair }
  }

  dividing_first(plot, oddity, shown)
}

// A repair that passes over the odd tree wasn't a candidate, so it's tried now.
fn explanations_of(review: Review, repairs: [Repair], trials: [Trial]) -> List<Explanation> {
  claim every it in result { repairs.has(it.repair) }
  claim every repair in repairs {
    any it in result { it.repair == repair }
  }

  untried = repairs.filter(repair => not trials.any(it => it.repair == repair))
  weigh(trials + run_trials(review, untried)).filter(it => repairs.has(it.repair))
}

// The best fit comes first.
fn weigh(trials: [Trial]) -> List<Explanation> {
  claim every trial in trials {
    any it in result { it.repair == trial.repair }
  }

  ranked = trials.sorted_by(trial => trial.cost)
  least = ranked.first()?.cost else return []
  total = ranked.sum(trial => (least - trial.cost).exp())
  ranked.map(it => Explanation {
    repair: it.repair,
    fit: (least - it.cost).exp() / total,
    cleared: it.cleared,
    left_odd: it.left_odd,
    bystanders: it.bystanders,
  })
}

fn best_of(trials: [Trial]) -> List<Repair> {
  var best = List<Repair>()
  for Explanation { repair, fit, .. } in weigh(trials) {
    if fit >= rival_fit or not best.any(other => are_alike(other, repair)) { best.push(repair) }
  }

  best
}

// Multiplying makes slow growth look usual, so its fit doesn't show that it's right. Dividing goes
// just ahead of it, unless that would leave more trees odd.
fn dividing_first(plot: Plot, oddity: Oddity, shown: [Explanation]) -> List<Explanation> {
  claim every it in result {
    any other in shown { other.repair == it.repair }
  }

  claim every it in shown {
    any other in result { other.repair == it.repair }
  }

  shown.sorted_by(dividing => {
    place = shown.find_where(it => {
      it.repair == dividing.repair
        or (opposite(plot, oddity, it.repair) == dividing.repair
          and dividing.left_odd <= it.left_odd)
    })

    (place else panic("it's one of those shown"), dividing.has_opposite)
  })
}

// Whichever fits better, the forester must be able to choose either value of a tree that has two.
fn are_alike(a: Repair, b: Repair) -> Bool {
  match (a.change, b.change) {
    (:duplicate(_, _, _, none), _) | (_, :duplicate(_, _, _, none)) => a == b
    else => kind_of(a) == kind_of(b)
  }
}

fn run_trials(review: Review, repairs: [Repair]) -> List<Trial> {
  claim result.map(trial => trial.repair) == repairs

  if repairs.is_empty() { return [] }
  plot = review.cleaned
  norms = Norms(plot)
  before = plot.all_trees().map(tree => judge(review, plot, norms, tree))
  var repaired = copy plot, trials = List<Trial>()
  for repair in repairs {
    repair.apply(edit repaired)
    bystanders = repair.undone_trees(plot).filter(tree => not before[tree].is_odd)
    var trial = Trial { repair, cost: rarity(plot, repair), bystanders }
    for tree in repair.trees() {
      after = judge(review, repaired, norms, tree)
      trial.cost += after.cost - before[tree].cost
      if after.is_odd { trial.left_odd += 1 } else if before[tree].is_odd { trial.cleared += 1 }
    }

    trials.push(trial)

    // Putting back just the visits that changed saves copying the whole plot for each trial.
    for visit in repair.first_visit..=repair.last_visit {
      repaired.visits[visit] = plot.visits[visit]
    }
  }

  trials
}

fn judge(review: Review, plot: Plot, norms: Norms, tree: Size) -> Judgment {
  open = oddities_of(plot, norms, tree).count(oddity => review.is_open(oddity))
  history = plot.history(tree)
  Judgment {
    cost: growth_cost(history, norms) + events_cost(history) + oddity_cost * F64(open),
    is_odd: open > 0,
  }
}

// The cost of supposing this mistake at all, which keeps an elaborate story from winning by luck.
fn rarity(plot: Plot, repair: Repair) -> F64 {
  match repair.change {
    :swap(a, b) => 4.0 + 2.0 * max(1.0, plot.distance(a, b)).ln()
    :shift(..) => 6.0
    :undo(first, last, _) if first != last => 7.0
    :undo(_, _, :digits_reversed | :diameter_as_girth) => 5.0
    :undo(..) => 3.5
    :set_aside(tree) if plot.reading(tree, repair.first_visit) is some(:dead) => 3.0
    :set_aside(_) => 5.5
    :duplicate(..) => 0.0
  }
}

fn growth_cost(history: History, norms: Norms) -> F64 {
  var cost = 0.0, previous: (Size, F64)? = none
  for visit, reading in history {
    cm = reading?.cm() else continue
    if previous is some((since, was)) {
      expected = norms.expected(was, since, visit)
      cost += surprise((cm - was - expected.growth) / expected.spread)
    } else if is_measured_once(history) and norms.size_at(visit) is some(size) {
      cost += surprise((cm / size).ln() / size_spread)
    }

    previous = (visit, cm)
  }

  cost
}

fn events_cost(history: History) -> F64 {
  var cost = 0.0, is_dead = false
  for reading in history {
    cost += match reading {
      none if not is_dead => blank_cost
      some(:dead) if not is_dead => death_cost
      some(:alive(_)) if is_dead => return_cost
      else => 0.0
    }

    if reading is some(state) { is_dead = state is :dead }
  }

  cost
}

// This is Student's t with eight degrees of freedom, since real trees stray more than a normal
// curve allows.
fn surprise(deviations: F64) -> F64 { 4.5 * (deviations * deviations / 8.0).log1p() }
