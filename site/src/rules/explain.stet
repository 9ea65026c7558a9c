// Chooses the explanations to list for an oddity, and says whether one is convincing.
import ./candidates { candidates }
import ./choices { choices_for }
import ./norms { median }
import ./oddity { Oddity }
import ./plot { Plot }
import ./ranking { Ranking, Trial }
import ./repair { Repair }
import ./review { Review }

// A runner-up of the same kind is shown if its fit is at least this.
const rival_fit = 0.1
const convincing_fit = 0.75

// A diameter is ordinary between these shares of its visit's median, both included.
const min_ordinary = 0.5
const max_ordinary = 1.5

pub type Kind = swap | shift | girth | decimal | digits | stray | duplicate

pub fn kind_of(repair: Repair) -> Kind {
  match repair.change {
    :swap(..) => :swap
    :shift(..) => :shift
    :undo(_, _, :girth_as_diameter | :diameter_as_girth) => :girth
    :undo(_, _, :ten_times | :hundred_times | :one_tenth) => :decimal
    :undo(_, _, :digits_reversed) => :digits
    :set_aside(_) => :stray
    :duplicate(..) => :duplicate
  }
}

// `fit` is its share of the likelihood among all that were tried. It `has_opposite` if it
// multiplies several trees by π, and dividing them at the other visit is listed too.
pub data Explanation { trial: Trial, fit: F64, has_opposite: Bool = false }

// Gives the best repairs, and what she must be able to choose in place of those. They're in order
// of fit, except that dividing by π may come ahead of multiplying.
pub fn explain(review: Review, oddity: Oddity) -> List<Explanation> {
  // If one of them would correct the odd tree's number, she can do that to this tree alone.
  claim every it in result {
    if it.trial.repair.alone(review.cleaned, oddity.tree) is some(part) {
      any other in result { other.trial.repair == part }
    }
  }

  var ranking = Ranking(review, candidates(review.cleaned, oddity))
  choices = choices_for(review.cleaned, oddity, best_of(ranking))

  // A choice that passes over the odd tree wasn't a candidate.
  ranking.add(review, choices.repairs)
  listed = ranking.trials.filter(trial => choices.repairs.has(trial.repair))
  ordered = choices.dividing_first(listed)
  prove every repair in choices.repairs {
    any trial in ordered { trial.repair == repair }
  }

  prove every trial in ordered { choices.repairs.has(trial.repair) }
  ordered.map(trial => Explanation {
    trial,
    fit: ranking.fit(trial),
    has_opposite: choices.opposites.has(trial.repair),
  })
}

// The best of each kind, even if it fits badly, and any close rivals.
fn best_of(ranking: Ranking) -> List<Repair> {
  var best = List<Repair>()
  for trial in ranking.trials {
    if ranking.fit(trial) >= rival_fit or not best.any(other => are_alike(other, trial.repair)) {
      best.push(trial.repair)
    }
  }

  best
}

// Whichever fits better, the forester must be able to choose either value of a tree that has two.
fn are_alike(a: Repair, b: Repair) -> Bool {
  match (a.change, b.change) {
    (:duplicate(_, _, _, none), _) | (_, :duplicate(_, _, _, none)) => a == b
    else => kind_of(a) == kind_of(b)
  }
}

// Whether to suggest it, in place of sending the crew back. A stray value from the latest visit
// can still be measured again, while an older one can only be set aside.
pub fn Explanation.is_convincing(self, plot: Plot) -> Bool {
  repair = @trial.repair
  if repair.change is :set_aside(_) and repair.last_visit == plot.visits.size - 1 { return false }
  if @has_opposite or rewrites_ordinary_start(plot, repair) { return false }
  @fit >= convincing_fit and @trial.left_odd == 0
}

// With only two diameters, changing the first can make the growth fit when it's the second that's
// wrong. So a first one that looks like the rest of the plot gets the benefit of the doubt.
fn rewrites_ordinary_start(plot: Plot, repair: Repair) -> Bool {
  :undo(tree, last, _) = repair.change else return false
  has_diameter = plot.history(tree).map(reading => reading is some(:alive(_)))
  tree == last
    and has_diameter.count(it => it) == 2
    and has_diameter.find(true) == repair.first_visit
    and is_ordinary(plot, tree, repair.first_visit)
}

// This counts in whole hundredths, so that the limits are exact. A girth's diameter was rounded to
// one of those, which mustn't push it over a limit.
fn is_ordinary(plot: Plot, tree: Size, visit: Size) -> Bool {
  sizes = plot.all_trees().map(it => plot.cm(it, visit).map(cm => (cm * 100.0).round()))
  size = sizes[tree] else return false
  middle = median(sizes.filter_map(it => it))
  rounding = if plot.entry(tree, visit).is_girth() { 0.5 } else { 0.0 }
  size + rounding >= min_ordinary * (middle - rounding)
    and size - rounding <= max_ordinary * (middle + rounding)
}
