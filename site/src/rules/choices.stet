// The girth repairs that she must be able to choose, however they fit. Some of a row's values may
// be good, and the numbers can't always say which of two visits has the girths.
import ./candidates { slip_repairs }
import ./oddity { Oddity }
import ./plot { Plot }
import ./ranking { Trial }
import ./repair { Repair }

// `opposites` has the repair that divides by π, for each of `repairs` that multiplies and has one.
pub data Choices { repairs: List<Repair>, opposites: Map<Repair, Repair> }

// The best repairs and their opposites, with the parts of both.
pub fn choices_for(plot: Plot, oddity: Oddity, best: [Repair]) -> Choices {
  claim every whole in result.repairs {
    if whole.alone(plot, oddity.tree) is some(part) { result.repairs.has(part) }
  }

  var opposites = Map<Repair, Repair>()
  for repair in with_parts(plot, oddity.tree, best) {
    if opposite(plot, oddity, repair) is some(dividing) { opposites[repair] = dividing }
  }

  Choices { repairs: with_parts(plot, oddity.tree, best + opposites.values()), opposites }
}

// If this multiplies a row or a plot by π, the same trees' values at the oddity's other visit could
// be girths instead. Returns the repair that divides those, unless it would change nothing.
fn opposite(plot: Plot, oddity: Oddity, repair: Repair) -> Repair? {
  :undo(first, last, :diameter_as_girth) = repair.change else return none
  if first == last { return none }
  visit = if repair.first_visit == oddity.visit { try oddity.since() } else { oddity.visit }
  dividing = Repair.at(visit, :undo(first, last, :girth_as_diameter))
  if dividing.corrects_any(plot) { dividing } else { none }
}

fn with_parts(plot: Plot, tree: Size, repairs: [Repair]) -> List<Repair> {
  claim every repair in repairs { result.has(repair) }
  claim every whole in result {
    if whole.alone(plot, tree) is some(part) { result.has(part) }
  }

  var found = List<Repair>()
  for repair in repairs {
    invariant every whole in found {
      if whole.alone(plot, tree) is some(part) { found.has(part) }
    }

    found += parts(plot, tree, repair) + [repair]
  }

  Set.of(found).keys()
}

// The same repair for the tree alone, for its row and for its plot, wherever that lies within it
// and changes something.
fn parts(plot: Plot, tree: Size, repair: Repair) -> List<Repair> {
  claim every whole in result + [repair] {
    if whole.alone(plot, tree) is some(part) { result.has(part) }
  }

  :undo(first, last, slip) = repair.change else return []
  found = slip_repairs(plot, tree, repair.first_visit, slip)
    .filter(part => is_within(part, first, last) and part.corrects_any(plot))

  // Whichever of these would change the tree, the repair for that tree alone is the same one.
  spec single = Repair.at(repair.first_visit, :undo(tree, tree, slip))
  prove every whole in found + [repair] {
    if whole.alone(plot, tree) is some(part) {
      part == single and first <= tree <= last and single.alone(plot, tree) is not none
    }
  }

  found
}

fn is_within(part: Repair, first: Size, last: Size) -> Bool {
  part.change is :undo(from, to, _) and first <= from and to <= last
}

// Multiplying makes slow growth look usual, so its fit doesn't show that it's right. Dividing moves
// up to just ahead of it, unless that would leave more trees odd.
pub fn Choices.dividing_first(self, ranked: [Trial]) -> List<Trial> {
  claim every trial in result {
    any it in ranked { it.repair == trial.repair }
  }

  claim every trial in ranked {
    any it in result { it.repair == trial.repair }
  }

  var ordered = List<Trial>()
  for trial in ranked {
    if ranked.first_where(it => it.repair == @opposites.get(trial.repair)) is some(dividing)
        and dividing.left_odd <= trial.left_odd {
      push_once(edit ordered, dividing)
    }

    push_once(edit ordered, trial)
  }

  ordered
}

fn push_once(edit trials: List<Trial>, trial: Trial) {
  if not trials.any(it => it.repair == trial.repair) { trials.push(trial) }
}
