// Says in words what's odd, what might explain it, and what was decided.
import ./formats { tree_list, with_unit }
import ./oddity { Oddity }
import ./plot { Plot }
import ./ranking { Trial }
import ./reading { Measurement, Slip }
import ./repair { Repair }
import ./review { Decision }

// This finishes a sentence that begins with the tree's name.
pub fn symptom(oddity: Oddity) -> Text {
  now = oddity.reading?.cm() else 0.0
  match oddity.sign {
    :shrank(_, was) => "shrank by {((was.cm() else now) - now).to_fixed(1)} cm"
    :jumped(_, was) => leap(was.cm() else now, now)
    :returned(_) => "returned from the dead"
    :out_of_scale => "is out of scale with its plot"
    :written_twice(..) => "was written down twice"
  }
}

fn leap(from: F64, to: F64) -> Text {
  times = to / from
  if times >= 2.25 { return "grew {times.to_fixed(1)}-fold" }
  if times >= 2.0 { "doubled" } else { "jumped by {(to - from).to_fixed(1)} cm" }
}

pub fn headline(plot: Plot, oddity: Oddity) -> Text {
  "Tree {plot.trees[oddity.tree].tag} {symptom(oddity)}"
}

// The values that disagree.
pub fn evidence(plot: Plot, oddity: Oddity) -> Text {
  (value, visit) = (with_unit(oddity.reading), plot.visits[oddity.visit].label)
  match oddity.sign {
    :shrank(since, was) | :jumped(since, was) =>
      "{with_unit(was)} in {plot.visits[since].label}, then {value} in {visit}"
    :returned(since) => "Dead in {plot.visits[since].label}, then {value} in {visit}"
    :out_of_scale => "{value} in {visit}"
    :written_twice(_, other) => "Both {value} and {with_unit(other)} in {visit}"
  }
}

pub table slip_name(slip: Slip) -> Str {
  :girth_as_diameter                         => "Girth entered as diameter"
  :diameter_as_girth                         => "Diameter entered as girth"
  :ten_times or :hundred_times or :one_tenth => "Misplaced decimal"
  :digits_reversed                           => "Two digits reversed"
}

table arithmetic(slip: Slip) -> Str {
  :girth_as_diameter => "divided by π"
  :diameter_as_girth => "multiplied by π"
  :ten_times         => "divided by 10"
  :hundred_times     => "divided by 100"
  :one_tenth         => "multiplied by 10"
  :digits_reversed   => "with its tens and units exchanged"
}

pub fn repair_title(plot: Plot, repair: Repair) -> Text {
  trees = plot.trees
  match repair.change {
    :swap(a, b) => "Tags {trees[a].tag} and {trees[b].tag} swapped"
    :shift(first, last, _) =>
      "Row {trees[first].row} slipped, trees {trees[first].tag} to {trees[last].tag}"
    :undo(first, last, slip) if first == last => slip_name(slip)
    :undo(first, last, slip) if trees[first].row == trees[last].row =>
      "{slip_name(slip)}, all of row {trees[first].row}"
    :undo(_, _, slip) => "{slip_name(slip)}, whole plot"
    :set_aside(_) => "A stray mistake"
    :duplicate(_, _, keeps_spare, none) => "The {ordinal(keeps_spare)} value is right"
    :duplicate(_, _, keeps_spare, some(other)) =>
      "The {ordinal(not keeps_spare)} value belongs to tree {trees[other].tag}"
  }
}

fn ordinal(is_spare: Bool) -> Str {
  if is_spare { "second" } else { "first" }
}

pub fn repair_visits(plot: Plot, repair: Repair) -> Text {
  (first, last) = (plot.visits[repair.first_visit].label, plot.visits[repair.last_visit].label)
  if repair.first_visit == repair.last_visit { first } else { "{first} to {last}" }
}

// What accepting it would do to the plot as it now stands.
pub fn repair_effect(plot: Plot, repair: Repair) -> Text {
  visit = repair.first_visit
  effect: Text = match repair.change {
    :swap(..) => "the two trees exchange values"
    :shift(first, _, :forward) =>
      "each value moves one tree on, and the last goes to tree {plot.trees[first].tag}"
    :shift(_, last, :back) =>
      "each value moves one tree back, and the first goes to tree {plot.trees[last].tag}"
    :undo(first, last, slip) if first == last =>
      slip_effect(slip, plot.entry(first, visit).original else panic("a blank has no slips"))
    :undo(_, _, :girth_as_diameter) if touches_a_girth(plot, repair) =>
      "each value that isn’t from a girth column is divided by π"
    :undo(_, _, slip) => "each value is {arithmetic(slip)}"
    :set_aside(tree) => "“{with_unit(plot.reading(tree, visit))}” is set aside, leaving a blank"
    :duplicate(tree, spare, keeps_spare, other) => {
      (kept, rest) = if keeps_spare { (spare, tree) } else { (tree, spare) }
      fate = if other is none { "is set aside" } else { "fills the blank" }
      "{with_unit(plot.reading(kept, visit))} stays, and {with_unit(plot.reading(rest, visit))} {fate}"
    }
  }

  proviso = if passes_a_correction(plot, repair) { ", unless it was corrected before" } else { "" }
  "In {repair_visits(plot, repair)}, {effect}{proviso}."
}

fn passes_a_correction(plot: Plot, repair: Repair) -> Bool {
  repair.change is :undo(..)
    and repair.trees().any(tree => plot.entry(tree, repair.first_visit).correction is not none)
}

fn touches_a_girth(plot: Plot, repair: Repair) -> Bool {
  repair.trees().any(tree => plot.entry(tree, repair.first_visit).is_girth())
}

fn slip_effect(slip: Slip, written: Measurement) -> Text {
  diameter = with_unit(slip.undo(written))
  if not written.is_girth {
    // Multiplying brings out digits that a label rounds away.
    is_finer =
      slip is :one_tenth and written.text.replace(",", ".").to_float() != written.reading.cm()
    number = if is_finer { written.text } else { written.reading.label() }
    return "{number} {arithmetic(slip)} is {diameter}"
  }

  girth = slip.rewrite(written.text)
    else return "{written.text} isn’t a girth, but a diameter of {diameter}"
  "the girth {written.text} {arithmetic(slip)} is {girth}, a diameter of {diameter}"
}

pub fn outcome(trial: Trial) -> Text {
  cleared = trial.cleared.with_noun("tree", "trees")
  left = trial.left_odd.with_noun("tree", "trees")
  if trial.left_odd == 0 { return "That clears {cleared}." }
  if trial.cleared == 0 { return "That leaves {left} looking odd." }
  "That clears {cleared}, but leaves {left} looking odd."
}

pub fn bystanders(plot: Plot, trees: [Size]) -> Text {
  verb = if trees.size == 1 { "isn’t" } else { "aren’t" }
  "It would change {tree_list(trees.map(tree => plot.trees[tree]))}, which {verb} in the queue."
}

pub fn decision(plot: Plot, decided: Decision) -> Text {
  match decided {
    :repair(repair) => "{repair_title(plot, repair)} ({repair_visits(plot, repair)})"
    :keep => "Kept as it is"
    :order(_) | :undated_order => "Remeasurement ordered"
    :report(visit, reading) => "Remeasured as {with_unit(reading)} ({plot.visits[visit].label})"
  }
}
