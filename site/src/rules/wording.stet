// Says in words what's odd, what might explain it, and what was decided.
import time { Date }
import ./area { faulty_areas }
import ./carry_over { Gain }
import ./cells { Cell }
import ./hectare { PerHectare }
import ./oddity { Oddity }
import ./paste { ReadColumn, Role }
import ./plot { Plot, Tree }
import ./reading { Measurement, Reading, Slip }
import ./repair { Repair }
import ./review { Decision }
import ./thin_visits { ThinVisit }

// A change has its sign, and a true minus, unless it rounds to nothing.
pub fn signed(number: F64, places: Int = 1) -> Text {
  digits = number.abs().to_fixed(places)
  if digits == 0.0.to_fixed(places) {
    digits
  } else if number < 0.0 {
    "−{digits}"
  } else {
    "+{digits}"
  }
}

// One that can't be worked out is blank, and one that rounds to nothing has no minus.
pub fn figure(number: F64?) -> Text {
  digits = number?.to_fixed(2) else ""
  if digits == "-0.00" { "0.00" } else { digits }
}

pub fn long_date(date: Date) -> Text { "{date.day} {time.month_names[date.month - 1]} {date.year}" }

pub fn with_unit(reading: Reading?) -> Text {
  known = reading else return "blank"
  if known is :dead { "dead" } else { "{known.label()} cm" }
}

// This finishes a sentence that begins with the tree's name.
pub fn symptom(oddity: Oddity) -> Text {
  now = oddity.reading?.cm() else 0.0
  match oddity.sign {
    :shrank(_, was) => "shrank by {((was.cm() else now) - now).to_fixed(1)} cm"
    :jumped(_, was) => leap(was.cm() else now, now)
    :returned(_) => "returned from the dead"
    :out_of_scale => "is out of scale with its plot"
    :written_twice(..) => "was written down twice"
  }
}

fn leap(from: F64, to: F64) -> Text {
  times = to / from
  if times >= 2.25 { return "grew {times.to_fixed(1)}-fold" }
  if times >= 2.0 { "doubled" } else { "jumped by {(to - from).to_fixed(1)} cm" }
}

pub fn headline(plot: Plot, oddity: Oddity) -> Text {
  "Tree {plot.trees[oddity.tree].tag} {symptom(oddity)}"
}

// The values that disagree.
pub fn evidence(plot: Plot, oddity: Oddity) -> Text {
  (value, visit) = (with_unit(oddity.reading), plot.visits[oddity.visit].label)
  match oddity.sign {
    :shrank(since, was) | :jumped(since, was) =>
      "{with_unit(was)} in {plot.visits[since].label}, then {value} in {visit}"
    :returned(since) => "Dead in {plot.visits[since].label}, then {value} in {visit}"
    :out_of_scale => "{value} in {visit}"
    :written_twice(_, other) => "Both {value} and {with_unit(other)} in {visit}"
  }
}

table role_name(role: Role) -> Str {
  :known(:stand)    => "the stand"
  :known(:plot)     => "the plot"
  :known(:row)      => "the row"
  :known(:position) => "the position in the row"
  :known(:tree)     => "the tree"
  :known(:date)     => "the date"
  :known(:status)   => "the status"
  :known(:diameter) => "a diameter"
  :known(:girth)    => "a girth"
  :height           => "a height"
  :area             => "the plot’s area"
}

pub fn read_as(column: ReadColumn) -> Text {
  role_name(column.role) + (column.visit.map(date => ", {long_date(date)}") else "")
}

pub fn thin_visit(visit: ThinVisit) -> Text {
  "Plot {visit.plot} has values for only {visit.trees.with_noun("tree", "trees")} at its visit of "
    + "{long_date(visit.date)}, starting on line {visit.line}. Is that date mistyped?"
}

const max_trees_named = 10

fn tree_list(trees: [Tree]) -> Text {
  named = trees[..min(trees.size, max_trees_named)]
  rest = trees.size - named.size
  "{if named.size == 1 { "tree" } else { "trees" }} "
    + named.map(tree => tree.tag).join(", ")
    + if rest > 0 { " and {rest.with_commas()} more" } else { "" }
}

pub fn gain(gained: Gain) -> Text { "New in plot {gained.plot}: {tree_list(gained.trees)}." }

pub fn bystanders(plot: Plot, trees: [Size]) -> Text {
  verb = if trees.size == 1 { "isn’t" } else { "aren’t" }
  "It would change {tree_list(trees.map(tree => plot.trees[tree]))}, which {verb} in the queue."
}

// Returns none unless some of the plot's lines cost it its area.
pub fn area_warning(plot: Plot) -> Text? {
  faulty = faulty_areas(plot.areas)
  if faulty.is_empty() { return none }
  "Plot {plot.name} has no area, since its lines have to agree on a number from 20 to 10000 m²: "
    + "{by_line(faulty)}."
}

table lack(has_area: Bool, has_heights: Bool) -> Str {
  false | false => "This plot has no area or heights, so it has no volumes or figures per hectare."
  false | true  => "This plot has no area, so it has no figures per hectare."
  true  | false => "This plot has no heights, so it has no volumes."
  true  | true  => ""
}

pub fn why_blank(plot: Plot, figures: PerHectare) -> List<Text> {
  has_heights = plot.has_heights()
  var reasons: List<Text> = [
    lack(figures.area is not none, has_heights),
    area_warning(plot) else "",
  ]
  need = "An estimate needs usable heights for three different diameters."
  if has_heights and not figures.short.is_empty() {
    visits = labels(plot, figures.short)
    reasons.push(
      "There are too few heights in {visits} to give a volume, or a change in it. {need}"
    )
  }

  as_written = figures.short_as_written.filter(visit => not figures.short.has(visit))
  if has_heights and not as_written.is_empty() and not figures.intervals.is_empty() {
    visits = labels(plot, as_written)
    reasons.push("As written, there are too few heights in {visits} to give a net change. {need}")
  }

  reasons.filter(reason => reason != "")
}

fn labels(plot: Plot, visits: [Size]) -> Text { visits.map(it => plot.visits[it].label).join(", ") }

// As in: “50” on lines 2 to 6, 9; “55” on line 7. The cells have to be in the order of their lines.
pub fn by_line(written: [Cell]) -> Text {
  written
    .group_by(cell => cell.text)
    .map((text, alike) => "“{text}” on {line_numbers(alike.map(cell => cell.line))}")
    .join("; ")
}

fn line_numbers(lines: [Int]) -> Text {
  var runs = List<(Int, Int)>()
  for line in lines {
    if edit runs.last() is some(run) and line <= run.1 + 1 {
      run.1 = line
    } else {
      runs.push((line, line))
    }
  }

  spelled = runs.map(((first, last)) => if first == last { "{first}" } else { "{first} to {last}" })
  "{if lines.first() == lines.last() { "line" } else { "lines" }} {spelled.join(", ")}"
}

pub table slip_name(slip: Slip) -> Str {
  :girth_as_diameter                         => "Girth entered as diameter"
  :diameter_as_girth                         => "Diameter entered as girth"
  :ten_times or :hundred_times or :one_tenth => "Misplaced decimal"
  :digits_reversed                           => "Two digits reversed"
}

table arithmetic(slip: Slip) -> Str {
  :girth_as_diameter => "divided by π"
  :diameter_as_girth => "multiplied by π"
  :ten_times         => "divided by 10"
  :hundred_times     => "divided by 100"
  :one_tenth         => "multiplied by 10"
  :digits_reversed   => "with its tens and units exchanged"
}

pub fn repair_title(plot: Plot, repair: Repair) -> Text {
  trees = plot.trees
  match repair.change {
    :swap(a, b) => "Tags {trees[a].tag} and {trees[b].tag} swapped"
    :shift(first, last, _) =>
      "Row {trees[first].row} slipped, trees {trees[first].tag} to {trees[last].tag}"
    :undo(first, last, slip) if first == last => slip_name(slip)
    :undo(first, last, slip) if trees[first].row == trees[last].row =>
      "{slip_name(slip)}, all of row {trees[first].row}"
    :undo(_, _, slip) => "{slip_name(slip)}, whole plot"
    :set_aside(_) => "A stray mistake"
    :duplicate(_, _, keeps_spare, none) => "The {ordinal(keeps_spare)} value is right"
    :duplicate(_, _, keeps_spare, some(other)) =>
      "The {ordinal(not keeps_spare)} value belongs to tree {trees[other].tag}"
  }
}

fn ordinal(is_spare: Bool) -> Str {
  if is_spare { "second" } else { "first" }
}

pub fn repair_visits(plot: Plot, repair: Repair) -> Text {
  (first, last) = (plot.visits[repair.first_visit].label, plot.visits[repair.last_visit].label)
  if repair.first_visit == repair.last_visit { first } else { "{first} to {last}" }
}

// What accepting it would do to the plot as it now stands.
pub fn repair_effect(plot: Plot, repair: Repair) -> Text {
  visit = repair.first_visit
  effect: Text = match repair.change {
    :swap(..) => "the two trees exchange values"
    :shift(first, _, :forward) =>
      "each value moves one tree on, and the last goes to tree {plot.trees[first].tag}"
    :shift(_, last, :back) =>
      "each value moves one tree back, and the first goes to tree {plot.trees[last].tag}"
    :undo(first, last, slip) if first == last =>
      slip_effect(slip, plot.entry(first, visit).original else panic("a blank has no slips"))
    :undo(_, _, :girth_as_diameter) if touches_a_girth(plot, repair) =>
      "each value that isn’t from a girth column is divided by π"
    :undo(_, _, slip) => "each value is {arithmetic(slip)}"
    :set_aside(tree) => "“{with_unit(plot.reading(tree, visit))}” is set aside, leaving a blank"
    :duplicate(tree, spare, keeps_spare, other) => {
      (kept, rest) = if keeps_spare { (spare, tree) } else { (tree, spare) }
      fate = if other is none { "is set aside" } else { "fills the blank" }
      "{with_unit(plot.reading(kept, visit))} stays, and {with_unit(plot.reading(rest, visit))} {fate}"
    }
  }

  proviso = if passes_a_correction(plot, repair) { ", unless it was corrected before" } else { "" }
  "In {repair_visits(plot, repair)}, {effect}{proviso}."
}

fn passes_a_correction(plot: Plot, repair: Repair) -> Bool {
  repair.change is :undo(..)
    and repair.trees().any(tree => plot.entry(tree, repair.first_visit).correction is not none)
}

fn touches_a_girth(plot: Plot, repair: Repair) -> Bool {
  repair.trees().any(tree => plot.entry(tree, repair.first_visit).is_girth())
}

fn slip_effect(slip: Slip, written: Measurement) -> Text {
  diameter = with_unit(slip.undo(written))
  if not written.is_girth {
    // Multiplying brings out digits that a label rounds away.
    is_finer =
      slip is :one_tenth and written.text.replace(",", ".").to_float() != written.reading.cm()
    number = if is_finer { written.text } else { written.reading.label() }
    return "{number} {arithmetic(slip)} is {diameter}"
  }

  girth = slip.rewrite(written.text)
    else return "{written.text} isn’t a girth, but a diameter of {diameter}"
  "the girth {written.text} {arithmetic(slip)} is {girth}, a diameter of {diameter}"
}

pub fn decision(plot: Plot, decided: Decision) -> Text {
  match decided {
    :repair(repair) => "{repair_title(plot, repair)} ({repair_visits(plot, repair)})"
    :keep => "Kept as it is"
    :order(_) | :undated_order => "Remeasurement ordered"
    :report(visit, reading) => "Remeasured as {with_unit(reading)} ({plot.visits[visit].label})"
  }
}
