// Says what may be amiss in a paste that's accepted, and why a plot lacks some of its figures.
import ./area { faulty_areas }
import ./carry_over { Gain }
import ./formats { by_line, long_date, tree_list }
import ./hectare { PerHectare }
import ./paste { Findings }
import ./plot { Plot }
import ./thin_visits { ThinVisit, thin_visits }

// Every warning that she gets before she accepts the paste, in the order that they're shown.
pub fn about_paste(findings: Findings, plots: [Plot], gains: [Gain]) -> List<Text> {
  about_sheet(findings)
    + plots.filter_map(area_warning)
    + plots.flat_map(thin_visits).map(thin_visit)
    + gains.map(gain => "New in plot {gain.plot}: {tree_list(gain.trees)}.")
}

fn about_sheet(findings: Findings) -> List<Text> {
  var warnings = List<Text>()
  if not findings.unused_columns.is_empty() {
    warnings.push("These columns aren’t used: {findings.unused_columns.join(", ")}.")
  }

  if not findings.rough_visits.is_empty() {
    warnings.push(
      "Only the year is read from these, so they count as 1 July: {findings.rough_visits.join(", ")}. "
        + "To give a date, write it by itself, as in “DAP 17/03/2025”."
    )
  }

  if findings.other_statuses.size > 0 {
    statuses = findings.other_statuses.map(
      (status, count) => "“{status}” ({count.with_noun("line", "lines")})"
    )
    warnings.push("These statuses aren’t taken as dead: {statuses.join(", ")}.")
  }

  if not findings.unusable_heights.is_empty() {
    warnings.push(
      "These heights aren’t numbers from 1.3 to 70 m, so they’re kept but not used: "
        + "{by_line(findings.unusable_heights)}."
    )
  }

  if not findings.stray_heights.is_empty() {
    warnings.push(
      "These heights have neither a size nor a dead mark beside them, so they aren’t read: "
        + "{by_line(findings.stray_heights)}."
    )
  }

  warnings
}

pub fn thin_visit(visit: ThinVisit) -> Text {
  "Plot {visit.plot} has values for only {visit.trees.with_noun("tree", "trees")} at its visit of "
    + "{long_date(visit.date)}, starting on line {visit.line}. Is that date mistyped?"
}

// Returns none unless some of the plot's lines cost it its area.
fn area_warning(plot: Plot) -> Text? {
  faulty = faulty_areas(plot.areas)
  if faulty.is_empty() { return none }
  "Plot {plot.name} has no area, since its lines have to agree on a number from 20 to 10000 m²: "
    + "{by_line(faulty)}."
}

table lack(has_area: Bool, has_heights: Bool) -> Str {
  false | false => "This plot has no area or heights, so it has no volumes or figures per hectare."
  false | true  => "This plot has no area, so it has no figures per hectare."
  true  | false => "This plot has no heights, so it has no volumes."
  true  | true  => ""
}

pub fn why_blank(plot: Plot, per_hectare: PerHectare) -> List<Text> {
  has_heights = plot.has_heights()
  var reasons: List<Text> = [
    lack(per_hectare.area is not none, has_heights),
    area_warning(plot) else "",
  ]
  need = "An estimate needs usable heights for three different diameters."
  if has_heights and not per_hectare.short.is_empty() {
    visits = labels(plot, per_hectare.short)
    reasons.push(
      "There are too few heights in {visits} to give a volume, or a change in it. {need}"
    )
  }

  as_written = per_hectare.short_as_written.filter(visit => not per_hectare.short.has(visit))
  if has_heights and not as_written.is_empty() and not per_hectare.intervals.is_empty() {
    visits = labels(plot, as_written)
    reasons.push("As written, there are too few heights in {visits} to give a net change. {need}")
  }

  reasons.filter(reason => reason != "")
}

fn labels(plot: Plot, visits: [Size]) -> Text { visits.map(it => plot.visits[it].label).join(", ") }
