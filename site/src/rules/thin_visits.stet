// Finds the visits with so few trees that their date may have been mistyped.
import time { Date }
import ./plot { Plot, Visit }

// `line` is the visit's first in the paste.
pub data ThinVisit { plot: Text, date: Date, trees: Size, line: Int }

// Those with values for fewer than a quarter as many trees as the plot's fullest visit.
pub fn thin_visits(plot: Plot) -> List<ThinVisit> {
  fullest = plot.visits.map(trees_with_values).max() else return []
  plot.visits.filter(visit => 4 * trees_with_values(visit) < fullest).map(visit => ThinVisit {
    plot: plot.name,
    date: visit.date,
    trees: trees_with_values(visit),
    line: visit.sheet.originals.map(original => original.line).min()
      else panic("a visit has a value"),
  })
}

// This goes by what was pasted, so no verdict changes it.
fn trees_with_values(visit: Visit) -> Size {
  Set.of(visit.sheet.originals.map(original => original.tree)).size
}
