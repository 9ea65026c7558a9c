import ./inventory { plots_in }
import ./paste

type Few = Int where 1 <= it <= 3
type Trees = Int where 1 <= it <= 13

table Cell | text: Str {
  alive    | "9"
  dead     | "morta"
  zero     | "0"
  blank    | ""
}

// A run of lines for trees 1 to `trees`. Two runs may write the same tree twice.
data Run { is_in_b: Bool, year: Few, trees: Trees, cell: Cell }

test "a visit is thin just if it has values for under a quarter as many trees as its plot's fullest" (
  runs: List<Run>,
) {
  var text = "plot,tree,year,dbh", line = 1
  var visits = Map<(Text, Few), (Int, Int)>()  // Each has its trees and its first line.
  for run in runs {
    plot: Text = if run.is_in_b { "B" } else { "A" }
    if run.cell is not :blank {
      edit visit = visits.get_or_insert((plot, run.year), (0, line + 1))
      visit.0 = max(visit.0, run.trees)
    }

    for tree in 1..=run.trees { text.add("\n{plot},{tree},202{run.year},{run.cell.text}") }
    line += run.trees
  }

  var expected = List<Text>()
  for place, visit in visits {
    if visits.any((other, its) => other.0 == place.0 and F64(visit.0) < F64(its.0) / 4.0) {
      expected.push("{place.0} 202{place.1}-07-01 {visit.0} {visit.1}")
    }
  }

  found = plots_in(paste.read(text)).flat_map(thin_visits)
  expect found.map(it => "{it.plot} {it.date} {it.trees} {it.line}").sorted() == expected.sorted()
}
