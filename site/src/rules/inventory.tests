import ./helpers { values }
import ./paste

fn plots(text: Str) -> List<Plot> { plots_of(paste.read(text)) }

test "lines in any order are sorted into plots, trees and visits" {
  found = plots("plot,tree,year,dbh\nB,10,2025,8\nA,1,2024,3\nB,9,2025,7\nB,10,2024,6")
  expect found.map(plot => plot.name) == ["B", "A"]
  expect found[0].trees == [
    Tree { tag: "9", row: 1, number: 9, position: 1 },
    Tree { tag: "10", row: 1, number: 10, position: 2 },
  ]
  expect found[0].visits.map(visit => visit.label) == ["2024", "2025"]
  expect values(found[0]) == ["_ 6", "7 8"]
}

test "plots with one number in two stands are kept apart" {
  found = plots("Talhão;Parcela;Árvore;2024\nT7;1;1;5\nT8;1;1;6")
  expect found.map(plot => plot.name) == ["T7-1", "T8-1"]
}

test "numbers may start again in each row" {
  plot = plots("row,tree,2024\n1,1,5\n2,1,6\n2,2,7")[0]
  expect plot.trees.map(tree => "{tree.tag} at {tree.position}")
    == ["1-1 at 1", "2-1 at 1", "2-2 at 2"]
}

test "positions put a row in order" {
  plot = plots("row,position,tree,2024\n1,3,1,5\n1,1,2,6")[0]
  expect plot.trees.map(tree => "{tree.tag} at {tree.position}") == ["2 at 1", "1 at 3"]
}

test "a visit may take a few days, and a year may have two" {
  plot = plots("tree,date,dbh\n1,2024-01-30,5\n2,2024-02-02,6\n1,2024-12-10,7")[0]
  expect plot.visits.map(visit => visit.label) == ["2024-01-30", "2024-12-10"]
  expect values(plot) == ["5 6", "7 _"]
}

test "a visit takes in 30 days from its first date, however closely the dates follow on" {
  plot = plots("tree,date,dbh\n1,2024-02-01,7\n2,2024-01-31,6\n1,2024-01-01,5")[0]
  expect plot.visits.map(visit => visit.label) == ["2024-01-01", "2024-02-01"]
  expect values(plot) == ["5 6", "7 _"]
}

test "of two values at one visit, the first is the one on the earlier line, whatever its date" {
  expect values(plots("tree,date,dbh\n1,2024-01-09,5\n1,2024-01-02,6")[0]) == ["5"]
}

type Few = Int where 1 <= it <= 3

test "each line ends up once under its own plot, tree and year" (lines: List<(Few, Few, Few)>) {
  expected = List.filled_by(lines.size, i => "{lines[i].0},{lines[i].1},202{lines[i].2},{i + 1}")
  var found = List<Text>()
  for plot in plots("plot,tree,year,dbh\n{expected.join("\n")}") {
    for visit in plot.visits {
      for slot, entry in visit.sheet.entries {
        original = entry.original else continue
        expect slot == original.tree or slot >= plot.trees.size
        found.push("{plot.name},{plot.trees[original.tree].tag},{visit.label},{original.text}")
      }
    }
  }

  expect found.sorted() == expected.sorted()
}
