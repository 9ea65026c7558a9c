import ./oddity { Oddity }
import ./repair { Repair }
import ./review { Decision }

fn on_first_tree(plot: Str, decision: Decision) -> Verdict {
  oddity = Oddity { tree: 0, visit: 1, reading: none, sign: :shrank(0, :alive(900)) }
  Verdict { plot, oddity, decision }
}

// The first edition took the old tags for the trees. They differ from the trees only in plot B.
const retagged = """
  plot,old tag,tree,DAP 2024,CAP 2025
  A,1,1,9,4.6
  A,2,2,9,35
  B,1,2,9,4.6
  B,2,1,9,35
  """

test "an order is kept only where it's still for the same tree" {
  (a, b) = (on_first_tree("A", :order(1)), on_first_tree("B", :order(1)))
  expect reopen(retagged, [b, a], :first)
    == Reopened { is_read_differently: true, kept: [a], lost: 1, reworked: [] }
  expect reopen(retagged.replace("old tag", "note"), [b, a], :first)
    == Reopened { is_read_differently: false, kept: [b, a], lost: 0, reworked: [] }
}

test "the first edition's refused work keeps its verdicts just if the fourth was first to refuse it" {
  (text, is_kept) = each(
    ("tree,2024,2025,Ht 2025,Altura 2025\n1,9,5,15,16", true),
    ("Tree Ht,2024,2025\n1,9,5", true),
    ("tree,tag,2024,2025,Ht 2025,Altura 2025\n1,1,9,5,15,16", false),
    ("tree,year,DBH class\n1,2024,9\n1,2025,5", false),
    // The fourth edition saw no tie here, since it preferred the heights in inches.
    ("tree,2024,2025,Tree Ht 2025,Altura total 2025,Ht [in] 2025\n1,9,5,15,16,17", false),
  )
  expect plots_in(paste.read(text)).is_empty()
  expect reopen(text, [on_first_tree("1", :order(1))], :first).lost == Int(not is_kept)
}

test "a reworked repair is known by its place among the verdicts that are kept" {
  repair = on_first_tree("A", :repair(Repair.at(1, :undo(0, 0, :one_tenth))))
  verdicts = [on_first_tree("B", :keep), on_first_tree("A", :keep), repair]
  expect reopen(retagged, verdicts, :first).reworked == [1]
}

test "a repair is reworked if it falls on a girth, wherever that has been moved" {
  text = "tree,2024,CAP 2025,DAP 2025\n1,9,,1.1\n2,9,4.6,"
  swap = on_first_tree("1", :repair(Repair.at(1, :swap(0, 1))))
  repair = on_first_tree("1", :repair(Repair.at(1, :undo(0, 0, :one_tenth))))
  expect reopen(text, [repair], :first).reworked == []
  expect reopen(text, [swap, repair], :first).reworked == [1]
}

test "the second edition's repairs were already worked out as they are today" {
  repair = on_first_tree("A", :repair(Repair.at(1, :undo(0, 0, :one_tenth))))
  verdicts = [on_first_tree("B", :keep), repair]
  expect reopen(retagged, verdicts, :second)
    == Reopened { is_read_differently: false, kept: verdicts, lost: 0, reworked: [] }
}
