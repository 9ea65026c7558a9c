import ./helpers { pasted, plot_of }

const second_tree_shrank = Oddity { tree: 1, visit: 1, reading: none, sign: :shrank(0, :dead) }

test "shifts include the tree, and stay in its row" {
  plot = plot_of(["9 9 9 9 9 9 9 9", "9 5 9 9 9 9 9 9"], row_size: 4)
  var spans = List<(Size, Size)>()
  for repair in candidates(plot, second_tree_shrank) {
    expect repair.fits(plot)
    if repair.change is :shift(first, last, :forward) { spans.push((first, last)) }
  }

  expect spans == [(0, 2), (0, 3), (1, 3)]
}

test "nothing moves a value that was remeasured" {
  var plot = plot_of(["9 9 9", "9 5 9"])
  expect candidates(plot, second_tree_shrank).any(repair => repair.trees().has(2))
  for edit visit in plot.visits { visit.sheet.correct(2, :remeasured(:dead)) }
  for repair in candidates(plot, second_tree_shrank) {
    expect repair.change is :undo(..) or not repair.trees().has(2)
    expect repair.preview(plot).history(2) == plot.history(2)
  }
}

test "a girth isn't suspected of being one, even on another tree's line" {
  var plot = pasted("tree,CAP 2024,CAP 2025,DAP 2025\n1,28,15,\n2,28,,5")
  divided = Repair.at(1, :undo(1, 1, :girth_as_diameter))
  expect candidates(plot, second_tree_shrank).has(divided)
  Repair.at(1, :swap(0, 1)).apply(edit plot)
  for repair in candidates(plot, second_tree_shrank) {
    expect repair.change is not :undo(_, _, :girth_as_diameter)
  }
}

type TreeIndex = Size where it <= 5
type VisitIndex = Size where it <= 3
type EarlierVisit = Size where it <= 2

test "remeasurements rule out just the repairs that would change what the crew found" (
  checked: List<(TreeIndex, VisitIndex)>,
  tree: TreeIndex,
  since: EarlierVisit,
) {
  unchecked = plot_of(List.filled(4, "12 13 14 15 16 17"), row_size: 3)
  var plot = copy unchecked
  for (slot, at) in checked {
    plot.visits[at].sheet.correct(slot, :remeasured(:alive(900)))
  }

  // A remeasured value isn't suspected of a slip, so none is tried for its row either.
  oddity = Oddity { tree, visit: since + 1, reading: none, sign: :shrank(since, :dead) }
  harmless = candidates(unchecked, oddity).filter(repair => {
    if repair.change is :undo(..) and checked.has((tree, repair.first_visit)) { return false }
    repaired = repair.preview(plot)
    checked.all(((slot, at)) => repaired.entry(slot, at) == plot.entry(slot, at))
  })

  expect candidates(plot, oddity) == harmless
}
