import ./helpers { plot_of }

const second_tree_shrank = Oddity { tree: 1, visit: 1, reading: none, sign: :shrank(0, :dead) }

test "shifts include the tree, and stay in its row" {
  plot = plot_of(["9 9 9 9 9 9 9 9", "9 5 9 9 9 9 9 9"], row_size: 4)
  var spans = List<(Size, Size)>()
  for repair in candidates(plot, second_tree_shrank) {
    expect repair.fits(plot)
    if repair.change is :shift(first, last, :forward) { spans.push((first, last)) }
  }

  expect spans == [(0, 2), (0, 3), (1, 3)]
}

test "nothing moves a value that was remeasured" {
  var plot = plot_of(["9 9 9", "9 5 9"])
  expect candidates(plot, second_tree_shrank).any(repair => repair.change.trees().has(2))
  for edit visit in plot.visits { visit.sheet.correct(2, :remeasured(:dead)) }
  expect not candidates(plot, second_tree_shrank).any(repair => repair.change.trees().has(2))
}
