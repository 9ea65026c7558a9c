import ./helpers { plot_of }

test "a tree's neighbors are in its own row and the rows beside it" {
  plot = plot_of(["1 1 1 1 1 1 1 1 1"], row_size: 3)
  expect plot.neighbors(4, 4) == [1, 3, 5, 7]
  expect plot.neighbors(2, 3) == [1, 5, 4]
  expect plot.row_of(each(3, 4, 5)) == (3, 5)
}

test "a year is a year, even across a leap day" {
  var plot = plot_of(["1", "1", "1", "1"])
  expect plot.years_between(2, 3) == 1.0
  plot.visits[3].date = Date.of(2025, 1, 1) else panic("that's a date")
  expect plot.years_between(1, 3) == 2.5
}
