import ./helpers { measured, plot_of }

// The first tree has these values, among five others that grow from 10 cm by 2 cm a year.
fn signs(a: Str, b: Str, c: Str) -> List<(Size, Sign)> {
  plot = plot_of(["{a} 10 10 10 10 10", "{b} 12 12 12 12 12", "{c} 14 14 14 14 14"])
  oddities_of(plot, Norms(plot), 0).map(oddity => (oddity.visit, oddity.sign))
}

test "a tree may stall, die, be skipped or be tagged late" {
  expect signs("10", "10", "10") == []
  expect signs("10", "x", "x") == []
  expect signs("10", "_", "14") == []
  expect signs("_", "_", "14") == []
}

test "losing more than half a centimeter is odd" {
  expect signs("8.3", "7.8", "9") == []
  expect signs("8.3", "7.7", "9") == [(1, :shrank(0, :alive(830)))]
  expect signs("10", "_", "9") == [(2, :shrank(0, :alive(1000)))]
}

test "growing by over four deviations more than the plot is odd" {
  expect signs("10", "12", "15.3") == []
  expect signs("10", "12", "15.5") == [(2, :jumped(1, :alive(1200)))]
}

test "one wild value is odd on the way up and on the way down" {
  expect signs("10", "120", "14") == [(1, :jumped(0, :alive(1000))), (2, :shrank(1, :alive(12000)))]
}

test "the dead don't return" {
  expect signs("10", "x", "14") == [(2, :returned(1))]
  expect signs("x", "_", "14") == [(2, :returned(0))]
}

test "a tree that was measured once is judged by its size" {
  expect signs(each("31", "1"), "x", "_") == [(0, :out_of_scale)]
}

test "a second value is odd until it's set aside" {
  var plot = plot_of(["10 11"])
  plot.visits[0].sheet.write(measured(1, "12"))
  expect oddities_of(plot, Norms(plot), 0) == []
  expect oddities_of(plot, Norms(plot), 1).map(it => it.sign) == [:written_twice(2, :alive(1200))]
  plot.visits[0].sheet.correct(2, :set_aside)
  expect oddities_of(plot, Norms(plot), 1) == []
}
