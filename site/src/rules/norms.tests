import ./helpers { plot_of }

expect median([9.0, 1.0, 2.0]) == 2.0
expect median([4.0, 1.0, 2.0, 9.0]) == 3.0

test "a wild value doesn't change what's expected, and bigger trees should grow more" {
  norms = Norms(plot_of(["10 10 10 10 10 10", "13 13 13 13 13 130", "14 14 14 14 14 14"]))
  expect norms.expected(10.0, 0, 1) == Expected { growth: 3.0, spread: 0.35 }
  expect norms.expected(10.0, 0, 2) == Expected { growth: 4.0, spread: 0.7 }
  expect norms.expected(12.5, 0, 1).growth == 3.75
  expect norms.expected(1.0, 0, 1).growth == 1.5
}

test "the usual growth stands in for a tiny plot, or for a visit that's all wrong" {
  plot = each(plot_of(["10 10", "15 15"]), plot_of(["10 10 10 10 10", "40 40 40 40 40"]))
  expect Norms(plot).expected(10.0, 0, 1) == Expected { growth: 2.0, spread: 1.5 }
}
