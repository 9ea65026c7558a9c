import ../rules/helpers { plot_of }

test "the scale is in round steps, and wild values are pinned beyond it" {
  plot = plot_of(["10", "_", "20"])
  axes = Axes(plot, [6.0, 23.0], 380.0)
  expect axes.ticks() == [5.0, 10.0, 15.0, 20.0, 25.0]
  expect axes.line(plot, 0) == "44,190 346,78"
  expect (axes.y(200.0), axes.y(0.1)) == (10.0, 252.0)
}

test "one visit and one diameter still make a chart" {
  axes = Axes(plot_of(["10"]), [10.0], 380.0)
  expect axes.ticks() == [10.0, 11.0] and axes.x(0) == 195.0
}

test "crowded labels are thinned out" {
  plot = plot_of(List.filled(13, "10"))
  expect Axes(plot, [], 380.0).labeled_visits(plot) == [0, 2, 4, 6, 8, 10, 12]
}
