import time { Date }
import ./helpers { plot_of }
import ./repair { Repair }

test "a tree that awaits remeasurement is left out, and counted by itself" {
  plot = plot_of(["10 10 10 10 _ x", "120 11 13 x 9 _"])
  order = Verdict { plot: "A", oddity: Review(plot, []).queue()[0], decision: :order(1) }
  expect revised(Review(plot, []), 1).diameter_rate() == 38.0

  growth = revised(Review(plot, [order]), 1)
  expect (growth.survivors.size, growth.awaiting, growth.dead, growth.unpaired) == (2, 1, 2, 1)
  expect growth.diameter_rate() == 2.0
  expect growth.standard_error() == 1.0
  expect growth.basal_area_rate()?.to_fixed(2) == "35.34"  // That's π/4 × (21 + 69) / 2.
  expect as_written(Review(plot, [order]), 1) == growth
}

test "a repair changes the revised growth, and not the growth as written" {
  plot = plot_of(["10 10", "120 11"])
  repair = Repair.at(1, :undo(0, 0, :ten_times))
  verdict = Verdict { plot: "A", oddity: Review(plot, []).queue()[0], decision: :repair(repair) }
  expect as_written(Review(plot, [verdict]), 1).diameter_rate() == 55.5
  expect revised(Review(plot, [verdict]), 1).diameter_rate() == 1.5
}

test "growth is by the year, however far apart the visits are" {
  var plot = plot_of(["10", "13"])
  plot.visits[1].date = Date.of(2023, 1, 1) else panic("that's a date")
  growth = revised(Review(plot, []), 1)
  expect growth.diameter_rate() == 2.0 and growth.standard_error() is none
}

test "with no survivors there's no estimate" {
  growth = revised(Review(plot_of(["10", "x"]), []), 1)
  expect growth.diameter_rate() is none and growth.basal_area_rate() is none
}
