import ./helpers { measured, plot_of, values }

test "tags can be swapped for a run of visits" {
  swap = Repair { change: :swap(0, 2), first_visit: 1, last_visit: 2 }
  expect values(swap.preview(plot_of(["5 6 9", "11 8 7", "13 10 9"])))
    == ["5 6 9", "7 8 11", "9 10 13"]
}

test "a shift touches only its own stretch of its own visit" {
  shift = Repair.at(1, :shift(1, 3, :forward))
  expect values(shift.preview(plot_of(["1 2 3 4 5", "6 7 8 x 9"]))) == ["1 2 3 4 5", "6 x 7 8 9"]
}

test "girths are converted once, and dead trees and blanks are passed over" {
  var plot = plot_of(["31.4 x _ 47.1 120"])
  Repair.at(0, :undo(4, 4, :ten_times)).apply(edit plot)
  for _ in 0..2 {
    Repair.at(0, :undo(0, 4, :girth_as_diameter)).apply(edit plot)
  }

  expect values(plot) == ["10 x _ 15 12"]
}

test "a tree that was written twice keeps one value" {
  var plot = plot_of(["5 _"])
  plot.visits[0].sheet.write(measured(0, "9"))
  expect values(Repair.at(0, :duplicate(0, 2, false, none)).preview(plot)) == ["5 _"]
  expect values(Repair.at(0, :duplicate(0, 2, true, none)).preview(plot)) == ["9 _"]
  expect values(Repair.at(0, :duplicate(0, 2, false, 1)).preview(plot)) == ["5 9"]
  expect values(Repair.at(0, :duplicate(0, 2, true, 1)).preview(plot)) == ["9 5"]
}

test "a repair doesn't fit a plot that lacks its trees or its visit" {
  plot = plot_of(["5 6"])
  expect Repair.at(0, :swap(0, 1)).fits(plot)
  expect not Repair.at(0, :swap(0, 2)).fits(plot)
  expect not Repair.at(1, :swap(0, 1)).fits(plot)
}
