import ./helpers { measured, pasted, plot_of, values }

test "tags can be swapped for a run of visits" {
  swap = Repair { change: :swap(0, 2), first_visit: 1, last_visit: 2 }
  expect values(swap.preview(plot_of(["5 6 9", "11 8 7", "13 10 9"])))
    == ["5 6 9", "7 8 11", "9 10 13"]
}

test "a shift touches only its own stretch of its own visit" {
  shift = Repair.at(1, :shift(1, 3, :forward))
  expect values(shift.preview(plot_of(["1 2 3 4 5", "6 7 8 x 9"]))) == ["1 2 3 4 5", "6 x 7 8 9"]
}

test "girths are converted once, and dead trees and blanks are passed over" {
  var plot = plot_of(["31.4 x _ 47.1 120"])
  Repair.at(0, :undo(4, 4, :ten_times)).apply(edit plot)
  for _ in 0..2 {
    Repair.at(0, :undo(0, 4, :girth_as_diameter)).apply(edit plot)
  }

  expect values(plot) == ["10 x _ 15 12"]
}

test "a shift passes over the trees that were added within it" {
  (direction, shifted) = each((Direction.forward, "1 6 3 4 2 5 7"), (:back, "1 5 3 4 6 2 7"))
  shift = Repair { ..Repair.at(0, :shift(1, 5, direction)), passed_trees: [2, 3] }
  expect values(shift.preview(plot_of(["1 2 3 4 5 6 7"]))) == [shifted]
  expect shift.trees() == [1, 4, 5]
}

test "a row of girths is converted without the tree that was added within it" {
  undo = Repair { ..Repair.at(0, :undo(0, 2, :girth_as_diameter)), passed_trees: [1] }
  expect values(undo.preview(plot_of(["31.4 12 47.1"]))) == ["10 12 15"]
}

test "a swap passes over a visit that was added within it" {
  swap = Repair { change: :swap(0, 1), first_visit: 0, last_visit: 2, passed_visits: [1] }
  expect values(swap.preview(plot_of(["1 2", "3 4", "5 6"]))) == ["2 1", "3 4", "6 5"]
}

test "a tree that was written twice keeps one value" {
  var plot = plot_of(["5 _"])
  plot.visits[0].sheet.write(measured(0, "9"))
  expect values(Repair.at(0, :duplicate(0, 2, false, none)).preview(plot)) == ["5 _"]
  expect values(Repair.at(0, :duplicate(0, 2, true, none)).preview(plot)) == ["9 _"]
  expect values(Repair.at(0, :duplicate(0, 2, false, 1)).preview(plot)) == ["5 9"]
  expect values(Repair.at(0, :duplicate(0, 2, true, 1)).preview(plot)) == ["9 5"]
}

test "a repair doesn't fit a plot that lacks its trees or its visit" {
  plot = plot_of(["5 6"])
  expect Repair.at(0, :swap(0, 1)).fits(plot)
  expect not Repair.at(0, :swap(0, 2)).fits(plot)
  expect not Repair.at(1, :swap(0, 1)).fits(plot)
}

test "a tree's second value can't be given to that same tree" {
  var plot = plot_of(["5 _"])
  plot.visits[0].sheet.write(measured(0, "9"))
  expect Repair.at(0, :duplicate(0, 2, false, 1)).fits(plot)
  expect not Repair.at(0, :duplicate(0, 2, false, 0)).fits(plot)
}

// Writes `digits` with that many of them after the point, and no needless zeros.
fn spelled(digits: Int, places: Int) -> Text {
  unit = Int(10).pow(places)
  "{digits / unit}.{(digits % unit).zero_pad(places)}".without_trailing_zeros()
}

type Thousandths = Int where 200 <= it <= 99_999
type Move = swap | forward | back

// Moves the values of three trees about, and then undoes the slip for all of them.
fn undone(take plot: Plot, moves: [Move], slip: Slip) -> Plot {
  changes = moves.map(move => match move {
    :swap => Change.swap(0, 1)
    :forward => :shift(0, 2, :forward)
    :back => :shift(0, 2, :back)
  })

  for change in changes { Repair.at(0, change).apply(edit plot) }
  Repair.at(0, :undo(0, 2, slip)).preview(plot)
}

// The visit's diameters, wherever they've gone.
fn diameters(plot: Plot) -> List<F64> {
  plot.all_trees().filter_map(tree => plot.cm(tree, 0)).sorted_by(cm => cm)
}

test "undoing a slip of the pen gives what pasting the right number would have" (
  right: Thousandths,
  moves: List<Move>,
  is_girth: Bool,
  has_comma: Bool,
) {
  sheet = "tree;{if is_girth { "CAP" } else { "DAP" }} 2024\n1;?\n2;dead\n3;dead"
  (tens, units) = (right / 10_000, right / 1000 % 10)
  var slips: List<(Slip, Text)> = [
    (:ten_times, spelled(right, 2)),
    (:hundred_times, spelled(right, 1)),
    (:one_tenth, spelled(right, 4)),
  ]
  if units != 0 {
    slips.push((:digits_reversed, spelled(10_000 * units + 1000 * tens + right % 1000, 3)))
  }

  for (slip, wrong) in slips {
    written = pasted(sheet.replace("?", wrong).replace(".", if has_comma { "," } else { "." }))
    expect diameters(undone(written, moves, slip))
      == diameters(pasted(sheet.replace("?", spelled(right, 3))))
  }
}

test "nothing is divided by π twice, however a row mixes girths and diameters" (
  are_girths: (Bool, Bool, Bool),
  moves: List<Move>,
) {
  var sheet = "tree,year,cap,dap"
  for tree, is_girth in [are_girths.0, are_girths.1, are_girths.2] {
    girth = ["31.42", "47.12", "62.83"][tree]
    sheet.add(if is_girth { "\n{tree},2024,{girth}," } else { "\n{tree},2024,,{girth}" })
  }

  expect diameters(undone(pasted(sheet), moves, :girth_as_diameter)) == [10.0, 15.0, 20.0]
}
