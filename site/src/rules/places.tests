import ./helpers { pasted }

test "a tree is found by its row and number, though its tag and position have changed" {
  earlier = pasted("row,tree,2024\n1,2,9\n2,3,9")
  later = pasted("row,tree,2024\n1,2,9\n2,3,9\n2,2,9\n1,1,9")
  expect places_in(later, earlier) == Places { trees: [1, 3], visits: [0], slots: [[1, 3]] }
}

test "a visit is found by its date, and a second value by its tree and its turn" {
  earlier = pasted("tree,2024\n2,9\n2,8\n2,7\n3,9\n3,6")
  later = pasted("tree,2023,2024\n1,5,9\n1,,5\n3,,9\n3,,6\n2,,9\n2,,8\n2,,7")
  expect places_in(later, earlier)
    == Places { trees: [1, 2], visits: [1], slots: [[1, 2, 5, 6, 4]] }
}

test "there are no places in a plot that lacks a tree, a date or a second value" {
  text = "row,tree,2024\n1,1,9\n1,1,8\n1,2,7"
  later = each(("1,2,7", "2,2,7"), ("2024", "2025"), ("1,1,8", "1,2,8"))
  expect places_in(pasted(text.replace(later.0, later.1)), pasted(text)) is none
}

fn spread_out() -> Places {
  Places { trees: [1, 3, 4, 6], visits: [1, 3], slots: [[1, 3, 4, 6], [1, 3, 4, 6, 9]] }
}

test "a restated repair passes over what's new, and over what it passed before" {
  shift = Repair { change: :shift(0, 3, :back), first_visit: 0, last_visit: 1, passed_trees: [2] }
  expect spread_out().restate_repair(shift) == Repair {
    change: :shift(1, 6, :back),
    first_visit: 1,
    last_visit: 3,
    passed_trees: [4, 2, 5],
    passed_visits: [2],
  }

  expect spread_out().restate_repair(Repair.at(1, :duplicate(1, 4, true, 2)))
    == Repair.at(3, :duplicate(3, 9, true, 4))
}

test "a restated verdict is about the same oddity, and an order is for the same visit" {
  (sign, restated) = each(
    (Sign.shrank(0, :dead), Sign.shrank(1, :dead)),
    (:jumped(0, :dead), :jumped(1, :dead)),
    (:returned(0), :returned(1)),
    (:written_twice(4, :dead), :written_twice(9, :dead)),
  )
  oddity = Oddity { tree: 2, visit: 1, reading: :alive(900), sign }
  expect spread_out().restate(Verdict { plot: "A", oddity, decision: :order(0) }) == Verdict {
    plot: "A",
    oddity: Oddity { tree: 4, visit: 3, reading: :alive(900), sign: restated },
    decision: :order(1),
  }
}
