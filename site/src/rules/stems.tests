import ./helpers { decided, pasted }
import ./repair { Repair }
import ./review { Decision }

// Each tree's height at the only visit, with a ~ before an estimate.
fn heights(lines: Str, decisions: [(Size, Decision)] = []) -> Text {
  review = decided(pasted("tree,DBH 2024,Ht 2024 / {lines}"), decisions)
  labels = stems_of(counted_at(review.cleaned, review, 0)).map(stem => {
    height = stem?.height else return "_"
    "{if stem?.is_estimated == true { "~" } else { "" }}{height.to_fixed(2)}"
  })

  labels.join(" ")
}

const three = "1,10,15 / 2,16,21 / 3,12,17"

test "an estimate follows the curve, up to the tallest measured height" {
  expect heights("{three} / 4,14,{each("", "0", "190", "torta")} / 5,20,")
    == "15.00 21.00 17.00 ~19.24 ~21.00"
}

test "a curve that falls is capped too, however thin the tree" {
  expect heights("1,10,70 / 2,10.01,9 / 3,10.02,1.3 / 4,0.01,") == "70.00 9.00 1.30 ~70.00"
}

test "an estimate needs three different diameters, of living trees" {
  expect heights("1,10,15 / 2,16,21 / 3,{each("16", "dead")},20 / 4,14,").ends_with(" _")
}

test "a height that's set aside, remeasured or waiting is in no estimate" {
  (decision, own) = each(
    (Decision.repair(Repair.at(0, :set_aside(4))), "_"),
    (Decision.order(0), "_"),
    (Decision.report(0, :dead), "_"),
    (Decision.report(0, :alive(3000)), "~21.00"),
  )
  expect heights("{three} / 4,14, / 5,30,60", decisions: [(4, decision)])
    == "15.00 21.00 17.00 ~19.24 {own}"
}

test "a height follows its diameter, and the fit takes the corrected number" {
  decisions: List<(Size, Decision)> = [
    (0, :repair(Repair.at(0, :shift(0, 3, :forward)))),
    (2, :repair(Repair.at(0, :undo(2, 2, :ten_times)))),
  ]
  expect heights("1,10,15 / 2,160,21 / 3,12,17 / 4,14,", decisions: decisions)
    == "~19.24 15.00 21.00 17.00"
}

test "a second value's height counts only once that value is kept" {
  text = "{three} / 4,14, / 3,12,40"
  expect heights(text) == "15.00 21.00 17.00 ~19.24"
  keep_second = Decision.repair(Repair.at(0, :duplicate(2, 4, true, none)))
  expect heights(text, decisions: [(2, keep_second)]).starts_with("15.00 21.00 40.00 ")
}

expect Stem { diameter: 1000, height: 15.0 }.volume(0.45)?.to_fixed(6) == "0.053014"
