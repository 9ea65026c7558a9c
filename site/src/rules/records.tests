import ./candidates { candidates }
import ./helpers { measured, pasted, plot_of }
import ./repair { Change, Repair }
import ./review { Decision, Verdict }

fn messy_plot() -> Plot {
  var plot =
    plot_of(["9 14 11 7 _ 10", "16 11.1 130 x 15 _", "13 18 15.1 11.2 8 14.1"], row_size: 3)
  plot.visits[1].sheet.write(measured(4, "12"))
  plot
}

test "after any verdicts, each tree has at most one record a visit, with its originals" (
  choices: List<(u8, u8)>,
) {
  written = messy_plot()
  var verdicts = List<Verdict>()
  for (which, how) in choices {
    review = Review(written, verdicts)
    open = review.queue() + review.orders.values().map(order => order.oddity)
    if open.is_empty() { break }
    oddity = open[which % open.size]
    var decisions: List<Decision> = [:keep, :order(2), :report(2, :alive(1700))]
    decisions += candidates(review.cleaned, oddity).map(repair => Decision.repair(repair))
    verdicts.push(Verdict { plot: "A", oddity, decision: decisions[how % decisions.size] })
  }

  records = clean_records(Review(written, verdicts), 0.45)
  expect Set.of(records.map(record => (record.tree, record.visit))).size == records.size
  expect records.map(record => record.original).filter(text => text != "").join(" ")
    == "9 16 13 14 11.1 18 11 130 15.1 7 x 11.2 15 and 12 8 10 14.1"
  for record in records.filter(record => not record.is_changed) {
    expect record.diameter.replace(".0", "").replace("dead", "x") == record.original
  }
}

test "a record says what became of its values" {
  plot = pasted("tree,2024,2025\n1,9,11\n2,9,\n1,,12")
  (change, first, second) = each(
    (Change.set_aside(0), ": Line 2 is used. Set aside", ""),
    (Change.duplicate(0, 2, false, none), "11.0: Line 2 is used", ""),
    (Change.duplicate(0, 2, true, none), "12.0: Line 4 is used", ""),
    (Change.duplicate(0, 2, true, 1), "12.0: Line 4 is used", "11.0: Moved from tree 1"),
    (Change.swap(0, 1), ": Moved to another tree", "11.0: Moved from tree 1"),
  )
  oddity = Review(plot, []).queue()[0]
  review = Review(plot, [Verdict { plot: "1", oddity, decision: :repair(Repair.at(1, change)) }])
  latest = clean_records(review, 0.45).filter(record => record.visit == "2025")
  expect latest.map(record => "{record.diameter}: {record.change}").join(" | ")
    == [first, second].filter(it => it != "").join(" | ")
}

// Every number in the original of this tree and year.
fn numbers_in(records: [CleanRecord], tree: Int, year: Int) -> Set<Text> {
  found = records.first_where(it => it.tree == "{tree}" and it.date.year == year)
  words = (found?.original else "").replace("(", "").replace(")", "")
  Set.of(words.words().list().filter(word => word[0].is_digit()).map(word => Text(word)))
}

data SizeColumn { is_girth: Bool, is_later: Bool, first_has: Bool, second_has: Bool }

test "every size under a visit's heading is in its own tree's original for that visit" (
  columns: List<SizeColumn>,
) {
  var rows: List<Text> = ["tree;2020", "1;9", "2;9"], pasted_sizes = List<(Int, Int, Text)>()
  for index, column in columns {
    year = 2024 + Int(column.is_later)
    rows[0].add(";{if column.is_girth { "CAP" } else { "DAP" }} {year}")
    for (tree, has_size) in [(1, column.first_has), (2, column.second_has)] {
      size: Text = "{index + 10},{tree}0"
      rows[tree].add(";{if has_size { size[..] } else { "-" }}")
      if has_size { pasted_sizes.push((tree, year, size)) }
    }
  }

  records = clean_records(Review(pasted(rows.join("\n")), []), 0.45)
  for (tree, year) in [(1, 2024), (1, 2025), (2, 2024), (2, 2025)] {
    expect numbers_in(records, tree, year)
      == Set.of(pasted_sizes.filter(it => (it.0, it.1) == (tree, year)).map(it => it.2))
  }
}

test "every size on a line is in its original, whatever the line's status" {
  (cap, dap) = (each("", "-", "0", "47,0"), each("", "NA", "x", "14,960"))
  text = "tree;year;cap;dap;status\n1;2024;41;13;\n1;2025;{cap};{dap};{each("", "ok", "morta")}"
  expect numbers_in(clean_records(Review(pasted(text), []), 0.45), 1, 2025)
    == Set.of([cap, dap].filter(it => it is "0" | "47,0" | "14,960").map(it => Text(it)))
}

test "a repair works on the diameter, and the girth beside it stays in the original" {
  plot = pasted("tree;year;cap;dap\n1;2024;41;13,05\n1;2025;47;149,6")
  repair = Repair.at(1, :undo(0, 0, :ten_times))
  verdict = Verdict { plot: "1", oddity: Review(plot, []).queue()[0], decision: :repair(repair) }
  record = clean_records(Review(plot, [verdict]), 0.45)[1]
  expect record.original == "149,6 (CAP 47)" and record.diameter == "14.96"
}
