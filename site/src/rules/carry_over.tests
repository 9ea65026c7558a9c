import ./explain { explain }
import ./exports { growth_csv }
import ./helpers { pasted, plot_of, values }
import ./repair { Repair }
import ./review { Decision }

test "verdicts outlast a new visit or a new tree, but not a change to what they were about" {
  plot = plot_of(["10 10", "8 12"])
  verdicts = [Verdict { plot: "A", oddity: Review(plot, []).queue()[0], decision: :keep }]
  expect carried_over(verdicts, [plot], [plot_of(["10 10", "8 12", "9 13"])]) == verdicts
  expect carried_over(verdicts, [plot], [plot_of(["10 10 10", "8 12 12"])]) == verdicts

  changed = each(
    plot_of(["10 10", "8 13"]),
    plot_of(["10 10"]),
    plot_of(["10", "8"]),
    plot_of(["10 10 10", "8 13 12"]),
    Plot { ..plot, name: "B" },
  )
  expect carried_over(verdicts, [plot], [changed]) == []
}

test "when girths are pasted again as diameters, a repair can't come to mean another number" {
  (girths, diameters) =
    (pasted("tree,CAP 2024,CAP 2025\n1,30,64"), pasted("tree,2024,2025\n1,9.55,20.37"))
  order = Verdict { plot: "1", oddity: Review(girths, []).queue()[0], decision: :order(1) }
  reversal = Verdict { ..order, decision: :repair(Repair.at(1, :undo(0, 0, :digits_reversed))) }
  expect carried_over([order], [girths], [diameters]) == [order]
  expect carried_over([reversal], [girths], [girths]) == [reversal]
  expect carried_over([reversal], [girths], [diameters]) == []
}

test "each plot keeps or loses its own verdicts, wherever it comes in the new paste" {
  (a, b) = (plot_of(["10 10", "8 12"]), Plot { ..plot_of(["10 10", "8 12"]), name: "B" })
  order = Verdict { plot: "A", oddity: Review(a, []).queue()[0], decision: :order(1) }
  verdicts = [order, Verdict { ..order, plot: "B" }]
  changed = plot_of(["10 10", "9 12"])
  expect carried_over(verdicts, [a, b], [b, a]) == verdicts
  expect carried_over(verdicts, [a, b], [b, changed]) == verdicts[1..]
}

test "a verdict that did nothing before doesn't come to life, or cost the plot its others" {
  plot = plot_of(["10 10", "8 12"])
  order = Verdict { plot: "A", oddity: Review(plot, []).queue()[0], decision: :order(1) }
  swap = Repair { change: :swap(0, 1), first_visit: 1, last_visit: 2 }
  stale = Verdict { ..order, decision: each(:repair(swap), :report(2, :dead)) }
  expect carried_over([order, stale], [plot], [plot_of(["10 10", "8 12", "9 13"])]) == [order]
}

// The plot of the second text, once it has the verdict on the first one's first oddity.
fn after_paste(first: Str, decision: Decision, second: Str) -> Review {
  (earlier, later) = (pasted(first), pasted(second))
  verdict = Verdict { plot: "1", oddity: Review(earlier, []).queue()[0], decision }
  kept = carried_over([verdict], [earlier], [later])
  expect kept.size == 1
  Review(later, kept)
}

test "a slipped row is put right around a tree that was left out of it" {
  text = "tree,2024,2025\n1,10,22\n3,15,12\n4,20,17"
  review = after_paste(text, :repair(Repair.at(1, :shift(0, 2, :back))), "{text}\n2,7,9\n0,6,8")
  expect values(review.cleaned) == ["6 10 7 15 20", "8 12 9 17 22"]
}

test "a new tree's girth isn't converted with its row's, and comes to the queue" {
  text = "tree,2024,2025\n1,8,31.4\n3,13,47.1"
  undo = Repair.at(1, :undo(0, 1, :girth_as_diameter))
  review = after_paste(text, :repair(undo), "{text}\n2,10,37.7")
  expect values(review.cleaned)[1] == "10 37.7 15" and review.queue().map(it => it.tree) == [1]
}

test "a value that was kept isn't asked about again, and a new tree with the same values is" {
  text = "tree,2024,2025\n2,9,5"
  expect after_paste(text, :keep, "{text}\n1,9,5").queue().map(it => it.tree) == [0]
}

test "a tree that was written twice stays settled beside a new tree that's written twice" {
  settled = Repair.at(0, :duplicate(0, 1, true, none))
  review = after_paste("tree,2024\n2,9\n2,8", :repair(settled), "tree,2024\n1,7\n1,6\n2,9\n2,8")
  expect values(review.cleaned) == ["7 8"] and review.queue().map(it => it.tree) == [0]
}

test "an order is for the same visit when a new tree brings an earlier one" {
  review = after_paste("tree,2024,2025\n2,9,5", :order(1), "tree,2023,2024,2025\n1,4,,\n2,,9,5")
  expect review.orders.map((tree, order) => (tree, order.visit)) == [(Size(1), Size(2))]
}

test "a line that gives an old tree another value, or moves a visit's date, costs the verdicts" {
  text = "tree,date,dbh\n1,10/03/2024,9\n1,10/03/2025,5\n2,10/03/2025,12"
  plot = pasted(text)
  verdicts = [Verdict { plot: "1", oddity: Review(plot, []).queue()[0], decision: :order(1) }]
  (line, is_kept) = each(
    ("2,10/03/2025,12", false),
    ("2,10/03/2024,10", false),
    ("3,09/03/2025,12", false),
    ("3,11/03/2025,12", true),
  )
  expect carried_over(verdicts, [plot], [pasted("{text}\n{line}")]).size == Int(is_kept)
}

type Height = Int where 0 <= it <= 80
type Choices = List<(u8, u8)> where it.size <= 4

test "heights and areas change no queue, ranking or growth, and cost no verdict" (
  heights: List<Height>,
  choices: Choices,
) {
  lines = ["1,9,16", "2,14,11", "3,11,130", "4,dead,12", "5,12,", "6,11,13", "6,,15"]
  var text = "tree,2024,2025,Ht 2024,Ht 2025,plot area"
  for index, line in lines {
    added = List.filled_by(3, cell => heights.get(3 * index + cell).map(it => "{it}") else "")
    text.add("\n{line},{added.join(",")}")
  }

  (bare, full) = (pasted("tree,2024,2025\n{lines.join("\n")}"), pasted(text))
  var verdicts = List<Verdict>()
  for (which, how) in choices {
    (review, other) = (Review(bare, verdicts), Review(full, verdicts))
    queue = review.queue()
    expect other.queue() == queue and growth_csv([other]) == growth_csv([review])
    if queue.is_empty() { break }
    oddity = queue[which % queue.size]
    explanations = explain(review, oddity)
    expect explain(other, oddity) == explanations
    decision = explanations.get(how % 4).map(it => Decision.repair(it.repair)) else :order(1)
    verdicts.push(Verdict { plot: "1", oddity, decision })
  }

  expect carried_over(verdicts, [bare], [full]) == verdicts
  expect carried_over(verdicts, [full], [bare]) == verdicts
}
