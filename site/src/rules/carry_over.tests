import ./explain { explain }
import ./exports { growth_csv }
import ./helpers { pasted, plot_of }
import ./repair { Repair }
import ./review { Decision }

test "verdicts outlast a new visit, but not a change to what they were about" {
  plot = plot_of(["10 10", "8 12"])
  verdicts = [Verdict { plot: "A", oddity: Review(plot, []).queue()[0], decision: :keep }]
  expect carried_over(verdicts, [plot], [plot_of(["10 10", "8 12", "9 13"])]) == verdicts

  changed = each(
    plot_of(["10 10", "8 13"]),
    plot_of(["10 10"]),
    plot_of(["10 10 10", "8 12 12"]),
    Plot { ..plot, name: "B" },
  )
  expect carried_over(verdicts, [plot], [changed]) == []
}

test "when girths are pasted again as diameters, a repair can't come to mean another number" {
  (girths, diameters) =
    (pasted("tree,CAP 2024,CAP 2025\n1,30,64"), pasted("tree,2024,2025\n1,9.55,20.37"))
  order = Verdict { plot: "1", oddity: Review(girths, []).queue()[0], decision: :order(1) }
  reversal = Verdict { ..order, decision: :repair(Repair.at(1, :undo(0, 0, :digits_reversed))) }
  expect carried_over([order], [girths], [diameters]) == [order]
  expect carried_over([reversal], [girths], [girths]) == [reversal]
  expect carried_over([reversal], [girths], [diameters]) == []
}

test "each plot keeps or loses its own verdicts, wherever it comes in the new paste" {
  (a, b) = (plot_of(["10 10", "8 12"]), Plot { ..plot_of(["10 10", "8 12"]), name: "B" })
  order = Verdict { plot: "A", oddity: Review(a, []).queue()[0], decision: :order(1) }
  verdicts = [order, Verdict { ..order, plot: "B" }]
  changed = plot_of(["10 10", "9 12"])
  expect carried_over(verdicts, [a, b], [b, a]) == verdicts
  expect carried_over(verdicts, [a, b], [b, changed]) == verdicts[1..]
}

test "a verdict that did nothing before doesn't come to life, or cost the plot its others" {
  plot = plot_of(["10 10", "8 12"])
  order = Verdict { plot: "A", oddity: Review(plot, []).queue()[0], decision: :order(1) }
  swap = Repair { change: :swap(0, 1), first_visit: 1, last_visit: 2 }
  stale = Verdict { ..order, decision: each(:repair(swap), :report(2, :dead)) }
  expect carried_over([order, stale], [plot], [plot_of(["10 10", "8 12", "9 13"])]) == [order]
}

type Height = Int where 0 <= it <= 80
type Choices = List<(u8, u8)> where it.size <= 4

test "heights and areas change no queue, ranking or growth, and cost no verdict" (
  heights: List<Height>,
  choices: Choices,
) {
  lines = ["1,9,16", "2,14,11", "3,11,130", "4,dead,12", "5,12,", "6,11,13", "6,,15"]
  var text = "tree,2024,2025,Ht 2024,Ht 2025,plot area"
  for index, line in lines {
    added = List.filled_by(3, cell => heights.get(3 * index + cell).map(it => "{it}") else "")
    text.add("\n{line},{added.join(",")}")
  }

  (bare, full) = (pasted("tree,2024,2025\n{lines.join("\n")}"), pasted(text))
  var verdicts = List<Verdict>()
  for (which, how) in choices {
    (review, other) = (Review(bare, verdicts), Review(full, verdicts))
    queue = review.queue()
    expect other.queue() == queue and growth_csv([other]) == growth_csv([review])
    if queue.is_empty() { break }
    oddity = queue[which % queue.size]
    explanations = explain(review, oddity)
    expect explain(other, oddity) == explanations
    decision = explanations.get(how % 4).map(it => Decision.repair(it.repair)) else :order(1)
    verdicts.push(Verdict { plot: "1", oddity, decision })
  }

  expect carried_over(verdicts, [bare], [full]) == verdicts
  expect carried_over(verdicts, [full], [bare]) == verdicts
}
