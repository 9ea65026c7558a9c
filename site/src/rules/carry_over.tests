import ./helpers { pasted, plot_of }
import ./repair { Repair }

test "verdicts outlast a new visit, but not a change to what they were about" {
  plot = plot_of(["10 10", "8 12"])
  verdicts = [Verdict { plot: "A", oddity: Review(plot, []).queue()[0], decision: :keep }]
  expect carried_over(verdicts, [plot], [plot_of(["10 10", "8 12", "9 13"])]) == verdicts

  changed = each(
    plot_of(["10 10", "8 13"]),
    plot_of(["10 10"]),
    plot_of(["10 10 10", "8 12 12"]),
    Plot { ..plot, name: "B" },
  )
  expect carried_over(verdicts, [plot], [changed]) == []
}

test "when girths are pasted again as diameters, a repair can't come to mean another number" {
  (girths, diameters) =
    (pasted("tree,CAP 2024,CAP 2025\n1,30,64"), pasted("tree,2024,2025\n1,9.55,20.37"))
  order = Verdict { plot: "1", oddity: Review(girths, []).queue()[0], decision: :remeasure }
  reversal = Verdict { ..order, decision: :repair(Repair.at(1, :undo(0, 0, :digits_reversed))) }
  expect carried_over([order], [girths], [diameters]) == [order]
  expect carried_over([reversal], [girths], [girths]) == [reversal]
  expect carried_over([reversal], [girths], [diameters]) == []
}
