import ./helpers { plot_of }
import ./review { Review }

test "verdicts outlast a new visit, but not a change to what they were about" {
  plot = plot_of(["10 10", "8 12"])
  verdicts = [Verdict { plot: "A", oddity: Review(plot, []).queue()[0], decision: :keep }]
  expect carried_over(verdicts, [plot], [plot_of(["10 10", "8 12", "9 13"])]) == verdicts

  changed = each(
    plot_of(["10 10", "8 13"]),
    plot_of(["10 10"]),
    plot_of(["10 10 10", "8 12 12"]),
    Plot { ..plot, name: "B" },
  )
  expect carried_over(verdicts, [plot], [changed]) == []
}
