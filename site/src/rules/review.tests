import ./helpers { pasted, plot_of, values }

fn swapped() -> Plot { plot_of(["8 17 12", "19 10 14"]) }

fn on_tree(tree: Size, decision: Decision) -> Verdict {
  Verdict { plot: "A", oddity: Review(swapped(), []).queue()[tree], decision }
}

fn queued(review: Review) -> List<Size> { review.queue().map(oddity => oddity.tree) }

test "one repair can clear two trees" {
  review = Review(swapped(), [on_tree(0, :repair(Repair.at(1, :swap(0, 1))))])
  expect queued(review) == []
  expect values(review.cleaned) == ["8 17 12", "10 19 14"]
}

test "a value that was kept is asked about again only if it changes" {
  keep = on_tree(1, :keep)
  expect queued(Review(swapped(), [keep])) == [0]
  expect queued(Review(swapped(), [keep, on_tree(1, :report(1, :alive(900)))])) == [0, 1]
}

test "an ordered tree leaves the queue, and waits for the crew's report" {
  order = on_tree(0, :order(1))
  waiting = Review(swapped(), [order])
  expect waiting.is_awaiting(0) and queued(waiting) == [1]
  done = Review(swapped(), [order, on_tree(0, :report(1, :alive(1050)))])
  expect not done.is_awaiting(0) and queued(done) == [1]
  expect values(done.cleaned)[1] == "10.5 10 14"
}

test "a tree that's ordered again after a report waits again, whatever is decided in between" {
  (order, report) = (on_tree(0, :order(1)), on_tree(0, :report(1, :alive(1900))))
  between = each(on_tree(1, :repair(Repair.at(1, :swap(0, 1)))), on_tree(1, :report(1, :dead)))
  review = Review(swapped(), [order, report, order, between])
  expect review.is_awaiting(0) and not review.is_awaiting(1)
}

test "a verdict about another plot, or one that doesn't fit, does nothing" {
  verdict = each(
    Verdict { ..on_tree(0, :order(1)), plot: "B" },
    on_tree(0, :report(2, :dead)),
    on_tree(0, :order(2)),
    on_tree(0, :undated_order),
  )
  expect Review(swapped(), [verdict]) == Review(swapped(), [])
}

test "a verdict can be withdrawn unless a later one is about its trees" {
  swap = on_tree(0, :repair(Repair.at(1, :swap(0, 1))))
  expect not can_withdraw([swap, on_tree(1, :keep)], 0)
  expect can_withdraw([swap, on_tree(1, :keep)], 1)
  expect can_withdraw([swap, Verdict { ..on_tree(1, :keep), plot: "B" }], 0)
  expect can_withdraw([on_tree(0, :keep), on_tree(1, :keep)], 0)
  expect not can_withdraw([], 0)
}

test "each tree that was written twice is in the queue, and stays until all its values are settled" {
  plot = pasted("tree,2024\n1,9\n2,9\n1,8\n2,7\n2,6")
  expect queued(Review(plot, [])) == [0, 1]
  oddity = Review(plot, []).queue()[1]
  settle = [3, 4].map(spare => {
    Verdict {
      plot: "1",
      oddity,
      decision: :repair(Repair.at(0, :duplicate(1, spare, false, none))),
    }
  })

  expect queued(Review(plot, settle[..1])) == [0, 1] and queued(Review(plot, settle)) == [0]
}
