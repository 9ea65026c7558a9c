import random
import ./candidates { candidates }
import ./explain { explain }
import ./exports { growth_csv }
import ./formats
import ./helpers { pasted, plot_of, values }
import ./repair { Repair }
import ./review { Decision, can_withdraw, order_in }
import ./wording

test "verdicts outlast a new visit or a new tree, but not a change to what they were about" {
  plot = plot_of(["10 10", "8 12"])
  verdicts = [Verdict { plot: "A", oddity: Review(plot, []).queue()[0], decision: :keep }]
  expect carried_over(verdicts, [plot], [plot_of(["10 10", "8 12", "9 13"])]) == verdicts
  expect carried_over(verdicts, [plot], [plot_of(["10 10 10", "8 12 12"])]) == verdicts

  changed = each(
    plot_of(["10 10", "8 13"]),
    plot_of(["10 10"]),
    plot_of(["10", "8"]),
    plot_of(["10 10 10", "8 13 12"]),
    Plot { ..plot, name: "B" },
  )
  expect carried_over(verdicts, [plot], [changed]) == []
}

test "when girths are pasted again as diameters, a repair can't come to mean another number" {
  (girths, diameters) =
    (pasted("tree,CAP 2024,CAP 2025\n1,30,64"), pasted("tree,2024,2025\n1,9.55,20.37"))
  order = Verdict { plot: "1", oddity: Review(girths, []).queue()[0], decision: :order(1) }
  reversal = Verdict { ..order, decision: :repair(Repair.at(1, :undo(0, 0, :digits_reversed))) }
  expect carried_over([order], [girths], [diameters]) == [order]
  expect carried_over([reversal], [girths], [girths]) == [reversal]
  expect carried_over([reversal], [girths], [diameters]) == []
}

test "each plot keeps or loses its own verdicts, wherever it comes in the new paste" {
  (a, b) = (plot_of(["10 10", "8 12"]), Plot { ..plot_of(["10 10", "8 12"]), name: "B" })
  order = Verdict { plot: "A", oddity: Review(a, []).queue()[0], decision: :order(1) }
  verdicts = [order, Verdict { ..order, plot: "B" }]
  changed = plot_of(["10 10", "9 12"])
  expect carried_over(verdicts, [a, b], [b, a]) == verdicts
  expect carried_over(verdicts, [a, b], [b, changed]) == verdicts[1..]
}

test "a verdict that did nothing before doesn't come to life, or cost the plot its others" {
  plot = plot_of(["10 10", "8 12"])
  order = Verdict { plot: "A", oddity: Review(plot, []).queue()[0], decision: :order(1) }
  swap = Repair { change: :swap(0, 1), first_visit: 1, last_visit: 2 }
  stale = Verdict { ..order, decision: each(:repair(swap), :report(2, :dead)) }
  expect carried_over([order, stale], [plot], [plot_of(["10 10", "8 12", "9 13"])]) == [order]
}

// The plot of the second text, once it has the verdict on the first one's first oddity.
fn after_paste(first: Str, decision: Decision, second: Str) -> Review {
  (earlier, later) = (pasted(first), pasted(second))
  verdict = Verdict { plot: "1", oddity: Review(earlier, []).queue()[0], decision }
  kept = carried_over([verdict], [earlier], [later])
  expect kept.size == 1
  Review(later, kept)
}

test "a slipped row is put right around a tree that was left out of it" {
  text = "tree,2024,2025\n1,10,22\n3,15,12\n4,20,17"
  review = after_paste(text, :repair(Repair.at(1, :shift(0, 2, :back))), "{text}\n2,7,9\n0,6,8")
  expect values(review.cleaned) == ["6 10 7 15 20", "8 12 9 17 22"]
}

test "a new tree's girth isn't converted with its row's, and comes to the queue" {
  text = "tree,2024,2025\n1,8,31.4\n3,13,47.1"
  undo = Repair.at(1, :undo(0, 1, :girth_as_diameter))
  review = after_paste(text, :repair(undo), "{text}\n2,10,37.7")
  expect values(review.cleaned)[1] == "10 37.7 15" and review.queue().map(it => it.tree) == [1]
}

test "a value that was kept isn't asked about again, and a new tree with the same values is" {
  text = "tree,2024,2025\n2,9,5"
  expect after_paste(text, :keep, "{text}\n1,9,5").queue().map(it => it.tree) == [0]
}

test "a tree that was written twice stays settled beside a new tree that's written twice" {
  settled = Repair.at(0, :duplicate(0, 1, true, none))
  review = after_paste("tree,2024\n2,9\n2,8", :repair(settled), "tree,2024\n1,7\n1,6\n2,9\n2,8")
  expect values(review.cleaned) == ["7 8"] and review.queue().map(it => it.tree) == [0]
}

test "an order is for the same visit when a new tree brings an earlier one" {
  review = after_paste("tree,2024,2025\n2,9,5", :order(1), "tree,2023,2024,2025\n1,4,,\n2,,9,5")
  expect review.orders.map((tree, order) => (tree, order.visit)) == [(Size(1), Size(2))]
}

test "a line that gives an old tree another value, or moves a visit's date, costs the verdicts" {
  text = "tree,date,dbh\n1,10/03/2024,9\n1,10/03/2025,5\n2,10/03/2025,12"
  plot = pasted(text)
  verdicts = [Verdict { plot: "1", oddity: Review(plot, []).queue()[0], decision: :order(1) }]
  (line, is_kept) = each(
    ("2,10/03/2025,12", false),
    ("2,10/03/2024,10", false),
    ("3,09/03/2025,12", false),
    ("3,11/03/2025,12", true),
  )
  expect carried_over(verdicts, [plot], [pasted("{text}\n{line}")]).size == Int(is_kept)
}

type Height = Int where 0 <= it <= 80
type Choices = List<(u8, u8)> where it.size <= 4

test "heights and areas change no queue, ranking or growth, and cost no verdict" (
  heights: List<Height>,
  choices: Choices,
) {
  lines = ["1,9,16", "2,14,11", "3,11,130", "4,dead,12", "5,12,", "6,11,13", "6,,15"]
  var text = "tree,2024,2025,Ht 2024,Ht 2025,plot area"
  for index, line in lines {
    added = List.filled_by(3, cell => heights.get(3 * index + cell).map(it => "{it}") else "")
    text.add("\n{line},{added.join(",")}")
  }

  (bare, full) = (pasted("tree,2024,2025\n{lines.join("\n")}"), pasted(text))
  var verdicts = List<Verdict>()
  for (which, how) in choices {
    (review, other) = (Review(bare, verdicts), Review(full, verdicts))
    queue = review.queue()
    expect other.queue() == queue and growth_csv([other]) == growth_csv([review])
    if queue.is_empty() { break }
    oddity = queue[which % queue.size]
    explanations = explain(review, oddity)
    expect explain(other, oddity) == explanations
    decision = explanations.get(how % 4).map(it => Decision.repair(it.trial.repair)) else :order(1)
    verdicts.push(Verdict { plot: "1", oddity, decision })
  }

  expect carried_over(verdicts, [bare], [full]) == verdicts
  expect carried_over(verdicts, [full], [bare]) == verdicts
}

// Each tree and each year first comes in one of three pastes, and a few values are written twice.
// Trees get new positions as others come between them, and the lines of each paste are in a new
// order but for the two values of one tree.
fn three_pastes(edit rng: random.Rng) -> List<Plot> {
  years = [rng.below(3), 0, rng.below(3), 0, rng.below(2)]
  var lines = List<(Int, Text)>()
  for tree in 0..12 {
    round = if tree % 5 == 1 { 0 } else { rng.below(3) }
    for year, first_round in years {
      if tree != 1 and rng.below(6) == 0 { continue }
      values = List.filled_by(1 + Int(rng.below(8) == 0), _ => rng.below(40))
      written = values.map(cm => "{tree / 6},{tree % 6},{2020 + year},{cm}\n")
      lines.push((max(round, first_round), written.join("")))
    }
  }

  List.filled_by(3, round => {
    rng.shuffle(edit lines)
    pasted("row,tree,year,dbh\n" + lines.filter(it => it.0 <= round).map(it => it.1).join(""))
  })
}

// Any verdict that the page could offer, however badly it fits.
fn some_verdict(review: Review, edit rng: random.Rng) -> Verdict? {
  if review.orders.keys().first() is some(tree) and rng.below(3) == 0 {
    return review.report_on(tree, :alive(100 + rng.below(3000)))
  }

  queue = review.queue()
  if queue.is_empty() { return none }
  oddity = queue[rng.below(queue.size)]
  decisions = candidates(review.cleaned, oddity).map(repair => Decision.repair(repair))
  decision: Decision = match rng.below(6) {
    0 => :keep
    1 => order_in(review.written)
    _ if decisions.is_empty() => :keep
    else => decisions[rng.below(decisions.size)]
  }

  Verdict { plot: "1", oddity, decision }
}

// What the verdicts have done, told without any index.
fn effects(review: Review) -> List<Text> {
  plot = review.cleaned
  names = plot.trees.map(tree => "{tree.row}-{tree.number}")
  var found = review.orders.map((tree, order) => {
    "{names[tree]} waits for {plot.visits[order.visit].date}, as {wording.evidence(plot, order.oddity)}"
  })

  for index, visit in plot.visits {
    for slot, entry in visit.sheet.entries {
      if entry == review.written.entry(slot, index) { continue }
      source = entry.original.map(it => "{it.text} of {names[it.tree]}") else "a blank"
      place = names.get(slot) else "a spare slot"
      found.push("{visit.date}: {place} has {source}, as {formats.with_unit(entry.reading())}")
    }
  }

  found.sorted()
}

test "added trees and visits change nothing that a verdict does, however many are then undone" (
  seed: u32,
) {
  var rng = random.new(seed), verdicts = List<Verdict>()
  plots = three_pastes(edit rng)
  for round in 1..3 {
    (earlier, later) = (plots[round - 1], plots[round])
    for _ in 0..4 {
      verdicts.push(some_verdict(Review(earlier, verdicts), edit rng) else break)
    }

    kept = carried_over(verdicts, [earlier], [later])
    expect kept.size == verdicts.size
    for last in 0..kept.size {
      expect effects(Review(later, kept[..last + 1]))
        == effects(Review(earlier, verdicts[..last + 1]))
      expect can_withdraw(kept, last) == can_withdraw(verdicts, last)
    }

    verdicts = kept
  }
}

test "a verdict on a new tree doesn't stop her taking back the shift around it" {
  text = "tree,2024,2025\n1,10,22\n3,15,12\n4,20,17"
  (earlier, later) = (pasted(text), pasted("{text}\n2,9,5"))
  oddity = Review(earlier, []).queue()[0]
  shift = Verdict { plot: "1", oddity, decision: :repair(Repair.at(1, :shift(0, 2, :back))) }
  kept = carried_over([shift], [earlier], [later])
  order = Verdict { plot: "1", oddity: Review(later, kept).queue()[0], decision: :order(1) }
  expect order.oddity.tree == 1 and can_withdraw(kept + [order], 0)
}

test "if old trees change places in their row, a swap is kept, but not a shift that would differ" {
  text = "position,tree,2024,2025\n1,1,10,22\n2,2,15,12\n3,3,20,17"
  earlier = pasted(text)
  later = pasted(text.replace("1,1,", "2,1,").replace("2,2,", "1,2,") + "\n4,4,9,11")
  swap = Verdict {
    plot: "1",
    oddity: Review(earlier, []).queue()[0],
    decision: :repair(Repair.at(1, :swap(0, 2))),
  }

  shift = Verdict { ..swap, decision: :repair(Repair.at(1, :shift(0, 2, :back))) }
  expect values(Review(later, carried_over([swap], [earlier], [later])).cleaned)[1] == "12 17 22 11"
  expect carried_over([shift], [earlier], [later]) == []
}
