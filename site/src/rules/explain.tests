import random { Rng }
import ./helpers { decided, measured, pasted, plot_of, values }
import ./reading { Slip }
import ./repair { Change }
import ./review { Decision }

fn ranked(plot: Plot) -> List<Explanation> {
  review = Review(plot, [])
  explain(review, review.queue().first() else return [])
}

// The true values at the second visit are 11 16 13 9 15 12 14 10 13 13 13 13.
fn with_second_visit(second: Str, third: Str = "13 18 15 11 17 14 16 12 15 15 15 15") -> Plot {
  plot_of(["9 14 11 7 13 10 12 8 11 11 11 11", second, third], row_size: 4)
}

test "each kind of mistake is ranked first when it's the one that was made" {
  (second, change, cleared) = each(
    ("16 11 13 9 15 12 14 10 13 13 13 13", Change.swap(0, 1), 2),
    ("15 16 13 9 11 12 14 10 13 13 13 13", Change.swap(0, 4), 2),
    ("16 13 9 _ 15 12 14 10 13 13 13 13", Change.shift(0, 3, :forward), 3),
    ("11 50.3 13 9 15 12 14 10 13 13 13 13", Change.undo(1, 1, :girth_as_diameter), 1),
    ("34.6 50.3 40.8 28.3 15 12 14 10 13 13 13 13", Change.undo(0, 3, :girth_as_diameter), 4),
    ("35 50 41 28 47 38 44 31 41 41 41 41", Change.undo(0, 11, :girth_as_diameter), 12),
    ("11 160 13 9 15 12 14 10 13 13 13 13", Change.undo(1, 1, :ten_times), 1),
    ("11 1.6 13 9 15 12 14 10 13 13 13 13", Change.undo(1, 1, :one_tenth), 1),
    ("11 16 31 9 15 12 14 10 13 13 13 13", Change.undo(2, 2, :digits_reversed), 1),
    ("11 x 13 9 15 12 14 10 13 13 13 13", Change.set_aside(1), 1),
    ("11 25 13 9 15 12 14 10 13 13 13 13", Change.set_aside(1), 1),
  )
  best = ranked(with_second_visit(second))[0]
  expect (best.trial.repair, best.trial.cleared, best.trial.left_odd)
    == (Repair.at(1, change), cleared, 0)
  expect 0.8 < best.fit <= 1.0
}

test "tags that stay swapped are repaired at every later visit" {
  plot = plot_of([
    "7 12 9 9 9 9 9",
    "9 14 11 11 11 11 11",
    "16 11 13 13 13 13 13",
    "18 13 15 15 15 15 15",
  ])
  expect ranked(plot)[0].trial.repair
    == Repair { change: :swap(0, 1), first_visit: 2, last_visit: 3 }
}

test "a swap at the first visit is one explanation, and not two" {
  plot = plot_of(["14 9 11 11 11 11 11", "11 16 13 13 13 13 13", "13 18 15 15 15 15 15"])
  best = ranked(plot)[0]
  expect best.trial.repair == Repair.at(0, :swap(0, 1)) and best.fit > 0.9
}

test "the kinds that fit badly are shown too, in order" {
  found = ranked(with_second_visit("16 11 13 9 15 12 14 10 13 13 13 13"))
  expect Set.of(found.map(it => kind_of(it.trial.repair))).size == 6
  expect found.map(it => it.fit) == found.map(it => it.fit).sorted_by(fit => -fit)
  expect found.last()?.trial.left_odd != 0
}

test "two partners that fit equally share the fit" {
  review = Review(plot_of(["14 9 14 11 11 11 11 11", "11 16 11 13 13 13 13 13"]), [])
  middle = explain(review, review.queue()[1])
  expect middle[..2].map(it => it.trial.repair.change) == [:swap(0, 1), :swap(1, 2)]
  expect middle[0].fit.is_near(middle[1].fit, 1e-9) and middle[0].fit <= 0.5
}

test "a second value goes to the tree that lacks one" {
  var plot = with_second_visit("11 _ 13 9 15 12 14 10 13 13 13 13")
  plot.visits[1].sheet.write(measured(0, "16"))
  expect ranked(plot)[0].trial.repair == Repair.at(1, :duplicate(0, 12, false, 1))
}

// Grows 40 trees over four visits, by a different law from the one that the ranking assumes.
fn grow(edit rng: Rng) -> List<List<F64>> {
  var visits = [List.filled_by(40, _ => (8.0 + 1.5 * rng.normal()).clamp(4.0, 12.0))].list()
  for rate in [0.4, 0.22, 0.13] {
    last = copy visits[visits.size - 1]
    visits.push(last.map(cm => cm + max(0.0, rate * cm + 0.35 * rng.normal())))
  }

  visits.map(visit => visit.map(cm => cm.round_to(1)))
}

fn spoil(edit sheet: List<F64>, kind: Kind, tree: Size) {
  match kind {
    :swap => sheet.swap(tree, tree + 1)
    :shift => for slot in tree..tree + 4 { sheet.swap(slot, slot + 1) }
    :girth => sheet[tree] *= 3.1416
    else => sheet[tree] *= 10.0
  }
}

fn written(visits: [List<F64>]) -> Plot {
  texts = visits.map(visit => visit.map(cm => cm.to_fixed(1)).join(" "))
  plot_of(texts.map(text => text[..]), row_size: 10)
}

test "on simulated plots, the first explanation usually restores the truth exactly" {
  set_time_limit(120s)
  (kind, least_percent) =
    each((Kind.swap, 90), (Kind.shift, 70), (Kind.girth, 95), (Kind.decimal, 95))
  var rng = random.new(7), noticed = 0, restored = 0
  for _ in 0..60 {
    truth = grow(edit rng)
    var spoiled = copy truth
    visit = rng.below(4)
    spoil(edit spoiled[visit], kind, 10 * rng.below(4) + rng.below(6))
    best = ranked(written(spoiled)).first() else continue
    noticed += 1
    if values(best.trial.repair.preview(written(spoiled))) == values(written(truth)) {
      restored += 1
    }
  }

  expect noticed >= 25 and 100 * restored >= least_percent * noticed
}

test "honest plots raise almost no alarms" {
  var rng = random.new(7), alarms = 0
  for _ in 0..50 { alarms += Review(written(grow(edit rng)), []).queue().size }
  expect alarms <= 2
}

// Whether Accept would be highlighted for this repair, if it fitted perfectly.
fn could_convince(plot: Plot, change: Change, visit: Size = 0) -> Bool {
  trial = Trial { repair: Repair.at(visit, change), cost: 0.0, bystanders: [], cleared: 1 }
  Explanation { trial, fit: 1.0 }.is_convincing(plot)
}

type Millimeters = Int where 10 <= it <= 300

test "however well it fits, no slip is urged on the first of two diameters if that's ordinary" (
  first: Millimeters,
  others: List<Millimeters>,
  slip: Slip,
) {
  sizes = (others + [first]).sorted()
  twice_median = sizes[(sizes.size - 1) / 2] + sizes[sizes.size / 2]
  is_ordinary = twice_median <= 4 * first <= 3 * twice_median

  (history, visit) = each(("? 5", 0), ("_ ? 5", 1), ("? _ 5", 0), ("? 5 x", 0), ("x ? 5", 1))
  rest = others.map(size => " {F64(size) / 10.0}").join("")
  visits = history.replace("?", "{F64(first) / 10.0}").split_text(" ").map(own => Text(own) + rest)
  plot = plot_of(visits.map(text => text[..]))
  expect could_convince(plot, :undo(0, 0, slip), visit: visit) == not is_ordinary
}

test "half and one and a half times the median are both ordinary" {
  (column, median, first, is_ordinary) = each(
    ("DAP", "8.2", "4.09", false),
    ("DAP", "8.2", "4.1", true),
    ("DAP", "8.2", "12.3", true),
    ("DAP", "8.2", "12.31", false),
    ("CAP", "40", "60", true),
    ("CAP", "40", "60.1", false),
    ("CAP", "42", "21", true),
    ("CAP", "42", "20.9", false),
  )
  plot = pasted("tree,{column} 2024,2025\n1,{first},5\n2,{median},15\n3,{median},15")
  expect could_convince(plot, :undo(0, 0, :ten_times)) == not is_ordinary
}

test "a second diameter, the first of three or a whole row can still be urged" {
  slip = Slip.girth_as_diameter
  expect could_convince(plot_of(["9 9", "9 9"]), :undo(0, 0, slip), visit: 1)
  expect could_convince(plot_of(["9 9", "4 11", "5 13"]), :undo(0, 0, slip))
  expect could_convince(plot_of(["27 27", "11 11"]), :undo(0, 1, slip))
}

// Each tree's explanations, for every tree in the queue.
fn inquiries(review: Review) -> List<(Oddity, List<Explanation>)> {
  review.queue().map(oddity => (oddity, explain(review, oddity)))
}

type TreeCount = Size where 2 <= it <= 9
type Growth = Int where 0 <= it <= 40

test "when whole visits are girths, no good one is urged to change, and girths can be divided" (
  count: TreeCount,
  millimeters: Growth,
  seed: u32,
) {
  set_time_limit(120s)
  var rng = random.new(seed)
  sizes = List.filled_by(count, _ => 10.0 + 10.0 * rng.float())
  visits = each("dg", "gd", "dgg", "ggd", "ddg", "gdd")
  texts = List.filled_by(visits.size, visit => {
    times = if visits[visit] == 'g' { 3.1416 } else { 1.0 }
    sizes.map(cm => ((cm + F64(visit * millimeters) / 10.0) * times).to_fixed(1)).join(" ")
  })

  plot = plot_of(texts.map(text => text[..]), row_size: 4)
  for (oddity, found) in inquiries(Review(plot, [])) {
    slips = found.filter(it => it.trial.repair.change is :undo(..))
    expect not slips.any(
      it => it.is_convincing(plot) and visits[it.trial.repair.first_visit] == 'd'
    )

    // A tree can also look odd between two visits that were written alike.
    if visits[oddity.visit] == visits[oddity.visit - 1] { continue }
    expect slips.any(it => {
      it.trial.repair.change is :undo(_, _, :girth_as_diameter)
        and visits[it.trial.repair.first_visit] == 'g'
    })
  }
}

// How a value was written, or what became of it.
type Written = right | girth | too_small | under_cap | diameter_under_cap | blank | dead | checked

// Most of a visit's values are written in the same way. Some trees wait for the crew.
fn muddled(seed: u32) -> Review {
  var rng = random.new(seed), text = "row,tree,year,dap,cap", decisions = List<(Size, Decision)>()
  (count, row_size, growth) = (2 + rng.below(8), 1 + rng.below(5), 3.0 * rng.float())
  sizes = List.filled_by(count, _ => 10.0 + 10.0 * rng.float())
  for visit in 0..2 + rng.below(2) {
    habit = Written.all[rng.below(5)]
    for tree, first in sizes {
      way = if tree > 0 and rng.below(4) == 0 { Written.all[rng.below(8)] } else { habit }
      cm = first + F64(visit) * growth
      (diameter, girth) = (cm.to_fixed(1), (cm * 3.1416).to_fixed(1))
      cells: Text = match way {
        :right | :checked => "{diameter},"
        :girth => "{girth},"
        :too_small => "{(cm / 3.1416).to_fixed(1)},"
        :under_cap => ",{girth}"
        :diameter_under_cap => ",{diameter}"
        :blank if visit > 0 => ","
        :blank | :dead => "dead,"
      }

      text.add("\n{tree / row_size + 1},{tree + 1},{2021 + visit},{cells}")
      if way is :checked { decisions.push((tree, :report(visit, :alive(1500)))) }
      if rng.below(20) == 0 { decisions.push((tree, :order(visit))) }
    }
  }

  decided(pasted(text), decisions)
}

test "multiplying several trees comes with dividing them at the other visit, and isn't urged" (
  seed: u32,
) {
  set_time_limit(120s)
  review = muddled(seed)
  plot = review.cleaned
  for (oddity, found) in inquiries(review) {
    expect found.all(it => 0.0 <= it.fit <= 1.0) and found.sum(it => it.fit) < 1.000001
    for index, it in found {
      :undo(first, last, :diameter_as_girth) = it.trial.repair.change else continue
      since = oddity.since() else continue
      if first == last { continue }
      other = since + oddity.visit - it.trial.repair.first_visit
      dividing = Repair.at(other, :undo(first, last, :girth_as_diameter))
      at = found.find_where(listed => listed.trial.repair == dividing)
      expect (at is none) == (dividing.preview(plot) == plot)
      if at is some(place) {
        expect not Explanation {
          ..it,
          trial: Trial { ..it.trial, left_odd: 0 },
          fit: 1.0,
        }.is_convincing(plot)

        expect place < index or found[place].trial.left_odd > it.trial.left_odd
      } else {
        expect it.is_convincing(plot) == (it.fit >= 0.75 and it.trial.left_odd == 0)
      }
    }
  }
}

test "a girth repair of several trees can be had for just the odd tree's row, or that tree" (
  seed: u32,
) {
  set_time_limit(120s)
  review = muddled(seed)
  plot = review.cleaned
  for (oddity, found) in inquiries(review) {
    listed = found.map(it => it.trial.repair)
    expect Set.of(listed).size == listed.size
    row = plot.all_trees().filter(tree => plot.trees[tree].row == plot.trees[oddity.tree].row)
    for repair in listed.filter(repair => kind_of(repair) is :girth) {
      :undo(first, last, slip) = repair.change else panic("that's a slip")
      expect repair.preview(plot) != plot
      for (from, to) in [(row[0], row[row.size - 1]), (oddity.tree, oddity.tree)] {
        part = Repair { ..repair, change: :undo(from, to, slip) }
        if first <= from and to <= last and part.preview(plot) != plot { expect listed.has(part) }
      }
    }
  }
}

test "a tree whose number would be corrected is either in the queue or named" (seed: u32) {
  set_time_limit(120s)
  review = muddled(seed)
  (plot, queued) = (review.cleaned, review.queue().map(oddity => oddity.tree))
  for (_, found) in inquiries(review) {
    for it in found.filter(it => it.trial.repair.change is :undo(..)) {
      repaired = it.trial.repair.preview(plot)
      changed = plot.all_trees().filter(tree => repaired.history(tree) != plot.history(tree))
      expect it.trial.bystanders == changed.filter(tree => not queued.has(tree))
    }
  }
}
