// Takes a paste and some verdicts all the way to the three downloads, and compares those with a
// plain model. The model calls none of the page's code, so it checks what the proofs share with it.
import random
import ./inventory { plots_in }
import ./oddity { Oddity }
import ./paste
import ./repair { Change, Repair }
import ./review { Decision, Verdict }

type Two = Int where 1 <= it <= 2
type Few = Int where 1 <= it <= 3
type Pick = Size where it <= 5

// These are tenths of a centimeter, and 0 is a dead tree.
type Tenths = Int where 0 <= it <= 400

data Line { plot: Two, row: Two, number: Few, year: Few, tenths: Tenths }
type Act = swap(Pick) | forward(Pick) | back(Pick) | divide | set_aside | order | report(Tenths)
data Step { plot: Two, tree: Pick, visit: Pick, act: Act }

// These are hundredths of a centimeter.
data Cell { value: Int?, is_corrected: Bool = false }

// `written` and `cleaned` have a list of cells for each visit. `waiting` has each order's visit.
data Model {
  name: Text,
  trees: List<(Two, Few)>,
  years: List<Few>,
  written: List<List<Cell>> = [],
  cleaned: List<List<Cell>> = [],
  waiting: Map<Size, Size> = Map(),
}

// The visits are one and then three years apart.
fn year_of(year: Few) -> Int { 2020 + year * (year - 1) / 2 + Int(year == 3) }

fn spelled(hundredths: Int) -> Text {
  if hundredths == 0 { return "dead" }
  decimals = hundredths % 100
  "{hundredths / 100}.{if decimals % 10 == 0 { "{decimals / 10}" } else { decimals.zero_pad(2) }}"
}

fn paste_of(lines: [Line], style: Style, seed: u32) -> Text {
  var order: List<Size> = [0, 1, 2, 3, 4], rng = random.new(seed)
  rng.shuffle(edit order)
  var rows: List<Row> = [["plot", "row", "tree", "year", "dbh"]]
  for it in lines {
    rows.push([
      "P{it.plot}",
      "{it.row}",
      "{it.number}",
      "{year_of(it.year)}",
      spelled(10 * it.tenths),
    ])
  }

  text = rows.map(row => order.map(column => row[column]).join(",")).join("\n")
  if style is :brazilian { text.replace(",", ";").replace(".", ",") } else { text }
}

fn model_of(plot: Two, all: [Line]) -> Model {
  lines = all.filter(it => it.plot == plot)
  var model = Model {
    name: "P{plot}",
    trees: Set.of(lines.map(it => (it.row, it.number))).keys().sorted(),
    years: Set.of(lines.map(it => it.year)).keys().sorted(),
  }

  model.written = model.years.map(year => model.trees.map(tree => {
    first = lines.first_where(it => (it.row, it.number) == tree and it.year == year)
    Cell { value: first.map(it => 10 * it.tenths) }
  }))

  model.cleaned = model.written
  model
}

// Returns the verdict that should do the same on the page.
fn Model.decide(edit self, step: Step) -> Verdict {
  (count, tree, visit) = (@trees.size, step.tree % @trees.size, step.visit % @years.size)
  edit cells = @cleaned[visit]
  decision: Decision = match step.act {
    :swap(other) => {
      cells.swap(tree, other % count)
      :repair(Repair.at(visit, :swap(tree, other % count)))
    }
    :forward(length) => {
      last = min(tree + length, count - 1)
      for at in reverse tree..last { cells.swap(at, at + 1) }
      :repair(Repair.at(visit, :shift(tree, last, :forward)))
    }
    :back(length) => {
      last = min(tree + length, count - 1)
      for at in tree..last { cells.swap(at, at + 1) }
      :repair(Repair.at(visit, :shift(tree, last, :back)))
    }
    :divide => {
      if cells[tree].value is some(value) and value > 0 and not cells[tree].is_corrected {
        cells[tree] = Cell { value: value / 10, is_corrected: true }
      }

      :repair(Repair.at(visit, :undo(tree, tree, :ten_times)))
    }
    :set_aside => {
      cells[tree] = Cell { value: none, is_corrected: true }
      :repair(Repair.at(visit, :set_aside(tree)))
    }
    :order => {
      @waiting[tree] = visit
      :order(visit)
    }
    :report(tenths) => {
      cells[tree] = Cell { value: 10 * tenths, is_corrected: true }
      @waiting.swap_remove(tree)
      :report(visit, if tenths == 0 { :dead } else { :alive(10 * tenths) })
    }
  }

  Verdict {
    plot: @name,
    oddity: Oddity { tree, visit, reading: none, sign: :out_of_scale },
    decision,
  }
}

fn Model.tag(self, tree: Size) -> Text {
  (row, number) = @trees[tree]
  if @trees.all(it => @trees.count(other => other.1 == it.1) == 1) {
    "{number}"
  } else {
    "{row}-{number}"
  }
}

fn Model.date(self, visit: Size) -> Text { "{year_of(@years[visit])}-07-01" }

fn Model.records(self, lines: [Line]) -> List<Row> {
  var rows = List<Row>()
  for tree, place in @trees {
    for visit, year in @years {
      var originals = List<Text>(), numbers = List<Text>()
      for index, it in lines {
        if "P{it.plot}" != @name or (it.row, it.number) != place or it.year != year { continue }
        originals.push(spelled(10 * it.tenths))
        numbers.push("{index + 2}")
      }

      cell = @cleaned[visit][tree]
      if originals.is_empty() and cell == Cell { value: none } { continue }
      rows.push([
        @name, "{place.0}", @tag(tree), @date(visit), cell.value.map(spelled) else "",
        originals.join(" and "), numbers.join(" and "), "{@waiting.has(tree)}",
      ])
    }
  }

  rows
}

// The diameters in centimeters, at this visit and the one before, of each tree that counts.
fn Model.pairs(self, grid: [List<Cell>], visit: Size) -> List<(F64, F64)> {
  var pairs = List<(F64, F64)>()
  for tree in 0..@trees.size {
    (from, to) = (grid[visit - 1][tree].value else 0, grid[visit][tree].value else 0)
    if from > 0 and to > 0 and not @waiting.has(tree) {
      pairs.push((F64(from) / 100.0, F64(to) / 100.0))
    }
  }

  pairs
}

fn mean(numbers: [F64]) -> F64? {
  if numbers.is_empty() { none } else { numbers.sum() / F64(numbers.size) }
}

fn standard_error(numbers: [F64]) -> F64? {
  if numbers.size < 2 { return none }
  middle = try mean(numbers)
  (numbers.sum(it => (it - middle) * (it - middle)) / F64(numbers.size * (numbers.size - 1))).sqrt()
}

// A figure is written to two places.
fn shows(cell: Str, figure: F64?) -> Bool {
  exact = figure else return cell == ""
  ((cell.to_float() else return false) - exact).abs() < 0.005001
}

fn Model.expect_growth(self, visit: Size, row: Row) {
  years = F64(year_of(@years[visit]) - year_of(@years[visit - 1]))
  pairs = @pairs(@cleaned, visit)
  gains = pairs.map(((from, to)) => (to - from) / years)
  expect row[..3] == [@name, @date(visit - 1), @date(visit)]
  expect shows(row[3], mean(@pairs(@written, visit).map(((from, to)) => (to - from) / years)))
  expect shows(row[4], mean(gains)) and shows(row[5], standard_error(gains))
  expect shows(
    row[6],
    mean(pairs.map(((from, to)) => 0.7853981633974483 * (to * to - from * from) / years)),
  )

  var dead = 0
  for tree in 0..@trees.size {
    latest = @cleaned[..visit + 1].filter_map(cells => cells[tree].value).last()
    if latest == 0 and not @waiting.has(tree) { dead += 1 }
  }

  unpaired = @trees.size - pairs.size - @waiting.size - dead
  expect row[7..11] == ["{pairs.size}", "{@waiting.size}", "{dead}", "{unpaired}"]
}

// The rows under a file's headings, with points for decimal marks.
fn body_of(file: Str, is_brazilian: Bool) -> List<Row> {
  rows = csv.rows(file, if is_brazilian { ';' } else { ',' })[1..]
  if is_brazilian { expect rows.all(row => not row[4].has('.')) }
  rows.map(row => row.map(cell => csv.unescape_formula(cell).replace(",", ".")))
}

test "the downloads agree with a plain model, whatever is pasted and decided" (
  lines: List<Line>,
  steps: List<Step>,
  style: Style,
  seed: u32,
) {
  var models = Set.of(lines.map(it => it.plot)).keys().map(plot => model_of(plot, lines))
  if models.is_empty() { return }
  var verdicts = List<Verdict>()
  for step in steps { verdicts.push(models[step.plot % models.size].decide(step)) }

  reviews = plots_in(paste.read(paste_of(lines, style, seed))).map(plot => Review(plot, verdicts))
  is_brazilian = style is :brazilian and lines.any(it => it.tenths > 0)
  records = body_of(records_csv(reviews, 0.45), is_brazilian)
  expect records.map(row => row[..7].list() + ["{row[8] == "Awaiting remeasurement"}"])
    == models.flat_map(model => model.records(lines))

  var growths = body_of(growth_csv(reviews), is_brazilian)
  for model in models {
    for visit in 1..model.years.size { model.expect_growth(visit, growths.remove(0)) }
  }

  expect growths == []

  errands = csv.rows(field_list_csv(reviews), if is_brazilian { ';' } else { ',' })[1..]
  expect errands.map(row => (row[0], csv.unescape_formula(row[3]), row[6])) == models.flat_map(
    model => model.waiting.keys()
      .sorted()
      .map(tree => (model.name, model.tag(tree), model.date(model.waiting[tree])))
  )
}
