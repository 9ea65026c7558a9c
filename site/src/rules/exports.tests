// Takes a paste and some verdicts all the way to the four downloads, and compares those with a
// plain model. The model calls none of the page's code, so it checks what the proofs share with it.
import random
import ./carry_over { carried_over }
import ./inventory { plots_in }
import ./oddity { Oddity }
import ./paste
import ./repair { Change, Repair }
import ./review { Decision, Verdict }

type Two = Int where 1 <= it <= 2
type Few = Int where 1 <= it <= 3
type Pick = Size where it <= 5

// These are tenths of a centimeter, and 0 is a dead tree.
type Tenths = Int where 0 <= it <= 400

// These are tenths of a meter, and some are too low or too high to be used.
type Height = Int where 0 <= it <= 800

table Area    | cell: Str | square_meters: F64? {
  blank       | ""        | none
  usual       | "400"     | 400.0
  small       | "62"      | 62.0
  in_hectares | "1"       | none
}

data Line {
  plot: Two,
  row: Two,
  number: Few,
  year: Few,
  tenths: Tenths,
  height: Height,
  area: Area,
}

type Act = swap(Pick) | forward(Pick) | back(Pick) | divide | set_aside | order | report(Tenths)
data Step { plot: Two, tree: Pick, visit: Pick, act: Act }

// `value` is in hundredths of a centimeter.
data Cell { value: Int?, height: Height = 0, is_corrected: Bool = false }

// `written` and `cleaned` have a list of cells for each visit. `waiting` has each order's visit.
data Model {
  name: Text,
  trees: List<(Two, Few)>,
  years: List<Few>,
  area: F64?,
  written: List<List<Cell>> = [],
  cleaned: List<List<Cell>> = [],
  waiting: Map<Size, Size> = Map(),
}

// The visits are one and then three years apart.
fn year_of(year: Few) -> Int { 2020 + year * (year - 1) / 2 + Int(year == 3) }

fn spelled(hundredths: Int) -> Text {
  if hundredths == 0 { return "dead" }
  decimals = hundredths % 100
  "{hundredths / 100}.{if decimals % 10 == 0 { "{decimals / 10}" } else { decimals.zero_pad(2) }}"
}

fn Line.pasted_height(self) -> Text {
  if @height == 0 { "" } else { spelled(10 * @height) }
}

fn paste_of(lines: [Line], style: Style, seed: u32) -> Text {
  var order: List<Size> = [0, 1, 2, 3, 4, 5, 6], rng = random.new(seed)
  rng.shuffle(edit order)
  var rows: List<Row> = [["plot", "row", "tree", "year", "dbh", "height", "plot area"]]
  for it in lines {
    rows.push([
      "P{it.plot}",
      "{it.row}",
      "{it.number}",
      "{year_of(it.year)}",
      spelled(10 * it.tenths),
      it.pasted_height(),
      it.area.cell,
    ])
  }

  text = rows.map(row => order.map(column => row[column]).join(",")).join("\n")
  if style is :brazilian { text.replace(",", ";").replace(".", ",") } else { text }
}

fn model_of(plot: Two, all: [Line]) -> Model {
  lines = all.filter(it => it.plot == plot)
  areas = Set.of(lines.map(it => it.area).filter(area => area is not :blank)).keys()
  var model = Model {
    name: "P{plot}",
    trees: Set.of(lines.map(it => (it.row, it.number))).keys().sorted(),
    years: Set.of(lines.map(it => it.year)).keys().sorted(),
    area: if areas.size == 1 { areas[0].square_meters } else { none },
  }

  model.written = model.years.map(year => model.trees.map(tree => {
    first = lines.first_where(it => (it.row, it.number) == tree and it.year == year)
    Cell { value: first.map(it => 10 * it.tenths), height: first?.height else 0 }
  }))

  model.cleaned = model.written
  model
}

// Returns the verdict that should do the same on the page.
fn Model.decide(edit self, step: Step) -> Verdict {
  (count, tree, visit) = (@trees.size, step.tree % @trees.size, step.visit % @years.size)
  edit cells = @cleaned[visit]
  decision: Decision = match step.act {
    :swap(other) => {
      cells.swap(tree, other % count)
      :repair(Repair.at(visit, :swap(tree, other % count)))
    }
    :forward(length) => {
      last = min(tree + length, count - 1)
      for at in reverse tree..last { cells.swap(at, at + 1) }
      :repair(Repair.at(visit, :shift(tree, last, :forward)))
    }
    :back(length) => {
      last = min(tree + length, count - 1)
      for at in tree..last { cells.swap(at, at + 1) }
      :repair(Repair.at(visit, :shift(tree, last, :back)))
    }
    :divide => {
      if cells[tree].value is some(value) and value > 0 and not cells[tree].is_corrected {
        cells[tree] = Cell { ..cells[tree], value: value / 10, is_corrected: true }
      }

      :repair(Repair.at(visit, :undo(tree, tree, :ten_times)))
    }
    :set_aside => {
      cells[tree] = Cell { value: none, is_corrected: true }
      :repair(Repair.at(visit, :set_aside(tree)))
    }
    :order => {
      @waiting[tree] = visit
      :order(visit)
    }
    :report(tenths) => {
      cells[tree] = Cell { value: 10 * tenths, is_corrected: true }
      @waiting.swap_remove(tree)
      :report(visit, if tenths == 0 { :dead } else { :alive(10 * tenths) })
    }
  }

  Verdict {
    plot: @name,
    oddity: Oddity { tree, visit, reading: none, sign: :out_of_scale },
    decision,
  }
}

// The old trees keep their cleaned values at the old visits, and wait for the same ones.
fn Model.take_over(edit self, earlier: Model) {
  trees = earlier.trees.map(tree => @trees.find(tree) else panic("no tree is lost"))
  visits = earlier.years.map(year => @years.find(year) else panic("no year is lost"))
  for visit, cells in earlier.cleaned {
    for tree, cell in cells { @cleaned[visits[visit]][trees[tree]] = cell }
  }

  for tree, visit in earlier.waiting { @waiting[trees[tree]] = visits[visit] }
}

fn Model.tag(self, tree: Size) -> Text {
  (row, number) = @trees[tree]
  if @trees.all(it => @trees.count(other => other.1 == it.1) == 1) {
    "{number}"
  } else {
    "{row}-{number}"
  }
}

fn Model.date(self, visit: Size) -> Text { "{year_of(@years[visit])}-07-01" }

// Each row comes with its tree and visit.
fn Model.records(self, lines: [Line]) -> List<(Size, Size, Row)> {
  var rows = List<(Size, Size, Row)>()
  for tree, place in @trees {
    for visit, year in @years {
      var originals = List<Text>(), numbers = List<Text>(), heights = List<Text>()
      for index, it in lines {
        if "P{it.plot}" != @name or (it.row, it.number) != place or it.year != year { continue }
        originals.push(spelled(10 * it.tenths))
        numbers.push("{index + 2}")
        if it.height > 0 { heights.push(it.pasted_height()) }
      }

      cell = @cleaned[visit][tree]
      if originals.is_empty() and cell == Cell { value: none } { continue }
      rows.push(
        (
          tree,
          visit,
          [
            @name,
            "{place.0}",
            @tag(tree),
            @date(visit),
            cell.value.map(spelled) else "",
            originals.join(" and "),
            numbers.join(" and "),
            "{@waiting.has(tree)}",
            heights.join(" and "),
          ],
        )
      )
    }
  }

  rows
}

// The diameters in centimeters, at this visit and the one before, of each tree that counts.
fn Model.pairs(self, grid: [List<Cell>], visit: Size) -> List<(F64, F64)> {
  var pairs = List<(F64, F64)>()
  for tree in 0..@trees.size {
    (from, to) = (grid[visit - 1][tree].value else 0, grid[visit][tree].value else 0)
    if from > 0 and to > 0 and not @waiting.has(tree) {
      pairs.push((F64(from) / 100.0, F64(to) / 100.0))
    }
  }

  pairs
}

fn mean(numbers: [F64]) -> F64? {
  if numbers.is_empty() { none } else { numbers.sum() / F64(numbers.size) }
}

fn standard_error(numbers: [F64]) -> F64? {
  if numbers.size < 2 { return none }
  middle = try mean(numbers)
  (numbers.sum(it => (it - middle) * (it - middle)) / F64(numbers.size * (numbers.size - 1))).sqrt()
}

fn shows(cell: Str, figure: F64?, places: Int = 2) -> Bool {
  exact = figure else return cell == ""
  ((cell.to_float() else return false) - exact).abs() < 0.5001 / 10.0.powi(places)
}

fn Model.expect_growth(self, visit: Size, row: Row) {
  years = F64(year_of(@years[visit]) - year_of(@years[visit - 1]))
  pairs = @pairs(@cleaned, visit)
  gains = pairs.map(((from, to)) => (to - from) / years)
  expect row[..3] == [@name, @date(visit - 1), @date(visit)]
  expect shows(row[3], mean(@pairs(@written, visit).map(((from, to)) => (to - from) / years)))
  expect shows(row[4], mean(gains)) and shows(row[5], standard_error(gains))
  expect shows(
    row[6],
    mean(pairs.map(((from, to)) => 0.7853981633974483 * (to * to - from * from) / years)),
  )

  var dead = 0
  for tree in 0..@trees.size {
    latest = @cleaned[..visit + 1].filter_map(cells => cells[tree].value).last()
    if latest == 0 and not @waiting.has(tree) { dead += 1 }
  }

  unpaired = @trees.size - pairs.size - @waiting.size - dead
  expect row[7..11] == ["{pairs.size}", "{@waiting.size}", "{dead}", "{unpaired}"]
}

// This is in centimeters, and is none unless the tree is alive and isn't waiting.
fn Model.diameter(self, cells: [Cell], tree: Size) -> F64? {
  value = try cells[tree].value
  if value == 0 or @waiting.has(tree) { none } else { F64(value) / 100.0 }
}

fn Model.measured_height(self, cells: [Cell], tree: Size) -> F64? {
  _ = try @diameter(cells, tree)
  if 13 <= cells[tree].height <= 700 { F64(cells[tree].height) / 10.0 } else { none }
}

// The slope of least squares is a weighted mean of the slopes between each two points.
fn Model.height(self, cells: [Cell], tree: Size) -> F64? {
  x = 1.0 / try @diameter(cells, tree)
  if @measured_height(cells, tree) is some(height) { return height }
  var points = List<(F64, F64)>()
  for other in 0..@trees.size {
    height = @measured_height(cells, other) else continue
    points.push((1.0 / try @diameter(cells, other), height.ln()))
  }

  if Set.of(points.map(point => point.0.bits())).size < 3 { return none }
  slope = points.sum(p => points.sum(q => (p.0 - q.0) * (p.1 - q.1)))
    / points.sum(p => points.sum(q => (p.0 - q.0) * (p.0 - q.0)))
  fitted = try mean(points.map(point => point.1 + slope * (x - point.0)))
  min(fitted, try points.map(point => point.1).max()).exp()
}

const form_factor = 0.52

fn Model.cross_section(self, cells: [Cell], tree: Size) -> F64? {
  radius = (try @diameter(cells, tree)) / 200.0
  3.141592653589793 * radius * radius
}

fn Model.volume(self, cells: [Cell], tree: Size) -> F64? {
  (try @cross_section(cells, tree)) * (try @height(cells, tree)) * form_factor
}

fn Model.expect_volume(self, tree: Size, visit: Size, row: Row) {
  cells = @cleaned[visit]
  height = @height(cells, tree)
  expect shows(row[10], height) and shows(row[12], @volume(cells, tree), places: 4)
  expect (row[11] == "no") == (@measured_height(cells, tree) is not none)
  expect (row[11] == "yes") == (height is not none and row[11] != "no")
}

fn Model.living(self, cells: [Cell]) -> List<Size> {
  List.filled_by(@trees.size, tree => Size(tree)).filter(it => @diameter(cells, it) is not none)
}

fn Model.per_hectare(self, trees: [Size], amount: fn(Size) -> F64?) -> F64? {
  var sum = 0.0
  for tree in trees { sum += try amount(tree) }
  sum * 10_000.0 / try @area
}

fn Model.stock(self, cells: [Cell]) -> F64? {
  @per_hectare(@living(cells), it => @volume(cells, it))
}

fn Model.net(self, grid: [List<Cell>], visit: Size) -> F64? {
  years = F64(year_of(@years[visit]) - year_of(@years[visit - 1]))
  ((try @stock(grid[visit])) - (try @stock(grid[visit - 1]))) / years
}

fn Model.expect_per_hectare(self, visit: Size, row: Row) {
  now = @cleaned[visit]
  alive = @living(now)
  expect [row[0], row[2], row[3], row[7]] == [@name, "0.52", @date(visit), "{@waiting.size}"]
  expect shows(row[1], @area) and shows(row[4], @per_hectare(alive, _ => some(1.0)))
  expect shows(row[5], @per_hectare(alive, it => @cross_section(now, it)))
  expect shows(row[6], @stock(now))
  if visit == 0 {
    expect row[8..].all(cell => cell == "")
    return
  }

  was = @cleaned[visit - 1]
  expect row[8] == @date(visit - 1) and shows(row[9], @stock(was)) and row[14] == row[6]
  expect shows(row[15], @net(@written, visit)) and shows(row[16], @net(@cleaned, visit))
  if @net(@cleaned, visit) is none {
    expect row[10..14].all(cell => cell == "")
    return
  }

  both = alive.filter(tree => @living(was).has(tree))
  gone = @living(was).filter(tree => not both.has(tree))
  expect shows(row[10], @per_hectare(both, it => (try @volume(now, it)) - (try @volume(was, it))))
  expect shows(row[11], @per_hectare(alive.filter(it => not both.has(it)), it => @volume(now, it)))
  expect shows(row[12], @per_hectare(gone.filter(it => now[it].value == 0), it => @volume(was, it)))
  expect shows(row[13], @per_hectare(gone.filter(it => now[it].value != 0), it => @volume(was, it)))

  // Each of the six figures is rounded by up to half a hundredth.
  figures = row[9..15].map(cell => cell.to_float() else panic("there's a figure"))
  expect (figures[..3].sum() - figures[3..].sum()).abs() <= 0.03001
}

// The rows under a file's headings, with points for decimal marks.
fn body_of(file: Str, is_brazilian: Bool) -> List<Row> {
  rows = csv.rows(file, if is_brazilian { ';' } else { ',' })[1..]
  if is_brazilian { expect rows.all(row => not row[4].has('.')) }
  rows.map(row => row.map(cell => csv.unescape_formula(cell).replace(",", ".")))
}

test "the downloads agree with a plain model, whatever is pasted and decided" (
  lines: List<Line>,
  steps: List<Step>,
  style: Style,
  seed: u32,
) {
  expect_agreement(lines, steps, style, seed)
}

// Drawn lines seldom give a plot one area, and a visit enough heights for an estimate.
fn nearly_all_measured(seed: u32) -> List<Line> {
  var lines = List<Line>(), rng = random.new(seed)
  for row in 1..=2 {
    for number in 1..=3 {
      for year in 1..=3 {
        if rng.below(8) == 0 { continue }
        lines.push(Line {
          plot: 1,
          row,
          number,
          year,
          tenths: if rng.below(8) == 0 { 0 } else { 50 + 25 * rng.below(12) },
          height: if rng.below(5) == 0 { 0 } else { rng.below(760) },
          area: if rng.below(2) == 0 { :blank } else { :small },
        })
      }
    }
  }

  lines
}

test "they agree for a plot that's nearly all measured" (
  steps: List<Step>,
  style: Style,
  seed: u32,
) {
  expect_agreement(nearly_all_measured(seed), steps, style, seed)
}

test "they agree after a paste that adds trees and visits, which costs no verdict" (
  drawn: List<Line>,
  steps: List<Step>,
  new_trees: List<(Two, Two, Few)>,
  new_year: Few?,
  style: Style,
  seed: u32,
) {
  lines = drawn + nearly_all_measured(seed)
  earlier = lines.filter(it => {
    it.year != new_year
      and not new_trees[..min(new_trees.size, 5)].has((it.plot, it.row, it.number))
  })

  var judged = models_of(earlier), models = models_of(lines)
  if judged.is_empty() { return }
  verdicts = decide_all(edit judged, steps)
  for edit model in models {
    if judged.first_where(it => it.name == model.name) is some(before) { model.take_over(before) }
  }

  plots = [earlier, lines].map(it => plots_in(paste.read(paste_of(it, style, seed))))
  kept = carried_over(verdicts, plots[0], plots[1])
  expect kept.map(verdict => verdict.plot) == verdicts.map(verdict => verdict.plot)
  expect_downloads(models, lines, kept, style, seed)
}

fn models_of(lines: [Line]) -> List<Model> {
  Set.of(lines.map(it => it.plot)).keys().map(plot => model_of(plot, lines))
}

fn decide_all(edit models: List<Model>, steps: [Step]) -> List<Verdict> {
  var verdicts = List<Verdict>()
  for step in steps { verdicts.push(models[step.plot % models.size].decide(step)) }
  verdicts
}

fn expect_agreement(lines: [Line], steps: [Step], style: Style, seed: u32) {
  var models = models_of(lines)
  if models.is_empty() { return }
  verdicts = decide_all(edit models, steps)
  expect_downloads(models, lines, verdicts, style, seed)
}

fn expect_downloads(models: [Model], lines: [Line], verdicts: [Verdict], style: Style, seed: u32) {
  reviews = plots_in(paste.read(paste_of(lines, style, seed))).map(plot => Review(plot, verdicts))
  is_brazilian = style is :brazilian and lines.any(it => it.tenths > 0 or it.height > 0)
  var records = body_of(records_csv(reviews, form_factor), is_brazilian)
  for model in models {
    for (tree, visit, expected) in model.records(lines) {
      row = records.remove(0)
      expect row[..7].list() + ["{row[8] == "Awaiting remeasurement"}", row[9]] == expected
      model.expect_volume(tree, visit, row)
    }
  }

  expect records == []

  var growths = body_of(growth_csv(reviews), is_brazilian)
  for model in models {
    for visit in 1..model.years.size { model.expect_growth(visit, growths.remove(0)) }
  }

  expect growths == []

  var stocks = body_of(per_hectare_csv(reviews, form_factor), is_brazilian)
  for model in models {
    for visit in 0..model.years.size { model.expect_per_hectare(visit, stocks.remove(0)) }
  }

  expect stocks == []

  errands = csv.rows(field_list_csv(reviews), if is_brazilian { ';' } else { ',' })[1..]
  expect errands.map(row => (row[0], csv.unescape_formula(row[3]), row[6])) == models.flat_map(
    model => model.waiting.keys()
      .sorted()
      .map(tree => (model.name, model.tag(tree), model.date(model.waiting[tree])))
  )
}
