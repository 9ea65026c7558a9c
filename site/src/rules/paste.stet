// Reads the text that a forester pastes. It has either a line for each measurement, or a line for
// each tree with a column for each visit.
import csv
import time { Date }
import ./cells { Cell }
import ./columns { best_for, column_of, is_tied }
import ./editions { Edition }
import ./headings { Heading, Role, is_roughly_dated, mentions, read_heading, read_visit_heading }
import ./reading { Reading }
import ./units

part proofs/paste

// One measurement, and whose it's said to be.
pub data Record {
  plot: Text,
  row: Int,
  position: Int?,
  number: Int,
  date: Date,
  line: Int,
  text: Text,
  is_girth: Bool,
  girths_beside: List<Text>,
  height: Text,
  reading: Reading,
}

pub data Problem { line: Int, message: Text }

// A column that's read, and as what. It has a `visit` if that's read from its heading too.
pub data ReadColumn { index: Size, role: Role, visit: Date? = none }

// Each of the `titles` is among either the `read_columns` or the `unused_columns`.
// `rough_visits` has the headings that may give more of a date than the year which was read.
// `other_statuses` has each status that isn't taken as dead, and its number of lines.
// `unusable_heights` are kept in their records, but `stray_heights` have none to be kept in.
// `areas` has what each plot's lines give as its area, by the plot's name.
pub data Paste {
  records: List<Record> = [],
  problems: List<Problem> = [],
  titles: List<Text> = [],
  read_columns: List<ReadColumn> = [],
  unused_columns: List<Text> = [],
  rough_visits: List<Text> = [],
  other_statuses: Map<Text, Int> = Map(),
  unusable_heights: List<Cell> = [],
  stray_heights: List<Cell> = [],
  areas: Map<Text, List<Cell>> = Map(),
}

// A column of measurements. If it has no date of its own, each line has one.
data ValueColumn { index: Size, date: Date?, is_girth: Bool }

// `headings` has none for a column that's passed over, or that holds one visit. `heights` has
// the column of heights that goes with each date in `values`, if there is one.
data Layout {
  edition: Edition,
  titles: List<Text>,
  headings: List<Heading?>,
  values: List<ValueColumn>,
  heights: Map<Date?, Size>,
  area: Size?,
}

data Line { number: Int, cells: List<Text>, is_run_on: Bool }

// Every line that can't be read is reported, so that none is dropped unseen.
pub fn read(text: Str, edition: Edition = :current) -> Paste {
  claim if edition is :current and result.problems.is_empty() and split_lines(text) returns lines {
    are_records_of(result.records, lines)
      and (lines.is_empty() or lists_columns(result, lines[0].cells))
  }

  read_lines(split_lines(text), edition) catch problem { Paste { problems: [problem] } }
}

fn split_lines(text: Str) -> List<Line> {
  separator = csv.guess_separator(text)
  repaired = csv.repair(text, separator, csv.Leniency { quotes: :allow_bare })
  var reader = csv.reader(repaired, separator), lines = List<Line>()
  loop {
    has_row = reader.next() catch e {
      fail Problem { line: e.line, message: "A quotation mark or a line break is out of place." }
    }

    if not has_row { return lines }
    if reader.row.all(cell => cell.is_blank()) { continue }
    lines.push(Line {
      number: reader.line,
      cells: reader.row.map(cell => Text(cell.trim())),
      is_run_on: reader.row.any(cell => hides_a_line(cell, separator)),
    })
  }
}

// Two ditto marks quote all that's between them. A note may run over several lines too, but it
// hardly has a separator and a cell that could be a tree's number.
fn hides_a_line(cell: Str, separator: csv.Separator) -> Bool {
  cell.has('\n') and cell.has(separator) and cell.lines().any(line => {
    line.split(separator).list().any(part => cells.read_number(part.trim()) is not none)
  })
}

fn run_on_problem(lines: [Line]) -> Problem? {
  (try lines.first_where(line => line.is_run_on)).problem(
    "A quotation mark here takes in the next line too. Remove it, and any other ditto marks."
  )
}

fn read_lines(lines: [Line], edition: Edition) -> Paste {
  claim if succeeds and edition is :current and result.problems.is_empty() {
    are_records_of(result.records, lines)
  }

  claim if succeeds and edition is :current and not lines.is_empty() {
    lists_columns(result, lines[0].cells)
  }

  header = lines.first() else return Paste {}
  layout = read_layout(header, edition)
  var paste = Paste {}
  for done, line in lines[1..] {
    invariant if edition is :current {
      every record in paste.records {
        any earlier in lines[1..] { record.is_from_line(header.cells, earlier) }
      }
    }

    invariant if edition is :current and paste.problems.is_empty() {
      every earlier in lines[1..][..done] { covers(paste.records, header.cells, earlier) }
    }

    records = layout.records(line) catch problem {
      paste.problems.push(problem)
      continue
    }

    prove every record in records {
      edition is not :current or record.is_from_line(header.cells, lines[1..][done])
    }

    prove every earlier in lines[1..][..done + 1] {
      if edition is :current and paste.problems.is_empty() {
        covers(paste.records + records, header.cells, earlier)
      }
    } by {
      more_records_still_cover(paste.records, records, header.cells, earlier)
    }

    paste.records.append(records)
  }

  if paste == Paste {} {
    fail header.problem("There are no measurements under these headings.")
  }

  if paste.problems.is_empty() {
    paste.areas = layout.areas(lines[1..])
    doubt = layout.unit_problem(header)
      else layout.girth_problem(header)
      else layout.rival_problem(header)
      else run_on_problem(lines[1..])
      else layout.name_problem(lines[1..])
    if doubt is some(problem) { paste.problems.push(problem) }
  }

  paste.titles = header.cells
  paste.read_columns = layout.read_columns()
  paste.unused_columns = unused_columns(header, paste.read_columns, lines[1..])
  paste.rough_visits = layout.value_titles().filter(is_roughly_dated)
  paste.other_statuses = layout.other_statuses(lines[1..])
  paste.unusable_heights = unusable_heights(paste.records)
  paste.stray_heights = lines[1..].flat_map(line => layout.stray_heights(line))
  paste
}

fn Line.problem(self, message: Str) -> Problem { Problem { line: @number, message } }

fn Line.cell(self, index: Size?) -> Text { @cells.get(index else return "") else "" }

fn read_layout(header: Line, edition: Edition) -> Layout {
  claim if succeeds and edition is :current {
    result.titles == header.cells
      and result.is_by_heading()
      and result.area == area_column(header.cells)
  }

  var values = visit_columns(header, edition)
  headings = choose_headings(header, edition, not values.is_empty())
  if headings.find(:tree) is none {
    fail header.problem("No column is headed “tree” or “árvore”.")
  }

  if values.is_empty() { values = undated_columns(header, headings) }
  heights = height_columns(header.cells, values, edition)
  area = only_column(header.cells, best_for(header.cells, :area, edition: edition))
  Layout { edition, titles: header.cells, headings, values, heights, area }
}

fn height_columns(titles: [Text], values: [ValueColumn], edition: Edition) -> Map<Date?, Size> {
  claim if edition is :current { are_height_columns(result, titles, values) }

  var heights = Map<Date?, Size>()
  for column in values {
    invariant if edition is :current {
      every date, index in heights { height_column(titles, date) == index }
    }

    best = best_for(titles, :height, visit: column.date, edition: edition)
    if only_column(titles, best) is some(index) { heights[column.date] = index }
  }

  heights
}

// Returns none for a tie, which `rival_problem` reports.
fn only_column(titles: [Text], best: [Text]) -> Size? {
  [title] = best else return none
  titles.find(title)
}

fn visit_columns(header: Line, edition: Edition) -> List<ValueColumn> {
  claim if edition is :current {
    every column: ValueColumn {
      result.has(column) == (column.date is not none and holds_values(header.cells, column))
    }
  }

  claim if edition is :current { result.is_empty() != has_visit_columns(header.cells) }

  var values = List<ValueColumn>()
  for index, cell in header.cells {
    date = read_visit_heading(cell) else continue

    // Girths have the same bars as diameters.
    if columns.is_barred(cell, :known(:diameter), edition: edition) { continue }
    values.push(ValueColumn { index, date, is_girth: read_heading(cell) is some(:girth) })
  }

  values
}

fn choose_headings(header: Line, edition: Edition, has_visits: Bool) -> List<Heading?> {
  proved require edition is not :current or has_visits == has_visit_columns(header.cells)
  claim if succeeds and edition is :current {
    every heading: Heading { is_chosen(result, header.cells, heading) }
  }

  var headings: List<Heading?> = List.filled(header.cells.size, none)
  for done, heading in Heading.all {
    invariant every index, found in headings {
      found is none
        or (found == read_heading(header.cells[index])
          and found is some(chosen)
          and Int(chosen) < done)
    }

    invariant every earlier: Heading {
      edition is not :current or Int(earlier) >= done or is_chosen(headings, header.cells, earlier)
    }

    // With a column for each visit these aren't read, so it doesn't matter how many there are.
    if has_visits and heading is :date | :status | :diameter | :girth { continue }
    if column_for(header, heading, edition) is some(index) { headings[index] = heading }
  }

  headings
}

fn column_for(header: Line, heading: Heading, edition: Edition) -> Size? {
  claim if edition is :current { fails == is_tied(header.cells, heading) }
  claim if succeeds and edition is :current { result == column_of(header.cells, heading) }
  claim if succeeds and result is some(index) {
    index < header.cells.size and read_heading(header.cells[index]) == heading
  }

  if edition.had(:reads_leftmost_column) {
    return header.cells.find_where(cell => read_heading(cell) == heading)
  }

  best = best_for(header.cells, :known(heading), edition: edition)
  if best.size > 1 { fail header.problem(tie_message(best, heading.name)) }
  header.cells.find(try best.first())
}

fn quoted(titles: [Text]) -> Text { titles.map(title => "“{title}”").join(" and ") }

fn tie_message(titles: [Text], thing: Str) -> Text {
  (how_many, which) = if titles.size == 2 { ("both", "one") } else { ("all", "all but one") }
  "{quoted(titles)} could {how_many} be the {thing}. Rename or remove {which}."
}

fn undated_columns(header: Line, headings: [Heading?]) -> List<ValueColumn> {
  var values = List<ValueColumn>()
  for heading in [Heading.diameter, Heading.girth] {
    index = headings.find(heading) else continue
    values.push(ValueColumn { index, date: none, is_girth: heading is :girth })
  }

  if values.is_empty() {
    fail header.problem("No column is headed “DBH”, “DAP” or “CAP”, or by a visit’s date.")
  }

  if headings.find(:date) is none { fail header.problem("No column is headed “date” or “year”.") }
  values
}

// They're in the order of the sheet.
fn Layout.read_columns(self) -> List<ReadColumn> {
  claim if @is_by_heading() and @area == area_column(@titles) {
    every column: ReadColumn { result.has(column) == is_read(@titles, column) }
  }

  named = Heading.all
    .filter(heading => heading is not :diameter | :girth)
    .filter_map(heading => some(ReadColumn {
      index: try @headings.find(heading),
      role: :known(heading),
    }))

  sizes = @values.map(it => ReadColumn {
    index: it.index,
    role: :known(if it.is_girth { :girth } else { :diameter }),
    visit: it.date,
  })

  heights = @values.filter_map(it => some(ReadColumn {
    index: try @heights.get(it.date),
    role: :height,
    visit: it.date,
  }))

  area: List<ReadColumn> = if @area is some(index) {
    [ReadColumn { index, role: :area }]
  } else {
    []
  }

  // Each list has just the columns that are read in its roles.
  prove every it: ReadColumn {
    not @is_by_heading()
      or named.has(it)
        == (it.role is :known(h) and h is not :diameter | :girth and is_read(@titles, it))
  }

  prove every it: ReadColumn {
    not @is_by_heading()
      or sizes.has(it) == (it.role is :known(:diameter | :girth) and is_read(@titles, it))
  }

  prove every it: ReadColumn {
    not @is_by_heading() or heights.has(it) == (it.role is :height and is_read(@titles, it))
  }

  Set.of(named + sizes + heights + area).keys().sorted_by(column => column.index)
}

fn unused_columns(header: Line, used: [ReadColumn], lines: [Line]) -> List<Text> {
  claim lists_the_rest(result, header.cells, used)

  var names = List<Text>()
  for index, title in header.cells {
    if used.any(column => column.index == index) { continue }
    if title == "" and lines.all(line => line.cell(index) == "") { continue }
    names.push(if title == "" { "column {index + 1} (no heading)" } else { title })
  }

  names
}

fn Layout.is_dead_status(self, status: Str) -> Bool {
  if @edition.had(:misses_standing_dead) and cells.says_standing_dead(status) { return false }
  cells.says_dead(status)
}

fn Layout.other_statuses(self, lines: [Line]) -> Map<Text, Int> {
  var counts = Map<Text, Int>()
  for line in lines { counts.get_or_insert(@cell(line, :status), 0) += 1 }
  counts.retain((status, _) => status != "" and not @is_dead_status(status))
  counts
}

fn Layout.areas(self, lines: [Line]) -> Map<Text, List<Cell>> {
  var areas = Map<Text, List<Cell>>()
  for line in lines {
    text = line.cell(@area)
    if cells.says_nothing(text) { continue }
    areas.get_or_insert(@plot(line), []).push(Cell { line: line.number, text })
  }

  areas
}

fn Layout.value_titles(self) -> List<Text> { @values.map(column => @titles[column.index]) }

fn Layout.unit_problem(self, header: Line) -> Problem? {
  titles = @value_titles().filter(title => not units.allows_centimeters(title))
  if titles.is_empty() { return none }
  header.problem(
    "Sizes have to be in centimeters. Convert the values and change the heading of {quoted(titles)}."
  )
}

fn Layout.girth_problem(self, header: Line) -> Problem? {
  girths = @values.filter(column => column.is_girth).map(column => @titles[column.index])
  titles = girths.filter(title => mentions(title, :diameter))
  if titles.is_empty() { return none }
  header.problem(
    "{quoted(titles)} could hold diameters or girths. Keep the word for just one of them."
  )
}

fn Layout.rival_problem(self, header: Line) -> Problem? {
  if @edition.had(:accepts_rival_heights) { return none }
  for column in @values {
    best = best_for(@titles, :height, visit: column.date, edition: @edition)
    if best.size > 1 { return header.problem(tie_message(best, "height")) }
  }

  areas = best_for(@titles, :area, edition: @edition)
  if areas.size > 1 { header.problem(tie_message(areas, "plot’s area")) } else { none }
}

// Stand 1-2 with plot 3 has the same name as stand 1 with plot 2-3.
fn Layout.name_problem(self, lines: [Line]) -> Problem? {
  claim if succeeds and result is none and @is_by_heading() { keeps_plots_apart(@titles, lines) }

  var places = Map<Text, (Text, Text)>()
  for done, line in lines {
    invariant if @is_by_heading() {
      every earlier in lines[..done] {
        places.get(earlier.plot_name(@titles)) == (@cell(earlier, :stand), @cell(earlier, :plot))
      }
    }

    name = @plot(line)
    place = (@cell(line, :stand), @cell(line, :plot))
    if places.get(name) is some(other) and other != place {
      stands = quoted([other.0, place.0])
      return line.problem(
        "Stands {stands} would each have a plot named “{name}”. Rename one of them."
      )
    }

    places[name] = place
  }

  none
}

// A sheet may have a girth beside the diameter that was worked out from it. That's one measurement.
fn Layout.is_repeated(self, line: Line, column: ValueColumn) -> Bool {
  claim if @is_by_heading()
      and @values.has(column)
      and not cells.says_nothing(line.cell(column.index)) {
    result != line.measures(@titles, column)
  }

  column.is_girth and @values.any(other => {
    not other.is_girth
      and other.date == column.date
      and not cells.says_nothing(line.cell(other.index))
  })
}

fn Layout.girths_beside(self, line: Line, column: ValueColumn) -> List<Text> {
  claim if @is_by_heading() { line.has_girths_beside(@titles, column, result) }

  if column.is_girth { return [] }
  var girths = List<Text>()
  for other in @values {
    girth = line.cell(other.index)
    if other.is_girth and other.date == column.date and not cells.says_nothing(girth) {
      girths.push(girth)
    }
  }

  girths
}

// If a line has two values for one visit, the first gets the height. Were it given to both, a
// verdict could leave two trees with it.
fn Layout.height_beside(self, line: Line, column: ValueColumn) -> Text {
  claim if @is_by_heading() and @values.has(column) {
    line.has_height_beside(@titles, column, result)
  }

  index = @heights.get(column.date) else return ""
  is_second = @values.any(other => {
    other.index < column.index
      and other.date == column.date
      and not cells.says_nothing(line.cell(other.index))
      and not @is_repeated(line, other)
  })

  if is_second { "" } else { line.cell(index) }
}

fn unusable_heights(records: [Record]) -> List<Cell> {
  records
    .filter(it => not cells.says_no_height(it.height) and cells.read_height(it.height) is none)
    .map(record => Cell { line: record.line, text: record.height })
}

// Those with neither a size nor a dead mark beside them.
fn Layout.stray_heights(self, line: Line) -> List<Cell> {
  var strays = List<Cell>()
  for date, index in @heights {
    height = line.cell(index)
    if cells.says_no_height(height) { continue }
    has_value = @values.any(it => it.date == date and not cells.says_nothing(line.cell(it.index)))
    if not has_value and not @is_dead_status(@cell(line, :status)) {
      strays.push(Cell { line: line.number, text: height })
    }
  }

  strays
}

fn Layout.check_zero(self, line: Line, diameter: Str, girths: [Text]) {
  if @edition.had(:accepts_zero_beside_girth) { return }
  if cells.is_zero(diameter)
      and girths.first_where(girth => cells.is_above_zero(girth)) is some(girth) {
    fail line.problem(
      "A diameter of 0 would mean a dead tree, but the girth beside it is “{girth}”. Correct one of them."
    )
  }
}

fn Layout.cell(self, line: Line, heading: Heading) -> Text { line.cell(@headings.find(heading)) }

// Returns none if there's no such column.
fn Layout.number(self, line: Line, heading: Heading) -> Int? {
  cell = line.cell(try @headings.find(heading))
  number = cells.read_number(cell)
    else fail line.problem("The {heading.name} “{cell}” isn’t a whole number.")
  number
}

// Plots are often numbered from 1 in each stand.
fn Layout.plot(self, line: Line) -> Text {
  claim if succeeds and @is_by_heading() { result == line.plot_name(@titles) }

  var parts = List<Text>()
  for heading in [Heading.stand, Heading.plot] {
    part = line.cell(@headings.find(heading) else continue)
    if part.is_empty() { fail line.problem("The {heading.name} is blank.") }
    parts.push(part)
  }

  if parts.is_empty() { "1" } else { parts.join("-") }
}

fn Layout.date(self, line: Line) -> Date {
  cell = @cell(line, :date)
  cells.read_date(cell)
    else fail line.problem("“{cell}” isn’t a year, or a date such as 31/03/2025.")
}

// The tree that a line is about.
data Place { plot: Text, row: Int, position: Int?, number: Int }

fn Layout.place(self, line: Line) -> Place {
  claim if succeeds and @is_by_heading() { result.is_from(@titles, line) }

  number = @number(line, :tree) else panic("a layout has a column of trees")
  Place {
    plot: @plot(line),
    row: @number(line, :row) else 1,
    position: @number(line, :position),
    number,
  }
}

// A status only counts on a line that's about one visit, and then it outranks a diameter, since
// some crews measure dead trees too.
fn Layout.records(self, line: Line) -> List<Record> {
  claim if succeeds and @is_by_heading() {
    every record in result { record.is_from_line(@titles, line) }
  }

  claim if succeeds and @is_by_heading() { covers(result, @titles, line) }

  if line.cells.size > @headings.size and line.cells[@headings.size..].any(cell => cell != "") {
    fail line.problem("There are more cells than headings. Has a decimal comma split a number?")
  }

  place = @place(line)
  status = @cell(line, :status)
  is_blank = @values.all(column => cells.says_nothing(line.cell(column.index)))
  var records = List<Record>()
  for done, column in @values {
    invariant if @is_by_heading() {
      every record in records { record.is_from_line(@titles, line) }
    }

    invariant if @is_by_heading() {
      every earlier in @values[..done] {
        not line.measures(@titles, earlier)
          or any record in records { record.is_from(@titles, line, earlier) }
      }
    }

    invariant if @is_by_heading() and line.is_marked_dead(@titles) and is_blank { done == 0 }

    is_dead = column.date is none and @is_dead_status(status)
    prove if @is_by_heading() {
      holds_values(@titles, column) and is_dead == line.is_marked_dead(@titles)
    }

    if cells.says_nothing(line.cell(column.index)) and not (is_dead and is_blank) { continue }
    if @is_repeated(line, column) { continue }

    records.push(@record(line, column, place, is_dead))
    if is_blank { break }
  }

  prove if @is_by_heading() and not is_blank {
    any column in @values { line.measures(@titles, column) }
  }

  records
}

fn Layout.record(self, line: Line, column: ValueColumn, place: Place, is_dead: Bool) -> Record {
  claim if succeeds
      and @is_by_heading()
      and @values.has(column)
      and place.is_from(@titles, line)
      and is_dead == line.is_marked_dead(@titles) {
    result.is_from(@titles, line, column)
  }

  (value, status) = (line.cell(column.index), @cell(line, :status))
  text = if is_dead { Text("{value} {status}".trim()) } else { value }
  reading = cells.read_reading(if is_dead { status } else { value }, column.is_girth)
    else fail line.problem("“{value}” isn’t a size in centimeters, or “dead”.")
  date = column.date else @date(line)
  girths_beside = @girths_beside(line, column)
  if not is_dead { @check_zero(line, value, girths_beside) }
  Record {
    plot: place.plot,
    row: place.row,
    position: place.position,
    number: place.number,
    date,
    line: line.number,
    text,
    is_girth: column.is_girth,
    girths_beside,
    height: @height_beside(line, column),
    reading,
  }
}
