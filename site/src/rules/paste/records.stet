// Makes the records, a line at a time.
part of paste

// Every line that can't be read is reported, so that none is dropped unseen.
fn Layout.read_body(self, lines: [Line]) -> Paste {
  claim if @is_by_heading() {
    every record in result.records {
      any line in lines { record.is_from_line(@titles, line) }
    }
  }

  claim if @is_by_heading() and result.problems.is_empty() {
    every line in lines { covers(result.records, @titles, line) }
  }

  var paste = Paste {}
  for done, line in lines {
    invariant if @is_by_heading() {
      every record in paste.records {
        any earlier in lines { record.is_from_line(@titles, earlier) }
      }
    }

    invariant if @is_by_heading() and paste.problems.is_empty() {
      every earlier in lines[..done] { covers(paste.records, @titles, earlier) }
    }

    records = @records(line) catch problem {
      paste.problems.push(problem)
      continue
    }

    prove every record in records {
      not @is_by_heading() or record.is_from_line(@titles, lines[done])
    }

    prove every earlier in lines[..done + 1] {
      if @is_by_heading() and paste.problems.is_empty() {
        covers(paste.records + records, @titles, earlier)
      }
    } by {
      more_records_still_cover(paste.records, records, @titles, earlier)
    }

    paste.records.append(records)
  }

  paste
}

// A status only counts on a line that's about one visit, and then it outranks a diameter, since
// some crews measure dead trees too.
fn Layout.records(self, line: Line) -> List<Record> {
  claim if succeeds and @is_by_heading() {
    every record in result { record.is_from_line(@titles, line) }
  }

  claim if succeeds and @is_by_heading() { covers(result, @titles, line) }

  if line.cells.size > @headings.size and line.cells[@headings.size..].any(cell => cell != "") {
    fail line.problem("There are more cells than headings. Has a decimal comma split a number?")
  }

  tree = @named_tree(line)
  status = @cell(line, :status)
  is_blank = @values.all(column => cells.says_nothing(line.cell(column.index)))
  var records = List<Record>()
  for done, column in @values {
    invariant if @is_by_heading() {
      every record in records { record.is_from_line(@titles, line) }
    }

    invariant if @is_by_heading() {
      every earlier in @values[..done] {
        not line.measures(@titles, earlier)
          or any record in records { record.is_from(@titles, line, earlier) }
      }
    }

    invariant if @is_by_heading() and line.is_marked_dead(@titles) and is_blank { done == 0 }

    is_dead = column.date is none and @is_dead_status(status)
    prove if @is_by_heading() {
      holds_values(@titles, column) and is_dead == line.is_marked_dead(@titles)
    }

    // Without this, the search for the second invariant's proof takes a minute.
    prove if @is_by_heading() and line.measures(@titles, column) {
      not cells.says_nothing(line.cell(column.index)) and not is_blank
    }

    if cells.says_nothing(line.cell(column.index)) and not (is_dead and is_blank) { continue }
    if @is_repeated(line, column) { continue }

    records.push(@record(line, column, tree, is_dead))
    if is_blank { break }
  }

  prove if @is_by_heading() and not is_blank {
    any column in @values { line.measures(@titles, column) }
  }

  records
}

fn Layout.record(self, line: Line, column: ValueColumn, tree: NamedTree, is_dead: Bool) -> Record {
  claim if succeeds
      and @is_by_heading()
      and @values.has(column)
      and tree.is_from(@titles, line)
      and is_dead == line.is_marked_dead(@titles) {
    result.is_from(@titles, line, column)
  }

  (value, status) = (line.cell(column.index), @cell(line, :status))
  text = if is_dead { Text("{value} {status}".trim()) } else { value }
  reading = cells.read_reading(if is_dead { status } else { value }, column.is_girth)
    else fail line.problem("“{value}” isn’t a size in centimeters, or “dead”.")
  date = column.date else @date(line)
  girths_beside = @girths_beside(line, column)
  if not is_dead { @check_zero(line, value, girths_beside) }
  Record {
    plot: tree.plot,
    row: tree.row,
    position: tree.position,
    number: tree.number,
    date,
    line: line.number,
    text,
    is_girth: column.is_girth,
    girths_beside,
    height: @height_beside(line, column),
    reading,
  }
}

// The tree that a line is about.
data NamedTree { plot: Text, row: Int, position: Int?, number: Int }

fn Layout.named_tree(self, line: Line) -> NamedTree {
  claim if succeeds and @is_by_heading() { result.is_from(@titles, line) }

  number = @number(line, :tree) else panic("a layout has a column of trees")
  NamedTree {
    plot: @plot(line),
    row: @number(line, :row) else 1,
    position: @number(line, :position),
    number,
  }
}

// Returns none if there's no such column.
fn Layout.number(self, line: Line, heading: Heading) -> Int? {
  cell = line.cell(try @headings.find(heading))
  number = cells.read_number(cell)
    else fail line.problem("The {heading.name} “{cell}” isn’t a whole number.")
  number
}

// Plots are often numbered from 1 in each stand.
fn Layout.plot(self, line: Line) -> Text {
  claim if succeeds and @is_by_heading() { result == line.plot_name(@titles) }

  var parts = List<Text>()
  for heading in [Heading.stand, Heading.plot] {
    part = line.cell(@headings.find(heading) else continue)
    if part.is_empty() { fail line.problem("The {heading.name} is blank.") }
    parts.push(part)
  }

  if parts.is_empty() { "1" } else { parts.join("-") }
}

fn Layout.date(self, line: Line) -> Date {
  cell = @cell(line, :date)
  cells.read_date(cell)
    else fail line.problem("“{cell}” isn’t a year, or a date such as 31/03/2025.")
}

fn Layout.is_dead_status(self, status: Str) -> Bool {
  if @edition.had(:misses_standing_dead) and cells.says_standing_dead(status) { return false }
  cells.says_dead(status)
}

// A sheet may have a girth beside the diameter that was worked out from it. That's one measurement.
fn Layout.is_repeated(self, line: Line, column: ValueColumn) -> Bool {
  claim if @is_by_heading()
      and @values.has(column)
      and not cells.says_nothing(line.cell(column.index)) {
    result != line.measures(@titles, column)
  }

  column.is_girth and @values.any(other => {
    not other.is_girth
      and other.date == column.date
      and not cells.says_nothing(line.cell(other.index))
  })
}

fn Layout.girths_beside(self, line: Line, column: ValueColumn) -> List<Text> {
  claim if @is_by_heading() { line.has_girths_beside(@titles, column, result) }

  if column.is_girth { return [] }
  var girths = List<Text>()
  for other in @values {
    girth = line.cell(other.index)
    if other.is_girth and other.date == column.date and not cells.says_nothing(girth) {
      girths.push(girth)
    }
  }

  girths
}

fn Layout.check_zero(self, line: Line, diameter: Str, girths: [Text]) {
  if @edition.had(:accepts_zero_beside_girth) { return }
  if cells.is_zero(diameter)
      and girths.first_where(girth => cells.is_above_zero(girth)) is some(girth) {
    fail line.problem(
      "A diameter of 0 would mean a dead tree, but the girth beside it is “{girth}”. Correct one of them."
    )
  }
}

// If a line has two values for one visit, the first gets the height. Were it given to both, a
// verdict could leave two trees with it.
fn Layout.height_beside(self, line: Line, column: ValueColumn) -> Text {
  claim if @is_by_heading() and @values.has(column) {
    line.has_height_beside(@titles, column, result)
  }

  index = @heights.get(column.date) else return ""
  is_second = @values.any(other => {
    other.index < column.index
      and other.date == column.date
      and not cells.says_nothing(line.cell(other.index))
      and not @is_repeated(line, other)
  })

  if is_second { "" } else { line.cell(index) }
}

fn Layout.areas(self, lines: [Line]) -> Map<Text, List<Cell>> {
  var areas = Map<Text, List<Cell>>()
  for line in lines {
    text = line.cell(@area)
    if cells.says_nothing(text) { continue }
    areas.get_or_insert(@plot(line), []).push(Cell { line: line.number, text })
  }

  areas
}
