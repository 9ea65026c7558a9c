// Gathers what the dialog tells her before she accepts a paste.
part of paste

// A column that's read, and as what. It has a `visit` if that's read from its heading too.
pub data ReadColumn { index: Size, role: Role, visit: Date? = none }

// Each of the `titles` is among either the `read_columns` or the `unused_columns`.
// `rough_visits` has the headings that may give more of a date than the year which was read.
// `other_statuses` has each status that isn't taken as dead, and its number of lines.
// `unusable_heights` are kept in their records, but `stray_heights` have none to be kept in.
pub data Findings {
  titles: List<Text> = [],
  read_columns: List<ReadColumn> = [],
  unused_columns: List<Text> = [],
  rough_visits: List<Text> = [],
  other_statuses: Map<Text, Int> = Map(),
  unusable_heights: List<Cell> = [],
  stray_heights: List<Cell> = [],
}

fn Layout.findings(self, lines: [Line], records: [Record]) -> Findings {
  claim if @is_by_heading() and @area == area_column(@titles) { lists_columns(result, @titles) }

  read_columns = @read_columns()
  Findings {
    titles: @titles,
    read_columns,
    unused_columns: unused_columns(@titles, read_columns, lines),
    rough_visits: @value_titles().filter(is_roughly_dated),
    other_statuses: @other_statuses(lines),
    unusable_heights: unusable_heights(records),
    stray_heights: lines.flat_map(line => @stray_heights(line)),
  }
}

// They're in the order of the sheet.
fn Layout.read_columns(self) -> List<ReadColumn> {
  claim if @is_by_heading() and @area == area_column(@titles) {
    every column: ReadColumn { result.has(column) == is_read(@titles, column) }
  }

  area: List<ReadColumn> = if @area is some(index) {
    [ReadColumn { index, role: :area }]
  } else {
    []
  }

  all = @listed_by_name() + @listed_sizes() + @listed_heights() + area
  Set.of(all).keys().sorted_by(column => column.index)
}

fn Layout.listed_by_name(self) -> List<ReadColumn> {
  claim if @is_by_heading() {
    every it: ReadColumn {
      result.has(it)
        == (it.role is :known(h) and h is not :diameter | :girth and is_read(@titles, it))
    }
  }

  Heading.all
    .filter(heading => heading is not :diameter | :girth)
    .filter_map(heading => some(ReadColumn {
      index: try @headings.find(heading),
      role: :known(heading),
    }))
}

fn Layout.listed_sizes(self) -> List<ReadColumn> {
  claim if @is_by_heading() {
    every it: ReadColumn {
      result.has(it) == (it.role is :known(:diameter | :girth) and is_read(@titles, it))
    }
  }

  @values.map(it => ReadColumn {
    index: it.index,
    role: :known(if it.is_girth { :girth } else { :diameter }),
    visit: it.date,
  })
}

fn Layout.listed_heights(self) -> List<ReadColumn> {
  claim if @is_by_heading() {
    every it: ReadColumn {
      result.has(it) == (it.role is :height and is_read(@titles, it))
    }
  }

  prove if @is_by_heading() {
    every column in @values {
      holds_values(@titles, column)
        and @heights.get(column.date) == height_column(@titles, column.date)
    }
  }

  @values.filter_map(it => some(ReadColumn {
    index: try @heights.get(it.date),
    role: :height,
    visit: it.date,
  }))
}

fn unused_columns(titles: [Text], used: [ReadColumn], lines: [Line]) -> List<Text> {
  claim lists_the_rest(result, titles, used)

  var names = List<Text>()
  for index, title in titles {
    if used.any(column => column.index == index) { continue }
    if title == "" and lines.all(line => line.cell(index) == "") { continue }
    names.push(if title == "" { "column {index + 1} (no heading)" } else { title })
  }

  names
}

fn Layout.other_statuses(self, lines: [Line]) -> Map<Text, Int> {
  var counts = Map<Text, Int>()
  for line in lines { counts.get_or_insert(@cell(line, :status), 0) += 1 }
  counts.retain((status, _) => status != "" and not @is_dead_status(status))
  counts
}

fn unusable_heights(records: [Record]) -> List<Cell> {
  records
    .filter(it => not cells.says_no_height(it.height) and cells.read_height(it.height) is none)
    .map(record => Cell { line: record.line, text: record.height })
}

// Those with neither a size nor a dead mark beside them.
fn Layout.stray_heights(self, line: Line) -> List<Cell> {
  var strays = List<Cell>()
  for date, index in @heights {
    height = line.cell(index)
    if cells.says_no_height(height) { continue }
    has_value = @values.any(it => it.date == date and not cells.says_nothing(line.cell(it.index)))
    if not has_value and not @is_dead_status(@cell(line, :status)) {
      strays.push(Cell { line: line.number, text: height })
    }
  }

  strays
}
