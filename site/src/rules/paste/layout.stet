// Chooses the columns to read, from the line of headings.
part of paste

// A column of measurements. If it has no date of its own, each line has one.
data ValueColumn { index: Size, date: Date?, is_girth: Bool }

// `headings` has none for a column that's passed over, or that holds one visit. `heights` has
// the column of heights that goes with each date in `values`, if there is one.
data Layout {
  edition: Edition,
  titles: List<Text>,
  headings: List<Heading?>,
  values: List<ValueColumn>,
  heights: Map<Date?, Size>,
  area: Size?,
}

fn Layout.cell(self, line: Line, heading: Heading) -> Text { line.cell(@headings.find(heading)) }

fn Layout.value_titles(self) -> List<Text> { @values.map(column => @titles[column.index]) }

fn read_layout(header: Line, edition: Edition) -> Layout {
  claim if succeeds and edition is :current {
    result.titles == header.cells
      and result.is_by_heading()
      and result.area == area_column(header.cells)
  }

  var values = visit_columns(header, edition)
  headings = choose_headings(header, edition, not values.is_empty())
  if headings.find(:tree) is none {
    fail header.problem("No column is headed “tree” or “árvore”.")
  }

  if values.is_empty() { values = undated_columns(header, headings) }
  heights = height_columns(header.cells, values, edition)
  area = only_column(header.cells, best_for(header.cells, :area, edition: edition))
  Layout { edition, titles: header.cells, headings, values, heights, area }
}

fn visit_columns(header: Line, edition: Edition) -> List<ValueColumn> {
  claim if edition is :current {
    every column: ValueColumn {
      result.has(column) == (column.date is not none and holds_values(header.cells, column))
    }
  }

  claim if edition is :current { result.is_empty() != has_visit_columns(header.cells) }

  var values = List<ValueColumn>()
  for index, cell in header.cells {
    date = read_visit_heading(cell) else continue

    // Girths have the same bars as diameters.
    if columns.is_barred(cell, :known(:diameter), edition: edition) { continue }
    values.push(ValueColumn { index, date, is_girth: read_heading(cell) is some(:girth) })
  }

  values
}

fn choose_headings(header: Line, edition: Edition, has_visits: Bool) -> List<Heading?> {
  proved require edition is not :current or has_visits == has_visit_columns(header.cells)
  claim if succeeds and edition is :current {
    every heading: Heading { is_chosen(result, header.cells, heading) }
  }

  var headings: List<Heading?> = List.filled(header.cells.size, none)
  for done, heading in Heading.all {
    invariant every index, found in headings {
      found is none
        or (found == read_heading(header.cells[index])
          and found is some(chosen)
          and Int(chosen) < done)
    }

    invariant every earlier: Heading {
      edition is not :current or Int(earlier) >= done or is_chosen(headings, header.cells, earlier)
    }

    // With a column for each visit these aren't read, so it doesn't matter how many there are.
    if has_visits and heading is :date | :status | :diameter | :girth { continue }
    if column_for(header, heading, edition) is some(index) { headings[index] = heading }
  }

  headings
}

fn column_for(header: Line, heading: Heading, edition: Edition) -> Size? {
  claim if edition is :current { fails == is_tied(header.cells, heading) }
  claim if succeeds and edition is :current { result == column_of(header.cells, heading) }
  claim if succeeds and result is some(index) {
    index < header.cells.size and read_heading(header.cells[index]) == heading
  }

  if edition.had(:reads_leftmost_column) {
    return header.cells.find_where(cell => read_heading(cell) == heading)
  }

  best = best_for(header.cells, :known(heading), edition: edition)
  if best.size > 1 { fail header.problem(tie_message(best, heading.name)) }
  header.cells.find(try best.first())
}

fn undated_columns(header: Line, headings: [Heading?]) -> List<ValueColumn> {
  var values = List<ValueColumn>()
  for heading in [Heading.diameter, Heading.girth] {
    index = headings.find(heading) else continue
    values.push(ValueColumn { index, date: none, is_girth: heading is :girth })
  }

  if values.is_empty() {
    fail header.problem("No column is headed “DBH”, “DAP” or “CAP”, or by a visit’s date.")
  }

  if headings.find(:date) is none { fail header.problem("No column is headed “date” or “year”.") }
  values
}

fn height_columns(titles: [Text], values: [ValueColumn], edition: Edition) -> Map<Date?, Size> {
  claim if edition is :current { are_height_columns(result, titles, values) }

  var heights = Map<Date?, Size>()
  for column in values {
    invariant if edition is :current {
      every date, index in heights { height_column(titles, date) == index }
    }

    best = best_for(titles, :height, visit: column.date, edition: edition)
    if only_column(titles, best) is some(index) { heights[column.date] = index }
  }

  heights
}

// Returns none for a tie, which `rival_problem` reports.
fn only_column(titles: [Text], best: [Text]) -> Size? {
  [title] = best else return none
  titles.find(title)
}
