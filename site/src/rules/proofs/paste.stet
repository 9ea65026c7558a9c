// What it means for records to be those of a paste. The claims in paste.stet are in these terms.
part of paste

spec fn visit_of(title: Text) -> Date? {
  if columns.is_barred(title, :known(:diameter)) { none } else { read_visit_heading(title) }
}

spec fn has_visit_columns(titles: [Text]) -> Bool {
  any title in titles { visit_of(title) is not none }
}

spec fn is_needed(titles: [Text], heading: Heading) -> Bool {
  heading is not :date | :status | :diameter | :girth or not has_visit_columns(titles)
}

// The measurements are under each visit's date, or else under the best diameter and girth.
spec fn holds_values(titles: [Text], column: ValueColumn) -> Bool {
  title = titles.get(column.index) else return false
  if column.date is none {
    not has_visit_columns(titles)
      and column_of(titles, if column.is_girth { :girth } else { :diameter }) == column.index
  } else {
    column.date == visit_of(title) and column.is_girth == (read_heading(title) is some(:girth))
  }
}

spec fn is_chosen(headings: [Heading?], titles: [Text], heading: Heading) -> Bool {
  if is_needed(titles, heading) {
    not is_tied(titles, heading) and headings.find(heading) == column_of(titles, heading)
  } else {
    headings.find(heading) is none
  }
}

// The column under the best heading for this visit's heights, where there's just one.
spec fn height_column(titles: [Text], visit: Date?) -> Size? {
  only_column(titles, best_for(titles, :height, visit: visit))
}

spec fn are_height_columns(
  heights: Map<Date?, Size>,
  titles: [Text],
  values: [ValueColumn],
) -> Bool {
  opaque

  every column in values {
    heights.get(column.date) == height_column(titles, column.date)
  }
}

spec fn Layout.is_by_heading(self) -> Bool {
  opaque

  @edition is :current
    and @values.size > 0
    and (every heading: Heading { is_chosen(@headings, @titles, heading) })
    and (every column: ValueColumn { @values.has(column) == holds_values(@titles, column) })
    and are_height_columns(@heights, @titles, @values)
}

// Whether the records take this from that column, by the same terms as `are_records_of` uses.
spec fn is_read(titles: [Text], column: ReadColumn) -> Bool {
  opaque

  (index, visit) = (column.index, column.visit)
  match column.role {
    :known(:diameter) => holds_values(titles, ValueColumn { index, date: visit, is_girth: false })
    :known(:girth) => holds_values(titles, ValueColumn { index, date: visit, is_girth: true })
    :known(heading) =>
      visit is none and is_needed(titles, heading) and column_of(titles, heading) == index
    :height => height_column(titles, visit) == index
      and any sizes: ValueColumn { holds_values(titles, sizes) and sizes.date == visit }
    :area => visit is none and area_column(titles) == index
  }
}

spec fn area_column(titles: [Text]) -> Size? { only_column(titles, best_for(titles, :area)) }

// The columns that are listed as read are just those that are. Every other heading is listed as
// unused.
spec fn lists_columns(findings: Findings, titles: [Text]) -> Bool {
  findings.titles == titles
    and (every column: ReadColumn { findings.read_columns.has(column) == is_read(titles, column) })
    and lists_the_rest(findings.unused_columns, titles, findings.read_columns)
}

spec fn lists_the_rest(names: [Text], titles: [Text], used: [ReadColumn]) -> Bool {
  opaque

  every index, title in titles {
    title == "" or names.has(title) or any column in used { column.index == index }
  }
}

// The cell under the best heading for this, if there's such a column.
spec fn Line.under(self, titles: [Text], heading: Heading) -> Text? {
  @cell(try column_of(titles, heading))
}

spec fn Line.number_under(self, titles: [Text], heading: Heading) -> Int? {
  cells.read_number(try @under(titles, heading))
}

spec fn Line.status(self, titles: [Text]) -> Text { @under(titles, :status) else "" }

spec fn Line.is_marked_dead(self, titles: [Text]) -> Bool {
  not has_visit_columns(titles) and cells.says_dead(@status(titles))
}

spec fn Line.plot_name(self, titles: [Text]) -> [u8] {
  match (@under(titles, :stand), @under(titles, :plot)) {
    (some(stand), some(plot)) => "{stand}-{plot}".bytes
    (some(name), none) | (none, some(name)) => name.bytes
    (none, none) => "1".bytes
  }
}

// These are just the girths that the line has for the same visit as this column's diameter.
spec fn Line.has_girths_beside(self, titles: [Text], column: ValueColumn, girths: [Text]) -> Bool {
  opaque

  (every other: ValueColumn {
    not @is_girth_beside(titles, column, other) or girths.has(@cell(other.index))
  })
    and every girth in girths {
      any other: ValueColumn {
        @is_girth_beside(titles, column, other) and @cell(other.index) == girth
      }
    }
}

spec fn Line.is_girth_beside(
  self,
  titles: [Text],
  column: ValueColumn,
  other: ValueColumn,
) -> Bool {
  holds_values(titles, other)
    and other.is_girth
    and not column.is_girth
    and other.date == column.date
    and not cells.says_nothing(@cell(other.index))
}

// It's the line's height for this column's visit, which only that visit's first value has.
spec fn Line.has_height_beside(self, titles: [Text], column: ValueColumn, height: Text) -> Bool {
  opaque

  is_second = any other: ValueColumn {
    @measures(titles, other) and other.date == column.date and other.index < column.index
  }

  if is_second { height == "" } else { height == @cell(height_column(titles, column.date)) }
}

spec fn NamedTree.is_from(self, titles: [Text], line: Line) -> Bool {
  opaque

  @plot == line.plot_name(titles)
    and @number == line.number_under(titles, :tree)
    and @row == (line.number_under(titles, :row) else 1)
}

// The record is what this line has in this column, and is for the plot, tree and date that it
// names.
spec fn Record.is_from(self, titles: [Text], line: Line, column: ValueColumn) -> Bool {
  opaque

  value = line.cell(column.index)
  @line == line.number
    and @plot == line.plot_name(titles)
    and @number == line.number_under(titles, :tree)
    and @row == (line.number_under(titles, :row) else 1)
    and @date
      == if column.date is none {
        cells.read_date(line.under(titles, :date) else "")
      } else {
        column.date
      }
    and @is_girth == column.is_girth
    and line.has_girths_beside(titles, column, @girths_beside)
    and line.has_height_beside(titles, column, @height)
    and if line.is_marked_dead(titles) {
      @text == "{value} {line.status(titles)}".trim() and @reading is :dead
    } else {
      @text == value and @reading == cells.read_reading(value, column.is_girth)
    }
}

// Whether the line has a value here, other than a girth with its diameter beside it.
spec fn Line.measures(self, titles: [Text], column: ValueColumn) -> Bool {
  opaque

  holds_values(titles, column)
    and not cells.says_nothing(@cell(column.index))
    and not (column.is_girth and any other: ValueColumn {
      holds_values(titles, other)
        and not other.is_girth
        and other.date == column.date
        and not cells.says_nothing(@cell(other.index))
    })
}

spec fn Record.is_from_line(self, titles: [Text], line: Line) -> Bool {
  opaque

  any column: ValueColumn {
    holds_values(titles, column)
      and (line.is_marked_dead(titles) or line.measures(titles, column))
      and @is_from(titles, line, column)
  }
}

spec fn covers(records: [Record], titles: [Text], line: Line) -> Bool {
  opaque

  (not line.is_marked_dead(titles) or any record in records { record.is_from_line(titles, line) })
    and every column: ValueColumn {
      not line.measures(titles, column)
        or any record in records { record.is_from(titles, line, column) }
    }
}

proof fn more_records_still_cover(records: [Record], more: [Record], titles: [Text], line: Line) {
  require covers(records, titles, line) or covers(more, titles, line)
  claim covers(records + more, titles, line)
}

// Whatever is written in a column of sizes is in one of its line's records: as the value, or else
// as a girth beside that visit's diameter.
pub proof fn no_size_is_lost(records: [Record], titles: [Text], line: Line, column: ValueColumn) {
  require covers(records, titles, line) and holds_values(titles, column)
  require not cells.says_nothing(line.cell(column.index))
  claim any record in records {
    record.is_from(titles, line, column)
      or (record.girths_beside.has(line.cell(column.index)) and any other: ValueColumn {
        other.date == column.date and record.is_from(titles, line, other)
      })
  }

  // A girth that isn't read has a diameter beside it, which is.
  prove line.measures(titles, column) or any other: ValueColumn {
    line.measures(titles, other) and line.is_girth_beside(titles, other, column)
  }
}

// Lines only go to the same plot if they have the same stand and plot.
spec fn keeps_plots_apart(titles: [Text], lines: [Line]) -> Bool {
  opaque

  every line in lines {
    every other in lines {
      line.plot_name(titles) != other.plot_name(titles)
        or (line.under(titles, :stand) == other.under(titles, :stand)
          and line.under(titles, :plot) == other.under(titles, :plot))
    }
  }
}

// No heading is tied, no plots are merged, no record is made up, and no measurement is left out.
spec fn are_records_of(records: [Record], lines: [Line]) -> Bool {
  titles = lines.first()?.cells else return records.is_empty()
  (every heading: Heading {
    not (is_needed(titles, heading) and is_tied(titles, heading))
  })
    and keeps_plots_apart(titles, lines[1..])
    and (every record in records {
      any line in lines[1..] { record.is_from_line(titles, line) }
    })
    and every line in lines[1..] { covers(records, titles, line) }
}
