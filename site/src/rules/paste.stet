// Reads the text that a forester pastes. It has either a line for each measurement, or a line for
// each tree with a column for each visit.
import csv
import time { Date }
import ./cells { Cell }
import ./columns { best_for, column_of, is_tied }
import ./editions { Edition }
import ./headings { Heading, Role, is_roughly_dated, mentions, read_heading, read_visit_heading }
import ./reading { Reading }
import ./units

part paste/lines, paste/layout, paste/records, paste/refusals, paste/findings, proofs/paste

// One measurement, and whose it's said to be.
pub data Record {
  plot: Text,
  row: Int,
  position: Int?,
  number: Int,
  date: Date,
  line: Int,
  text: Text,
  is_girth: Bool,
  girths_beside: List<Text>,
  height: Text,
  reading: Reading,
}

pub data Problem { line: Int, message: Text }

// Each of the `titles` is among either the `read_columns` or the `unused_columns`.
// `rough_visits` has the headings that may give more of a date than the year which was read.
// `other_statuses` has each status that isn't taken as dead, and its number of lines.
// `unusable_heights` are kept in their records, but `stray_heights` have none to be kept in.
// `areas` has what each plot's lines give as its area, by the plot's name.
pub data Paste {
  records: List<Record> = [],
  problems: List<Problem> = [],
  titles: List<Text> = [],
  read_columns: List<ReadColumn> = [],
  unused_columns: List<Text> = [],
  rough_visits: List<Text> = [],
  other_statuses: Map<Text, Int> = Map(),
  unusable_heights: List<Cell> = [],
  stray_heights: List<Cell> = [],
  areas: Map<Text, List<Cell>> = Map(),
}

// Every line that can't be read is reported, so that none is dropped unseen.
pub fn read(text: Str, edition: Edition = :current) -> Paste {
  claim if edition is :current and result.problems.is_empty() and split_lines(text) returns lines {
    are_records_of(result.records, lines)
      and (lines.is_empty() or lists_columns(result, lines[0].cells))
  }

  read_lines(split_lines(text), edition) catch problem { Paste { problems: [problem] } }
}

fn read_lines(lines: [Line], edition: Edition) -> Paste {
  claim if succeeds and edition is :current and result.problems.is_empty() {
    are_records_of(result.records, lines)
  }

  claim if succeeds and edition is :current and not lines.is_empty() {
    lists_columns(result, lines[0].cells)
  }

  header = lines.first() else return Paste {}
  layout = read_layout(header, edition)
  var paste = Paste {}
  for done, line in lines[1..] {
    invariant if edition is :current {
      every record in paste.records {
        any earlier in lines[1..] { record.is_from_line(header.cells, earlier) }
      }
    }

    invariant if edition is :current and paste.problems.is_empty() {
      every earlier in lines[1..][..done] { covers(paste.records, header.cells, earlier) }
    }

    records = layout.records(line) catch problem {
      paste.problems.push(problem)
      continue
    }

    prove every record in records {
      edition is not :current or record.is_from_line(header.cells, lines[1..][done])
    }

    prove every earlier in lines[1..][..done + 1] {
      if edition is :current and paste.problems.is_empty() {
        covers(paste.records + records, header.cells, earlier)
      }
    } by {
      more_records_still_cover(paste.records, records, header.cells, earlier)
    }

    paste.records.append(records)
  }

  if paste == Paste {} {
    fail header.problem("There are no measurements under these headings.")
  }

  if paste.problems.is_empty() {
    paste.areas = layout.areas(lines[1..])
    doubt = layout.unit_problem(header)
      else layout.girth_problem(header)
      else layout.rival_problem(header)
      else run_on_problem(lines[1..])
      else layout.name_problem(lines[1..])
    if doubt is some(problem) { paste.problems.push(problem) }
  }

  paste.titles = header.cells
  paste.read_columns = layout.read_columns()
  paste.unused_columns = unused_columns(header, paste.read_columns, lines[1..])
  paste.rough_visits = layout.value_titles().filter(is_roughly_dated)
  paste.other_statuses = layout.other_statuses(lines[1..])
  paste.unusable_heights = unusable_heights(paste.records)
  paste.stray_heights = lines[1..].flat_map(line => layout.stray_heights(line))
  paste
}
