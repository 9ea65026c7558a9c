// Reads the text that a forester pastes. It has either a line for each measurement, or a line for
// each tree with a column for each visit.
import csv
import time { Date }
import ./cells { Cell }
import ./columns { best_for, column_of, is_tied }
import ./editions { Edition }
import ./headings { Heading, Role, is_roughly_dated, mentions, read_heading, read_visit_heading }
import ./reading { Reading }
import ./units

part paste/lines, paste/layout, paste/records, paste/refusals, paste/findings, proofs/paste

// One measurement, and whose it's said to be.
pub data Record {
  plot: Text,
  row: Int,
  position: Int?,
  number: Int,
  date: Date,
  line: Int,
  text: Text,
  is_girth: Bool,
  girths_beside: List<Text>,
  height: Text,
  reading: Reading,
}

pub data Problem { line: Int, message: Text }

// It's refused if it has `problems`, though it may have records even so. `areas` has what each
// plot's lines give as its area, by the plot's name.
pub data Paste {
  records: List<Record> = [],
  problems: List<Problem> = [],
  areas: Map<Text, List<Cell>> = Map(),
  findings: Findings = Findings {},
}

pub fn read(text: Str, edition: Edition = :current) -> Paste {
  claim if edition is :current and result.problems.is_empty() and split_lines(text) returns lines {
    are_records_of(result.records, lines)
      and (lines.is_empty() or lists_columns(result.findings, lines[0].cells))
  }

  read_lines(split_lines(text), edition) catch problem { Paste { problems: [problem] } }
}

fn read_lines(lines: [Line], edition: Edition) -> Paste {
  claim if succeeds and edition is :current and result.problems.is_empty() {
    are_records_of(result.records, lines)
  }

  claim if succeeds and edition is :current and not lines.is_empty() {
    lists_columns(result.findings, lines[0].cells)
  }

  header = lines.first() else return Paste {}
  (layout, body) = (read_layout(header, edition), lines[1..])
  var paste = layout.read_body(body)

  // Each size or dead mark gives either a record or a problem, so here the lines have none.
  if paste.records.is_empty() and paste.problems.is_empty() {
    fail header.problem("There are no measurements under these headings.")
  }

  // These refusals come after the records are made, since an earlier edition may have accepted the
  // text, and its verdicts are about those records. They and the areas need each line to be
  // readable.
  if paste.problems.is_empty() {
    paste.areas = layout.areas(body)
    if layout.refusal(header, body) is some(problem) { paste.problems.push(problem) }
  }

  paste.findings = layout.findings(body, paste.records)
  paste
}
