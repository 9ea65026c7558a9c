// Splits the text into lines and cells.
part of paste

data Line { number: Int, cells: List<Text>, is_run_on: Bool }

fn Line.problem(self, message: Str) -> Problem { Problem { line: @number, message } }

fn Line.cell(self, index: Size?) -> Text { @cells.get(index else return "") else "" }

fn split_lines(text: Str) -> List<Line> {
  separator = csv.guess_separator(text)
  repaired = csv.repair(text, separator, csv.Leniency { quotes: :allow_bare })
  var reader = csv.reader(repaired, separator), lines = List<Line>()
  loop {
    has_row = reader.next() catch e {
      fail Problem { line: e.line, message: "A quotation mark or a line break is out of place." }
    }

    if not has_row { return lines }
    if reader.row.all(cell => cell.is_blank()) { continue }
    lines.push(Line {
      number: reader.line,
      cells: reader.row.map(cell => Text(cell.trim())),
      is_run_on: reader.row.any(cell => hides_a_line(cell, separator)),
    })
  }
}

// Two ditto marks quote all that's between them. A note may run over several lines too, but it
// hardly has a separator and a cell that could be a tree's number.
fn hides_a_line(cell: Str, separator: csv.Separator) -> Bool {
  cell.has('\n') and cell.has(separator) and cell.lines().any(line => {
    line.split(separator).list().any(part => cells.read_number(part.trim()) is not none)
  })
}
