// The files that a forester takes away.
import csv
import ./records { clean_records }
import ./review { Review }

// Files are written as the paste was, so that the same spreadsheet can open them. Decimal commas
// go with semicolons between cells.
type Spreadsheet { has_decimal_comma: Bool, writer: csv.Writer }

fn Spreadsheet.new(reviews: [Review], headings: [Text]) -> Spreadsheet {
  has_decimal_comma = reviews.any(review => {
    review.written.visits.any(visit => visit.sheet.originals.any(it => it.text.has(',')))
  })

  // A name such as 3-4 has to be marked, or Excel would turn it into a date.
  formats = headings.map(heading => if heading is "plot" | "tree" {
    csv.ColumnFormat.words
  } else {
    :general
  })

  var writer = csv.Writer.for_people(if has_decimal_comma { ';' } else { ',' }, formats)
  writer.write_row(headings)
  Spreadsheet { has_decimal_comma, writer }
}

fn Spreadsheet.number(self, digits: Str) -> Text {
  if @has_decimal_comma { digits.replace(".", ",") } else { digits }
}

// Excel needs the byte-order mark to read accents.
fn Spreadsheet.finish(edit self) -> Text { "\u{feff}{@writer.take_text()}" }

pub fn records_csv(reviews: [Review]) -> Text {
  var file = Spreadsheet(reviews, [
    "plot", "row", "tree", "date", "dbh_cm", "original", "pasted_line", "change", "standing",
  ])
  for it in reviews.flat_map(clean_records) {
    diameter = file.number(it.diameter)
    file.writer.write_row([
      it.plot,
      "{it.row}",
      it.tree,
      "{it.date}",
      diameter,
      it.original,
      it.lines,
      it.change,
      it.standing,
    ])
  }

  file.finish()
}
