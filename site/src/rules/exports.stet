// The files that a forester takes away.
import csv
import ./errands { errands_in }
import ./growth
import ./records { clean_records }
import ./review { Review }

// Files are written as the paste was, so that the same spreadsheet can open them. Decimal commas
// go with semicolons between cells.
type Spreadsheet { has_decimal_comma: Bool, writer: csv.Writer }

fn Spreadsheet.new(reviews: [Review], headings: [Text]) -> Spreadsheet {
  has_decimal_comma = reviews.any(review => {
    review.written.visits.any(visit => visit.sheet.originals.any(it => it.text.has(',')))
  })

  // A name such as 3-4 has to be marked, or Excel would turn it into a date.
  formats = headings.map(heading => if heading is "plot" | "tree" {
    csv.ColumnFormat.words
  } else {
    :general
  })

  var writer = csv.Writer.for_people(if has_decimal_comma { ';' } else { ',' }, formats)
  writer.write_row(headings)
  Spreadsheet { has_decimal_comma, writer }
}

fn Spreadsheet.number(self, digits: Str) -> Text {
  if @has_decimal_comma { digits.replace(".", ",") } else { digits }
}

// Excel needs the byte-order mark to read accents.
fn Spreadsheet.finish(edit self) -> Text { "\u{feff}{@writer.take_text()}" }

pub fn records_csv(reviews: [Review]) -> Text {
  var file = Spreadsheet(reviews, [
    "plot", "row", "tree", "date", "dbh_cm", "original", "pasted_line", "change", "standing",
  ])
  for it in reviews.flat_map(clean_records) {
    diameter = file.number(it.diameter)
    file.writer.write_row([
      it.plot,
      "{it.row}",
      it.tree,
      "{it.date}",
      diameter,
      it.original,
      it.lines,
      it.change,
      it.standing,
    ])
  }

  file.finish()
}

pub fn growth_csv(reviews: [Review]) -> Text {
  var file = Spreadsheet(reviews, [
    "plot", "from", "to", "as_written_cm_per_year", "revised_cm_per_year", "standard_error",
    "basal_area_cm2_per_tree_year", "trees_used", "awaiting_remeasurement", "dead", "unpaired",
    "still_in_queue",
  ])
  for review in reviews {
    (plot, queued) = (review.cleaned, review.queue().size)
    for visit in 1..plot.visits.size {
      (before, after) = (growth.as_written(review, visit), growth.revised(review, visit))
      rates = [
        before.diameter_rate(), after.diameter_rate(), after.standard_error(),
        after.basal_area_rate(),
      ]
      counts: List<Int> = [after.survivors.size, after.awaiting, after.dead, after.unpaired, queued]
      var cells: List<Text> = [
        plot.name,
        "{plot.visits[visit - 1].date}",
        "{plot.visits[visit].date}",
      ]
      cells += rates.map(rate => file.number(rate?.to_fixed(2) else ""))
      file.writer.write_row(cells + counts.map(count => "{count}"))
    }
  }

  file.finish()
}

// The last column is for the crew to fill in.
pub fn field_list_csv(reviews: [Review]) -> Text {
  var file =
    Spreadsheet(reviews, ["plot", "row", "position", "tree", "reason", "task", "new_dbh_cm"])
  for it in reviews.flat_map(errands_in) {
    file.writer.write_row([it.plot, "{it.row}", "{it.position}", it.tree, it.reason, it.task, ""])
  }

  file.finish()
}
