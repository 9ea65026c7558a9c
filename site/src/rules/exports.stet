// The files that a forester takes away.
import csv
import ./cells
import ./errands { Errand, errands_in }
import ./formats
import ./growth
import ./hectare { PerHectare, per_hectare }
import ./records { CleanRecord, clean_records }
import ./review { Review }
import ./stems { FormFactor, form_factor_label }

type Row = List<Text>

// Files are written as the paste was, so that the same spreadsheet can open them. Decimal commas
// go with semicolons between cells.
table Style | separator: csv.Separator | decimal_mark: Str {
  english   | ','                      | "."
  brazilian | ';'                      | ","
}

fn style_of(reviews: [Review]) -> Style {
  has_decimal_comma = reviews.any(review => {
    review.written.areas.any(area => is_decimal_comma(area.text))
      or review.written.visits.any(visit => {
        visit.sheet.originals.any(it => it.in_full().has(',') or is_decimal_comma(it.height))
      })
  })

  if has_decimal_comma { :brazilian } else { :english }
}

// A height or an area may be any text, so its comma only counts in a number.
fn is_decimal_comma(cell: Str) -> Bool { cell.has(',') and cells.read_decimal(cell) is not none }

fn Style.number(self, digits: Str) -> Text { digits.replace(".", @decimal_mark) }

fn Style.rate(self, rate: F64?) -> Text { @number(rate?.to_fixed(2) else "") }

fn Style.two_decimals(self, number: F64?) -> Text { @number(formats.two_decimals(number)) }

// Excel needs this to read accents.
const byte_order_mark = "\u{feff}"

// The file reads back as these rows, apart from the marks that keep a spreadsheet from running or
// converting a cell.
spec fn is_file_of(file: [u8], style: Style, rows: [Row]) -> Bool {
  file.starts_with(byte_order_mark)
    and csv.is_written_table(file[byte_order_mark.size..], rows, style.separator, true)
}

fn file_of(style: Style, headings: Row, body: [Row]) -> Text {
  proved require headings.size > 0 and every row in body { row.size == headings.size }
  claim is_file_of(result, style, [headings] + body)

  // A name such as 3-4 has to be marked, or Excel would turn it into a date.
  formats = headings.map(heading => if heading is "plot" | "tree" {
    csv.ColumnFormat.words
  } else {
    :general
  })

  spec rows = [headings] + body
  var writer = csv.Writer.for_people(style.separator, formats)
  writer.write_row(headings)
  proof csv.written_table_grows(writer.pending_text(), "", rows, 0, writer)
  for done, row in body {
    // The text so far reads back as the headings and the rows that are done.
    invariant csv.is_written_table(writer.pending_text(), rows[..done + 1], style.separator, true)

    spec before = writer.pending_text()
    writer.write_row(row)
    proof csv.written_table_grows(writer.pending_text(), before, rows, done + 1, writer)
  }

  "{byte_order_mark}{writer.take_text()}"
}

const record_headings: Row = [
  "plot", "row", "tree", "date", "dbh_cm", "original", "pasted_line", "change", "standing",
  "pasted_height", "height_m", "height_estimated", "volume_m3",
]

pub fn records_csv(reviews: [Review], form_factor: FormFactor) -> Text {
  spec written = style_of(reviews)
  claim is_file_of(
    result,
    written,
    [record_headings] + reviews
      .flat_map(review => clean_records(review, form_factor))
      .map(record => record_row(record, written)),
  )

  style = style_of(reviews)
  file_of(
    style,
    record_headings,
    reviews
      .flat_map(review => clean_records(review, form_factor))
      .map(record => record_row(record, style)),
  )
}

// What a row has under this heading.
spec fn cell(headings: Row, row: Row, heading: Str) -> Text? { row.get(try headings.find(heading)) }

fn record_row(record: CleanRecord, style: Style) -> Row {
  claim result.size == record_headings.size
  claim cell(record_headings, result, "plot") == record.plot
  claim cell(record_headings, result, "tree") == record.tree
  claim cell(record_headings, result, "date") == "{record.date}"
  claim cell(record_headings, result, "dbh_cm") == style.number(record.diameter)
  claim cell(record_headings, result, "original") == record.original
  claim cell(record_headings, result, "standing") == record.standing
  claim cell(record_headings, result, "pasted_height") == record.pasted_height
  claim cell(record_headings, result, "height_m") == style.number(record.height)
  claim cell(record_headings, result, "height_estimated") == record.estimated
  claim cell(record_headings, result, "volume_m3") == style.number(record.volume)

  [
    record.plot,
    "{record.row}",
    record.tree,
    "{record.date}",
    style.number(record.diameter),
    record.original,
    record.lines,
    record.change,
    record.standing,
    record.pasted_height,
    style.number(record.height),
    record.estimated,
    style.number(record.volume),
  ]
}

const growth_headings: Row = [
  "plot", "from", "to", "as_written_cm_per_year", "revised_cm_per_year", "standard_error",
  "basal_area_cm2_per_tree_year", "trees_used", "awaiting_remeasurement", "dead", "unpaired",
  "still_in_queue",
]

pub fn growth_csv(reviews: [Review]) -> Text {
  spec written = style_of(reviews)
  claim is_file_of(
    result,
    written,
    [growth_headings] + reviews.flat_map(review => growth_rows(review, written)),
  )

  style = style_of(reviews)
  file_of(style, growth_headings, reviews.flat_map(review => growth_rows(review, style)))
}

spec fn is_growth_row(row: Row, review: Review, visit: Size, style: Style) -> Bool {
  require 1 <= visit < review.written.visits.size

  (plot, revised) = (review.written, growth.revised(review, visit))
  row.size == growth_headings.size
    and cell(growth_headings, row, "plot") == plot.name
    and cell(growth_headings, row, "from") == "{plot.visits[visit - 1].date}"
    and cell(growth_headings, row, "to") == "{plot.visits[visit].date}"
    and cell(growth_headings, row, "as_written_cm_per_year")
      == style.rate(growth.as_written(review, visit).diameter_rate())
    and cell(growth_headings, row, "revised_cm_per_year") == style.rate(revised.diameter_rate())
    and cell(growth_headings, row, "trees_used") == "{revised.survivors.size}"
    and cell(growth_headings, row, "awaiting_remeasurement") == "{review.awaiting_count()}"
}

// There's a row for each visit but the first.
fn growth_rows(review: Review, style: Style) -> List<Row> {
  claim result.size == max(review.written.visits.size - 1, 0)
  claim every index, row in result { is_growth_row(row, review, index + 1, style) }

  (plot, queued) = (review.cleaned, review.queue().size)
  var rows = List<Row>()
  for visit in 1..plot.visits.size {
    (before, after) = (growth.as_written(review, visit), growth.revised(review, visit))
    rows.push([
      plot.name,
      "{plot.visits[visit - 1].date}",
      "{plot.visits[visit].date}",
      style.rate(before.diameter_rate()),
      style.rate(after.diameter_rate()),
      style.rate(after.standard_error()),
      style.rate(after.basal_area_rate()),
      "{after.survivors.size}",
      "{after.awaiting}",
      "{after.dead}",
      "{after.unpaired}",
      "{queued}",
    ])
  }

  rows
}

// From `previous_date` on, a line is about the interval that ends at its visit.
const hectare_headings: Row = [
  "plot", "area_m2", "form_factor", "date", "trees_per_ha", "basal_area_m2_per_ha",
  "volume_m3_per_ha", "awaiting_remeasurement", "previous_date", "opening_m3_per_ha",
  "grown_m3_per_ha", "new_m3_per_ha", "died_m3_per_ha", "missing_m3_per_ha", "closing_m3_per_ha",
  "net_as_written_m3_per_ha_year", "net_revised_m3_per_ha_year",
]

pub fn per_hectare_csv(reviews: [Review], form_factor: FormFactor) -> Text {
  spec written = style_of(reviews)
  claim is_file_of(
    result,
    written,
    [hectare_headings] + reviews.flat_map(review => hectare_rows(review, form_factor, written)),
  )

  style = style_of(reviews)
  file_of(
    style,
    hectare_headings,
    reviews.flat_map(review => hectare_rows(review, form_factor, style)),
  )
}

fn hectare_rows(review: Review, form_factor: FormFactor, style: Style) -> List<Row> {
  claim result.size == review.written.visits.size
  claim every row in result { row.size == hectare_headings.size }

  per_ha = per_hectare(review, form_factor)
  List.filled_by(
    review.written.visits.size,
    visit => hectare_row(review, visit, per_ha, form_factor, style),
  )
}

fn hectare_row(
  review: Review,
  visit: Size,
  per_ha: PerHectare,
  form_factor: FormFactor,
  style: Style,
) -> Row {
  claim result.size == hectare_headings.size

  (plot, stock) = (review.written, per_ha.stocks[visit])
  interval = if visit > 0 { some(per_ha.intervals[visit - 1]) } else { none }
  [
    plot.name,
    style.two_decimals(per_ha.area),
    style.number(form_factor_label(form_factor)),
    "{plot.visits[visit].date}",
    style.two_decimals(stock.trees),
    style.two_decimals(stock.basal_area),
    style.two_decimals(stock.volume),
    "{review.awaiting_count()}",
    if visit > 0 { "{plot.visits[visit - 1].date}" } else { "" },
    style.two_decimals(interval?.opening),
    style.two_decimals(interval?.flows?.grown),
    style.two_decimals(interval?.flows?.new),
    style.two_decimals(interval?.flows?.died),
    style.two_decimals(interval?.flows?.missing),
    style.two_decimals(interval?.closing),
    style.two_decimals(interval?.net_as_written),
    style.two_decimals(interval?.net),
  ]
}

// The last column is for the crew to fill in.
const errand_headings: Row = [
  "plot", "row", "position", "tree", "reason", "task", "visit_date", "new_dbh_cm",
]

pub fn field_list_csv(reviews: [Review]) -> Text {
  claim is_file_of(
    result,
    style_of(reviews),
    [errand_headings] + reviews.flat_map(errands_in).map(errand_row),
  )

  file_of(style_of(reviews), errand_headings, reviews.flat_map(errands_in).map(errand_row))
}

fn errand_row(errand: Errand) -> Row {
  claim result.size == errand_headings.size
  claim cell(errand_headings, result, "plot") == errand.plot
  claim cell(errand_headings, result, "row") == "{errand.row}"
  claim cell(errand_headings, result, "position") == "{errand.position}"
  claim cell(errand_headings, result, "tree") == errand.tree
  claim cell(errand_headings, result, "visit_date") == "{errand.visit}"

  [
    errand.plot,
    "{errand.row}",
    "{errand.position}",
    errand.tree,
    errand.reason,
    errand.task,
    "{errand.visit}",
    "",
  ]
}
