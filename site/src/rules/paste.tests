import random

pub fn summary(text: Str) -> List<Text> {
  paste = read(text)
  paste.records.map(
    r => "{r.plot}/{r.row}/{r.number} {r.date} {r.reading.label()} “{r.text}” {r.line}"
  ) + paste.problems.map(problem => "{problem.line}: {problem.message}")
}

pub fn heights_in(text: Str) -> List<Text> {
  read(text).records.map(it => "{it.text}: {it.height}")
}

// Lines and cells.

test "a line for each measurement" {
  expect summary("plot,tree,year,dbh,status\nA,7,2024,15.2,ok\n\nA,7,2025,15.0,dead\nA,8,2025,,\n")
    == ["A/1/7 2024-07-01 15.2 “15.2” 2", "A/1/7 2025-07-01 dead “15.0 dead” 4"]
}

test "a column for each visit, from a Brazilian spreadsheet" {
  text =
    "Linha;Árvore;DAP 02/03/2024;CAP 2025;Altura 2025\r\n2;7;12,5;47,1;21\r\n2;8;;morta\r\n;;;;\r\n"
  expect summary(text.replace(";", each(";", "\t"))) == [
    "1/2/7 2024-03-02 12.5 “12,5” 2",
    "1/2/7 2025-07-01 14.99 “47,1” 2",
    "1/2/8 2025-07-01 dead “morta” 3",
  ]
}

test "spaces around a cell don't count, a dash or NA is a blank, and a zero is a dead tree" {
  expect summary("tree, 2023, 2024, 2025, 2026\n 7 , 9.5 , - ,NA, 0")
    == ["1/1/7 2023-07-01 9.5 “9.5” 2", "1/1/7 2026-07-01 dead “0” 2"]
}

test "two ditto marks don't swallow the line between them" {
  expect read("tree\t2024\tobs\n1\t9\tforked\n2\t10\t\"\n3\t11\t\"\n4\t12\t").problems == [
    Problem {
      line: 3,
      message: "A quotation mark here takes in the next line too. Remove it, and any other ditto marks.",
    },
  ]
}

table Note | cell: Str                         | is_stray: Bool {
  blank    | ""                                | false
  inches   | `5" scar`                         | false
  long     | "\"leans, 3 m\nforked; 2 stems\"" | false
  dated    | "\"forked\n2023\""                | false
  list     | `"2, 3; 4"`                       | false
  ditto    | `"`                               | true
  unclosed | `"leans`                          | true
  unopened | `leans"`                          | false
}

test "whatever the notes say, a paste that's accepted has every tree's own value" (
  notes: List<Note>,
) {
  (separator, column) = (each(",", ";", "\t"), each(0, 1, 2))
  var rows: List<List<Text>> = [["tree", "2024"]]
  rows[0].insert(column, "obs")
  for index, note in notes + [Note.blank] {
    rows.push(["{index + 1}", "{index + 1}.5"])
    rows[index + 1].insert(column, note.cell)
  }

  paste = read(rows.map(row => row.join(separator)).join("\n"))
  if notes.any(note => note.is_stray) and not paste.problems.is_empty() { return }
  expect paste.problems == []
  expect paste.records.map(record => "{record.number}: {record.text}")
    == List.filled_by(notes.size + 1, index => "{index + 1}: {index + 1}.5")
}

// Refusals.

test "every line that can't be read is reported" {
  expect summary("plot,tree,year,dbh\nA,x,2024,1\nA,1,24,1\nA,1,2024,big\nA,1,2024,15,2\n,1,2024,1")
    == [
      "2: The tree “x” isn’t a whole number.",
      "3: “24” isn’t a year, or a date such as 31/03/2025.",
      "4: “big” isn’t a size in centimeters, or “dead”.",
      "5: There are more cells than headings. Has a decimal comma split a number?",
      "6: The plot is blank.",
    ]
}

test "a missing column is named" {
  expect summary("") == []
  expect summary("1,2024,15.2") == ["1: No column is headed “tree” or “árvore”."]
  expect summary("tree,dbh\n1,2") == ["1: No column is headed “date” or “year”."]
  expect summary("tree,year\n1,2024")
    == ["1: No column is headed “DBH”, “DAP” or “CAP”, or by a visit’s date."]
  expect summary("tree,2024") == ["1: There are no measurements under these headings."]
  expect summary("tree,2024\n1,\"2") == ["2: A quotation mark or a line break is out of place."]
}

test "any text under the headings gives records or problems" (text: Text) {
  expect read("tree,2024\n{text}") != Paste {}
}

test "two plots that would have the same name stop the paste" {
  expect read("stand,plot,tree,2024\n1-2,3,1,9\n1-2,4,1,9\n1,2-3,2,20").problems == [
    Problem {
      line: 4,
      message: "Stands “1-2” and “1” would each have a plot named “1-2-3”. Rename one of them.",
    },
  ]
}

type Dashes = Int where 0 <= it <= 2

test "plots are refused only if their names would be the same" (plots: List<(Dashes, Dashes)>) {
  if plots.is_empty() { return }
  lines = plots.map(((stand, plot)) => "1{"-1".repeat(stand)},1{"-1".repeat(plot)},1,9")
  paste = read("stand,plot,tree,2024\n{lines.join("\n")}")
  names = Set.of(paste.records.map(record => record.plot))
  expect paste.records.size == plots.size
  expect paste.problems.is_empty() == (names.size == Set.of(plots).size)
}

// Girths.

test "a girth counts only where there's no diameter beside it" {
  expect summary("tree,year,cap,dap,status\n1,2024,47.1,15,\n2,2024,31.4,,\n3,2024,,,dead") == [
    "1/1/1 2024-07-01 15.0 “15” 2",
    "1/1/2 2024-07-01 9.99 “31.4” 3",
    "1/1/3 2024-07-01 dead “dead” 4",
  ]
}

test "a size is never divided by π if its heading has a word for diameter" {
  (diameter, girth) = (
    each("DBH", "dap", "Diameter", "Diâmetro"),
    each("girth", "GBH", "cbh", "CAP", "Circunferência"),
  )
  words = each("<d> from <g>", "<g>_<d>", "<g> (<d>×π)", "<g> [<d>]")
  title = words.replace("<d>", diameter).replace("<g>", girth) + each("", " 2024")
  paste = read("tree\tyear\t{title}\t{each("obs", "DAP")}\n1\t2024\t47\t")
  expect paste.problems.map(it => it.message.contains("“{title}”")) == [true]
}

test "such a heading doesn't matter unless it would be read as a girth" {
  text = each(
    "tree,year,DAP (CAP/π)\n1,2024,15",
    "tree,year,DAP,CAP,DBH from girth\n1,2024,15,,16",
    "tree,2024,DBH from girth\n1,15,16",
  )
  expect summary(text) == ["1/1/1 2024-07-01 15.0 “15” 2"]
}

// Heights.

test "a height goes with the size or the dead mark that's beside it" {
  expect heights_in(
    "tree,year,Altura,cap,dap,status\n1,2024,15,31,10,\n2,2024,16,47,,\n3,2024,9,,,x"
  ) == ["10: 15", "47: 16", "x: 9"]
  expect heights_in("tree,Ht 2025,CAP 2024,2025,Ht 2024,2026\n1,18,31,12,15,dead")
    == ["31: 15", "12: 18", "dead: "]
}

test "of two values on a line for one visit, just the first has the height" {
  expect heights_in("tree,CAP 2025,DAP 2025,DBH 2025,Ht 2025\n1,38,12,21,18\n2,,,21,19")
    == ["12: 18", "21: ", "21: 19"]
}

table Height | cell: Str  | is_measured: Bool | is_usable: Bool {
  blank      | ""         | false             | false
  dash       | "-"        | false             | false
  na         | "NA"       | false             | false
  zero       | "0,0"      | false             | false
  least      | "1,3"      | true              | true
  most       | "70"       | true              | true
  low        | "1.29"     | true              | false
  high       | "190"      | true              | false
  word       | "quebrada" | true              | false
}

table Beside | cell: Str | has_record: Bool {
  nothing    | ""        | false
  dash       | "-"       | false
  size       | "12"      | true
  dead       | "morta"   | true
  zero       | "0"       | true
}

test "each height is kept as it was written or listed as unread, and listed if it can't be used" (
  lines: List<(Beside, Height)>,
) {
  header = each("tree;year;dap;altura", "tree;obs;DAP 2025;Ht 2025")
  var text = "{header}\n1;2025;9;", kept: List<Text> = [""]
  var unusable = List<Cell>(), strays = List<Cell>()
  for index, line in lines {
    (beside, height) = line
    text.add("\n2;2025;{beside.cell};{height.cell}")
    cell = Cell { line: index + 3, text: height.cell }
    if beside.has_record { kept.push(height.cell) }
    if height.is_measured and not beside.has_record { strays.push(cell) }
    if height.is_measured and beside.has_record and not height.is_usable { unusable.push(cell) }
  }

  paste = read(text)
  expect paste.problems == [] and paste.records.map(record => record.height) == kept
  expect paste.findings.unusable_heights == unusable and paste.findings.stray_heights == strays
}

test "another visit's size doesn't keep a height, but a status that says dead does" {
  expect read("tree,2024,2025,Ht 2025\n1,9,,15").findings.stray_heights
    == [Cell { line: 2, text: "15" }]
  expect read("tree,year,dap,Ht,status\n1,2024,,15,morta\n2,2024,,16,ok").findings.stray_heights
    == [Cell { line: 3, text: "16" }]
}

// What the dialog is told of the columns.

test "the columns that aren't used are named" {
  expect read("tree,2024,Mar 25,height,status\n1,9,11,20,ok").findings.unused_columns
    == ["Mar 25", "height", "status"]
}

table Extra | title: Str | cell: Str {
  visit     | "2025"     | "11"
  noted     | "obs"      | "11"
  empty     | "obs"      | ""
  unheaded  | ""         | "11"
  margin    | ""         | ""
}

test "each column with anything in it is either read or named" (extras: List<Extra>) {
  (titles, values) = (extras.map(it => ";{it.title}"), extras.map(it => ";{it.cell}"))
  paste = read("tree;2024{titles.join("")}\n1;9\n2;9{values.join("")}")
  expect paste.problems == []
  expect paste.records.size - 2 + paste.findings.unused_columns.size
    == extras.count(it => it is not :margin)
}

test "a visit has the date that its heading gives, or else she's warned" {
  (written, meant) = each(
    ("2024", "2024-07-01"),
    ("01/07/2024", "2024-07-01"),
    ("2024-03-12", "2024-03-12"),
    ("12/03/2024 conferido", "2024-03-12"),
    ("12/03/2024 2024", "2024-03-12"),
    ("2024 (12/03/2024)", "2024-03-12"),
    ("2024_03_12", "2024-03-12"),
    ("12 de março de 2024", "2024-03-12"),
    ("12/03 2024", "2024-03-12"),
    ("Nov 2024", "2024-11"),
  )
  title = each("DAP ?", "cap_?", "DBH ? (cm)").replace("?", written)
  paste = read("tree,{title}\n1,9")
  expect paste.findings.rough_visits
    == if "{paste.records[0].date}".starts_with(meant) { [] } else { [title] }
}

const assorted_titles: List<Text> = [
  "stand", "stand age", "Parcela", "Plot name", "row", "planting row", "Cova", "crown position",
  "Árvore", "Tree Ht", "Ano", "status", "DAP", "DAP bruto", "CAP", "Classe de DAP", "Altura",
  "plot area", "Net plot area", "plot area ht", "2024", "DBH 2025", "CAP 2025", "Ht 2025",
  "Ht 2026", "obs",
]

// What a cell that holds `text` has become, going by the records alone.
fn roles_of(text: Str, paste: Paste, titles: [Text]) -> Set<(Role, Date?)> {
  var roles = Set<(Role, Date?)>()
  has_visits = titles.any(title => title is "2024" | "DBH 2025" | "CAP 2025")
  for it in paste.records {
    visit = if has_visits { some(it.date) } else { none }
    if it.text == text {
      roles.add((:known(if it.is_girth { :girth } else { :diameter }), visit))
    }

    if it.girths_beside.has(text) { roles.add((:known(:girth), visit)) }
    if it.height == text { roles.add((:height, visit)) }
    if it.plot.split_text("-").has(text) {
      is_stand =
        it.plot.starts_with("{text}-") or not titles.any(title => title is "Parcela" | "Plot name")
      roles.add((:known(if is_stand { :stand } else { :plot }), none))
    }

    if "{it.row}" == text { roles.add((:known(:row), none)) }
    if it.position == text.to_int() { roles.add((:known(:position), none)) }
    if "{it.number}" == text { roles.add((:known(:tree), none)) }
    if "{it.date.year}" == text { roles.add((:known(:date), none)) }
    if paste.areas.get(it.plot)?.first()?.text == text { roles.add((:area, none)) }
  }

  if paste.findings.other_statuses.has(text) { roles.add((:known(:status), none)) }
  roles
}

test "each heading is shown as just what its cells become, or else as unused" (seed: u32) {
  var rng = random.new(seed)
  var titles = assorted_titles.filter(_ => rng.below(3) == 0) + ["tag no", "Survey year", "Girth"]
  rng.shuffle(edit titles)

  // Each cell is different, and would do for anything.
  row = List.filled_by(titles.size, index => "{1950 + index}")
  paste = read("{titles.join(";")}\n{row.join(";")}")
  if not paste.problems.is_empty() { return }
  expect paste.findings.titles == titles
  for index, title in titles {
    shown =
      paste.findings.read_columns.filter(it => it.index == index).map(it => (it.role, it.visit))
    roles = roles_of(row[index], paste, titles)
    expect Set.of(shown) == roles and shown.size == roles.size
    expect paste.findings.unused_columns.has(title) == (roles.size == 0)
  }
}
