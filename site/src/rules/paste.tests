import random

fn summary(text: Str) -> List<Text> {
  paste = read(text)
  paste.records.map(
    r => "{r.plot}/{r.row}/{r.number} {r.date} {r.reading.label()} “{r.text}” {r.line}"
  ) + paste.problems.map(problem => "{problem.line}: {problem.message}")
}

test "a line for each measurement" {
  expect summary("plot,tree,year,dbh,status\nA,7,2024,15.2,ok\n\nA,7,2025,15.0,dead\nA,8,2025,,\n")
    == ["A/1/7 2024-07-01 15.2 “15.2” 2", "A/1/7 2025-07-01 dead “15.0 dead” 4"]
}

test "a column for each visit, from a Brazilian spreadsheet" {
  text =
    "Linha;Árvore;DAP 02/03/2024;CAP 2025;Altura 2025\r\n2;7;12,5;47,1;21\r\n2;8;;morta\r\n;;;;\r\n"
  expect summary(text.replace(";", each(";", "\t"))) == [
    "1/2/7 2024-03-02 12.5 “12,5” 2",
    "1/2/7 2025-07-01 14.99 “47,1” 2",
    "1/2/8 2025-07-01 dead “morta” 3",
  ]
}

test "spaces around a cell don't count, a dash or NA is a blank, and a zero is a dead tree" {
  expect summary("tree, 2023, 2024, 2025, 2026\n 7 , 9.5 , - ,NA, 0")
    == ["1/1/7 2023-07-01 9.5 “9.5” 2", "1/1/7 2026-07-01 dead “0” 2"]
}

test "every line that can't be read is reported" {
  expect summary("plot,tree,year,dbh\nA,x,2024,1\nA,1,24,1\nA,1,2024,big\nA,1,2024,15,2\n,1,2024,1")
    == [
      "2: The tree “x” isn’t a whole number.",
      "3: “24” isn’t a year, or a date such as 31/03/2025.",
      "4: “big” isn’t a size in centimeters, or “dead”.",
      "5: There are more cells than headings. Has a decimal comma split a number?",
      "6: The plot is blank.",
    ]
}

test "a missing column is named" {
  expect summary("") == []
  expect summary("1,2024,15.2") == ["1: No column is headed “tree” or “árvore”."]
  expect summary("tree,dbh\n1,2") == ["1: No column is headed “date” or “year”."]
  expect summary("tree,year\n1,2024")
    == ["1: No column is headed “DBH”, “DAP” or “CAP”, or by a visit’s date."]
  expect summary("tree,2024") == ["1: There are no measurements under these headings."]
  expect summary("tree,2024\n1,\"2") == ["2: A quotation mark or a line break is out of place."]
}

test "any text under the headings gives records or problems" (text: Text) {
  expect read("tree,2024\n{text}") != Paste {}
}

test "a girth counts only where there's no diameter beside it" {
  expect summary("tree,year,cap,dap,status\n1,2024,47.1,15,\n2,2024,31.4,,\n3,2024,,,dead") == [
    "1/1/1 2024-07-01 15.0 “15” 2",
    "1/1/2 2024-07-01 9.99 “31.4” 3",
    "1/1/3 2024-07-01 dead “dead” 4",
  ]
}

test "a dead tree keeps the girth or the diameter that was written for it" {
  expect summary("tree,year,cap,dap,status\n1,2024,47.1,,morta\n2,2024,47.1,15,x\n3,2024,,,f") == [
    "1/1/1 2024-07-01 dead “47.1 morta” 2",
    "1/1/2 2024-07-01 dead “15 x” 3",
    "1/1/3 2024-07-01 dead “f” 4",
  ]
}

test "the columns that aren't used are named" {
  expect read("tree,2024,Mar 25,height,status\n1,9,11,20,ok").findings.unused_columns
    == ["Mar 25", "height", "status"]
}

test "every heading in a tie is named" {
  expect summary("tree,tag,placa,2024\n1,2,3,9")
    == ["1: “tree” and “tag” and “placa” could all be the tree. Rename or remove all but one."]
  expect summary("tree,year,dap,cap,cap\n1,2024,9,28,29")
    == ["1: “cap” and “cap” could both be the girth. Rename or remove one."]
}

test "visits' columns aren't rivals, and nor are those that they leave unused" {
  text = "tree,status 2024,status 2025,DAP anterior 2023,2024,DAP 2025,DBH 2025\n1,ok,ok,7,9,11,12"
  expect read(text).records.map(record => record.text) == ["9", "11", "12"]
  expect read(text).findings.unused_columns == ["status 2024", "status 2025", "DAP anterior 2023"]
}

test "a barred heading isn't used even when there's no other" {
  expect summary("Altura da árvore,2024\n14,9") == ["1: No column is headed “tree” or “árvore”."]
  expect summary("tree,planting date,dbh\n1,2021,9") == ["1: No column is headed “date” or “year”."]
}

type Meaning = plot | row | tree | date | diameter | height | area

// Of the columns for one thing, the lowest `place` is the one to read. Those with no `meaning` are
// never read. No two for one thing have the same cell, so a record shows which was read.
table Column   | title: Str              | cell: Str    | meaning: Meaning? | place: Int {
  plot         | "Parcela"               | "A"          | :plot             | 1
  plot_code    | "Código da parcela"     | "B"          | :plot             | 2
  plot_name    | "Plot name"             | "C"          | :plot             | 2
  plot_area    | "Área da parcela"       | "400"        | :area             | 1
  net_area     | "Net plot area"         | "380"        | :area             | 2
  stand_area   | "Área do talhão"        | "35"         | none              | 0
  plot_plantio | "Parcela de plantio"    | "D"          | none              | 0
  row          | "Linha"                 | "21"         | :row              | 1
  row_number   | "Nº da linha"           | "22"         | :row              | 2
  row_plantio  | "Linha de plantio"      | "23"         | :row              | 2
  row_planting | "planting_row"          | "24"         | :row              | 2
  row_planted  | "Row planted"           | "25"         | none              | 0
  row_previous | "Previous planting row" | "26"         | none              | 0
  row_date     | "Row planting date"     | "2010-01-03" | none              | 0
  spot_plantio | "Cova de plantio"       | "27"         | none              | 0
  tree         | "Árvore"                | "1"          | :tree             | 1
  tag          | "TAG"                   | "2"          | :tree             | 1
  tree_number  | "Nº da árvore"          | "3"          | :tree             | 2
  tree_height  | "tree_height"           | "14"         | :height           | 2
  altura       | "Altura da árvore"      | "15"         | :height           | 2
  ht           | "Ht (m)"                | "16"         | :height           | 1
  dominant     | "Altura dominante"      | "17"         | none              | 0
  date         | "Data"                  | "2020-01-01" | :date             | 1
  measured     | "Data de medição"       | "2020-01-02" | :date             | 2
  finished     | "End date"              | "2020-01-03" | :date             | 2
  year         | "Ano"                   | "2021"       | :date             | 3
  survey_year  | "Survey year"           | "2022"       | :date             | 4
  plantio      | "Data de plantio"       | "2010-01-01" | none              | 0
  planting     | "Planting date"         | "2010-01-02" | none              | 0
  planted      | "Year planted:"         | "2011"       | none              | 0
  dap          | "DAP"                   | "10.1"       | :diameter         | 1
  dbh          | "DBH (cm)"              | "10.2"       | :diameter         | 1
  checked      | "DAP (conferido)"       | "10.3"       | :diameter         | 2
  anterior     | "DAP anterior 2019"     | "7.1"        | none              | 0
  previous     | "Previous-year DBH"     | "7.2"        | none              | 0
}

fn paste_of(columns: [Column]) -> Paste {
  read("{columns.map(it => it.title).join(";")}\n{columns.map(it => it.cell).join(";")}")
}

fn first_placed(columns: [Column], meaning: Meaning) -> List<Column> {
  rivals = columns.filter(it => it.meaning == meaning)
  rivals.filter(it => rivals.all(other => it.place <= other.place))
}

test "the headings decide which columns are read, and never their order" (
  extra: Set<Column>,
  seed: u32,
) {
  var columns = [Column.tree_number, Column.survey_year, Column.checked].list()
  for column in extra { columns.push(column) }
  var rng = random.new(seed)
  rng.shuffle(edit columns)
  paste = paste_of(columns)

  winners = Meaning.all.map(it => first_placed(columns, it))
  if winners.first_where(it => it.size > 1) is some(tied) {
    expect paste.records.is_empty() == (tied[0].meaning is not some(:height))
    expect tied.all(it => paste.problems[0].message.contains("“{it.title}”"))
    return
  }

  record = paste.records[0]
  expect [
    record.plot,
    "{record.row}",
    "{record.number}",
    "{record.date}".replace("-07-01", ""),
    record.text,
    if record.height == "" { "1" } else { record.height },
    paste.areas.get(record.plot)?.first()?.text else "1",
  ].list() == winners.map(it => Text(it.first()?.cell else "1"))
  expect paste.findings.unused_columns
    == columns.filter(column => not winners.any(it => it.has(column))).map(it => Text(it.title))
}

test "another unit doesn't matter in a column that's passed over" {
  expect summary("tree,year,DAP,DAP bruto (mm)\n1,2024,9.2,92") == ["1/1/1 2024-07-01 9.2 “9.2” 2"]
}

test "two plots that would have the same name stop the paste" {
  expect read("stand,plot,tree,2024\n1-2,3,1,9\n1-2,4,1,9\n1,2-3,2,20").problems == [
    Problem {
      line: 4,
      message: "Stands “1-2” and “1” would each have a plot named “1-2-3”. Rename one of them.",
    },
  ]
}

type Dashes = Int where 0 <= it <= 2

test "plots are refused only if their names would be the same" (plots: List<(Dashes, Dashes)>) {
  if plots.is_empty() { return }
  lines = plots.map(((stand, plot)) => "1{"-1".repeat(stand)},1{"-1".repeat(plot)},1,9")
  paste = read("stand,plot,tree,2024\n{lines.join("\n")}")
  names = Set.of(paste.records.map(record => record.plot))
  expect paste.records.size == plots.size
  expect paste.problems.is_empty() == (names.size == Set.of(plots).size)
}

test "two ditto marks don't swallow the line between them" {
  expect read("tree\t2024\tobs\n1\t9\tforked\n2\t10\t\"\n3\t11\t\"\n4\t12\t").problems == [
    Problem {
      line: 3,
      message: "A quotation mark here takes in the next line too. Remove it, and any other ditto marks.",
    },
  ]
}

table Note | cell: Str                         | is_stray: Bool {
  blank    | ""                                | false
  inches   | `5" scar`                         | false
  long     | "\"leans, 3 m\nforked; 2 stems\"" | false
  dated    | "\"forked\n2023\""                | false
  list     | `"2, 3; 4"`                       | false
  ditto    | `"`                               | true
  unclosed | `"leans`                          | true
  unopened | `leans"`                          | false
}

test "whatever the notes say, a paste that's accepted has every tree's own value" (
  notes: List<Note>,
) {
  (separator, column) = (each(",", ";", "\t"), each(0, 1, 2))
  var rows: List<List<Text>> = [["tree", "2024"]]
  rows[0].insert(column, "obs")
  for index, note in notes + [Note.blank] {
    rows.push(["{index + 1}", "{index + 1}.5"])
    rows[index + 1].insert(column, note.cell)
  }

  paste = read(rows.map(row => row.join(separator)).join("\n"))
  if notes.any(note => note.is_stray) and not paste.problems.is_empty() { return }
  expect paste.problems == []
  expect paste.records.map(record => "{record.number}: {record.text}")
    == List.filled_by(notes.size + 1, index => "{index + 1}: {index + 1}.5")
}

table Extra | title: Str | cell: Str {
  visit     | "2025"     | "11"
  noted     | "obs"      | "11"
  empty     | "obs"      | ""
  unheaded  | ""         | "11"
  margin    | ""         | ""
}

test "each column with anything in it is either read or named" (extras: List<Extra>) {
  (titles, values) = (extras.map(it => ";{it.title}"), extras.map(it => ";{it.cell}"))
  paste = read("tree;2024{titles.join("")}\n1;9\n2;9{values.join("")}")
  expect paste.problems == []
  expect paste.records.size - 2 + paste.findings.unused_columns.size
    == extras.count(it => it is not :margin)
}

test "a visit has the date that its heading gives, or else she's warned" {
  (written, meant) = each(
    ("2024", "2024-07-01"),
    ("01/07/2024", "2024-07-01"),
    ("2024-03-12", "2024-03-12"),
    ("12/03/2024 conferido", "2024-03-12"),
    ("12/03/2024 2024", "2024-03-12"),
    ("2024 (12/03/2024)", "2024-03-12"),
    ("2024_03_12", "2024-03-12"),
    ("12 de março de 2024", "2024-03-12"),
    ("12/03 2024", "2024-03-12"),
    ("Nov 2024", "2024-11"),
  )
  title = each("DAP ?", "cap_?", "DBH ? (cm)").replace("?", written)
  paste = read("tree,{title}\n1,9")
  expect paste.findings.rough_visits
    == if "{paste.records[0].date}".starts_with(meant) { [] } else { [title] }
}

table Status    | cell: Str       | is_dead: Bool {
  blank         | ""              | false
  dash          | "-"             | false
  normal        | "normal"        | false
  dead_top      | "ponta morta"   | false
  fallen        | "morta caída"   | false
  standing      | "em pé"         | false
  morta         | "Morta"         | true
  cross         | "x"             | true
  morta_em_pe   | "Morta em pé"   | true
  morto_em_pe   | "MORTO EM PÉ"   | true
  unaccented    | "morta em pe"   | true
  standing_dead | "Standing Dead" | true
}

test "each line's status either makes its tree dead, or is listed with its number of lines" (
  lines: List<(Status, Bool)>,
) {
  var text = "tree,year,dap,status\n1,2024,9,", expected: List<Text> = ["9.0"]
  for (status, is_measured) in lines {
    text.add("\n2,2024,{if is_measured { "9" } else { "" }},{status.cell}")
    if status.is_dead { expected.push("dead") } else if is_measured { expected.push("9.0") }
  }

  paste = read(text)
  expect paste.records.map(record => record.reading.label()) == expected
  for status in Status.all {
    count = if status.is_dead or status is :blank { 0 } else { lines.count(it => it.0 == status) }
    expect paste.findings.other_statuses.get(status.cell)
      == if count > 0 { some(count) } else { none }
  }
}

test "a word for dead can stand in place of a size, and no other status can" {
  status = each(Status.all.filter(it => it is not :blank | :dash))
  paste = read(each("tree,2024\n1,?", "tree,year,cap\n1,2024,?").replace("?", status.cell))
  expect paste.records.map(record => record.reading) == if status.is_dead { [:dead] } else { [] }
  expect paste.problems.is_empty() == status.is_dead
}

expect read("tree,2024,status\n1,9,normal").findings.other_statuses.size == 0

test "a zero never kills a tree that has a girth at that visit, and nothing else is refused for it" {
  (dap, is_zero) = each(("0", true), ("0,00", true), (".0", true), ("0,5", false), ("x", false))
  (cap, is_above_zero) = each(
    ("47", true),
    ("0,001", true),
    ("99999", true),
    ("47 cm", true),
    ("0,0", false),
    ("-9", false),
    ("morta", false),
    ("", false),
  )
  (layout, is_in_doubt) = each(
    ("tree;year;cap;dap\n1;2024;41;13\n1;2025;CAP;DAP", true),
    ("tree;year;dap;cap;status\n1;2024;13;41;\n1;2025;DAP;CAP;ponta morta", true),
    ("tree;year;dap;cap;status\n1;2024;13;41;\n1;2025;DAP;CAP;Morta em pé", false),
    ("tree;cap 2025;dap 2025;status\n1;41;13;\n2;CAP;DAP;morta", true),
    ("tree;cap 2025;2025;cap 2025\n1;41;13;\n2;0;DAP;CAP", true),
    ("tree;cap 2024;dap 2024;dap 2025\n1;41;13;\n2;CAP;15;DAP", false),
  )

  expect read(layout.replace("CAP", cap).replace("DAP", dap)).problems.map(problem => problem.line)
    == if is_zero and is_above_zero and is_in_doubt { [3] } else { [] }
}

test "a size is never divided by π if its heading has a word for diameter" {
  (diameter, girth) = (
    each("DBH", "dap", "Diameter", "Diâmetro"),
    each("girth", "GBH", "cbh", "CAP", "Circunferência"),
  )
  words = each("<d> from <g>", "<g>_<d>", "<g> (<d>×π)", "<g> [<d>]")
  title = words.replace("<d>", diameter).replace("<g>", girth) + each("", " 2024")
  paste = read("tree\tyear\t{title}\t{each("obs", "DAP")}\n1\t2024\t47\t")
  expect paste.problems.map(it => it.message.contains("“{title}”")) == [true]
}

test "such a heading doesn't matter unless it would be read as a girth" {
  text = each(
    "tree,year,DAP (CAP/π)\n1,2024,15",
    "tree,year,DAP,CAP,DBH from girth\n1,2024,15,,16",
    "tree,2024,DBH from girth\n1,15,16",
  )
  expect summary(text) == ["1/1/1 2024-07-01 15.0 “15” 2"]
}

test "a heading that gives heights is never read as anything else" {
  text = each(
    "tree no,Tree Ht,2024\n1,15,9",
    "tree,Plot Ht,2024\n1,15,9",
    "tree,DBH 2024,DBH Ht 2024\n1,9,15",
    "tree,year,DBH (cm) at 1.3 m ht\n1,2024,9",
  )
  expect summary(text) == ["1/1/1 2024-07-01 9.0 “9” 2"]
}

fn heights_in(text: Str) -> List<Text> { read(text).records.map(it => "{it.text}: {it.height}") }

test "a height goes with the size or the dead mark that's beside it" {
  expect heights_in(
    "tree,year,Altura,cap,dap,status\n1,2024,15,31,10,\n2,2024,16,47,,\n3,2024,9,,,x"
  ) == ["10: 15", "47: 16", "x: 9"]
  expect heights_in("tree,Ht 2025,CAP 2024,2025,Ht 2024,2026\n1,18,31,12,15,dead")
    == ["31: 15", "12: 18", "dead: "]
}

test "where each visit has a column, heights need the date of one" {
  title = each("Ht", "Ht 2023", "Ht 2025", "Ht 18/03/2025", "Ht 17/03/2025 (cm)")
  text = "tree,DAP 17/03/2025,{title}\n1,12,18"
  expect heights_in(text) == ["12: "] and read(text).findings.unused_columns == [title]
  expect heights_in(text.replace(title, "Altura 2025-03-17 (m)")) == ["12: 18"]
}

test "of two values on a line for one visit, just the first has the height" {
  expect heights_in("tree,CAP 2025,DAP 2025,DBH 2025,Ht 2025\n1,38,12,21,18\n2,,,21,19")
    == ["12: 18", "21: ", "21: 19"]
}

test "the plainest heading gives the heights, in either order, and a tie stops the paste" {
  (sizes, date) = each(("year,dap", ""), ("obs,DAP 17/03/2025", " 17/03/2025"))
  (first, second, is_tie) = each(
    ("Altura em metros", "Altura total", false),
    ("Ht (m)", "Tree height", false),
    ("Altura total", "Altura dominante", false),
    ("Ht", "Altura (m)", true),
    ("Altura total", "Tree height", true),
  )
  (titles, values) =
    each(("{first}{date},{second}{date}", "18,19"), ("{second}{date},{first}{date}", "19,18"))
  paste = read("tree,{sizes},{titles}\n1,2025,12,{values}")

  // Verdicts that were saved before it was refused are about this record.
  expect paste.records.map(it => "{it.text}: {it.height}")
    == [if is_tie { "12: " } else { "12: 18" }]
  expect paste.findings.unused_columns.has("{second}{date}")
  expect paste.problems.size == Int(is_tie) and paste.problems.all(problem => {
    ["“{first}{date}”", "“{second}{date}”", "both be the height"].all(
      it => problem.message.contains(it)
    )
  })
}

table Height | cell: Str  | is_measured: Bool | is_usable: Bool {
  blank      | ""         | false             | false
  dash       | "-"        | false             | false
  na         | "NA"       | false             | false
  zero       | "0,0"      | false             | false
  least      | "1,3"      | true              | true
  most       | "70"       | true              | true
  low        | "1.29"     | true              | false
  high       | "190"      | true              | false
  word       | "quebrada" | true              | false
}

table Beside | cell: Str | has_record: Bool {
  nothing    | ""        | false
  dash       | "-"       | false
  size       | "12"      | true
  dead       | "morta"   | true
  zero       | "0"       | true
}

test "each height is kept as it was written or listed as unread, and listed if it can't be used" (
  lines: List<(Beside, Height)>,
) {
  header = each("tree;year;dap;altura", "tree;obs;DAP 2025;Ht 2025")
  var text = "{header}\n1;2025;9;", kept: List<Text> = [""]
  var unusable = List<Cell>(), strays = List<Cell>()
  for index, line in lines {
    (beside, height) = line
    text.add("\n2;2025;{beside.cell};{height.cell}")
    cell = Cell { line: index + 3, text: height.cell }
    if beside.has_record { kept.push(height.cell) }
    if height.is_measured and not beside.has_record { strays.push(cell) }
    if height.is_measured and beside.has_record and not height.is_usable { unusable.push(cell) }
  }

  paste = read(text)
  expect paste.problems == [] and paste.records.map(record => record.height) == kept
  expect paste.findings.unusable_heights == unusable and paste.findings.stray_heights == strays
}

test "another visit's size doesn't keep a height, but a status that says dead does" {
  expect read("tree,2024,2025,Ht 2025\n1,9,,15").findings.stray_heights
    == [Cell { line: 2, text: "15" }]
  expect read("tree,year,dap,Ht,status\n1,2024,,15,morta\n2,2024,,16,ok").findings.stray_heights
    == [Cell { line: 3, text: "16" }]
}

test "a height of the tape or at planting isn't used for anything" {
  title = each(
    "Altura do DAP",
    "Diameter at breast height",
    "DBH Ht",
    "Ht_diâmetro (m)",
    "Ht (CAP)",
    "Girth height",
    "Altura da circunferência",
    "Planting height",
    "Ht linha de plantio",
    "Plot area at DBH height",
  )
  (sizes, date) = each(("year,DAP (novo)", ""), ("obs,DAP 2025", " 2025"))
  paste = read("tree,{title}{date},{sizes}\n1,40,2025,12")
  expect paste.problems == [] and paste.findings.unused_columns.has("{title}{date}")
  expect paste.records.map(it => "{it.row}, {it.text}: {it.height}") == ["1, 12: "]
  expect paste.areas.size == 0

  // Nor is it a rival.
  expect heights_in("tree,{title}{date},{sizes},Altura total{date}\n1,40,2025,12,18") == ["12: 18"]
}

// A sheet in each layout, with a column for everything that can be read there.
const full_sheets: List<Text> = [
  "Talhão;Parcela;Linha;Cova;Árvore;Ano;Situação;DAP;CAP;Altura;Área da parcela\n1;2;3;4;5;2024;ok;15;47;20;400",
  "stand;plot;row;position;tree;DBH 2024;girth 2025;Ht 2024;Ht 2025;plot area\n1;2;3;4;5;12;47;18;20;400",
]

// Reads the sheet with one of its headings replaced.
fn retitled(sheet: Str, index: Size, title: Str) -> Paste {
  var titles = titles_of(sheet)
  titles[index] = title
  read("{titles.join(";")}\n{sheet.lines()[1]}")
}

fn titles_of(sheet: Str) -> List<Text> { sheet.lines()[0].split(';').list().map(it => Text(it)) }

fn is_read_as_a_note(sheet: Str, index: Size, title: Str) -> Bool {
  var noted = retitled(sheet, index, "obs")
  noted.findings.titles = noted.findings.titles.map(it => it.replace("obs", title))
  noted.findings.unused_columns = noted.findings.unused_columns.map(it => it.replace("obs", title))
  retitled(sheet, index, title) == noted
}

const ways_to_add_a_word: List<Text> = ["<w> <t>", "<t> da <w>", "<t> (<w>)", "<t>_<w>", "<t> –<w>"]

test "whatever else a heading says, a word for the crown or a class leaves it unused" {
  sheet = each(full_sheets)
  index = each(0..titles_of(sheet).size)
  word = each("copa", "Crown", "CLASSE", "class")
  title = each(ways_to_add_a_word).replace("<w>", word).replace("<t>", titles_of(sheet)[index])
  expect is_read_as_a_note(sheet, index, title)

  // Only the whole word counts.
  expect not is_read_as_a_note(sheet, index, "{titles_of(sheet)[index]} {word}x")
}

test "a word for age leaves a heading unused, unless it's for sizes or heights" {
  sheet = each(full_sheets)
  index = each(0..titles_of(sheet).size)
  (plain, word) = (titles_of(sheet)[index], each("Idade", "age"))
  title = each(ways_to_add_a_word).replace("<w>", word).replace("<t>", plain)
  if ["DAP", "CAP", "Altura", "DBH", "girth", "Ht"].any(it => plain.starts_with(it)) {
    expect retitled(sheet, index, title).records == read(sheet).records
  } else {
    expect is_read_as_a_note(sheet, index, title)
  }

  // Only the whole word counts.
  expect retitled(sheet, index, "{plain} average densidade").records == read(sheet).records
}

const assorted_titles: List<Text> = [
  "stand", "stand age", "Parcela", "Plot name", "row", "planting row", "Cova", "crown position",
  "Árvore", "Tree Ht", "Ano", "status", "DAP", "DAP bruto", "CAP", "Classe de DAP", "Altura",
  "plot area", "Net plot area", "plot area ht", "2024", "DBH 2025", "CAP 2025", "Ht 2025",
  "Ht 2026", "obs",
]

// What a cell that holds `text` has become, going by the records alone.
fn roles_of(text: Str, paste: Paste, titles: [Text]) -> Set<(Role, Date?)> {
  var roles = Set<(Role, Date?)>()
  has_visits = titles.any(title => title is "2024" | "DBH 2025" | "CAP 2025")
  for it in paste.records {
    visit = if has_visits { some(it.date) } else { none }
    if it.text == text {
      roles.add((:known(if it.is_girth { :girth } else { :diameter }), visit))
    }

    if it.girths_beside.has(text) { roles.add((:known(:girth), visit)) }
    if it.height == text { roles.add((:height, visit)) }
    if it.plot.split_text("-").has(text) {
      is_stand =
        it.plot.starts_with("{text}-") or not titles.any(title => title is "Parcela" | "Plot name")
      roles.add((:known(if is_stand { :stand } else { :plot }), none))
    }

    if "{it.row}" == text { roles.add((:known(:row), none)) }
    if it.position == text.to_int() { roles.add((:known(:position), none)) }
    if "{it.number}" == text { roles.add((:known(:tree), none)) }
    if "{it.date.year}" == text { roles.add((:known(:date), none)) }
    if paste.areas.get(it.plot)?.first()?.text == text { roles.add((:area, none)) }
  }

  if paste.findings.other_statuses.has(text) { roles.add((:known(:status), none)) }
  roles
}

test "each heading is shown as just what its cells become, or else as unused" (seed: u32) {
  var rng = random.new(seed)
  var titles = assorted_titles.filter(_ => rng.below(3) == 0) + ["tag no", "Survey year", "Girth"]
  rng.shuffle(edit titles)

  // Each cell is different, and would do for anything.
  row = List.filled_by(titles.size, index => "{1950 + index}")
  paste = read("{titles.join(";")}\n{row.join(";")}")
  if not paste.problems.is_empty() { return }
  expect paste.findings.titles == titles
  for index, title in titles {
    shown =
      paste.findings.read_columns.filter(it => it.index == index).map(it => (it.role, it.visit))
    roles = roles_of(row[index], paste, titles)
    expect Set.of(shown) == roles and shown.size == roles.size
    expect paste.findings.unused_columns.has(title) == (roles.size == 0)
  }
}
