import random
import ./paste { Paste, heights_in, read, summary }

// Which of several headings is read.

test "a unit isn't a further word" {
  title = each("DAP (cm)", "dap_cm", "DBH [cm]", "DAP - cm", "Diâmetro em centímetros")
  expect best_for(["DAP (novo)", title, "DAP 2"], :known(:diameter)) == [title]
  expect best_for(["DAP", title], :known(:diameter)) == ["DAP", title]
}

type Meaning = plot | row | tree | date | diameter | height | area

// Of the columns for one thing, the lowest `place` is the one to read. Those with no `meaning` are
// never read. No two for one thing have the same cell, so a record shows which was read.
table Column   | title: Str              | cell: Str    | meaning: Meaning? | place: Int {
  plot         | "Parcela"               | "A"          | :plot             | 1
  plot_code    | "Código da parcela"     | "B"          | :plot             | 2
  plot_name    | "Plot name"             | "C"          | :plot             | 2
  plot_area    | "Área da parcela"       | "400"        | :area             | 1
  net_area     | "Net plot area"         | "380"        | :area             | 2
  stand_area   | "Área do talhão"        | "35"         | none              | 0
  plot_plantio | "Parcela de plantio"    | "D"          | none              | 0
  row          | "Linha"                 | "21"         | :row              | 1
  row_number   | "Nº da linha"           | "22"         | :row              | 2
  row_plantio  | "Linha de plantio"      | "23"         | :row              | 2
  row_planting | "planting_row"          | "24"         | :row              | 2
  row_planted  | "Row planted"           | "25"         | none              | 0
  row_previous | "Previous planting row" | "26"         | none              | 0
  row_date     | "Row planting date"     | "2010-01-03" | none              | 0
  spot_plantio | "Cova de plantio"       | "27"         | none              | 0
  tree         | "Árvore"                | "1"          | :tree             | 1
  tag          | "TAG"                   | "2"          | :tree             | 1
  tree_number  | "Nº da árvore"          | "3"          | :tree             | 2
  tree_height  | "tree_height"           | "14"         | :height           | 2
  altura       | "Altura da árvore"      | "15"         | :height           | 2
  ht           | "Ht (m)"                | "16"         | :height           | 1
  dominant     | "Altura dominante"      | "17"         | none              | 0
  date         | "Data"                  | "2020-01-01" | :date             | 1
  measured     | "Data de medição"       | "2020-01-02" | :date             | 2
  finished     | "End date"              | "2020-01-03" | :date             | 2
  year         | "Ano"                   | "2021"       | :date             | 3
  survey_year  | "Survey year"           | "2022"       | :date             | 4
  plantio      | "Data de plantio"       | "2010-01-01" | none              | 0
  planting     | "Planting date"         | "2010-01-02" | none              | 0
  planted      | "Year planted:"         | "2011"       | none              | 0
  dap          | "DAP"                   | "10.1"       | :diameter         | 1
  dbh          | "DBH (cm)"              | "10.2"       | :diameter         | 1
  checked      | "DAP (conferido)"       | "10.3"       | :diameter         | 2
  anterior     | "DAP anterior 2019"     | "7.1"        | none              | 0
  previous     | "Previous-year DBH"     | "7.2"        | none              | 0
}

fn paste_of(columns: [Column]) -> Paste {
  read("{columns.map(it => it.title).join(";")}\n{columns.map(it => it.cell).join(";")}")
}

fn first_placed(columns: [Column], meaning: Meaning) -> List<Column> {
  rivals = columns.filter(it => it.meaning == meaning)
  rivals.filter(it => rivals.all(other => it.place <= other.place))
}

test "the headings decide which columns are read, and never their order" (
  extra: Set<Column>,
  seed: u32,
) {
  var columns = [Column.tree_number, Column.survey_year, Column.checked].list()
  for column in extra { columns.push(column) }
  var rng = random.new(seed)
  rng.shuffle(edit columns)
  paste = paste_of(columns)

  winners = Meaning.all.map(it => first_placed(columns, it))
  if winners.first_where(it => it.size > 1) is some(tied) {
    expect paste.records.is_empty() == (tied[0].meaning is not some(:height))
    expect tied.all(it => paste.problems[0].message.contains("“{it.title}”"))
    return
  }

  record = paste.records[0]
  expect [
    record.plot,
    "{record.row}",
    "{record.number}",
    "{record.date}".replace("-07-01", ""),
    record.text,
    if record.height == "" { "1" } else { record.height },
    paste.areas.get(record.plot)?.first()?.text else "1",
  ].list() == winners.map(it => Text(it.first()?.cell else "1"))
  expect paste.findings.unused_columns
    == columns.filter(column => not winners.any(it => it.has(column))).map(it => Text(it.title))
}

test "every heading in a tie is named" {
  expect summary("tree,tag,placa,2024\n1,2,3,9")
    == ["1: “tree” and “tag” and “placa” could all be the tree. Rename or remove all but one."]
  expect summary("tree,year,dap,cap,cap\n1,2024,9,28,29")
    == ["1: “cap” and “cap” could both be the girth. Rename or remove one."]
}

test "visits' columns aren't rivals, and nor are those that they leave unused" {
  text = "tree,status 2024,status 2025,DAP anterior 2023,2024,DAP 2025,DBH 2025\n1,ok,ok,7,9,11,12"
  expect read(text).records.map(record => record.text) == ["9", "11", "12"]
  expect read(text).findings.unused_columns == ["status 2024", "status 2025", "DAP anterior 2023"]
}

test "another unit doesn't matter in a column that's passed over" {
  expect summary("tree,year,DAP,DAP bruto (mm)\n1,2024,9.2,92") == ["1/1/1 2024-07-01 9.2 “9.2” 2"]
}

// Headings that are barred.

test "only a whole word bars a heading, however it's punctuated" {
  role = Role.known(each(Heading.all.filter(heading => heading is not :row)))
  expect is_barred(
    each("ÁREA", "Plot area", "DAP (ano-anterior)", "Data [plantio]", "dbh.previous"),
    role,
  )
  expect not is_barred(each("Subarea plot", "Replanted tree", "DAP", ""), role)
}

test "a barred heading isn't used even when there's no other" {
  expect summary("Altura da árvore,2024\n14,9") == ["1: No column is headed “tree” or “árvore”."]
  expect summary("tree,planting date,dbh\n1,2021,9") == ["1: No column is headed “date” or “year”."]
}

test "a heading that gives heights is never read as anything else" {
  text = each(
    "tree no,Tree Ht,2024\n1,15,9",
    "tree,Plot Ht,2024\n1,15,9",
    "tree,DBH 2024,DBH Ht 2024\n1,9,15",
    "tree,year,DBH (cm) at 1.3 m ht\n1,2024,9",
  )
  expect summary(text) == ["1/1/1 2024-07-01 9.0 “9” 2"]
}

test "a height of the tape or at planting isn't used for anything" {
  title = each(
    "Altura do DAP",
    "Diameter at breast height",
    "DBH Ht",
    "Ht_diâmetro (m)",
    "Ht (CAP)",
    "Girth height",
    "Altura da circunferência",
    "Planting height",
    "Ht linha de plantio",
    "Plot area at DBH height",
  )
  (sizes, date) = each(("year,DAP (novo)", ""), ("obs,DAP 2025", " 2025"))
  paste = read("tree,{title}{date},{sizes}\n1,40,2025,12")
  expect paste.problems == [] and paste.findings.unused_columns.has("{title}{date}")
  expect paste.records.map(it => "{it.row}, {it.text}: {it.height}") == ["1, 12: "]
  expect paste.areas.size == 0

  // Nor is it a rival.
  expect heights_in("tree,{title}{date},{sizes},Altura total{date}\n1,40,2025,12,18") == ["12: 18"]
}

// A sheet in each layout, with a column for everything that can be read there.
const full_sheets: List<Text> = [
  "Talhão;Parcela;Linha;Cova;Árvore;Ano;Situação;DAP;CAP;Altura;Área da parcela\n1;2;3;4;5;2024;ok;15;47;20;400",
  "stand;plot;row;position;tree;DBH 2024;girth 2025;Ht 2024;Ht 2025;plot area\n1;2;3;4;5;12;47;18;20;400",
]

// Reads the sheet with one of its headings replaced.
fn retitled(sheet: Str, index: Size, title: Str) -> Paste {
  var titles = titles_of(sheet)
  titles[index] = title
  read("{titles.join(";")}\n{sheet.lines()[1]}")
}

fn titles_of(sheet: Str) -> List<Text> { sheet.lines()[0].split(';').list().map(it => Text(it)) }

fn is_read_as_a_note(sheet: Str, index: Size, title: Str) -> Bool {
  var noted = retitled(sheet, index, "obs")
  noted.findings.titles = noted.findings.titles.map(it => it.replace("obs", title))
  noted.findings.unused_columns = noted.findings.unused_columns.map(it => it.replace("obs", title))
  retitled(sheet, index, title) == noted
}

const ways_to_add_a_word: List<Text> = ["<w> <t>", "<t> da <w>", "<t> (<w>)", "<t>_<w>", "<t> –<w>"]

test "whatever else a heading says, a word for the crown or a class leaves it unused" {
  sheet = each(full_sheets)
  index = each(0..titles_of(sheet).size)
  word = each("copa", "Crown", "CLASSE", "class")
  title = each(ways_to_add_a_word).replace("<w>", word).replace("<t>", titles_of(sheet)[index])
  expect is_read_as_a_note(sheet, index, title)

  // Only the whole word counts.
  expect not is_read_as_a_note(sheet, index, "{titles_of(sheet)[index]} {word}x")
}

test "a word for age leaves a heading unused, unless it's for sizes or heights" {
  sheet = each(full_sheets)
  index = each(0..titles_of(sheet).size)
  (plain, word) = (titles_of(sheet)[index], each("Idade", "age"))
  title = each(ways_to_add_a_word).replace("<w>", word).replace("<t>", plain)
  if ["DAP", "CAP", "Altura", "DBH", "girth", "Ht"].any(it => plain.starts_with(it)) {
    expect retitled(sheet, index, title).records == read(sheet).records
  } else {
    expect is_read_as_a_note(sheet, index, title)
  }

  // Only the whole word counts.
  expect retitled(sheet, index, "{plain} average densidade").records == read(sheet).records
}

// The headings of heights.

fn gives_heights(title: Str) -> Bool { stands_for(title, :height, none, :current) }

test "a heading gives heights unless it has another unit, or a word for another height" {
  word = each("Altura", "height", "Ht", "ALTURA total", "Tree_Ht")
  expect gives_heights(word + each("", " (m)", " em metros", " in m", " in 2025", " 17/03/2025"))
  expect not gives_heights(
    word + each(
      " (cm)",
      " [dm]",
      "_mm",
      " in feet",
      " (pés)",
      " (in)",
      " (m²)",
      " (m/ano)",
      " %",
      " dominante",
      " (dominant)",
      "-comercial",
      " Commercial",
      " anterior",
      ", previous",
    )
  )
}

expect not gives_heights(each("Weight", "Heights", "Htd", "H", ""))

test "where each visit has a column, heights need the date of one" {
  title = each("Ht", "Ht 2023", "Ht 2025", "Ht 18/03/2025", "Ht 17/03/2025 (cm)")
  text = "tree,DAP 17/03/2025,{title}\n1,12,18"
  expect heights_in(text) == ["12: "] and read(text).findings.unused_columns == [title]
  expect heights_in(text.replace(title, "Altura 2025-03-17 (m)")) == ["12: 18"]
}

test "the plainest heading gives the heights, in either order, and a tie stops the paste" {
  (sizes, date) = each(("year,dap", ""), ("obs,DAP 17/03/2025", " 17/03/2025"))
  (first, second, is_tie) = each(
    ("Altura em metros", "Altura total", false),
    ("Ht (m)", "Tree height", false),
    ("Altura total", "Altura dominante", false),
    ("Ht", "Altura (m)", true),
    ("Altura total", "Tree height", true),
  )
  (titles, values) =
    each(("{first}{date},{second}{date}", "18,19"), ("{second}{date},{first}{date}", "19,18"))
  paste = read("tree,{sizes},{titles}\n1,2025,12,{values}")

  // Verdicts that were saved before it was refused are about this record.
  expect paste.records.map(it => "{it.text}: {it.height}")
    == [if is_tie { "12: " } else { "12: 18" }]
  expect paste.findings.unused_columns.has("{second}{date}")
  expect paste.problems.size == Int(is_tie) and paste.problems.all(problem => {
    ["“{first}{date}”", "“{second}{date}”", "both be the height"].all(
      it => problem.message.contains(it)
    )
  })
}
