import test_tabs { css, open_tab }
import ../helpers { open_with, rows_of, small_plot, start_pasting, warnings_in }

with test_tabs

test "pasted visits replace the sample" {
  tab = open_tab("/")
  expect tab.is_visible("Sample data")
  tab.click("Paste visits")
  expect tab.value("Visits") == "" and tab.is_disabled("Check these visits")
  tab.type("Visits", small_plot)
  expect tab.texts(css(".findings p")) == ["Found 24 measurements of 8 trees in 1 plot."]
  tab.click("Check these visits")
  expect tab.is_visible("Tree 1 jumped by 7.0 cm") and not tab.is_visible("Sample data")
}

test "a bad line stops the paste, which Escape keeps and Cancel throws away" {
  tab = open_tab("/")
  tab.click("Paste visits")
  tab.type("Visits", "tree,2025\n1,9\n2,tall")
  expect tab.texts(css(".findings p")) == ["Line 3: “tall” isn’t a size in centimeters, or “dead”."]
  expect tab.is_disabled("Check these visits")
  tab.press("escape")
  expect tab.is_visible("Tree 20 shrank by 5.2 cm")
  tab.click("Paste visits")
  expect tab.value("Visits") == "tree,2025\n1,9\n2,tall"
  tab.click("Cancel")
  tab.click("Paste visits")
  expect tab.value("Visits") == ""
}

test "the first four bad lines are listed, and all of them are counted" {
  tab = start_pasting("tree,2024 / 1,a / 2,b / 3,c / 4,d / 5,e / 6,10")
  expect tab.texts(css(".findings p")) == [
    "Line 2: “a” isn’t a size in centimeters, or “dead”.",
    "Line 3: “b” isn’t a size in centimeters, or “dead”.",
    "Line 4: “c” isn’t a size in centimeters, or “dead”.",
    "Line 5: “d” isn’t a size in centimeters, or “dead”.",
    "In all, 5 lines can’t be read.",
  ]
}

test "lines that are all blank have no measurements" {
  tab = start_pasting("tree,2024 / 1,- / 2,NA")
  expect tab.texts(css(".findings p"))
    == ["Line 1: There are no measurements under these headings."]
}

test "a bad line is reported before a wrong unit, and that before rival heights" {
  (heading, size, problem) = each(
    ("DBH (mm)", "tall", "Line 2: “tall” isn’t a size in centimeters, or “dead”."),
    (
      "DBH (mm)",
      "100",
      "Line 1: Sizes have to be in centimeters. Convert the values and change the heading of “DBH (mm)”.",
    ),
    ("DBH", "100", "Line 1: “Ht” and “height” could both be the height. Rename or remove one."),
  )
  tab = start_pasting("tree,year,{heading},Ht,height / 1,2024,{size},15,16")
  expect tab.texts(css(".findings p")) == [problem]
}

test "a Latin-1 file can be dropped in" {
  tab = open_tab("/")
  tab.click("Paste visits")
  tab.add_file("campo.csv", "text/csv", concat([[0xc1], "rvore;2025;Altura\n1;9,5;12"]))
  tab.drop_files(css(".drop-zone"), ["campo.csv"])
  expect tab.texts(css(".findings p"))
    == ["Found 1 measurement of 1 tree in 1 plot.", "These columns aren’t used: Altura."]
  tab.click("Check these visits")
  expect tab.is_visible("Nothing in these visits looks implausible.")
}

// Which columns are read.

test "she's shown what each heading is read as, in the sheet's order" {
  tab = start_pasting(
    "plot area,Ht 2025,stand,plot,row,pos,tree,status,CAP 18/03/2024,2025 / 400,18,1,2,3,4,5,ok,31,12"
  )
  expect tab.texts(css(".read-columns li")) == [
    "“plot area” as the plot’s area",
    "“Ht 2025” as a height, 1 July 2025",
    "“stand” as the stand",
    "“plot” as the plot",
    "“row” as the row",
    "“pos” as the position in the row",
    "“tree” as the tree",
    "“CAP 18/03/2024” as a girth, 18 March 2024",
    "“2025” as a diameter, 1 July 2025",
  ]
  expect warnings_in(tab) == ["These columns aren’t used: status."]
  tab.type("Visits", "tree,year,date,dap,status\n1,2024,18/03/2024,9,")
  expect tab.texts(css(".read-columns li"))[1..]
    == ["“date” as the date", "“dap” as a diameter", "“status” as the status"]
  expect warnings_in(tab) == ["These columns aren’t used: year."]
}

test "the plainest heading is read for the diameter, the height and the area alike" {
  tab = start_pasting(
    "Árvore;Ano;DAP em cm;DAP bruto;Altura em metros;Altura total;Área da parcela (m^2);Área útil da parcela / "
      + "1;2024;10;11;15;16;400;380"
  )
  expect tab.texts(css(".read-columns li"))[2..] == [
    "“DAP em cm” as a diameter",
    "“Altura em metros” as a height",
    "“Área da parcela (m^2)” as the plot’s area",
  ]
  expect warnings_in(tab)
    == ["These columns aren’t used: DAP bruto, Altura total, Área útil da parcela."]
}

test "an underscore parts a known word from the next, but a slash doesn't" {
  (text, diameter, unused) = each(
    (
      "tree,year,dbh_cm,Ht (in.),Ht (m/ano),plot area (ha) / 1,2024,10,40,3,0.04",
      "dbh_cm",
      "Ht (in.), Ht (m/ano), plot area (ha)",
    ),
    ("tree,year,DBH,CAP/DAP / 1,2024,10,3.14", "DBH", "CAP/DAP"),
  )
  tab = start_pasting(text)
  expect tab.texts(css(".read-columns li"))[2..] == ["“{diameter}” as a diameter"]
  expect warnings_in(tab) == ["These columns aren’t used: {unused}."]
  expect tab.is_enabled("Check these visits")
}

test "a column with no heading isn't dropped unseen" {
  tab = start_pasting("tree\t2024\t\t\n1\t9\t11\t\n2\t10\t12\t")
  expect warnings_in(tab) == ["These columns aren’t used: column 3 (no heading)."]
}

test "the planting date isn't taken for a visit's" {
  tab = start_pasting("""
    Data de plantio;Árvore;Data de medição;DAP
    10/11/2021;1;18/03/2024;10
    10/11/2021;1;18/03/2025;12
    """)
  expect warnings_in(tab) == ["These columns aren’t used: Data de plantio."]
  tab.click("Check these visits")
  expect tab.is_visible("The queue is clear")
  tab.click("Growth")
  expect rows_of(tab, ".growth") == ["2024 → 2025 | 2.00 | 2.00 | 34.6 | 1 | 0 | 0 | 0"]
}

test "the planting row is read, and the planting date still isn't" {
  tab = start_pasting("""
    Data de plantio;Linha de plantio;Árvore;2024;2025
    10/11/2021;1;1;10;12
    10/11/2021;2;1;14;16
    """)
  expect tab.texts(css(".findings p"))
    == ["Found 4 measurements of 2 trees in 1 plot.", "These columns aren’t used: Data de plantio."]
  tab.click("Check these visits")
  expect tab.is_visible("The queue is clear")
  tab.click("Records")
  expect tab.texts(css(".records .tree-tag")) == ["1-1", "1-1", "2-1", "2-1"]
  tab.click("Growth")
  expect rows_of(tab, ".growth")
    == ["2024 → 2025 | 2.00 ± 0.00 | 2.00 ± 0.00 | 40.8 | 2 | 0 | 0 | 0"]
}

test "years and previous diameters are passed over, and a height isn't the tree, in either order" {
  text = """
    Área da parcela;Parcela;Altura da árvore;Árvore;Ano;Data;DAP anterior;DAP (cm)
    400;A;14;1;2024;10/11/2024;7;10
    400;A;17;1;2025;10/05/2025;10;11
    """
  mirrored = text.lines().map(line => line.split(';').list().reversed().join(";")).join("\n")
  tab = open_with(each(text, mirrored[..]))
  tab.click("Records")
  expect rows_of(tab, ".records") == [
    "A | 1 | 2024 | 10 | 10.0 | 14 | 14.00 | no | 0.0495 |  | Clear",
    "A | 1 | 2025 | 11 | 11.0 | 17 | 17.00 | no | 0.0727 |  | Clear",
  ]
  tab.click("Growth")
  expect rows_of(tab, ".growth") == ["2024 → 2025 | 2.00 | 2.00 | 33.0 | 1 | 0 | 0 | 0"]
}

test "two dates stop the paste until one is renamed" {
  text = "Árvore;Data inicial;Data final;DAP\n1;18/03/2024;19/03/2024;10"
  tab = start_pasting(text)
  expect tab.texts(css(".findings p"))
    == ["Line 1: “Data inicial” and “Data final” could both be the date. Rename or remove one."]
  expect tab.is_disabled("Check these visits")
  tab.type("Visits", text.replace("Data final", "Data"))
  tab.click("Check these visits")
  tab.click("Records")
  tab.click("Download records")
  expect tab.downloads()[0].text().lines()[1] == "1,1,1,2024-03-19,10.0,10,2,,Clear,,,,"
}

test "she's warned when only the year is read from a visit's heading" {
  tab = start_pasting("tree,DAP mar 2024,DAP nov 2025\n1,10,13.3")
  expect warnings_in(tab) == [
    "Only the year is read from these, so they count as 1 July: DAP mar 2024, DAP nov 2025. To give a date, write it by itself, as in “DAP 17/03/2025”.",
  ]
}

test "a heading with words for both a diameter and a girth stops the paste" {
  tab = start_pasting("tree,year,DBH from girth\n1,2024,13\n1,2025,15")
  expect tab.texts(css(".findings p")) == [
    "Line 1: “DBH from girth” could hold diameters or girths. Keep the word for just one of them.",
  ]
  expect tab.is_disabled("Check these visits")
}

test "a crown's diameter or a size class isn't the trunk's" {
  title = each("Diâmetro da copa", "Classe de DAP")
  tab = start_pasting("Árvore;Ano;CAP;{title} / 1;2024;47;3,1 / 1;2025;53;3,3")
  expect warnings_in(tab) == ["These columns aren’t used: {title}."]
  expect tab.texts(css(".read-columns li"))
    == ["“Árvore” as the tree", "“Ano” as the date", "“CAP” as a girth"]
  tab.click("Check these visits")
  tab.click("Records")
  expect rows_of(tab, ".records")
    == ["1 | 1 | 2024 | 47 | 14.96 |  | Clear", "1 | 1 | 2025 | 53 | 16.87 |  | Clear"]
}

test "a crown's position isn't the tree's place in its row" {
  tab = start_pasting("tree,crown position,2024,2025 / 1,3,10,12 / 2,1,11,13 / 3,2,12,140")
  expect warnings_in(tab) == ["These columns aren’t used: crown position."]
  tab.click("Check these visits")
  tab.click("Order remeasurement")
  tab.click("Field list 1")
  expect tab.texts(css(".errands th"))[..3] == ["Tree", "Row", "Position"]
  expect rows_of(tab, ".errands")[0].starts_with("3 | 1 | 3 |")
}

test "the stand's age isn't the stand" {
  title = each("Idade do talhão", "stand age")
  tab = start_pasting("Parcela;{title};Árvore;Ano;DAP / A;3;1;2024;14 / A;4;1;2025;7")
  expect tab.texts(css(".findings p"))
    == ["Found 2 measurements of 1 tree in 1 plot.", "These columns aren’t used: {title}."]
  tab.click("Check these visits")
  expect tab.is_visible("Plot A · Row 1 · 1 of 1") and tab.is_visible("Tree 1 shrank by 7.0 cm")
}

test "a size or a height is still read when its heading gives an age" {
  tab = open_with("tree,DBH 2024 (age 3),Ht 2024 (age 3)\n1,10,15")
  tab.click("Records")
  expect rows_of(tab, ".records")[0].starts_with("1 | 1 | 2024 | 10 | 10.0 | 15 | 15.00 | no")
}

// Units.

test "millimeters aren't taken for centimeters" {
  tab = start_pasting("Árvore;DAP 2024 (mm);DAP 2025 (mm)\n1;92;98")
  expect tab.texts(css(".findings p")) == [
    "Line 1: Sizes have to be in centimeters. Convert the values and change the heading of “DAP 2024 (mm)” and “DAP 2025 (mm)”.",
  ]
  expect tab.is_disabled("Check these visits")
}

test "inches, feet and decimeters aren't taken for centimeters" {
  (lines, named) = each(
    ("tree,DBH (in.) 2024,DBH (in.) 2025 / 1,4.0,4.8", "“DBH (in.) 2024” and “DBH (in.) 2025”"),
    ("tree,DBH [in] 2024 / 1,4.0", "“DBH [in] 2024”"),
    ("Árvore;Ano;DAP (pol) / 1;2024;4,0", "“DAP (pol)”"),
    ("Árvore;Ano;CAP (dm) / 1;2024;4,7", "“CAP (dm)”"),
    ("tree,year,DBH (ft) / 1,2024,0.5", "“DBH (ft)”"),
  )
  tab = start_pasting(lines)
  expect tab.texts(css(".findings p")) == [
    "Line 1: Sizes have to be in centimeters. Convert the values and change the heading of {named}.",
  ]
  expect tab.is_disabled("Check these visits")
}

test "neither the tape's height nor the “in” before a year is taken for a unit" {
  lines = each(
    "tree,DBH in 2024,DBH in 2025 / 1,10,12",
    "Árvore;Ano;DAP a 1,30 m / 1;2024;10",
    "tree,year,DBH at 4.5 ft (cm) / 1,2024,10",
  )
  tab = open_with(lines)
  tab.click("Records")
  expect rows_of(tab, ".records")[0] == "1 | 1 | 2024 | 10 | 10.0 |  | Clear"
}

// Dead trees.

const with_statuses = """
  Árvore;Ano;DAP;Situação
  1;2024;10;normal
  2;2024;12;normal
  1;2025;12;ponta morta
  2;2025;12;Morta em pé
  """

test "a tree that's standing dead is left out of growth, and one with a dead top isn't" {
  tab = open_with(with_statuses)
  tab.click("Records")
  expect rows_of(tab, ".records")[3] == "1 | 2 | 2025 | 12 Morta em pé | dead |  | Clear"
  tab.click("Growth")
  expect rows_of(tab, ".growth") == ["2024 → 2025 | 2.00 | 2.00 | 34.6 | 1 | 0 | 1 | 0"]
}

test "she's told which statuses aren't taken as dead" {
  tab = start_pasting(with_statuses)
  expect warnings_in(tab)
    == ["These statuses aren’t taken as dead: “normal” (2 lines), “ponta morta” (1 line)."]
}

test "a diameter of 0 beside a girth stops the paste, unless the status says dead" {
  tab = start_pasting("Árvore;Ano;CAP;DAP\n1;2024;41;13,05\n1;2025;47;0")
  expect tab.texts(css(".findings p")) == [
    "Line 3: A diameter of 0 would mean a dead tree, but the girth beside it is “47”. Correct one of them.",
  ]
  expect tab.is_disabled("Check these visits")
  tab.type("Visits", "Árvore;Ano;CAP;DAP;Situação\n1;2024;41;13,05;\n1;2025;47;0;morta")
  tab.click("Check these visits")
  tab.click("Records")
  expect rows_of(tab, ".records")[1] == "1 | 1 | 2025 | 0 morta (CAP 47) | dead |  | Clear"
}

// Heights and areas.

test "heights that aren't used or aren't read are listed by line" {
  tab = start_pasting("tree,year,dap,Ht\n1,2024,10,15\n2,2024,14,190\n3,2024,,9\n4,2024,12,0")
  expect warnings_in(tab) == [
    "These heights aren’t numbers from 1.3 to 70 m, so they’re kept but not used: “190” on line 3.",
    "These heights have neither a size nor a dead mark beside them, so they aren’t read: “9” on line 4.",
  ]
  expect not tab.is_disabled("Check these visits")
}

test "the lines that cost a plot its area are named, and the paste is still accepted" {
  tab = start_pasting("plot,plot area,tree,2024\nA,50,1,9\nA,55,2,9\nB,60,1,9\nC,60,1,9\nC,6,2,9")
  expect warnings_in(tab) == [
    "Plot A has no area, since its lines have to agree on a number from 20 to 10000 m²: “50” on line 2; “55” on line 3.",
    "Plot C has no area, since its lines have to agree on a number from 20 to 10000 m²: “6” on line 6.",
  ]
  expect not tab.is_disabled("Check these visits")
}

test "the tape's height and the basal area are named as unused" {
  tab = start_pasting("Árvore;Ano;DAP;Altura do DAP;Área basal da parcela\n1;2024;10;1,3;24,5")
  expect warnings_in(tab) == ["These columns aren’t used: Altura do DAP, Área basal da parcela."]
  tab.click("Check these visits")
  tab.click("Records")
  expect rows_of(tab, ".records") == ["1 | 1 | 2024 | 10 | 10.0 |  | Clear"]
  tab.click("Growth")
  expect tab.has_text(css(".per-hectare"), "This plot has no area or heights")
}

test "a crown's height isn't the tree's" {
  tab = start_pasting("Árvore;Ano;DAP;Altura da copa / 1;2024;15;6")
  expect warnings_in(tab) == ["These columns aren’t used: Altura da copa."]
  tab.click("Check these visits")
  tab.click("Records")
  expect rows_of(tab, ".records") == ["1 | 1 | 2024 | 15 | 15.0 |  | Clear"]
}
