import csv
import test_tabs { BrowserTab, css }
import ../helpers {
  lost_decimal, open_with, paste_again, rows_of, type_form_factor, swapped_tags, with_heights,
}
import ../rules/sample

with test_tabs

// The warnings per hectare, and then the rows for each visit and each interval.
fn per_hectare_in(tab: BrowserTab) -> List<Text> {
  tab.click("Growth")
  intervals = if tab.count(css(".intervals")) > 0 { rows_of(tab, ".intervals") } else { [] }
  tab.texts(css(".per-hectare .warning")) + rows_of(tab, ".stocks") + intervals
}

const one_death = "50,1,10,15,12,18 / 50,2,16,21,18,24 / 50,3,12,17,14,20 / 50,4,14,19,dead,"

test "each visit has its figures per hectare, and the interval has what lies between" {
  tab = open_with(with_heights(one_death), warnings: [])
  expect per_hectare_in(tab) == [
    "2024 | 800.00 | 10.93 | 92.23 | 0",
    "2025 | 600.00 | 10.43 | 101.00 | 0",
    "2024 → 2025 | 92.23 | 35.09 | 0.00 | 26.32 | 0.00 | 101.00 | 8.77 | 8.77",
  ]
  expect tab.is_visible("The plot’s area is 50.00 m².")
}

test "a swap leaves the visit's volume as it was" {
  tab = open_with(with_heights(swapped_tags))
  expect per_hectare_in(tab)[1] == "2025 | 800.00 | 14.45 | 140.81 | 0"
  tab.click("Queue 1")
  expect tab.has_text(css("main"), "Tags 1 and 2 swapped")
  tab.click("Accept this repair")
  expect per_hectare_in(tab)[1] == "2025 | 800.00 | 14.45 | 140.81 | 0"
}

test "a repair revises the net change" {
  tab = open_with(with_heights(lost_decimal))
  tab.click("Accept this repair")
  expect per_hectare_in(tab)[2]
    == "2024 → 2025 | 92.23 | 48.58 | 0.00 | 0.00 | 0.00 | 140.81 | 3989.79 | 48.58"
}

test "a waiting tree is left out and counted, until the crew reports" {
  tab = open_with(with_heights(lost_decimal))
  tab.click("Order remeasurement")
  expect per_hectare_in(tab) == [
    "These figures leave out 1 waiting tree, so the totals are low.",
    "2024 | 600.00 | 7.85 | 65.91 | 1",
    "2025 | 600.00 | 10.43 | 101.00 | 1",
    "2024 → 2025 | 65.91 | 35.09 | 0.00 | 0.00 | 0.00 | 101.00 | 35.09 | 35.09",
  ]
  tab.click("Field list 1")
  tab.type("New diameter of tree 4 in plot 1", "16")
  tab.press("enter")
  expect per_hectare_in(tab)[..2]
    == ["2024 | 800.00 | 10.93 | 92.23 | 0", "2025 | 800.00 | 14.45 | 141.19 | 0"]
}

test "a visit with too few heights has no volume, and she's told why" {
  lines = "50,1,10,15,12,18 / ,2,16,21,18,24 / ,3,12,17,14, / ,4,14,,16, / ,5,20,0,22,"
  tab = open_with(with_heights(lines), warnings: [])
  expect per_hectare_in(tab) == [
    "There are too few heights in 2025 to give a volume, or a change in it. An estimate needs usable heights for three different diameters.",
    "2024 | 1000.00 | 17.22 | 151.93 | 0",
    "2025 | 1000.00 | 22.05 |  | 0",
    "2024 → 2025 | 151.93 |  |  |  |  |  |  | ",
  ]
  tab.click("Records")
  expect rows_of(tab, ".records")[6..9] == [
    "1 | 4 | 2024 | 14 | 14.0 |  | 19.24 | yes | 0.1333 |  | Clear",
    "1 | 4 | 2025 | 16 | 16.0 |  |  |  |  |  | Clear",
    "1 | 5 | 2024 | 20 | 20.0 | 0 | 21.00 | yes | 0.2969 |  | Clear",
  ]
}

test "she's told why just the net change as written is blank" {
  tab = open_with(with_heights("50,1,10,15,12,18 / 50,2,16,21,5,"))
  tab.click("Order remeasurement")
  tab.click("Field list 1")
  tab.type("New diameter of tree 2 in plot 1", "dead")
  tab.press("enter")
  shown = per_hectare_in(tab)
  expect shown[0].starts_with("As written, there are too few heights in 2025 to give a net change.")
  expect shown[3] == "2024 → 2025 | 48.60 | 7.72 | 0.00 | 38.00 | 0.00 | 18.32 |  | -30.28"
}

const two_years = "Área da parcela (m²);Árvore;Ano;DAP;Altura (m) / 50;1;2024;10;15 / "
  + "50;2;2024;16;21 / 50;3;2024;12;17 / 50;1;2026;12;18 / 50;2;2026;18;24 / 50;4;2026;14;20"

test "new and missing trees have their own parts, and the net change is for a year" {
  expect per_hectare_in(open_with(two_years, warnings: []))[2]
    == "2024 → 2026 | 65.91 | 24.68 | 27.71 | 0.00 | 17.30 | 101.00 | 17.54 | 17.54"
}

test "where the lines disagree on the area, the trees have volumes but the plot has no figures" {
  warning = "Plot 1 has no area, since its lines have to agree on a number from 20 to 10000 m²: “50” on lines 2 to 6; “55” on line 7."
  tab = open_with(two_years.replace("50;4", "55;4"), warnings: [warning])
  expect per_hectare_in(tab) == [
    "This plot has no area, so it has no figures per hectare.",
    warning,
    "2024 |  |  |  | 0",
    "2026 |  |  |  | 0",
    "2024 → 2026 |  |  |  |  |  |  |  | ",
  ]
  tab.click("Records")
  expect rows_of(tab, ".records")[0]
    == "1 | 1 | 2024 | 10 | 10.0 | 15 | 15.00 | no | 0.0530 |  | Clear"
}

test "a plot's only visit has figures, without the heights that can't be used" {
  text = "Área do talhão;Área da parcela;Árvore;Ano;DAP;Ht;Altura dominante / "
    + "35;50;1;2024;10;15;21 / 35;50;2;2024;16;21;21 / 35;50;3;2024;12;17;21 / "
    + "35;50;4;2024;14;190;21 / 35;50;5;2024;;9;21"
  tab = open_with(text, warnings: [
    "These columns aren’t used: Área do talhão, Altura dominante.",
    "These heights aren’t numbers from 1.3 to 70 m, so they’re kept but not used: “190” on line 5.",
    "These heights have neither a size nor a dead mark beside them, so they aren’t read: “9” on line 6.",
  ])
  expect per_hectare_in(tab) == ["2024 | 800.00 | 10.93 | 92.56 | 0"]
  tab.click("Records")
  expect rows_of(tab, ".records")[3..]
    == ["1 | 4 | 2024 | 14 | 14.0 | 190 | 19.24 | yes | 0.1333 |  | Clear"]
}

test "each plot has its own area and heights" {
  tab = open_with("plot,plot area,tree,2024,Ht 2024\nA,50,1,10,15\nB,100,1,10,\nC,,1,10,")
  expect per_hectare_in(tab) == ["2024 | 200.00 | 1.57 | 10.60 | 0"]
  tab.type("Plot", "Plot B")
  expect per_hectare_in(tab)
    == ["This plot has no heights, so it has no volumes.", "2024 | 100.00 | 0.79 |  | 0"]
  tab.type("Plot", "Plot C")
  expect per_hectare_in(tab) == [
    "This plot has no area or heights, so it has no volumes or figures per hectare.",
    "2024 |  |  |  | 0",
  ]
}

test "the form factor scales every volume, and outlasts a reload, a verdict and a paste" {
  tab = open_with(with_heights(lost_decimal))
  type_form_factor(tab, each("0.5", " 0,50"))
  tab.click("Queue 1")
  tab.click("Accept this repair")
  paste_again(tab, with_heights(one_death))
  tab.reload()
  expect per_hectare_in(tab)[..2]
    == ["2024 | 800.00 | 10.93 | 102.48 | 0", "2025 | 600.00 | 10.43 | 112.22 | 0"]
  expect tab.value("Form factor") == "0.50"
  tab.click("Records")
  expect rows_of(tab, ".records")[0].contains("| 0.0589 |")
  tab.click("Download records")
  expect tab.downloads()[0].text().lines()[1].ends_with(",0.0589")
}

test "a form factor is taken just if it's from 0.30 to 0.70, and otherwise she's told why" {
  tab = open_with(with_heights(one_death))
  why = "The form factor has to be a number from 0.30 to 0.70, so it’s still 0.45."
  for typed in ["5", "0.299", "0.701", "", "half"] {
    type_form_factor(tab, typed)
    expect tab.is_visible(why) and per_hectare_in(tab)[0] == "2024 | 800.00 | 10.93 | 92.23 | 0"
  }

  for (typed, volume) in [("0.30", "61.49"), ("0.70", "143.47"), ("0.475", "97.35")] {
    type_form_factor(tab, typed)
    expect tab.count(css(".per-hectare .danger")) == 0 and tab.value("Form factor") == typed
    expect per_hectare_in(tab)[0] == "2024 | 800.00 | 10.93 | {volume} | 0"
  }
}

test "the download has each visit of every plot, with its area and the form factor" {
  tab = open_with("""
    Parcela;Área da parcela;Árvore;2024;Ht 2024;2026;Ht 2026
    A;50;1;10;15;12;18
    A;;2;16;21;morta;
    A;;3;12;17;;
    A;;4;;;14;20
    B;;1;9,5;12;;
    """)
  type_form_factor(tab, "0.5")
  tab.click("Download every plot per hectare")
  expect csv.rows(tab.downloads()[0].text(), ';').map(row => row.join(";")) == [
    "plot;area_m2;form_factor;date;trees_per_ha;basal_area_m2_per_ha;volume_m3_per_ha;awaiting_remeasurement;previous_date;opening_m3_per_ha;grown_m3_per_ha;new_m3_per_ha;died_m3_per_ha;missing_m3_per_ha;closing_m3_per_ha;net_as_written_m3_per_ha_year;net_revised_m3_per_ha_year",
    "A;50,00;0,50;2024-07-01;600,00;7,85;73,23;0;;;;;;;;;",
    "A;50,00;0,50;2026-07-01;400,00;5,34;51,15;0;2024-07-01;73,23;8,58;30,79;42,22;19,23;51,15;-11,04;-11,04",
    "B;;0,50;2024-07-01;;;;0;;;;;;;;;",
  ]
}

test "the sample has every figure, and nothing to warn of" {
  tab = open_with(sample.text, warnings: [])
  tab.click("Growth")
  tab.type("Plot", each("Plot Aroeira", "Plot Buriti", "Plot Cedro"))
  expect per_hectare_in(tab).size == 9 and not tab.texts(css(".per-hectare td")).has("")
}
