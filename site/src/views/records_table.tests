import csv
import test_tabs { open_tab }
import ../helpers { open_with, lost_decimal, swapped_tags, with_heights, rows_of, small_plot }

with test_tabs

test "each repair shows in the records and the file, beside its original" {
  tab = open_with(small_plot)
  for _ in 0..2 { tab.click("Accept this repair") }
  tab.click("Records")
  expect tab.is_visible("24 records, 3 changed. What the crew wrote is always kept.")
  tab.click("Only changes")
  expect rows_of(tab, ".records") == [
    "P | 1 | 2025 | 16 | 11.0 | Moved from tree 2 | Clear",
    "P | 2 | 2025 | 11 | 16.0 | Moved from tree 1 | Clear",
    "P | 7 | 2026 | 150 | 15.0 | Misplaced decimal | Clear",
  ]

  tab.click("Download records")
  lines = tab.downloads()[0].text().lines().map(line => Text(line))
  expect lines.size == 25
  expect lines[2] == "P,1,1,2025-07-01,11.0,16,2,Moved from tree 2,Clear,,,,"
  expect lines[24] == "P,2,8,2026-07-01,dead,dead,9,,Clear,,,,"
}

test "a Brazilian paste gives a Brazilian file, which marks the trees that are in doubt" {
  tab = open_tab("/")
  tab.click("Order remeasurement")
  tab.click("Records")
  tab.click("Download records")
  rows = csv.rows(tab.downloads()[0].text(), ';').map(row => row.join(";"))
  expect rows.has("Aroeira;3;20;2025-03-17;12,3;12,3;21;;Awaiting remeasurement;20,8;;;")
  expect rows.has("Aroeira;3;21;2025-03-17;19,8;19,8;22;;In the queue;25,3;25,30;no;0,3506")
}

test "the file has every plot's records, whichever the table is showing" {
  tab = open_with("plot,tree,2024\nA,1,9\nB,2,8")
  tab.click("Records")
  expect rows_of(tab, ".records")
    == ["A | 1 | 2024 | 9 | 9.0 |  | Clear", "B | 2 | 2024 | 8 | 8.0 |  | Clear"]
  tab.click("Only changes")
  tab.click("Download records")
  expect tab.downloads()[0].text().lines()[1..]
    == ["A,1,1,2024-07-01,9.0,9,2,,Clear,,,,", "B,1,2,2024-07-01,8.0,8,3,,Clear,,,,"]
}

test "a girth beside a diameter is in the records and their file, and the diameter counts" {
  tab = open_with(
    each(
      "Árvore;Ano;CAP;DAP\n1;2024;41;13,05\n1;2025;47;14,96",
      "Árvore;CAP 2024;DAP 2024;CAP 2025;DAP 2025\n1;41;13,05;47;14,96",
    )
  )
  tab.click("Records")
  expect rows_of(tab, ".records") == [
    "1 | 1 | 2024 | 13,05 (CAP 41) | 13.05 |  | Clear",
    "1 | 1 | 2025 | 14,96 (CAP 47) | 14.96 |  | Clear",
  ]
  tab.click("Download records")
  expect csv.rows(tab.downloads()[0].text(), ';')[1..].map(row => row[4..6].join(";"))
    == ["13,05;13,05 (CAP 41)", "14,96;14,96 (CAP 47)"]
  tab.click("Growth")
  expect rows_of(tab, ".growth")[0].starts_with("2024 → 2025 | 1.91 | 1.91 |")
}

test "a decimal comma in a girth alone gives a Brazilian file" {
  tab = open_with("Árvore;Ano;CAP;DAP\n1;2024;47,1;15")
  tab.click("Records")
  tab.click("Download records")
  expect csv.rows(tab.downloads()[0].text(), ';')[1].join(";")
    == "1;1;1;2024-07-01;15,0;15 (CAP 47,1);2;;Clear;;;;"
}

test "a swap takes the heights along, and Undo puts them back" {
  tab = open_with(with_heights(swapped_tags))
  tab.click("Accept this repair")
  tab.click("Records")
  expect rows_of(tab, ".records")[..4] == [
    "1 | 1 | 2024 | 10 | 10.0 | 15 | 15.00 | no | 0.0530 |  | Clear",
    "1 | 1 | 2025 | 18 | 12.0 | 24 | 18.00 | no | 0.0916 | Moved from tree 2 | Clear",
    "1 | 2 | 2024 | 16 | 16.0 | 21 | 21.00 | no | 0.1900 |  | Clear",
    "1 | 2 | 2025 | 12 | 18.0 | 18 | 24.00 | no | 0.2748 | Moved from tree 1 | Clear",
  ]
  tab.click("Download records")
  lines = tab.downloads()[0].text().lines().map(line => Text(line))
  expect lines[0].ends_with(",standing,pasted_height,height_m,height_estimated,volume_m3")
  expect lines[2] == "1,1,1,2025-07-01,12.0,18,2,Moved from tree 2,Clear,24,18.00,no,0.0916"

  tab.click("Undo the last verdict")
  expect rows_of(tab, ".records").filter(row => row.contains("2025"))[..2] == [
    "1 | 1 | 2025 | 18 | 18.0 | 24 | 24.00 | no | 0.2748 |  | Clear",
    "1 | 2 | 2025 | 12 | 12.0 | 18 | 18.00 | no | 0.0916 |  | In the queue",
  ]
}

test "correcting a diameter's number leaves its height alone" {
  tab = open_with(with_heights(lost_decimal))
  tab.click("Accept this repair")
  tab.click("Records")
  expect rows_of(tab, ".records")[7]
    == "1 | 4 | 2025 | 160 | 16.0 | 22 | 22.00 | no | 0.1991 | Misplaced decimal | Clear"
}

test "a waiting tree has no volume, and once it's remeasured its height is an estimate" {
  tab = open_with(with_heights(lost_decimal))
  tab.click("Order remeasurement")
  tab.click("Records")
  expect rows_of(tab, ".records")[6..] == [
    "1 | 4 | 2024 | 14 | 14.0 | 19 |  |  |  |  | Awaiting remeasurement",
    "1 | 4 | 2025 | 160 | 160.0 | 22 |  |  |  |  | Awaiting remeasurement",
  ]
  tab.click("Field list 1")
  tab.type("New diameter of tree 4 in plot 1", "16")
  tab.press("enter")
  tab.click("Records")
  expect rows_of(tab, ".records")[6..] == [
    "1 | 4 | 2024 | 14 | 14.0 | 19 | 19.00 | no | 0.1316 |  | Clear",
    "1 | 4 | 2025 | 160 | 16.0 | 22 | 22.21 | yes | 0.2010 | Remeasured | Clear",
  ]
}

test "a comma in a height or an area gives a Brazilian file only if it's a decimal one" {
  (line, expected) = each(
    ("50;15,5", "1;1;1;2024-07-01;10,0;10;2;;Clear;15,5;15,50;no;0,0548"),
    ("50,5;15", "1;1;1;2024-07-01;10,0;10;2;;Clear;15;15,00;no;0,0530"),
    ("50;15, torta", `1,1,1,2024-07-01,10.0,10,2,,Clear,"15, torta",,,`),
  )
  tab = open_with("Árvore;Ano;DAP;Área da parcela;Altura\n1;2024;10;{line}")
  tab.click("Records")
  tab.click("Download records")
  expect tab.downloads()[0].text().lines()[1].replace(`"`, "") == expected.replace(`"`, "")
}
