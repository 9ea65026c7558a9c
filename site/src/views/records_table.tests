import csv
import test_tabs { open_tab }
import ../helpers { open_with, rows_of, small_plot }

with test_tabs

test "each repair shows in the records and the file, beside its original" {
  tab = open_with(small_plot)
  for _ in 0..2 { tab.click("Accept this repair") }
  tab.click("Records")
  expect tab.is_visible("24 records, 3 changed. What the crew wrote is always kept.")
  tab.click("Only changes")
  expect rows_of(tab, ".records") == [
    "P | 1 | 2025 | 16 | 11.0 | Moved from tree 2 | Clear",
    "P | 2 | 2025 | 11 | 16.0 | Moved from tree 1 | Clear",
    "P | 7 | 2026 | 150 | 15.0 | Misplaced decimal | Clear",
  ]

  tab.click("Download records")
  lines = tab.downloads()[0].text().lines().map(line => Text(line))
  expect lines.size == 25
  expect lines[2] == "P,1,1,2025-07-01,11.0,16,2,Moved from tree 2,Clear"
  expect lines[24] == "P,2,8,2026-07-01,dead,dead,9,,Clear"
}

test "a Brazilian paste gives a Brazilian file, which marks the trees that are in doubt" {
  tab = open_tab("/")
  tab.click("Order remeasurement")
  tab.click("Records")
  tab.click("Download records")
  rows = csv.rows(tab.downloads()[0].text(), ';').map(row => row.join(";"))
  expect rows.has("Aroeira;3;20;2025-03-17;12,3;12,3;21;;Awaiting remeasurement")
  expect rows.has("Aroeira;3;21;2025-03-17;19,8;19,8;22;;In the queue")
}

test "the file has every plot's records, whichever the table is showing" {
  tab = open_with("plot,tree,2024\nA,1,9\nB,2,8")
  tab.click("Records")
  expect rows_of(tab, ".records")
    == ["A | 1 | 2024 | 9 | 9.0 |  | Clear", "B | 2 | 2024 | 8 | 8.0 |  | Clear"]
  tab.click("Only changes")
  tab.click("Download records")
  expect tab.downloads()[0].text().lines()[1..]
    == ["A,1,1,2024-07-01,9.0,9,2,,Clear", "B,1,2,2024-07-01,8.0,8,3,,Clear"]
}

test "a girth beside a diameter is in the records and their file, and the diameter counts" {
  tab = open_with(
    each(
      "Árvore;Ano;CAP;DAP\n1;2024;41;13,05\n1;2025;47;14,96",
      "Árvore;CAP 2024;DAP 2024;CAP 2025;DAP 2025\n1;41;13,05;47;14,96",
    )
  )
  tab.click("Records")
  expect rows_of(tab, ".records") == [
    "1 | 1 | 2024 | 13,05 (CAP 41) | 13.05 |  | Clear",
    "1 | 1 | 2025 | 14,96 (CAP 47) | 14.96 |  | Clear",
  ]
  tab.click("Download records")
  expect csv.rows(tab.downloads()[0].text(), ';')[1..].map(row => row[4..6].join(";"))
    == ["13,05;13,05 (CAP 41)", "14,96;14,96 (CAP 47)"]
  tab.click("Growth")
  expect rows_of(tab, ".growth")[0].starts_with("2024 → 2025 | 1.91 | 1.91 |")
}

test "a decimal comma in a girth alone gives a Brazilian file" {
  tab = open_with("Árvore;Ano;CAP;DAP\n1;2024;47,1;15")
  tab.click("Records")
  tab.click("Download records")
  expect csv.rows(tab.downloads()[0].text(), ';')[1].join(";")
    == "1;1;1;2024-07-01;15,0;15 (CAP 47,1);2;;Clear"
}
