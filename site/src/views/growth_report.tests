import test_tabs { css }
import ../helpers { open_with, rows_of, small_plot }

with test_tabs

// In the second year, the seven survivors gain 15 cm in all, which was written as 150.
test "repairs revise the growth" {
  tab = open_with(small_plot)
  for _ in 0..2 { tab.click("Accept this repair") }
  tab.click("Growth")
  expect rows_of(tab, ".growth") == [
    "2024 → 2025 | 2.00 ± 0.94 | 2.00 ± 0.00 | 36.9 | 8 | 0 | 0 | 0",
    "2025 → 2026 | 21.43 ± 19.29 | 2.14 ± 0.14 | 47.9 | 7 | 0 | 1 | 0",
  ]
  expect tab.count(css(".as-written polyline.odd")) == 3
    and tab.count(css(".revised polyline.odd")) == 0
  expect tab.count(css(".revised .mended")) == 3 and tab.count(css(".alert")) == 0
  expect tab.attribute(css(".as-written polyline:first-of-type"), "points")
    == "44,227.3 285,96.7 526,152.7"
  expect tab.attribute(css(".revised polyline:first-of-type"), "points")
    == "44,227.3 285,190 526,152.7"

  tab.click("Download every plot")
  expect tab.downloads()[0].text().lines()[2]
    == "P,2025-07-01,2026-07-01,21.43,2.14,0.14,47.91,7,0,1,0,0"
}

test "both tables mark a revised figure just where it differs from the one as written" {
  tab = open_with(
    "plot area,tree,DBH 2023,Ht 2023,DBH 2024,Ht 2024,DBH 2025,Ht 2025 / "
      + "100,1,10,15,12,17,14,19 / 100,2,16,20,18,22,200,24"
  )
  expect tab.texts(css(".explanation strong"))[0] == "Misplaced decimal"
  tab.click("Accept this repair")
  tab.click("Growth")
  (growth, volume) = (rows_of(tab, ".growth"), rows_of(tab, ".intervals"))
  expect growth[0].starts_with("2023 → 2024 | 2.00 ± 0.00 | 2.00 ± 0.00 |")
  expect growth[1].starts_with("2024 → 2025 | 92.00 ± 90.00 | 2.00 ± 0.00 |")
  expect volume[0].starts_with("2023 → 2024 |") and volume[0].ends_with("| 10.45 | 10.45")
  expect volume[1].starts_with("2024 → 2025 |") and volume[1].ends_with("| 3372.24 | 13.25")
  expect tab.texts(css(".growth ins")) == ["2.00 ± 0.00"]
  expect tab.texts(css(".growth tr:last-child ins")) == ["2.00 ± 0.00"]
  expect tab.texts(css(".intervals ins")) == ["13.25"]
}

test "a tree that's ordered for remeasurement is left out of every year, and counted" {
  tab = open_with(small_plot)
  tab.click(css(".cases button", showing: "11.5-fold"))
  tab.click("Order remeasurement")
  tab.click("Growth")
  expect rows_of(tab, ".growth") == [
    "2024 → 2025 | 2.00 ± 1.09 | 2.00 ± 1.09 | 36.8 | 7 | 1 | 0 | 0",
    "2025 → 2026 | 2.17 ± 1.30 | 2.17 ± 1.30 | 48.6 | 6 | 1 | 1 | 0",
  ]
  expect tab.count(css(".revised polyline")) == 7
  expect tab.is_visible("This plot still has 2 odd trees in the queue, so its figures may change.")
}

test "another plot can be chosen, even one with a single visit" {
  tab = open_with("{small_plot}\nQ,1,1,,,9")
  tab.click("Growth")
  tab.type("Plot", "Plot Q")
  expect tab.is_visible("This plot has only one visit, so its growth isn’t known yet.")
}

test "visits two years apart give yearly figures" {
  // The trees gain 2 and 4 cm a year, and their cross-sections 12π and 28π cm².
  tab = open_with("tree,2022,2024\n1,10,14\n2,10,18")
  tab.click("Growth")
  expect rows_of(tab, ".growth")
    == ["2022 → 2024 | 3.00 ± 1.00 | 3.00 ± 1.00 | 62.8 | 2 | 0 | 0 | 0"]
}

test "each count has its own column, on the page and in the file of every plot" {
  var text = "{small_plot}\nQ,1,1,,9,5\nQ,1,2,,9,4\nQ,1,3,,9,11"
  for tree in 4..=6 { text.add("\nQ,1,{tree},,9,x") }
  for tree in 7..=10 { text.add("\nQ,1,{tree},,9,") }
  tab = open_with(text)
  tab.click(css(".cases button", showing: "shrank by 4.0"))
  for _ in 0..2 { tab.press("r") }
  tab.click("Growth")
  tab.type("Plot", "Plot Q")
  expect rows_of(tab, ".growth") == ["2025 → 2026 | 2.00 | 2.00 | 31.4 | 1 | 2 | 3 | 4"]
  tab.click("Download every plot")
  expect tab.downloads()[0].text().lines()[2..] == [
    "P,2025-07-01,2026-07-01,21.43,21.43,19.29,2547.16,7,0,1,0,3",
    "Q,2025-07-01,2026-07-01,2.00,2.00,,31.42,1,2,3,4,0",
  ]
}

const misdated = """
  tree,date,dbh
  1,18/03/2024,10
  2,18/03/2024,11
  3,18/03/2024,12
  4,18/03/2024,13
  5,18/03/2024,14
  1,18/03/2025,12
  2,18/03/2025,13
  3,18/08/2025,14
  4,18/03/2025,15
  5,18/03/2025,16
  """

test "a visit with under a quarter of the trees is warned of, before the paste and beside the growth" {
  warning = "Plot 1 has values for only 1 tree at its visit of 18 August 2025, starting on line 9. Is that date mistyped?"
  (text, warnings) = each(
    (Text(misdated), [Text(warning)].list()),
    (misdated.lines().filter(line => not line.starts_with("5")).join("\n"), List<Text>()),
  )
  tab = open_with(text, warnings: warnings)
  tab.click("Growth")
  expect tab.texts(css(".report .alert")) == warnings
  expect rows_of(tab, ".growth").size == 2
}

test "a thin visit is shown only beside its own plot's growth" {
  tab = open_with("{small_plot}\nQ,1,1,9,11,13\nQ,1,2,9,11,\nQ,1,3,9,11,\nQ,1,4,9,11,\nQ,1,5,9,11,")
  tab.click("Growth")
  expect not tab.screen().contains("mistyped")
  tab.type("Plot", "Plot Q")
  expect tab.has_text(
    css(".alert"),
    "only 1 tree at its visit of 1 July 2026, starting on line 10.",
  )
}
