import test_tabs { css }
import ../helpers { open_with, rows_of, small_plot }

with test_tabs

// In the second year, the seven survivors gain 15 cm in all, which was written as 150.
test "repairs revise the growth" {
  tab = open_with(small_plot)
  for _ in 0..2 { tab.click("Accept this repair") }
  tab.click("Growth")
  expect rows_of(tab, ".growth") == [
    "2024 → 2025 | 2.00 ± 0.94 | 2.00 ± 0.00 | 36.9 | 8 | 0 | 0 | 0",
    "2025 → 2026 | 21.43 ± 19.29 | 2.14 ± 0.14 | 47.9 | 7 | 0 | 1 | 0",
  ]
  expect tab.count(css(".as-written polyline.odd")) == 3
    and tab.count(css(".revised polyline.odd")) == 0
  expect tab.count(css(".revised .mended")) == 3 and tab.count(css(".alert")) == 0
  expect tab.attribute(css(".as-written polyline:first-of-type"), "points")
    == "44,227.3 285,96.7 526,152.7"
  expect tab.attribute(css(".revised polyline:first-of-type"), "points")
    == "44,227.3 285,190 526,152.7"

  tab.click("Download every plot")
  expect tab.downloads()[0].text().lines()[2]
    == "P,2025-07-01,2026-07-01,21.43,2.14,0.14,47.91,7,0,1,0,0"
}

test "a tree that's ordered for remeasurement is left out of every year, and counted" {
  tab = open_with(small_plot)
  tab.click(css(".cases button", showing: "11.5-fold"))
  tab.click("Order remeasurement")
  tab.click("Growth")
  expect rows_of(tab, ".growth") == [
    "2024 → 2025 | 2.00 ± 1.09 | 2.00 ± 1.09 | 36.8 | 7 | 1 | 0 | 0",
    "2025 → 2026 | 2.17 ± 1.30 | 2.17 ± 1.30 | 48.6 | 6 | 1 | 1 | 0",
  ]
  expect tab.count(css(".revised polyline")) == 7
  expect tab.is_visible("This plot still has 2 odd trees in the queue, so its figures may change.")
}

test "another plot can be chosen, even one with a single visit" {
  tab = open_with("{small_plot}\nQ,1,1,,,9")
  tab.click("Growth")
  tab.type("Plot", "Plot Q")
  expect tab.is_visible("This plot has only one visit, so its growth isn’t known yet.")
}

test "visits two years apart give yearly figures" {
  // The trees gain 2 and 4 cm a year, and their cross-sections 12π and 28π cm².
  tab = open_with("tree,2022,2024\n1,10,14\n2,10,18")
  tab.click("Growth")
  expect rows_of(tab, ".growth")
    == ["2022 → 2024 | 3.00 ± 1.00 | 3.00 ± 1.00 | 62.8 | 2 | 0 | 0 | 0"]
}

test "each count has its own column, on the page and in the file of every plot" {
  var text = "{small_plot}\nQ,1,1,,9,5\nQ,1,2,,9,4\nQ,1,3,,9,11"
  for tree in 4..=6 { text.add("\nQ,1,{tree},,9,x") }
  for tree in 7..=10 { text.add("\nQ,1,{tree},,9,") }
  tab = open_with(text)
  tab.click(css(".cases button", showing: "shrank by 4.0"))
  for _ in 0..2 { tab.press("r") }
  tab.click("Growth")
  tab.type("Plot", "Plot Q")
  expect rows_of(tab, ".growth") == ["2025 → 2026 | 2.00 | 2.00 | 31.4 | 1 | 2 | 3 | 4"]
  tab.click("Download every plot")
  expect tab.downloads()[0].text().lines()[2..] == [
    "P,2025-07-01,2026-07-01,21.43,21.43,19.29,2547.16,7,0,1,0,3",
    "Q,2025-07-01,2026-07-01,2.00,2.00,,31.42,1,2,3,4,0",
  ]
}
