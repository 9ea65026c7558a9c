import test_tabs
import ../helpers { open_with, rows_of, small_plot }

with test_tabs

test "an earlier verdict can be taken back, and a later one stays" {
  tab = open_with(small_plot)
  tab.click("Accept this repair")
  tab.click("Order remeasurement")
  tab.click("Verdicts 2")
  expect rows_of(tab, ".log") == [
    "2 | P | Tree 7 grew 11.5-fold | Remeasurement ordered | Take back",
    "1 | P | Tree 1 jumped by 7.0 cm | Tags 1 and 2 swapped (2025) | Take back",
  ]
  tab.click("Take back verdict 1")
  expect tab.is_visible("Queue 2") and tab.is_visible("Field list 1")
  tab.click("Take back verdict 1")
  expect tab.is_visible("Queue 3") and tab.is_visible("You haven’t given a verdict yet.")
}

test "a verdict that a later one rests on can't be taken back" {
  tab = open_with(small_plot)
  tab.click("Keep as it is")
  tab.click("Order remeasurement")
  tab.click("Verdicts 2")
  expect tab.is_disabled("Take back verdict 1") and tab.is_enabled("Take back verdict 2")
}

test "a double click takes back one verdict" {
  tab = open_with(small_plot)
  for _ in 0..2 { tab.click("Accept this repair") }
  tab.click("Verdicts 2")
  tab.double_click("Take back verdict 2")
  expect tab.is_visible("Verdicts 1")
}
