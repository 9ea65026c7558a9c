import test_tabs { BrowserTab, css, open_tab }
import ./helpers { open_with, rows_of, small_plot }

with test_tabs

fn queued(tab: BrowserTab) -> List<Text> { tab.texts(css(".cases .tree-tag")) }

test "a repair clears both trees, and outlasts a reload" {
  tab = open_with(small_plot)
  tab.click("Accept this repair")
  expect tab.is_visible("Tree 1: Tags 1 and 2 swapped (2025)")
  tab.reload()
  expect queued(tab) == ["7"]
  tab.click("Keep as it is")
  expect tab.is_visible("Every odd tree has a verdict.")
}

test "the repair that's accepted is the one that was picked, and the next tree starts afresh" {
  tab = open_with(small_plot)
  tab.click(css(".explanation", showing: "A stray mistake"))
  expect tab.texts(css(".verdict-buttons .primary")) == ["Order remeasurement"]
  tab.click("Accept this repair")
  expect queued(tab) == ["2", "7"]
  expect tab.is_checked(css(".explanation:first-of-type input"))
}

test "keeping a jump doesn't excuse the shrinking that follows it" {
  tab = open_with(small_plot)
  tab.click("Keep as it is")
  expect tab.is_visible("Tree 1 shrank by 3.0 cm")
  tab.click("Keep as it is")
  expect queued(tab) == ["2", "7"]
}

test "a double click gives one verdict" {
  tab = open_with(small_plot)
  tab.double_click("Order remeasurement")
  expect queued(tab) == ["2", "7"]
}

test "Undo brings the tree back, from the toast or from the top of the page" {
  tab = open_with(small_plot)
  expect tab.is_disabled("Undo the last verdict")
  for _ in 0..2 { tab.click("Order remeasurement") }
  tab.click(each(css(".toast button", text: "Undo"), "Undo the last verdict"))
  expect queued(tab) == ["2", "7"]
  expect tab.is_visible("Tree 2 shrank by 3.0 cm")
}

test "verdicts from two tabs add up" {
  first = open_with(small_plot)
  second = open_tab("/")
  second.click(css(".cases button", showing: "11.5-fold"))
  first.click("Order remeasurement")
  second.click("Accept this repair")
  expect queued(first) == ["2"] and queued(second) == ["2"]
  first.click(css(".toast button", text: "Undo"))
  expect queued(second) == ["1", "2"]
}

test "a toast's Undo never takes back a verdict that another tab gave in its place" {
  first = open_with(small_plot)
  second = open_tab("/")
  first.click("Order remeasurement")
  second.click("Undo the last verdict")
  second.click(css(".cases button", showing: "11.5-fold"))
  second.click("Order remeasurement")
  first.click(css(".toast button", text: "Undo"))
  expect queued(first) == ["1", "2"] and first.is_visible("Field list 1")
}

test "a toast's Undo never takes an order from under the report that another tab entered" {
  first = open_with(small_plot)
  second = open_tab("/")
  first.click("Order remeasurement")
  second.click("Field list 1")
  second.type("New diameter of tree 1 in plot P", "18")
  second.click("Save tree 1 in plot P")
  first.click(css(".toast button", text: "Undo"))
  expect first.is_visible("Verdicts 2") and second.is_visible("Verdicts 2")
}

test "a tree still waits after another tab has pasted the next visit" {
  first = open_with(small_plot)
  second = open_tab("/")
  first.click("Order remeasurement")
  second.click("Paste visits")
  second.type("Visits", "{small_plot.replace("2026", "2026,2027")}\nP,1,3,,,,17")
  second.click("Check these visits")
  first.click("Growth")
  expect rows_of(first, ".growth").last() == "2026 → 2027 | 2.00 | 2.00 | 50.3 | 1 | 1 | 1 | 5"
}

test "either value of a tree that was written twice can be chosen, however badly it fits" {
  (choice, effect) = each(
    ("The first value is right", "15.0 cm stays, and 25.0 cm is set aside"),
    ("The second value is right", "25.0 cm stays, and 15.0 cm is set aside"),
  )
  tab = open_with("{small_plot}\nP,1,3,,,25")
  tab.click(css(".cases button", showing: "twice"))
  tab.click(css(".explanation", showing: choice))
  expect tab.has_text(css(".effect"), effect)
  tab.click("Accept this repair")
  expect tab.is_visible("Tree 3 jumped by 12.0 cm") == choice.contains("second")
}
