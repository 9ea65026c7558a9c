import test_tabs { css }
import ./helpers { open_with, queued_in, small_plot }

with test_tabs

test "a repair clears both trees, and outlasts a reload" {
  tab = open_with(small_plot)
  tab.click("Accept this repair")
  expect tab.is_visible("Tree 1: Tags 1 and 2 swapped (2025)")
  tab.reload()
  expect queued_in(tab) == ["7"]
  tab.click("Keep as it is")
  expect tab.is_visible("Every odd tree has a verdict.")
}

test "the repair that's accepted is the one that was picked, and the next tree starts afresh" {
  tab = open_with(small_plot)
  tab.click(css(".explanation", showing: "A stray mistake"))
  expect tab.texts(css(".verdict-buttons .primary")) == ["Order remeasurement"]
  tab.click("Accept this repair")
  expect queued_in(tab) == ["2", "7"]
  expect tab.is_checked(css(".explanation:first-of-type input"))
}

test "keeping a jump doesn't excuse the shrinking that follows it" {
  tab = open_with(small_plot)
  tab.click("Keep as it is")
  expect tab.is_visible("Tree 1 shrank by 3.0 cm")
  tab.click("Keep as it is")
  expect queued_in(tab) == ["2", "7"]
}

test "a double click gives one verdict" {
  tab = open_with(small_plot)
  tab.double_click("Order remeasurement")
  expect queued_in(tab) == ["2", "7"]
}

test "Undo brings the tree back, from the toast or from the top of the page" {
  tab = open_with(small_plot)
  expect tab.is_disabled("Undo the last verdict")
  for _ in 0..2 { tab.click("Order remeasurement") }
  tab.click(each(css(".toast button", text: "Undo"), "Undo the last verdict"))
  expect queued_in(tab) == ["2", "7"]
  expect tab.is_visible("Tree 2 shrank by 3.0 cm")
}

test "either value of a tree that was written twice can be chosen, however badly it fits" {
  (choice, effect) = each(
    ("The first value is right", "15.0 cm stays, and 25.0 cm is set aside"),
    ("The second value is right", "25.0 cm stays, and 15.0 cm is set aside"),
  )
  tab = open_with("{small_plot}\nP,1,3,,,25")
  tab.click(css(".cases button", showing: "twice"))
  tab.click(css(".explanation", showing: choice))
  expect tab.has_text(css(".effect"), effect)
  tab.click("Accept this repair")
  expect tab.is_visible("Tree 3 jumped by 12.0 cm") == choice.contains("second")
}
