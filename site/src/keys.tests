import test_tabs
import ./helpers { open_with, small_plot }

with test_tabs

test "the queue can be worked through by keys" {
  tab = open_with(small_plot)
  tab.press("n")
  expect tab.is_visible("Tree 2 shrank by 3.0 cm")
  for key in ["p", "p", "r"] { tab.press(key) }
  expect tab.is_visible("Tree 7: Remeasurement ordered")
  for key in ["u", "k", "a"] { tab.press(key) }
  expect tab.is_visible("The queue is clear") and tab.is_visible("Verdicts 2")
  for key in ["a", "r", "k", "n"] { tab.press(key) }
  expect tab.is_visible("Verdicts 2")
}

test "a held key gives one verdict, and keys give none while the queue is out of sight" {
  tab = open_with(small_plot)
  tab.key_down("a")
  tab.key_repeat("a")
  tab.key_up("a")
  tab.click("Records")
  tab.press("a")
  expect tab.is_visible("Verdicts 1")
}

test "two values for one tree can't both be kept" {
  tab = open_with("tree,2025\n1,9\n1,12")
  expect tab.is_visible("Both 9.0 cm and 12.0 cm in 2025.") and not tab.is_visible("Keep as it is")
  tab.press("k")
  expect tab.is_visible("Queue 1")
}
