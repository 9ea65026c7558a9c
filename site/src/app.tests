import test_tabs { css, open_tab }
import ./helpers { open_with, small_plot }

with test_tabs

test "a clear queue leads on to each result" {
  tab = open_with(small_plot)
  for key in ["a", "r"] { tab.press(key) }
  (button, heading) = each(
    ("See the revised growth", "Plot growth"),
    ("See the cleaned records", "Cleaned records"),
    ("See the crew’s list", "1 tree to remeasure"),
  )
  tab.click(button)
  expect tab.is_visible(heading)
}

test "every section fits a phone" {
  set_time_limit(120s)
  tab = open_tab("/")
  tab.resize(390, 800)
  tab.click("Order remeasurement")
  for section in ["Queue 23", "Records", "Growth", "Field list 1", "Verdicts 1"] {
    tab.click(section)
    expect not tab.overflows_horizontally(css("html"))
  }
}
