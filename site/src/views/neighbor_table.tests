import test_tabs
import ../helpers { open_with, rows_of, small_plot }

test "the table has the neighbors' growth, and both values wherever the repair differs"
    with test_tabs {
  tab = open_with(small_plot)
  expect rows_of(tab, ".neighbors") == [
    "1 | 9.0 | 16.0 11.0 | 13.0 | +7.0 +2.0",
    "2 | 14.0 | 11.0 16.0 | 18.0 | −3.0 +2.0",
    "3 | 11.0 | 13.0 | 15.0 | +2.0",
    "5 | 12.0 | 14.0 | 16.0 | +2.0",
    "6 | 11.0 | 13.0 | 16.0 | +2.0",
  ]
}

test "neighbors are shown with the repairs that were already accepted" with test_tabs {
  tab = open_with(small_plot)
  tab.click("Accept this repair")
  expect rows_of(tab, ".case-file").has("2 | 14.0 | 16.0 | 18.0 | +2.0")
}
