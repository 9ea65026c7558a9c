import test_tabs { css }
import ../helpers { open_with, small_plot }

// The scale runs from 8 cm at y = 246 to 20 cm at y = 22.
test "the chart has the tree before and after the picked repair" with test_tabs {
  tab = open_with(small_plot)
  expect tab.texts(css(".chart .tick")) == ["8", "10", "12", "14", "16", "18", "20"]
  expect tab.texts(css(".chart .year")) == ["2024", "2025", "2026"]
  expect tab.attribute(css(".subject .before polyline"), "points") == "44,227.3 195,96.7 346,152.7"
  expect tab.attribute(css(".subject .after polyline"), "points") == "44,227.3 195,190 346,152.7"
  expect tab.attribute(css(".partner .after polyline"), "points") == "44,134 195,96.7 346,59.3"
  expect tab.texts(css(".chart .suspect")) == ["11.0", "16.0"]
  expect tab.count(css(".chart .neighbor")) == 6

  tab.click(css(".explanation", showing: "A stray mistake"))
  expect tab.attribute(css(".subject .after polyline"), "points") == "44,227.3 346,152.7"
  expect tab.count(css(".chart .neighbor")) == 7
}
