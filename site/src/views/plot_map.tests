import test_tabs { css }
import ../helpers { open_with, small_plot }

test "a long row is cut down to the part round the tree" {
  expect Span.covering([1, 100]).around(50, 10) == Span { first: 45, count: 10 }
  expect Span.covering([1, 100]).around(99, 10) == Span { first: 91, count: 10 }
  expect Span.covering([3, 5]).around(3, 10) == Span { first: 3, count: 3 }
}

test "the map marks the tree at its size, and has an arrow for each value that moves"
    with test_tabs {
  tab = open_with(small_plot)
  expect tab.texts(css(".stump.marked text")) == ["1"]

  // In 2025 the median is 13 cm, and this tree was written as 16.
  expect tab.attribute(css(".marked .trunk"), "r") == "15.4"
  expect tab.count(css(".move")) == 2
  expect tab.attribute(css(".move:first-of-type"), "d") == arrow((24.0, 24.0), (72.0, 24.0))

  tab.click(css(".cases button", showing: "11.5-fold"))
  expect tab.attribute(css(".stump.marked"), "transform") == "translate(120 72)"
  expect tab.count(css(".move")) == 0 and tab.count(css(".map .dead")) == 1
}
