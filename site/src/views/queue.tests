import test_tabs { css, open_tab }
import ../helpers { open_with, small_plot }

with test_tabs

test "the page opens on the sample's first oddity" {
  tab = open_tab("/")
  expect tab.texts(css(".cases h2")) == ["Plot Aroeira", "Plot Buriti", "Plot Cedro"]
  expect tab.is_visible("Tree 20 shrank by 5.2 cm")
}

test "each odd tree is listed once, and opens with its best explanation picked" {
  tab = open_with(small_plot)
  expect tab.texts(css(".cases .tree-tag")) == ["1", "2", "7"]
  expect tab.texts(css(".symptom")) == ["jumped by 7.0 cm", "shrank by 3.0 cm", "grew 11.5-fold"]
  expect tab.texts(css(".cases small")) == ["2025", "2025", "2026"]
  expect tab.texts(css(".explanation strong"))[0] == "Tags 1 and 2 swapped"
  expect tab.texts(css(".fit"))[..2] == [">99%", "<1%"]
  expect tab.is_visible("In 2025, the two trees exchange values. That clears 2 trees.")

  tab.click(css(".explanation", showing: "A stray mistake"))
  expect tab.is_visible("In 2025, “16.0 cm” is set aside, leaving a blank. That clears 1 tree.")

  tab.click(css(".cases button", showing: "11.5-fold"))
  expect tab.is_visible("Plot P · Row 2 · 3 of 3")
  expect tab.is_visible("In 2026, 150.0 divided by 10 is 15.0 cm. That clears 1 tree.")
}
