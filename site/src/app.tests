import test_tabs { css, open_tab }
import ./helpers { open_with, rows_of, small_plot }

with test_tabs

test "the example in README.md runs as shown" {
  tab = helpers.start_pasting("tree,2024,2025 / 1,10,12 / 2,16,18 / 3,12,14 / 4,14,160")
  expect tab.is_visible("Found 8 measurements of 4 trees in 1 plot.")
  tab.click("Check these visits")
  expect tab.is_visible("Tree 4 grew 11.4-fold")
  expect tab.texts(css(".explanation strong"))[0] == "Misplaced decimal"
  expect tab.has_text(css(".effect"), "In 2025, 160.0 divided by 10 is 16.0 cm.")
  tab.click("Accept this repair")
  tab.click("See the revised growth")
  expect rows_of(tab, ".growth")[0].starts_with("2024 → 2025 | 38.00 ± 36.00 | 2.00 ± 0.00 |")
}

test "a clear queue leads on to each result" {
  tab = open_with(small_plot)
  for key in ["a", "r"] { tab.press(key) }
  (button, heading) = each(
    ("See the revised growth", "Plot growth"),
    ("See the cleaned records", "Cleaned records"),
    ("See the crew’s list", "1 tree to remeasure"),
  )
  tab.click(button)
  expect tab.is_visible(heading)
}

test "every section fits a phone" {
  set_time_limit(120s)
  tab = open_tab("/")
  tab.resize(390, 800)
  tab.click("Order remeasurement")
  for section in ["Queue 23", "Records", "Growth", "Field list 1", "Verdicts 1"] {
    tab.click(section)
    expect not tab.overflows_horizontally(css("html"))
  }
}

test "when storage is full, she's told, and can still download her work" {
  tab = open_with(small_plot)
  tab.set_storage_full(true)
  for _ in 0..2 { tab.click("Accept this repair") }
  expect tab.has_text(css(".alert"), "couldn’t save your work") and tab.is_visible("Verdicts 2")
  tab.click("Records")
  tab.click("Download records")
  expect tab.downloads()[0].text().contains("Moved from tree 2")
}

test "damaged storage is reported" {
  tab = open_tab("/")
  tab.store(:unsent, "trees-that-shrank", "not JSON")
  tab.reload()
  expect tab.is_visible("Your saved work couldn’t be read, so this is the sample.")
}

test "sparse and strange plots can be worked through" {
  tab = open_with(
    each(
      "tree,2024,2025\n1,dead,9",
      "tree,2024\n1,dead\n1,dead\n1,4",
      "tree,2024,2025,2026\n1,9999,0.01,\n2,,,dead",
      "row,position,tree,2024,2025\n1,1,1,9,5\n1,1,2,4,11\n4000000000,0,3,1,1",
    )
  )
  expect tab.is_visible(css(".chart")) and tab.is_visible(css(".map"))
  tab.press(each("a", "r"))
  tab.press("a")
  tab.click("See the revised growth")
  expect tab.is_visible("Plot growth")
}

test "a large inventory can be worked through" {
  set_time_limit(120s)
  var text = "plot,row,tree,2021,2022,2023,2024,2025,2026\n"
  for plot in 1..=100 {
    for tree in 1..=80 {
      latest = if tree % 20 == 0 { 160 } else { 16 }
      text.add("{plot},{tree.ceil_div(10)},{tree},6,8,10,12,14,{latest}\n")
    }
  }

  tab = open_with(text)
  tab.press("a")
  expect tab.is_visible("Queue 399")
  tab.click("Records")
  expect tab.is_visible("48,000 records, 1 changed. What the crew wrote is always kept.")
}

test "random use doesn't break the page" {
  set_time_limit(120s)
  tab = open_with(small_plot)
  expect tab.run_random_steps(150) succeeds
}
