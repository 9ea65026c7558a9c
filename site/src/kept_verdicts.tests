// What becomes of her verdicts when she pastes again.
import test_tabs { BrowserTab, css }
import ./helpers { open_with, paste_again, rows_of, small_plot, swapped_tags, with_heights }

with test_tabs

const swapped = "tree,2024,2025\n1,10,18\n2,16,12\n3,12,14\n4,14,16"
const tenfold = "tree,2024,2025\n1,10,12\n2,16,18\n3,12,14\n4,14,160"

// Accepts the best explanation of the first oddity.
fn open_repaired(text: Str, title: Str) -> BrowserTab {
  tab = open_with(text)
  expect tab.texts(css(".explanation strong"))[0] == title
  tab.click("Accept this repair")
  tab
}

test "verdicts are kept or lost, just as the dialog warns" {
  tab = open_with(small_plot)
  tab.click("Accept this repair")
  tab.click("Paste visits")
  expect tab.value("Visits") == small_plot
  (text, warning, queued) = each(
    ("{small_plot}\nQ,1,1,5,7,9", "1 verdict will be kept.", 1),
    (
      small_plot.replace("150", "151"),
      "1 verdict will be lost, in plots that have changed or gone.",
      3,
    ),
  )
  tab.type("Visits", text)
  expect tab.is_visible(warning)
  tab.click("Check these visits")
  expect tab.count(css(".cases li")) == queued
}

test "she's warned if a plot that gains a tree has also changed or lost an old one" {
  tab = open_repaired(swapped, "Tags 1 and 2 swapped")
  tab.click("Paste visits")
  changed = each(swapped.replace("3,12,14", "3,12,15"), swapped.replace("\n4,14,16", ""))
  tab.type("Visits", "{changed}\n5,11,13")
  expect tab.texts(css(".findings p"))[1..]
    == ["1 verdict will be lost, in plots that have changed or gone."]
}

test "adding or correcting heights and areas costs no verdict" {
  tab = open_with("tree,DBH 2024,DBH 2025\n1,10,18\n2,16,12\n3,12,14\n4,14,16")
  tab.click("Accept this repair")
  tab.click("Growth")
  expect tab.has_text(css(".per-hectare"), "This plot has no area or heights")
  for lines in [swapped_tags.replace("50,", "60,").replace(",24", ",240"), swapped_tags] {
    tab.click("Paste visits")
    tab.type("Visits", with_heights(lines))
    expect tab.is_visible("1 verdict will be kept.") and tab.count(css(".findings .danger")) == 0
    tab.click("Check these visits")
  }

  tab.click("Records")
  expect rows_of(tab, ".records")[1].starts_with("1 | 1 | 2025 | 18 | 12.0 | 24 | 18.00 | no")
}

test "a tree still waits for the same visit when its plot gains another" {
  tab = open_with(tenfold)
  tab.click("Order remeasurement")
  paste_again(tab, "{tenfold}\n{each(5, 0)},11,13")
  tab.click("Growth")
  expect rows_of(tab, ".growth")
    == ["2024 → 2025 | 2.00 ± 0.00 | 2.00 ± 0.00 | 41.6 | 4 | 1 | 0 | 0"]
  tab.click("Field list 1")
  expect rows_of(tab, ".errands")[0].ends_with("| 1 July 2025 | Save")
  tab.type("New diameter of tree 4 in plot 1", "16")
  tab.click("Save tree 4 in plot 1")
  tab.click("Growth")
  expect rows_of(tab, ".growth")
    == ["2024 → 2025 | 30.80 ± 28.80 | 2.00 ± 0.00 | 42.7 | 5 | 0 | 0 | 0"]
}

test "an odd new tree comes to the queue, and a kept repair can be undone" {
  tab = open_repaired(tenfold, "Misplaced decimal")
  added = each(5, 0)
  paste_again(tab, "{tenfold}\n{added},11,130")
  expect tab.is_visible("Queue 1") and tab.is_visible("Tree {added} grew 11.8-fold")
  tab.click("Records")
  expect rows_of(tab, ".records").has("1 | 4 | 2025 | 160 | 16.0 | Misplaced decimal | Clear")
  tab.click("Undo the last verdict")
  expect tab.is_visible("Queue 2")
  expect rows_of(tab, ".records").has("1 | 4 | 2025 | 160 | 160.0 |  | In the queue")
}

test "a kept swap keeps its heights, and a new tree counts per hectare" {
  tab = open_repaired(with_heights(swapped_tags), "Tags 1 and 2 swapped")
  paste_again(tab, with_heights("{swapped_tags} / 50,{each(5, 0)},,,13,19"))
  tab.click("Records")
  expect rows_of(tab, ".records").any(it => it.starts_with("1 | 1 | 2025 | 18 | 12.0 | 24 | 18.00"))
  tab.click("Growth")
  expect rows_of(tab, ".intervals")[0]
    .starts_with("2024 → 2025 | 92.23 | 48.58 | 22.70 | 0.00 | 0.00 | 163.50")
}

test "a swap outlasts a new visit that brings a new tree, which is named first" {
  tab = open_repaired(swapped, "Tags 1 and 2 swapped")
  tab.click("Paste visits")
  tab.type("Visits", "tree,2024,2025,2026\n1,10,18,14\n2,16,12,20\n3,12,14,16\n4,14,16,18\n5,,,13")
  expect tab.texts(css(".findings p"))[1..] == ["New in plot 1: tree 5.", "1 verdict will be kept."]
  tab.click("Check these visits")
  if each(false, true) { tab.reload() }
  expect tab.is_visible("The queue is clear")
  tab.click("Records")
  expect rows_of(tab, ".records")[..3] == [
    "1 | 1 | 2024 | 10 | 10.0 |  | Clear",
    "1 | 1 | 2025 | 18 | 12.0 | Moved from tree 2 | Clear",
    "1 | 1 | 2026 | 14 | 14.0 |  | Clear",
  ]
  tab.click("Growth")
  expect rows_of(tab, ".growth")[1].ends_with("| 2.00 ± 0.00 | 50.3 | 4 | 0 | 0 | 1")
}

test "the first ten new trees are named in the records' order, and the rest are counted" {
  tab = open_repaired(swapped, "Tags 1 and 2 swapped")
  (last, rest) = each((14, ""), (16, " and 2 more"))
  var text = Text(swapped)
  for tree in reverse 5..=last { text.add("\n{tree},12,14") }
  tab.click("Paste visits")
  tab.type("Visits", text)
  expect tab.texts(css(".findings p"))[1..]
    == ["New in plot 1: trees 5, 6, 7, 8, 9, 10, 11, 12, 13, 14{rest}.", "1 verdict will be kept."]
  tab.click("Check these visits")
  expect tab.is_visible("Verdicts 1")
}

test "new trees are named by their new tags, for each plot that keeps verdicts" {
  text = "plot,row,tree,2024,2025\nA,2,1,9,5\nB,1,1,9,5\nC,1,1,9,5\nD,1,1,9,11"
  tab = open_with(text)
  for _ in 0..3 { tab.press("r") }
  tab.click("Paste visits")
  added = ["A,1,1", "B,1,2", "C,1,7", "D,1,2", "E,1,1"].map(it => "\n{it},9,11").join("")
  tab.type("Visits", text.replace("B,1,1,9,5", "B,1,1,9,6") + added)
  expect tab.texts(css(".findings p"))[1..] == [
    "New in plot A: tree 1-1.",
    "New in plot C: tree 7.",
    "2 verdicts will be kept.",
    "1 verdict will be lost, in plots that have changed or gone.",
  ]
}

test "a kept repair of a row still passes over a new tree after a reload, and can be taken back" {
  text = "tree,2024,2025\n1,9,34.6\n2,10,37.7\n4,11,40.8\n5,12,44"
  tab = open_repaired(text, "Girth entered as diameter, all of row 1")
  paste_again(tab, "{text}\n3,10,12")
  tab.reload()
  tab.click("Records")
  expect rows_of(tab, ".records").filter(row => row.contains("2025"))[1..4] == [
    "1 | 2 | 2025 | 37.7 | 12.0 | Girth entered as diameter | Clear",
    "1 | 3 | 2025 | 12 | 12.0 |  | Clear",
    "1 | 4 | 2025 | 40.8 | 13.0 | Girth entered as diameter | Clear",
  ]
  tab.click("Verdicts 1")
  tab.click("Take back verdict 1")
  expect tab.is_visible("Queue 4")
}
