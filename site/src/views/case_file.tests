import test_tabs { BrowserTab, css }
import ../helpers { open_with, rows_of }

with test_tabs

// Tree 2's true girth in 2025 is 46.
fn open_girths(written: Str) -> BrowserTab {
  open_with("Árvore;CAP 2024;CAP 2025\n1;39;45\n2;40;{written}\n3;41;47\n4;42;48\n5;43;49\n6;44;50")
}

test "a girth is repaired as the crew wrote it" {
  (written, title, effect, diameter) = each(
    (
      "64",
      "Two digits reversed",
      "the girth 64 with its tens and units exchanged is 46, a diameter of 14.64 cm",
      "14.64",
    ),
    (
      "4,6",
      "Misplaced decimal",
      "the girth 4,6 multiplied by 10 is 46, a diameter of 14.64 cm",
      "14.64",
    ),
    ("14,6", "Diameter entered as girth", "14,6 isn’t a girth, but a diameter of 14.6 cm", "14.6"),
  )
  tab = open_girths(written)
  titles = tab.texts(css(".explanation strong"))
  expect titles[0] == title
  expect tab.texts(css(".effect")) == ["In 2025, {effect}. That clears 1 tree."]
  expect not titles.any(it => it.starts_with("Girth entered as diameter"))
  tab.click("Accept this repair")
  tab.click("Records")
  expect rows_of(tab, ".records")[2..4] == [
    "1 | 2 | 2024 | 40 | 12.73 |  | Clear",
    "1 | 2 | 2025 | {written} | {diameter} | {title} | Clear",
  ]
}

fn open_young_plot(second_tree: Str) -> BrowserTab {
  open_with(
    "tree,2024,2025\n1,8.0,11.1\n2,{second_tree}\n3,9.0,12.5\n4,8.2,11.4\n5,8.8,12.2\n6,8.4,11.7"
  )
}

test "an ordinary tree that shrank is for the crew to check, though she may still accept" {
  tab = open_young_plot("8.6,4.9")
  expect tab.is_visible("Tree 2 shrank by 3.7 cm")
  expect tab.texts(css(".verdict-buttons .primary")) == ["Order remeasurement"]
  tab.click("Accept this repair")
  expect tab.is_visible("Tree 2: Girth entered as diameter (2024)")
}

test "a first value that's far too large is still for her to repair" {
  tab = open_young_plot("27.0,11.9")
  expect tab.texts(css(".explanation strong"))[0] == "Girth entered as diameter"
  expect tab.texts(css(".effect")) == ["In 2024, 27.0 divided by π is 8.6 cm. That clears 1 tree."]
  expect tab.texts(css(".verdict-buttons .primary")) == ["Accept this repair"]
}

fn open_lines(lines: Str) -> BrowserTab { open_with(lines.replace(" / ", "\n")) }

fn titles_in(tab: BrowserTab) -> List<Text> { tab.texts(css(".explanation strong")) }

fn pick(tab: BrowserTab, title: Str) { tab.click(css(".explanation strong", text: title)) }

fn highlighted(tab: BrowserTab) -> Text { tab.texts(css(".verdict-buttons .primary")).join(", ") }

// The revised growth in each interval, without its error.
fn growth_in(tab: BrowserTab) -> List<Text> {
  tab.click("Growth")
  rows_of(tab, ".growth").map(row => Text(row.split_text(" | ")[2].cut(' ').0))
}

// The cleaned diameters, in the records' order.
fn diameters_in(tab: BrowserTab) -> List<Text> {
  tab.click("Records")
  rows_of(tab, ".records").map(row => Text(row.split_text(" | ")[4]))
}

test "when a whole visit is girths, dividing it comes first" {
  year = each(2024, 2025)
  var text = "row,tree,2024,2025"
  for tree in 1..=40 {
    var sizes = [14.0 + F64(tree) / 10.0, 14.8 + F64(tree) / 10.0]
    sizes[year - 2024] *= 3.141592653589793
    text.add("\n{tree.ceil_div(10)},{tree},{sizes[0].to_fixed(1)},{sizes[1].to_fixed(1)}")
  }

  tab = open_with(text)
  expect titles_in(tab)[0] == "Girth entered as diameter, whole plot"
  expect tab.texts(css(".effect"))
    == ["In {year}, each value is divided by π. That clears 40 trees."]
  expect tab.has_text(css(".doubt"), "That’s yours to judge.")
  pick(tab, "Diameter entered as girth, whole plot")
  expect highlighted(tab) == "Order remeasurement"
  pick(tab, "Girth entered as diameter, whole plot")
  tab.click("Accept this repair")
  expect tab.is_visible("The queue is clear")
  expect growth_in(tab) == ["0.80"]
}

test "two visits of girths can be divided in turn" {
  tab = open_lines(
    "tree,2023,2024,2025 / 1,14,50.3,56.5 / 2,15,53.4,59.7 / 3,16,56.5,62.8 / 4,17,59.7,66.0 / 5,18,62.8,69.1"
  )
  expect tab.has_text(css(".effect"), "In 2023, each value is multiplied by π.")
  expect highlighted(tab) == "Order remeasurement"
  for year in [2024, 2025] {
    pick(tab, "Girth entered as diameter, all of row 1")
    expect tab.has_text(css(".effect"), "In {year}, each value is divided by π.")
    tab.press("a")
  }

  expect tab.is_visible("The queue is clear")

  // The quotients are 16.01 and 17.98, and this repair rounds to the millimeter.
  expect diameters_in(tab)[..3] == ["14.0", "16.0", "18.0"]
  expect growth_in(tab) == ["2.00", "2.00"]
}

test "multiplying a row is still urged where nothing can be divided" {
  tab = open_lines("tree,CAP 2024,CAP 2025 / 1,44,16 / 2,47,17 / 3,50,18 / 4,53,19 / 5,57,20")
  expect titles_in(tab)[0] == "Diameter entered as girth, all of row 1"
  expect tab.has_text(css(".effect"), "In 2025, each value is multiplied by π.")
  expect highlighted(tab) == "Accept this repair" and tab.count(css(".doubt")) == 0
}
