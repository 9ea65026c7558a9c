import test_tabs { BrowserTab, css }
import ../helpers { open_with, rows_of }

with test_tabs

// Tree 2's true girth in 2025 is 46.
fn open_girths(written: Str) -> BrowserTab {
  open_with("Árvore;CAP 2024;CAP 2025\n1;39;45\n2;40;{written}\n3;41;47\n4;42;48\n5;43;49\n6;44;50")
}

test "a girth is repaired as the crew wrote it" {
  (written, title, effect, diameter) = each(
    (
      "64",
      "Two digits reversed",
      "the girth 64 with its tens and units exchanged is 46, a diameter of 14.64 cm",
      "14.64",
    ),
    (
      "4,6",
      "Misplaced decimal",
      "the girth 4,6 multiplied by 10 is 46, a diameter of 14.64 cm",
      "14.64",
    ),
    ("14,6", "Diameter entered as girth", "14,6 isn’t a girth, but a diameter of 14.6 cm", "14.6"),
  )
  tab = open_girths(written)
  titles = tab.texts(css(".explanation strong"))
  expect titles[0] == title
  expect tab.texts(css(".effect")) == ["In 2025, {effect}. That clears 1 tree."]
  expect not titles.any(it => it.starts_with("Girth entered as diameter"))
  tab.click("Accept this repair")
  tab.click("Records")
  expect rows_of(tab, ".records")[2..4] == [
    "1 | 2 | 2024 | 40 | 12.73 |  | Clear",
    "1 | 2 | 2025 | {written} | {diameter} | {title} | Clear",
  ]
}

fn open_young_plot(second_tree: Str) -> BrowserTab {
  open_with(
    "tree,2024,2025\n1,8.0,11.1\n2,{second_tree}\n3,9.0,12.5\n4,8.2,11.4\n5,8.8,12.2\n6,8.4,11.7"
  )
}

test "an ordinary tree that shrank is for the crew to check, though she may still accept" {
  tab = open_young_plot("8.6,4.9")
  expect tab.is_visible("Tree 2 shrank by 3.7 cm")
  expect tab.texts(css(".verdict-buttons .primary")) == ["Order remeasurement"]
  tab.click("Accept this repair")
  expect tab.is_visible("Tree 2: Girth entered as diameter (2024)")
}

test "a first value that's far too large is still for her to repair" {
  tab = open_young_plot("27.0,11.9")
  expect tab.texts(css(".explanation strong"))[0] == "Girth entered as diameter"
  expect tab.texts(css(".effect")) == ["In 2024, 27.0 divided by π is 8.6 cm. That clears 1 tree."]
  expect tab.texts(css(".verdict-buttons .primary")) == ["Accept this repair"]
}

fn titles_in(tab: BrowserTab) -> List<Text> { tab.texts(css(".explanation strong")) }

fn pick(tab: BrowserTab, title: Str) { tab.click(css(".explanation strong", text: title)) }

fn highlighted(tab: BrowserTab) -> Text { tab.texts(css(".verdict-buttons .primary")).join(", ") }

// The revised growth in each interval, without its error.
fn revised_growth_in(tab: BrowserTab) -> List<Text> {
  tab.click("Growth")
  rows_of(tab, ".growth").map(row => Text(row.split_text(" | ")[2].cut(' ').0))
}

// The cleaned diameters, in the records' order.
fn diameters_in(tab: BrowserTab) -> List<Text> {
  tab.click("Records")
  rows_of(tab, ".records").map(row => Text(row.split_text(" | ")[4]))
}

test "when a whole visit is girths, dividing it comes first" {
  year = each(2024, 2025)
  var text = "row,tree,2024,2025"
  for tree in 1..=40 {
    var sizes = [14.0 + F64(tree) / 10.0, 14.8 + F64(tree) / 10.0]
    sizes[year - 2024] *= 3.141592653589793
    text.add("\n{tree.ceil_div(10)},{tree},{sizes[0].to_fixed(1)},{sizes[1].to_fixed(1)}")
  }

  tab = open_with(text)
  expect titles_in(tab)[0] == "Girth entered as diameter, whole plot"
  expect tab.texts(css(".effect"))
    == ["In {year}, each value is divided by π. That clears 40 trees."]
  expect tab.has_text(css(".doubt"), "That’s yours to judge.")
  pick(tab, "Diameter entered as girth, whole plot")
  expect highlighted(tab) == "Order remeasurement"
  pick(tab, "Girth entered as diameter, whole plot")
  tab.click("Accept this repair")
  expect tab.is_visible("The queue is clear")
  expect revised_growth_in(tab) == ["0.80"]
}

test "dividing leads though it fits worse, and is picked afresh for the next tree" {
  tab = open_with("tree,2024,2025 / 1,14,46.5 / 2,15,49.6 / 3,16,52.8 / 4,17,55.9 / 5,18,59.1")
  dividing = "Girth entered as diameter, all of row 1"
  multiplying = "Diameter entered as girth, all of row 1"
  expect titles_in(tab)[..2] == [dividing, multiplying]
  expect tab.texts(css(".fit"))[..2] == ["20%", "80%"]
  expect tab.is_checked(css(".explanation:first-of-type input"))
  pick(tab, multiplying)
  expect highlighted(tab) == "Order remeasurement"
  tab.press("n")
  expect tab.has_text(css(".case-file h2"), "Tree 2") and titles_in(tab)[0] == dividing
  expect tab.is_checked(css(".explanation:first-of-type input"))
}

test "two visits of girths can be divided in turn" {
  tab = open_with(
    "tree,2023,2024,2025 / 1,14,50.3,56.5 / 2,15,53.4,59.7 / 3,16,56.5,62.8 / 4,17,59.7,66.0 / 5,18,62.8,69.1"
  )
  expect tab.has_text(css(".effect"), "In 2023, each value is multiplied by π.")
  expect highlighted(tab) == "Order remeasurement"
  for year in [2024, 2025] {
    pick(tab, "Girth entered as diameter, all of row 1")
    expect tab.has_text(css(".effect"), "In {year}, each value is divided by π.")
    tab.press("a")
  }

  expect tab.is_visible("The queue is clear")

  // The quotients are 16.01 and 17.98, and this repair rounds to the millimeter.
  expect diameters_in(tab)[..3] == ["14.0", "16.0", "18.0"]
  expect revised_growth_in(tab) == ["2.00", "2.00"]
}

test "multiplying a row is still urged where nothing can be divided" {
  tab = open_with("tree,CAP 2024,CAP 2025 / 1,44,16 / 2,47,17 / 3,50,18 / 4,53,19 / 5,57,20")
  expect titles_in(tab)[0] == "Diameter entered as girth, all of row 1"
  expect tab.has_text(css(".effect"), "In 2025, each value is multiplied by π.")
  expect highlighted(tab) == "Accept this repair" and tab.count(css(".doubt")) == 0
}

const mostly_girths =
  "row,tree,2024,2025 / 1,1,10,37.7 / 1,2,11,40.8 / 1,3,12,44.0 / 1,4,13,47.1 / 1,5,14,16 / "
    + "2,6,10,12 / 2,7,11,13 / 2,8,12,14 / 2,9,13,15 / 2,10,14,16"

const three_rows_of_girths =
  "row,tree,2024,2025 / 1,1,10,37.7 / 1,2,11,40.8 / 2,3,12,44.0 / 2,4,13,47.1 / 3,5,10,37.7 / "
    + "3,6,11,40.8 / 4,7,12,14 / 4,8,13,15"

test "when most of a row is girths, each can be repaired alone" {
  tab = open_with(mostly_girths)
  for tree in 1..=4 {
    expect tab.has_text(css(".case-file h2"), "Tree {tree} grew")
    pick(tab, "Girth entered as diameter")
    tab.press("a")
  }

  expect tab.is_visible("The queue is clear")

  // The quotients are 12.00, 12.99, 14.01 and 14.99, and this repair rounds to the millimeter.
  expect diameters_in(tab)[..10].join(" ") == "10.0 12.0 11.0 13.0 12.0 14.0 13.0 15.0 14.0 16.0"
  expect revised_growth_in(tab) == ["2.00"]
}

test "a row's repair names a new tree that it would change, and is urged all the same" {
  tab = open_with(mostly_girths.replace("1,5,14,16", "1,5,,9"))
  expect titles_in(tab)[0] == "Girth entered as diameter, all of row 1"
  expect tab.texts(css(".bystanders")) == ["It would change tree 5, which isn’t in the queue."]
  expect highlighted(tab) == "Accept this repair"
  pick(tab, "Girth entered as diameter")
  expect tab.count(css(".bystanders")) == 0
}

test "a row's repair names a waiting tree too, and changes it, though it still waits" {
  tab = open_with(mostly_girths)
  tab.click("Order remeasurement")
  expect tab.has_text(css(".case-file h2"), "Tree 2")
  pick(tab, "Girth entered as diameter, all of row 1")
  expect tab.has_text(css(".effect"), "That clears 3 trees, but leaves 1 tree looking odd.")
  expect tab.texts(css(".bystanders")) == ["It would change trees 1, 5, which aren’t in the queue."]
  tab.click("Accept this repair")
  tab.click("Records")
  expect rows_of(tab, ".records")[1]
    == "1 | 1 | 2025 | 37.7 | 12.0 | Girth entered as diameter | Awaiting remeasurement"
}

test "when most of a plot is girths, it can be repaired a row at a time" {
  tab = open_with(three_rows_of_girths)
  expect titles_in(tab).filter(title => title.starts_with("Girth"))
    == [", whole plot", ", all of row 1", ""].map(it => "Girth entered as diameter{it}")
  expect tab.texts(css(".bystanders")) == ["It would change trees 7, 8, which aren’t in the queue."]
  for row in 1..=3 {
    pick(tab, "Girth entered as diameter, all of row {row}")
    expect tab.count(css(".bystanders")) == 0
    tab.press("a")
  }

  expect tab.is_visible("The queue is clear")
  expect revised_growth_in(tab) == ["2.00"]
}

test "the first ten trees that aren't in the queue are named, and the rest are counted" {
  (last, rest) = each((30, ""), (32, " and 2 more"))
  var text = "tree,2024,2025"
  for tree in 1..=last {
    text.add(if tree <= 20 { "\n{tree},10,37.7" } else { "\n{tree},,30" })
  }

  expect open_with(text).texts(css(".bystanders")) == [
    "It would change trees 21, 22, 23, 24, 25, 26, 27, 28, 29, 30{rest}, which aren’t in the queue.",
  ]
}
