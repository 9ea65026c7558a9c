import test_tabs { BrowserTab, css }
import ../helpers { open_with, paste_again, rows_of, small_plot }

with test_tabs

// Orders tree 7, and then tree 1.
fn open_list() -> BrowserTab {
  tab = open_with(small_plot)
  tab.click(css(".cases button", showing: "11.5-fold"))
  for _ in 0..2 { tab.click("Order remeasurement") }
  tab.click("Field list 2")
  tab
}

test "the list is empty until something is ordered" {
  tab = open_with(small_plot)
  tab.click("Field list")
  expect tab.is_visible("No tree awaits remeasurement")
}

test "ordered trees are listed in walking order, mapped and downloaded" {
  tab = open_list()
  expect tab.is_visible("2 trees to remeasure")
  expect rows_of(tab, ".errands") == [
    "1 | 1 | 1 | Check its tag, and measure at 1.30 m 9.0 cm in 2024, then 16.0 cm in 2025 | 1 July 2026 | Save",
    "7 | 2 | 3 | Check its tag, and measure at 1.30 m 13.0 cm in 2025, then 150.0 cm in 2026 | 1 July 2026 | Save",
  ]
  expect tab.texts(css(".stump.marked text")) == ["1", "7"]
  tab.click("Download list")
  expect tab.downloads()[0].text().lines()[2].starts_with(`P,2,3,7,"13.0 cm in 2025, then 150.0 cm`)
}

test "the crew's figure puts the tree back in the estimate, and the original stays" {
  tab = open_list()
  tab.type("New diameter of tree 7 in plot P", "tall")
  expect tab.is_disabled("Save tree 7 in plot P")
  tab.type("New diameter of tree 7 in plot P", "14,0")
  tab.click("Save tree 7 in plot P")
  expect tab.is_visible("1 tree to remeasure")
  tab.click("Growth")
  expect rows_of(tab, ".growth")[1].contains("| 2.83 ± ")  // Trees 2 to 7 gained 17 cm in all.
  tab.click("Records")
  tab.click("Only changes")
  expect rows_of(tab, ".records") == ["P | 7 | 2026 | 150 | 14.0 | Remeasured | Clear"]
}

test "a tree that's still odd returns to the queue, and a half-typed figure stays with its own tree" {
  tab = open_list()
  tab.type("New diameter of tree 7 in plot P", "15")
  tab.type("New diameter of tree 1 in plot P", "13.1")
  tab.press("enter")
  expect tab.value("New diameter of tree 7 in plot P") == "15"
  expect tab.is_visible(
    "Tree 1: Remeasured as 13.1 cm (2026). It still looks odd, so it’s in the queue."
  )
  expect tab.is_visible("Queue 2")
}

test "the list and its file take in every plot" {
  tab = open_with("plot,tree,2024,2025\nA,1,9,5\nB,2,9,4")
  for _ in 0..2 { tab.press("r") }
  tab.click("Field list 2")
  expect tab.texts(css(".errands figcaption")) == ["Plot A", "Plot B"]
  tab.click("Download list")
  expect tab.downloads()[0].text().lines()[1..].map(line => line[..7]) == ["A,1,1,1", "B,1,1,2"]
}

test "a plot of girths can still be repaired once the crew has checked one of its trees" {
  tab = open_with("tree,2024,2025\n1,9,34.6\n2,10,37.7\n3,11,40.8\n4,12,44")
  tab.press("r")
  tab.click("Field list 1")
  tab.type("New diameter of tree 1 in plot 1", "11.2")
  tab.press("enter")
  tab.click("Queue 3")
  expect tab.texts(css(".explanation strong"))[0] == "Girth entered as diameter, all of row 1"
  expect tab.texts(css(".effect"))
    == ["In 2025, each value is divided by π, unless it was corrected before. That clears 3 trees."]
  tab.click("Accept this repair")
  tab.click("Records")
  expect rows_of(tab, ".records").filter(row => row.contains("2025"))[..2] == [
    "1 | 1 | 2025 | 34.6 | 11.2 | Remeasured | Clear",
    "1 | 2 | 2025 | 37.7 | 12.0 | Girth entered as diameter | Clear",
  ]
}

test "a figure that isn't saved yet is still there after a look at the records" {
  tab = open_list()
  tab.type("New diameter of tree 7 in plot P", "15")
  tab.click("Records")
  tab.click("Field list 2")
  expect tab.value("New diameter of tree 7 in plot P") == "15"
}

test "each figure stays with its own tree wherever she goes, until it's saved" {
  text = "plot,tree,2024,2025\nA,1,9,5\nA,2,9,4\nB,1,9,3"
  tab = open_with(text)
  for _ in 0..3 { tab.press("r") }
  tab.click("Field list 3")
  boxes = ["1 in plot A", "2 in plot A", "1 in plot B"].map(it => "New diameter of tree {it}")
  for index, box in boxes { tab.type(box, "1{index}") }

  detour = each("Queue", "Records", "Growth", "Verdicts 3", "Paste visits")
  tab.click(detour)
  if detour == "Paste visits" {
    tab.type("Visits", text.replace("2025\n", "2025\nC,1,9,11\n"))
    tab.click("Check these visits")
  }

  tab.click("Field list 3")
  expect boxes.map(box => tab.value(box)) == ["10", "11", "12"]
  tab.click("Save tree 1 in plot A")
  tab.click("Undo the last verdict")
  expect boxes.map(box => tab.value(box)) == ["", "11", "12"]
}

test "a figure that isn't saved yet stays with its own tree when the plot gains one before it" {
  text = "row,tree,2024,2025\n2,1,9,5\n2,2,9,5"
  tab = open_with(text)
  for _ in 0..2 { tab.press("r") }
  tab.click("Field list 2")
  tab.type("New diameter of tree 1 in plot 1", "11")
  tab.type("New diameter of tree 2 in plot 1", "12")
  paste_again(tab, "{text}\n1,1,9,11")
  tab.click("Field list 2")
  expect ["2-1", "2-2"].map(tag => tab.value("New diameter of tree {tag} in plot 1"))
    == ["11", "12"]
}

const two_years = "tree,2024,2025\n1,12,14\n2,13,150\n3,14,16\n4,15,17"
const three_years = "tree,2024,2025,2026\n1,12,14,16\n2,13,150,17\n3,14,16,18\n4,15,17,19"

test "the crew's figure stands in for the visit that it was ordered for, and not a later one" {
  tab = open_with(two_years)
  tab.click("Order remeasurement")
  paste_again(tab, three_years)
  tab.reload()
  tab.click("Field list 1")
  expect rows_of(tab, ".errands")[0].ends_with("| 1 July 2025 | Save")
  tab.click("Download list")
  lines = tab.downloads()[0].text().lines().map(line => Text(line))
  expect lines[0].ends_with(",visit_date,new_dbh_cm") and lines[1].ends_with(",2025-07-01,")
  tab.type("New diameter of tree 2 in plot 1", "15")
  tab.click("Save tree 2 in plot 1")
  tab.click("Records")
  expect rows_of(tab, ".records")[3..6] == [
    "1 | 2 | 2024 | 13 | 13.0 |  | Clear",
    "1 | 2 | 2025 | 150 | 15.0 | Remeasured | Clear",
    "1 | 2 | 2026 | 17 | 17.0 |  | Clear",
  ]
  tab.click("Queue")
  expect tab.is_visible("The queue is clear")
  tab.click("Growth")
  expect rows_of(tab, ".growth")
      .map(row => row.split_text(" | ").list())
      .map(it => "{it[2]}, {it[4]}")
    == ["2.00 ± 0.00, 4", "2.00 ± 0.00, 4"]
}

test "an order is for the plot's latest visit, even if an earlier value is the odd one" {
  tab = open_with(three_years)
  tab.click("Order remeasurement")
  tab.click("Field list 1")
  tab.type("New diameter of tree 2 in plot 1", "17.2")
  tab.click("Save tree 2 in plot 1")
  tab.click("Records")
  expect rows_of(tab, ".records")[4..6] == [
    "1 | 2 | 2025 | 150 | 150.0 |  | In the queue",
    "1 | 2 | 2026 | 17 | 17.2 | Remeasured | In the queue",
  ]
}

// `cleaned` has the odd tree's diameter at each visit. It stays odd, since all are below the first.
data Model { name: Text, cleaned: List<Int> = [50, 20], ordered_for: Size? = none }

fn text_of(models: [Model]) -> Text {
  var text = "plot,tree,year,dbh"
  for model in models {
    for visit in 0..model.cleaned.size {
      text.add("\n{model.name},1,{2020 + visit},{if visit == 0 { 50 } else { 20 }}")
      text.add("\n{model.name},2,{2020 + visit},10")
    }
  }

  text
}

// In each round she pastes some more visits to one plot. Then she orders its odd tree, or if that's
// waiting, she saves the crew's figure.
test "a figure changes just its own tree, at its plot's latest visit when it was ordered" {
  set_time_limit(120s)
  plots = each([0, 0, 0, 0], [0, 1, 0, 1], [0, 1, 1, 0])
  (new_visits, reloads) = (each([0, 1, 1, 0], [1, 0, 2, 1]), each(false, true))
  var models: List<Model> = [Model { name: "A" }, Model { name: "B" }]
  tab = open_with(text_of(models))
  for round, plot in plots {
    models[plot].cleaned.grow_by(new_visits[round], 20)
    paste_again(tab, text_of(models))
    if reloads { tab.reload() }

    edit model = models[plot]
    if model.ordered_for.take() is some(visit) {
      model.cleaned[visit] = 21 + round
      tab.click(css("[role=tab]", showing: "Field list"))
      tab.type("New diameter of tree 1 in plot {model.name}", "{21 + round}")
      tab.press("enter")
    } else {
      model.ordered_for = model.cleaned.size - 1
      if not tab.has_text(css(".eyebrow"), "Plot {model.name}") { tab.press("n") }
      tab.press("r")
    }
  }

  tab.click("Records")
  tab.click("Download records")
  expect tab.downloads()[0].text().lines()[1..].map(line => Text(line.split(',').list()[4]))
    == models.flat_map(it => it.cleaned + List.filled(it.cleaned.size, 10)).map(cm => "{cm}.0")
}
