import test_tabs { BrowserTab, css }
import ../helpers { open_with, rows_of }

with test_tabs

// Tree 2's true girth in 2025 is 46.
fn open_girths(written: Str) -> BrowserTab {
  open_with("Árvore;CAP 2024;CAP 2025\n1;39;45\n2;40;{written}\n3;41;47\n4;42;48\n5;43;49\n6;44;50")
}

test "a girth is repaired as the crew wrote it" {
  (written, title, effect, diameter) = each(
    (
      "64",
      "Two digits reversed",
      "the girth 64 with its tens and units exchanged is 46, a diameter of 14.64 cm",
      "14.64",
    ),
    (
      "4,6",
      "Misplaced decimal",
      "the girth 4,6 multiplied by 10 is 46, a diameter of 14.64 cm",
      "14.64",
    ),
    ("14,6", "Diameter entered as girth", "14,6 isn’t a girth, but a diameter of 14.6 cm", "14.6"),
  )
  tab = open_girths(written)
  titles = tab.texts(css(".explanation strong"))
  expect titles[0] == title
  expect tab.texts(css(".effect")) == ["In 2025, {effect}. That clears 1 tree."]
  expect not titles.any(it => it.starts_with("Girth entered as diameter"))
  tab.click("Accept this repair")
  tab.click("Records")
  expect rows_of(tab, ".records")[2..4] == [
    "1 | 2 | 2024 | 40 | 12.73 |  | Clear",
    "1 | 2 | 2025 | {written} | {diameter} | {title} | Clear",
  ]
}

fn open_young_plot(second_tree: Str) -> BrowserTab {
  open_with(
    "tree,2024,2025\n1,8.0,11.1\n2,{second_tree}\n3,9.0,12.5\n4,8.2,11.4\n5,8.8,12.2\n6,8.4,11.7"
  )
}

test "an ordinary tree that shrank is for the crew to check, though she may still accept" {
  tab = open_young_plot("8.6,4.9")
  expect tab.is_visible("Tree 2 shrank by 3.7 cm")
  expect tab.texts(css(".verdict-buttons .primary")) == ["Order remeasurement"]
  tab.click("Accept this repair")
  expect tab.is_visible("Tree 2: Girth entered as diameter (2024)")
}

test "a first value that's far too large is still for her to repair" {
  tab = open_young_plot("27.0,11.9")
  expect tab.texts(css(".explanation strong"))[0] == "Girth entered as diameter"
  expect tab.texts(css(".effect")) == ["In 2024, 27.0 divided by π is 8.6 cm. That clears 1 tree."]
  expect tab.texts(css(".verdict-buttons .primary")) == ["Accept this repair"]
}
