// Two tabs that share the saved work. older_work.tests has what earlier editions saved.
import json
import test_tabs { BrowserTab, css, open_tab }
import ./helpers { open_with, queued_in, rows_of, small_plot, type_form_factor }

with test_tabs

pub const storage_key = "trees-that-shrank"

fn work_in(tab: BrowserTab) -> Saved {
  json.decode<Saved>(tab.stored(:unsent, storage_key) else "")
}

test "verdicts from two tabs add up" {
  first = open_with(small_plot)
  second = open_tab("/")
  second.click(css(".cases button", showing: "11.5-fold"))
  first.click("Order remeasurement")
  second.click("Accept this repair")
  expect queued_in(first) == ["2"] and queued_in(second) == ["2"]
  first.click(css(".toast button", text: "Undo"))
  expect queued_in(second) == ["1", "2"]
}

test "a toast's Undo never takes back a verdict that another tab gave in its place" {
  first = open_with(small_plot)
  second = open_tab("/")
  first.click("Order remeasurement")
  second.click("Undo the last verdict")
  second.click(css(".cases button", showing: "11.5-fold"))
  second.click("Order remeasurement")
  first.click(css(".toast button", text: "Undo"))
  expect queued_in(first) == ["1", "2"] and first.is_visible("Field list 1")
}

test "a toast's Undo never takes an order from under the report that another tab entered" {
  first = open_with(small_plot)
  second = open_tab("/")
  first.click("Order remeasurement")
  second.click("Field list 1")
  second.type("New diameter of tree 1 in plot P", "18")
  second.click("Save tree 1 in plot P")
  first.click(css(".toast button", text: "Undo"))
  expect first.is_visible("Verdicts 2") and second.is_visible("Verdicts 2")
}

test "a tree still waits after another tab has pasted the next visit" {
  first = open_with(small_plot)
  second = open_tab("/")
  first.click("Order remeasurement")
  second.click("Paste visits")
  second.type("Visits", "{small_plot.replace("2026", "2026,2027")}\nP,1,3,,,,17")
  second.click("Check these visits")
  first.click("Growth")
  expect rows_of(first, ".growth").last() == "2026 → 2027 | 2.00 | 2.00 | 50.3 | 1 | 1 | 1 | 5"
}

test "text that she only looked at isn't offered again once another tab has added to it" {
  (tab, other) = (open_with(small_plot), open_tab("/"))
  tab.click("Paste visits")
  tab.press("escape")
  other.click("Paste visits")
  other.type("Visits", "{small_plot}\nQ,1,1,5,7,9")
  other.click("Check these visits")
  tab.click("Paste visits")
  expect tab.value("Visits") == "{small_plot}\nQ,1,1,5,7,9"
}

// Saves what `other` has, as a second tab would while `tab` was frozen, and so couldn't hear of it.
fn save_unheard(tab: BrowserTab, other: BrowserTab) {
  tab.store(:unsent, storage_key, other.stored(:unsent, storage_key), is_heard: false)
}

test "a swap that she judged on the old visits doesn't fall on those that another tab pasted" {
  tab = open_with(small_plot)
  save_unheard(tab, open_with("plot,tree,2024,2025\nP,1,9,11\nP,2,14,16", browser: "other"))
  tab.click("Accept this repair")
  tab.click("Records")
  expect tab.is_visible("4 records, 0 changed. What the crew wrote is always kept.")
}

test "a swap that two tabs accept is made once" {
  (tab, other) = (open_with(small_plot), open_with(small_plot, browser: "other"))
  other.click("Accept this repair")
  save_unheard(tab, other)
  tab.click("Accept this repair")
  expect tab.is_visible("Verdicts 1") and tab.is_visible("Queue 1")
}

test "a paste doesn't lose another tab's verdict before she's been warned" {
  (tab, other) = (open_with(small_plot), open_with(small_plot, browser: "other"))
  other.click("Accept this repair")
  save_unheard(tab, other)
  tab.click("Paste visits")
  tab.type("Visits", "tree,2024\n1,9")
  tab.click("Check these visits")
  expect tab.is_visible("1 verdict will be lost, in plots that have changed or gone.")
  tab.click("Check these visits")
  expect tab.is_visible("Nothing in these visits looks implausible.")
}

test "setting the form factor doesn't lose another tab's verdict" {
  (tab, other) = (open_with(small_plot), open_with(small_plot, browser: "other"))
  other.click("Accept this repair")
  save_unheard(tab, other)
  type_form_factor(tab, "0.5")
  expect work_in(tab) == Saved { ..work_in(other), form_factor: 0.5 }
}

// Every way to change the saved work, in a tab that has just ordered tree 1.
type Move = accept | order | keep | report | undo | toast_undo | take_back | paste

fn make(tab: BrowserTab, move: Move) {
  match move {
    :accept => tab.press("a")
    :order => tab.press("r")
    :keep => tab.press("k")
    :report => {
      tab.click("Field list 1")
      tab.type("New diameter of tree 1 in plot P", "13")
      tab.press("enter")
    }
    :undo => tab.click("Undo the last verdict")
    :toast_undo => tab.click(css(".toast button", text: "Undo"))
    :take_back => {
      tab.click("Verdicts 1")
      tab.click("Take back verdict 1")
    }
    :paste => {
      tab.click("Paste visits")
      tab.type("Visits", "{small_plot}\nQ,1,1,5,7,9")
      tab.click("Check these visits")
    }
  }
}

test "a move is saved just if the tab showed the newest work, and otherwise she's told" {
  set_time_limit(120s)
  tab = open_with(small_plot)
  tab.press("r")
  shown = work_in(tab)
  newest = each(
    shown,
    Saved { ..shown, verdicts: [] },
    Saved {
      ..shown,
      verdicts: shown.verdicts + [Verdict { ..shown.verdicts[0], decision: :keep }],
    },
    Saved { ..shown, text: small_plot.replace("150", "15") },
  )
  tab.store(:unsent, storage_key, json.encode(newest), is_heard: false)

  make(tab, each(Move.all))
  is_behind = newest != shown
  expect (work_in(tab) == newest) == is_behind
  expect tab.screen().contains("has changed in another tab") == is_behind
  expect not (is_behind and tab.screen().contains("was taken back"))
}
