import test_tabs { BrowserTab, css, open_tab }
import ./rules/helpers { with_breaks }

// Two rows of four trees that grow 2 cm a year, except that tree 6 grows 3 cm in the last year and
// tree 8 dies. Tags 1 and 2 are swapped in 2025, and tree 7 has lost its decimal point in 2026.
pub const small_plot = """
  plot,row,tree,2024,2025,2026
  P,1,1,9,16,13
  P,1,2,14,11,18
  P,1,3,11,13,15
  P,1,4,10,12,14
  P,2,5,12,14,16
  P,2,6,11,13,16
  P,2,7,11,13,150
  P,2,8,8,10,dead
  """

pub fn with_heights(lines: Str) -> Text {
  with_breaks("plot area,tree,DBH 2024,Ht 2024,DBH 2025,Ht 2025 / {lines}")
}

pub const swapped_tags = "50,1,10,15,18,24 / 50,2,16,21,12,18 / 50,3,12,17,14,20 / 50,4,14,19,16,22"

pub const lost_decimal =
  "50,1,10,15,12,18 / 50,2,16,21,18,24 / 50,3,12,17,14,20 / 50,4,14,19,160,22"

// Opens the page and pastes the text, but doesn't accept it yet.
pub fn start_pasting(text: Str, browser: Str = "tab") -> BrowserTab {
  tab = open_tab("/", browser: browser)
  tab.click("Paste visits")
  tab.paste("Visits", with_breaks(text))
  tab
}

// Accepts it too. If `warnings` are given, the dialog has to show just those first.
pub fn open_with(text: Str, warnings: List<Text>? = none, browser: Str = "tab") -> BrowserTab {
  tab = start_pasting(text, browser: browser)
  if warnings is some(expected) { expect warnings_in(tab) == expected }
  tab.click("Check these visits")
  tab
}

pub fn warnings_in(tab: BrowserTab) -> List<Text> { tab.texts(css(".findings .warning")) }

pub fn paste_again(tab: BrowserTab, text: Str) {
  tab.click("Paste visits")
  tab.type("Visits", text)
  tab.click("Check these visits")
}

pub fn type_form_factor(tab: BrowserTab, typed: Str) {
  tab.click("Growth")
  tab.type("Form factor", typed)
  tab.press("enter")
}

pub fn queued_in(tab: BrowserTab) -> List<Text> { tab.texts(css(".cases .tree-tag")) }

// Each row of a table, with bars between its cells.
pub fn rows_of(tab: BrowserTab, table: Str) -> List<Text> {
  cells = tab.texts(css("{table} tbody td"))
  width = tab.count(css("{table} thead th"))
  List.filled_by(cells.size / width, row => cells[row * width..(row + 1) * width].join(" | "))
}
