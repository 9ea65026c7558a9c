// Each pair is a tree and the text that was written for it.
fn sheet_of(tree_count: Size, written: [(Size, Str)]) -> Sheet {
  var sheet = Sheet(tree_count)
  for line, (tree, text) in written {
    sheet.write(Measurement { tree, line, text, is_girth: false, reading: :dead })
  }

  sheet
}

fn texts(sheet: Sheet) -> Text {
  sheet.entries.map(entry => entry.original?.text else "_").join("")
}

test "a second value for a tree waits in a spare slot" {
  expect texts(sheet_of(3, [(0, "a"), (2, "b"), (0, "c")])) == "a_bc"
}

test "a swap exchanges two entries, along with their corrections" {
  var sheet = sheet_of(3, [(0, "a"), (1, "b"), (2, "c")])
  sheet.correct(0, :set_aside)
  sheet.swap(0, 2)
  expect texts(sheet) == "cba"
  expect sheet.entries.map(entry => entry.correction is none) == [true, true, false]
}

test "a shift brings the entry at one end round to the other" {
  var sheet = sheet_of(5, [(0, "a"), (1, "b"), (2, "c"), (4, "d")])
  sheet.shift([1, 2, 3], :forward)
  expect texts(sheet) == "a_bcd"
  sheet.shift([0, 1, 2, 3, 4], :back)
  expect texts(sheet) == "_bcda"
}
