test "each slip is undone by its own arithmetic" {
  expect Slip.girth_as_diameter.undo(:alive(4710)) == Reading.alive(1500)
  expect Slip.diameter_as_girth.undo(:alive(480)) == Reading.alive(1510)
  expect Slip.ten_times.undo(:alive(15200)) == Reading.alive(1520)
  expect Slip.hundred_times.undo(:alive(152500)) == Reading.alive(1525)
  expect Slip.one_tenth.undo(:alive(152)) == Reading.alive(1520)
  expect Slip.digits_reversed.undo(:alive(3140)) == Reading.alive(1340)
}

test "a slip that can't have happened gives no value" {
  for slip in Slip.all { expect slip.undo(:dead) is none }
  expect Slip.digits_reversed.undo(:alive(each(940, 1120, 12300))) is none
  expect Slip.hundred_times.undo(:alive(1)) is none
  expect Slip.one_tenth.undo(:alive(1_000_000)) is none
}

test "a label has the digits that were measured" {
  expect Reading.alive(1500).label() == "15.0"
  expect Reading.alive(152).label() == "1.52"
  expect Reading.dead.label() == "dead"
}

test "an entry reads as its correction says" {
  original = Measurement { tree: 0, line: 2, text: "152", reading: :alive(15200) }
  expect Entry {}.reading() is none
  expect Entry { original }.reading() == Reading.alive(15200)
  expect Entry { original, correction: :undone(:ten_times) }.reading() == Reading.alive(1520)
  expect Entry { original, correction: :set_aside }.reading() is none
  expect Entry { original, correction: :remeasured(:dead) }.reading() == Reading.dead
}
