fn written(text: Str, is_girth: Bool) -> Measurement {
  reading = read_reading(text, is_girth) else panic("that's a reading")
  Measurement { tree: 0, line: 2, text, is_girth, reading }
}

fn diameter(text: Str) -> Measurement { written(text, false) }

fn girth(text: Str) -> Measurement { written(text, true) }

test "each slip is undone by its own arithmetic" {
  expect Slip.girth_as_diameter.undo(diameter("47.1")) == Reading.alive(1500)
  expect Slip.diameter_as_girth.undo(diameter("4.8")) == Reading.alive(1510)
  expect Slip.ten_times.undo(diameter("152")) == Reading.alive(1520)
  expect Slip.hundred_times.undo(diameter("1525")) == Reading.alive(1525)
  expect Slip.one_tenth.undo(diameter("1.52")) == Reading.alive(1520)
  expect Slip.digits_reversed.undo(diameter("31.4")) == Reading.alive(1340)
}

test "a slip that can't have happened gives no value" {
  for slip in Slip.all { expect slip.undo(diameter("dead")) is none }
  expect Slip.digits_reversed.undo(diameter(each("9.4", "11.2", "123"))) is none
  expect Slip.hundred_times.undo(diameter("0.01")) is none
  expect Slip.one_tenth.undo(diameter("10000")) is none
}

test "a diameter that was written under CAP keeps all its digits" {
  expect Slip.diameter_as_girth.undo(girth("14,65")) == Reading.alive(1465)
}

test "a rewritten number keeps the crew's decimal mark, and has no needless zeros" {
  expect Slip.one_tenth.rewrite(each("4,6", "04.60")) == "46"
  expect Slip.one_tenth.rewrite(each("4", "4.", "4,0")) == "40"
  expect Slip.one_tenth.rewrite(",46") == "4,6"
  expect Slip.ten_times.rewrite("1000") == "100"
  expect Slip.hundred_times.rewrite("4") == "0.04"
  expect Slip.digits_reversed.rewrite("40,05") == "4,05"
}

test "a label has the digits that were measured" {
  expect Reading.alive(1500).label() == "15.0"
  expect Reading.alive(152).label() == "1.52"
  expect Reading.dead.label() == "dead"
}

test "an entry reads as its correction says" {
  original = diameter("152")
  expect Entry {}.reading() is none
  expect Entry { original }.reading() == Reading.alive(15200)
  expect Entry { original, correction: :undone(:ten_times) }.reading() == Reading.alive(1520)
  expect Entry { original, correction: :set_aside }.reading() is none
  expect Entry { original, correction: :remeasured(:dead) }.reading() == Reading.dead
}
