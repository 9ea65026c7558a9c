// Reads single cells of a field sheet, as crews write them in English or Portuguese.
import text_search
import time { Date }
import ./reading { Reading }

// What's written in a cell, and the line of the paste that it's on.
pub data Cell { line: Int, text: Text }

// Reads 2024-03-12, or 12/03/2024 with the day first. A year by itself stands for its middle.
pub fn read_date(cell: Str) -> Date? {
  var numbers = List<Int>()
  for part in cell.replace("/", "-").split('-') { numbers.push(try part.parse_digits(10)) }
  date = try match numbers {
    [year] => Date.of(year, 7, 1)
    [day, month, year] if year > 31 => Date.of(year, month, day)
    [year, month, day] => Date.of(year, month, day)
    else => none
  }

  if 1900 <= date.year <= 2200 { date } else { none }
}

// Reads the number of a tree, a row or a position.
pub fn read_number(cell: Str) -> Int? { Int(try u32.of(try cell.parse_digits(10))) }

pub fn says_nothing(cell: Str) -> Bool { cell is "" | "-" | "NA" }

const standing_dead: List<Text> = ["morta em pe", "morto em pe", "standing dead"]

// Only a whole cell counts, since a tree with “ponta morta” is alive.
pub fn says_dead(cell: Str) -> Bool {
  folded = text_search.fold(cell)
  folded is "dead" | "x" | "morta" | "morto" | "m" | "falha" | "f" or standing_dead.has(folded)
}

pub fn says_standing_dead(cell: Str) -> Bool { standing_dead.has(text_search.fold(cell)) }

const zeros_and_marks = ascii_set("0.,")

pub fn is_zero(cell: Str) -> Bool {
  cell.has('0') and cell.trim_start_chars(zeros_and_marks) == ""
}

// Whatever follows the number, since a formula may give a diameter of 0 for a girth of “47 cm”.
pub fn is_above_zero(cell: Str) -> Bool {
  cell.trim_start_chars(zeros_and_marks).bytes.first() is some('1'..='9')
}

// The decimal mark may be a comma.
pub fn read_decimal(cell: Str) -> F64? {
  if not cell.bytes.all(c => c is '0'..='9' | '.' | ',') { return none }
  cell.replace(",", ".").to_float()
}

// Crews write a zero for a tree that's no longer there.
pub fn read_reading(cell: Str, is_girth: Bool) -> Reading? {
  if says_dead(cell) { return :dead }
  cm = try read_decimal(cell)
  if cm == 0.0 { return :dead }
  if is_girth { Reading.from_girth(cm) } else { Reading.from_cm(cm) }
}

pub fn says_no_height(cell: Str) -> Bool { says_nothing(cell) or read_decimal(cell) == 0.0 }

// Returns none unless it's a height that can be used, in meters.
pub fn read_height(cell: Str) -> F64? {
  claim if result is some(height) { 1.3 <= height <= 70.0 }

  meters = try read_decimal(cell)
  if 1.3 <= meters <= 70.0 { meters } else { none }
}
