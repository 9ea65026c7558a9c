// Spells numbers, dates and lists, for the page and its downloads.
import time { Date }
import ./cells { Cell }
import ./plot { Plot, Tree }
import ./reading { Reading }

// A change has its sign, and a true minus, unless it rounds to nothing.
pub fn signed(number: F64, places: Int = 1) -> Text {
  digits = number.abs().to_fixed(places)
  if digits == 0.0.to_fixed(places) {
    digits
  } else if number < 0.0 {
    "−{digits}"
  } else {
    "+{digits}"
  }
}

// One that can't be worked out is blank, and one that rounds to nothing has no minus.
pub fn two_decimals(number: F64?) -> Text {
  digits = number?.to_fixed(2) else ""
  if digits == "-0.00" { "0.00" } else { digits }
}

// A fit never reads as certain or impossible, since the true cause may not have been tried.
pub fn percent(fit: F64) -> Text {
  if fit > 0.99 { return ">99%" }
  if fit < 0.01 { "<1%" } else { "{(fit * 100.0).to_fixed(0)}%" }
}

pub fn with_unit(reading: Reading?) -> Text {
  known = reading else return "blank"
  if known is :dead { "dead" } else { "{known.label()} cm" }
}

pub fn long_date(date: Date) -> Text { "{date.day} {time.month_names[date.month - 1]} {date.year}" }

pub fn period(plot: Plot, earlier: Size, later: Size) -> Text {
  "{plot.visits[earlier].label} → {plot.visits[later].label}"
}

const max_trees_named = 10

// As in: trees 3, 5 and 2 more.
pub fn tree_list(trees: [Tree]) -> Text {
  named = trees[..min(trees.size, max_trees_named)]
  rest = trees.size - named.size
  "{if named.size == 1 { "tree" } else { "trees" }} "
    + named.map(tree => tree.tag).join(", ")
    + if rest > 0 { " and {rest.with_commas()} more" } else { "" }
}

// As in: “50” on lines 2 to 6, 9; “55” on line 7. The cells have to be in the order of their lines.
pub fn by_line(written: [Cell]) -> Text {
  written
    .group_by(cell => cell.text)
    .map((text, alike) => "“{text}” on {line_numbers(alike.map(cell => cell.line))}")
    .join("; ")
}

fn line_numbers(lines: [Int]) -> Text {
  var runs = List<(Int, Int)>()
  for line in lines {
    if edit runs.last() is some(run) and line <= run.1 + 1 {
      run.1 = line
    } else {
      runs.push((line, line))
    }
  }

  spelled = runs.map(((first, last)) => if first == last { "{first}" } else { "{first} to {last}" })
  "{if lines.first() == lines.last() { "line" } else { "lines" }} {spelled.join(", ")}"
}
