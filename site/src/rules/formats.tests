expect [signed(1.26), signed(-0.04), signed(-2.0)] == ["+1.3", "0.0", "−2.0"]

expect [two_decimals(none), two_decimals(-0.004), two_decimals(-0.006)] == ["", "0.00", "-0.01"]

test "cells are listed by what they say, with runs of lines" {
  written = [(2, "50"), (3, "50"), (4, "50"), (5, "x"), (5, "x"), (6, "50")]
  expect by_line(written.map(((line, text)) => Cell { line, text }))
    == "“50” on lines 2 to 4, 6; “x” on line 5"
}
