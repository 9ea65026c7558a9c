import ./helpers { decided, pasted }
import ./review { Decision }

fn per_hectare_of(lines: Str, decisions: [(Size, Decision)] = []) -> PerHectare {
  text = "plot area,tree,DBH 2024,Ht 2024,DBH 2026,Ht 2026 / {lines}"
  per_hectare(decided(pasted(text), decisions), 0.45)
}

fn spelled(numbers: [F64?]) -> Text { numbers.map(it => it?.to_fixed(2) else "_").join(" ") }

fn Stock.spelled(self) -> Text { spelled([@trees, @basal_area, @volume]) }

fn Interval.spelled(self) -> Text {
  spelled([@opening, @flows?.grown, @flows?.new, @flows?.died, @flows?.missing, @closing, @net])
}

// A tree of 10 cm and 15 m has 10.60 m³ a hectare here, and one of 12 cm and 18 m has 18.32.
test "a tree is in just the part that its two values give it" {
  (values, expected) = each(
    ("10,15,12,18", "10.60 7.72 0.00 0.00 0.00 18.32 3.86"),
    ("12,18,10,15", "18.32 -7.72 0.00 0.00 0.00 10.60 -3.86"),
    (",,12,18", "0.00 0.00 18.32 0.00 0.00 18.32 9.16"),
    ("dead,15,12,18", "0.00 0.00 18.32 0.00 0.00 18.32 9.16"),
    ("10,15,dead,18", "10.60 0.00 0.00 10.60 0.00 0.00 -5.30"),
    ("10,15,,18", "10.60 0.00 0.00 0.00 10.60 0.00 -5.30"),
    (",,dead,", "0.00 0.00 0.00 0.00 0.00 0.00 0.00"),
  )
  expect per_hectare_of("50,1,{values} / ,2,dead,,dead,").intervals[0].spelled() == expected
}

test "without an area there's no figure, even for a visit with no living tree" {
  found = per_hectare_of("{each("", "5")},1,10,15,dead,")
  expect found.stocks.map(stock => stock.spelled()) == ["_ _ _", "_ _ _"]
  expect found.intervals[0].spelled() == "_ _ _ _ _ _ _" and found.short == []
}

test "one tree with no height costs its visit the volume, unless it's waiting" {
  lines = "50,1,10,15,12,18 / ,2,10,15,12,"
  found = per_hectare_of(lines)
  expect found.stocks.map(stock => stock.spelled()) == ["400.00 3.14 21.21", "400.00 4.52 _"]
  expect found.intervals[0].spelled() == "21.21 _ _ _ _ _ _" and found.short == [1]
  expect per_hectare_of(lines, decisions: [(1, :order(1))]) == per_hectare_of("50,1,10,15,12,18")
}

test "the net change as written and the revised one are each blank for their own reasons" {
  remeasured = per_hectare_of("50,1,10,15,12,18", decisions: [(0, :report(1, :alive(1200)))])
  expect spelled([remeasured.intervals[0].net_as_written, remeasured.intervals[0].net]) == "3.86 _"
  expect remeasured.short == [1] and remeasured.short_as_written == []

  felled = per_hectare_of("50,1,10,15,12,", decisions: [(0, :report(1, :dead))])
  expect spelled([felled.intervals[0].net_as_written, felled.intervals[0].net]) == "_ -5.30"
  expect felled.short == [] and felled.short_as_written == [1]
}
