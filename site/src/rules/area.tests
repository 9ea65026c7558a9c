import ./helpers { pasted }
import ./inventory { plots_in }
import ./paste

table Written | text: Str | area: Int? {
  blank       | ""        | none
  dash        | "-"       | none
  least       | "20"      | 20
  respelled   | "20,0"    | 20
  most        | "10000"   | 10000
  small       | "19.99"   | 0
  large       | "10000,5" | 0
  zero        | "0"       | 0
  with_unit   | "400 m²"  | 0
  grouped     | "1.000"   | 0
}

test "a plot has an area just if its own lines agree on one, and otherwise they're named" (
  lines: List<(Bool, Written, Bool)>,
) {
  var text = "plot;tree;2024;Área da parcela\nfalse;1;9;\ntrue;1;9;"
  for (plot, area, is_measured) in lines {
    text.add("\n{plot};2;{if is_measured { "9" } else { "" }};{area.text}")
  }

  plots = plots_in(paste.read(text))
  expect plots.size == 2
  for plot in plots {
    var given = Map<Int, Int>()
    for index, line in lines {
      if "{line.0}" == plot.name and line.1.area is some(area) { given[index + 4] = area }
    }

    areas = Set.of(given.values()).keys()
    expect area_in(plot.areas)
      == if areas.size == 1 and areas[0] > 0 { some(F64(areas[0])) } else { none }
    expect faulty_areas(plot.areas).map(cell => cell.line)
      == given.keys().filter(line => given[line] == 0 or areas.count(area => area > 0) > 1)
  }
}

test "a heading gives the area if it has both words, and no unit but square meters" {
  words = each("plot area", "Área da parcela", "AREA_PARCELA", "Área útil da parcela")
  (unit, is_read) = each(
    ("", true),
    (" (m²)", true),
    ("_m2", true),
    (" [m^2]", true),
    (" em metros quadrados", true),
    (" (ha)", false),
    (" in hectares", false),
    (" (m)", false),
    (" (cm²)", false),
    (" ft2", false),
    (" (m²/ha)", false),
  )
  text = "tree,2024,Área do talhão,area,{words}{unit}\n1,9,35,36,50"
  expect area_in(pasted(text).areas) == if is_read { some(50.0) } else { none }
  expect paste.read(text).findings.unused_columns.size == if is_read { 2 } else { 3 }
}

test "the plainest heading gives the area, in either order, and a tie stops the paste" {
  (first, second, is_tie) = each(
    ("Área da parcela (m²)", "Área útil da parcela", false),
    ("Plot area in square meters", "Old plot area", false),
    ("Gross plot area", "Plot area (ha)", false),
    ("Plot area", "Área da parcela (m2)", true),
    ("Gross plot area", "Net plot area", true),
  )
  (titles, values) = each(("{first},{second}", "50,60"), ("{second},{first}", "60,50"))
  read = paste.read("tree,2024,{titles}\n1,9,{values}")
  expect plots_in(read).map(plot => area_in(plot.areas)) == if is_tie { [] } else { [some(50.0)] }
  expect read.records.size == 1 and read.problems.all(problem => {
    ["“{first}”", "“{second}”", "both be the plot’s area"].all(it => problem.message.contains(it))
  })
}

test "a basal area isn't used for anything, and is no rival for the plot's area" {
  title = each("Área basal da parcela", "Plot basal area (m²)", "AREA_BASAL_PARCELA altura")
  read = paste.read("tree,year,dap,{title}\n1,2024,9,24.5")
  expect read.findings.unused_columns == [title]
    and read.areas.size == 0
    and read.records[0].height == ""
  expect area_in(pasted("tree,2024,{title},Net plot area\n1,9,24.5,50").areas) == 50.0
}
