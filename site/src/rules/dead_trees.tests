// How a paste marks a tree as dead.
import ./paste { read, summary }

test "a dead tree keeps the girth or the diameter that was written for it" {
  expect summary("tree,year,cap,dap,status\n1,2024,47.1,,morta\n2,2024,47.1,15,x\n3,2024,,,f") == [
    "1/1/1 2024-07-01 dead “47.1 morta” 2",
    "1/1/2 2024-07-01 dead “15 x” 3",
    "1/1/3 2024-07-01 dead “f” 4",
  ]
}

table Status    | cell: Str       | is_dead: Bool {
  blank         | ""              | false
  dash          | "-"             | false
  normal        | "normal"        | false
  dead_top      | "ponta morta"   | false
  fallen        | "morta caída"   | false
  standing      | "em pé"         | false
  morta         | "Morta"         | true
  cross         | "x"             | true
  morta_em_pe   | "Morta em pé"   | true
  morto_em_pe   | "MORTO EM PÉ"   | true
  unaccented    | "morta em pe"   | true
  standing_dead | "Standing Dead" | true
}

test "each line's status either makes its tree dead, or is listed with its number of lines" (
  lines: List<(Status, Bool)>,
) {
  var text = "tree,year,dap,status\n1,2024,9,", expected: List<Text> = ["9.0"]
  for (status, is_measured) in lines {
    text.add("\n2,2024,{if is_measured { "9" } else { "" }},{status.cell}")
    if status.is_dead { expected.push("dead") } else if is_measured { expected.push("9.0") }
  }

  paste = read(text)
  expect paste.records.map(record => record.reading.label()) == expected
  for status in Status.all {
    count = if status.is_dead or status is :blank { 0 } else { lines.count(it => it.0 == status) }
    expect paste.findings.other_statuses.get(status.cell)
      == if count > 0 { some(count) } else { none }
  }
}

test "a word for dead can stand in place of a size, and no other status can" {
  status = each(Status.all.filter(it => it is not :blank | :dash))
  paste = read(each("tree,2024\n1,?", "tree,year,cap\n1,2024,?").replace("?", status.cell))
  expect paste.records.map(record => record.reading) == if status.is_dead { [:dead] } else { [] }
  expect paste.problems.is_empty() == status.is_dead
}

expect read("tree,2024,status\n1,9,normal").findings.other_statuses.size == 0

test "a zero never kills a tree that has a girth at that visit, and nothing else is refused for it" {
  (dap, is_zero) = each(("0", true), ("0,00", true), (".0", true), ("0,5", false), ("x", false))
  (cap, is_above_zero) = each(
    ("47", true),
    ("0,001", true),
    ("99999", true),
    ("47 cm", true),
    ("0,0", false),
    ("-9", false),
    ("morta", false),
    ("", false),
  )
  (layout, is_in_doubt) = each(
    ("tree;year;cap;dap\n1;2024;41;13\n1;2025;CAP;DAP", true),
    ("tree;year;dap;cap;status\n1;2024;13;41;\n1;2025;DAP;CAP;ponta morta", true),
    ("tree;year;dap;cap;status\n1;2024;13;41;\n1;2025;DAP;CAP;Morta em pé", false),
    ("tree;cap 2025;dap 2025;status\n1;41;13;\n2;CAP;DAP;morta", true),
    ("tree;cap 2025;2025;cap 2025\n1;41;13;\n2;0;DAP;CAP", true),
    ("tree;cap 2024;dap 2024;dap 2025\n1;41;13;\n2;CAP;15;DAP", false),
  )

  expect read(layout.replace("CAP", cap).replace("DAP", dap)).problems.map(problem => problem.line)
    == if is_zero and is_above_zero and is_in_doubt { [3] } else { [] }
}
