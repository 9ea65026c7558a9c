import ./paste { read }

// Ways to end a heading. Some of those for centimeters have a word that could pass for a unit.
table Ending  | spelling: Str         | is_cm: Bool {
  unsaid      | ""                    | true
  cm          | " (cm)"               | true
  in_cm       | " in centimeters"     | true
  em_cm       | " (em cm)"            | true
  chest_high  | " a 1,30 m"           | true
  cm_at_chest | " (cm) at 1.3 meters" | true
  mm          | " (mm)"               | false
  joined_mm   | "_MM"                 | false
  in_mm       | " in millimetres"     | false
  em_mm       | " em milímetros"      | false
  m           | " [m]"                | false
  em_m        | " em metros"          | false
  m_at_chest  | " a 1,30 m (m)"       | false
  inch        | " (in)"               | false
  inches      | " in inches"          | false
  polegadas   | " (polegadas)"        | false
}

test "a column of sizes is read just if its heading names no unit but centimeters" {
  ending = each(Ending.all)
  pattern =
    each("DAP?", "Girth?", "DBH 2024?", "CAP? 30/01/2024", "DBH? in 2024", "DAP 2024-01-30?")
  title = pattern.replace("?", ending.spelling)
  paste = read("tree\tyear\tAltura (m)\t{title}\n1\t2024\t20\t47")
  expect paste.problems.map(it => it.message.contains("“{title}”"))
    == if ending.is_cm { [] } else { [true] }

  // Verdicts that were saved before it was refused are about these records.
  expect paste.records.map(record => record.text) == ["47"]
}

const other_lengths =
  "mm millimeters millimetres milímetros dm decimeters decimetres decímetros m meter meters metre "
    + "metres metro metros km in. inch inches pol polegadas ft foot feet pés yd yards"

const ways_to_give_a_unit: List<Text> = [
  "<t> (<u>) 2024", "<t> [<u>] 2024", "<t> ( <u> ) 2024", "<t> 2024 <u>", "<t>_2024_<u>",
  "<t> (<u>, 2024)", "<t> 2024-1-3 <u>", "<t> 4/5/2024 <u>", "<t> 2024 age 4 (<u>)",
  "<t> 2024 idade 1,5 (<u>)", "<t> 2024 a 130 cm (<u>)", "<t> 2024 at 4.5 ft (<u>)",
]

test "no size is taken for centimeters under another unit of length, however that's written" {
  unit = each(other_lengths.split_text(" ").map(it => Text(it)) + ["in"])
  title = each(ways_to_give_a_unit).replace("<t>", each("DBH", "CAP")).replace("<u>", unit)
  paste = read("tree\t{title}\n1\t4")
  expect paste.problems.map(it => it.message.contains("“{title}”")) == [true]
}

test "nor is a height taken for meters" {
  unit = each("in", "in.", "inch", "pol", "ft", "dm", "cm")
  title = each(ways_to_give_a_unit).replace("<t>", "Ht").replace("<u>", unit)
  expect read("tree\t2024\t2024-01-03\t2024-05-04\t{title}\n1\t9\t9\t9\t40").findings.unused_columns
    == [title]
}

test "the tape's height can be in any unit" {
  tape = each(
    "1.3 m",
    "1,30 (m)",
    "1.37 meter",
    "4.5 ft",
    "4,5 pés",
    "a 1,3 metro",
    "a 13 dm",
    "a 130 cm",
    "at 1.4 metre",
    "at 4.5 feet",
    "at 4.5-foot",
    "at 4½ ft",
    "at 4 1/2 ft",
    "at 4 ft 6 in.",
    "at 5 ft",
    "at 54 in.",
    "at 1.5 yd",
  )
  title = each("DBH ?", "DBH ? (cm)", "CAP (cm) ? 2024", "DBH 01/07/2024 ?").replace("?", tape)
  paste = read("tree\tyear\t{title}\n1\t2024\t47")
  expect paste.problems == [] and paste.records.map(record => record.text) == ["47"]
}

test "only some spellings of a unit leave a heading as plain as its known word alone" {
  expect spells_size_unit(each("cm", "centimetros", "mm", "m", "em", "in"))
  word = each("metros", "m2", "square")
  expect spells_metric_unit(word) and not spells_size_unit(word)
  expect not spells_metric_unit(each("millimeters", "dm", "ha"))
}

test "a heading about heights in plain inches can be the tree's, but not one in loose inches" {
  (unit, inches) =
    each(("(in) total", Inches.plain), ("[in]", Inches.plain), ("[in] total", Inches.loose))
  expect inches_in("Tree Ht {unit}") == inches
  expect read("Tree Ht {unit},2024\n1,9").problems.is_empty() == (inches is :plain)
}

expect inches_in(each("Ht in 2024", "Ht in m")) is none
