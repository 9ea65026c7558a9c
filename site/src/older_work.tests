// Work that an earlier edition saved, as the page opens it.
import json
import test_tabs { BrowserTab, css, open_tab }
import ./desk { storage_key }
import ./helpers { open_with, paste_again, rows_of, swapped_tags, type_form_factor, with_heights }
import ./rules/editions { Edition }
import ./rules/sample

with test_tabs

// Opens work as it was saved. The first edition didn't give its number.
fn open_saved(pasted: Str, verdicts: [Text], edition: Int = 1) -> BrowserTab {
  tab = open_tab("/")
  work = `{"text":TEXT,"verdicts":[VERDICTS]EDITION}`
    .replace("EDITION", if edition == 1 { "" } else { `,"edition":` + "{edition}" })
    .replace("TEXT", json.encode(Text(pasted)))
    .replace("VERDICTS", verdicts.join(","))
  tab.store(:unsent, storage_key, work)
  tab.reload()
  tab
}

// The first two editions didn't say which visit an order was for.
const undated_order = `"remeasure"`
const dated_order = `{"order":1}`

// A verdict on a plot's first tree, at its second visit.
fn verdict_in(plot: Str, decision: Str = undated_order) -> Text {
  oddity = `{"tree":0,"visit":1,"reading":{"alive":500},"sign":{"shrank":[0,{"alive":900}]}}`
  `{"plot":"` + plot + `","oddity":` + oddity + `,"decision":` + decision + `}`
}

// Work that reads the same.

test "older work that reads the same opens as it was, with no warning" {
  pasted = each(
    "plot,tree,tree height,2024,2025\nA,1,14,9,5",
    "plot,tree,2024,2025,CAP 2025\nA,1,9,5,15.7",
  )
  tab = open_saved(pasted, [verdict_in("A")], edition: each(1, 2, 3))
  expect tab.is_visible("Field list 1") and tab.is_visible("Verdicts 1")
  expect tab.count(css(".alert")) == 0
}

test "the fourth edition's work that reads the same has the same diameters, with no warning" {
  repair = `{"repair":{"change":{"undo":[0,2,"girth_as_diameter"]},"first_visit":1,"last_visit":1}}`
  pasted = "tree,2024,2025,crown,Ht 2025\n1,11,40.8,3,\n2,14,50.3,4,\n3,,9,2,"
  tab = open_saved(pasted, [verdict_in("1", decision: repair)], edition: 4)
  expect tab.is_visible("Verdicts 1") and tab.count(css(".alert")) == 0
  tab.click("Records")
  expect rows_of(tab, ".records").filter(row => row.contains("Girth")) == [
    "1 | 1 | 2025 | 40.8 | 13.0 | Girth entered as diameter | Clear",
    "1 | 2 | 2025 | 50.3 | 16.0 | Girth entered as diameter | Clear",
    "1 | 3 | 2025 | 9 | 2.9 | Girth entered as diameter | Clear",
  ]
}

test "the third edition's standing dead trees read as they did" {
  pasted = "tree,year,dap,status\n1,2024,9,\n1,2025,5,\n2,2025,5,Morta em pé"
  tab = open_saved(pasted, [verdict_in("1", decision: dated_order)], edition: 3)
  expect tab.is_visible("Field list 1") and tab.count(css(".alert")) == 0
}

test "older work that had heights and areas all along opens with them, and with its swap" {
  swap = `{"repair":{"change":{"swap":[0,1]},"first_visit":1,"last_visit":1}}`
  pasted = with_heights(swapped_tags)

  // The first edition took “plot area” for the plot, unless a column of plots came before it.
  (edition, written) = each((1, "plot," + pasted.replace("\n", "\n1,")), (2, pasted), (3, pasted))
  tab = open_saved(written, [verdict_in("1", decision: swap)], edition: edition)
  expect tab.is_visible("Verdicts 1") and tab.count(css(".alert")) == 0
  tab.click("Records")
  expect rows_of(tab, ".records")[1].starts_with("1 | 1 | 2025 | 18 | 12.0 | 24 | 18.00 | no")
  tab.click("Growth")
  expect rows_of(tab, ".stocks")[1] == "2025 | 800.00 | 14.45 | 140.81 | 0"
}

test "work that took its heights and its area from headings that are now unused keeps its verdicts" {
  pasted = "plot,tree,2024,2025,Altura do DAP 2025,Área basal da parcela\nA,1,9,5,1.3,24.5"
  tab = open_saved(pasted, [verdict_in("A", decision: dated_order)], edition: each(3, 4))
  expect tab.is_visible("Field list 1") and tab.count(css(".alert")) == 0
  tab.click("Paste visits")
  expect tab.is_visible("1 verdict will be kept.")
}

test "the sample that an earlier edition saved is still marked as the sample" {
  expect sample.earlier_text.size == 5265
  tab = open_saved(sample.earlier_text, [], edition: 3)
  expect tab.is_visible("Sample data") and tab.is_visible("Queue 24")
}

// Work that is read differently.

// The first edition took the old tags for the trees. They differ from the trees only in plot B.
const retagged = """
  plot,old tag,tree,2024,2025
  A,1,1,9,5
  A,2,2,9,11
  B,1,2,9,5
  B,2,1,9,11
  """

test "an older verdict never falls on another tree, and she's told that it's gone" {
  tab = open_saved(retagged, [verdict_in("B"), verdict_in("A")])
  expect tab.has_text(css(".alert"), "are read differently. 1 verdict couldn’t be kept.")
  expect tab.is_visible("Field list 1") and tab.is_visible("Verdicts 1")
  expect tab.is_visible("Plot B · Row 1 · 1 of 1") and tab.is_visible("Tree 2 shrank by 4.0 cm")

  (steps, counts) = each(
    (["Order remeasurement"].list(), "Queue, Field list 2, Verdicts 2"),
    (["Undo the last verdict"].list(), "Queue 2, Field list, Verdicts"),
    (["Open your text", "Check these visits"].list(), "Queue 1, Field list 1, Verdicts 1"),
  )
  for step in steps { tab.click(step) }
  tab.reload()
  expect counts.split_text(", ").all(count => tab.is_visible(count))
  expect tab.count(css(".alert")) == 0
}

test "setting the form factor doesn't pass older verdicts off as new ones" {
  tab = open_saved(retagged, [verdict_in("B"), verdict_in("A")])
  type_form_factor(tab, "0.5")
  tab.reload()
  expect tab.has_text(css(".reopened"), "1 verdict couldn’t be kept.")
    and tab.is_visible("Verdicts 1")
  tab.click("Growth")
  expect tab.value("Form factor") == "0.50"
}

test "new work isn't taken for older work" {
  tab = open_with(retagged)
  for _ in 0..2 { tab.press("r") }
  tab.reload()
  expect tab.is_visible("Verdicts 2") and tab.count(css(".alert")) == 0
}

test "older work with a standing dead tree is read differently, and just that plot loses its verdicts" {
  pasted =
    "plot,tree,year,dap,status\nA,1,2024,9,\nA,1,2025,5,ok\nB,1,2024,9,\nB,1,2025,5,Morta em pé"
  tab = open_saved(pasted, [verdict_in("B"), verdict_in("A")], edition: each(1, 2))
  expect tab.has_text(css(".alert"), "are read differently. 1 verdict couldn’t be kept.")
  tab.click("Field list 1")
  expect tab.texts(css(".errands figcaption")) == ["Plot A"]
}

const planted = """
  plot,planting row,tree,2024,2025
  A,1,1,9,5
  B,2,1,9,5
  B,1,2,9,11
  """

test "an order that was given before the planting row was read never falls on another tree" {
  tab = open_saved(planted, [verdict_in("B"), verdict_in("A")], edition: 2)
  expect tab.has_text(css(".alert"), "are read differently. 1 verdict couldn’t be kept.")
  tab.click("Field list 1")
  expect tab.texts(css(".errands figcaption")) == ["Plot A"]
}

test "an order that was given when “Ht” could head the rows never falls on another tree" {
  pasted = "plot,Row Ht,tree,2024,2025\nA,1,1,9,5\nB,20,1,9,5\nB,15,2,9,11"
  orders = ["B", "A"].map(it => verdict_in(it, decision: dated_order))
  tab = open_saved(pasted, orders, edition: 3)
  expect tab.has_text(css(".alert"), "are read differently. 1 verdict couldn’t be kept.")
  tab.click("Field list 1")
  expect tab.texts(css(".errands figcaption")) == ["Plot A"]
}

test "an order that was given on a crown's diameter is lost, and she's told" {
  pasted =
    "plot,tree,year,CAP,crown diameter\nA,1,2024,47,\nA,1,2025,30,\nB,1,2024,47,9\nB,1,2025,53,5"
  orders = ["B", "A"].map(it => verdict_in(it, decision: dated_order))
  tab = open_saved(pasted, orders, edition: each(1, 2, 3, 4))
  expect tab.has_text(css(".alert"), "are read differently. 1 verdict couldn’t be kept.")
  tab.click("Field list 1")
  expect tab.texts(css(".errands figcaption")) == ["Plot A"]
}

test "an order stays with its tree when a crown's position no longer orders the row" {
  pasted = "tree,crown position,2024,2025\n1,3,9,11\n2,1,9,5\n3,2,9,11"
  tab = open_saved(pasted, [verdict_in("1", decision: dated_order)], edition: 4)
  expect tab.has_text(css(".alert"), "are read differently. Your text is still here")
  tab.click("Field list 1")
  expect rows_of(tab, ".errands")[0].starts_with("2 | 1 | 2 |")
}

test "she's told if her heights were a crown's or in inches, which costs no verdict" {
  pasted = "tree,2024,2025,{each("Altura da copa", "Ht [in]")} 2025\n1,9,5,6"
  edition = each(3, 4)
  tab = open_saved(pasted, [verdict_in("1", decision: dated_order)], edition: edition)
  expect tab.is_visible("Field list 1")

  // The third edition read no heights.
  expect tab.has_text(css("main"), "are read differently.") == (edition == 4)
}

test "verdicts on plots that were named by the stand's age are lost, and she's told" {
  pasted = "plot,stand age,tree,2024,2025\nA,3,1,9,5"
  tab = open_saved(pasted, [verdict_in("3-A", decision: dated_order)], edition: each(1, 2, 3, 4))
  expect tab.has_text(css(".alert"), "are read differently. 1 verdict couldn’t be kept.")
  expect tab.is_visible("Plot A · Row 1 · 1 of 1")
}

test "only the fourth edition took a plot's area from a heading with an age" {
  edition = each(2, 3, 4, 5)
  pasted = "tree,2024,2025,plot area (age 3)\n1,9,5,400"
  order = if edition == 2 { undated_order } else { dated_order }
  tab = open_saved(pasted, [verdict_in("1", decision: order)], edition: edition)
  expect tab.has_text(css("main"), "are read differently.") == (edition == 4)
  expect tab.is_visible("Field list 1")
  tab.click("Growth")
  expect tab.has_text(css(".per-hectare"), "This plot has no area")
}

// Work that is refused.

test "older work that's now refused shows no results, and can be mended" {
  (pasted, problem) = each(
    ("tree,tag,2024,2025\n1,1,9,5", "Line 1: “tree” and “tag” could both be the tree."),
    (
      "tree no,tag,2024,2025\n1,1,9,5\n2,lost,9,11",
      "Line 3: The tree “lost” isn’t a whole number.",
    ),
  )
  tab = open_saved(pasted, [verdict_in("1")])
  expect tab.has_text(css(".alert"), problem) and tab.has_text(css(".alert"), "1 verdict couldn’t")
  expect not tab.is_visible("Records")
  tab.click(each("Open your text", "Paste visits"))
  expect tab.value("Visits") == pasted
  tab.type("Visits", pasted.replace("tag", "label"))
  tab.click("Check these visits")
  expect tab.is_visible("Records") and tab.is_visible("Tree 1 shrank by 4.0 cm")
  expect tab.count(css(".alert")) == 0
}

test "when a later edition's work is refused, she's told, and mending it keeps the other plots' verdicts" {
  pasted = "plot,tree,2024,2025\nA,1,9,5\nB,1,9,5\nB,2,9,tall"
  (edition, order) = each((2, undated_order), (Edition.current.number, dated_order))
  tab = open_saved(pasted, ["B", "A"].map(it => verdict_in(it, decision: order)), edition: edition)
  expect tab.has_text(css(".alert"), "can no longer be read. Line 4: “tall”")
  expect not tab.is_visible("Records") and tab.is_disabled("Undo the last verdict")
  tab.press("u")
  tab.click("Open your text")
  mended = pasted.replace("tall", "11")
  tab.type("Visits", mended)
  expect tab.is_visible("New in plot B: tree 2.") and tab.is_visible("2 verdicts will be kept.")
  tab.type("Visits", mended.replace("B,1,9,5", "B,1,9,6"))
  expect tab.is_visible("1 verdict will be kept.")
  expect tab.is_visible("1 verdict will be lost, in plots that have changed or gone.")
  tab.click("Check these visits")
  tab.click("Field list 1")
  expect tab.texts(css(".errands figcaption")) == ["Plot A"] and tab.count(css(".alert")) == 0
}

test "older work with a 0 beside a girth is refused, and once mended keeps the plots that read the same" {
  pasted = "plot,tree,year,cap,dap,status\nA,1,2024,,9,\nA,1,2025,,5,\nB,1,2024,,9,\nB,1,2025,,5,\nB,2,2025,47,0,"
  tab = open_saved(pasted, [verdict_in("B"), verdict_in("A")], edition: 2)
  expect tab.has_text(css(".alert"), "can no longer be read. Line 6: A diameter of 0")
  expect not tab.has_text(css(".alert"), "couldn’t be kept") and not tab.is_visible("Records")
  (mended, waiting) = each(("47,15,", "Field list 1"), ("47,0,morta", "Field list 2"))
  paste_again(tab, pasted.replace("47,0,", mended))
  tab.click(waiting)
  expect tab.is_visible("Plot A") and tab.count(css(".alert")) == 0
}

test "older verdicts on “DBH from girth” are kept only if she mends it to a girth" {
  pasted = "tree,year,DBH from girth\n1,2024,28\n1,2025,15"
  tab = open_saved(pasted, [verdict_in("1")], edition: 2)
  expect tab.has_text(css(".alert"), "can no longer be read. Line 1: “DBH from girth”")
  heading = each("girth", "DBH")
  paste_again(tab, pasted.replace("DBH from girth", heading))
  expect tab.is_visible("Field list 1") == (heading == "girth")
}

test "older work whose planting row now ties with another keeps its verdicts once that's mended" {
  pasted = "row no,planting row,tree,2024,2025\n1,7,1,9,5"
  tab = open_saved(pasted, [verdict_in("1")], edition: 2)
  expect tab.has_text(css(".alert"), "“row no” and “planting row” could both be the row.")
  paste_again(tab, pasted.replace("row no", "row"))
  expect tab.is_visible("Field list 1") and tab.count(css(".alert")) == 0
}

test "older work with rival heights keeps its verdicts once that's mended" {
  pasted = "tree,2024,2025,Ht 2025,Altura 2025\n1,9,5,15,16"
  tab = open_saved(pasted, [verdict_in("1")], edition: each(1, 2, 3))
  expect tab.has_text(css(".alert"), "“Ht 2025” and “Altura 2025” could both be the height.")
  expect not tab.has_text(css(".alert"), "couldn’t be kept") and not tab.is_visible("Records")
  paste_again(tab, pasted.replace("Altura", "Altura comercial"))
  expect tab.is_visible("Field list 1") and tab.count(css(".alert")) == 0
}

test "older work whose only sizes were a class is refused, and can be mended" {
  pasted = "tree,year,DBH class\n1,2024,9\n1,2025,5"
  edition = each(1, 4)
  tab = open_saved(pasted, [verdict_in("1", decision: dated_order)], edition: edition)
  expect tab.has_text(css(".alert"), "can no longer be read. Line 1: No column is headed “DBH”")
  expect tab.has_text(css(".alert"), "1 verdict couldn’t be kept.") == (edition == 1)
  paste_again(tab, pasted.replace(" class", ""))
  expect tab.is_visible("Field list 1") == (edition == 4)
}

test "older work in inches is refused, and keeps its verdicts if only the heading was wrong" {
  pasted = "tree,year,DAP (pol)\n1,2024,9\n1,2025,5"
  tab = open_saved(pasted, [verdict_in("1", decision: dated_order)], edition: each(3, 4))
  expect tab.has_text(
    css(".alert"),
    "can no longer be read. Line 1: Sizes have to be in centimeters",
  )
  expect not tab.has_text(css(".alert"), "couldn’t be kept") and not tab.is_visible("Records")
  last = each("5", "12.7")
  paste_again(tab, pasted.replace("pol", "cm").replace("2025,5", "2025,{last}"))
  expect tab.is_visible("Field list 1") == (last == "5") and tab.count(css(".alert")) == 0
}

// Verdicts that meant something else.

test "an older repair is kept, and she's told if it now gives another diameter" {
  (column, written, slip, diameter, is_told) = each(
    ("CAP", "4.6", "one_tenth", "14.64 | Misplaced decimal | Clear", true),
    ("CAP", "46", "girth_as_diameter", "14.64 |  | Clear", true),
    ("CAP", "14.6", "diameter_as_girth", "14.6 | Diameter entered as girth | Clear", false),
    ("DAP", "41.6", "digits_reversed", "14.6 | Two digits reversed | Clear", false),
  )
  repair = `{"repair":{"change":{"undo":[0,0,"` + slip + `"]},"first_visit":1,"last_visit":1}}`
  tab = open_saved("tree,2024,{column} 2025\n1,12,{written}", [verdict_in("1", decision: repair)])
  expect tab.is_visible("Verdicts 1")
  expect tab.has_text(css("main"), "take back any that’s wrong: No. 1.") == is_told
  tab.click("Records")
  expect rows_of(tab, ".records")[1] == "1 | 1 | 2025 | {written} | {diameter}"
}

test "an older order is for the latest visit that was saved with it, whatever is pasted next" {
  pasted = "plot,tree,2024,2025,2026,2027\nA,1,9,5,13,\nB,1,9,5,,"
  tab = open_saved(pasted, [verdict_in("A"), verdict_in("B")], edition: each(1, 2))
  expect tab.count(css(".alert")) == 0
  paste_again(tab, pasted.replace("13,", "13,15").replace(",,", ",13,15"))
  tab.reload()
  tab.click("Field list 2")
  expect tab.texts(css(".errands td", showing: "July")) == ["1 July 2026", "1 July 2025"]
}

test "an older figure stays where it is, and goes back there if she retypes it" {
  given = [verdict_in("1"), verdict_in("1", decision: `{"report":[1,{"alive":1100}]}`)]
  tab = open_saved("tree,2024,2025,2026\n1,9,5,13", given, edition: each(1, 2))
  tab.click("Records")
  expect rows_of(tab, ".records")[1..]
    == ["1 | 1 | 2025 | 5 | 11.0 | Remeasured | Clear", "1 | 1 | 2026 | 13 | 13.0 |  | Clear"]
  tab.click("Undo the last verdict")
  tab.click("Field list 1")
  expect tab.is_visible("1 July 2025")
}
