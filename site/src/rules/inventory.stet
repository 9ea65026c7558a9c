// Sorts pasted records into plots, trees and visits.
import time { Date }
import ./paste { Paste, Record }
import ./plot { Plot, Tree, Visit }
import ./reading { Measurement }
import ./sheet { Sheet }

// A crew may take several days over a plot.
const max_visit_days = 30

// A paste that's refused has no plots, even if some of its lines can be read.
pub fn plots_in(pasted: Paste) -> List<Plot> {
  if pasted.problems.is_empty() { plots_of(pasted.records) } else { [] }
}

// The plots come in the order that they were first mentioned.
pub fn plots_of(records: [Record]) -> List<Plot> {
  var by_plot = Map<Text, List<Record>>()
  for record in records { by_plot.get_or_insert(record.plot, []).push(record) }
  by_plot.map((name, its_records) => assemble(name, its_records))
}

fn assemble(name: Str, records: [Record]) -> Plot {
  firsts = first_of_each_tree(records)
  var index_of = Map<(Int, Int), Size>()
  for index, record in firsts { index_of[identity(record)] = index }

  var visits = List<Visit>()
  for group in group_by_visit(records) {
    var sheet = Sheet(firsts.size)
    for record in group.sorted_by(record => record.line) {
      tree = index_of.get(identity(record)) else panic("every record's tree is listed")
      sheet.write(Measurement {
        tree,
        line: record.line,
        text: record.text,
        is_girth: record.is_girth,
        reading: record.reading,
      })
    }

    visits.push(Visit { date: group[0].date, label: "{group[0].date.year}", sheet })
  }

  if Set.of(visits.map(visit => visit.label)).size < visits.size {
    for edit visit in visits { visit.label = "{visit.date}" }
  }

  Plot { name, trees: place_trees(firsts), visits }
}

// Some companies number their trees from 1 in each row, so a number alone won't do.
fn identity(record: Record) -> (Int, Int) { (record.row, record.number) }

fn first_of_each_tree(records: [Record]) -> List<Record> {
  var firsts = Map<(Int, Int), Record>()
  for record in records {
    if not firsts.has(identity(record)) { firsts[identity(record)] = record }
  }

  firsts.values().sorted_by(record => (record.row, record.position else 0, record.number))
}

// Without a column of positions, a row's trees are taken to stand in the order of their numbers.
fn place_trees(firsts: [Record]) -> List<Tree> {
  are_numbers_unique = Set.of(firsts.map(record => record.number)).size == firsts.size
  var trees = List<Tree>(), rank = 0
  for record in firsts {
    rank = if trees.last()?.row == record.row { rank + 1 } else { 1 }
    tag = if are_numbers_unique { "{record.number}" } else { "{record.row}-{record.number}" }
    trees.push(Tree { tag, row: record.row, position: record.position else rank })
  }

  trees
}

fn group_by_visit(records: [Record]) -> List<List<Record>> {
  var groups = List<List<Record>>()
  for record in records.sorted_by(record => record.date) {
    if edit groups.last() is some(group)
        and time.days_between(group[0].date, record.date) <= max_visit_days {
      group.push(record)
    } else {
      groups.push([record])
    }
  }

  groups
}
