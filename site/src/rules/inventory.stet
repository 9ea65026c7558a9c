// Sorts pasted records into plots, trees and visits.
import time { Date }
import ./cells { Cell }
import ./paste { Paste, Record }
import ./plot { Plot, Tree, Visit }
import ./reading { Measurement }
import ./sheet { Sheet }

// A crew may take several days over a plot.
const max_visit_days = 30

spec fn is_about(tree: Tree, record: Record) -> Bool {
  tree.row == record.row and tree.number == record.number
}

// There's one tree for each row and number in the records, and no two have the same tag.
spec fn lists_trees(trees: [Tree], records: [Record]) -> Bool {
  (every record in records {
    any tree in trees { is_about(tree, record) }
  })
    and (every tree in trees {
      any record in records { is_about(tree, record) }
    })
    and trees.all_distinct(tree => (tree.row, tree.number))
    and trees.all_distinct(tree => tree.tag)
    and every tree in trees {
      tree.tag == "{tree.number}" or tree.tag == "{tree.row}-{tree.number}"
    }
}

// The 30 is written out, so that the claims don't follow a change to `max_visit_days`.
spec fn falls_in(record: Record, start: Date) -> Bool {
  0 <= time.days_between(start, record.date) <= 30
}

spec fn of_visit(records: [Record], start: Date) -> [Record] {
  opaque

  records.filter(record => falls_in(record, start))
}

// Each record falls in just one visit, and each visit has the date of its first record.
spec fn lists_visits(starts: [Date], records: [Record]) -> Bool {
  (every record in records {
    any start in starts { falls_in(record, start) }
  })
    and (every start in starts {
      any record in records { record.date == start }
    })
    and every later in 0..starts.size {
      every earlier in 0..later { time.days_between(starts[earlier], starts[later]) > 30 }
    }
}

spec fn as_measured(record: Record, trees: [Tree]) -> Measurement {
  Measurement {
    tree: trees.find_where(tree => is_about(tree, record)) else trees.size,
    line: record.line,
    text: record.text,
    is_girth: record.is_girth,
    girths_beside: record.girths_beside,
    height: record.height,
    reading: record.reading,
  }
}

// The sheet has each of the records once, for its own tree, and nothing else.
spec fn is_sheet_of(sheet: Sheet, trees: [Tree], records: [Record]) -> Bool {
  sheet.is_as_written()
    and is_permutation(sheet.originals, records.map(record => as_measured(record, trees)))
}

spec fn is_plot_of(plot: Plot, records: [Record]) -> Bool {
  lists_trees(plot.trees, records)
    and plot.is_in_row_order()
    and lists_visits(plot.visits.map(visit => visit.date), records)
    and every visit in plot.visits {
      is_sheet_of(visit.sheet, plot.trees, of_visit(records, visit.date))
    }
}

// Every record is on one sheet of its own plot, and the sheets have nothing else.
pub spec fn are_plots_of(plots: [Plot], records: [Record]) -> Bool {
  plots.all_distinct(plot => plot.name)
    and (every record in records {
      any plot in plots { plot.name == record.plot }
    })
    and every plot in plots {
      is_plot_of(plot, records.filter(record => record.plot == plot.name))
    }
}

// A paste that's refused has no plots, even if some of its lines can be read.
pub fn plots_in(pasted: Paste) -> List<Plot> {
  claim if pasted.problems.is_empty() {
    are_plots_of(result, pasted.records)
  } else {
    result.is_empty()
  }

  if pasted.problems.is_empty() { plots_of(pasted) } else { [] }
}

// The plots come in the order that they were first mentioned.
pub fn plots_of(pasted: Paste) -> List<Plot> {
  claim are_plots_of(result, pasted.records)

  pasted.records
    .group_by(record => record.plot)
    .map((name, records) => assemble(name, records, pasted.areas))
}

fn assemble(name: Str, records: [Record], areas: Map<Text, List<Cell>>) -> Plot {
  claim result.name == name and is_plot_of(result, records)

  trees = place_trees(first_of_each_tree(records))
  index_of = index_trees(trees)
  groups = group_by_visit(records)
  are_years_unique = Set.of(groups.map(group => group[0].date.year)).size == groups.size
  var visits = List<Visit>()
  prove lists_trees(trees, records)
  for done, group in groups {
    invariant visits.size == done

    // Each group that's done has become a visit, whose sheet has the records of its 30 days.
    invariant every index, visit in visits {
      visit.date == groups[index][0].date
        and visit.sheet.tree_count == trees.size
        and is_sheet_of(visit.sheet, trees, of_visit(records, visit.date))
    }

    date = group[0].date
    prove every record in group { records.has(record) }
    proof permutation_map(group, of_visit(records, date), record => as_measured(record, trees))
    label = if are_years_unique { "{date.year}" } else { "{date}" }
    visits.push(Visit { date, label, sheet: sheet_of(group, trees, index_of) })
  }

  prove visits.map(visit => visit.date) == groups.map(group => group[0].date)
  Plot { name, trees, visits, areas: areas.get(name) else [] }
}

// Some companies number their trees from 1 in each row, so a number alone won't do.
fn identity(record: Record) -> (Int, Int) { (record.row, record.number) }

spec fn is_index_of(index_of: Map<(Int, Int), Size>, trees: [Tree]) -> Bool {
  every index, tree in trees { index_of.get((tree.row, tree.number)) == index }
}

fn index_trees(trees: [Tree]) -> Map<(Int, Int), Size> {
  proved require trees.all_distinct(tree => (tree.row, tree.number))
  claim is_index_of(result, trees)

  var index_of = Map<(Int, Int), Size>()
  for index, tree in trees { index_of[(tree.row, tree.number)] = index }
  index_of
}

fn sheet_of(records: [Record], trees: [Tree], index_of: Map<(Int, Int), Size>) -> Sheet {
  proved require is_index_of(index_of, trees)
  proved require every record in records {
    any tree in trees { is_about(tree, record) }
  }

  claim result.tree_count == trees.size and is_sheet_of(result, trees, records)

  var sheet = Sheet(trees.size)
  sorted = records.sorted_by(record => record.line)
  for done, record in sorted {
    invariant sheet.originals == sorted[..done].map(it => as_measured(it, trees))

    tree = index_of.get(identity(record)) else panic("every record's tree is listed")
    sheet.write(Measurement {
      tree,
      line: record.line,
      text: record.text,
      is_girth: record.is_girth,
      girths_beside: record.girths_beside,
      height: record.height,
      reading: record.reading,
    })
  }

  proof permutation_map(sorted, records, record => as_measured(record, trees))
  sheet
}

fn first_of_each_tree(records: [Record]) -> List<Record> {
  claim result.all_distinct(identity)
  claim every later in 0..result.size {
    every earlier in 0..later { result[earlier].row <= result[later].row }
  }

  claim every first in result { records.has(first) }
  claim every record in records {
    any first in result { identity(first) == identity(record) }
  }

  var firsts = Map<(Int, Int), Record>()
  for record in records {
    invariant every key, first in firsts { identity(first) == key and records.has(first) }

    if not firsts.has(identity(record)) { firsts[identity(record)] = record }
  }

  firsts.values().sorted_by(record => (record.row, record.position else 0, record.number))
}

// Without a column of positions, a row's trees are taken to stand in the order of their numbers.
fn place_trees(firsts: [Record]) -> List<Tree> {
  proved require firsts.all_distinct(identity)
  claim result.size == firsts.size and every index, tree in result { is_about(tree, firsts[index]) }
  claim every tree in result {
    tree.tag == "{tree.number}" or tree.tag == "{tree.row}-{tree.number}"
  }

  claim result.all_distinct(tree => tree.tag)

  are_numbers_unique = Set.of(firsts.map(record => record.number)).size == firsts.size
  var trees = List<Tree>(), rank = 0
  for record in firsts {
    (row, number) = identity(record)
    rank = if trees.last()?.row == row { rank + 1 } else { 1 }
    tag = if are_numbers_unique { "{number}" } else { "{row}-{number}" }
    trees.push(Tree { tag, row, number, position: record.position else rank })
  }

  trees
}

fn group_by_visit(records: [Record]) -> List<List<Record>> {
  claim every group in result {
    group.size > 0 and is_permutation(group, of_visit(records, group[0].date))
  }

  claim lists_visits(result.map(group => group[0].date), records)

  var groups = List<List<Record>>()
  sorted = records.sorted_by(record => record.date)
  prove every later in 0..sorted.size {
    every earlier in 0..later {
      time.days_between(sorted[earlier].date, sorted[later].date) >= 0
    }
  } by {
    time.epoch_day_is_monotonic(sorted[later].date, sorted[earlier].date)
  }

  for done, record in sorted {
    invariant every group in groups { group.size > 0 and sorted[..done].has(group[0]) }
    invariant every group in groups { group == of_visit(sorted[..done], group[0].date) }

    invariant every earlier in sorted[..done] {
      any group in groups { falls_in(earlier, group[0].date) }
    }

    invariant every later in 0..groups.size {
      every earlier in 0..later {
        time.days_between(groups[earlier][0].date, groups[later][0].date) > 30
      }
    }

    prove every earlier in sorted[..done] { time.days_between(earlier.date, record.date) >= 0 }
    prove every group in groups { time.days_between(group[0].date, record.date) >= 0 }
    prove every group in groups {
      of_visit(sorted[..done + 1], group[0].date)
        == group + if falls_in(record, group[0].date) { [record] } else { [] }
    }

    prove every group in groups[..max(groups.size - 1, 0)] { not falls_in(record, group[0].date) }
    spec before = groups
    if edit groups.last() is some(group)
        and time.days_between(group[0].date, record.date) <= max_visit_days {
      group.push(record)
    } else {
      prove every earlier in sorted[..done] { not falls_in(earlier, record.date) }
      prove of_visit(sorted[..done + 1], record.date) == [record]
      groups.push([record])
    }

    prove every index in 0..before.size { groups[index][0] == before[index][0] }
    prove every index in 0..before.size {
      groups[index] == of_visit(sorted[..done + 1], before[index][0].date)
    }
  }

  prove every group in groups { is_permutation(group, of_visit(records, group[0].date)) } by {
    permutation_filter(sorted, records, record => falls_in(record, group[0].date))
  }

  groups
}
