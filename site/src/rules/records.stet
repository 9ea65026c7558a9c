// The cleaned records: one for each tree at each visit, with what was first written beside it.
import fields
import time { Date }
import ./plot { Plot }
import ./reading { Entry, Measurement }
import ./review { Review }
import ./wording

// `diameter` is a number, "dead" or blank. `original` and `lines` tell of everything that was
// pasted for this tree and visit, wherever it has gone since.
pub data CleanRecord {
  plot: Text,
  row: Int,
  tree: Text,
  visit: Text,
  date: Date,
  diameter: Text,
  original: Text,
  lines: Text,
  is_changed: Bool,
  change: Text,
  standing: Text,
}

pub CleanRecord is fields.Fields

pub fn clean_records(review: Review) -> List<CleanRecord> {
  plot = review.cleaned
  queued = Set.of(review.queue().map(oddity => oddity.tree))
  pasted = originals_by_tree_and_visit(plot)
  var records = List<CleanRecord>()
  for tree in plot.all_trees() {
    for visit in 0..plot.visits.size {
      (originals, entry) = (pasted.get((tree, visit)) else [], plot.entry(tree, visit))
      if originals.is_empty() and entry.is_blank() { continue }
      change = changes(plot, tree, entry, originals).join(". ")
      records.push(CleanRecord {
        plot: plot.name,
        row: plot.trees[tree].row,
        tree: plot.trees[tree].tag,
        visit: plot.visits[visit].label,
        date: plot.visits[visit].date,
        diameter: entry.reading()?.label() else "",
        original: originals.map(original => original.text).join(" and "),
        lines: originals.map(original => "{original.line}").join(" and "),
        is_changed: change != "",
        change,
        standing: standing(review.is_awaiting(tree), queued.has(tree)),
      })
    }
  }

  records
}

table standing(is_awaiting: Bool, is_queued: Bool) -> Str {
  true | _    => "Awaiting remeasurement"
  _    | true => "In the queue"
  _    | _    => "Clear"
}

fn originals_by_tree_and_visit(plot: Plot) -> Map<(Size, Size), List<Measurement>> {
  var found = Map<(Size, Size), List<Measurement>>()
  for index, visit in plot.visits {
    for original in visit.sheet.originals {
      found.get_or_insert((original.tree, index), []).push(original)
    }
  }

  found
}

fn changes(plot: Plot, tree: Size, entry: Entry, originals: [Measurement]) -> List<Text> {
  var notes = List<Text>()
  match entry.original {
    some(source) if source.tree != tree =>
      notes.push("Moved from tree {plot.trees[source.tree].tag}")
    some(source) if originals.size > 1 => notes.push("Line {source.line} is used")
    none if not originals.is_empty() => notes.push("Moved to another tree")
    else => {}
  }

  match entry.correction {
    some(:undone(slip)) => notes.push(wording.slip_name(slip))
    some(:set_aside) => notes.push("Set aside")
    some(:remeasured(_)) => notes.push("Remeasured")
    none => {}
  }

  notes
}
