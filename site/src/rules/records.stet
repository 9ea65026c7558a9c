// The cleaned records: one for each tree at each visit, with what was first written beside it.
import fields
import time { Date }
import ./plot { Plot }
import ./reading { Entry, Measurement }
import ./review { Review }
import ./sheet { Sheet }
import ./stems { FormFactor, Stem, counted_at, is_stem_of, stems_of }
import ./wording

// `diameter` is a number, "dead" or blank. `original`, `lines` and `pasted_height` tell of
// everything that was pasted for this tree and visit, wherever it has gone since. `tree_index` and
// `visit_index` are the places of those in the plot. `estimated` is "yes" or "no", or is blank
// along with `height` and `volume`.
pub data CleanRecord {
  tree_index: Size,
  visit_index: Size,
  plot: Text,
  row: Int,
  tree: Text,
  visit: Text,
  date: Date,
  diameter: Text,
  original: Text,
  lines: Text,
  is_changed: Bool,
  change: Text,
  standing: Text,
  pasted_height: Text,
  height: Text,
  estimated: Text,
  volume: Text,
}

pub CleanRecord is fields.Fields

spec fn written_for(plot: Plot, tree: Size, visit: Size) -> [Measurement] {
  require visit < plot.visits.size

  plot.visits[visit].sheet.originals.filter(original => original.tree == tree)
}

// It names its own tree and visit, and gives their cleaned value beside all that was written.
// Unless it's marked as changed, that value is the tree's one original, untouched.
spec fn CleanRecord.is_true_to(self, review: Review) -> Bool {
  opaque

  (plot, tree, visit) = (review.written, @tree_index, @visit_index)
  if tree >= plot.trees.size or visit >= plot.visits.size { return false }
  originals = written_for(plot, tree, visit)
  (@plot, @row, @tree) == (plot.name, plot.trees[tree].row, plot.trees[tree].tag)
    and (@visit, @date) == (plot.visits[visit].label, plot.visits[visit].date)
    and @diameter == (review.cleaned.reading(tree, visit)?.label() else "")
    and @original == originals.map(original => original.in_full()).join(" and ")
    and @lines == originals.map(original => "{original.line}").join(" and ")
    and are_heights_of(@pasted_height, originals)
    and shows_height(@height, @estimated, @volume, counted_entry(review, tree, visit))
    and (@standing == "Awaiting remeasurement") == review.is_awaiting(tree)
    and (@is_changed
      or (originals.size == 1
        and review.cleaned.entry(tree, visit) == Entry { original: originals[0] }))
}

spec fn are_heights_of(cell: Text, originals: [Measurement]) -> Bool {
  opaque

  cell == originals.map(original => original.height).filter(height => height != "").join(" and ")
}

spec fn counted_entry(review: Review, tree: Size, visit: Size) -> Entry {
  require visit < review.cleaned.visits.size and tree < review.cleaned.trees.size

  if review.is_awaiting(tree) { Entry {} } else { review.cleaned.entry(tree, visit) }
}

// Only a living tree has a height or a volume. It shows its usable height, or else none that could
// be taken for a measured one.
spec fn shows_height(height: Text, estimated: Text, volume: Text, entry: Entry) -> Bool {
  opaque

  if entry.reading() is not some(:alive(_)) {
    return height == "" and estimated == "" and volume == ""
  }

  measured = entry.height() else return estimated != "no"
  estimated == "no" and height == measured.to_fixed(2)
}

pub fn clean_records(review: Review, form_factor: FormFactor) -> List<CleanRecord> {
  claim every record in result { record.is_true_to(review) }

  // No tree has two records for one visit.
  claim result.all_distinct(record => (record.tree_index, record.visit_index))

  // No original is left out, and nor is any cleaned value.
  claim every tree in 0..review.written.trees.size {
    every visit in 0..review.written.visits.size {
      if has_value(review, tree, visit) {
        any record in result { record.tree_index == tree and record.visit_index == visit }
      }
    }
  }

  plot = review.cleaned
  queued = Set.of(review.queue().map(oddity => oddity.tree))
  pasted = plot.visits.map(visit => originals_by_tree(visit.sheet))
  stems = List.filled_by(plot.visits.size, visit => stems_of(counted_at(plot, review, visit)))
  var records = List<CleanRecord>()
  for tree in 0..plot.trees.size {
    invariant are_records_before(records, review, tree, 0)

    for visit in 0..plot.visits.size {
      invariant are_records_before(records, review, tree, visit)

      originals = pasted[visit].get(tree) else []
      if originals.is_empty() and plot.entry(tree, visit).is_blank() { continue }
      stem = stems[visit][tree]
      records.push(record_for(review, tree, visit, originals, queued.has(tree), stem, form_factor))
    }
  }

  records
}

// What `clean_records` has made by the time that it comes to this tree and visit.
spec fn are_records_before(
  records: [CleanRecord],
  review: Review,
  next_tree: Int,
  next_visit: Int,
) -> Bool {
  records.all_distinct(record => (record.tree_index, record.visit_index))
    and (every record in records {
      record.is_true_to(review)
        and record.visit_index < review.written.visits.size
        and (record.tree_index < next_tree
          or (record.tree_index == next_tree and record.visit_index < next_visit))
    })
    and every tree in 0..review.written.trees.size {
      every visit in 0..review.written.visits.size {
        if (tree < next_tree or (tree == next_tree and visit < next_visit))
            and has_value(review, tree, visit) {
          any record in records { record.tree_index == tree and record.visit_index == visit }
        }
      }
    }
}

spec fn has_value(review: Review, tree: Size, visit: Size) -> Bool {
  require tree < review.written.trees.size and visit < review.written.visits.size

  written_for(review.written, tree, visit).size > 0 or review.cleaned.entry(tree, visit) != Entry {}
}

fn record_for(
  review: Review,
  tree: Size,
  visit: Size,
  originals: [Measurement],
  is_queued: Bool,
  stem: Stem?,
  form_factor: FormFactor,
) -> CleanRecord {
  proved require tree < review.written.trees.size and visit < review.written.visits.size
  proved require originals == written_for(review.written, tree, visit)
    and has_value(review, tree, visit)
  proved require is_stem_of(stem, counted_entry(review, tree, visit))
  claim result.tree_index == tree and result.visit_index == visit and result.is_true_to(review)

  plot = review.cleaned
  entry = plot.entry(tree, visit)
  notes = changes(plot, tree, entry, originals)
  (height, estimated, volume) = stem_cells(stem, form_factor)
  CleanRecord {
    tree_index: tree,
    visit_index: visit,
    plot: plot.name,
    row: plot.trees[tree].row,
    tree: plot.trees[tree].tag,
    visit: plot.visits[visit].label,
    date: plot.visits[visit].date,
    diameter: entry.reading()?.label() else "",
    original: originals.map(original => original.in_full()).join(" and "),
    lines: originals.map(original => "{original.line}").join(" and "),
    is_changed: not notes.is_empty(),
    change: notes.join(". "),
    standing: standing(review.is_awaiting(tree), is_queued),
    pasted_height: pasted_heights(originals),
    height,
    estimated,
    volume,
  }
}

fn pasted_heights(originals: [Measurement]) -> Text {
  claim are_heights_of(result, originals)

  originals.map(original => original.height).filter(height => height != "").join(" and ")
}

// Its height, whether that's an estimate, and its volume.
fn stem_cells(stem: Stem?, form_factor: FormFactor) -> (Text, Text, Text) {
  claim every entry: Entry {
    if is_stem_of(stem, entry) { shows_height(result.0, result.1, result.2, entry) }
  }

  living = stem else return ("", "", "")
  (some(height), some(volume)) =
    (living.height, living.volume(form_factor)) else return ("", "", "")
  (height.to_fixed(2), if living.is_estimated { "yes" } else { "no" }, volume.to_fixed(4))
}

table standing(is_awaiting: Bool, is_queued: Bool) -> Str {
  true | _    => "Awaiting remeasurement"
  _    | true => "In the queue"
  _    | _    => "Clear"
}

fn originals_by_tree(sheet: Sheet) -> Map<Size, List<Measurement>> {
  claim every tree: Size {
    (result.get(tree) else []) == sheet.originals.filter(original => original.tree == tree)
  }

  sheet.originals.group_by(original => original.tree)
}

fn changes(plot: Plot, tree: Size, entry: Entry, originals: [Measurement]) -> List<Text> {
  var notes = List<Text>()
  match entry.original {
    some(source) if source.tree != tree =>
      notes.push("Moved from tree {plot.trees[source.tree].tag}")
    some(source) if originals.size > 1 => notes.push("Line {source.line} is used")
    none if not originals.is_empty() => notes.push("Moved to another tree")
    else => {}
  }

  match entry.correction {
    some(:undone(slip)) => notes.push(wording.slip_name(slip))
    some(:set_aside) => notes.push("Set aside")
    some(:remeasured(_)) => notes.push("Remeasured")
    none => {}
  }

  notes
}
