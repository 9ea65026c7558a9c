// The field sheet of one visit to one plot. Only this file can move or correct a measurement.
import json { Json }
import ./reading { Correction, Entry, Measurement }

// `entries` has one slot for each tree, which is why no tree can have two measurements. Any
// further value that was written for a tree waits in a spare slot, after those.
pub type Sheet {
  pub readonly tree_count: Size,
  pub readonly originals: List<Measurement>,
  pub readonly entries: List<Entry>,
}
  claim @tree_count <= @entries.size
  claim every original in @originals { original.tree < @tree_count }
  // Every pasted measurement is in exactly one slot, as it was written, and no slot has any other.
  claim every measurement: Measurement {
    @entries.count(entry => entry.original == measurement) == @originals.count_of(measurement)
  }
  // Wherever a value from a girth column has been moved, it's never taken for a girth again.
  claim every entry in @entries { not entry.is_divided_twice() }

// Nothing has been moved or corrected, so each tree has the first value that was written for it.
pub spec fn Sheet.is_as_written(self) -> Bool {
  (every entry in @entries { entry.correction is none }) and every tree in 0..@tree_count {
    @entries[tree].original == @originals.first_where(original => original.tree == tree)
  }
}

pub fn Sheet.new(tree_count: Size) -> Sheet {
  claim result.tree_count == tree_count and result.originals.is_empty() and result.is_as_written()

  Sheet { tree_count, originals: [], entries: List.filled(tree_count, Entry {}) }
}

// Gives a measurement to its tree, or to a spare slot if the tree has one already.
pub fn Sheet.write(edit self, measurement: Measurement) {
  require measurement.tree < @tree_count
  claim @tree_count == old @tree_count and @originals == old @originals + [measurement]
  claim if (old self).is_as_written() { @is_as_written() }
  claim if (old @entries)[measurement.tree].original is none {
    @entries[measurement.tree].original == measurement
  } else {
    @entries == old @entries + [Entry { original: measurement }]
  }

  entry = Entry { original: measurement }
  if @entries[measurement.tree].original is none {
    @entries[measurement.tree] = entry
  } else {
    @entries.push(entry)
  }

  @originals.push(measurement)
}

pub spec fn Sheet.keeps_originals_of(self, before: Sheet) -> Bool {
  @originals == before.originals
    and @tree_count == before.tree_count
    and @entries.size == before.entries.size
}

pub fn Sheet.swap(edit self, a: Size, b: Size) {
  require a < @entries.size and b < @entries.size
  claim @keeps_originals_of(old self) and is_permutation(@entries, old @entries)
  claim @entries[a] == (old @entries)[b] and @entries[b] == (old @entries)[a]
  claim every slot in 0..@entries.size {
    slot == a or slot == b or @entries[slot] == (old @entries)[slot]
  }

  @entries.swap(a, b)
}

pub type Direction = forward | back
pub Direction is Json

// Where a shift of `count` entries sends the one that's `at` this place among them.
pub fn Direction.destination(self, at: Size, count: Size) -> Size {
  require at < count

  match self {
    :forward => if at == count - 1 { 0 } else { at + 1 }
    :back => if at == 0 { count - 1 } else { at - 1 }
  }
}

// Moves the entry in each of these slots along by one. The entry that's pushed off the end, which
// is usually a blank or a dead tree's mark, fills the gap at the other end.
pub fn Sheet.shift(edit self, slots: [Size], direction: Direction) {
  proved require slots.all_distinct(slot => slot) and every slot in slots { slot < @entries.size }
  claim @keeps_originals_of(old self) and is_permutation(@entries, old @entries)
  claim every at, slot in slots {
    @entries[slots[direction.destination(at, slots.size)]] == (old @entries)[slot]
  }

  claim every slot, entry in @entries { slots.has(slot) or entry == (old @entries)[slot] }

  for count in 1..slots.size {
    // The first `count` entries have been shifted among themselves.
    invariant every at, slot in slots {
      place = if at < count { direction.destination(at, count) } else { at }
      @entries[slots[place]] == (old @entries)[slot]
    }

    @swap(slots[if direction is :forward { 0 } else { count - 1 }], slots[count])
  }
}

pub fn Sheet.correct(edit self, slot: Size, correction: Correction) {
  require slot < @entries.size
  proved require not Entry { ..@entries[slot], correction }.is_divided_twice()
  claim @keeps_originals_of(old self)
  claim @entries[slot] == Entry { ..(old @entries)[slot], correction }
  claim every other in 0..@entries.size {
    other == slot or @entries[other] == (old @entries)[other]
  }

  @entries[slot].correction = correction
}
