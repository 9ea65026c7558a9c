// All that the earlier editions of the page did otherwise than today's. They only serve to tell
// what their saved verdicts were about. Other files give today's rules, and ask here for an
// exception.
import ./headings { Bar, Role, rules_out }
import ./inventory { plots_in }
import ./paste
import ./plot { Plot }

// Saved work has its edition's number. There's a new edition whenever the same text and verdicts
// could come to mean something else.
pub table Edition | number: Int {
  first           | 1
  second          | 2
  third           | 3
  fourth          | 4
  current         | 5
}

// Work from a newer page than this one is read by today's rules.
pub fn Edition.numbered(number: Int) -> Edition {
  Edition.all.last_where(edition => edition.number <= number) else :first
}

// Each quirk was in every edition up to its `last`. An order that was saved without its visit needs
// none, since `Decision.undated_order` shows it.
pub table Quirk             | last: Edition {
  // The leftmost column for each thing was read, so there were no ties.
  reads_leftmost_column     | :first
  // A slip was undone as though the crew had written the diameter that's shown, even for a girth.
  repairs_shown_diameter    | :first
  // If its text is refused today, its verdicts don't wait for her to mend that.
  loses_refused_verdicts    | :first
  // A status such as "morta em pé" was taken for a living tree.
  misses_standing_dead      | :second
  // A diameter of 0 beside a girth was a dead tree, and didn't refuse the paste.
  accepts_zero_beside_girth | :second
  // Heights and areas weren't read, so rival headings for them didn't refuse the paste.
  accepts_rival_heights     | :third
}

pub fn Edition.had(self, quirk: Quirk) -> Bool { @number <= quirk.last.number }

// Whether a bar kept a heading from a role in this edition. The first three read no heights or
// areas, so today's bars do for those.
pub table heeds(edition: Edition, bar: Bar, role: Role) -> Bool {
  // The first had no bars.
  :first            | _                                        | :known(_)    => false
  // The second passed over a planting row, which the third brought back.
  :second           | :planting                                | :known(:row) => true
  // The fourth added the bar on heights.
  :second or :third | :heights or :crown_or_class or :age      | :known(_)    => false
  // The fifth added these three.
  :fourth           | :crown_or_class or :age or :loose_inches | _            => false
  _                 | _                                        | _            => rules_out(bar, role)
}

// Heights and areas cost no verdicts, even the first edition's. They came in with the fourth, so
// this gives the third's plots for a text that the fourth refused, and otherwise none. Today's
// reason for refusing it won't do instead: "Tree Ht" is now refused just for lacking a tree.
pub fn plots_refused_over_heights(text: Str) -> List<Plot> {
  is_refused = plots_in(paste.read(text, edition: :fourth)).is_empty()
  if is_refused { plots_in(paste.read(text, edition: :third)) } else { [] }
}
