// The editions of the page. The earlier ones only serve to tell what their saved verdicts were
// about.
import ./headings { Bar, Role, rules_out }

pub type Edition = first | second | third | fourth | current

// Whether a bar kept a heading from a role in this edition. The first three read no heights or
// areas, so today's bars do for those.
pub table heeds(edition: Edition, bar: Bar, role: Role) -> Bool {
  :first            | _                                        | :known(_)    => false
  :second           | :planting                                | :known(:row) => true
  :second or :third | :heights or :crown_or_class or :age      | :known(_)    => false
  :fourth           | :crown_or_class or :age or :loose_inches | _            => false
  _                 | _                                        | _            => rules_out(bar, role)
}
