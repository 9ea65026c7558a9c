// The explanations of the oddity that's open, and which of them is picked.
import ./desk { Case }
import ./rules/explain { Explanation, explain }
import ./rules/repair { Repair }
import ./rules/review { Decision, order_in }
import ./verdicts

pub live explanations: List<Explanation> =
  desk.current.map(case => explain(desk.reviews[case.plot], case.oddity)) else []

// A choice holds only for the case that it was made in. Any other starts with its first
// explanation, which isn't always the best fit.
var choice: (Case?, Repair)? = none

pub live picked: Explanation? = @explanations.first_where(
  it => @choice == (desk.current, it.trial.repair)
) else @explanations.first()

// Keeping both of two values would give a tree two measurements at one visit.
pub live can_keep = desk.current is some(case) and case.oddity.sign is not :written_twice(..)

pub fn pick(explanation: Explanation) { @choice = (desk.current, explanation.trial.repair) }

pub fn accept() { decide(:repair(@picked?.trial.repair else return)) }

pub fn order_remeasurement() { decide(order_in(desk.plots[desk.current?.plot else return])) }

pub fn keep() {
  if @can_keep { decide(:keep) }
}

fn decide(decision: Decision) {
  case = desk.current else return
  @choice = none
  verdicts.give(desk.plots[case.plot], case.oddity, decision)
}
