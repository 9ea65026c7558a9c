// The list for the field crew.
import fields
import time { Date }
import ./oddity { Oddity }
import ./plot { Plot }
import ./review { Order, Review }
import ./wording

// `index` is the tree's index in its plot, and `tree` is its tag. `visit` is the date of the
// visit that the crew's figure will stand in for.
pub data Errand {
  plot: Text,
  index: Size,
  tree: Text,
  row: Int,
  position: Int,
  visit: Date,
  reason: Text,
  task: Text,
}

pub Errand is fields.Fields

// The trees that await remeasurement, in the order that they stand along the rows.
pub fn errands_in(review: Review) -> List<Errand> {
  claim result.map(errand => errand.index)
    == review.cleaned.all_trees().filter(tree => review.is_awaiting(tree))

  // The crew is sent to the tree itself.
  claim every errand in result {
    review.written.trees.get(errand.index) is some(tree)
      and (errand.plot, errand.tree) == (review.written.name, tree.tag)
      and (errand.row, errand.position) == (tree.row, tree.position)
  }

  claim every errand in result {
    review.orders.get(errand.index) is some(order)
      and errand.visit == review.written.visits.get(order.visit)?.date
  }

  var errands = List<Errand>()
  for tree in review.cleaned.all_trees() {
    if review.orders.get(tree) is some(order) {
      errands.push(errand_for(review.cleaned, tree, order))
    }
  }

  errands
}

fn errand_for(plot: Plot, index: Size, order: Order) -> Errand {
  tree = plot.trees[index]
  Errand {
    plot: plot.name,
    index,
    tree: tree.tag,
    row: tree.row,
    position: tree.position,
    visit: plot.visits[order.visit].date,
    reason: wording.evidence(plot, order.oddity),
    task: task_for(order.oddity),
  }
}

fn task_for(oddity: Oddity) -> Text {
  match oddity.sign {
    :returned(_) => "See if it’s alive, and if so measure it"
    :written_twice(..) => "Look for a second tree with this tag, and measure"
    else => "Check its tag, and measure at 1.30 m"
  }
}
