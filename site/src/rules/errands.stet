// The list for the field crew.
import fields
import ./oddity { Oddity }
import ./plot { Plot }
import ./review { Review }
import ./wording

// `index` is the tree's index in its plot, and `tree` is its tag.
pub data Errand {
  plot: Text,
  index: Size,
  tree: Text,
  row: Int,
  position: Int,
  reason: Text,
  task: Text,
}

pub Errand is fields.Fields

// The trees that await remeasurement, in the order that they stand along the rows.
pub fn errands_in(review: Review) -> List<Errand> {
  claim result.map(errand => errand.index)
    == review.cleaned.all_trees().filter(tree => review.is_awaiting(tree))

  // The crew is sent to the tree itself.
  claim every errand in result {
    review.written.trees.get(errand.index) is some(tree)
      and (errand.plot, errand.tree) == (review.written.name, tree.tag)
      and (errand.row, errand.position) == (tree.row, tree.position)
  }

  var errands = List<Errand>()
  for tree in review.cleaned.all_trees() {
    if review.orders.get(tree) is some(oddity) {
      errands.push(errand_for(review.cleaned, tree, oddity))
    }
  }

  errands
}

fn errand_for(plot: Plot, index: Size, oddity: Oddity) -> Errand {
  tree = plot.trees[index]
  Errand {
    plot: plot.name,
    index,
    tree: tree.tag,
    row: tree.row,
    position: tree.position,
    reason: wording.evidence(plot, oddity),
    task: task_for(oddity),
  }
}

fn task_for(oddity: Oddity) -> Text {
  match oddity.sign {
    :returned(_) => "See if it’s alive, and if so measure it"
    :written_twice(..) => "Look for a second tree with this tag, and measure"
    else => "Check its tag, and measure at 1.30 m"
  }
}
