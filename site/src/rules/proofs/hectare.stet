// The flows balance, and a waiting tree affects nothing.
part of hectare

// Opening + grown + new − died − missing = closing, whatever the trees' volumes are.
pub proof fn the_flows_balance(earlier: [Share<Int>], later: [Share<Int>]) {
  require earlier.size == later.size
  claim if total(earlier) returns opening
      and flows_of(earlier, later) returns flows
      and total(later) returns closing {
    opening + flows.grown + flows.new - flows.died - flows.missing == closing
  }
}

// No tree is in two of the four, so its volumes can't change more than one of them.
pub proof fn a_tree_is_in_one_flow(
  earlier: [Share<Int>],
  later: [Share<Int>],
  other_earlier: [Share<Int>],
  other_later: [Share<Int>],
  tree: Size,
) {
  require differ_only_in_volume(earlier, other_earlier, tree)
  require differ_only_in_volume(later, other_later, tree) and earlier.size == later.size
  claim if flows_of(earlier, later) returns a and flows_of(other_earlier, other_later) returns b {
    Int(a.grown != b.grown)
        + Int(a.new != b.new)
        + Int(a.died != b.died)
        + Int(a.missing != b.missing)
      <= 1
  }
}

spec fn differ_only_in_volume(shares: [Share<Int>], others: [Share<Int>], tree: Size) -> Bool {
  shares.size == others.size and every at, share in shares {
    share.reading == others[at].reading and (at == tree or share.volume == others[at].volume)
  }
}

// They have the same trees waiting, and differ in nothing that was written or decided for another.
spec fn differ_only_in_waiting_trees(a: Review, b: Review) -> Bool {
  a.written.trees == b.written.trees
    and a.written.areas == b.written.areas
    and a.written.visits.size == b.written.visits.size
    and (every tree: Size { a.is_awaiting(tree) == b.is_awaiting(tree) })
    and every visit in 0..a.written.visits.size {
      a.written.visits[visit].date == b.written.visits[visit].date
        and every tree in 0..a.written.trees.size {
          a.is_awaiting(tree)
            or (a.written.entry(tree, visit) == b.written.entry(tree, visit)
              and a.cleaned.entry(tree, visit) == b.cleaned.entry(tree, visit))
        }
    }
}

// Whatever a waiting tree's values are, every tree's height and every figure comes out the same.
pub proof fn a_waiting_tree_affects_nothing(a: Review, b: Review, form_factor: FormFactor) {
  require differ_only_in_waiting_trees(a, b)
  claim every visit in 0..a.written.visits.size {
    if stems_of(counted_at(a.cleaned, a, visit)) returns stems
        and stems_of(counted_at(b.cleaned, b, visit)) returns others {
      identical(stems, others)
    }
  }

  claim if per_hectare(a, form_factor) returns figures
      and per_hectare(b, form_factor) returns others {
    identical(figures, others)
  }

  prove counted_in(a.cleaned, a) == counted_in(b.cleaned, b)
  prove counted_in(a.written, a) == counted_in(b.written, b)
  prove a.written.visits.map(visit => visit.date) == b.written.visits.map(visit => visit.date)
}
