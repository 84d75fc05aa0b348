// Lemmas for the claims about ordered subtrees.

part of subtrees

pub proof fn a_node_holds_its_children(packed: Storage, node: Node) {
  require is_ordered_node(packed, node)

  claim node.edge_count > 0 and has_edges_in_order(packed, node)
  claim clusters.cluster_at(packed, node.child_of(packed, 0)) is not none
  claim best(packed, node.child_of(packed, 0)) == best(packed, node.subtree)
  claim every slot in 0..node.edge_count { is_ordered(packed, node.child_of(packed, slot)) }
  claim every item: Item {
    holds(packed, node.subtree, item)
      == any slot in 0..node.edge_count { holds(packed, node.child_of(packed, slot), item) }
  }

  edges_hold_their_children(packed, node, node.edge_count)
}

proof fn edges_hold_their_children(packed: Storage, node: Node, count: Int) {
  require is_ordered_node(packed, node), 0 <= count <= node.edge_count
  decreases count

  claim every item: Item {
    items_under(packed, node, count).has(item)
      == any slot in 0..count { holds(packed, node.child_of(packed, slot), item) }
  }

  if count > 0 { edges_hold_their_children(packed, node, count - 1) }
}

proof fn a_later_limit_holds(packed: Storage, subtree: Subtree, limit: Int, later: Int) {
  require ends_before(packed, subtree, limit), limit <= later
  decreases subtree.address.bytes

  claim ends_before(packed, subtree, later)

  if nodes.node_at(packed, subtree) is some(node) {
    prove every slot in 0..node.edge_count {
      ends_before(packed, node.child_of(packed, slot), later)
    } by {
      a_later_limit_holds(packed, node.child_of(packed, slot), limit, later)
    }
  }
}

pub proof fn the_best_comes_first(packed: Storage, subtree: Subtree) {
  require is_ordered(packed, subtree)
  decreases subtree.address.bytes

  spec first = best(packed, subtree)
  claim holds(packed, subtree, first) and first.score == subtree.score
  claim every item: Item {
    if holds(packed, subtree, item) { item == first or first.comes_before(item) }
  }

  if nodes.node_at(packed, subtree) is some(node) {
    a_node_holds_its_children(packed, node)
    the_best_comes_first(packed, node.child_of(packed, 0))
    prove every slot in 0..node.edge_count {
      every item: Item {
        if holds(packed, node.child_of(packed, slot), item) {
          item == first or first.comes_before(item)
        }
      }
    } by {
      the_best_comes_first(packed, node.child_of(packed, slot))
    }
  }
}

pub proof fn text_breaks_ties(packed: Storage, a: Subtree, b: Subtree, x: Item, y: Item) {
  require are_apart(packed, a, b), holds(packed, a, x), holds(packed, b, y)

  claim if a.address.text <= b.address.text { x.phrase < y.phrase } else { y.phrase < x.phrase }
}

pub proof fn apart_both_ways(packed: Storage, a: Subtree, b: Subtree) {
  about are_apart(packed, a, b)

  claim are_apart(packed, a, b) == are_apart(packed, b, a)
}

pub proof fn children_stay_apart(packed: Storage, node: Node, slot: Int, other: Subtree) {
  require is_ordered_node(packed, node), 0 <= slot < node.edge_count
  require are_apart(packed, node.subtree, other)

  claim are_apart(packed, node.child_of(packed, slot), other)

  child = node.child_of(packed, slot)
  a_node_holds_its_children(packed, node)
  if precedes(packed, other, node.subtree) {
    a_later_limit_holds(packed, other, node.subtree.address.text, child.address.text)
  }

  prove every item in items(packed, child) {
    holds(packed, child, item) and items(packed, node.subtree).has(item)
  }
}
