// Lemmas for the claims about ordered subtrees.

part of subtrees

pub proof fn a_node_holds_its_children(store: Storage, node: Node) {
  require is_ordered_node(store, node)

  claim node.edge_count > 0 and has_edges_in_order(store, node)
  claim clusters.cluster_at(store, node.child_of(store, 0)) is not none
  claim best(store, node.child_of(store, 0)) == best(store, node.subtree)
  claim every slot in 0..node.edge_count { is_ordered(store, node.child_of(store, slot)) }
  claim every item: Item {
    holds(store, node.subtree, item)
      == any slot in 0..node.edge_count { holds(store, node.child_of(store, slot), item) }
  }

  edges_hold_their_children(store, node, node.edge_count)
}

proof fn edges_hold_their_children(store: Storage, node: Node, count: Int) {
  require is_ordered_node(store, node), 0 <= count <= node.edge_count
  decreases count

  claim every item: Item {
    items_under(store, node, count).has(item)
      == any slot in 0..count { holds(store, node.child_of(store, slot), item) }
  }

  if count > 0 { edges_hold_their_children(store, node, count - 1) }
}

proof fn a_later_limit_holds(store: Storage, subtree: Subtree, limit: Int, later: Int) {
  require ends_before(store, subtree, limit), limit <= later
  decreases subtree.address.bytes

  claim ends_before(store, subtree, later)

  if nodes.node_at(store, subtree) is some(node) {
    prove every slot in 0..node.edge_count {
      ends_before(store, node.child_of(store, slot), later)
    } by {
      a_later_limit_holds(store, node.child_of(store, slot), limit, later)
    }
  }
}

pub proof fn the_best_comes_first(store: Storage, subtree: Subtree) {
  require is_ordered(store, subtree)
  decreases subtree.address.bytes

  spec first = best(store, subtree)
  claim holds(store, subtree, first) and first.score == subtree.score
  claim every item: Item {
    if holds(store, subtree, item) { item == first or first.comes_before(item) }
  }

  if nodes.node_at(store, subtree) is some(node) {
    a_node_holds_its_children(store, node)
    the_best_comes_first(store, node.child_of(store, 0))
    prove every slot in 0..node.edge_count {
      every item: Item {
        if holds(store, node.child_of(store, slot), item) {
          item == first or first.comes_before(item)
        }
      }
    } by {
      the_best_comes_first(store, node.child_of(store, slot))
    }
  }
}

pub proof fn text_breaks_ties(store: Storage, a: Subtree, b: Subtree, x: Item, y: Item) {
  require are_apart(store, a, b), holds(store, a, x), holds(store, b, y)

  claim if a.address.text <= b.address.text { x.phrase < y.phrase } else { y.phrase < x.phrase }
}

pub proof fn apart_both_ways(store: Storage, a: Subtree, b: Subtree) {
  about are_apart(store, a, b)

  claim are_apart(store, a, b) == are_apart(store, b, a)
}

pub proof fn children_stay_apart(store: Storage, node: Node, slot: Int, other: Subtree) {
  require is_ordered_node(store, node), 0 <= slot < node.edge_count
  require are_apart(store, node.subtree, other)

  claim are_apart(store, node.child_of(store, slot), other)

  child = node.child_of(store, slot)
  a_node_holds_its_children(store, node)
  if precedes(store, other, node.subtree) {
    a_later_limit_holds(store, other, node.subtree.address.text, child.address.text)
  }

  prove every item in items(store, child) {
    holds(store, child, item) and items(store, node.subtree).has(item)
  }
}
