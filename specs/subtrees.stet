// What a subtree holds, and the order that a walk of it relies on.

part proofs/subtrees

import ../clusters
import ../nodes { Node }
import ../storage { Storage, Subtree }
import ./model { Item }

// A node is written after its children, so these recursions end.
pub spec fn items(store: Storage, subtree: Subtree) -> [Item] {
  opaque

  decreases (subtree.address.bytes, 1, 0)

  if clusters.cluster_at(store, subtree) is some(cluster) { return cluster.items(store) }
  node = nodes.node_at(store, subtree) else return []
  items_under(store, node, node.edge_count)
}

// The items under a node's first `count` edges.
spec fn items_under(store: Storage, node: Node, count: Int) -> [Item] {
  decreases (node.subtree.address.bytes, 0, max(count, 0))

  if count <= 0 { return [] }
  child = node.child_of(store, count - 1)
  if child.address.bytes >= node.subtree.address.bytes { return [] }
  items_under(store, node, count - 1) + items(store, child)
}

pub spec fn holds(store: Storage, subtree: Subtree, item: Item) -> Bool {
  opaque

  items(store, subtree).has(item)
}

// Whether an item is under one of the edges that leave a node's label from this offset on.
pub spec fn holds_from(store: Storage, node: Node, offset: Int, item: Item) -> Bool {
  opaque

  any slot in 0..node.edge_count {
    node.offset_of(store, slot) >= offset and holds(store, node.child_of(store, slot), item)
  }
}

// The item at which a subtree's own path ends.
pub spec fn best(store: Storage, subtree: Subtree) -> Item {
  opaque

  tail = nodes.node_at(store, subtree)?.child_of(store, 0) else subtree
  clusters.cluster_at(store, tail)?.item(store, 0) else Item { phrase: [], score: 0 }
}

// Whether every text address in a subtree is below a limit.
spec fn ends_before(store: Storage, subtree: Subtree, limit: Int) -> Bool {
  opaque

  decreases subtree.address.bytes

  if subtree.address.text >= limit { return false }
  node = nodes.node_at(store, subtree) else return true
  every slot in 0..node.edge_count {
    child = node.child_of(store, slot)
    child.address.bytes < subtree.address.bytes and ends_before(store, child, limit)
  }
}

// All of one subtree is before all of another, both in the text and in the alphabet.
spec fn precedes(store: Storage, earlier: Subtree, later: Subtree) -> Bool {
  ends_before(store, earlier, later.address.text) and every a in items(store, earlier) {
    every b in items(store, later) { a.phrase < b.phrase }
  }
}

// Such subtrees have no phrase in common, and their text addresses can break a tie between them.
pub spec fn are_apart(store: Storage, a: Subtree, b: Subtree) -> Bool {
  opaque

  precedes(store, a, b) or precedes(store, b, a)
}

// Each cluster is sound, and each node's edges are best first and lead to subtrees that are apart.
pub spec fn is_ordered(store: Storage, subtree: Subtree) -> Bool {
  opaque

  decreases subtree.address.bytes

  if clusters.cluster_at(store, subtree) is some(cluster) { return cluster.is_sound(store) }
  node = nodes.node_at(store, subtree) else return false
  tail = node.child_of(store, 0)
  node.edge_count > 0
    and clusters.cluster_at(store, tail) is not none
    and tail.score == subtree.score
    and has_edges_in_order(store, node)
    and every slot in 0..node.edge_count {
      child = node.child_of(store, slot)
      child.address.bytes < subtree.address.bytes
        and child.address.text >= subtree.address.text
        and is_ordered(store, child)
    }
}

pub spec fn has_edges_in_order(store: Storage, node: Node) -> Bool {
  every slot in 0..node.edge_count {
    every earlier in 0..slot {
      (a, b) = (node.child_of(store, earlier), node.child_of(store, slot))
      best(store, a).comes_before(best(store, b)) and are_apart(store, a, b)
    }
  }
}

pub spec fn is_ordered_node(store: Storage, node: Node) -> Bool {
  nodes.node_at(store, node.subtree) == node and is_ordered(store, node.subtree)
}
