// What a subtree holds, and the order that a walk of it relies on.

part proofs/subtrees

import ../clusters
import ../nodes { Node }
import ../storage { Storage, Subtree }
import ./model { Item }

// A node is written after its children, so these recursions end.
pub spec fn items(packed: Storage, subtree: Subtree) -> [Item] {
  opaque

  decreases (subtree.address.bytes, 1, 0)

  if clusters.cluster_at(packed, subtree) is some(cluster) { return cluster.items(packed) }
  node = nodes.node_at(packed, subtree) else return []
  items_under(packed, node, node.edge_count)
}

// The items under a node's first `count` edges.
spec fn items_under(packed: Storage, node: Node, count: Int) -> [Item] {
  decreases (node.subtree.address.bytes, 0, max(count, 0))

  if count <= 0 { return [] }
  child = node.child_of(packed, count - 1)
  if child.address.bytes >= node.subtree.address.bytes { return [] }
  items_under(packed, node, count - 1) + items(packed, child)
}

pub spec fn holds(packed: Storage, subtree: Subtree, item: Item) -> Bool {
  opaque

  items(packed, subtree).has(item)
}

// Whether an item is under one of the edges that leave a node's label from this offset on.
pub spec fn holds_from(packed: Storage, node: Node, offset: Int, item: Item) -> Bool {
  opaque

  any slot in 0..node.edge_count {
    node.offset_of(packed, slot) >= offset and holds(packed, node.child_of(packed, slot), item)
  }
}

// The item at which a subtree's own path ends.
pub spec fn best(packed: Storage, subtree: Subtree) -> Item {
  opaque

  tail = nodes.node_at(packed, subtree)?.child_of(packed, 0) else subtree
  clusters.cluster_at(packed, tail)?.item(packed, 0) else Item { phrase: [], score: 0 }
}

// Whether every text address in a subtree is below a limit.
spec fn ends_before(packed: Storage, subtree: Subtree, limit: Int) -> Bool {
  opaque

  decreases subtree.address.bytes

  if subtree.address.text >= limit { return false }
  node = nodes.node_at(packed, subtree) else return true
  every slot in 0..node.edge_count {
    child = node.child_of(packed, slot)
    child.address.bytes < subtree.address.bytes and ends_before(packed, child, limit)
  }
}

// All of one subtree is before all of another, both in the text and in the alphabet.
spec fn precedes(packed: Storage, earlier: Subtree, later: Subtree) -> Bool {
  ends_before(packed, earlier, later.address.text) and every a in items(packed, earlier) {
    every b in items(packed, later) { a.phrase < b.phrase }
  }
}

// Such subtrees have no phrase in common, and their text addresses can break a tie between them.
pub spec fn are_apart(packed: Storage, a: Subtree, b: Subtree) -> Bool {
  opaque

  precedes(packed, a, b) or precedes(packed, b, a)
}

// Each cluster is sound, and each node's edges are best first and lead to subtrees that are apart.
pub spec fn is_ordered(packed: Storage, subtree: Subtree) -> Bool {
  opaque

  decreases subtree.address.bytes

  if clusters.cluster_at(packed, subtree) is some(cluster) { return cluster.is_sound(packed) }
  node = nodes.node_at(packed, subtree) else return false
  tail = node.child_of(packed, 0)
  node.edge_count > 0
    and clusters.cluster_at(packed, tail) is not none
    and tail.score == subtree.score
    and has_edges_in_order(packed, node)
    and every slot in 0..node.edge_count {
      child = node.child_of(packed, slot)
      child.address.bytes < subtree.address.bytes
        and child.address.text >= subtree.address.text
        and is_ordered(packed, child)
    }
}

pub spec fn has_edges_in_order(packed: Storage, node: Node) -> Bool {
  every slot in 0..node.edge_count {
    every earlier in 0..slot {
      (a, b) = (node.child_of(packed, earlier), node.child_of(packed, slot))
      best(packed, a).comes_before(best(packed, b)) and are_apart(packed, a, b)
    }
  }
}

pub spec fn is_ordered_node(packed: Storage, node: Node) -> Bool {
  nodes.node_at(packed, node.subtree) == node and is_ordered(packed, node.subtree)
}
