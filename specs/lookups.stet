// What following a prefix down the nodes relies on. `all` is every item in the trie.

part proofs/lookups

import ../clusters
import ../nodes { Node }
import ../shortlists
import ../storage { Storage, Subtree }
import ./model { Item }
import ./subtrees

// The labels and keys spell the phrases under them from this depth on, and the shortlists are
// right.
pub spec fn is_spelled(store: Storage, all: [Item], subtree: Subtree, depth: Int) -> Bool {
  opaque

  decreases subtree.address.bytes

  node = nodes.node_at(store, subtree) else return true
  node.has_whole_label(store)
    and model.has_no_end_key(node.label_of(store))
    and has_right_shortlists(store, all, node)
    and every slot in 0..node.edge_count {
      child = node.child_of(store, slot)
      spells_its_child(store, node, slot, depth)
        and child.address.bytes < subtree.address.bytes
        and is_spelled(store, all, child, depth + node.offset_of(store, slot) + 1)
    }
}

// An edge leaves the label in a way of its own, as every phrase under it does.
spec fn spells_its_child(store: Storage, node: Node, slot: Int, depth: Int) -> Bool {
  (label, offset, key) =
    (node.label_of(store), node.offset_of(store, slot), node.key_of(store, slot))
  offset <= label.size
    and label.get(offset) != key
    and (every other in 0..slot { not node.leaves_at(store, other, offset, key) })
    and every item in subtrees.items(store, node.child_of(store, slot)) {
      item.key_at(depth + offset) == key
        and every at in 0..offset { item.key_at(depth + at) == label[at] }
    }
}

spec fn has_right_shortlists(store: Storage, all: [Item], node: Node) -> Bool {
  every offset in 0..node.label_of(store).size + 1 {
    if node.shortlist_of(store, offset) is some(shortlist) {
      shortlists.is_sound_at(store, all, shortlist) and every item in all {
        item.matches(shortlists.prefix_at(store, shortlist))
          == subtrees.holds_from(store, node, offset, item)
      }
    }
  }
}

// A subtree has every match, and only phrases that begin with `depth` bytes of what was typed.
pub spec fn leads_to(
  store: Storage,
  all: [Item],
  typed: [u8],
  depth: Int,
  subtree: Subtree,
) -> Bool {
  opaque

  0 <= depth <= typed.size
    and subtrees.is_ordered(store, subtree)
    and is_spelled(store, all, subtree, depth)
    and (every item in subtrees.items(store, subtree) {
      all.has(item) and model.overlap(item.phrase, typed) >= depth
    })
    and every item in all {
      if item.matches(typed) { subtrees.holds(store, subtree, item) }
    }
}

pub spec fn is_shortlist_for(store: Storage, all: [Item], typed: [u8], shortlist: Subtree) -> Bool {
  prefix = shortlists.prefix_at(store, shortlist)
  shortlists.is_sound_at(store, all, shortlist)
    and every item in all { item.matches(prefix) == item.matches(typed) }
}
