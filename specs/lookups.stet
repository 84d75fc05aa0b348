// What following a prefix down the nodes relies on. `all` is every item in the trie.

import ../clusters
import ../model { Item }
import ../nodes { Node }
import ../shortlists
import ../storage { Storage, Subtree }
import ./subtrees

// The labels and keys spell the phrases under them from this depth on, and the shortlists are
// right.
pub spec fn is_spelled(packed: Storage, all: [Item], subtree: Subtree, depth: Int) -> Bool {
  opaque

  decreases subtree.address.bytes

  node = nodes.node_at(packed, subtree) else return true
  node.has_whole_label(packed)
    and model.has_no_end_key(node.label_of(packed))
    and has_right_shortlists(packed, all, node)
    and every slot in 0..node.edge_count {
      child = node.child_of(packed, slot)
      spells_its_child(packed, node, slot, depth)
        and child.address.bytes < subtree.address.bytes
        and is_spelled(packed, all, child, depth + node.offset_of(packed, slot) + 1)
    }
}

// An edge leaves the label in a way of its own, as every phrase under it does.
spec fn spells_its_child(packed: Storage, node: Node, slot: Int, depth: Int) -> Bool {
  (label, offset, key) =
    (node.label_of(packed), node.offset_of(packed, slot), node.key_of(packed, slot))
  offset <= label.size
    and label.get(offset) != key
    and (every other in 0..slot { not node.leaves_at(packed, other, offset, key) })
    and every item in subtrees.items(packed, node.child_of(packed, slot)) {
      item.key_at(depth + offset) == key
        and every at in 0..offset { item.key_at(depth + at) == label[at] }
    }
}

spec fn has_right_shortlists(packed: Storage, all: [Item], node: Node) -> Bool {
  every offset in 0..node.label_of(packed).size + 1 {
    if node.shortlist_of(packed, offset) is some(shortlist) {
      shortlists.is_sound_at(packed, all, shortlist) and every item in all {
        item.matches(shortlists.prefix_at(packed, shortlist))
          == subtrees.holds_from(packed, node, offset, item)
      }
    }
  }
}

// A subtree has every match, and only phrases that begin with `depth` bytes of what was typed.
pub spec fn leads_to(
  packed: Storage,
  all: [Item],
  typed: [u8],
  depth: Int,
  subtree: Subtree,
) -> Bool {
  opaque

  0 <= depth <= typed.size
    and subtrees.is_ordered(packed, subtree)
    and is_spelled(packed, all, subtree, depth)
    and (every item in subtrees.items(packed, subtree) {
      all.has(item) and model.overlap(item.phrase, typed) >= depth
    })
    and every item in all {
      if item.matches(typed) { subtrees.holds(packed, subtree, item) }
    }
}

pub spec fn is_shortlist_for(
  packed: Storage,
  all: [Item],
  typed: [u8],
  shortlist: Subtree,
) -> Bool {
  prefix = shortlists.prefix_at(packed, shortlist)
  shortlists.is_sound_at(packed, all, shortlist)
    and every item in all { item.matches(prefix) == item.matches(typed) }
}

proof fn an_edge_decides(
  packed: Storage,
  node: Node,
  slot: Int,
  typed: [u8],
  depth: Int,
  offset: Int,
  item: Item,
) {
  require spells_its_child(packed, node, slot, depth),
    subtrees.holds(packed, node.child_of(packed, slot), item)
  require model.stops_at(node.label_of(packed), offset, typed, depth), model.has_no_end_key(typed)
  require model.overlap(item.phrase, typed) >= depth

  spec shared = model.overlap(item.phrase, typed)
  spec end = depth + offset
  claim (shared >= end) == (node.offset_of(packed, slot) >= offset)
  claim if end < typed.size {
    (shared > end) == node.leaves_at(packed, slot, offset, typed[end])
  }
}

pub proof fn a_node_narrows_the_matches(
  packed: Storage,
  all: [Item],
  typed: [u8],
  depth: Int,
  node: Node,
  offset: Int,
) {
  require leads_to(packed, all, typed, depth, node.subtree), subtrees.is_ordered_node(packed, node)
  require model.stops_at(node.label_of(packed), offset, typed, depth), model.has_no_end_key(typed)

  spec end = depth + offset
  claim if end == typed.size {
    every item: Item {
      subtrees.holds_from(packed, node, offset, item) == (all.has(item) and item.matches(typed))
    }
  }

  claim if end == typed.size and node.shortlist_of(packed, offset) is some(shortlist) {
    is_shortlist_for(packed, all, typed, shortlist)
  }

  claim if end < typed.size {
    every slot in 0..node.edge_count {
      if node.leaves_at(packed, slot, offset, typed[end]) {
        leads_to(packed, all, typed, end + 1, node.child_of(packed, slot))
      }
    }
  }

  claim if end < typed.size and every slot in 0..node.edge_count {
    not node.leaves_at(packed, slot, offset, typed[end])
  } {
    every item in all { not item.matches(typed) }
  }

  subtrees.a_node_holds_its_children(packed, node)
  prove every slot in 0..node.edge_count {
    spells_its_child(packed, node, slot, depth)
      and is_spelled(
        packed,
        all,
        node.child_of(packed, slot),
        depth + node.offset_of(packed, slot) + 1,
      )
  }

  prove every item: Item {
    if subtrees.holds(packed, node.subtree, item) {
      all.has(item) and model.overlap(item.phrase, typed) >= depth
    }
  }

  prove every slot in 0..node.edge_count {
    every item: Item {
      if subtrees.holds(packed, node.child_of(packed, slot), item) {
        shared = model.overlap(item.phrase, typed)
        all.has(item)
          and (shared >= end) == (node.offset_of(packed, slot) >= offset)
          and (end == typed.size
            or (shared > end) == node.leaves_at(packed, slot, offset, typed[end]))
      }
    }
  } by {
    an_edge_decides(packed, node, slot, typed, depth, offset, item)
  }
}

pub proof fn where_a_prefix_leads(
  packed: Storage,
  all: [Item],
  typed: [u8],
  depth: Int,
  subtree: Subtree,
) {
  require leads_to(packed, all, typed, depth, subtree)

  claim 0 <= depth <= typed.size and subtrees.is_ordered(packed, subtree)
  claim if nodes.node_at(packed, subtree) is some(node) {
    node.has_whole_label(packed) and model.has_no_end_key(node.label_of(packed))
  }

  claim nodes.node_at(packed, subtree) is not none
    or (clusters.cluster_at(packed, subtree) is some(cluster)
      and cluster.is_sound(packed)
      and model.overlap(cluster.item(packed, 0).phrase, typed) >= depth
      and every item: Item {
        if item.matches(typed) { cluster.items(packed).has(item) == all.has(item) }
      })
}
