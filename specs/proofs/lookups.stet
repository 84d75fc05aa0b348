// Lemmas for the claims about following a prefix down the nodes.

part of lookups

proof fn an_edge_decides(
  packed: Storage,
  node: Node,
  slot: Int,
  typed: [u8],
  depth: Int,
  offset: Int,
  item: Item,
) {
  require spells_its_child(packed, node, slot, depth),
    subtrees.holds(packed, node.child_of(packed, slot), item)
  require model.stops_at(node.label_of(packed), offset, typed, depth), model.has_no_end_key(typed)
  require model.overlap(item.phrase, typed) >= depth

  spec shared = model.overlap(item.phrase, typed)
  spec end = depth + offset
  claim (shared >= end) == (node.offset_of(packed, slot) >= offset)
  claim if end < typed.size {
    (shared > end) == node.leaves_at(packed, slot, offset, typed[end])
  }
}

pub proof fn a_node_narrows_the_matches(
  packed: Storage,
  all: [Item],
  typed: [u8],
  depth: Int,
  node: Node,
  offset: Int,
) {
  require leads_to(packed, all, typed, depth, node.subtree), subtrees.is_ordered_node(packed, node)
  require model.stops_at(node.label_of(packed), offset, typed, depth), model.has_no_end_key(typed)

  spec end = depth + offset
  claim if end == typed.size {
    every item: Item {
      subtrees.holds_from(packed, node, offset, item) == (all.has(item) and item.matches(typed))
    }
  }

  claim if end == typed.size and node.shortlist_of(packed, offset) is some(shortlist) {
    is_shortlist_for(packed, all, typed, shortlist)
  }

  claim if end < typed.size {
    every slot in 0..node.edge_count {
      if node.leaves_at(packed, slot, offset, typed[end]) {
        leads_to(packed, all, typed, end + 1, node.child_of(packed, slot))
      }
    }
  }

  claim if end < typed.size and every slot in 0..node.edge_count {
    not node.leaves_at(packed, slot, offset, typed[end])
  } {
    every item in all { not item.matches(typed) }
  }

  subtrees.a_node_holds_its_children(packed, node)
  prove every slot in 0..node.edge_count {
    spells_its_child(packed, node, slot, depth)
      and is_spelled(
        packed,
        all,
        node.child_of(packed, slot),
        depth + node.offset_of(packed, slot) + 1,
      )
  }

  prove every item: Item {
    if subtrees.holds(packed, node.subtree, item) {
      all.has(item) and model.overlap(item.phrase, typed) >= depth
    }
  }

  prove every slot in 0..node.edge_count {
    every item: Item {
      if subtrees.holds(packed, node.child_of(packed, slot), item) {
        shared = model.overlap(item.phrase, typed)
        all.has(item)
          and (shared >= end) == (node.offset_of(packed, slot) >= offset)
          and (end == typed.size
            or (shared > end) == node.leaves_at(packed, slot, offset, typed[end]))
      }
    }
  } by {
    an_edge_decides(packed, node, slot, typed, depth, offset, item)
  }
}

pub proof fn where_a_prefix_leads(
  packed: Storage,
  all: [Item],
  typed: [u8],
  depth: Int,
  subtree: Subtree,
) {
  require leads_to(packed, all, typed, depth, subtree)

  claim 0 <= depth <= typed.size and subtrees.is_ordered(packed, subtree)
  claim if nodes.node_at(packed, subtree) is some(node) {
    node.has_whole_label(packed) and model.has_no_end_key(node.label_of(packed))
  }

  claim nodes.node_at(packed, subtree) is not none
    or (clusters.cluster_at(packed, subtree) is some(cluster)
      and cluster.is_sound(packed)
      and model.overlap(cluster.item(packed, 0).phrase, typed) >= depth
      and every item: Item {
        if item.matches(typed) { cluster.items(packed).has(item) == all.has(item) }
      })
}
