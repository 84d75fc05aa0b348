// Lemmas for the claims about following a prefix down the nodes.

part of lookups

proof fn an_edge_decides(
  store: Storage,
  node: Node,
  slot: Int,
  typed: [u8],
  depth: Int,
  offset: Int,
  item: Item,
) {
  require spells_its_child(store, node, slot, depth),
    subtrees.holds(store, node.child_of(store, slot), item)
  require model.stops_at(node.label_of(store), offset, typed, depth), model.has_no_end_key(typed)
  require model.overlap(item.phrase, typed) >= depth

  spec shared = model.overlap(item.phrase, typed)
  spec end = depth + offset
  claim (shared >= end) == (node.offset_of(store, slot) >= offset)
  claim if end < typed.size {
    (shared > end) == node.leaves_at(store, slot, offset, typed[end])
  }
}

pub proof fn a_node_narrows_the_matches(
  store: Storage,
  all: [Item],
  typed: [u8],
  depth: Int,
  node: Node,
  offset: Int,
) {
  require leads_to(store, all, typed, depth, node.subtree), subtrees.is_ordered_node(store, node)
  require model.stops_at(node.label_of(store), offset, typed, depth), model.has_no_end_key(typed)

  spec end = depth + offset
  claim if end == typed.size {
    every item: Item {
      subtrees.holds_from(store, node, offset, item) == (all.has(item) and item.matches(typed))
    }
  }

  claim if end == typed.size and node.shortlist_of(store, offset) is some(shortlist) {
    is_shortlist_for(store, all, typed, shortlist)
  }

  claim if end < typed.size {
    every slot in 0..node.edge_count {
      if node.leaves_at(store, slot, offset, typed[end]) {
        leads_to(store, all, typed, end + 1, node.child_of(store, slot))
      }
    }
  }

  claim if end < typed.size
      and every slot in 0..node.edge_count { not node.leaves_at(store, slot, offset, typed[end]) } {
    every item in all { not item.matches(typed) }
  }

  subtrees.a_node_holds_its_children(store, node)
  prove every slot in 0..node.edge_count {
    spells_its_child(store, node, slot, depth)
      and is_spelled(
        store,
        all,
        node.child_of(store, slot),
        depth + node.offset_of(store, slot) + 1,
      )
  }

  prove every item: Item {
    if subtrees.holds(store, node.subtree, item) {
      all.has(item) and model.overlap(item.phrase, typed) >= depth
    }
  }

  prove every slot in 0..node.edge_count {
    every item: Item {
      if subtrees.holds(store, node.child_of(store, slot), item) {
        shared = model.overlap(item.phrase, typed)
        all.has(item)
          and (shared >= end) == (node.offset_of(store, slot) >= offset)
          and (end == typed.size
            or (shared > end) == node.leaves_at(store, slot, offset, typed[end]))
      }
    }
  } by {
    an_edge_decides(store, node, slot, typed, depth, offset, item)
  }
}

pub proof fn where_a_prefix_leads(
  store: Storage,
  all: [Item],
  typed: [u8],
  depth: Int,
  subtree: Subtree,
) {
  require leads_to(store, all, typed, depth, subtree)

  claim 0 <= depth <= typed.size and subtrees.is_ordered(store, subtree)
  claim if nodes.node_at(store, subtree) is some(node) {
    node.has_whole_label(store) and model.has_no_end_key(node.label_of(store))
  }

  claim nodes.node_at(store, subtree) is not none
    or (clusters.cluster_at(store, subtree) is some(cluster)
      and cluster.is_sound(store)
      and model.overlap(cluster.item(store, 0).phrase, typed) >= depth
      and every item: Item {
        if item.matches(typed) { cluster.items(store).has(item) == all.has(item) }
      })
}
