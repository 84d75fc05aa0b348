// Lemmas for the claims about a walk.

part of walks

proof fn the_head_is_the_best(packed: Storage, source: Source) {
  require source.is_sound(packed)

  spec head = source.head(packed)
  claim source.has_left(packed, head)
  claim source.covers(packed, source.front(packed))
    and subtrees.holds(packed, source.front(packed), head)
  claim every item: Item {
    if source.has_left(packed, item) { item == head or head.comes_before(item) }
  }

  if source is :cluster(subtree, frontier)
      and clusters.cluster_at(packed, subtree) is some(cluster) {
    clusters.head_is_best(cluster, packed, frontier)
  }

  if source is :branches(branches) {
    node = branches.node
    subtrees.a_node_holds_its_children(packed, node)
    subtrees.the_best_comes_first(packed, source.front(packed))
    prove every slot in branches.slot..node.edge_count {
      every item: Item {
        if subtrees.holds(packed, node.child_of(packed, slot), item) {
          item == head or head.comes_before(item)
        }
      }
    } by {
      subtrees.the_best_comes_first(packed, node.child_of(packed, slot))
    }
  }
}

proof fn what_is_left_is_covered(packed: Storage, source: Source, item: Item) {
  require source.has_left(packed, item)

  claim any subtree: Subtree {
    source.covers(packed, subtree) and subtrees.holds(packed, subtree, item)
  }
}

proof fn a_better_candidate_has_a_better_head(
  packed: Storage,
  a: Candidate,
  first: Source,
  b: Candidate,
  second: Source,
) {
  require a.stands_for(packed, first), b.stands_for(packed, second)
  require first.is_apart_from(packed, second), not is_better(b, a)

  claim every item: Item {
    if second.has_left(packed, item) { first.head(packed).comes_before(item) }
  }

  the_head_is_the_best(packed, first)
  the_head_is_the_best(packed, second)
  subtrees.text_breaks_ties(
    packed,
    first.front(packed),
    second.front(packed),
    first.head(packed),
    second.head(packed),
  )
}

proof fn adding_a_source(packed: Storage, before: Walk, after: Walk, added: Candidate) {
  spec source = after.source_of(added)
  spec heap = after.candidates.items()

  require before.has_room_for(packed, source), not before.is_using(added.source)
  require added.source < after.sources.size, before.sources.size <= after.sources.size
  require added.stands_for(packed, source)
  require is_permutation(heap, before.candidates.items() + [added]), is_heap(heap, is_better)
  require every at in 0..before.sources.size {
    at == added.source or after.sources[at] == before.sources[at]
  }

  claim after.joins(packed, before, source)

  old_heap = before.candidates.items()
  prove heap.has(added) and not old_heap.has(added)
  prove every other in old_heap {
    heap.has(other) and after.source_of(other) == before.source_of(other)
  }

  prove every other in old_heap {
    before.source_of(other).is_apart_from(packed, source)
      and source.is_apart_from(packed, before.source_of(other))
  }

  prove after.is_sound(packed)
}

proof fn taking_the_best(packed: Storage, before: Walk, after: Walk, best: Candidate) {
  spec source = before.source_of(best)
  spec heap = after.candidates.items()
  spec old_heap = before.candidates.items()

  require before.is_sound(packed), after.sources == before.sources
  require is_permutation(heap + [best], old_heap), is_heap(heap, is_better)
  require is_minimum(best, old_heap, is_better)

  claim best.stands_for(packed, source) and not after.is_using(best.source)
  claim after.has_room_for(packed, source) and before.joins(packed, after, source)
  claim every item: Item {
    if after.has_left(packed, item) { source.head(packed).comes_before(item) }
  }

  prove old_heap.has(best) and not heap.has(best)
  prove every other in heap { old_heap.has(other) and heap.count_of(other) == 1 }
  prove after.is_sound(packed)
  prove every other in heap {
    after.source_of(other).is_apart_from(packed, source) and every item: Item {
      if after.source_of(other).has_left(packed, item) { source.head(packed).comes_before(item) }
    }
  } by {
    a_better_candidate_has_a_better_head(packed, best, source, other, after.source_of(other))
  }
}

// An edge and those after it are apart, and together they're all that the branches had.
proof fn taking_an_edge(packed: Storage, branches: Branches, later: Branches) {
  spec child = branches.node.child_of(packed, branches.slot)
  spec whole = Source.branches(branches)
  spec rest = Source.branches(later)

  require whole.is_sound(packed)
  require later.node == branches.node,
    later.min_offset == branches.min_offset,
    later.slot == branches.slot + 1

  claim subtrees.is_ordered(packed, child) and whole.covers(packed, child)
  claim every subtree: Subtree {
    if rest.covers(packed, subtree) {
      whole.covers(packed, subtree) and subtrees.are_apart(packed, subtree, child)
    }
  }

  claim every item: Item {
    whole.has_left(packed, item)
      == (subtrees.holds(packed, child, item) or rest.has_left(packed, item))
  }
}

proof fn entering_a_node(packed: Storage, walk: Walk, node: Node) {
  spec whole = Source.branches(Branches { node, slot: 0, min_offset: 0 })

  require subtrees.is_ordered_node(packed, node),
    walk.is_sound(packed),
    walk.is_clear_of(packed, node.subtree)

  claim whole.is_sound(packed) and walk.has_room_for(packed, whole)
  claim every item: Item {
    whole.has_left(packed, item) == subtrees.holds(packed, node.subtree, item)
  }

  subtrees.a_node_holds_its_children(packed, node)
  prove every slot in 0..node.edge_count {
    every own: Subtree {
      if walk.covers(packed, own) { subtrees.are_apart(packed, own, node.child_of(packed, slot)) }
    }
  } by {
    subtrees.children_stay_apart(packed, node, slot, own)
  }
}

proof fn nothing_is_left_twice(packed: Storage, walk: Walk, subtree: Subtree, item: Item) {
  require walk.is_clear_of(packed, subtree), subtrees.holds(packed, subtree, item)

  claim not walk.has_left(packed, item)

  prove every candidate in walk.candidates.items() {
    not walk.source_of(candidate).has_left(packed, item)
  } by {
    source = walk.source_of(candidate)
    what_is_left_is_covered(packed, source, item)
  }
}

proof fn a_cluster_is_a_source(packed: Storage, subtree: Subtree, frontier: Frontier) {
  spec source = Source.cluster(subtree, frontier)

  require subtrees.is_ordered(packed, subtree)
  require clusters.cluster_at(packed, subtree) is some(cluster) and cluster.is_whole(frontier)

  claim source.is_sound(packed) and source.head(packed) == subtrees.best(packed, subtree)
  claim every item: Item {
    source.has_left(packed, item) == subtrees.holds(packed, subtree, item)
  }

  if clusters.cluster_at(packed, subtree) is some(found) {
    clusters.all_are_reached(found, packed, frontier)
  }
}
