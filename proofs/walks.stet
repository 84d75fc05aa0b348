// Lemmas for the claims about a walk.

part of walks

proof fn the_head_is_the_best(store: Storage, source: Source) {
  require source.is_sound(store)

  spec head = source.head(store)
  claim source.has_left(store, head)
  claim source.covers(store, source.front(store))
    and subtrees.holds(store, source.front(store), head)
  claim every item: Item {
    if source.has_left(store, item) { item == head or head.comes_before(item) }
  }

  if source is :cluster(subtree, frontier)
      and clusters.cluster_at(store, subtree) is some(cluster) {
    clusters.head_is_best(cluster, store, frontier)
  }

  if source is :branches(branches) {
    node = branches.node
    subtrees.a_node_holds_its_children(store, node)
    subtrees.the_best_comes_first(store, source.front(store))
    prove every slot in branches.slot..node.edge_count {
      every item: Item {
        if subtrees.holds(store, node.child_of(store, slot), item) {
          item == head or head.comes_before(item)
        }
      }
    } by {
      subtrees.the_best_comes_first(store, node.child_of(store, slot))
    }
  }
}

proof fn what_is_left_is_covered(store: Storage, source: Source, item: Item) {
  require source.has_left(store, item)

  claim any subtree: Subtree {
    source.covers(store, subtree) and subtrees.holds(store, subtree, item)
  }
}

proof fn a_better_candidate_has_a_better_head(
  store: Storage,
  a: Candidate,
  first: Source,
  b: Candidate,
  second: Source,
) {
  require a.stands_for(store, first), b.stands_for(store, second)
  require first.is_apart_from(store, second), not is_better(b, a)

  claim every item: Item {
    if second.has_left(store, item) { first.head(store).comes_before(item) }
  }

  the_head_is_the_best(store, first)
  the_head_is_the_best(store, second)
  subtrees.text_breaks_ties(
    store,
    first.front(store),
    second.front(store),
    first.head(store),
    second.head(store),
  )
}

proof fn adding_a_source(store: Storage, before: Walk, after: Walk, added: Candidate) {
  spec source = after.source_of(added)
  spec heap = after.candidates.items()

  require before.has_room_for(store, source), not before.is_using(added.source)
  require added.source < after.sources.size, before.sources.size <= after.sources.size
  require added.stands_for(store, source)
  require is_permutation(heap, before.candidates.items() + [added]), is_heap(heap, is_better)
  require every at in 0..before.sources.size {
    at == added.source or after.sources[at] == before.sources[at]
  }

  claim after.joins(store, before, source)

  old_heap = before.candidates.items()
  prove heap.has(added) and not old_heap.has(added)
  prove every other in old_heap {
    heap.has(other) and after.source_of(other) == before.source_of(other)
  }

  prove every other in old_heap {
    before.source_of(other).is_apart_from(store, source)
      and source.is_apart_from(store, before.source_of(other))
  }

  prove after.is_sound(store)
}

proof fn taking_the_best(store: Storage, before: Walk, after: Walk, best: Candidate) {
  spec source = before.source_of(best)
  spec heap = after.candidates.items()
  spec old_heap = before.candidates.items()

  require before.is_sound(store), after.sources == before.sources
  require is_permutation(heap + [best], old_heap), is_heap(heap, is_better)
  require is_minimum(best, old_heap, is_better)

  claim best.stands_for(store, source) and not after.is_using(best.source)
  claim after.has_room_for(store, source) and before.joins(store, after, source)
  claim every item: Item {
    if after.has_left(store, item) { source.head(store).comes_before(item) }
  }

  prove old_heap.has(best) and not heap.has(best)
  prove every other in heap { old_heap.has(other) and heap.count_of(other) == 1 }
  prove after.is_sound(store)
  prove every other in heap {
    after.source_of(other).is_apart_from(store, source) and every item: Item {
      if after.source_of(other).has_left(store, item) { source.head(store).comes_before(item) }
    }
  } by {
    a_better_candidate_has_a_better_head(store, best, source, other, after.source_of(other))
  }
}

// An edge and those after it are apart, and together they're all that the branches had.
proof fn taking_an_edge(store: Storage, branches: Branches, later: Branches) {
  spec child = branches.node.child_of(store, branches.slot)
  spec whole = Source.branches(branches)
  spec rest = Source.branches(later)

  require whole.is_sound(store)
  require later.node == branches.node,
    later.min_offset == branches.min_offset,
    later.slot == branches.slot + 1

  claim subtrees.is_ordered(store, child) and whole.covers(store, child)
  claim every subtree: Subtree {
    if rest.covers(store, subtree) {
      whole.covers(store, subtree) and subtrees.are_apart(store, subtree, child)
    }
  }

  claim every item: Item {
    whole.has_left(store, item)
      == (subtrees.holds(store, child, item) or rest.has_left(store, item))
  }
}

proof fn entering_a_node(store: Storage, walk: Walk, node: Node) {
  spec whole = Source.branches(Branches { node, slot: 0, min_offset: 0 })

  require subtrees.is_ordered_node(store, node),
    walk.is_sound(store),
    walk.is_clear_of(store, node.subtree)

  claim whole.is_sound(store) and walk.has_room_for(store, whole)
  claim every item: Item {
    whole.has_left(store, item) == subtrees.holds(store, node.subtree, item)
  }

  subtrees.a_node_holds_its_children(store, node)
  prove every slot in 0..node.edge_count {
    every own: Subtree {
      if walk.covers(store, own) { subtrees.are_apart(store, own, node.child_of(store, slot)) }
    }
  } by {
    subtrees.children_stay_apart(store, node, slot, own)
  }
}

proof fn nothing_is_left_twice(store: Storage, walk: Walk, subtree: Subtree, item: Item) {
  require walk.is_clear_of(store, subtree), subtrees.holds(store, subtree, item)

  claim not walk.has_left(store, item)

  prove every candidate in walk.candidates.items() {
    not walk.source_of(candidate).has_left(store, item)
  } by {
    source = walk.source_of(candidate)
    what_is_left_is_covered(store, source, item)
  }
}

proof fn a_cluster_is_a_source(store: Storage, subtree: Subtree, frontier: Frontier) {
  spec source = Source.cluster(subtree, frontier)

  require subtrees.is_ordered(store, subtree)
  require clusters.cluster_at(store, subtree) is some(cluster) and cluster.is_whole(frontier)

  claim source.is_sound(store) and source.head(store) == subtrees.best(store, subtree)
  claim every item: Item {
    source.has_left(store, item) == subtrees.holds(store, subtree, item)
  }

  if clusters.cluster_at(store, subtree) is some(found) {
    clusters.all_are_reached(found, store, frontier)
  }
}
