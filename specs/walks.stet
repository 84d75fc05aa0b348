// What a walk has left, and why its heap always has the best of that on top.

part of walks

spec fn Branches.has_edge(self, store: Storage, slot: Int) -> Bool {
  @slot <= slot < @node.edge_count and @node.offset_of(store, slot) >= @min_offset
}

// Whether a subtree is one of those that a source has yet to finish.
spec fn Source.covers(self, store: Storage, subtree: Subtree) -> Bool {
  opaque

  match self {
    :branches(branches) => any slot in 0..branches.node.edge_count {
      branches.has_edge(store, slot) and branches.node.child_of(store, slot) == subtree
    }
    :cluster(own, _) => own == subtree
  }
}

spec fn Source.has_left(self, store: Storage, item: Item) -> Bool {
  opaque

  match self {
    :branches(branches) => any slot in 0..branches.node.edge_count {
      branches.has_edge(store, slot)
        and subtrees.holds(store, branches.node.child_of(store, slot), item)
    }
    :cluster(subtree, frontier) => clusters.cluster_at(store, subtree) is some(cluster)
      and cluster.has_left(store, frontier, item)
  }
}

// The subtree that has a source's best item.
spec fn Source.front(self, store: Storage) -> Subtree {
  match self {
    :branches(branches) => branches.node.child_of(store, branches.slot)
    :cluster(subtree, _) => subtree
  }
}

spec fn Source.head(self, store: Storage) -> Item {
  opaque

  if self is :cluster(subtree, frontier) and clusters.cluster_at(store, subtree) is some(cluster) {
    cluster.head(store, frontier)
  } else {
    subtrees.best(store, @front(store))
  }
}

spec fn Source.is_sound(self, store: Storage) -> Bool {
  opaque

  match self {
    :branches(branches) =>
      subtrees.is_ordered_node(store, branches.node) and branches.has_edge(store, branches.slot)
    :cluster(subtree, frontier) => clusters.cluster_at(store, subtree) is some(cluster)
      and cluster.is_sound(store)
      and cluster.fits(frontier)
      and frontier.pending != 0
  }
}

spec fn Source.is_apart_from(self, store: Storage, other: Source) -> Bool {
  opaque

  every a: Subtree {
    every b: Subtree {
      if @covers(store, a) and other.covers(store, b) { subtrees.are_apart(store, a, b) }
    }
  }
}

spec fn Candidate.stands_for(self, store: Storage, source: Source) -> Bool {
  source.is_sound(store)
    and @score == source.head(store).score
    and @text == source.front(store).address.text
}

spec fn Walk.source_of(self, candidate: Candidate) -> Source {
  @sources.get(candidate.source)
    else :cluster(storage.subtree_of(0, 0, 0), Frontier { pending: 0, deep: 0 })
}

spec fn Walk.covers(self, store: Storage, subtree: Subtree) -> Bool {
  opaque

  any candidate in @candidates.items() { @source_of(candidate).covers(store, subtree) }
}

pub spec fn Walk.has_left(self, store: Storage, item: Item) -> Bool {
  opaque

  any candidate in @candidates.items() { @source_of(candidate).has_left(store, item) }
}

// Each candidate stands for a source of its own, and those are all apart.
pub spec fn Walk.is_sound(self, store: Storage) -> Bool {
  opaque

  heap = @candidates.items()
  is_heap(heap, is_better)
    and (every candidate in heap {
      heap.count_of(candidate) == 1
        and candidate.source < @sources.size
        and candidate.stands_for(store, @source_of(candidate))
    })
    and every a in heap {
      every b in heap {
        a == b or (a.source != b.source and @source_of(a).is_apart_from(store, @source_of(b)))
      }
    }
}

spec fn Walk.is_clear_of(self, store: Storage, subtree: Subtree) -> Bool {
  every own: Subtree {
    if @covers(store, own) { subtrees.are_apart(store, own, subtree) }
  }
}

spec fn Walk.has_room_for(self, store: Storage, source: Source) -> Bool {
  @is_sound(store) and every subtree: Subtree {
    if source.covers(store, subtree) { @is_clear_of(store, subtree) }
  }
}

// Whether a walk is another, with one more source.
spec fn Walk.joins(self, store: Storage, before: Walk, source: Source) -> Bool {
  @is_sound(store)
    and (every subtree: Subtree {
      @covers(store, subtree) == (before.covers(store, subtree) or source.covers(store, subtree))
    })
    and every item: Item {
      @has_left(store, item) == (before.has_left(store, item) or source.has_left(store, item))
    }
}

spec fn Walk.is_using(self, source: Int) -> Bool {
  any candidate in @candidates.items() { candidate.source == source }
}

// Whether a step of a walk gave the best item that was left, and passed only that.
pub spec fn Walk.gave(self, store: Storage, before: Walk, given: Item) -> Bool {
  before.has_left(store, given) and every item: Item {
    @has_left(store, item) == (before.has_left(store, item) and item != given)
      and (not @has_left(store, item) or given.comes_before(item))
  }
}

// Whether these are the best items that a walk has left, in order.
pub spec fn Walk.begins_with(self, store: Storage, rows: [Item]) -> Bool {
  model.is_best_first(rows) and (every row in rows { @has_left(store, row) }) and every item: Item {
    if @has_left(store, item) and not rows.has(item) {
      every row in rows { row.comes_before(item) }
    }
  }
}
