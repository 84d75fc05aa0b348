// What a walk has left, and why its heap always has the best of that on top.

part of walks

spec fn Branches.has_edge(self, packed: Storage, slot: Int) -> Bool {
  @slot <= slot < @node.edge_count and @node.offset_of(packed, slot) >= @min_offset
}

// Whether a subtree is one of those that a source has yet to finish.
spec fn Source.covers(self, packed: Storage, subtree: Subtree) -> Bool {
  opaque

  match self {
    :branches(branches) => any slot in 0..branches.node.edge_count {
      branches.has_edge(packed, slot) and branches.node.child_of(packed, slot) == subtree
    }
    :cluster(own, _) => own == subtree
  }
}

spec fn Source.has_left(self, packed: Storage, item: Item) -> Bool {
  opaque

  match self {
    :branches(branches) => any slot in 0..branches.node.edge_count {
      branches.has_edge(packed, slot)
        and subtrees.holds(packed, branches.node.child_of(packed, slot), item)
    }
    :cluster(subtree, frontier) => clusters.cluster_at(packed, subtree) is some(cluster)
      and cluster.has_left(packed, frontier, item)
  }
}

// The subtree that has a source's best item.
spec fn Source.front(self, packed: Storage) -> Subtree {
  match self {
    :branches(branches) => branches.node.child_of(packed, branches.slot)
    :cluster(subtree, _) => subtree
  }
}

spec fn Source.head(self, packed: Storage) -> Item {
  opaque

  if self is :cluster(subtree, frontier) and clusters.cluster_at(packed, subtree) is some(cluster) {
    cluster.head(packed, frontier)
  } else {
    subtrees.best(packed, @front(packed))
  }
}

spec fn Source.is_sound(self, packed: Storage) -> Bool {
  opaque

  match self {
    :branches(branches) =>
      subtrees.is_ordered_node(packed, branches.node) and branches.has_edge(packed, branches.slot)
    :cluster(subtree, frontier) => clusters.cluster_at(packed, subtree) is some(cluster)
      and cluster.is_sound(packed)
      and cluster.fits(frontier)
      and frontier.pending != 0
  }
}

spec fn Source.is_apart_from(self, packed: Storage, other: Source) -> Bool {
  opaque

  every a: Subtree {
    every b: Subtree {
      if @covers(packed, a) and other.covers(packed, b) { subtrees.are_apart(packed, a, b) }
    }
  }
}

spec fn Candidate.stands_for(self, packed: Storage, source: Source) -> Bool {
  source.is_sound(packed)
    and @score == source.head(packed).score
    and @text == source.front(packed).address.text
}

spec fn Walk.source_of(self, candidate: Candidate) -> Source {
  @sources.get(candidate.source)
    else :cluster(storage.subtree_of(0, 0, 0), Frontier { pending: 0, deep: 0 })
}

spec fn Walk.covers(self, packed: Storage, subtree: Subtree) -> Bool {
  opaque

  any candidate in @candidates.items() { @source_of(candidate).covers(packed, subtree) }
}

pub spec fn Walk.has_left(self, packed: Storage, item: Item) -> Bool {
  opaque

  any candidate in @candidates.items() { @source_of(candidate).has_left(packed, item) }
}

// Each candidate stands for a source of its own, and those are all apart.
pub spec fn Walk.is_sound(self, packed: Storage) -> Bool {
  opaque

  heap = @candidates.items()
  is_heap(heap, is_better)
    and (every candidate in heap {
      heap.count_of(candidate) == 1
        and candidate.source < @sources.size
        and candidate.stands_for(packed, @source_of(candidate))
    })
    and every a in heap {
      every b in heap {
        a == b or (a.source != b.source and @source_of(a).is_apart_from(packed, @source_of(b)))
      }
    }
}

spec fn Walk.is_clear_of(self, packed: Storage, subtree: Subtree) -> Bool {
  every own: Subtree {
    if @covers(packed, own) { subtrees.are_apart(packed, own, subtree) }
  }
}

spec fn Walk.has_room_for(self, packed: Storage, source: Source) -> Bool {
  @is_sound(packed) and every subtree: Subtree {
    if source.covers(packed, subtree) { @is_clear_of(packed, subtree) }
  }
}

// Whether a walk is another, with one more source.
spec fn Walk.joins(self, packed: Storage, before: Walk, source: Source) -> Bool {
  @is_sound(packed)
    and (every subtree: Subtree {
      @covers(packed, subtree) == (before.covers(packed, subtree) or source.covers(packed, subtree))
    })
    and every item: Item {
      @has_left(packed, item) == (before.has_left(packed, item) or source.has_left(packed, item))
    }
}

spec fn Walk.is_using(self, source: Int) -> Bool {
  any candidate in @candidates.items() { candidate.source == source }
}

// Whether a step of a walk gave the best item that was left, and passed only that.
pub spec fn Walk.gave(self, packed: Storage, before: Walk, given: Item) -> Bool {
  before.has_left(packed, given) and every item: Item {
    @has_left(packed, item) == (before.has_left(packed, item) and item != given)
      and (not @has_left(packed, item) or given.comes_before(item))
  }
}

// Whether these are the best items that a walk has left, in order.
pub spec fn Walk.begins_with(self, packed: Storage, rows: [Item]) -> Bool {
  model.is_best_first(rows)
    and (every row in rows { @has_left(packed, row) })
    and every item: Item {
      if @has_left(packed, item) and not rows.has(item) {
        every row in rows { row.comes_before(item) }
      }
    }
}
