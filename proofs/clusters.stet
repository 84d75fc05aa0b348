// Lemmas for the claims about a cluster.

part of clusters

// The head is the best that's left, and without one there's nothing left.
pub proof fn head_is_best(cluster: Cluster, store: Storage, frontier: Frontier) {
  require cluster.is_sound(store), cluster.fits(frontier)

  spec head = cluster.head(store, frontier)
  claim frontier.pending == 0 or cluster.has_left(store, frontier, head)
  claim every item: Item {
    if cluster.has_left(store, frontier, item) {
      frontier.pending != 0 and (item == head or head.comes_before(item))
    }
  }

  nothing_is_reached_before_the_head(cluster, frontier)
}

proof fn nothing_is_reached_before_the_head(cluster: Cluster, frontier: Frontier) {
  claim every path in 0..frontier.pending.trailing_zeros() { not cluster.reaches(frontier, path) }
}

proof fn only_the_head_is_passed(
  cluster: Cluster,
  store: Storage,
  before: Frontier,
  after: Frontier,
) {
  spec best = before.pending.trailing_zeros()

  require cluster.is_sound(store),
    cluster.fits(before),
    before.pending != 0,
    after.deep == before.deep
  require every path in 0..64 {
    has_bit(after.pending, path)
      == ((has_bit(before.pending, path) and path != best)
        or (has_bit(before.deep, path) and cluster.parent(path) == best))
  }

  claim cluster.fits(after)
  claim every item: Item {
    cluster.has_left(store, after, item)
      == (cluster.has_left(store, before, item) and item != cluster.head(store, before))
  }

  nothing_is_reached_before_the_head(cluster, before)
  prove cluster.reaches(before, best)
  prove every path in 0..cluster.count {
    cluster.reaches(after, path) == (cluster.reaches(before, path) and path != best)
  }
}

// The search compares the text from a path's ending, and the root's stem is just before that.
proof fn phrase_is_in_the_text(cluster: Cluster, store: Storage, path: Int) {
  require cluster.is_sound(store), 0 <= path < cluster.count

  spec phrase = cluster.item(store, path).phrase
  spec start = cluster.text + cluster.bound(path)
  claim phrase.size == cluster.stem_size + cluster.bound(path + 1) - cluster.bound(path)
  claim start + phrase.size <= store.text.size
  claim every at in 0..phrase.size {
    if path == 0 or at >= cluster.stem_size { phrase[at] == store.text.bytes[start + at] }
  }
}

// Where a path stops agreeing with what was typed, only its child with the next key goes further.
proof fn only_a_child_goes_on(cluster: Cluster, store: Storage, typed: [u8], path: Int, size: Int) {
  require cluster.is_sound(store), model.has_no_end_key(typed), 0 <= path < cluster.count
  require cluster.is_first(store, path, typed, size)
  require cluster.agreed(store, path, typed) == size, size < typed.size

  claim every child in 0..cluster.count {
    cluster.is_child(child, path, size, typed[size])
      == cluster.is_first(store, child, typed, size + 1)
  } by {
    a_child_is_next(cluster, store, typed, path, size, child)
  }

  claim if every child in 0..cluster.count {
    not cluster.is_child(child, path, size, typed[size])
  } {
    every other in 0..cluster.count { cluster.agreed(store, other, typed) <= size }
  }
}

proof fn a_child_is_next(
  cluster: Cluster,
  store: Storage,
  typed: [u8],
  path: Int,
  size: Int,
  child: Int,
) {
  require cluster.is_sound(store), model.has_no_end_key(typed), 0 <= path < cluster.count
  require cluster.is_first(store, path, typed, size), 0 <= child < cluster.count
  require cluster.agreed(store, path, typed) == size, size < typed.size

  claim cluster.is_child(child, path, size, typed[size])
    == cluster.is_first(store, child, typed, size + 1)

  if child > 0 {
    prove every better in 0..child {
      cluster.shared(store, child, better)
        >= min(cluster.agreed(store, child, typed), cluster.agreed(store, better, typed))
    }
  }
}

// The other matches are under the best one, by way of edges that leave after the prefix ends.
proof fn the_matches_are_reached(
  cluster: Cluster,
  store: Storage,
  typed: [u8],
  first: Int,
  frontier: Frontier,
) {
  require cluster.is_sound(store), 0 <= first < cluster.count
  require cluster.is_first(store, first, typed, typed.size)
  require every path in 0..64 { has_bit(frontier.pending, path) == (path == first) }
  require every path in 0..64 {
    has_bit(frontier.deep, path)
      == (1 <= path < cluster.count and cluster.depth(path) >= typed.size)
  }

  claim every item: Item {
    cluster.has_left(store, frontier, item)
      == (cluster.items(store).has(item) and item.matches(typed))
  }

  prove every path in 0..cluster.count {
    cluster.reaches(frontier, path) == (cluster.agreed(store, path, typed) == typed.size)
  } by {
    phrase = cluster.item(store, path).phrase
    if path > 0 {
      prove cluster.parent(path) < path and cluster.branches_rightly(store, path)
    }

    model.overlaps(phrase, cluster.item(store, first).phrase, typed)
    model.overlaps(phrase, cluster.item(store, cluster.parent(path)).phrase, typed)
  }
}

pub proof fn all_are_reached(cluster: Cluster, store: Storage, frontier: Frontier) {
  require cluster.is_sound(store), cluster.is_whole(frontier)

  claim cluster.fits(frontier)
  claim every item: Item {
    cluster.has_left(store, frontier, item) == cluster.items(store).has(item)
  }

  prove every path in 0..cluster.count { cluster.reaches(frontier, path) }
}
