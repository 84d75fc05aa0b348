// Walks the subtrees under a node, and returns their phrases best first.
//
// A node's edges are in falling order of score. So once one has been taken, only the edge after it
// and the subtree that it leads to can newly be the best that's left. Those two join a heap, and
// nothing else is looked at.

part specs/walks, proofs/walks

import ./clusters { Cluster, Frontier }
import ./completions { Entry }
import ./nodes { Node }
import ./specs/model { Item }
import ./specs/subtrees
import ./storage { Storage, Subtree }

// A place in a node's edges. An edge that leaves the label before `min_offset` doesn't match.
type Branches { node: Node, slot: Size, min_offset: Size }

type Source = branches(Branches) | cluster(Subtree, Frontier)

// The best phrase that a source has left. Its `text` address says where it is in the alphabet.
type Candidate { score: Int, text: Size, source: Size }

inline fn is_better(a: Candidate, b: Candidate) -> Bool {
  (a.score > b.score) | ((a.score == b.score) & (a.text < b.text))
}

pub type Walk {
  sources: List<Source> = [],
  candidates: Heap<Candidate> = Heap(),
  pub readonly edges_seen: Int = 0,  // How much work it has done, with the edges that didn't match.
}

// Starts a walk of the phrases that share the first `min_offset` bytes of a node's label.
pub fn Walk.new(store: Storage, node: Node, min_offset: Size) -> Walk {
  claim if subtrees.is_ordered_node(store, node) {
    result.is_sound(store) and every item: Item {
      result.has_left(store, item) == subtrees.holds_from(store, node, min_offset, item)
    }
  }

  var walk = Walk {}
  walk.sources.reserve(32)
  walk.candidates.reserve(32)
  walk.offer(store, Branches { node, slot: 0, min_offset })
  walk
}

// Makes a candidate of a node's first matching edge, from this slot on.
fn Walk.offer(edit self, store: Storage, branches: Branches) {
  spec source = Source.branches(branches)
  spec is_sound =
    subtrees.is_ordered_node(store, branches.node) and (old self).has_room_for(store, source)
  claim if is_sound { @joins(store, old self, source) }
  claim every at in 0..old @sources.size { (old self).is_using(at) or not @is_using(at) }
  claim @sources.size >= old @sources.size

  // It only looks at another edge if none so far has matched.
  claim before Node.offset(_, _, _) {
    every Node.offset(_, _, _) returned offset { offset < branches.min_offset }
  }

  for slot in branches.slot..branches.node.edge_count {
    @edges_seen += 1
    if branches.node.offset(store, slot) < branches.min_offset { continue }
    child = branches.node.child(store, slot)
    store.prefetch(child.address)
    @candidates.push(
      Candidate { score: child.score, text: child.address.text, source: @sources.size },
      is_better,
    )
    @sources.push(:branches(Branches { ..branches, slot }))
    proof if is_sound {
      added = Source.branches(Branches { ..branches, slot })
      subtrees.the_best_comes_first(store, child)
      prove every subtree: Subtree {
        added.covers(store, subtree) == source.covers(store, subtree)
      }

      prove every item: Item { added.has_left(store, item) == source.has_left(store, item) }

      adding_a_source(store, old self, self, Candidate {
        score: child.score,
        text: child.address.text,
        source: old @sources.size,
      })
    }

    return
  }
}

// Takes an edge, and goes down to the cluster that has the best phrase under it.
fn Walk.follow(edit self, store: Storage, branches: Branches) -> Subtree {
  spec source = Source.branches(branches)
  spec is_sound = source.is_sound(store) and (old self).has_room_for(store, source)
  claim if is_sound {
    @is_sound(store)
      and @is_clear_of(store, result)
      and subtrees.is_ordered(store, result)
      and clusters.cluster_at(store, result) is not none
      and subtrees.best(store, result) == source.head(store)
      and every item: Item {
        (@has_left(store, item) or subtrees.holds(store, result, item))
          == ((old self).has_left(store, item) or source.has_left(store, item))
      }
  }

  claim every at in 0..old @sources.size { (old self).is_using(at) or not @is_using(at) }
  claim @sources.size >= old @sources.size

  later = Branches { ..branches, slot: branches.slot + 1 }
  proof if is_sound { taking_an_edge(store, branches, later) }
  @offer(store, later)
  var subtree = branches.node.child(store, branches.slot)
  if store.kind(subtree.address) == :node {
    node = Node.read(store, subtree)
    proof if is_sound {
      subtrees.a_node_holds_its_children(store, node)
      entering_a_node(store, self, node)
      taking_an_edge(
        store,
        Branches { node, slot: 0, min_offset: 0 },
        Branches { node, slot: 1, min_offset: 0 },
      )
    }

    @offer(store, Branches { node, slot: 1, min_offset: 0 })
    subtree = node.child(store, 0)
  }

  subtree
}

// Moves past the best phrase that's left. Returns its score, its cluster, and a frontier that's
// still on it.
inline fn Walk.pop(edit self, store: Storage) -> (Int, Cluster, Frontier)? {
  from store

  spec is_sound = (old self).is_sound(store)
  claim if is_sound { @is_sound(store) }
  claim if is_sound and result is none {
    every item: Item {
      not (old self).has_left(store, item) and not @has_left(store, item)
    }
  }

  claim if is_sound and result is some((score, cluster, frontier)) {
    cluster.is_sound(store)
      and cluster.fits(frontier)
      and score == cluster.head(store, frontier).score
      and @gave(store, old self, cluster.head(store, frontier))
  }

  best = try @candidates.pop(is_better)
  spec head = (old self).source_of(best).head(store)
  proof if is_sound {
    taking_the_best(store, old self, self, best)
    the_head_is_the_best(store, @source_of(best))
  }

  (subtree, frontier) = match @sources[best.source] {
    :branches(branches) => {
      subtree = @follow(store, branches)
      whole = Cluster.read(store, subtree).whole()
      proof if is_sound { a_cluster_is_a_source(store, subtree, whole) }
      (subtree, whole)
    }
    :cluster(subtree, frontier) => (subtree, frontier)
  }

  spec source = Source.cluster(subtree, frontier)
  spec others = self
  prove if is_sound {
    source.is_sound(store)
      and source.head(store) == head
      and @is_sound(store)
      and @is_clear_of(store, subtree)
      and not @is_using(best.source)
      and every item: Item {
        (old self).has_left(store, item) == (@has_left(store, item) or source.has_left(store, item))
      }
  }

  cluster = Cluster.read(store, subtree)
  var rest = frontier
  cluster.advance(edit rest)
  proof if is_sound {
    the_head_is_the_best(store, source)
    nothing_is_left_twice(store, self, subtree, head)
    clusters.head_is_best(cluster, store, rest)
    prove every item: Item {
      Source.cluster(subtree, rest).has_left(store, item)
        == (source.has_left(store, item) and item != head)
    }
  }

  if not rest.is_empty() {
    @sources[best.source] = :cluster(subtree, rest)
    candidate = Candidate { ..best, score: cluster.best_score(rest), text: subtree.address.text }
    @candidates.push(candidate, is_better)
    proof if is_sound { adding_a_source(store, others, self, candidate) }
  }

  prove if is_sound {
    every item: Item {
      @has_left(store, item)
        == (others.has_left(store, item) or (source.has_left(store, item) and item != head))
    }
  }

  (best.score, cluster, frontier)
}

pub simd fn Walk.next(edit self, store: Storage) -> Entry? {
  claim if (old self).is_sound(store) {
    @is_sound(store) and match result {
      some(entry) => @gave(store, old self, model.item_of(entry))
      none => every item: Item {
        not (old self).has_left(store, item) and not @has_left(store, item)
      }
    }
  }

  (score, cluster, frontier) = try @pop(store)
  Entry { phrase: cluster.best_phrase(store, frontier), score }
}

// Passes the best `count` phrases, which the proof knows as `rows`.
pub simd fn Walk.skip(edit self, store: Storage, count: Size, rows: ProofOnly<List<Item>>) {
  spec is_sound =
    (old self).is_sound(store) and (old self).begins_with(store, rows) and rows.size == count
  claim if is_sound {
    @is_sound(store) and every item: Item {
      @has_left(store, item) == ((old self).has_left(store, item) and not rows.has(item))
    }
  }

  for done in 0..count {
    invariant if is_sound {
      @is_sound(store) and every item: Item {
        @has_left(store, item)
          == ((old self).has_left(store, item) and every at in 0..done { rows[at] != item })
      }
    }

    prove if is_sound { @has_left(store, rows[done]) }
    prove if is_sound {
      every item: Item {
        if @has_left(store, item) { item == rows[done] or rows[done].comes_before(item) }
      }
    }

    _ = @pop(store)
  }
}
