// Walks the subtrees under a node, and returns their phrases best first.
//
// A node's edges are in falling order of score. So once one has been taken, only the edge after it
// and the subtree that it leads to can newly be the best that's left. Those two join a heap, and
// nothing else is looked at.

part specs/walks, proofs/walks

import ./clusters { Cluster, Frontier }
import ./completions { Entry }
import ./nodes { Node }
import ./specs/model { Item }
import ./specs/subtrees
import ./storage { Storage, Subtree }

// A place in a node's edges. An edge that leaves the label before `min_offset` doesn't match.
type Branches { node: Node, slot: Size, min_offset: Size }

type Source = branches(Branches) | cluster(Subtree, Frontier)

// The best phrase that a source has left. Its `text` address says where it is in the alphabet.
type Candidate { score: Int, text: Size, source: Size }

inline fn is_better(a: Candidate, b: Candidate) -> Bool {
  (a.score > b.score) | ((a.score == b.score) & (a.text < b.text))
}

pub type Walk {
  sources: List<Source> = [],
  candidates: Heap<Candidate> = Heap(),
  pub readonly edges_seen: Int = 0,  // How much work it has done, with the edges that didn't match.
}

// Starts a walk of the phrases that share the first `min_offset` bytes of a node's label.
pub fn Walk.new(packed: Storage, node: Node, min_offset: Size) -> Walk {
  claim if subtrees.is_ordered_node(packed, node) {
    result.is_sound(packed) and every item: Item {
      result.has_left(packed, item) == subtrees.holds_from(packed, node, min_offset, item)
    }
  }

  var walk = Walk {}
  walk.sources.reserve(32)
  walk.candidates.reserve(32)
  walk.offer(packed, Branches { node, slot: 0, min_offset })
  walk
}

// Makes a candidate of a node's first matching edge, from this slot on.
fn Walk.offer(edit self, packed: Storage, branches: Branches) {
  spec source = Source.branches(branches)
  spec is_sound =
    subtrees.is_ordered_node(packed, branches.node) and (old self).has_room_for(packed, source)
  claim if is_sound { @joins(packed, old self, source) }
  claim every at in 0..old @sources.size { (old self).is_using(at) or not @is_using(at) }
  claim @sources.size >= old @sources.size

  // It only looks at another edge if none so far has matched.
  claim before Node.offset(_, _, _) {
    every Node.offset(_, _, _) returned offset { offset < branches.min_offset }
  }

  for slot in branches.slot..branches.node.edge_count {
    @edges_seen += 1
    if branches.node.offset(packed, slot) < branches.min_offset { continue }
    child = branches.node.child(packed, slot)
    packed.prefetch(child.address)
    @candidates.push(
      Candidate { score: child.score, text: child.address.text, source: @sources.size },
      is_better,
    )
    @sources.push(:branches(Branches { ..branches, slot }))
    proof if is_sound {
      added = Source.branches(Branches { ..branches, slot })
      subtrees.the_best_comes_first(packed, child)
      prove every subtree: Subtree {
        added.covers(packed, subtree) == source.covers(packed, subtree)
      }

      prove every item: Item {
        added.has_left(packed, item) == source.has_left(packed, item)
      }

      adding_a_source(packed, old self, self, Candidate {
        score: child.score,
        text: child.address.text,
        source: old @sources.size,
      })
    }

    return
  }
}

// Takes an edge, and goes down to the cluster that has the best phrase under it.
fn Walk.follow(edit self, packed: Storage, branches: Branches) -> Subtree {
  spec source = Source.branches(branches)
  spec is_sound = source.is_sound(packed) and (old self).has_room_for(packed, source)
  claim if is_sound {
    @is_sound(packed)
      and @is_clear_of(packed, result)
      and subtrees.is_ordered(packed, result)
      and clusters.cluster_at(packed, result) is not none
      and subtrees.best(packed, result) == source.head(packed)
      and every item: Item {
        (@has_left(packed, item) or subtrees.holds(packed, result, item))
          == ((old self).has_left(packed, item) or source.has_left(packed, item))
      }
  }

  claim every at in 0..old @sources.size { (old self).is_using(at) or not @is_using(at) }
  claim @sources.size >= old @sources.size

  later = Branches { ..branches, slot: branches.slot + 1 }
  proof if is_sound { taking_an_edge(packed, branches, later) }
  @offer(packed, later)
  var subtree = branches.node.child(packed, branches.slot)
  if packed.kind(subtree.address) == :node {
    node = Node.read(packed, subtree)
    proof if is_sound {
      subtrees.a_node_holds_its_children(packed, node)
      entering_a_node(packed, self, node)
      taking_an_edge(
        packed,
        Branches { node, slot: 0, min_offset: 0 },
        Branches { node, slot: 1, min_offset: 0 },
      )
    }

    @offer(packed, Branches { node, slot: 1, min_offset: 0 })
    subtree = node.child(packed, 0)
  }

  subtree
}

// Moves past the best phrase that's left. Returns its score, its cluster, and a frontier that's
// still on it.
inline fn Walk.pop(edit self, packed: Storage) -> (Int, Cluster, Frontier)? {
  from packed

  spec is_sound = (old self).is_sound(packed)
  claim if is_sound { @is_sound(packed) }
  claim if is_sound and result is none {
    every item: Item {
      not (old self).has_left(packed, item) and not @has_left(packed, item)
    }
  }

  claim if is_sound and result is some((score, cluster, frontier)) {
    cluster.is_sound(packed)
      and cluster.fits(frontier)
      and score == cluster.head(packed, frontier).score
      and @gave(packed, old self, cluster.head(packed, frontier))
  }

  best = try @candidates.pop(is_better)
  spec head = (old self).source_of(best).head(packed)
  proof if is_sound {
    taking_the_best(packed, old self, self, best)
    the_head_is_the_best(packed, @source_of(best))
  }

  (subtree, frontier) = match @sources[best.source] {
    :branches(branches) => {
      subtree = @follow(packed, branches)
      whole = Cluster.read(packed, subtree).whole()
      proof if is_sound { a_cluster_is_a_source(packed, subtree, whole) }
      (subtree, whole)
    }
    :cluster(subtree, frontier) => (subtree, frontier)
  }

  spec source = Source.cluster(subtree, frontier)
  spec others = self
  prove if is_sound {
    source.is_sound(packed)
      and source.head(packed) == head
      and @is_sound(packed)
      and @is_clear_of(packed, subtree)
      and not @is_using(best.source)
      and every item: Item {
        (old self).has_left(packed, item)
          == (@has_left(packed, item) or source.has_left(packed, item))
      }
  }

  cluster = Cluster.read(packed, subtree)
  var rest = frontier
  cluster.advance(edit rest)
  proof if is_sound {
    the_head_is_the_best(packed, source)
    nothing_is_left_twice(packed, self, subtree, head)
    clusters.head_is_best(cluster, packed, rest)
    prove every item: Item {
      Source.cluster(subtree, rest).has_left(packed, item)
        == (source.has_left(packed, item) and item != head)
    }
  }

  if not rest.is_empty() {
    @sources[best.source] = :cluster(subtree, rest)
    candidate = Candidate { ..best, score: cluster.best_score(rest), text: subtree.address.text }
    @candidates.push(candidate, is_better)
    proof if is_sound { adding_a_source(packed, others, self, candidate) }
  }

  prove if is_sound {
    every item: Item {
      @has_left(packed, item)
        == (others.has_left(packed, item) or (source.has_left(packed, item) and item != head))
    }
  }

  (best.score, cluster, frontier)
}

pub simd fn Walk.next(edit self, packed: Storage) -> Entry? {
  claim if (old self).is_sound(packed) {
    @is_sound(packed) and match result {
      some(entry) => @gave(packed, old self, model.item_of(entry))
      none => every item: Item {
        not (old self).has_left(packed, item) and not @has_left(packed, item)
      }
    }
  }

  (score, cluster, frontier) = try @pop(packed)
  Entry { phrase: cluster.best_phrase(packed, frontier), score }
}

// Passes the best `count` phrases, which the proof knows as `rows`.
pub simd fn Walk.skip(edit self, packed: Storage, count: Size, rows: ProofOnly<List<Item>>) {
  spec is_sound =
    (old self).is_sound(packed) and (old self).begins_with(packed, rows) and rows.size == count
  claim if is_sound {
    @is_sound(packed) and every item: Item {
      @has_left(packed, item) == ((old self).has_left(packed, item) and not rows.has(item))
    }
  }

  for done in 0..count {
    invariant if is_sound {
      @is_sound(packed) and every item: Item {
        @has_left(packed, item)
          == ((old self).has_left(packed, item) and every at in 0..done { rows[at] != item })
      }
    }

    prove if is_sound { @has_left(packed, rows[done]) }
    prove if is_sound {
      every item: Item {
        if @has_left(packed, item) { item == rows[done] or rows[done].comes_before(item) }
      }
    }

    _ = @pop(packed)
  }
}
