// Walks the subtrees under a node, and returns their phrases best first.
//
// A node's edges are in falling order of score. So once one has been taken, only the edge after it
// and the subtree that it leads to can newly be the best that's left. Those two join a heap, and
// nothing else is looked at.

import ./clusters { Cluster, Frontier }
import ./completions { Entry }
import ./nodes { Node }
import ./storage { Storage, Subtree }

// A place in a node's edges. An edge that leaves the label before `min_offset` doesn't match.
type Branches { node: Node, slot: Size, min_offset: Size }

type Source = branches(Branches) | cluster(Subtree, Frontier)

// The best phrase that a source has left. Its `text` address says where it is in the alphabet.
type Candidate { score: Int, text: Size, source: Size }

inline fn is_better(a: Candidate, b: Candidate) -> Bool {
  (a.score > b.score) | ((a.score == b.score) & (a.text < b.text))
}

pub type Walk {
  sources: List<Source> = [],
  candidates: Heap<Candidate> = Heap(),
  pub readonly edges_seen: Int = 0,  // How much work it has done, with the edges that didn't match.
}

// Starts a walk of the phrases that share the first `min_offset` bytes of a node's label.
pub fn Walk.new(packed: Storage, node: Node, min_offset: Size) -> Walk {
  var walk = Walk {}
  walk.sources.reserve(32)
  walk.candidates.reserve(32)
  walk.offer(packed, Branches { node, slot: 0, min_offset })
  walk
}

// Makes a candidate of a node's first matching edge, from this slot on.
fn Walk.offer(edit self, packed: Storage, branches: Branches) {
  // It only looks at another edge if none so far has matched.
  claim before Node.offset(_, _, _) {
    every Node.offset(_, _, _) returned offset { offset < branches.min_offset }
  }

  for slot in branches.slot..branches.node.edge_count {
    @edges_seen += 1
    if branches.node.offset(packed, slot) < branches.min_offset { continue }
    child = branches.node.child(packed, slot)
    packed.prefetch(child.address)
    @candidates.push(
      Candidate { score: child.score, text: child.address.text, source: @sources.size },
      is_better,
    )
    @sources.push(:branches(Branches { ..branches, slot }))
    return
  }
}

// Takes an edge, and goes down to the cluster that has the best phrase under it.
fn Walk.follow(edit self, packed: Storage, branches: Branches) -> Subtree {
  @offer(packed, Branches { ..branches, slot: branches.slot + 1 })
  var subtree = branches.node.child(packed, branches.slot)
  if packed.kind(subtree.address) == :node {
    node = Node.read(packed, subtree)
    @offer(packed, Branches { node, slot: 1, min_offset: 0 })
    subtree = node.child(packed, 0)
  }

  subtree
}

// Moves past the best phrase that's left. Returns its score, its cluster, and a frontier that's
// still on it.
inline fn Walk.pop(edit self, packed: Storage) -> (Int, Cluster, Frontier)? {
  from packed

  best = try @candidates.pop(is_better)
  (subtree, frontier) = match @sources[best.source] {
    :branches(branches) => {
      subtree = @follow(packed, branches)
      (subtree, Cluster.read(packed, subtree).whole())
    }
    :cluster(subtree, frontier) => (subtree, frontier)
  }

  cluster = Cluster.read(packed, subtree)
  var rest = frontier
  cluster.advance(edit rest)
  if not rest.is_empty() {
    @sources[best.source] = :cluster(subtree, rest)
    @candidates.push(
      Candidate { ..best, score: cluster.best_score(rest), text: subtree.address.text },
      is_better,
    )
  }

  (best.score, cluster, frontier)
}

pub simd fn Walk.next(edit self, packed: Storage) -> Entry? {
  (score, cluster, frontier) = try @pop(packed)
  Entry { phrase: cluster.best_phrase(packed, frontier), score }
}

pub simd fn Walk.skip(edit self, packed: Storage, count: Size) {
  for _ in 0..count { _ = @pop(packed) }
}
