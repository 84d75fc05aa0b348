// Walks the packed trie, and returns the phrases that begin with a prefix, best first.
//
// A node ranks above its children, and they're stored in order. So once a node has been returned,
// only its first child and its next sibling can newly be the best that's left. Those two join a
// heap, and nothing else is looked at.

import ./nodes { Address, Node, Table }
import ./packing { Packed }
import ./paths { Phrase }

// A node that the search has read. Its children's phrases and scores are worked out from this.
type Visit {
  score: Int,
  phrase_start: Size,  // These two are positions in `Search.phrases`.
  label_start: Size,
  table: Table,
  min_offset: Size,  // An edge that leaves the label before this doesn't match the prefix.
}

// A node that may be next. It's at the end of edge number `slot` of visit number `parent`.
type Candidate { score: Int, address: Address, parent: Size, slot: Size }

// No candidate descends from another, so their addresses are in alphabetical order (packing.stet).
fn is_better(a: Candidate, b: Candidate) -> Bool {
  a.score > b.score or (a.score == b.score and a.address < b.address)
}

// It doesn't hold the trie, so each call has to be given the same one.
pub type Search {
  visits: List<Visit> = [],
  phrases: List<u8> = [],  // The phrase of each visit, end to end.
  candidates: Heap<Candidate> = Heap(),
  returned: Size = 0,  // How many of the visits `advance` has moved onto.
}

// Follows the prefix down to the node that has its best completion.
pub fn Search.new(trie: Packed, prefix: Str) -> Search {
  var search = Search {}
  root = trie.root else return search

  var address = root.address, score = root.score, rest = prefix.bytes
  loop {
    decreases rest.size

    node = trie.nodes.read(address)
    matched = rest.common_prefix(node.label).size
    if matched == rest.size {
      search.reserve_a_page()
      search.phrases.extend(prefix.bytes[..prefix.size - rest.size])
      search.visit(node, score, phrase_start: 0, min_offset: matched)
      return search
    }

    edge = trie.nodes.find_edge(node.table, matched, rest[matched]) else return search
    address = edge.child
    score = nodes.score_after(score, edge.drop)
    rest = rest[matched + 1..]
  }
}

// Most callers stop after about ten short phrases, and then these never have to grow.
fn Search.reserve_a_page(edit self) {
  @visits.reserve(12)
  @candidates.reserve(12)
  @phrases.reserve(256)
}

// Moves on to the next best phrase. Returns false if there are no more.
pub fn Search.advance(edit self, trie: Packed) -> Bool {
  // The first visit was made by `new`.
  if @returned == @visits.size {
    best = @candidates.pop(is_better) else return false
    @offer(trie, best.parent, best.slot + 1)
    @follow(trie, best)
  }

  @offer(trie, @returned, 0)
  @returned += 1
  true
}

// The phrase that `advance` last moved onto.
pub fn Search.current(self) -> Phrase {
  require @returned > 0

  visit = @visits[@returned - 1]
  Phrase { bytes: @phrases[visit.phrase_start..], score: visit.score }
}

// Makes a candidate of a visit's first matching child, from this slot on.
fn Search.offer(edit self, trie: Packed, parent: Size, first_slot: Size) {
  visit = @visits[parent]
  for slot in first_slot..visit.table.size {
    edge = trie.nodes.edge(visit.table, slot)
    if edge.offset >= visit.min_offset {
      trie.nodes.bytes.prefetch(edge.child)
      score = nodes.score_after(visit.score, edge.drop)
      @candidates.push(Candidate { score, address: edge.child, parent, slot }, is_better)
      return
    }
  }
}

// Visits a candidate. Its phrase is the start of its parent's, then its key, and then its label.
fn Search.follow(edit self, trie: Packed, candidate: Candidate) {
  parent = @visits[candidate.parent]
  edge = trie.nodes.edge(parent.table, candidate.slot)
  shared = parent.label_start + edge.offset - parent.phrase_start
  phrase_start = @phrases.size
  @phrases.grow_by(shared, 0)
  @phrases.copy_items(parent.phrase_start, phrase_start, shared)
  if edge.key != nodes.end_key { @phrases.push(edge.key) }
  @visit(trie.nodes.read(candidate.address), candidate.score, phrase_start, min_offset: 0)
}

// Records a node whose phrase has been spelled out as far as its label.
fn Search.visit(edit self, node: Node, score: Int, phrase_start: Size, min_offset: Size) {
  label_start = @phrases.size
  @phrases.extend(node.label)
  @visits.push(Visit { score, phrase_start, label_start, table: node.table, min_offset })
}
