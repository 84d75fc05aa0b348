// Finds the phrases that begin with a prefix, and returns them best first.

import ./clusters { Cluster, Cursor }
import ./completions { Entry }
import ./nodes { Node }
import ./packing { Packed }
import ./prefixes { Prefix }
import ./shortlists { Shortlist }
import ./storage { Storage, Subtree }
import ./walks { Walk }

// It doesn't hold the trie, so each call has to be given the same one.
pub type Search =
  | finished
  | in_cluster(Cursor)
  | on_shortlist(Shortlist, Locus)
  | walking(Box<Walk>)

// Where a prefix ends in a node's label.
pub type Locus { node: Subtree, offset: Size }

// Follows the prefix down to the path that has its best completion.
pub simd fn Search.new(trie: Packed, typed: Str) -> Search {
  prefixes.with_prefix(typed, prefix => descend(trie, prefix))
}

inline fn descend(trie: Packed, prefix: Prefix) -> Search {
  packed = trie.storage
  var subtree = trie.root else return :finished
  var depth = 0
  while not clusters.is_cluster(packed, subtree.address) {
    node = Node.read(packed, subtree)
    offset = node.agreement(packed, prefix, depth)
    depth += offset
    if depth == prefix.size {
      locus = Locus { node: subtree, offset }
      shortlist = node.shortlist(packed, offset) else return :walking(walk_from(packed, locus, 0))
      packed.prefetch(shortlist.address)
      return :on_shortlist(Shortlist.read(packed, shortlist), locus)
    }

    slot = node.find_edge(packed, offset, prefix.key_at(depth)) else return :finished
    subtree = node.child(packed, slot)
    packed.prefetch(subtree.address)
    depth += 1
  }

  :in_cluster(Cluster.read(packed, subtree).find(packed, prefix, depth) else return :finished)
}

// Starts a walk, and passes the phrases that a shortlist has already given.
fn walk_from(packed: Storage, locus: Locus, given: Size) -> Box<Walk> {
  var walk = Box.of(Walk.new(packed, Node.read(packed, locus.node), locus.offset))
  walk.skip(packed, given)
  walk
}

// Returns the next best phrase, or none if there are no more.
pub inline fn Search.next(edit self, trie: Packed) -> Entry? {
  packed = trie.storage
  match edit self {
    :finished => none
    :in_cluster(cursor) => {
      if cursor.is_finished() { return none }
      entry = Entry { phrase: cursor.phrase(packed), score: cursor.score(packed) }
      cursor.advance(packed)
      entry
    }
    :walking(walk) => walk.next(packed)
    :on_shortlist(shortlist, locus) => {
      if shortlist.next(packed) is some(entry) { return entry }
      var walk = walk_from(packed, locus, shortlist.count)
      entry = walk.next(packed)
      self = :walking(walk)
      entry
    }
  }
}
