// Finds the phrases that begin with a prefix, and returns them best first.

import hint
import ./clusters { Cluster, Cursor }
import ./completions { Entry }
import ./nodes { Node }
import ./packing { Packed }
import ./prefixes { Prefix }
import ./shortlists { Shortlist }
import ./storage { Storage, Subtree }
import ./walks { Walk }

// It doesn't hold the trie, so each call has to be given the same one.
pub type Search = finished | in_cluster(Cursor) | on_shortlist(Shortlist) | walking(Box<Walk>)

pub simd fn Search.new(trie: Packed, typed: Str) -> Search {
  packed = trie.storage
  top = trie.top else return :finished
  (subtree, depth) = top.directory.follow(typed.bytes)
  packed.prefetch(subtree.address)
  match packed.kind(subtree.address) {
    :shortlist => if depth < typed.size {
      :finished
    } else {
      :on_shortlist(Shortlist.read(packed, subtree))
    }
    :cluster =>
      prefixes.with_prefix(typed.bytes, prefix => in_cluster(packed, subtree, prefix, depth))
    :node => descend(packed, subtree, typed.bytes, depth, use_shortlist: true)
  }
}

inline fn in_cluster(packed: Storage, subtree: Subtree, prefix: Prefix, depth: Size) -> Search {
  :in_cluster(Cluster.read(packed, subtree).find(packed, prefix, depth) else return :finished)
}

// Follows the prefix down the nodes, from one whose label starts `known` bytes into it.
simd fn descend(
  packed: Storage,
  from: Subtree,
  typed: [u8],
  known: Size,
  use_shortlist: Bool,
) -> Search {
  hint.no_inline()
  prefixes.with_prefix(typed, prefix => {
    var subtree = from, depth = known
    while packed.kind(subtree.address) == :node {
      node = Node.read(packed, subtree)
      offset = node.agreement(packed, prefix, depth)
      depth += offset
      if depth == prefix.size {
        if use_shortlist and node.shortlist(packed, offset) is some(shortlist) {
          packed.prefetch(shortlist.address)
          return :on_shortlist(Shortlist.read(packed, shortlist))
        }

        return :walking(Box.of(Walk.new(packed, node, offset)))
      }

      slot = node.find_edge(packed, offset, prefix.key_at(depth)) else return :finished
      subtree = node.child(packed, slot)
      packed.prefetch(subtree.address)
      depth += 1
    }

    in_cluster(packed, subtree, prefix, depth)
  })
}

// Starts a walk of a shortlist's fork, and passes the phrases that the shortlist has given.
fn walk_after(trie: Packed, shortlist: Shortlist) -> Box<Walk> {
  packed = trie.storage
  root = trie.top?.root else panic("an empty trie has no shortlists")
  search = descend(packed, root, shortlist.prefix(packed), 0, use_shortlist: false)
  :walking(found) = take search else panic("a shortlist's prefix ends in a node")
  var walk = found
  walk.skip(packed, shortlist.count(packed))
  walk
}

// Returns the next best phrase, or none if there are no more.
pub inline fn Search.next(edit self, trie: Packed) -> Entry? {
  packed = trie.storage
  match edit self {
    :finished => none
    :in_cluster(cursor) => {
      if cursor.is_finished() { return none }
      entry = Entry { phrase: cursor.phrase(packed), score: cursor.score(packed) }
      cursor.advance(packed)
      entry
    }
    :walking(walk) => walk.next(packed)
    :on_shortlist(shortlist) => {
      if shortlist.next(packed) is some(entry) { return entry }
      var walk = walk_after(trie, shortlist)
      entry = walk.next(packed)
      self = :walking(walk)
      entry
    }
  }
}
