import ./helpers { entries_of }
import ./nodes { Node }

fn trie_of(pairs: [(Str, Int)], layout: Layout = Layout {}) -> Packed {
  pack(entries_of(pairs), layout)
}

test "the root holds the best phrase, and the alternatives branch off in falling order" {
  pairs = [("dog", 1), ("cartoon", 5), ("cart", 9), ("cattle", 7), ("car", 5)]
  trie = trie_of(pairs, Layout { cluster_size: 1 })
  root = Node.read(trie.storage, try trie.top?.root)
  edges = List.filled_by(root.edge_count, slot => {
    (root.offset(trie.storage, slot), root.child(trie.storage, slot).score)
  })

  expect edges == [(4, 9), (2, 7), (3, 5), (4, 5), (0, 1)]
  for slot, key in [storage.end_key, 't', storage.end_key, 'o', 'd'] {
    expect root.find_edge(trie.storage, edges[slot].0, key) == slot
  }
}

test "a short list is one cluster, and takes little room" {
  trie = trie_of([("dog", 1), ("cart", 9), ("", 2), ("car", 5)])
  expect trie.storage.kind((try trie.top).root.address) == :cluster
  expect trie.size_in_bytes() < storage.padding + 200
}

test "large scores that are close together take no more room than small ones" {
  base = 1 << 60
  large = trie_of([("ant", base + 3), ("bee", base + 200), ("bat", base)])
  expect large.storage.bytes == trie_of([("ant", 3), ("bee", 200), ("bat", 0)]).storage.bytes
}

test "a phrase that's listed twice is refused, whatever its scores" {
  expect trie_of([("é", 1), ("b", 2), ("é", each(1, 3))]) fails Duplicate { phrase: "é" }
}

test "of the phrases that are listed twice, the first in the alphabet is named" {
  pairs = [("c", 1), ("c", 1), ("a", 1), ("b", 1), ("b", 1)]
  expect trie_of(pairs, Layout { part_size: each(1, 100) }) fails Duplicate { phrase: "b" }
}

expect trie_of([]).top is none
