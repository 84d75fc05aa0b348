fn packed(pairs: [(Str, Int)]) -> Packed {
  pack(pairs.map(((phrase, score)) => Entry { phrase, score }))
}

// Describes each edge of the root as (offset, key, drop, the child's label).
fn edges_of_root(trie: Packed) -> List<(Size, u8, u64, Text)> {
  root = trie.nodes.read(trie.root?.address else panic("there are no phrases"))
  List.filled_by(root.table.size, slot => {
    edge = trie.nodes.edge(root.table, slot)
    (edge.offset, edge.key, edge.drop, trie.nodes.read(edge.child).label.utf8_lossy())
  })
}

test "the root holds the best phrase, and the alternatives branch off in falling order" {
  trie = packed([("dog", 1), ("cartoon", 5), ("cart", 9), ("cattle", 7), ("car", 5)])
  root = try trie.root
  expect root.score == 9 and trie.nodes.read(root.address).label == "cart".bytes
  expect edges_of_root(trie)
    == [(2, 't', 2, "tle"), (3, nodes.end_key, 4, ""), (4, 'o', 4, "on"), (0, 'd', 8, "og")]
}

test "large scores that are close together take no more room than small ones" {
  base = 1 << 60
  large = packed([("ant", base + 3), ("bee", base + 200), ("bat", base)])
  expect large.nodes.bytes == packed([("ant", 3), ("bee", 200), ("bat", 0)]).nodes.bytes
}

test "a phrase that's listed twice is refused, whatever its scores" {
  expect packed([("é", 1), ("b", 2), ("é", each(1, 3))]) fails Duplicate { phrase: "é" }
}

expect packed([]).root is none
