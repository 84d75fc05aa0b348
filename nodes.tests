fn leaf(edit writer: Writer, size: Size, score: Int) -> Subtree {
  address = writer.next_address()
  writer.bytes.grow_by(size, 1)
  writer.text.grow_by(size, 'x')
  Subtree { address, score }
}

test "a node reads back as it was written" (label_size: u16, rows: List<(u16, u8, Int, u8)>) {
  if rows.is_empty() { return }
  var writer = Writer {}
  var edges = rows.map(((offset, key, score, size)) => {
    Edge { offset: min(offset, label_size), key, child: leaf(edit writer, size, score) }
  })

  shortlists = rows.map(row => leaf(edit writer, row.3, 0).address)
  edges.sort_by(edge => ~edge.child.score)
  subtree = write(edit writer, List.filled(label_size, u8('x')), edges, shortlists)
  store = writer.finish()
  node = Node.read(store, subtree)
  expect node.label_size == label_size and node.edge_count == edges.size
  for offset in 0..=shortlists.size {
    expect node.shortlist(store, offset)?.address == shortlists.get(offset)
  }

  for slot, edge in edges {
    expect node.offset(store, slot) == edge.offset and node.child(store, slot) == edge.child
    first = edges.find_where(other => other.offset == edge.offset and other.key == edge.key)
    expect node.find_edge(store, edge.offset, edge.key) == first
  }
}

test "an edge is found only by both its offset and its key" {
  var writer = Writer {}
  offsets = List.filled_by(40, number => 2 * number) + [258]
  edges = offsets.map(offset => Edge { offset, key: 'x', child: leaf(edit writer, 1, 0) })
  subtree = write(edit writer, "x".repeat(600), edges, [])
  store = writer.finish()
  node = Node.read(store, subtree)
  for offset in 0..600 {
    expect node.find_edge(store, offset, 'x') == offsets.find(offset)
    expect node.find_edge(store, offset, 'y') is none
  }
}
