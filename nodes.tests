fn edges_of(node: Node, bytes: [u8]) -> List<Edge> {
  List.filled_by(node.table.size, slot => node.table.edge(bytes, slot))
}

test "a leaf is its label and one more byte, and a small edge takes four" {
  var writer = Writer.new()
  leaf = writer.add("og", [])
  _ = writer.add("cat", [Edge { offset: 1, key: 'o', drop: 7, child: leaf }])
  expect writer.bytes == [4, 'o', 'g', 7, 'c', 'a', 't', 0x91, 0x22, 'o', 1, 7, 3]
}

test "a node reads back as it was written" (
  earlier: List<u8>,
  label: List<u8>,
  rows: List<(Size, u8, u64)>,
) {
  var writer = Writer.new(), edges = List<Edge>()
  for (offset, key, drop) in rows {
    edges.push(Edge { offset, key, drop, child: writer.add(earlier, []) })
  }

  address = writer.add(label, edges)
  bytes = writer.finish()
  node = read(bytes, address)
  expect node.label == label
  expect edges_of(node, bytes) == edges
  for edge in edges {
    first = edges.first_where(other => other.offset == edge.offset and other.key == edge.key)
    expect node.table.find(bytes, edge.offset, edge.key) == first
    expect read(bytes, edge.child).label == earlier
  }
}

test "drops on both sides of every width read back" {
  power = u64(1) << each(0..64)
  drop = each(power - 1, power, power | (power - 1))
  var writer = Writer.new()
  edges = [Edge { offset: 0, key: 'a', drop, child: writer.add("", []) }]
  address = writer.add("", edges)
  bytes = writer.finish()
  expect edges_of(read(bytes, address), bytes) == edges
}

test "an edge is found only by both its offset and its key" {
  var writer = Writer.new()
  near = Edge { offset: 0, key: 'x', drop: 1, child: writer.add("", []) }
  far = Edge { offset: 2, key: 'x', drop: 2, child: writer.add("", []) }
  address = writer.add("abc", [near, far])
  bytes = writer.finish()
  edges = read(bytes, address).table
  expect edges.find(bytes, 2, 'x') == far
  expect edges.find(bytes, 1, 'x') is none and edges.find(bytes, 0, 'y') is none
}

expect drop_between(Int.max_value(), Int.min_value()) == u64.max_value()
expect score_after(Int.max_value(), u64.max_value()) == Int.min_value()
