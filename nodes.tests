fn edges_of(node: Node, nodes: Nodes) -> List<Edge> {
  List.filled_by(node.table.size, slot => nodes.edge(node.table, slot))
}

test "a leaf is its label and one more byte, and a small edge takes four" {
  var writer = Writer.new()
  leaf = writer.add("og", [])
  _ = writer.add("cat", [Edge { offset: 1, key: 'o', drop: 7, child: leaf }])
  expect writer.bytes == [4, 'o', 'g', 7, 'c', 'a', 't', 0x91, 0x22, 'o', 1, 7, 3]
}

test "a node reads back as it was written" (
  earlier: List<u8>,
  label: List<u8>,
  rows: List<(Size, u8, u64)>,
) {
  var writer = Writer.new(), edges = List<Edge>()
  for (offset, key, drop) in rows {
    edges.push(Edge { offset, key, drop, child: writer.add(earlier, []) })
  }

  address = writer.add(label, edges)
  nodes = writer.finish()
  node = nodes.read(address)
  expect node.label == label
  expect edges_of(node, nodes) == edges
  for edge in edges {
    first = edges.first_where(other => other.offset == edge.offset and other.key == edge.key)
    expect nodes.find_edge(node.table, edge.offset, edge.key) == first
    expect nodes.read(edge.child).label == earlier
  }
}

test "drops on both sides of every width read back" {
  power = u64(1) << each(0..64)
  drop = each(power - 1, power, power | (power - 1))
  var writer = Writer.new()
  edges = [Edge { offset: 0, key: 'a', drop, child: writer.add("", []) }]
  address = writer.add("", edges)
  nodes = writer.finish()
  expect edges_of(nodes.read(address), nodes) == edges
}

test "an edge is found only by both its offset and its key" {
  var writer = Writer.new()
  near = Edge { offset: 0, key: 'x', drop: 1, child: writer.add("", []) }
  far = Edge { offset: 2, key: 'x', drop: 2, child: writer.add("", []) }
  address = writer.add("abc", [near, far])
  nodes = writer.finish()
  edges = nodes.read(address).table
  expect nodes.find_edge(edges, 2, 'x') == far
  expect nodes.find_edge(edges, 1, 'x') is none and nodes.find_edge(edges, 0, 'y') is none
}

expect drop_between(Int.max_value(), Int.min_value()) == u64.max_value()
expect score_after(Int.max_value(), u64.max_value()) == Int.min_value()
