// How the trie's nodes are packed into bytes. Each node is a path, and is written after its
// children:
//
//   header  A LEB128 number: twice the size of the label, plus 1 if there are children.
//   label   The end of the node's phrase, from just after the byte on which it left its parent.
//
// A node with children goes on with a table of the edges that lead to them:
//
//   shape   A LEB128 number: the count of edges, and then the three widths, in four bits each.
//   keys    A byte for each edge. They're side by side, so that they can be searched quickly.
//   rows    For each edge, its offset, its drop and the distance back to its child. Each is a
//           little-endian number, of the fewest bytes that fit that field in all of this table.

import leb128

// A position in the packed bytes.
pub type Address = Size

// The key of a child whose phrase stops where it leaves its parent. UTF-8 never has this byte.
pub const end_key: u8 = 0xff

pub data Edge {
  offset: Size,  // How much of the parent's label the child shares.
  key: u8,       // The child's next byte after that.
  drop: u64,     // How far the child's score is below the parent's.
  child: Address,
}

// Two Ints can be further apart than the largest Int, but never than the largest u64.
pub fn drop_between(parent_score: Int, child_score: Int) -> u64 {
  require child_score <= parent_score

  claim result == parent_score - child_score

  u64(i128(parent_score) - i128(child_score))
}

pub fn score_after(parent_score: Int, drop: u64) -> Int {
  claim result == parent_score - drop

  Int(i128(parent_score) - i128(drop))
}

// The size of a field in bytes. A field that's 0 in every row takes up none.
type Width = u8 where it <= 8

type Widths { offset: Width = 0, drop: Width = 0, distance: Width = 0 }

fn width_of(number: u64) -> Width { u8((number.bit_width() + 7) / 8) }

const masks: [u64; 9] = [
  0,
  0xff,
  0xffff,
  0xff_ffff,
  0xffff_ffff,
  0xff_ffff_ffff,
  0xffff_ffff_ffff,
  0xff_ffff_ffff_ffff,
  0xffff_ffff_ffff_ffff,
]

fn put_field(edit bytes: List<u8>, number: u64, width: Width) {
  end = bytes.size + width
  bytes.put_le64(number)
  bytes.truncate(end)
}

// This loads a whole word whatever the width, which is why the packed bytes end with padding.
fn load_field(bytes: [u8], at: Int, width: Width) -> u64 { bytes.load_le64(at) & masks[width] }

pub type Writer { bytes: List<u8> = [] }

pub fn Writer.new() -> Writer { Writer {} }

// Appends a node, whose children have been written already. Its edges keep their order.
pub fn Writer.add(edit self, label: [u8], edges: [Edge]) -> Address {
  address = @bytes.size
  leb128.put(edit @bytes, u64(2 * label.size + Int(not edges.is_empty())))
  @bytes.extend(label)
  if edges.is_empty() { return address }

  var widths = Widths {}
  for edge in edges {
    widths.offset = max(widths.offset, width_of(u64(edge.offset)))
    widths.drop = max(widths.drop, width_of(edge.drop))
    widths.distance = max(widths.distance, width_of(u64(address - edge.child)))
  }

  nibbles = (u64(widths.offset) << 8) | (u64(widths.drop) << 4) | u64(widths.distance)
  leb128.put(edit @bytes, (u64(edges.size) << 12) | nibbles)
  for edge in edges { @bytes.push(edge.key) }
  for edge in edges {
    put_field(edit @bytes, u64(edge.offset), widths.offset)
    put_field(edit @bytes, edge.drop, widths.drop)
    put_field(edit @bytes, u64(address - edge.child), widths.distance)
  }

  address
}

pub fn Writer.finish(take self) -> Nodes {
  var bytes = take @bytes
  bytes.put_le64(0)
  bytes.shrink_to_fit()
  Nodes { bytes }
}

// Only a Writer can make these, so the reader never meets damaged bytes.
pub type Nodes { pub readonly bytes: List<u8> }

pub data Node { label: [u8], table: Table }

// Says where a node's edges are. It doesn't borrow the bytes, so a search can keep it.
pub type Table { owner: Address, keys: Address, pub readonly size: Size, widths: Widths }

pub inline fn Nodes.read(self, address: Address) -> Node {
  var at: Int = address
  header = leb128.read(@bytes, edit at) else panic("a node begins with its header")
  label = @bytes[at..at + Int(header >> 1)]
  at += label.size

  var shape: u64 = 0
  if (header & 1) == 1 {
    shape = leb128.read(@bytes, edit at) else panic("a table begins with its shape")
  }

  widths = Widths {
    offset: u8((shape >> 8) & 15),
    drop: u8((shape >> 4) & 15),
    distance: u8(shape & 15),
  }

  Node { label, table: Table { owner: address, keys: at, size: Int(shape >> 12), widths } }
}

pub inline fn Nodes.edge(self, table: Table, slot: Size) -> Edge {
  require slot < table.size

  widths = table.widths
  row = table.keys + table.size + slot * Int(widths.offset + widths.drop + widths.distance)
  distance = load_field(@bytes, row + widths.offset + widths.drop, widths.distance)
  Edge {
    offset: Int(load_field(@bytes, row, widths.offset)),
    key: @bytes[table.keys + slot],
    drop: load_field(@bytes, row + widths.offset, widths.drop),
    child: table.owner - Int(distance),
  }
}

// Returns the edge that leaves the label at this offset with this key.
pub fn Nodes.find_edge(self, table: Table, offset: Size, key: u8) -> Edge? {
  keys = @bytes[table.keys..table.keys + table.size]
  var slot = 0
  while slot < keys.size {
    decreases keys.size - slot

    slot += try keys[slot..].find(key)
    edge = @edge(table, slot)
    if edge.offset == offset { return edge }
    slot += 1
  }

  none
}

pub proof fn a_drop_gives_the_score_back(parent_score: Int, child_score: Int) {
  require child_score <= parent_score

  claim score_after(parent_score, drop_between(parent_score, child_score)) == child_score
}
