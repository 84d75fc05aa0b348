// A node is a path with too many phrases under it for a cluster. It's written after its children:
//
//   marker   A byte of 0, where a cluster has its count.
//   widths   A byte for each field of a row.
//   sizes    The size of the label and the number of edges, in eight bytes each.
//   label    The path, from just after the byte on which it left its parent, to its last fork.
//   offsets  A byte for each edge: the low byte of how much of the label its child shares.
//   keys     A byte for each edge: its child's next byte after that.
//   rows     For each edge, the rest of its offset, its drop, and its child's address. That's a
//            distance back in the bytes, and one forward in the text.
//
// The edges are in falling order of score. The first leads to the cluster in which the path ends.

import ./prefixes { Prefix }
import ./storage { Address, Storage, Subtree, Width, Writer }

pub data Edge {
  offset: Size,  // How much of the parent's label the child shares.
  key: u8,       // The child's next byte after that.
  child: Subtree,
}

const header_size = 21

type Widths { offset: Width = 0, drop: Width = 0, back: Width = 0, forward: Width = 0 }

// Appends a node. Its edges are best first, and their children have been written already.
pub fn write(edit writer: Writer, label: [u8], edges: [Edge]) -> Subtree {
  require not edges.is_empty()

  score = edges[0].child.score
  var address = writer.next_address()
  for edge in edges { address.text = min(address.text, edge.child.address.text) }

  var widths = Widths { offset: storage.width_of(u64(label.size >> 8)) }
  for edge in edges {
    child = edge.child
    widths.drop = max(widths.drop, storage.width_of(storage.drop_between(score, child.score)))
    widths.back = max(widths.back, storage.width_of(u64(address.bytes - child.address.bytes)))
    widths.forward = max(widths.forward, storage.width_of(u64(child.address.text - address.text)))
  }

  writer.bytes.extend([0, u8(widths.offset), u8(widths.drop), u8(widths.back), u8(widths.forward)])
  writer.bytes.put_le64(u64(label.size))
  writer.bytes.put_le64(u64(edges.size))
  writer.bytes.extend(label)
  for edge in edges { writer.bytes.push(u8.wrap(edge.offset)) }
  for edge in edges { writer.bytes.push(edge.key) }
  for edge in edges {
    writer.put_field(u64(edge.offset >> 8), widths.offset)
    writer.put_field(storage.drop_between(score, edge.child.score), widths.drop)
    writer.put_field(u64(address.bytes - edge.child.address.bytes), widths.back)
    writer.put_field(u64(edge.child.address.text - address.text), widths.forward)
  }

  Subtree { address, score }
}

// It doesn't borrow the bytes, so a search can keep it.
pub type Node { subtree: Subtree, label_size: Size, pub readonly edge_count: Size, widths: Widths }

pub inline fn Node.read(packed: Storage, subtree: Subtree) -> Node {
  header = packed.bytes[subtree.address.bytes..subtree.address.bytes + header_size]
  Node {
    subtree,
    label_size: Int(header.load_le64(5)),
    edge_count: Int(header.load_le64(13)),
    widths: Widths { offset: header[1], drop: header[2], back: header[3], forward: header[4] },
  }
}

inline fn Node.label_start(self) -> Int { @subtree.address.bytes + header_size }

inline fn Node.offsets_start(self) -> Int { @label_start() + @label_size }

inline fn Node.row(self, slot: Size) -> Int {
  row_size = @widths.offset + @widths.drop + @widths.back + @widths.forward
  @offsets_start() + 2 * @edge_count + slot * row_size
}

// How much of the label the prefix agrees with, from `depth` on.
pub inline fn Node.agreement(self, packed: Storage, prefix: Prefix, depth: Size) -> Size {
  prefix.agreement(depth, packed.bytes, @label_start(), @label_size)
}

pub inline fn Node.offset(self, packed: Storage, slot: Size) -> Size {
  (Int(packed.field(@row(slot), @widths.offset)) << 8) | Int(packed.bytes[@offsets_start() + slot])
}

pub inline fn Node.child(self, packed: Storage, slot: Size) -> Subtree {
  at = @row(slot) + @widths.offset
  drop = packed.field(at, @widths.drop)
  back = packed.field(at + @widths.drop, @widths.back)
  forward = packed.field(at + @widths.drop + @widths.back, @widths.forward)
  Subtree {
    address: Address {
      bytes: @subtree.address.bytes - Int(back),
      text: @subtree.address.text + Int(forward),
    },
    score: storage.score_after(@subtree.score, drop),
  }
}

// Returns the slot of the edge that leaves the label at this offset with this key.
pub inline fn Node.find_edge(self, packed: Storage, offset: Size, key: u8) -> Size? {
  low_byte = u8.wrap(offset)
  var first = 0
  while first < @edge_count {
    hits = packed.bytes_where(@offsets_start() + first, other => other == low_byte)
      & packed.bytes_where(@offsets_start() + @edge_count + first, other => other == key)
    if hits == 0 {
      first += 32
      continue
    }

    slot = first + hits.trailing_zeros()
    if slot >= @edge_count { break }
    if @widths.offset == 0 or @offset(packed, slot) == offset { return slot }
    first = slot + 1
  }

  none
}
