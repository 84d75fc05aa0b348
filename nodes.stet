// A node is a path with too many phrases under it for a cluster. It's written after its children:
//
//   marker   A byte that says it's a node.
//   widths   A byte for each field of a row.
//   listed   Two bytes: how many offsets into the label have a shortlist.
//   sizes    The size of the label and the number of edges, in eight bytes each.
//   label    The path, from just after the byte on which it left its parent, to its last fork.
//   offsets  A byte for each edge: the low byte of how much of the label its child shares.
//   keys     A byte for each edge: its child's next byte after that.
//   rows     For each edge, the rest of its offset, its drop, and its child's address. That's a
//            distance back in the bytes, and one forward in the text.
//   lists    For each offset that has a shortlist, its address, in the same form.
//
// The edges are in falling order of score. The first leads to the cluster in which the path ends.

part specs/nodes

import ./prefixes { Prefix }
import ./specs/model
import ./storage { Address, Storage, Subtree, Width, Writer }

pub data Edge {
  offset: Size,  // How much of the parent's label the child shares.
  key: u8,       // The child's next byte after that.
  child: Subtree,
}

const header_size = 23

type Widths { offset: Width = 0, drop: Width = 0, back: Width = 0, forward: Width = 0 }

// Appends a node. Its edges are best first, and their children have been written already. So have
// the shortlists, which are for a prefix that shares 0, 1, 2 or more bytes of the label.
pub fn write(edit writer: Writer, label: [u8], edges: [Edge], shortlists: [Address]) -> Subtree {
  require not edges.is_empty()

  score = edges[0].child.score
  var address = writer.next_address()
  for edge in edges { address.text = min(address.text, edge.child.address.text) }

  var widths = Widths { offset: storage.width_of(u64(label.size >> 8)) }
  widths.drop = storage.width_of(storage.drop_between(score, edges[edges.size - 1].child.score))
  for edge in edges { widths.make_room(address, edge.child.address) }
  for shortlist in shortlists { widths.make_room(address, shortlist) }

  writer.bytes.extend([
    storage.node_marker,
    u8(widths.offset),
    u8(widths.drop),
    u8(widths.back),
    u8(widths.forward),
  ])
  writer.bytes.put_le16(u16(shortlists.size))
  writer.bytes.put_le64(u64(label.size))
  writer.bytes.put_le64(u64(edges.size))
  writer.bytes.extend(label)
  for edge in edges { writer.bytes.push(u8.wrap(edge.offset)) }
  for edge in edges { writer.bytes.push(edge.key) }
  for edge in edges {
    writer.put_field(u64(edge.offset >> 8), widths.offset)
    writer.put_field(storage.drop_between(score, edge.child.score), widths.drop)
    widths.put_address(edit writer, address, edge.child.address)
  }

  for shortlist in shortlists { widths.put_address(edit writer, address, shortlist) }
  Subtree { address, score }
}

inline fn Widths.make_room(edit self, node: Address, target: Address) {
  @back = max(@back, storage.width_of(u64(node.bytes - target.bytes)))
  @forward = max(@forward, storage.width_of(u64(target.text - node.text)))
}

inline fn Widths.put_address(self, edit writer: Writer, node: Address, target: Address) {
  writer.put_field(u64(node.bytes - target.bytes), @back)
  writer.put_field(u64(target.text - node.text), @forward)
}

// It doesn't borrow the bytes, so a search can keep it.
pub type Node {
  pub readonly subtree: Subtree,
  listed: u16,
  label_size: Size,
  pub readonly edge_count: Size,
  widths: Widths,
}

pub inline fn Node.read(store: Storage, subtree: Subtree) -> Node {
  claim if store.kind(subtree.address) == :node { node_at(store, subtree) == result }

  header = store.bytes[subtree.address.bytes..subtree.address.bytes + header_size]
  Node {
    subtree,
    listed: header.load_le16(5),
    label_size: Int(header.load_le64(7)),
    edge_count: Int(header.load_le64(15)),
    widths: Widths { offset: header[1], drop: header[2], back: header[3], forward: header[4] },
  }
}

inline fn Node.label_start(self) -> Int { @subtree.address.bytes + header_size }

inline fn Node.offsets_start(self) -> Int { @label_start() + @label_size }

inline fn Node.row(self, slot: Size) -> Int {
  row_size = @widths.offset + @widths.drop + @widths.back + @widths.forward
  @offsets_start() + 2 * @edge_count + slot * row_size
}

pub inline fn Node.label(self, store: Storage) -> [u8] {
  from store

  store.bytes[@label_start()..@offsets_start()]
}

// How much of the label the prefix agrees with, from `depth` on.
pub inline fn Node.agreement(self, store: Storage, prefix: Prefix, depth: Size) -> Size {
  spec label = @label_of(store)
  claim if @has_whole_label(store) and model.has_no_end_key(label) and depth <= prefix.size {
    model.stops_at(label, result, prefix.typed(), depth)
  }

  prefix.agreement(depth, store.bytes, @label_start(), @label_size)
}

pub inline fn Node.offset(self, store: Storage, slot: Size) -> Size {
  claim result == @offset_of(store, slot)

  (Int(storage.field(store.bytes, @row(slot), @widths.offset)) << 8)
    | Int(store.bytes[@offsets_start() + slot])
}

inline fn Node.address_at(self, store: Storage, at: Int) -> Address {
  Address {
    bytes: @subtree.address.bytes - Int(storage.field(store.bytes, at, @widths.back)),
    text: @subtree.address.text
      + Int(storage.field(store.bytes, at + @widths.back, @widths.forward)),
  }
}

pub inline fn Node.child(self, store: Storage, slot: Size) -> Subtree {
  claim result == @child_of(store, slot)

  at = @row(slot) + @widths.offset
  Subtree {
    address: @address_at(store, at + @widths.drop),
    score: storage.score_after(@subtree.score, storage.field(store.bytes, at, @widths.drop)),
  }
}

// The shortlist for a prefix that ends this far into the label.
pub inline fn Node.shortlist(self, store: Storage, offset: Size) -> Subtree? {
  claim result == @shortlist_of(store, offset)

  if offset >= @listed { return none }
  at = @row(@edge_count) + offset * (@widths.back + @widths.forward)
  Subtree { address: @address_at(store, at), score: @subtree.score }
}

// Passes on the key and the child of each edge that leaves the label at this offset.
pub inline fn Node.each_edge_at(self, store: Storage, offset: Size, visit: fn(u8, Subtree)) {
  for slot in 0..@edge_count {
    if @offset(store, slot) == offset {
      visit(store.bytes[@offsets_start() + @edge_count + slot], @child(store, slot))
    }
  }
}

// Returns the slot of the edge that leaves the label at this offset with this key.
pub inline fn Node.find_edge(self, store: Storage, offset: Size, key: u8) -> Size? {
  claim if result is some(slot) { slot < @edge_count }
  claim if result is some(slot) and @has_whole_label(store) and offset <= @label_size {
    @leaves_at(store, slot, offset, key)
  }

  claim if result is none {
    every slot in 0..@edge_count { not @leaves_at(store, slot, offset, key) }
  }

  low_byte = u8.wrap(offset)
  var first = 0
  while first < @edge_count {
    hits = storage.bytes_where(store.bytes, @offsets_start() + first, other => other == low_byte)
      & storage.bytes_where(
        store.bytes,
        @offsets_start() + @edge_count + first,
        other => other == key,
      )
    prove every slot in first..first + 32 {
      has_bit(hits, slot - first)
        == (@offset_of(store, slot) % 256 == offset % 256 and @key_of(store, slot) == key)
    }

    if hits == 0 {
      first += 32
      continue
    }

    slot = first + hits.trailing_zeros()
    if slot >= @edge_count { break }
    if @widths.offset == 0 or @offset(store, slot) == offset { return slot }
    first = slot + 1
  }

  none
}
