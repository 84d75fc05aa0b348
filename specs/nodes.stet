// What a node's bytes mean.

part of nodes

pub spec fn node_at(store: Storage, subtree: Subtree) -> Node? {
  opaque

  claim if result is some(node) {
    node.subtree == subtree
      and storage.byte_at(store.bytes, subtree.address.bytes) == storage.node_marker
  }

  at = subtree.address.bytes
  if at + header_size > store.bytes.size { return none }
  header = store.bytes[at..at + header_size]
  (label_size, edge_count) = (header.load_le64(7), header.load_le64(15))
  if header[0] != storage.node_marker or max(label_size, edge_count) > 1 << 56 { return none }
  if header[1] > 8 or header[2] > 8 or header[3] > 8 or header[4] > 8 { return none }
  Node {
    subtree,
    listed: header.load_le16(5),
    label_size: Int(label_size),
    edge_count: Int(edge_count),
    widths: Widths { offset: header[1], drop: header[2], back: header[3], forward: header[4] },
  }
}

// Where the columns of offsets, keys and rows start.
spec fn Node.column(self, number: Int) -> Int {
  @subtree.address.bytes + header_size + @label_size + number * @edge_count
}

spec fn Node.row_at(self, slot: Int) -> Int {
  @column(2) + slot * (@widths.offset + @widths.drop + @widths.back + @widths.forward)
}

// The subtree whose address is stored at a position.
spec fn Node.target(self, store: Storage, at: Int, drop: Int) -> Subtree {
  storage.subtree_of(
    @subtree.address.bytes - storage.field_at(store.bytes, at, @widths.back),
    @subtree.address.text + storage.field_at(store.bytes, at + @widths.back, @widths.forward),
    @subtree.score - drop,
  )
}

pub spec fn Node.label_of(self, store: Storage) -> [u8] {
  storage.bytes_at(store.bytes, @subtree.address.bytes + header_size, @label_size)
}

pub spec fn Node.offset_of(self, store: Storage, slot: Int) -> Int {
  opaque

  claim result >= 0

  256 * storage.field_at(store.bytes, @row_at(slot), @widths.offset)
    + storage.byte_at(store.bytes, @column(0) + slot)
}

pub spec fn Node.key_of(self, store: Storage, slot: Int) -> u8 {
  opaque

  storage.byte_at(store.bytes, @column(1) + slot)
}

pub spec fn Node.child_of(self, store: Storage, slot: Int) -> Subtree {
  opaque

  at = @row_at(slot) + @widths.offset
  @target(store, at + @widths.drop, storage.field_at(store.bytes, at, @widths.drop))
}

pub spec fn Node.shortlist_of(self, store: Storage, offset: Int) -> Subtree? {
  opaque

  if offset >= @listed { return none }
  @target(store, @row_at(@edge_count) + offset * (@widths.back + @widths.forward), 0)
}

// The label is all there, and any offset into it fits in a row.
pub spec fn Node.has_whole_label(self, store: Storage) -> Bool {
  @label_of(store).size == @label_size and (@widths.offset > 0 or @label_size < 256)
}

pub spec fn Node.leaves_at(self, store: Storage, slot: Int, offset: Int, key: u8) -> Bool {
  @offset_of(store, slot) == offset and @key_of(store, slot) == key
}
