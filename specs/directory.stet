// What a directory's cells mean, and what a search relies on them to say.

part of directory

// Where the cell for one more byte starts, if there is one.
spec fn Directory.step(self, at: Int, key: u8) -> Int? {
  opaque

  if not (0 <= at <= @cells.size - link_size) { return none }
  next = (Int(@cells.load_le32(at) >> 8) + key) << @cell_shift
  if next <= @cells.size - link_size and (@cells.load_le32(next) & 0xff) == key {
    next
  } else {
    none
  }
}

spec fn Directory.target_of(self, at: Int) -> Subtree {
  opaque

  fields = storage.bytes_at(@cells, at + link_size, 24)
  storage.subtree_of(
    storage.field_at(fields, 0, @address_width),
    storage.field_at(fields, @address_width, @address_width),
    @root_score - storage.field_at(fields, 2 * @address_width, @drop_width),
  )
}

// Whether a cell is right for its prefix, and so are all that follow from it. None is deeper than
// a byte past the deepest shortlist.
spec fn Directory.is_sound_from(self, store: Storage, all: [Item], at: Int, prefix: [u8]) -> Bool {
  opaque

  decreases max(0, 257 - prefix.size)

  prefix.size <= 256 and @has_right_target(store, all, at, prefix) and every key in 0..255 {
    if @step(at, u8(key)) is some(next) { @is_sound_from(store, all, next, prefix + [u8(key)]) }
  }
}

// A search stops at a shortlist's cell, so that needs a step for each way that a match goes on.
spec fn Directory.has_right_target(
  self,
  store: Storage,
  all: [Item],
  at: Int,
  prefix: [u8],
) -> Bool {
  target = @target_of(at)
  if not is_shortlist(store, target) {
    return lookups.leads_to(store, all, prefix, prefix.size, target)
  }

  lookups.is_shortlist_for(store, all, prefix, target) and every item in all {
    if item.matches(prefix) and item.phrase.get(prefix.size) is some(key) {
      @step(at, key) is not none
    }
  }
}

spec fn is_shortlist(store: Storage, subtree: Subtree) -> Bool {
  storage.byte_at(store.bytes, subtree.address.bytes) == storage.shortlist_marker
}

pub spec fn Directory.is_sound(self, store: Storage, all: [Item]) -> Bool {
  @is_sound_from(store, all, 0, [])
}

// What a search needs of the subtree and the depth at which the cells stop.
pub spec fn is_right_lookup(
  store: Storage,
  all: [Item],
  typed: [u8],
  subtree: Subtree,
  depth: Int,
) -> Bool {
  opaque

  if not is_shortlist(store, subtree) { return lookups.leads_to(store, all, typed, depth, subtree) }

  if depth < typed.size {
    return every item in all { not item.matches(typed) }
  }

  lookups.is_shortlist_for(store, all, typed, subtree)
}

// The cell that the first `depth` bytes of what was typed lead to.
spec fn Directory.cell_for(self, typed: [u8], depth: Int) -> Int? {
  decreases max(depth, 0)

  if depth <= 0 { return 0 }
  @step(try @cell_for(typed, depth - 1), try typed.get(depth - 1))
}

// Whether the cells lead this far into what was typed and no further, and to this subtree.
pub spec fn Directory.is_last_stop(self, typed: [u8], subtree: Subtree, depth: Int) -> Bool {
  0 <= depth <= typed.size
    and @cell_for(typed, depth) is some(at)
    and subtree == @target_of(at)
    and (depth == typed.size or @step(at, typed[depth]) is none)
}
