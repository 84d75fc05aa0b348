// What a shortlist's bytes mean, and what a search relies on them to say.

part of shortlists

spec fn rows_from(
  packed: Storage,
  top_score: Int,
  width: Int,
  row: Int,
  text: Int,
  count: Int,
) -> [Item] {
  decreases max(count, 0)

  claim result.size == max(count, 0)

  if count <= 0 { return [] }
  size = storage.byte_at(packed.bytes, row)
  item = Item {
    phrase: storage.bytes_at(packed.text.bytes, text, size),
    score: top_score - storage.field_at(packed.bytes, row + 1, width),
  }

  [item] + rows_from(packed, top_score, width, row + 1 + width, text + size, count - 1)
}

spec fn header_byte(packed: Storage, subtree: Subtree, at: Int) -> u8 {
  storage.byte_at(packed.bytes, subtree.address.bytes + at)
}

pub spec fn rows_at(packed: Storage, subtree: Subtree) -> [Item] {
  opaque

  claim result.size == header_byte(packed, subtree, 1)

  (count, width) = (header_byte(packed, subtree, 1), header_byte(packed, subtree, 2))
  rows_from(packed, subtree.score, width, subtree.address.bytes + 4, subtree.address.text, count)
}

pub spec fn prefix_at(packed: Storage, subtree: Subtree) -> [u8] {
  opaque

  storage.bytes_at(packed.text.bytes, subtree.address.text, header_byte(packed, subtree, 3))
}

// Whether one of all the trie's items begins with a shortlist's prefix.
pub spec fn is_match(packed: Storage, all: [Item], subtree: Subtree, item: Item) -> Bool {
  all.has(item) and item.matches(prefix_at(packed, subtree))
}

// The rows are the best of the matches, in order.
pub spec fn is_sound_at(packed: Storage, all: [Item], subtree: Subtree) -> Bool {
  opaque

  rows = rows_at(packed, subtree)
  prefix = prefix_at(packed, subtree)
  model.is_best_first(rows)
    and (every row in rows { is_match(packed, all, subtree, row) })
    and every item in all {
      if item.matches(prefix) and not rows.has(item) {
        every row in rows { row.comes_before(item) }
      }
    }
}

pub spec fn Shortlist.rows_left(self, packed: Storage) -> [Item] {
  opaque

  claim result.size == @left

  rows_from(packed, @subtree.score, @width, @row, @text, @left)
}

pub spec fn Shortlist.is_sound(self, packed: Storage, all: [Item]) -> Bool {
  opaque

  rows = rows_at(packed, @subtree)
  is_sound_at(packed, all, @subtree)
    and @left <= rows.size
    and @rows_left(packed) == rows[rows.size - @left..]
}

// This goes on past the last row, to all the other matches.
pub spec fn Shortlist.has_left(self, packed: Storage, all: [Item], item: Item) -> Bool {
  opaque

  rows = rows_at(packed, @subtree)
  is_match(packed, all, @subtree, item) and every at in 0..rows.size - @left { rows[at] != item }
}
