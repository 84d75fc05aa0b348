// What a shortlist's bytes mean, and what a search relies on them to say.

part of shortlists

spec fn rows_from(
  store: Storage,
  top_score: Int,
  width: Int,
  row: Int,
  text: Int,
  count: Int,
) -> [Item] {
  decreases max(count, 0)

  claim result.size == max(count, 0)

  if count <= 0 { return [] }
  size = storage.byte_at(store.bytes, row)
  item = Item {
    phrase: storage.bytes_at(store.text.bytes, text, size),
    score: top_score - storage.field_at(store.bytes, row + 1, width),
  }

  [item] + rows_from(store, top_score, width, row + 1 + width, text + size, count - 1)
}

spec fn header_byte(store: Storage, subtree: Subtree, at: Int) -> u8 {
  storage.byte_at(store.bytes, subtree.address.bytes + at)
}

pub spec fn rows_at(store: Storage, subtree: Subtree) -> [Item] {
  opaque

  claim result.size == header_byte(store, subtree, 1)

  (count, width) = (header_byte(store, subtree, 1), header_byte(store, subtree, 2))
  rows_from(store, subtree.score, width, subtree.address.bytes + 4, subtree.address.text, count)
}

pub spec fn prefix_at(store: Storage, subtree: Subtree) -> [u8] {
  opaque

  storage.bytes_at(store.text.bytes, subtree.address.text, header_byte(store, subtree, 3))
}

// Whether one of all the trie's items begins with a shortlist's prefix.
pub spec fn is_match(store: Storage, all: [Item], subtree: Subtree, item: Item) -> Bool {
  all.has(item) and item.matches(prefix_at(store, subtree))
}

// The rows are the best of the matches, in order.
pub spec fn is_sound_at(store: Storage, all: [Item], subtree: Subtree) -> Bool {
  opaque

  rows = rows_at(store, subtree)
  prefix = prefix_at(store, subtree)
  model.is_best_first(rows)
    and (every row in rows { is_match(store, all, subtree, row) })
    and every item in all {
      if item.matches(prefix) and not rows.has(item) {
        every row in rows { row.comes_before(item) }
      }
    }
}

pub spec fn Shortlist.rows_left(self, store: Storage) -> [Item] {
  opaque

  claim result.size == @left

  rows_from(store, @subtree.score, @width, @row, @text, @left)
}

pub spec fn Shortlist.is_sound(self, store: Storage, all: [Item]) -> Bool {
  opaque

  rows = rows_at(store, @subtree)
  is_sound_at(store, all, @subtree)
    and @left <= rows.size
    and @rows_left(store) == rows[rows.size - @left..]
}

// This goes on past the last row, to all the other matches.
pub spec fn Shortlist.has_left(self, store: Storage, all: [Item], item: Item) -> Bool {
  opaque

  rows = rows_at(store, @subtree)
  is_match(store, all, @subtree, item) and every at in 0..rows.size - @left { rows[at] != item }
}
