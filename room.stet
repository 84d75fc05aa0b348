// Rule 8: the limit on an exact trie's room. The records come first, and the directory, which only
// saves time, gets what they leave.

part specs/room

import parallel
import ./completions { Entry }
import ./storage { Storage }

const room_per_byte = 8  // For each byte of the entries.
const fixed_room = 8192  // This covers the padding, which even the shortest list has.
const score_size = 8

// How many bytes are left once the records of these entries have been stored.
pub fn left_by(store: Storage, entries: [Entry]) -> Int {
  claim result == limit(entries) - store.bytes.size - store.text.size

  room_per_byte * total_size(entries) + fixed_room - store.size_in_bytes()
}

fn total_size(entries: [Entry]) -> Int {
  claim result == size_of(entries)

  // On one core, adding these up would make a long list take 4% longer to pack.
  batch = 1 << 16
  sizes = parallel.filled_by(entries.size.ceil_div(batch), index => {
    entries[index * batch..].first_items(batch).sum(entry => entry.phrase.size + score_size)
  })

  var total = 0
  for done, size in sizes {
    invariant total == size_of(entries.first_items(done * batch))

    total += size
  }

  total
}
