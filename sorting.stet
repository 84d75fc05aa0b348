// Sorts phrases. Each sort packs a key and a position into one number, and sorts those with vector
// instructions, which is several times faster than comparing the phrases themselves.

import sorted/numbers
import ./paths { Phrase }
import ./storage

// A phrase was listed more than once, so it has no single score.
pub data Duplicate { phrase: Text }

pub Duplicate is Shown {
  fn text(self) -> Text { "\"{@phrase}\" is listed more than once" }
}

// `shared` says how many bytes each phrase has in common with the one before it.
pub data Alphabetical { phrases: List<Phrase>, shared: List<Size> }

// Phrases that agree on their first `depth` bytes, and have yet to be sorted by the rest.
type Tie { start: Size, end: Size, depth: Size }

// How far a tie is followed before it's sorted again. With no end to it, the same bytes of a long
// phrase could be compared over and over.
const longest_skip = 256

// If several phrases are listed twice, this names the one that's first in the alphabet.
pub fn alphabetize(phrases: [Phrase]) -> Alphabetical fails Duplicate {
  key_size = min(7, (64 - u64(phrases.size).bit_width()) / 8)
  index_mask = u64.max_value() >> (8 * key_size)
  var keys = List.filled_by(phrases.size, index => u64(index))
  var shared = List<Size>.filled(phrases.size, 0)
  var ties: List<Tie> = [Tie { start: 0, end: phrases.size, depth: 0 }]
  var first_duplicate = phrases.size
  while ties.pop() is some(Tie { start, end, depth }) {
    for edit key in keys[start..end] {
      index = key & index_mask
      key = (key_at(phrases[index].bytes, depth) & ~index_mask) | index
    }

    sort_keys(edit keys[start..end])
    var first = start
    for next in start + 1..=end {
      if next < end {
        difference = keys[next - 1] ^ keys[next]
        if difference <= index_mask { continue }
        shared[next] = depth + difference.leading_zeros() / 8
      }

      if next - first > 1 {
        has_ended = ((keys[first] >> (64 - 8 * key_size)) & 0xff) == 0
        if has_ended {
          first_duplicate = min(first_duplicate, first)
        } else {
          var tied = depth + key_size
          if next - first == end - start {
            tied += overlap(phrases, keys[start..end], index_mask, tied)
          }

          ties.push(Tie { start: first, end: next, depth: tied })
        }
      }

      first = next
    }
  }

  if keys.get(first_duplicate) is some(key) {
    fail Duplicate { phrase: phrases[key & index_mask].bytes.utf8_lossy() }
  }

  Alphabetical { phrases: keys.map(key => phrases[key & index_mask]), shared }
}

// The eight bytes from `depth` on, as a number that sorts as they do. Each is raised by 1, which
// UTF-8 leaves room for, so that a 0 can only mean that the phrase has ended.
inline fn key_at(bytes: [u8], depth: Size) -> u64 {
  ones: u64 = 0x0101_0101_0101_0101
  if depth >= bytes.size { return 0 }
  if bytes.size < 8 {
    raised = (bytes.load_le64_padded() + (ones >> (64 - 8 * bytes.size))).swap_bytes()
    return raised <<% (8 * depth)
  }

  at = min(depth, bytes.size - 8)
  (bytes.load_be64(at) + ones) <<% (8 * (depth - at))
}

// How many more bytes these phrases all have in common.
fn overlap(phrases: [Phrase], keys: [u64], index_mask: u64, depth: Size) -> Size {
  var common = phrases[keys[0] & index_mask].bytes[depth..].first_items(longest_skip)
  for key in keys[1..] {
    common = common.common_prefix(phrases[key & index_mask].bytes[depth..])
  }

  common.size
}

inline fn sort_keys(edit keys: [u64]) {
  if keys.size > 2 {
    numbers.sort_u64s(edit keys)
  } else if keys.size == 2 {
    (keys[0], keys[1]) = (min(keys[0], keys[1]), max(keys[0], keys[1]))
  }
}

// Fills `order` with the phrases' positions, best first. Phrases that tie keep their order.
pub fn rank(phrases: [Phrase], edit order: List<u64>) {
  order.clear()
  var highest = Int.min_value(), lowest = Int.max_value()
  for phrase in phrases {
    (highest, lowest) = (max(highest, phrase.score), min(lowest, phrase.score))
  }

  if phrases.is_empty() { return }

  index_bits = u64(phrases.size).bit_width()
  if storage.drop_between(highest, lowest).leading_zeros() < index_bits {
    for index in 0..phrases.size { order.push(u64(index)) }
    order.sort_by(index => ~phrases[index].score)
    return
  }

  for index, phrase in phrases {
    order.push((storage.drop_between(highest, phrase.score) << index_bits) | u64(index))
  }

  sort_keys(edit order)
  for edit key in order { key &= (u64(1) << index_bits) - 1 }
}
