// What has been typed, in a form that can be compared with the trie a vector at a time.

import masks
import ./storage

const block_size = 32

// The prefix is followed by a block of end keys, which match no byte of any phrase.
pub type Prefix { padded: [u8], pub readonly size: Size }
  claim @size < @padded.size and @padded[@size] == storage.end_key

pub spec fn Prefix.typed(self) -> [u8] { @padded[..@size] }

// A prefix up to this size is padded on the stack.
const short_size = 64

pub inline fn with_prefix<Result: Owned>(typed: [u8], use: fn(Prefix) -> Result) -> Result {
  var short = [storage.end_key; short_size + block_size], long = List<u8>()
  if typed.size <= short_size {
    short[..typed.size].copy_from(typed)
  } else {
    long = concat([typed, short[..block_size]])
  }

  use(Prefix { padded: if long.is_empty() { short[..] } else { long[..] }, size: typed.size })
}

pub inline fn Prefix.key_at(self, depth: Size) -> u8 { @padded[depth] }

// How far the prefix, from `depth` on, agrees with `size` bytes of padded storage from `start` on.
pub inline fn Prefix.agreement(self, depth: Size, stored: [u8], start: Size, size: Size) -> Size {
  claim result <= size
  claim every at in 0..result { @padded[depth + at] == stored[start + at] }
  claim result == size or @padded[depth + result] != stored[start + result]

  var agreed = 0
  loop {
    ours = @padded[depth + agreed..depth + agreed + block_size]
    theirs = stored[start + agreed..start + agreed + block_size]
    differences = masks.bitmask_x32(lane => ours[lane] != theirs[lane])
    agreed += differences.trailing_zeros()
    if differences != 0 or agreed >= size { return min(agreed, size) }
  }
}
