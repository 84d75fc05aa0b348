// The two blocks of memory that a trie is packed into, and the fields that its records are made of.
//
// The phrases' characters go in a Text, so that a suggestion can be copied out of it without being
// checked as UTF-8 again. Everything else goes in a list of bytes.

import masks

// Where a record's bytes start, and where the text of all the phrases under it does. Text is
// written in alphabetical order. So of two subtrees, the one with the lower `text` comes first.
pub data Address { bytes: Size, text: Size }

// A subtree, and the score of its best phrase.
pub data Subtree { address: Address, score: Int }

// A subtree from numbers that have been read. If they're out of range, the code would panic.
pub spec fn subtree_of(bytes: Int, text: Int, score: Int) -> Subtree {
  if 0 <= bytes <= 1 << 56
      and 0 <= text <= 1 << 56
      and Int.min_value() <= score <= Int.max_value() {
    Subtree { address: Address { bytes, text }, score }
  } else {
    Subtree { address: Address { bytes: 0, text: 0 }, score: 0 }
  }
}

// The key of a phrase that stops where it leaves its parent. UTF-8 never has this byte.
pub const end_key: u8 = 0xff

// Two Ints can be further apart than the largest Int, but never than the largest u64.
pub inline fn drop_between(parent_score: Int, child_score: Int) -> u64 {
  require child_score <= parent_score

  claim result == parent_score - child_score

  u64(i128(parent_score) - i128(child_score))
}

pub inline fn score_after(parent_score: Int, drop: u64) -> Int {
  claim result == parent_score - drop

  if Int.of(drop) is some(small) {
    parent_score - small
  } else {
    Int(i128(parent_score) - i128(drop))
  }
}

pub proof fn a_drop_gives_the_score_back(parent_score: Int, child_score: Int) {
  require child_score <= parent_score

  claim score_after(parent_score, drop_between(parent_score, child_score)) == child_score
}

// The size in bytes of a field, which is a little-endian number. A field that's always 0 has none.
pub type Width = Int where 0 <= it <= 8

pub inline fn width_of(largest: u64) -> Width { (largest.bit_width() + 7) / 8 }

const field_masks: [u64; 9] = [
  0,
  0xff,
  0xffff,
  0xff_ffff,
  0xffff_ffff,
  0xff_ffff_ffff,
  0xffff_ffff_ffff,
  0xff_ffff_ffff_ffff,
  0xffff_ffff_ffff_ffff,
]

// Records and text are read in whole words, vectors and windows, which can reach this far past
// their end.
pub const padding = 1024
const text_padding = 64

pub data Writer { bytes: List<u8> = [], text: List<u8> = [] }

pub inline fn Writer.next_address(self) -> Address {
  Address { bytes: @bytes.size, text: @text.size }
}

pub inline fn Writer.put_field(edit self, number: u64, width: Width) {
  end = @bytes.size + width
  @bytes.put_le64(number)
  @bytes.truncate(end)
}

// Shrinking the lists would copy them, and the pages of their spare room have never been touched.
pub fn Writer.finish(take self) -> Storage {
  @bytes.grow_by(padding, 0)
  @text.grow_by(text_padding, 0)
  text = (take @text).into_text() else panic("phrases are only cut between characters")
  Storage { bytes: take @bytes, text }
}

pub type Storage { pub readonly bytes: List<u8>, pub readonly text: Text }

pub fn Storage.size_in_bytes(self) -> Size { @bytes.size + @text.size }

// A record's first byte gives its kind. Any other than these two is the count of a cluster.
pub const node_marker: u8 = 0
pub const shortlist_marker: u8 = 0xff

pub type Kind = node | shortlist | cluster

pub inline fn Storage.kind(self, address: Address) -> Kind {
  marker = @bytes[address.bytes]
  if marker == shortlist_marker {
    :shortlist
  } else if marker == node_marker {
    :node
  } else {
    :cluster
  }
}

// What's stored at a position. Unlike the code, these have an answer even if that's out of range.
pub spec fn byte_at(bytes: [u8], at: Int) -> u8 { bytes.get(at) else 0 }

pub spec fn field_at(bytes: [u8], at: Int, width: Int) -> u64 {
  opaque

  if 0 <= at <= bytes.size - 8 and 0 <= width <= 8 {
    bytes[at..at + 8].load_le64(0) & field_masks[width]
  } else {
    0
  }
}

pub spec fn bytes_at(bytes: [u8], start: Int, size: Int) -> [u8] {
  if 0 <= start <= start + size <= bytes.size { bytes[start..start + size] } else { [] }
}

pub inline fn field(bytes: [u8], at: Int, width: Width) -> u64 {
  require 0 <= at <= bytes.size - 8  // It loads a whole word, however narrow the field is.

  claim result == field_at(bytes, at, width)

  bytes.load_le64(at) & field_masks[width]
}

// A bit for each of the 32 bytes from `at` on, which is set if the byte passes the test.
pub inline fn bytes_where(bytes: [u8], at: Int, test: fn(u8) -> Bool) -> u32 {
  claim every lane in 0..32 { has_bit(result, lane) == test(bytes[at + lane]) }

  block = bytes[at..at + 32]
  masks.bitmask_x32(lane => test(block[lane]))
}

// Asks for the start of a record and of its text, so that they don't have to be waited for in turn.
pub inline fn Storage.prefetch(self, address: Address) {
  @bytes.prefetch(address.bytes)
  @text.bytes.prefetch(address.text)
}

// The same for four cache lines of each, which hold about ten phrases.
pub inline fn Storage.prefetch_page(self, address: Address) {
  for line in 0..4 {
    @bytes.prefetch(address.bytes + 64 * line)
    @text.bytes.prefetch(address.text + 64 * line)
  }
}

// A part of the text.
pub data Span { start: Int, size: Int }

// Copying this many bytes and dropping the extra is faster than copying a number that varies.
pub const piece_size = 32
const whole_size = 48

pub inline fn Storage.copy_out(self, span: Span) -> Text {
  claim if span.size >= 0 { result.bytes == bytes_at(@text.bytes, span.start, span.size) }

  if span.size > whole_size or not @text.is_boundary(span.start + whole_size) {
    return @text[span.start..span.start + span.size]
  }

  var phrase: Text = copy @text[span.start..span.start + whole_size]
  phrase.truncate(span.size)
  phrase
}

// Puts a phrase together from a stem, which it shares with other phrases, and its own ending.
pub inline fn Storage.spell(self, stem: Span, ending: Span) -> Text {
  claim if stem.size >= 0 and ending.size >= 0 {
    result.bytes
      == bytes_at(@text.bytes, stem.start, stem.size)
        + bytes_at(@text.bytes, ending.start, ending.size)
  }

  var phrase = ""
  if stem.size <= piece_size
      and ending.size <= piece_size
      and @text.is_boundary(stem.start + piece_size)
      and @text.is_boundary(ending.start + piece_size) {
    phrase.reserve(2 * piece_size)
    phrase.add(@text[stem.start..stem.start + piece_size])
    phrase.truncate(stem.size)
    phrase.add(@text[ending.start..ending.start + piece_size])
    phrase.truncate(stem.size + ending.size)
  } else {
    phrase.reserve(stem.size + ending.size)
    phrase.add(@text[stem.start..stem.start + stem.size])
    phrase.add(@text[ending.start..ending.start + ending.size])
  }

  phrase
}

// The size of the longest stem of up to `limit` bytes that doesn't cut a character in two.
pub inline fn whole_characters(phrase: [u8], limit: Size) -> Size {
  claim if is_utf8(phrase) {
    limit - 3 <= result <= limit and not is_continuation_byte(phrase, result)
  }

  var size = limit
  while size < phrase.size and (phrase[size] & 0xc0) == 0x80 { size -= 1 }
  size
}
