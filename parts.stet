// Divides a long list into alphabetical parts, each of which fits in a core's cache and can be
// sorted by itself.
//
// A sample shows which prefixes are *crowded*, with too many phrases for one part. A part holds the
// phrases that go on from one crowded prefix with some range of next bytes.

import parallel
import ./completions { Entry }
import ./paths { Phrase }

const samples_per_part = 32

// Phrases that agree for longer than this stay in one part, which only makes them slower to pack.
const longest_crowded_prefix = 128

// The entries are dealt out in batches of this many, so that a position in one fits in a u16.
const batch_size = 1 << 16

// The positions of a batch's entries, grouped by part, and where each group starts.
type Batch { positions: List<u16>, starts: List<u32> }

pub type Parts {
  pub readonly depths: List<Size>,  // The size of each part's crowded prefix.
  batches: List<Batch>,
}

// Leads from a phrase to its part. Each crowded prefix has a row of 256 steps, one for each column.
// A step is the start of a longer prefix's row, or else it's a part's number with its bits flipped.
type Router { steps: List<i32> = [], depths: List<Size> = [] }

// Makes parts of about `part_size` phrases.
pub fn divide(entries: [Entry], part_size: Size) -> Parts {
  // A very long list gets larger parts, since every batch keeps a start for each of them.
  stride = max(part_size, entries.size / 1024).ceil_div(samples_per_part)
  var sample = List.filled_by(entries.size / stride, index => entries[index * stride].phrase.bytes)
  sample.sort()

  var router = Router {}
  _ = router.add_row(sample, 0, min(part_size, samples_per_part))
  batches = parallel.map(entries.chunks(batch_size).list(), batch => router.deal(batch))
  Parts { depths: router.depths, batches }
}

// A phrase that has ended comes first. UTF-8 has no byte of 0xff, so the rest still fit.
inline fn column(bytes: [u8], depth: Size) -> Size {
  if depth < bytes.size { Int(bytes[depth]) + 1 } else { 0 }
}

// Adds the crowded prefix that these sorted samples begin with. A part takes up to `room` of them.
fn Router.add_row(edit self, sample: [[u8]], depth: Size, room: Size) -> Size {
  decreases longest_crowded_prefix - depth

  row = @steps.size
  @steps.grow_by(256, 0)
  var rest = sample, room_left = -1
  for next in 0..256 {
    count = rest.partition_point(bytes => column(bytes, depth) <= next)
    if count > room and next > 0 and depth < longest_crowded_prefix {
      longer = @add_row(rest[..count], depth + 1, room)
      @steps[row + next] = i32(longer)
      room_left = -1
    } else {
      if count > room_left {
        @depths.push(depth)
        room_left = room
      }

      @steps[row + next] = ~i32(@depths.size - 1)
      room_left -= count
    }

    rest = rest[count..]
  }

  row
}

inline fn Router.part_of(self, bytes: [u8]) -> u32 {
  var step: i32 = 0, depth = 0
  while step >= 0 {
    step = @steps[Int(step) + column(bytes, depth)]
    depth += 1
  }

  u32(~step)
}

fn Router.deal(self, entries: [Entry]) -> Batch {
  var starts = List<u32>.filled(@depths.size + 1, 0)
  parts = List.filled_by(entries.size, position => {
    if entries.get(position + 16) is some(ahead) { ahead.phrase.bytes.prefetch(0) }
    @part_of(entries[position].phrase.bytes)
  })

  for part in parts { starts[part] += 1 }
  for part in 1..starts.size { starts[part] += starts[part - 1] }

  // Each group is filled from its end, which leaves `starts` at its start.
  var positions = List<u16>.filled(entries.size, 0)
  for position, part in parts {
    starts[part] -= 1
    positions[starts[part]] = u16(position)
  }

  Batch { positions, starts }
}

// The depth from which a part has its forks to itself. A list that's all one part has even the
// root.
pub fn Parts.own_depth(self, part: Size) -> Size {
  if @depths.size == 1 { 0 } else { @depths[part] + 1 }
}

// The phrases of one part, in no order. It has to be given the entries that were divided.
pub fn Parts.phrases(self, entries: [Entry], part: Size) -> List<Phrase> {
  from entries

  var phrases = List<Phrase>()
  phrases.reserve(@batches.sum(batch => Int(batch.starts[part + 1] - batch.starts[part])))
  for number, batch in @batches {
    for position in batch.positions[batch.starts[part]..batch.starts[part + 1]] {
      entry = entries[number * batch_size + position]
      entry.phrase.bytes.prefetch(0)
      phrases.push(Phrase { bytes: entry.phrase.bytes, score: entry.score })
    }
  }

  phrases
}
