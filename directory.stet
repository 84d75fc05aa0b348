// A directory leads from a prefix to its shortlist or its cluster, with one load for each byte.
// Following the nodes gives the same answer, but takes several times as long.
//
// It's a double array. Each prefix has a cell, and the cell for one more byte is at its *base* plus
// that byte. The cells of different prefixes interleave, but no two have the same base. So a cell
// is the right one if it was put there for the same byte.

part specs/directory, proofs/directory

import ./nodes { Node }
import ./specs/lookups
import ./specs/model { Item }
import ./storage { Address, Storage, Subtree, Width }

// A cell's link has its base, and then in the low byte, the last byte of its prefix.
inline fn link_of(base: Size, key: u8) -> u32 { (u32(base) << 8) | u32(key) }

// The largest base is past the last cell, so it leads nowhere. Nobody can type the end key.
const no_base = (1 << 24) - 1
const no_link = link_of(no_base, storage.end_key)

// The directory stops growing while a base still fits in a link. From there, the nodes lead on.
pub const max_cells = (1 << 24) - (1 << 18)

pub type CellCount = Int where 0 <= it <= max_cells

// A cell is a link, and then its target: an address, and a drop from the root's score. It's padded
// to 16 or 32 bytes, so that it's in one cache line.
pub type Directory {
  cells: List<u8>,
  cell_shift: Int where 4 <= it <= 5,
  address_width: Width,
  drop_width: Width,
  root_score: Int,
}
  // No field runs on into the next cell, whose link would overwrite it.
  claim link_size + 2 * @address_width + @drop_width <= 1 << @cell_shift

const link_size = 4
const widest_cell = 32

// How many cells are sure to fit in this many bytes, with one more for padding.
pub fn cells_within(room: Int) -> CellCount { (room / widest_cell - 1).clamp(0, max_cells) }

// Returns where the longest known start of the prefix leads, and how many bytes that start has. If
// it leads to a shortlist, then no phrase begins with any more of the prefix.
pub inline fn Directory.follow(self, prefix: [u8]) -> (Subtree, Size) {
  claim @is_last_stop(prefix, result.0, result.1)

  var at = 0, link = @cells.load_le32(0), depth = 0
  while depth < prefix.size {
    invariant @cell_for(prefix, depth) == at
      and 0 <= at <= @cells.size - link_size
      and link == @cells.load_le32(at)

    next = (Int(link >> 8) + prefix[depth]) << @cell_shift
    link = @cells.le32(next) else break
    if (link & 0xff) != prefix[depth] { break }
    at = next
    depth += 1
  }

  (@target(at + link_size), depth)
}

inline fn Directory.target(self, at: Int) -> Subtree {
  claim result == @target_of(at - link_size)

  fields = @cells[at..at + 24]
  Subtree {
    address: Address {
      bytes: Int(storage.field(fields, 0, @address_width)),
      text: Int(storage.field(fields, @address_width, @address_width)),
    },
    score: storage.score_after(@root_score, storage.field(fields, 2 * @address_width, @drop_width)),
  }
}

pub fn Directory.size_in_bytes(self) -> Size { @cells.size }

// A prefix that's one byte longer than another.
type Step { key: u8, target: Subtree }

// The last two have a byte for each position, which is 1 if it's in use as a cell or as a base.
type Builder { links: List<u32>, targets: List<Subtree>, cells: List<u8>, bases: List<u8> = [] }

// The root always has a cell. If the rest run out, a search goes on through the nodes.
pub simd fn Directory.new(store: Storage, root: Subtree, most_cells: CellCount) -> Directory {
  claim result.size_in_bytes() <= widest_cell * (max(most_cells, 1) + 1)

  var builder = Builder { links: [no_link], targets: [root], cells: [1] }
  var waiting: List<Size> = [0], steps = List<Step>()
  while waiting.pop() is some(first) {
    invariant builder.links.size <= max(most_cells, 1)

    subtree = builder.targets[first]
    if store.kind(subtree.address) != :node { continue }
    node = Node.read(store, subtree)
    label = node.label(store)
    if node.shortlist(store, label.size) is none { continue }

    (link, cell_count) = (builder.links[first], builder.links.size)
    var cell = first
    for offset in 0..=label.size {
      builder.targets[cell] = node.shortlist(store, offset) else panic("a later offset has one")
      steps.clear()
      node.each_edge_at(store, offset, (key, target) => {
        if key != storage.end_key { steps.push(Step { key, target }) }
      })

      branches = steps.size
      if label.get(offset) is some(key) { steps.push(Step { key, target: subtree }) }
      base = builder.place(cell, steps)
      for step in reverse steps[..branches] { waiting.push(base + step.key) }
      if label.get(offset) is some(key) { cell = base + key }
    }

    // A search can't take up a node partway along its label, so one that doesn't fit is taken out
    // whole. Nothing then has the bases of the cells that it put in earlier gaps.
    if builder.links.size > most_cells {
      (builder.links[first], builder.targets[first]) = (link, subtree)
      builder.links.truncate(cell_count)
      builder.targets.truncate(cell_count)
      break
    }
  }

  builder.finish(root)
}

// Finds a base at which all of a prefix's steps fit, and puts them there. It only tries the newest
// cells, where most of the gaps are.
inline fn Builder.place(edit self, parent: Size, steps: [Step]) -> Size {
  @cells.grow_to(@links.size + 1024, 0)
  @bases.grow_to(@links.size + 1024, 0)
  var base = max(0, @links.size - 512)
  loop {
    var fits = storage.bytes_where(@bases, base, used => used == 0)
    for step in steps {
      fits &= storage.bytes_where(@cells, base + step.key, used => used == 0)
    }

    base += fits.trailing_zeros()
    if fits != 0 { break }
  }

  @bases[base] = 1
  @links[parent] = link_of(base, u8.wrap(@links[parent]))
  for step in steps {
    cell = base + step.key
    @links.grow_to(cell + 1, no_link)
    @targets.grow_to(cell + 1, step.target)
    (@links[cell], @targets[cell], @cells[cell]) = (link_of(no_base, step.key), step.target, 1)
  }

  base
}

fn Builder.finish(self, root: Subtree) -> Directory {
  var farthest = 0, lowest_score = root.score
  for target in @targets {
    farthest = max(farthest, max(target.address.bytes, target.address.text))
    lowest_score = min(lowest_score, target.score)
  }

  address_width = storage.width_of(u64(farthest))
  drop_width = storage.width_of(storage.drop_between(root.score, lowest_score))
  cell_shift = if link_size + 2 * address_width + drop_width <= 16 { 4 } else { 5 }

  var cells = List<u8>.filled((@links.size + 1) << cell_shift, 0)  // The last is padding.
  cells.store_le32(@links.size << cell_shift, no_link)
  for cell, target in @targets {
    // Each field is stored as a whole word, whose spare bytes the next field then overwrites.
    at = cell << cell_shift
    cells.store_le32(at, @links[cell])
    fields = at + link_size
    cells.store_le64(fields, u64(target.address.bytes))
    cells.store_le64(fields + address_width, u64(target.address.text))
    cells.store_le64(fields + 2 * address_width, storage.drop_between(root.score, target.score))
  }

  Directory { cells, cell_shift, address_width, drop_width, root_score: root.score }
}
