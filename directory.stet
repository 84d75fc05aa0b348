// A directory leads from a prefix to its shortlist or its cluster, with one load for each byte.
// Following the nodes gives the same answer, but takes several times as long.
//
// It's a double array. Each prefix has a cell, and the cell for one more byte is at its `base` plus
// that byte. The cells of different prefixes interleave, so each one names its parent.

import masks
import ./nodes { Node }
import ./storage { Storage, Subtree }

// A prefix ends where its target's label starts, unless the target is a shortlist. Then the
// directory also has every prefix that's a byte longer.
type Cell { parent: i32, base: i32, target: Subtree }

const no_parent: i32 = -1

// No cell is ever at this base, whatever the byte.
const no_base: i32 = -256

// The directory stops growing here, well before its positions would overflow. The nodes lead on.
const max_cells = 1 << 30

pub type Directory { cells: List<Cell> }

// Returns where the longest known start of the prefix leads, and how many bytes that start has.
pub inline fn Directory.follow(self, prefix: [u8]) -> (Subtree, Size) {
  var at = 0, base = Int(@cells[0].base), depth = 0
  while depth < prefix.size {
    next = base + prefix[depth]
    cell = @cells.get(next) else break
    if Int(cell.parent) != at { break }
    (at, base) = (next, Int(cell.base))
    depth += 1
  }

  (@cells[at].target, depth)
}

pub fn Directory.size_in_bytes(self) -> Size { @cells.size * 32 }

// A prefix that's one byte longer than another.
type Step { key: u8, target: Subtree }

// `taken` has a byte for each cell, and more after them, so that it can be read in whole vectors.
type Builder { cells: List<Cell>, taken: List<u8> }

pub simd fn Directory.new(packed: Storage, root: Subtree) -> Directory {
  var builder = Builder {
    cells: [Cell { parent: no_parent, base: no_base, target: root }],
    taken: [1],
  }

  builder.cells.reserve(packed.bytes.size / 32)
  var waiting: List<Size> = [0], steps = List<Step>()
  while waiting.pop() is some(first) and builder.cells.size < max_cells {
    subtree = builder.cells[first].target
    if packed.kind(subtree.address) != :node { continue }
    node = Node.read(packed, subtree)
    label = node.label(packed)
    if node.shortlist(packed, label.size) is none { continue }

    var at = first
    for offset in 0..=label.size {
      builder.cells[at].target = node.shortlist(packed, offset) else panic("a later offset has one")
      steps.clear()
      node.each_edge_at(packed, offset, (key, target) => {
        if key != storage.end_key { steps.push(Step { key, target }) }
      })

      branches = steps.size
      if label.get(offset) is some(key) { steps.push(Step { key, target: subtree }) }
      base = builder.place(at, steps)
      for step in reverse steps[..branches] { waiting.push(base + step.key) }
      if label.get(offset) is some(key) { at = base + key }
    }
  }

  Directory { cells: builder.cells }
}

// Finds a base at which all of a prefix's steps fit, and puts them there. It only tries the newest
// cells, where most of the gaps are.
inline fn Builder.place(edit self, parent: Size, steps: [Step]) -> Int {
  lowest = Int(steps.min_by(step => step.key)?.key else 0)
  @taken.grow_to(@cells.size + 512, 0)
  var base = max(0, @cells.size - 512) - lowest
  loop {
    var fits = u32.max_value()
    for step in steps {
      block = @taken[base + step.key..base + step.key + 32]
      fits &= masks.bitmask_x32(lane => block[lane] == 0)
    }

    base += fits.trailing_zeros()
    if fits != 0 { break }
  }

  @cells[parent].base = i32(base)
  for step in steps {
    at = base + step.key
    @cells.grow_to(at + 1, Cell { parent: no_parent, base: no_base, target: step.target })
    @cells[at] = Cell { parent: i32(parent), base: no_base, target: step.target }
    @taken[at] = 1
  }

  base
}
