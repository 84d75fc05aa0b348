// Turns a list of phrases into a packed trie.
//
// The phrases are taken in alphabetical order, a cluster at a time. Wherever the tree forks above
// the clusters, the branch with the best phrase carries its path on, and the others are written as
// its children. Nothing here recurses, since paths can nest as deeply as there are phrases.

import parallel
import ./clusters
import ./completions { Entry }
import ./directory { CellCount, Directory }
import ./nodes { Edge }
import ./packed { Packed, Top }
import ./parts
import ./paths { Phrase }
import ./room
import ./shortlists
import ./sorting { Alphabetical, Duplicate }
import ./storage { Address, Subtree, Writer }

// These change how a trie is laid out, and never its answers. Tests pass small ones.
pub data Layout {
  cluster_size: Int where 1 <= it <= paths.max_paths = paths.max_paths,
  shortlist_size: u8 where it >= 1 = 44,
  part_size: Size where it >= 1 = 16_384,
  directory_size: CellCount = directory.max_cells,
}

type Fork { depth: Size, shortlist: Address }

// A subtree whose best path may still get more children, higher up.
type Branch {
  best: Phrase,
  shared: Size,  // How many bytes its phrases have in common with those of the branch before.
  first_leader: Size,  // Where its best phrases start in `Builder.leaders`.
  tail: Subtree,  // The cluster in which the path ends.
  allowance: Size,  // The bytes that its phrases have left to spend on shortlists.
  edges: List<Edge> = [],  // Its children so far, deepest first. Offsets count from the root.
  forks: List<Fork> = [],  // Those of its forks that have a shortlist, deepest first.
}

type Builder {
  layout: Layout,
  writer: Writer = Writer {},
  branches: List<Branch> = [],
  leaders: List<Phrase> = [],  // Enough of each branch's best phrases for a shortlist.
  order: List<u64> = [],       // These two are scratch space.
  winners: List<Phrase> = [],
}

// Parts are built a round at a time, so that few wait to be joined, and their memory is reused.
const parts_per_round = 32

pub fn pack(entries: [Entry], layout: Layout = Layout {}) -> Packed fails Duplicate {
  // Rule 8: the directory never takes a trie past its limit. That the records leave room for the
  // smallest directory is only tested.
  claim if succeeds {
    records = result.storage.bytes.size + result.storage.text.size
    result.size_in_bytes() <= max(room.limit(entries), records + room.smallest_directory)
  }

  divided = parts.divide(entries, layout.part_size)
  var builder = Builder { layout }
  for first in 0..divided.depths.size by parts_per_round {
    built = parallel.filled_by(min(parts_per_round, divided.depths.size - first), index => {
      sorted = sorting.alphabetize(divided.phrases(entries, first + index))
      build_part(sorted, divided.own_depth(first + index), layout)
    })

    for part in take built { builder.join(part) }
  }

  builder.settle(0)
  root = builder.branches.pop().map(branch => write_path(edit builder.writer, branch, 0))
  store = (take builder.writer).finish()
  cells = min(layout.directory_size, directory.cells_within(room.left_by(store, entries)))
  top = root.map(subtree => Top { root: subtree, directory: Directory.new(store, subtree, cells) })

  Packed.new(store, top)
}

// Builds a part's forks from `own_depth` down. It shares those above with other parts.
fn build_part(sorted: Alphabetical, own_depth: Size, layout: Layout) -> Builder {
  from sorted

  var builder = Builder { layout }, start = 0
  while start < sorted.phrases.size {
    decreases sorted.phrases.size - start

    shared = sorted.shared[start..]
    min_depth = if start == 0 { own_depth } else { max(own_depth, shared[0] + 1) }
    count = cluster_size(sorted.phrases[start..], shared, min_depth, layout)
    phrases = sorted.phrases[start..start + count]
    builder.settle(min_depth)
    builder.add_cluster(phrases, shared[..count])
    start += count
  }

  builder.settle(own_depth)
  builder
}

// How many phrases are in the largest subtree that starts at the first, and can be a cluster. Its
// forks have to be at least `min_depth` deep.
fn cluster_size(phrases: [Phrase], shared: [Size], min_depth: Size, layout: Layout) -> Size {
  var depth: Int = min_depth
  if shared.size > layout.cluster_size and shared[1..=layout.cluster_size].min() is some(crowded) {
    depth = max(depth, crowded + 1)
  }

  var size = 1, total_size = phrases[0].bytes.size, shallowest = total_size, deepest = 0
  while size < shared.size and shared[size] >= depth {
    (shallowest, deepest) = (min(shallowest, shared[size]), max(deepest, shared[size]))
    total_size += phrases[size].bytes.size
    size += 1
  }

  if clusters.has_room(size, total_size, shallowest, deepest) { size } else { 1 }
}

fn Builder.add_cluster(edit self, phrases: [Phrase], shared: [Size]) {
  from phrases

  sorting.rank(phrases, edit @order)
  @branches.push(Branch {
    best: phrases[@order[0]],
    shared: shared[0],
    first_leader: @leaders.size,
    tail: clusters.write(edit @writer, phrases, shared, @order),
    allowance: shortlists.allowance_of(phrases),
  })

  @leaders.extend(phrases)
}

// Joins the branches of each fork that's at least this deep, since no later phrase passes there.
fn Builder.settle(edit self, min_depth: Size) {
  while @branches.size > 1 and @branches[@branches.size - 1].shared >= min_depth {
    decreases @branches.size

    @settle_fork()
  }
}

// Leaves only the best branch of the deepest fork, and makes the others its children.
fn Builder.settle_fork(edit self) {
  depth = @branches[@branches.size - 1].shared
  var first = @branches.size - 1, best = first
  while first > 0 and @branches[first].shared == depth {
    first -= 1

    // A tie goes to the earlier one, which is first in the alphabet.
    if @branches[first].best.score >= @branches[best].best.score { best = first }
  }

  @branches[best].shared = @branches[first].shared
  var edges = @branches[best].edges.take()
  is_first_fork = edges.is_empty()  // Then the best branch needs an edge too, to its own cluster.
  for index in first..@branches.size {
    branch = @branches[index]
    if index == best and not is_first_fork { continue }
    edges.push(Edge {
      offset: depth,
      key: branch.best.bytes.get(depth) else storage.end_key,
      child: write_path(edit @writer, branch, depth + 1),
    })
  }

  @branches[best].edges = edges
  @branches[best].first_leader = @branches[first].first_leader
  @branches[best].allowance = @branches[first..].sum(branch => branch.allowance)
  @branches.swap(first, best)
  @branches.truncate(first + 1)
  @add_shortlist(depth)
}

// Ranks the leaders of the branches that have just been joined, and keeps the best of them.
fn Builder.add_shortlist(edit self, depth: Size) {
  edit branch = @branches[@branches.size - 1]
  sorting.rank(@leaders[branch.first_leader..], edit @order)
  @winners.clear()
  for index in @order.first_items(@layout.shortlist_size) {
    @winners.push(@leaders[branch.first_leader + Int(index)])
  }

  @leaders.truncate(branch.first_leader)
  @leaders.extend(@winners)
  if depth <= shortlists.longest_phrase {
    shortlist = shortlists.write(edit @writer, @winners, depth, edit branch.allowance)
    branch.forks.push(Fork { depth, shortlist })
  }
}

// Writes a path that's finished, and whose label starts this far into its phrase.
fn write_path(edit writer: Writer, branch: Branch, start: Size) -> Subtree {
  deepest = branch.edges.first() else return branch.tail
  var edges = branch.edges.map(edge => Edge { ..edge, offset: edge.offset - start })
  edges.sort_by(edge => (~edge.child.score, edge.child.address.text))

  // A prefix that ends between two forks has the same matches as one that goes on to the second.
  var by_offset = List<Address>()
  for fork in reverse branch.forks { by_offset.grow_to(fork.depth - start + 1, fork.shortlist) }
  nodes.write(edit writer, branch.best.bytes[start..deepest.offset], edges, by_offset)
}

// Adds the next part. Records only refer to each other by distance, so they can be moved as they
// are.
fn Builder.join(edit self, take part: Builder) {
  base = @writer.next_address()
  @writer.bytes.extend(part.writer.bytes)
  @writer.text.extend(part.writer.text)
  for index, original in part.branches {
    var branch = copy original
    move_by(edit branch.tail.address, base)
    for edit edge in branch.edges { move_by(edit edge.child.address, base) }
    for edit fork in branch.forks { move_by(edit fork.shortlist, base) }
    if @branches.last() is some(last) {
      branch.shared = last.best.bytes.common_prefix(branch.best.bytes).size
    }

    @settle(branch.shared + 1)
    leaders_end = part.branches.get(index + 1)?.first_leader else part.leaders.size
    branch.first_leader = @leaders.size
    @leaders.extend(part.leaders[original.first_leader..leaders_end])
    @branches.push(branch)
  }
}

fn move_by(edit address: Address, base: Address) {
  address.bytes += base.bytes
  address.text += base.text
}
