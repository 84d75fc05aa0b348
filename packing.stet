// Turns a list of phrases into packed nodes.
//
// The search relies on two orders that are set here:
// - A node's edges are in the order that their children should be suggested.
// - Subtrees are written in alphabetical order. So if neither of two nodes descends from the other,
//   the one at the lower address has the earlier phrase, and a tie is broken without reading
//   either.

import parallel
import ./completions { Entry }
import ./nodes { Address, Edge, Nodes }
import ./parts
import ./paths
import ./sorting { Duplicate }

const part_size = 16_384

// No edge leads to the root, so its score is kept whole.
pub data Root { address: Address, score: Int }

// There's no root if there are no phrases.
pub data Packed { nodes: Nodes, root: Root? }

pub fn pack(entries: [Entry]) -> Packed fails Duplicate {
  var writer = nodes.Writer.new()
  if entries.is_empty() { return Packed { nodes: writer.finish(), root: none } }

  divided = parts.divide(entries, part_size)
  phrases = parallel
    .filled_by(divided.depths.size, part => {
      sorting.alphabetize(divided.phrases(entries, part)).phrases
    })
    .flatten()

  tree = paths.split(phrases)
  var edges = List<Edge>(), addresses = List<Address>.filled(phrases.size, 0)
  for index in tree.bottom_up() {
    phrase = phrases[index]
    label_start = if index == tree.root { 0 } else { tree.branches[index].shared + 1 }

    edges.clear()
    for child in tree.children(index) {
      shared = tree.branches[child].shared
      edges.push(Edge {
        offset: shared - label_start,
        key: phrases[child].bytes.get(shared) else nodes.end_key,
        drop: nodes.drop_between(phrase.score, phrases[child].score),
        child: addresses[child],
      })
    }

    edges.sort_by(edge => edge.drop)  // The sort is stable, so ties stay alphabetical.

    // A phrase that ends where it leaves its parent has no label.
    label = phrase.bytes[min(label_start, phrase.bytes.size)..]
    addresses[index] = writer.add(label, edges)
  }

  root = Root { address: addresses[tree.root], score: phrases[tree.root].score }
  Packed { nodes: writer.finish(), root }
}
