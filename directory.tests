import ./completions { Entry }
import ./helpers { entries_of }
import ./packing { Layout }
import ./storage { Kind }

// The kind of record that a prefix leads to, its best score, and how much of the prefix that took.
fn lookup(pairs: [(Str, Int)], prefix: Str) -> (Kind, Int, Size)? {
  trie = packing.pack(entries_of(pairs), Layout { cluster_size: 2 })
  (target, depth) = (try trie.top).directory.follow(prefix.bytes)
  (trie.storage.kind(target.address), target.score, depth)
}

test "a prefix leads to a shortlist, or as far as its cluster" {
  pairs = [("car", 5), ("card", 2), ("cart", 9), ("cat", 7), ("cattle", 6), ("dog", 1)]
  expect lookup(pairs, "") == (:shortlist, 9, 0)
  expect lookup(pairs, "car") == (:shortlist, 9, 3)
  expect lookup(pairs, "cab") == (:shortlist, 9, 2)
  expect lookup(pairs, "cattle") == (:cluster, 7, 3)
  expect lookup(pairs, "dot") == (:cluster, 1, 1)
}

test "a node that forks too deep for a shortlist is left to the search" {
  stem = "b".repeat(300)
  texts = [stem + "x", stem + "y", stem + "z"]
  expect lookup([("a", 9), (texts[0], 1), (texts[1], 3), (texts[2], 2)], stem) == (:node, 3, 1)
}

test "a node whose cells don't all fit is left to the search" {
  entries = ["a", "bxxxc", "bxxxd"].map(phrase => Entry { phrase, score: -phrase.size })
  depths = List.filled_by(300, directory_size => {
    trie = packing.pack(entries, Layout { cluster_size: 1, directory_size })
    (trie.top else panic("it has phrases")).directory.follow("bxxxd").1
  })

  expect depths.is_sorted() and Set.of(depths).keys() == [0, 1, 5]
}

test "a cell holds the largest address and drop of every width" {
  farthest = (1 << (8 * each(0..8))) - 1
  largest_drop = u64((i128(1) << (8 * each(0..=8))) - 1)
  root = Subtree { address: Address { bytes: 0, text: 0 }, score: Int.max_value() }
  score = storage.score_after(root.score, largest_drop)
  steps = [
    Step { key: 1, target: Subtree { address: Address { bytes: farthest, text: 0 }, score } },
    Step { key: 2, target: Subtree { address: Address { bytes: 0, text: farthest }, score } },
  ]

  var builder = Builder { links: [no_link], targets: [root], cells: [1] }
  _ = builder.place(0, steps)
  built = builder.finish(root)
  for step in steps {
    expect built.follow([step.key, step.key]) == (step.target, 1)
  }

  for key in [u8(0), 3, 4] { expect built.follow([key]) == (root, 0) }
}
