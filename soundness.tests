// The proofs of the search are about a sound trie. These tests check that packing gives one.
import ./completions { Entry }
import ./packing { Layout, Packed }
import ./specs/subtrees

fn pack_soundly(entries: [Entry], layout: Layout) -> Packed {
  tested claim if succeeds and result.top is some(top) {
    subtrees.is_ordered(result.storage, top.root)
  }

  packing.pack(entries, layout)
}

type Small = Int where 1 <= it <= 6

test "any phrases and scores are packed soundly" (scores: Map<Text, Int>, cluster_size: Small) {
  entries = scores.map((phrase, score) => Entry { phrase, score })
  expect pack_soundly(entries, Layout { cluster_size }) succeeds
}
