// The proofs of the search are about a sound trie. These tests check that packing gives one.
import ./completions { Entry }
import ./packing { Layout, Packed }

fn pack_soundly(entries: [Entry], layout: Layout) -> Packed {
  tested claim if succeeds { result.is_sound() }

  packing.pack(entries, layout)
}

type Small = Int where 1 <= it <= 6

test "any phrases and scores are packed soundly" (scores: Map<Text, Int>, cluster_size: Small) {
  entries = scores.map((phrase, score) => Entry { phrase, score })
  expect pack_soundly(entries, Layout { cluster_size }) succeeds
}
