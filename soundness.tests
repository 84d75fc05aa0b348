// The proofs of the search are about a sound trie. These tests check that packing gives one.
import ./clusters
import ./completions { Entry }
import ./packing { Layout, Packed }

fn pack_soundly(entries: [Entry], layout: Layout) -> Packed {
  tested claim if succeeds
      and result.top is some(top)
      and result.storage.kind(top.root.address) == :cluster {
    clusters.cluster_at(result.storage, top.root) is some(cluster)
      and cluster.is_sound(result.storage)
  }

  packing.pack(entries, layout)
}

test "any phrases and scores are packed soundly" (scores: Map<Text, Int>) {
  entries = scores.map((phrase, score) => Entry { phrase, score })
  expect pack_soundly(entries, Layout {}) succeeds
}
