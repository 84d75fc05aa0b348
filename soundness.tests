// The proofs of the search are about a sound trie, and what's stored in it. These tests check that
// packing gives one that has just its entries. No prefix can then get a wrong answer from it.
import random
import ./completions { Entry, Matching, Trie }
import ./helpers { Small, any_layout }
import ./loose { LooseTrie }
import ./packed { Packed }
import ./packing { Layout }
import ./specs/model

fn pack_checked(entries: [Entry], layout: Layout) -> Packed {
  tested claim if succeeds { result.is_sound() }
  tested claim if succeeds {
    is_permutation(result.items(), entries.map(entry => model.item_of(entry)))
  }

  packing.pack(entries, layout)
}

fn trie_checked(entries: [Entry], matching: Matching = :exact) -> Trie {
  tested claim if succeeds {
    result.is_sound() and every entry in entries { result.has(entry) }
  }

  Trie.pack(entries, matching)
}

fn loose_checked(entries: [Entry], layout: Layout) -> LooseTrie {
  tested claim if succeeds { result.is_sound() }
  tested claim if succeeds {
    result.count() == entries.size and every entry in entries { result.has(model.item_of(entry)) }
  }

  LooseTrie.pack(entries, layout)
}

test "any phrases and scores are packed soundly" (scores: Map<Text, Int>, cluster_size: Small) {
  entries = scores.map((phrase, score) => Entry { phrase, score })
  expect pack_checked(entries, Layout { cluster_size }) succeeds
  expect trie_checked(entries).size == entries.size
}

// Phrases of up to five of these pieces, which overlap and tie.
fn crowded_entries(edit rng: random.Rng, pieces: [Text], count: Size) -> List<Entry> {
  scores = if rng.below(2) == 0 {
    [0, 1, 2, 300]
  } else {
    [Int.min_value(), -1, 1 << 40, Int.max_value()]
  }

  var phrases = Set<Text>()
  while phrases.size < count {
    phrases.put(List.filled_by(rng.below(6), _ => pieces[rng.below(pieces.size)][..]).join(""))
  }

  phrases.map(phrase => Entry { phrase, score: scores[rng.below(scores.size)] })
}

test "crowded phrases are packed soundly in every layout" {
  set_max_claim_steps(200_000_000)
  var rng = random.new(each(0..100))
  entries = crowded_entries(edit rng, ["a", "\u{0}", "é", "è", "😀", "😁"], rng.between(1, 25))
  expect pack_checked(entries, any_layout(edit rng)) succeeds
}

// Two long pieces take a fork to either side of the deepest that has a shortlist.
test "long phrases are packed soundly in every layout" {
  set_max_claim_steps(200_000_000)
  var rng = random.new(each(0..20))
  entries = crowded_entries(edit rng, ["é", "è", "x".repeat(127), "x".repeat(128)], 8)
  expect pack_checked(entries, any_layout(edit rng)) succeeds
}

test "a directory is sound wherever its cells run out" {
  set_max_claim_steps(200_000_000)
  var rng = random.new(each(0..3))
  entries = crowded_entries(edit rng, ["\u{0}", "\u{1}\u{1}", "\u{3}", "\u{8}"], 20)
  expect pack_checked(entries, Layout { cluster_size: 1, directory_size: each(0..50) }) succeeds
}

test "the usual layout is sound, with full clusters and shortlists" {
  set_max_claim_steps(200_000_000)
  var rng = random.new(each(0..2))
  entries = crowded_entries(edit rng, ["a", "b", "é", "è"], each(64, 200))
  expect trie_checked(entries).size == entries.size
}

test "crowded phrases are packed soundly for loose matching" {
  set_max_claim_steps(200_000_000)
  var rng = random.new(each(0..60))
  pieces: List<Text> = ["a", "Á", "ß", " ", "/", "'", "\u{0}", "東"]
  entries = crowded_entries(edit rng, pieces, rng.between(0, 12))
  expect loose_checked(entries, any_layout(edit rng)) succeeds
  expect trie_checked(entries, :loose).size == entries.size
}

test "phrases on both sides of 16 words are packed soundly for loose matching" {
  set_max_claim_steps(200_000_000)
  ending = each("", "b")
  entries = List.filled_by(4, more => Entry { phrase: "a ".repeat(14 + more) + ending, score: 0 })
  expect loose_checked(entries, Layout {}) succeeds
}
