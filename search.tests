import ./directory
import ./helpers { Score, Small, entries_of, in_pages }
import ./indexes { Index }
import ./packing { Layout }

fn all_of(trie: Packed, prefix: Str) -> List<Entry> {
  var search = Search.new(trie, prefix), entries = List<Entry>()
  while search.next(trie) is some(entry) { entries.push(entry) }
  entries
}

// Tries the phrases as nodes, and as clusters.
fn listed(pairs: [(Str, Int)], prefix: Str) -> List<Text> {
  entries = all_of(packing.pack(entries_of(pairs)), prefix)
  expect entries == all_of(packing.pack(entries_of(pairs), Layout { cluster_size: 1 }), prefix)
  entries.map(entry => "{entry.phrase} {entry.score}")
}

test "a prefix may end inside a label, at a fork or at the end of a phrase" {
  pairs = [("car", 5), ("card", 2), ("cart", 9), ("cat", 7), ("cattle", 6), ("dog", 1)]
  expect listed(pairs, "") == ["cart 9", "cat 7", "cattle 6", "car 5", "card 2", "dog 1"]
  expect listed(pairs, "car") == ["cart 9", "car 5", "card 2"]
  expect listed(pairs, "catt") == ["cattle 6"]
  expect listed(pairs, "dog") == ["dog 1"]
  expect listed(pairs, each("b", "cab", "carts", "dot")).is_empty()
}

test "a tie between different depths is alphabetical" {
  pairs = [("aa", 1), ("ab", 2), ("b", 1), ("c", 9), ("da", 1), ("db", 3)]
  expect listed(pairs, "") == ["c 9", "db 3", "ab 2", "aa 1", "b 1", "da 1"]
}

test "a tie with the cluster in which a path ends is alphabetical" {
  entries = entries_of([("", 1), ("ba", 0), ("bc", 1), ("bcc", 0), ("b", 0)])
  trie = packing.pack(entries, Layout { cluster_size: 2 })
  expect all_of(trie, "").map(entry => entry.phrase) == ["", "bc", "b", "ba", "bcc"]
}

test "the top ten of 5,000 matches need no walk, or else look at two edges each" {
  scores_vary = each(true, false)
  entries = List.filled_by(5000, number => {
    Entry { phrase: "item {number}", score: if scores_vary { number * 7919 % 5003 } else { 0 } }
  })

  for shortlist_size in [u8(1), 64] {
    trie = packing.pack(entries, Layout { shortlist_size })
    var search = Search.new(trie, "it")
    for count in 1..=10 {
      expect search.next(trie) is not none
      if count <= shortlist_size {
        expect search is :on_shortlist(_)
      } else {
        expect search is :walking(walk) and walk.edges_seen <= 2 * count + 1
      }
    }
  }
}

test "an ordinary list can pay for full shortlists, in one part or in many" {
  entries = List.filled_by(5000, number => {
    Entry { phrase: "item {number}", score: number * 7919 % 5003 }
  })

  trie = packing.pack(entries, Layout { part_size: each(500, 16_384) })
  for prefix in ["", "item 1", "item 12", "item 7"] {
    expect Search.new(trie, prefix) is :on_shortlist(shortlist) and shortlist.left == 44
  }
}

test "a walk steps over each edge that doesn't match only once, however many match" {
  // The 26 letters all branch off the best phrase before the prefix ends, and rank just below it.
  others = List.filled_by(26, number => Entry { phrase: "{Char(u8('A' + number))}", score: 9000 })
  matches = List.filled_by(each(500, 5000), number => {
    Entry { phrase: "item {number}", score: if number == 0 { 9999 } else { number * 7919 % 5003 } }
  })

  trie = packing.pack(others + matches, Layout { shortlist_size: 1 })
  var search = Search.new(trie, "it")
  expect search.next(trie)?.phrase == "item 0"
  for count in 2..=100 {
    expect search.next(trie) is not none
    expect search is :walking(walk) and others.size < walk.edges_seen <= others.size + 2 * count + 1
  }
}

// The two accented letters have the same first byte, so the trie forks inside a character. The long
// one takes a phrase past what fits in a vector, and two of it past what fits in a cluster.
table Letter | text: Str {
  a          | "a"
  nul        | "\u{0}"
  acute      | "é"
  grave      | "è"
  long       | "x"
}

type Word = List<Letter> where it.size <= 4

fn spelled(word: Word) -> Text {
  word.map(letter => letter.text.repeat(if letter == :long { 127 } else { 1 })).join("")
}

// With the usual layout, it would take thousands of phrases to reach most of this code.
test "every layout agrees with sorting" (
  scores: Map<Word, Score>,
  typed: Word,
  cluster_size: Small,
  shortlist_size: Small,
  part_size: Small,
  directory_size: u8?,
  page_size: Small,
) {
  values = each([-1, 0, 1, 2], [Int.min_value(), -1, 1 << 40, Int.max_value()])
  entries = scores.map((word, score) => Entry { phrase: spelled(word), score: values[score + 1] })
  ranking = entries.sorted_by(entry => (-i128(entry.score), entry.phrase[..]))
  trie = packing.pack(entries, Layout {
    cluster_size,
    shortlist_size: u8(shortlist_size),
    part_size: part_size * part_size,
    directory_size: directory_size.map(size => 2 * Int(size)) else directory.max_cells,
  })

  var typings = Set<Text>()
  for word in scores.keys() + [typed] {
    for size in 0..=word.size {
      prefix = spelled(word[..size].list())
      typings.extend([prefix, prefix + "x"])
    }
  }

  index = Index.exact(Frozen.of(trie))
  for prefix in typings {
    matches = ranking.filter(entry => entry.phrase.starts_with(prefix))
    expect all_of(trie, prefix) == matches
    expect in_pages(index, prefix, page_size) == matches
  }
}
