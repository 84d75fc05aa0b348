// What the tests of several modules share.
import random
import ./completions { Entry, Hidden, Suggestions, Trie }
import ./directory
import ./indexes { Index }
import ./packing { Layout }
import ./slow_model

pub type Score = Int where -1 <= it <= 2  // With so few, phrases tie.
pub type PageSize = Int where 0 <= it <= 3
pub type Small = Int where 1 <= it <= 6

// These few are enough for many spellings of one plain form.
pub table Keystroke | text: Str {
  a                 | "a"
  capital           | "Á"
  ligature          | "æ"
  accent            | "\u{301}"
  space             | " "
  hyphen            | "-"
  apostrophe        | "'"
}

pub type Typing = List<Keystroke> where it.size <= 6

pub fn typed_out(keys: Typing) -> Text { keys.map(key => "{key.text}").join("") }

pub fn entries_of(pairs: [(Str, Int)]) -> List<Entry> {
  pairs.map(((phrase, score)) => Entry { phrase, score })
}

pub fn phrases_of(entries: [Entry]) -> List<Text> { entries.map(entry => entry.phrase) }

pub fn prefixes_of(text: Str) -> List<Text> {
  chars = text.char_list()
  List.filled_by(chars.size + 1, size => Text.from_chars(chars[..size]))
}

// Its limits are so low that a few phrases reach every kind of record.
pub fn any_layout(edit rng: random.Rng) -> Layout {
  Layout {
    cluster_size: rng.between(1, 6),
    shortlist_size: u8(rng.between(1, 6)),
    part_size: rng.between(1, 30),
    directory_size: if rng.below(3) == 0 { rng.below(400) } else { directory.max_cells },
  }
}

// The phrases of a whole list.
pub fn found(trie: Trie, typed: Str, unwanted: [Text] = [], recent: [Entry] = []) -> List<Text> {
  phrases_of(trie.complete(typed, Hidden.of(unwanted), recent).list())
}

pub fn loose_trie(pairs: [(Str, Int)]) -> Trie { Trie.pack(entries_of(pairs), :loose) }

// Whether typing finds a phrase loosely. That has to be the same whether it's packed or recent.
pub fn finds(typed: Str, phrase: Str) -> Bool {
  entries = [Entry { phrase, score: 0 }]
  packed = Trie.pack(entries, :loose).complete(typed).list()
  expect Trie.pack([], :loose).complete(typed, recent: entries).list() == packed
  packed == entries
}

// Every match, read a page at a time until one is short.
pub fn in_pages(index: Index, typed: Str, page_size: Size) -> List<Entry> {
  var matches = index.find(typed), entries = List<Entry>()
  loop {
    page = matches.page(page_size)
    entries.extend(page)
    if page.size < page_size { return entries }
  }
}

// Reads pages of these sizes, and then the rest of the list one at a time.
pub fn expect_pages(take suggestions: Suggestions, sizes: [PageSize], expected: [Entry]) {
  var left = expected
  for size in sizes {
    page = left.first_items(size)
    expect suggestions.more(size) == page
    left = left[page.size..]
  }

  expect (take suggestions).list() == left
}

pub fn expect_sorted_answers(entries: [Entry], prefixes: [Text]) {
  trie = Trie.pack(entries)
  expect trie.size == entries.size
  for prefix in prefixes {
    expect trie.complete(prefix).list() == slow_model.exact_suggestions(entries, prefix)
  }
}
