// A trie and its search, for either way of matching. Nothing here knows what's hidden.

import ./completions { Entry }
import ./loose { LooseSearch, LooseTrie }
import ./model
import ./packing { Packed }
import ./search { Search }

pub type Index = exact(Frozen<Packed>) | loose(Frozen<LooseTrie>)

// A search, with the trie that it's of.
pub type Matches = exact(Frozen<Packed>, Search) | loose(Frozen<LooseTrie>, LooseSearch)

pub fn Index.size_in_bytes(self) -> Size {
  match self {
    :exact(trie) => trie.size_in_bytes()
    :loose(trie) => trie.size_in_bytes()
  }
}

pub inline fn Index.find(self, typed: Str) -> Matches {
  match self {
    :exact(trie) => :exact(trie, Search.new(trie.value, typed))
    :loose(trie) => :loose(trie, LooseSearch.new(trie.value, typed))
  }
}

pub inline fn Matches.next(edit self) -> Entry? {
  match edit self {
    :exact(trie, search) => search.next(trie.value)
    :loose(trie, search) => search.next(trie.value)
  }
}

pub inline fn Matches.page(edit self, count: Size) -> List<Entry> {
  match edit self {
    :exact(trie, search) => search.page(trie.value, count)
    :loose(trie, search) => search.page(trie.value, count)
  }
}

pub spec fn Index.has(self, entry: Entry) -> Bool {
  self is :exact(trie) and trie.value.items().has(model.item_of(entry))
}

pub spec fn Index.is_sound(self) -> Bool { self is :exact(trie) and trie.value.is_sound() }

pub spec fn Matches.is_sound(self) -> Bool {
  self is :exact(trie, search) and trie.value.is_sound() and search.is_sound(trie.value)
}

pub spec fn Matches.has_left(self, entry: Entry) -> Bool {
  self is :exact(trie, search) and search.has_left(trie.value, model.item_of(entry))
}

pub spec fn Matches.revisits_left(self) -> Int {
  if self is :exact(_, search) { search.revisits_left() } else { 0 }
}
