// A trie and its search, for either way of matching. Nothing here knows what's hidden.

part specs/indexes

import ./completions { Entry, Matching }
import ./loose { LooseSearch, LooseTrie }
import ./packed { Packed }
import ./search { Search }
import ./specs/model

pub type Index = exact(Frozen<Packed>) | loose(Frozen<LooseTrie>)

// A search, with the trie that it's of.
pub type Matches = exact(Frozen<Packed>, Search) | loose(Frozen<LooseTrie>, LooseSearch)

pub fn Index.matching(self) -> Matching {
  if self is :exact(_) { :exact } else { :loose }
}

pub fn Index.size_in_bytes(self) -> Size {
  match self {
    :exact(trie) => trie.size_in_bytes()
    :loose(trie) => trie.size_in_bytes()
  }
}

pub inline fn Index.find(self, typed: Str) -> Matches {
  claim result.matching() == @matching()
  claim if @is_sound() {
    result.is_sound() and every entry: Entry {
      result.has_left(entry) == (@has(entry) and @matching().finds(entry.phrase, typed))
    }
  }

  match self {
    :exact(trie) => :exact(trie, Search.new(trie.value, typed))
    :loose(trie) => :loose(trie, LooseSearch.new(trie.value, typed))
  }
}

pub inline fn Matches.next(edit self) -> Entry? {
  spec is_sound = (old self).is_sound()
  claim if is_sound and result is some(entry) { @gave(old self, [entry]) }
  claim if is_sound and result is none { @gave(old self, []) and @has_ended() }
  claim @matching() == (old self).matching()
  claim if succeeds {
    if result is none {
      @visited_only(old self, 0, spare: 1)
    } else {
      @visited_only(old self, 1, spare: 0)
    }
  }

  match edit self {
    :exact(trie, rest) => rest.next(trie.value)
    :loose(trie, rest) => rest.next(trie.value)
  }
}

pub inline fn Matches.page(edit self, count: Size) -> List<Entry> {
  claim if (old self).is_sound() {
    @gave(old self, result) and (result.size == count or @has_ended())
  }

  claim result.size <= count
  claim @matching() == (old self).matching()
  claim if succeeds { @visited_only(old self, result.size, spare: 1) }

  match edit self {
    :exact(trie, rest) => rest.page(trie.value, count)
    :loose(trie, rest) => rest.page(trie.value, count)
  }
}
