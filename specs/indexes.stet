// What a trie holds and what a search has left, for either way of matching.

part of indexes

pub spec fn Index.has(self, entry: Entry) -> Bool {
  match self {
    :exact(trie) => trie.value.items().has(model.item_of(entry))
    :loose(trie) => trie.value.has(model.item_of(entry))
  }
}

pub spec fn Index.is_sound(self) -> Bool {
  match self {
    :exact(trie) => trie.value.is_sound()
    :loose(trie) => trie.value.is_sound()
  }
}

pub spec fn Matches.matching(self) -> Matching {
  if self is :exact(_, _) { :exact } else { :loose }
}

pub spec fn Matches.is_sound(self) -> Bool {
  opaque

  match self {
    :exact(trie, rest) => trie.value.is_sound() and rest.is_sound(trie.value)
    :loose(trie, rest) => trie.value.is_sound() and rest.is_sound(trie.value)
  }
}

pub spec fn Matches.has_left(self, entry: Entry) -> Bool {
  opaque

  match self {
    :exact(trie, rest) => rest.has_left(trie.value, model.item_of(entry))
    :loose(trie, rest) => rest.has_left(trie.value, model.item_of(entry))
  }
}

pub spec fn Matches.has_ended(self) -> Bool {
  every entry: Entry { not @has_left(entry) }
}

pub spec fn Matches.gave(self, before: Matches, page: [Entry]) -> Bool {
  @is_sound() and model.gave(page, entry => before.has_left(entry), entry => @has_left(entry))
}

// Rule 6: whether a call has visited only what it takes to find this many phrases. An exact search
// visits each once. A loose one may visit each at all of its words, and the words of `spare`
// phrases more, since it passes the rest of one phrase's keys before it learns whether there's
// another.
pub spec fn Matches.visited_only(self, before: Matches, phrases: Int, spare: Int) -> Bool {
  match (self, before) {
    (:exact(_, now), :exact(_, earlier)) => now.visits_since(earlier) <= phrases
    (:loose(_, now), :loose(_, earlier)) =>
      not before.is_sound() or now.visited_only(earlier, phrases + spare)
    else => false
  }
}
