// What a search has left, and how many phrases it has visited.

part of search

pub spec fn Search.is_sound(self, trie: Packed) -> Bool {
  opaque

  store = trie.storage
  match self {
    :finished => true
    :in_cluster(subtree, frontier) => clusters.cluster_at(store, subtree) is some(cluster)
      and cluster.is_sound(store)
      and cluster.fits(frontier)
    :on_shortlist(shortlist) => shortlist.is_sound(store, trie.items())
    :walking(walk) => walk.is_sound(store)
  }
}

pub spec fn Search.has_left(self, trie: Packed, item: Item) -> Bool {
  opaque

  store = trie.storage
  match self {
    :finished => false
    :in_cluster(subtree, frontier) => clusters.cluster_at(store, subtree) is some(cluster)
      and cluster.has_left(store, frontier, item)
    :on_shortlist(shortlist) => shortlist.has_left(store, trie.items(), item)
    :walking(walk) => walk.has_left(store, item)
  }
}

// Whether what a search has left is exactly the phrases that begin with what was typed.
pub spec fn Search.is_all_of(self, trie: Packed, typed: [u8]) -> Bool {
  @is_sound(trie) and every item: Item {
    @has_left(trie, item) == (trie.items().has(item) and item.matches(typed))
  }
}

pub spec fn Search.gave(self, trie: Packed, before: Search, page: [Entry]) -> Bool {
  opaque

  @is_sound(trie)
    and model.gave(
      page,
      entry => before.has_left(trie, model.item_of(entry)),
      entry => @has_left(trie, model.item_of(entry)),
    )
}

pub spec fn Search.has_ended(self, trie: Packed) -> Bool {
  every item: Item { not @has_left(trie, item) }
}

spec fn leads_to(trie: Packed, typed: [u8], depth: Int, subtree: Subtree) -> Bool {
  model.has_no_end_key(typed)
    and lookups.leads_to(trie.storage, trie.items(), typed, depth, subtree)
}

// How many phrases a call has visited. There's no other way to move from one to the next.
pub spec fn phrases_visited() -> Int { Cluster.advance.calls.size + Shortlist.next.calls.size }

// The most phrases that a call passes a second time, as it goes on from a shortlist to a walk.
const most_revisited = 255

spec fn Search.revisits_left(self) -> Int {
  if self is :on_shortlist(_) { most_revisited } else { 0 }
}

// The visits that a call has made since it had `before`. The revisits are let off, but only once in
// a whole search.
pub spec fn Search.visits_since(self, before: Search) -> Int {
  phrases_visited() - (before.revisits_left() - @revisits_left())
}
