// What a search has left.

part of search

pub spec fn Search.is_sound(self, trie: Packed) -> Bool {
  opaque

  packed = trie.storage
  match self {
    :finished => true
    :in_cluster(subtree, frontier) => clusters.cluster_at(packed, subtree) is some(cluster)
      and cluster.is_sound(packed)
      and cluster.fits(frontier)
    :on_shortlist(shortlist) => shortlist.is_sound(packed, trie.items())
    :walking(walk) => walk.is_sound(packed)
  }
}

pub spec fn Search.has_left(self, trie: Packed, item: Item) -> Bool {
  opaque

  packed = trie.storage
  match self {
    :finished => false
    :in_cluster(subtree, frontier) => clusters.cluster_at(packed, subtree) is some(cluster)
      and cluster.has_left(packed, frontier, item)
    :on_shortlist(shortlist) => shortlist.has_left(packed, trie.items(), item)
    :walking(walk) => walk.has_left(packed, item)
  }
}

// Whether what a search has left is exactly the phrases that begin with what was typed.
pub spec fn Search.is_all_of(self, trie: Packed, typed: [u8]) -> Bool {
  @is_sound(trie) and every item: Item {
    @has_left(trie, item) == (trie.items().has(item) and item.matches(typed))
  }
}

// Whether the step from an earlier state gave the best entries that were left, in order, and passed
// only those.
pub spec fn Search.gave(self, trie: Packed, before: Search, page: [Entry]) -> Bool {
  opaque

  @is_sound(trie)
    and model.is_ranked(page)
    and (every given in page { before.has_left(trie, model.item_of(given)) })
    and every entry: Entry {
      item = model.item_of(entry)
      @has_left(trie, item) == (before.has_left(trie, item) and not page.has(entry))
        and (not @has_left(trie, item) or every given in page { model.outranks(given, entry) })
    }
}

pub spec fn Search.has_ended(self, trie: Packed) -> Bool {
  every item: Item { not @has_left(trie, item) }
}

spec fn leads_to(trie: Packed, typed: [u8], depth: Int, subtree: Subtree) -> Bool {
  model.has_no_end_key(typed)
    and lookups.leads_to(trie.storage, trie.items(), typed, depth, subtree)
}

proof fn a_cluster_gives_its_head(
  trie: Packed,
  subtree: Subtree,
  before: Frontier,
  after: Frontier,
  entry: Entry,
) {
  spec packed = trie.storage

  require Search.in_cluster(subtree, before).is_sound(trie), before.pending != 0
  require clusters.cluster_at(packed, subtree) is some(cluster)
    and cluster.fits(after)
    and model.item_of(entry) == cluster.head(packed, before)
    and every item: Item {
      cluster.has_left(packed, after, item)
        == (cluster.has_left(packed, before, item) and item != model.item_of(entry))
    }

  claim Search.in_cluster(subtree, after).gave(trie, :in_cluster(subtree, before), [entry])

  if clusters.cluster_at(packed, subtree) is some(found) {
    clusters.head_is_best(found, packed, before)
  }
}

proof fn a_shortlist_gives_its_rows(
  trie: Packed,
  before: Shortlist,
  after: Shortlist,
  page: [Entry],
) {
  spec packed = trie.storage

  require before.is_sound(packed, trie.items()),
    after.subtree == before.subtree,
    page.size <= before.left
  require after.rows_left(packed) == before.rows_left(packed)[page.size..]
  require every at in 0..page.size { model.item_of(page[at]) == before.rows_left(packed)[at] }

  claim Search.on_shortlist(after).gave(trie, :on_shortlist(before), page)

  (all, rows) = (trie.items(), shortlists.rows_at(packed, before.subtree))
  start = rows.size - before.left
  prove shortlists.is_sound_at(packed, all, before.subtree)
    and start >= 0
    and after.left == before.left - page.size
  prove every at in start..start + page.size { model.item_of(page[at - start]) == rows[at] }

  prove every entry: Entry {
    if after.has_left(packed, all, model.item_of(entry)) {
      every given in page { model.outranks(given, entry) }
    }
  }
}
