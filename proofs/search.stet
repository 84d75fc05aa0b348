// Lemmas for the claims about a search.

part of search

proof fn a_cluster_gives_its_head(
  trie: Packed,
  subtree: Subtree,
  before: Frontier,
  after: Frontier,
  entry: Entry,
) {
  spec store = trie.storage

  require Search.in_cluster(subtree, before).is_sound(trie), before.pending != 0
  require clusters.cluster_at(store, subtree) is some(cluster)
    and cluster.fits(after)
    and model.item_of(entry) == cluster.head(store, before)
    and every item: Item {
      cluster.has_left(store, after, item)
        == (cluster.has_left(store, before, item) and item != model.item_of(entry))
    }

  claim Search.in_cluster(subtree, after).gave(trie, :in_cluster(subtree, before), [entry])

  if clusters.cluster_at(store, subtree) is some(found) {
    clusters.head_is_best(found, store, before)
  }
}

proof fn a_shortlist_gives_its_rows(
  trie: Packed,
  before: Shortlist,
  after: Shortlist,
  page: [Entry],
) {
  spec store = trie.storage

  require before.is_sound(store, trie.items()),
    after.subtree == before.subtree,
    page.size <= before.left
  require after.rows_left(store) == before.rows_left(store)[page.size..]
  require every at in 0..page.size { model.item_of(page[at]) == before.rows_left(store)[at] }

  claim Search.on_shortlist(after).gave(trie, :on_shortlist(before), page)

  (all, rows) = (trie.items(), shortlists.rows_at(store, before.subtree))
  start = rows.size - before.left
  prove shortlists.is_sound_at(store, all, before.subtree)
    and start >= 0
    and after.left == before.left - page.size
  prove every at in start..start + page.size { model.item_of(page[at - start]) == rows[at] }

  prove every entry: Entry {
    if after.has_left(store, all, model.item_of(entry)) {
      every given in page { model.outranks(given, entry) }
    }
  }
}
