// Lemmas for the claims about a search.

part of search

proof fn a_cluster_gives_its_head(
  trie: Packed,
  subtree: Subtree,
  before: Frontier,
  after: Frontier,
  entry: Entry,
) {
  spec packed = trie.storage

  require Search.in_cluster(subtree, before).is_sound(trie), before.pending != 0
  require clusters.cluster_at(packed, subtree) is some(cluster)
    and cluster.fits(after)
    and model.item_of(entry) == cluster.head(packed, before)
    and every item: Item {
      cluster.has_left(packed, after, item)
        == (cluster.has_left(packed, before, item) and item != model.item_of(entry))
    }

  claim Search.in_cluster(subtree, after).gave(trie, :in_cluster(subtree, before), [entry])

  if clusters.cluster_at(packed, subtree) is some(found) {
    clusters.head_is_best(found, packed, before)
  }
}

proof fn a_shortlist_gives_its_rows(
  trie: Packed,
  before: Shortlist,
  after: Shortlist,
  page: [Entry],
) {
  spec packed = trie.storage

  require before.is_sound(packed, trie.items()),
    after.subtree == before.subtree,
    page.size <= before.left
  require after.rows_left(packed) == before.rows_left(packed)[page.size..]
  require every at in 0..page.size { model.item_of(page[at]) == before.rows_left(packed)[at] }

  claim Search.on_shortlist(after).gave(trie, :on_shortlist(before), page)

  (all, rows) = (trie.items(), shortlists.rows_at(packed, before.subtree))
  start = rows.size - before.left
  prove shortlists.is_sound_at(packed, all, before.subtree)
    and start >= 0
    and after.left == before.left - page.size
  prove every at in start..start + page.size { model.item_of(page[at - start]) == rows[at] }

  prove every entry: Entry {
    if after.has_left(packed, all, model.item_of(entry)) {
      every given in page { model.outranks(given, entry) }
    }
  }
}
