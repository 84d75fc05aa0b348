// Finds the phrases that begin with a prefix, and returns them best first.

part specs/search, proofs/search

import ./clusters { Cluster, Frontier }
import ./completions { Entry }
import ./directory
import ./nodes { Node }
import ./packed { Packed }
import ./prefixes { Prefix }
import ./shortlists { Shortlist }
import ./specs/lookups
import ./specs/model { Item }
import ./storage { Subtree }
import ./walks { Walk }

// A page starts with this much room, since its count may be far more than there are.
const usual_page_size = 10

// It doesn't hold the trie, so each call has to be given the same one.
pub type Search =
  | finished
  | in_cluster(Subtree, Frontier)
  | on_shortlist(Shortlist)
  | walking(Box<Walk>)

pub simd fn Search.new(trie: Packed, typed: Str) -> Search {
  claim if trie.is_sound() { result.is_all_of(trie, typed.bytes) }

  proof model.text_has_no_end_key(typed.bytes)
  store = trie.storage
  top = trie.top else return :finished
  (subtree, depth) = top.directory.follow(typed.bytes)
  proof if trie.is_sound() {
    directory.the_last_stop_is_right(
      top.directory,
      store,
      trie.items(),
      typed.bytes,
      subtree,
      depth,
    )
  }

  store.prefetch_page(subtree.address)
  match store.kind(subtree.address) {
    :shortlist => if depth < typed.size {
      :finished
    } else {
      :on_shortlist(Shortlist.read(store, subtree))
    }
    :cluster =>
      prefixes.with_prefix(typed.bytes, prefix => in_cluster(trie, subtree, prefix, depth))
    :node => descend(trie, subtree, typed.bytes, depth, use_shortlist: true)
  }
}

inline fn in_cluster(trie: Packed, subtree: Subtree, prefix: Prefix, depth: Size) -> Search {
  spec is_sound = leads_to(trie, prefix.typed(), depth, subtree)
  claim if is_sound { result.is_all_of(trie, prefix.typed()) }

  store = trie.storage
  proof if is_sound {
    lookups.where_a_prefix_leads(store, trie.items(), prefix.typed(), depth, subtree)
  }

  :in_cluster(
    subtree,
    Cluster.read(store, subtree).find(store, prefix, depth) else return :finished,
  )
}

// Follows the prefix down the nodes, from one whose label starts `known` bytes into it.
simd fn descend(
  trie: Packed,
  from: Subtree,
  typed: [u8],
  known: Size,
  use_shortlist: Bool,
) -> Search {
  spec is_sound = leads_to(trie, typed, known, from)
  claim if is_sound { result.is_all_of(trie, typed) }

  store = trie.storage
  prefixes.with_prefix(typed, prefix => {
    prove prefix.typed() == typed
    var subtree = from, depth = known
    while store.kind(subtree.address) == :node {
      invariant if is_sound { leads_to(trie, typed, depth, subtree) }

      node = Node.read(store, subtree)
      offset = node.agreement(store, prefix, depth)
      proof if is_sound {
        lookups.where_a_prefix_leads(store, trie.items(), typed, depth, subtree)
        lookups.a_node_narrows_the_matches(store, trie.items(), typed, depth, node, offset)
      }

      depth += offset
      if depth == prefix.size {
        if use_shortlist and node.shortlist(store, offset) is some(shortlist) {
          store.prefetch_page(shortlist.address)
          return :on_shortlist(Shortlist.read(store, shortlist))
        }

        return :walking(Box.of(Walk.new(store, node, offset)))
      }

      slot = node.find_edge(store, offset, prefix.key_at(depth)) else return :finished
      subtree = node.child(store, slot)
      store.prefetch(subtree.address)
      depth += 1
    }

    in_cluster(trie, subtree, prefix, depth)
  })
}

// Starts a walk of a shortlist's fork, and passes the phrases that the shortlist has given.
fn walk_after(trie: Packed, shortlist: Shortlist) -> Box<Walk> {
  spec is_sound =
    trie.is_sound() and shortlist.is_sound(trie.storage, trie.items()) and shortlist.left == 0
  claim if is_sound {
    result.is_sound(trie.storage) and every item: Item {
      result.has_left(trie.storage, item) == shortlist.has_left(trie.storage, trie.items(), item)
    }
  }

  store = trie.storage
  root = trie.top?.root else panic("an empty trie has no shortlists")
  prove if is_sound {
    lookups.leads_to(store, trie.items(), shortlists.prefix_at(store, shortlist.subtree), 0, root)
  }

  search = descend(trie, root, shortlist.prefix(store), 0, use_shortlist: false)
  :walking(found) = take search else panic("a shortlist's prefix ends in a node")
  var walk = found
  spec rows = shortlists.rows_at(store, shortlist.subtree)
  walk.skip(store, shortlist.count(store), proof_only(rows))
  walk
}

// Returns the next best phrase, or none if there are no more.
pub simd fn Search.next(edit self, trie: Packed) -> Entry? {
  spec is_sound = trie.is_sound() and (old self).is_sound(trie)
  claim if is_sound and result is some(entry) { @gave(trie, old self, [entry]) }
  claim if is_sound and result is none {
    @is_sound(trie) and @has_ended(trie) and (old self).has_ended(trie)
  }

  claim if succeeds {
    @visits_since(old self) <= if result is none { 0 } else { 1 }
  }

  store = trie.storage
  match edit self {
    :finished => none
    :in_cluster(subtree, frontier) => {
      cluster = Cluster.read(store, subtree)
      proof if is_sound { clusters.head_is_best(cluster, store, frontier) }
      if frontier.is_empty() { return none }
      cluster.next(store, edit frontier)
    }
    :on_shortlist(shortlist) => {
      if shortlist.left > 0 {
        spec before = shortlist
        entry = shortlist.next(store)
        proof if is_sound { a_shortlist_gives_its_rows(trie, before, shortlist, [entry]) }
        return entry
      }

      var walk = walk_after(trie, shortlist)
      entry = walk.next(store)
      self = :walking(walk)
      entry
    }
    :walking(walk) => walk.next(store)
  }
}

// Does the same as calling `next` up to `count` times, but only finds its place once.
pub simd fn Search.page(edit self, trie: Packed, count: Size) -> List<Entry> {
  spec is_sound = trie.is_sound() and (old self).is_sound(trie)
  claim if is_sound {
    @gave(trie, old self, result) and (result.size == count or @has_ended(trie))
  }

  claim result.size <= count
  claim if succeeds { @visits_since(old self) <= result.size }

  store = trie.storage
  var page = List<Entry>()
  match edit self {
    :finished => return page
    :in_cluster(subtree, frontier) => {
      cluster = Cluster.read(store, subtree)
      var rest = frontier
      page.reserve(usual_page_size)
      while page.size < count and not rest.is_empty() {
        spec before = rest
        entry = cluster.next(store, edit rest)
        proof if is_sound { a_cluster_gives_its_head(trie, subtree, before, rest, entry) }

        page.push(entry)
      }

      proof if is_sound { clusters.head_is_best(cluster, store, rest) }
      frontier = rest
      return page
    }
    :on_shortlist(shortlist) => {
      var rest = shortlist
      size = min(count, rest.left)
      page.reserve(size)
      for done in 0..size {
        invariant phrases_visited() == done

        page.push(rest.next(store))
      }

      proof if is_sound { a_shortlist_gives_its_rows(trie, shortlist, rest, page) }
      shortlist = rest
    }
    :walking(_) => page.reserve(usual_page_size)
  }

  while page.size < count { page.push(@next(trie) else break) }
  page
}
