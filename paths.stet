// Splits a small prefix tree into paths by score.
//
// Wherever the tree forks, the branch with the best phrase carries the path on, and each of the
// other branches starts a path of its own. So there's one path for each phrase. Its parent is the
// path that it branches off, whose phrase always ranks higher.

pub data Phrase { bytes: [u8], score: Int }

pub const max_paths = 64

// A path's number is its phrase's rank, so the root is 0. The root is its own parent.
pub data Tree {
  parents: [u8; max_paths],
  shared: [Size; max_paths],  // How many bytes each phrase has in common with its parent's.
}

// The best phrase of a subtree that may still grow, and how much it shares with the one before.
type Contender { rank: u8, shared: Size }

// Takes each phrase's rank, and how many bytes it shares with the last, in alphabetical order.
pub fn split(ranks: [u8], shared: [Size]) -> Tree {
  require ranks.size == shared.size, ranks.size <= max_paths
  require ranks.all(rank => rank < ranks.size)

  var tree = Tree { parents: [0; max_paths], shared: [0; max_paths] }
  var waiting = [Contender { rank: 0, shared: 0 }; max_paths], count = 0
  for index, rank in ranks {
    // No later phrase passes through a fork that's deeper than this. After the last, all are done.
    depth = shared.get(index + 1) else 0
    var best = Contender { rank, shared: shared[index] }
    while count > 0 and best.shared >= depth {
      count -= 1
      rival = waiting[count]
      winner = min(best.rank, rival.rank)
      loser = max(best.rank, rival.rank)
      tree.parents[loser] = winner
      tree.shared[loser] = best.shared
      best = Contender { rank: winner, shared: rival.shared }
    }

    waiting[count] = best
    count += 1
  }

  // A fork's branches met two at a time, so some lost to a phrase that then lost at the same fork.
  for rank in 1..ranks.size {
    parent = tree.parents[rank]
    is_sibling = tree.shared[parent] == tree.shared[rank]
    tree.parents[rank] = if is_sibling { tree.parents[parent] } else { parent }
  }

  tree
}
