// Splits a prefix tree into paths by score.
//
// Wherever the tree forks, the branch with the best phrase carries the path on, and each of the
// other branches starts a path of its own. So there's one path for each phrase. Its parent is the
// path that it branches off, whose phrase always ranks higher.
//
// Nothing here recurses, since paths can nest as deeply as there are phrases.

pub data Phrase { bytes: [u8], score: Int }

// A path has the same index as its phrase. Children are linked in alphabetical order.
pub data Branch {
  shared: Size = 0,  // How many bytes its phrase has in common with its parent's.
  parent: Size? = none,
  first_child: Size? = none,
  next_sibling: Size? = none,
}

pub data Tree { root: Size, branches: List<Branch> }

// A fork that may still get more branches. The best phrase of each branch so far is on a stack of
// contenders, from `first` on.
type Fork { depth: Size, first: Size }

// The phrases have to be in alphabetical order, with none listed twice.
pub fn split(phrases: [Phrase]) -> Tree {
  require not phrases.is_empty()

  var branches = List.filled(phrases.size, Branch {})
  var forks = List<Fork>(), contenders = List<Size>()
  for index, phrase in phrases {
    contenders.push(index)

    // No later phrase passes through a fork that's deeper than this. After the last, all are done.
    depth = phrases.get(index + 1).map(next => phrase.bytes.common_prefix(next.bytes).size) else -1
    while forks.last() is some(fork) and fork.depth > depth {
      decreases forks.size

      settle(fork, phrases, edit contenders, edit branches)
      forks.pop()
    }

    if depth > (forks.last()?.depth else -1) {
      forks.push(Fork { depth, first: contenders.size - 1 })
    }
  }

  link_children(edit branches)
  Tree { root: contenders[0], branches }
}

// Leaves only the best of a fork's contenders, and makes it the parent of the others.
fn settle(fork: Fork, phrases: [Phrase], edit contenders: List<Size>, edit branches: [Branch]) {
  var best = contenders[fork.first]
  for rival in contenders[fork.first + 1..] {
    // A tie goes to the earlier one, which is first in the alphabet.
    if phrases[rival].score > phrases[best].score { best = rival }
  }

  for rival in contenders[fork.first..] {
    if rival != best {
      branches[rival] = Branch { shared: fork.depth, parent: best }
    }
  }

  contenders.truncate(fork.first)
  contenders.push(best)
}

fn link_children(edit branches: [Branch]) {
  for child in reverse 0..branches.size {
    parent = branches[child].parent else continue
    branches[child].next_sibling = branches[parent].first_child
    branches[parent].first_child = child
  }
}

// Lists every path just after its descendants, with siblings in alphabetical order.
pub fn Tree.bottom_up(self) -> List<Size> {
  // This walks down from the root, last child first, which is the same order backward.
  var order = List<Size>(), waiting: List<Size> = [@root]
  for _ in @branches {
    index = waiting.pop() else panic("every path descends from the root")
    order.push(index)
    for child in @children(index) { waiting.push(child) }
  }

  order.reverse()
  order
}

pub type Children { branches: [Branch], upcoming: Size? }

// The paths that branch off this one, in alphabetical order.
pub fn Tree.children(self, parent: Size) -> Children {
  Children { branches: @branches, upcoming: @branches[parent].first_child }
}

pub Children is Iterator {
  fn next(edit self) -> Size? {
    child = try @upcoming
    @upcoming = @branches[child].next_sibling
    child
  }
}
