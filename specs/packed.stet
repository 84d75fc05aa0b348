// What an exact trie holds, and what a search relies on it to be.

part of packed

pub spec fn Packed.items(self) -> [Item] {
  opaque

  if @top is some(top) { subtrees.items(@storage, top.root) } else { [] }
}

// All that the proofs of the search rely on. That packing gives such a trie is only tested.
pub spec fn Packed.is_sound(self) -> Bool {
  opaque

  top = @top else return true
  subtrees.is_ordered(@storage, top.root)
    and lookups.is_spelled(@storage, @items(), top.root, 0)
    and top.directory.is_sound(@storage, @items())
}
