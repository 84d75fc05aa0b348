// A finished exact trie, which packing builds and a search reads.

part specs/packed

import ./directory { Directory }
import ./specs/lookups
import ./specs/model { Item }
import ./specs/subtrees
import ./storage { Storage, Subtree }

// There's no top if there are no phrases.
pub type Packed { pub readonly storage: Storage, pub readonly top: Top? }

pub data Top { root: Subtree, directory: Directory }

pub fn Packed.new(take store: Storage, take top: Top?) -> Packed { Packed { storage: store, top } }

pub fn Packed.size_in_bytes(self) -> Size {
  @storage.size_in_bytes() + (@top?.directory.size_in_bytes() else 0)
}
