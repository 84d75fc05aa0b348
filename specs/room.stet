// The limit on room, in the rule's own figures, so that the claims would notice a change to the
// code's.

part of room

// The bytes of some entries, with eight for each score.
spec fn size_of(entries: [Entry]) -> Int { entries.sum(entry => entry.phrase.size + 8) }

// Eight times that, plus 8 KB.
pub spec fn limit(entries: [Entry]) -> Int { 8 * size_of(entries) + 8 * 1024 }

// The bytes of the root's cell and one of padding, which a directory has even if no room is left.
pub const smallest_directory = 64
