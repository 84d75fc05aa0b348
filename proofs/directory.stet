// Lemmas for the claims about the directory.

part of directory

proof fn each_cell_is_sound(
  directory: Directory,
  store: Storage,
  all: [Item],
  typed: [u8],
  depth: Int,
) {
  require directory.is_sound(store, all), model.has_no_end_key(typed), 0 <= depth <= typed.size
  decreases depth

  claim if directory.cell_for(typed, depth) is some(at) {
    directory.is_sound_from(store, all, at, typed[..depth])
  }

  if depth > 0 { each_cell_is_sound(directory, store, all, typed, depth - 1) }
}

pub proof fn the_last_stop_is_right(
  directory: Directory,
  store: Storage,
  all: [Item],
  typed: [u8],
  subtree: Subtree,
  depth: Int,
) {
  require directory.is_sound(store, all), model.has_no_end_key(typed)
  require directory.is_last_stop(typed, subtree, depth)

  claim is_right_lookup(store, all, typed, subtree, depth)

  each_cell_is_sound(directory, store, all, typed, depth)
}
