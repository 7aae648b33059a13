// Lemmas on why looking up a path's folders finds every pattern that matches it.

part of folders

spec fn folder_at(path: [[u8]], depth: Int, style: Style) -> [[u8]] {
  require 0 <= depth <= path.size

  path[..depth].map(name => name.map(byte => style.fold(byte)))
}

// These are all in the index, and include those for the path's folder at each of the depths.
spec fn FolderIndex.has_found(self, found: [Size], path: [[u8]], depths: [Size]) -> Bool {
  is_indexed = every at in found {
    any _, listed in @patterns_in { listed.has(at) }
  }

  is_indexed and every depth in depths {
    if depth <= path.size and @patterns_in.get(folder_at(path, depth, @style)) is some(listed) {
      every at in listed { found.has(at) }
    }
  }
}

proof fn no_match_is_left_out(index: FolderIndex, patterns: [Ranked], found: [Size], path: [Name]) {
  require index.is_index_of(patterns, index.style), index.has_found(found, path, index.depths)
  claim are_candidates(found, patterns, path)

  prove every at, ranked in patterns {
    if ranked.pattern.matches(path) { found.has(at) }
  } by {
    matched_path_starts_with_folder(ranked.pattern, path)
  }
}

proof fn matched_path_starts_with_folder(pattern: Pattern, path: [Name]) {
  require pattern.matches(path)

  folder = folder_of_spec(pattern)
  claim folder.size <= path.size and folder_at(path, folder.size, pattern.style) == folder

  template.slots_start_with_block(pattern.names, 0)
  prove every at, name in pattern.names.blocks[0][..folder.size] {
    at < path.size and pattern.style.is_same_name(name.blocks[0], path[at])
  } by {
    literal_is_matched_whole(
      pattern.names.slots(),
      at,
      name.blocks[0],
      path,
      path.size,
      pattern.style,
    )
  }
}
