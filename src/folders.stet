// Looks patterns up by the folder that each starts with, so that those in other folders cost
// nothing. A pattern's folder is the names that it spells out, up to its first with a wildcard.

part proofs/folders

import ../style { Name, Style }
import ./pattern { Pattern, literal_is_matched_whole }
import ./specificity { Ranked, are_candidates }
import ./template

// Its letters are folded.
type Folder = List<Name>

pub type FolderIndex {
  style: Style,
  // Each number of names that some pattern's folder has.
  depths: List<Size>,
  // The positions of the patterns that have each folder.
  patterns_in: Map<Folder, List<Size>>,
  // For the same folders, those whose own lies further down.
  patterns_below: Map<Folder, List<Size>>,
}

pub fn FolderIndex.new(patterns: [Ranked], style: Style) -> FolderIndex {
  proved require every ranked in patterns { ranked.pattern.style == style }
  claim result.is_index_of(patterns, style)

  folders = patterns.map(ranked => folder_of(ranked.pattern))
  var depths = List<Size>(), patterns_in = Map<Folder, List<Size>>()
  for at, folder in folders {
    invariant every _, listed in patterns_in {
      every position in listed { position < at }
    }

    invariant every i in 0..at {
      depths.has(folders[i].size) and patterns_in.get(folders[i]) is some(listed) and listed.has(i)
    }

    depths.push_unique(folder.size)
    patterns_in.get_or_insert(folder, []).push(at)
  }

  var patterns_below = Map<Folder, List<Size>>()
  for at, folder in folders {
    for depth in depths {
      if depth < folder.size and patterns_in.has(folder[..depth]) {
        patterns_below.get_or_insert(folder[..depth], []).push(at)
      }
    }
  }

  FolderIndex { style, depths, patterns_in, patterns_below }
}

fn folder_of(pattern: Pattern) -> Folder {
  claim result == folder_of_spec(pattern)

  names = pattern.names.blocks[0]
  depth = names.find_where(name => not name.wildcards.is_empty()) else names.size
  names[..depth].map(name => name.blocks[0].map(byte => pattern.style.fold(byte)))
}

// The patterns whose folders the path starts with, in no particular order.
pub fn FolderIndex.candidates(self, path: [Name]) -> List<Size> {
  claim every patterns: List<Ranked> {
    if @is_index_of(patterns, @style) { are_candidates(result, patterns, path) }
  } by {
    no_match_is_left_out(self, patterns, result, path)
  }

  var found = List<Size>()
  for at, depth in @depths {
    invariant @has_found(found, path, @depths[..at])

    if depth > path.size { continue }
    folder = path[..depth].map(name => name.map(byte => @style.fold(byte)))
    if @patterns_in.get(folder) is some(listed) { found.extend(listed) }
  }

  found
}

// The patterns that could share a path with this one, which has to be among them, in order.
pub fn FolderIndex.neighbors(self, pattern: Pattern) -> List<Size> {
  folder = folder_of(pattern)
  var found = @candidates(folder)
  if @patterns_below.get(folder) is some(listed) { found.extend(listed) }
  found.sort()
  found
}

pub spec fn FolderIndex.is_index_of(self, patterns: [Ranked], style: Style) -> Bool {
  opaque
  @style == style
    and (every _, listed in @patterns_in {
      every at in listed { at < patterns.size }
    })
    and every at, ranked in patterns {
      folder = folder_of_spec(ranked.pattern)
      ranked.pattern.style == style
        and @depths.has(folder.size)
        and @patterns_in.get(folder) is some(listed)
        and listed.has(at)
    }
}

spec fn folder_of_spec(pattern: Pattern) -> [[u8]] {
  names = pattern.names.blocks[0]
  depth = names.find_where(name => name.wildcards.size > 0) else names.size
  names[..depth].map(name => name.blocks[0].map(byte => pattern.style.fold(byte)))
}
