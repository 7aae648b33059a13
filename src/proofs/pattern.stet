// Lemmas on what a pattern matches.

part of pattern

proof fn path_matcher_is_exact(names: Template<NamePattern>, path: [Name], style: Style) {
  require path.size <= Size.max_items()
  claim names.is_uniform_on(
    path,
    (pattern, name) => matches_name_spec(pattern, name, style),
    name => style.can_capture_name_spec(name),
  )
  claim accepts_path(names.slots(), path, path.size, style) == any spans: List<Span> {
    names.fits(
      path,
      spans,
      0,
      (pattern, name) => matches_name_spec(pattern, name, style),
      name => style.can_capture_name_spec(name),
    )
  }

  prove every block in names.blocks {
    every pattern in block {
      every name in path {
        if matches_name_spec(pattern, name, style) {
          style.can_capture_name_spec(name) == matches_capturable_names(pattern, style)
        }
      }
    }
  }

  template.accepts_just_what_fits(
    names,
    path,
    0,
    (pattern, name) => matches_name_spec(pattern, name, style),
    name => style.can_capture_name_spec(name),
  )
}

spec fn matches_capturable_names(pattern: NamePattern, style: Style) -> Bool {
  opaque
  has_capturable_bytes(pattern.slots(), style)
    and (pattern.wildcards.size > 0 or not style.is_navigation_spec(pattern.blocks[0]))
}

spec fn has_capturable_bytes(slots: [Slot<u8>], style: Style) -> Bool {
  every slot in slots {
    if slot is :fixed(byte) { style.can_capture_spec(byte) }
  }
}

// The names that one pattern matches are all capturable, or none of them is.
proof fn matched_names_are_alike(pattern: NamePattern, name: [u8], style: Style) {
  about matches_name_spec(pattern, name, style), matches_capturable_names(pattern, style)
  claim if matches_name_spec(pattern, name, style) {
    style.can_capture_name_spec(name) == matches_capturable_names(pattern, style)
  }

  if matches_name_spec(pattern, name, style) {
    matched_bytes_are_alike(pattern.slots(), name, name.size, style)
  }
}

pub proof fn matched_bytes_are_alike(slots: [Slot<u8>], name: [u8], end: Int, style: Style) {
  require 0 <= end <= name.size, accepts_bytes(slots, name, end, style)
  decreases slots.size
  claim has_capturable_bytes(slots, style)
    == every at in 0..end { style.can_capture_spec(name[at]) }

  if slots.size > 0 {
    earlier = slots[..slots.size - 1]
    prove every start in 0..end {
      if accepts_bytes(earlier, name, start, style) {
        has_capturable_bytes(earlier, style)
          == every at in 0..start { style.can_capture_spec(name[at]) }
      }
    } by {
      matched_bytes_are_alike(earlier, name, start, style)
    }
  }
}

// A name with no wildcard is the whole of one of the path's names. If no wildcard for many names
// comes before it, it's in the same place too. The laws on whole names and the index of folders
// both rest on this.
pub proof fn literal_is_matched_whole(
  slots: [Slot<NamePattern>],
  at: Int,
  literal: [u8],
  path: [[u8]],
  end: Int,
  style: Style,
) {
  require 0 <= at < slots.size, accepts_path(slots, path, end, style)
  require slots[at] is :fixed(own) and own.wildcards.size == 0 and own.blocks[0] == literal
  decreases slots.size

  is_found = any name in path { style.is_same_name(literal, name) }
  is_leading = every i in 0..at { slots[i] is :fixed(_) }
  is_in_place = at < path.size and style.is_same_name(literal, path[at])
  claim is_found
  claim if is_leading { is_in_place }

  earlier = slots[..slots.size - 1]
  if at < earlier.size {
    prove every start in 0..=end {
      if accepts_path(earlier, path, start, style) { is_found and (is_in_place or not is_leading) }
    } by {
      literal_is_matched_whole(earlier, at, literal, path, start, style)
    }
  } else if slots[at] is :fixed(name) {
    template.block_is_accepted(
      name,
      0,
      path[end - 1],
      path[end - 1].size,
      1,
      (a, b) => style.is_same_byte(a, b),
      byte => style.can_capture_spec(byte),
    )
  }
}
