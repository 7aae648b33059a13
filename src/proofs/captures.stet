// Lemmas on the pieces that a pattern captures and writes.

part of pattern

spec fn keeps_all(captures: Captures, before: Captures) -> Bool {
  every wildcard: Text {
    if before.get(wildcard) is some(names) { captures.get(wildcard) == names }
  }
}

spec fn has_piece(captures: Captures, wildcard: Text, name: [u8], part: Span) -> Bool {
  part.start <= part.end <= name.size
    and captures.get(wildcard) is some([piece])
    and piece == name[part.start..part.end]
}

spec fn is_written(
  path: [[u8]],
  slots: [Slot<NamePattern>],
  captures: Captures,
  style: Style,
) -> Bool {
  path == written_path(slots, captures) and can_write_path(slots, captures, style)
}

proof fn parts_cut_name(
  pattern: NamePattern,
  at: Size,
  offset: Size,
  name: [u8],
  parts: [Span],
  captures: Captures,
  style: Style,
) {
  require at < pattern.blocks.size, offset <= pattern.blocks[at].size
  require pattern.fits(
    name,
    parts,
    1,
    (a, b) => style.is_same_byte(a, b),
    byte => style.can_capture_spec(byte),
  )
  require every i, part in parts { has_piece(captures, pattern.wildcards[i], name, part) }
  decreases (at, offset)
  claim cuts_name(
    pattern.slots_up_to(at, offset),
    name,
    block_start(parts, at) + offset,
    captures,
    style,
  )

  if offset > 0 {
    parts_cut_name(pattern, at, offset - 1, name, parts, captures, style)
  } else if at > 0 {
    parts_cut_name(pattern, at - 1, pattern.blocks[at - 1].size, name, parts, captures, style)
  }
}

proof fn name_cut_is_kept(
  slots: [Slot<u8>],
  name: [u8],
  end: Int,
  before: Captures,
  captures: Captures,
  style: Style,
) {
  require keeps_all(captures, before), cuts_name(slots, name, end, before, style)
  decreases slots.size
  claim cuts_name(slots, name, end, captures, style)

  if slots.last() is some(last) {
    size = if last is :wildcard(wildcard) { piece_for(wildcard, before).size } else { 1 }
    name_cut_is_kept(slots[..slots.size - 1], name, end - size, before, captures, style)
  }
}

proof fn path_cut_is_kept(
  slots: [Slot<NamePattern>],
  path: [[u8]],
  end: Int,
  before: Captures,
  captures: Captures,
  style: Style,
) {
  require keeps_all(captures, before), cuts_path(slots, path, end, before, style)
  decreases slots.size
  claim cuts_path(slots, path, end, captures, style)

  if slots.last() is some(last) {
    size = if last is :wildcard(wildcard) { names_for(wildcard, before).size } else { 1 }
    path_cut_is_kept(slots[..slots.size - 1], path, end - size, before, captures, style)
    if last is :fixed(name) {
      name_cut_is_kept(name.slots(), path[end - 1], path[end - 1].size, before, captures, style)
    }
  }
}

proof fn block_is_written(pattern: NamePattern, at: Size, size: Size, captures: Captures) {
  require at < pattern.blocks.size, size <= pattern.blocks[at].size
  decreases size
  claim written_name(pattern.slots_up_to(at, size), captures)
    == written_name(pattern.slots_before(at), captures) + pattern.blocks[at][..size]

  if size > 0 { block_is_written(pattern, at, size - 1, captures) }
}

pub proof fn written_names_have_no_separator(
  slots: [Slot<NamePattern>],
  captures: Captures,
  style: Style,
) {
  require are_well_formed(slots, style), can_write_path(slots, captures, style)
  decreases slots.size
  claim every name in written_path(slots, captures) { not style.has_separator(name) }

  if slots.last() is some(last) {
    written_names_have_no_separator(slots[..slots.size - 1], captures, style)
    if last is :fixed(name) { written_name_has_no_separator(name.slots(), captures, style) }
  }
}

proof fn written_name_has_no_separator(slots: [Slot<u8>], captures: Captures, style: Style) {
  require is_well_formed(slots, style), has_capturable_pieces(slots, captures, style)
  decreases slots.size
  claim not style.has_separator(written_name(slots, captures))

  if slots.size > 0 {
    written_name_has_no_separator(slots[..slots.size - 1], captures, style)
  }
}
