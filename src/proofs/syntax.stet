// What a pattern's text says about the pattern, and about the paths that it matches.

part of syntax

proof fn parsed_names_are_well_formed(slots: [Slot<NamePattern>], text: [u8], style: Style) {
  require is_utf8(text), slots.map(slot => spelling_of(slot)) == style.split_spec(text)
  claim are_well_formed(slots, style)

  names_lack_byte(style, text, 0xff)
  prove every at, slot in slots {
    if slot is :fixed(name) { is_well_formed(name.slots(), style) }
  } by {
    prove spelling_of(slot) == style.split_spec(text)[at]
    if slot is :fixed(own) { spelling_has_fixed_bytes(own.slots()) }
  }
}

proof fn names_lack_byte(style: Style, text: [u8], byte: u8) {
  require not text.has(byte)
  decreases text.size
  claim every name in style.split_spec(text) { not name.has(byte) }

  if text.find_where(each => style.is_separator_spec(each)) is some(end) {
    names_lack_byte(style, text[end + 1..], byte)
  }
}

proof fn spelling_has_fixed_bytes(slots: [Slot<u8>]) {
  decreases slots.size
  claim every slot in slots {
    if slot is :fixed(byte) { name_spelling(slots).has(byte) }
  }

  if slots.size > 0 { spelling_has_fixed_bytes(slots[..slots.size - 1]) }
}

proof fn plain_slots_are_fixed(slots: [Slot<u8>]) {
  require is_plain(name_spelling(slots))
  decreases slots.size
  claim identical(slots, name_spelling(slots).map(byte => Slot<u8>.fixed(byte)))

  if slots.size > 0 { plain_slots_are_fixed(slots[..slots.size - 1]) }
}

// Each plain name is one of the path's, and those that start the pattern start the path.
proof fn plain_slot_is_matched_whole(
  slots: [Slot<NamePattern>],
  at: Int,
  path: [[u8]],
  style: Style,
) {
  require 0 <= at < slots.size, is_plain(spelling_of(slots[at]))
  require accepts_path(slots, path, path.size, style)

  text = spelling_of(slots[at])
  claim any name in path { style.is_same_name(text, name) }
  claim if every i in 0..at { is_plain(spelling_of(slots[i])) } {
    at < path.size and style.is_same_name(text, path[at])
  }

  if slots[at] is :fixed(name) {
    plain_slots_are_fixed(name.slots())
    pattern.literal_is_matched_whole(slots, at, text, path, path.size, style)
  }
}

pub proof fn plain_names_are_matched_whole(text: [u8], pattern: Pattern, path: [[u8]]) {
  style = pattern.style

  require spells(text, pattern), pattern.matches_spec(path)

  claim every at, name in style.split_spec(text) {
    if is_plain(name) {
      any whole in path { style.is_same_name(name, whole) }
    }
  } by {
    plain_slot_is_matched_whole(pattern.names.slots(), at, path, style)
  }
}

pub proof fn plain_folder_starts_path(folder: [u8], text: [u8], pattern: Pattern, path: [u8]) {
  names = pattern.style.split_spec(path)

  require spells(text, pattern), pattern.matches_spec(names)
  require folder.is_prefix_of(text), is_plain(folder), pattern.style.ends_in_separator_spec(folder)

  claim pattern.style.canonical(folder).is_prefix_of(pattern.style.canonical(path))

  last = folder.size - 1
  folders = pattern.style.split_spec(folder)
  style.names_after_separator(pattern.style, folder[..last], folder[last], text[folder.size..])
  names_lack_byte(pattern.style, folder, '<')
  names_lack_byte(pattern.style, folder, '>')
  prove every at, name in folders {
    at < names.size and pattern.style.is_same_name(name, names[at])
  } by {
    plain_slot_is_matched_whole(pattern.names.slots(), at, names, pattern.style)
  }

  style.canonical_by_names(pattern.style, path, folder)
}

proof fn plain_name_is_written_as_spelled(slots: [Slot<u8>], captures: Captures) {
  require is_plain(name_spelling(slots))
    or (is_plain(written_name(slots, captures)) and every slot in slots { slot is :fixed(_) })
  decreases slots.size
  claim written_name(slots, captures) == name_spelling(slots)

  if slots.size > 0 {
    plain_name_is_written_as_spelled(slots[..slots.size - 1], captures)
  }
}

proof fn plain_slots_start_written_path(
  slots: [Slot<NamePattern>],
  folder: [[u8]],
  later: [[u8]],
  captures: Captures,
  style: Style,
) {
  require folder.size <= slots.size, can_write_path(slots, captures, style)
  require every at, name in folder { is_plain(name) and spelling_of(slots[at]) == name }
  require every at in folder.size..slots.size {
    slots[at] is :wildcard(_) or later.has(spelling_of(slots[at]))
  }

  decreases slots.size
  claim stays_in(folder, later, written_path(slots, captures), style)
  claim if folder.size == slots.size { written_path(slots, captures) == folder }

  if slots.size == 0 { return }
  earlier = slots[..slots.size - 1]
  is_in_folder = folder.size == slots.size
  if is_in_folder {
    plain_slots_start_written_path(earlier, folder[..earlier.size], later, captures, style)
  } else {
    plain_slots_start_written_path(earlier, folder, later, captures, style)
  }

  if slots[earlier.size] is :fixed(name)
      and (is_in_folder or style.is_navigation_spec(written_name(name.slots(), captures))) {
    plain_name_is_written_as_spelled(name.slots(), captures)
  }
}

pub proof fn plain_folder_holds_written_path(
  folder: [u8],
  rest: [u8],
  pattern: Pattern,
  captures: Captures,
) {
  require spells(folder + rest, pattern), pattern.can_write(captures)
  require is_plain(folder), pattern.style.ends_in_separator_spec(folder)

  folders = pattern.style.split_spec(folder)
  later = pattern.style.split_spec(rest)
  claim stays_in(folders, later, pattern.written(captures), pattern.style)

  last = folder.size - 1
  style.names_after_separator(pattern.style, folder[..last], folder[last], rest)
  names_lack_byte(pattern.style, folder, '<')
  names_lack_byte(pattern.style, folder, '>')
  plain_slots_start_written_path(pattern.names.slots(), folders, later, captures, pattern.style)
}

proof fn special_name_has_a_slot(
  slots: [Slot<NamePattern>],
  captures: Captures,
  name: [u8],
  readers: Readers,
) {
  require written_path(slots, captures).has(name), is_special_spec(name, readers), is_plain(name)
  require every slot in slots { not slot_carries_special_name(slot, captures, readers) }
  decreases slots.size
  claim any slot in slots { spelling_of(slot) == name }

  earlier = slots[..slots.size - 1]
  if written_path(earlier, captures).has(name) {
    special_name_has_a_slot(earlier, captures, name, readers)
  } else if slots[earlier.size] is :fixed(last) {
    plain_name_is_written_as_spelled(last.slots(), captures)
  }
}

pub proof fn written_special_names_are_spelled(text: [u8], pattern: Pattern, captures: Captures) {
  path = pattern.written(captures)

  require spells(text, pattern), not pattern.carries_special_name_spec(path, captures)

  claim has_special_names_of(text, path, pattern.style)

  readers = readers_of_spec(path, pattern.style)
  prove every name in path {
    if is_special_spec(name, readers) and is_plain(name) {
      pattern.style.split_spec(text).has(name)
    }
  } by {
    special_name_has_a_slot(pattern.names.slots(), captures, name, readers)
  }
}

pub proof fn cut_special_names_are_spelled(
  text: [u8],
  pattern: Pattern,
  path: [[u8]],
  captures: Captures,
) {
  require spells(text, pattern), pattern.cuts(path, captures)
  require not pattern.carries_special_name_spec(path, captures)
  claim has_special_names_of(text, path, pattern.style)

  readers = readers_of_spec(path, pattern.style)
  written = pattern.written(captures)
  cut_path_is_written(pattern.names.slots(), path, path.size, captures, pattern.style)
  prove readers_of_spec(written, pattern.style) == readers
  written_special_names_are_spelled(text, pattern, captures)
  prove every at, name in path {
    if is_special_spec(name, readers) and is_plain(name) {
      is_special_spec(written[at], readers) and is_plain(written[at])
    }
  } by {
    special.case_is_ignored(written[at], name, readers)
  }
}
