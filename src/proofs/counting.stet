// Lemmas on how many special names a pattern's path has.

part of pattern

spec fn special_count(path: [[u8]], readers: Readers) -> Int {
  path.count(name => is_special_spec(name, readers))
}

spec fn spelled_count(slots: [Slot<NamePattern>], readers: Readers) -> Int {
  slots.count(
    slot => slot is :fixed(name)
      and name.wildcards.size == 0
      and is_special_spec(name.blocks[0], readers)
  )
}

// The path has the special names that the slots spell out, and more just if a wildcard makes one.
spec fn count_tells(
  slots: [Slot<NamePattern>],
  path: [[u8]],
  captures: Captures,
  readers: Readers,
) -> Bool {
  special_count(path, readers) >= spelled_count(slots, readers)
    and (special_count(path, readers) > spelled_count(slots, readers))
      == any slot in slots { slot_carries_special_name(slot, captures, readers) }
}

proof fn written_count_tells(slots: [Slot<NamePattern>], captures: Captures, readers: Readers) {
  decreases slots.size
  claim count_tells(slots, written_path(slots, captures), captures, readers)

  if slots.last() is some(last) {
    written_count_tells(slots[..slots.size - 1], captures, readers)
    if last is :fixed(name) { block_is_written(name, 0, name.blocks[0].size, captures) }
  }
}

proof fn cut_name_is_written(
  slots: [Slot<u8>],
  name: [u8],
  end: Int,
  captures: Captures,
  style: Style,
) {
  require 0 <= end <= name.size, cuts_name(slots, name, end, captures, style)
  decreases slots.size
  claim style.is_same_name(written_name(slots, captures), name[..end])

  if slots.last() is some(last) {
    size = if last is :wildcard(wildcard) { piece_for(wildcard, captures).size } else { 1 }
    cut_name_is_written(slots[..slots.size - 1], name, end - size, captures, style)
  }
}

pub proof fn cut_path_is_written(
  slots: [Slot<NamePattern>],
  path: [[u8]],
  end: Int,
  captures: Captures,
  style: Style,
) {
  require 0 <= end <= path.size, cuts_path(slots, path, end, captures, style)
  decreases slots.size
  claim style.are_same_names(written_path(slots, captures), path[..end])

  if slots.last() is some(last) {
    size = if last is :wildcard(wildcard) { names_for(wildcard, captures).size } else { 1 }
    cut_path_is_written(slots[..slots.size - 1], path, end - size, captures, style)
    if last is :fixed(name) {
      cut_name_is_written(name.slots(), path[end - 1], path[end - 1].size, captures, style)
    }
  }
}

proof fn same_names_count_alike(a: [[u8]], b: [[u8]], style: Style, readers: Readers) {
  require style.are_same_names(a, b)
  decreases a.size
  claim special_count(a, readers) == special_count(b, readers)

  if a.size > 0 {
    last = a.size - 1
    same_names_count_alike(a[..last], b[..last], style, readers)
    special.case_is_ignored(a[last], b[last], readers)
  }
}

proof fn path_count_tells(pattern: Pattern, path: [[u8]], captures: Captures) {
  readers = readers_of_spec(path, pattern.style)

  require pattern.cuts(path, captures) or path == pattern.written(captures)

  claim count_tells(pattern.names.slots(), path, captures, readers)

  written_count_tells(pattern.names.slots(), captures, readers)
  if pattern.cuts(path, captures) {
    cut_path_is_written(pattern.names.slots(), path, path.size, captures, pattern.style)
    same_names_count_alike(pattern.written(captures), path, pattern.style, readers)
  }
}

proof fn blocks_count_alike(names: Template<NamePattern>, at: Size, readers: Readers) {
  require at < names.blocks.size
  decreases at
  claim spelled_count(names.slots_through(at), readers)
    == names.blocks[..at + 1].sum(block => block.count(name => spells_special_name(name, readers)))

  if at > 0 { blocks_count_alike(names, at - 1, readers) }
}
