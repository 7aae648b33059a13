// One side of a rule.

part proofs/pattern, proofs/captures, proofs/counting

import ../style { Name, Style }
import ./special { Readers, is_special_spec, is_special, readers_of_spec }
import ./template { Slot, Span, Template, accepts, block_start }

pub type NamePattern = Template<u8>

// Whether it's a wildcard and nothing else.
pub fn is_any_name(name: NamePattern) -> Bool {
  name.wildcards.size == 1 and name.blocks.all(block => block.is_empty())
}

// The wildcard for what a folder pattern's folder holds. No wildcard that's written has this name.
pub const folder_contents = ""

pub type Pattern { pub readonly style: Style, pub readonly names: Template<NamePattern> }
  claim are_well_formed(@names.slots(), @style)

pub fn Pattern.new(style: Style, take names: Template<NamePattern>) -> Pattern {
  proved require are_well_formed(names.slots(), style)

  Pattern { style, names }
}

pub type Reach = one_name | many_names

pub fn Pattern.wildcards(self) -> List<(Text, Reach)> {
  var found = List<(Text, Reach)>()
  for index, block in @names.blocks {
    for name in block {
      for wildcard in name.wildcards { found.push((wildcard, :one_name)) }
    }

    if @names.wildcards.get(index) is some(wildcard) { found.push((wildcard, :many_names)) }
  }

  found
}

// The names that each wildcard stands for. A wildcard inside one name has a list of one.
pub type Captures = Map<Text, List<Name>>

pub fn Pattern.matches(self, path: [Name]) -> Bool {
  claim result == @matches_spec(path)

  @find_spans(path) is not none
}

pub fn Pattern.capture(self, path: [Name]) -> Captures? {
  claim (result is not none) == @matches_spec(path)
  claim if result is some(found) { @cuts(path, found) }

  spans = try @find_spans(path)
  var captures = Captures(), end = 0
  for index, block in @names.blocks {
    invariant if index == 0 {
      end == 0
    } else {
      end == template.block_end(spans, index - 1, path.size)
        and cuts_path(@names.slots_through(index - 1), path, end, captures, @style)
    }

    start = block_start(spans, index)
    if index > 0 {
      spec before = captures
      add_capture(edit captures, @names.wildcards[index - 1], path[end..start])
      proof path_cut_is_kept(@names.slots_through(index - 1), path, end, before, captures, @style)
    }

    for offset, pattern in block {
      invariant cuts_path(@names.slots_up_to(index, offset), path, start + offset, captures, @style)

      spec before = captures
      capture_name(edit captures, pattern, path[start + offset], @style)
      proof path_cut_is_kept(
        @names.slots_up_to(index, offset),
        path,
        start + offset,
        before,
        captures,
        @style,
      )
    }

    end = start + block.size
  }

  captures
}

fn capture_name(edit captures: Captures, pattern: NamePattern, name: [u8], style: Style) {
  claim keeps_all(captures, old captures)
  claim cuts_name(pattern.slots(), name, name.size, captures, style)

  parts = find_parts(pattern, name, style) else panic("the whole path matched")
  for at, part in parts {
    invariant keeps_all(captures, old captures)
    invariant every i in 0..at { has_piece(captures, pattern.wildcards[i], name, parts[i]) }

    add_capture(edit captures, pattern.wildcards[at], [copy name[part.start..part.end]])
  }

  proof parts_cut_name(
    pattern,
    parts.size,
    pattern.blocks[parts.size].size,
    name,
    parts,
    captures,
    style,
  )
}

fn add_capture(edit captures: Captures, wildcard: Str, take names: List<Name>) {
  claim keeps_all(captures, old captures) and captures.get(wildcard) == names

  if captures.put(wildcard, names) is not none { panic("a pattern has each wildcard once") }
}

// For each byte of the path's text, up to the end of its last name, whether a wildcard captures it.
pub fn Pattern.captured_bytes(self, path: [Name]) -> List<Bool>? {
  spans = try @find_spans(path)
  var marks = path.map(name => List.filled(name.size, true))
  for index, block in @names.blocks {
    for offset, pattern in block {
      at = block_start(spans, index) + offset
      parts = find_parts(pattern, path[at], @style) else panic("the whole path matched")
      marks[at] = List.filled_by(path[at].size, i => parts.any(part => part.start <= i < part.end))
    }
  }

  marks.join([false])
}

fn Pattern.find_spans(self, path: [Name]) -> List<Span>? {
  claim (result is not none) == @matches_spec(path)

  proof path_matcher_is_exact(@names, path, @style)
  @names.find_spans(
    path,
    0,
    (pattern, name) => matches_name(pattern, name, @style),
    name => @style.can_capture_name(name),
  )
}

pub fn matches_name(pattern: NamePattern, name: [u8], style: Style) -> Bool {
  claim result == matches_name_spec(pattern, name, style)
  claim never panics
  claim terminates

  find_parts(pattern, name, style) is not none
}

// A name such as ".." is only matched by a pattern that spells it out.
fn find_parts(pattern: NamePattern, name: [u8], style: Style) -> List<Span>? {
  claim (result is not none) == matches_name_spec(pattern, name, style)

  proof template.accepts_just_what_fits(
    pattern,
    name,
    1,
    (a, b) => style.is_same_byte(a, b),
    byte => style.can_capture_spec(byte),
  )
  if not pattern.wildcards.is_empty() and style.is_navigation(name) { return none }
  pattern.find_spans(
    name,
    1,
    (a, b) => style.fold(a) == style.fold(b),
    byte => style.can_capture(byte),
  )
}

// Writes the captures into the pattern. It returns none if the pattern couldn't have captured them
// from the result: a piece has a byte that means something else here, or makes a name such as "..".
pub fn Pattern.fill(self, captures: Captures) -> List<Name>? {
  claim (result is not none) == @can_write(captures)
  claim if result is some(filled) { filled == @written(captures) }

  var path = List<Name>()
  for index, block in @names.blocks {
    invariant is_written(path, @names.slots_before(index), captures, @style)

    proof template.slots_start_with_block(@names, index)
    for offset, pattern in block {
      invariant is_written(path, @names.slots_up_to(index, offset), captures, @style)

      path.push(try fill_name(pattern, captures, @style))
    }

    if @names.wildcards.get(index) is some(wildcard) {
      names = captured_by(captures, wildcard)
      if not names.all(name => @style.can_capture_name(name)) { return none }
      path.extend(names)
    }
  }

  path
}

fn fill_name(pattern: NamePattern, captures: Captures, style: Style) -> Name? {
  claim (result is not none) == can_write_name(pattern, captures, style)
  claim if result is some(filled) { filled == written_name(pattern.slots(), captures) }

  proof block_is_written(pattern, 0, pattern.blocks[0].size, captures)
  var name = pattern.blocks[0]
  for index, wildcard in pattern.wildcards {
    invariant name == written_name(pattern.slots_through(index), captures)
    invariant has_capturable_pieces(pattern.slots_through(index), captures, style)

    proof template.slots_start_with_block(pattern, index)
    proof block_is_written(pattern, index + 1, pattern.blocks[index + 1].size, captures)
    [piece] = captured_by(captures, wildcard) else panic("a wildcard has one reach on both sides")
    if not piece.all(byte => style.can_capture(byte)) { return none }
    name.extend(piece)
    name.extend(pattern.blocks[index + 1])
  }

  if not pattern.wildcards.is_empty() and style.is_navigation(name) { none } else { name }
}

fn captured_by(captures: Captures, wildcard: Str) -> [Name] {
  captures.get(wildcard) else panic("a rule's sides have the same wildcards")
}

// Whether a wildcard stands for all or part of a special name, in a path that the pattern matched
// or wrote.
pub fn Pattern.carries_special_name(self, path: [Name]) -> Bool {
  claim every captures: Captures {
    if @cuts(path, captures) or path == @written(captures) {
      result == @carries_special_name_spec(path, captures)
    }
  } by {
    path_count_tells(self, path, captures)
  }

  readers = special.readers_of(path, @style)
  proof blocks_count_alike(@names, @names.wildcards.size, readers)
  count = path.count(name => is_special(name, readers))

  // Each name that the pattern spells out is one of the path's, so any more are a wildcard's.
  count > 0
    and count > @names.blocks.sum(block => block.count(name => spells_special_name(name, readers)))
}

fn spells_special_name(name: NamePattern, readers: Readers) -> Bool {
  name.wildcards.is_empty() and is_special(name.blocks[0], readers)
}

// What it means for a pattern to match a path.
pub spec fn Pattern.matches_spec(self, path: [[u8]]) -> Bool {
  accepts_path(@names.slots(), path, path.size, @style)
}

// It matches every path that the other does.
pub spec fn Pattern.includes(self, other: Pattern) -> Bool {
  every path: List<Name> {
    if other.matches_spec(path) { @matches_spec(path) }
  }
}

pub spec fn accepts_path(slots: [Slot<NamePattern>], path: [[u8]], end: Int, style: Style) -> Bool {
  accepts(
    slots,
    path,
    end,
    0,
    (pattern, name) => matches_name_spec(pattern, name, style),
    name => style.can_capture_name_spec(name),
  )
}

pub spec fn matches_name_spec(pattern: NamePattern, name: [u8], style: Style) -> Bool {
  opaque
  (pattern.wildcards.size == 0 or not style.is_navigation_spec(name))
    and accepts_bytes(pattern.slots(), name, name.size, style)
}

pub spec fn accepts_bytes(slots: [Slot<u8>], name: [u8], end: Int, style: Style) -> Bool {
  accepts(
    slots,
    name,
    end,
    1,
    (a, b) => style.is_same_byte(a, b),
    byte => style.can_capture_spec(byte),
  )
}

pub spec fn are_well_formed(slots: [Slot<NamePattern>], style: Style) -> Bool {
  every slot in slots {
    if slot is :fixed(name) { is_well_formed(name.slots(), style) }
  }
}

// A name spells out no separator, and no byte 0xff, which text never has.
pub spec fn is_well_formed(slots: [Slot<u8>], style: Style) -> Bool {
  every slot in slots {
    if slot is :fixed(byte) { byte != 0xff and not style.is_separator_spec(byte) }
  }
}

// The path is the pattern with exactly these pieces where its wildcards are.
pub spec fn Pattern.cuts(self, path: [[u8]], captures: Captures) -> Bool {
  cuts_path(@names.slots(), path, path.size, captures, @style)
}

spec fn cuts_path(
  slots: [Slot<NamePattern>],
  path: [[u8]],
  end: Int,
  captures: Captures,
  style: Style,
) -> Bool {
  if end < 0 or end > path.size { return false }
  last = slots.last() else return end == 0
  earlier = slots[..slots.size - 1]
  match last {
    :fixed(name) => end > 0
      and cuts_name(name.slots(), path[end - 1], path[end - 1].size, captures, style)
      and cuts_path(earlier, path, end - 1, captures, style)
    :wildcard(wildcard) => captures.get(wildcard) is some(names)
      and names.size <= end
      and path[end - names.size..end] == names
      and cuts_path(earlier, path, end - names.size, captures, style)
  }
}

spec fn cuts_name(
  slots: [Slot<u8>],
  name: [u8],
  end: Int,
  captures: Captures,
  style: Style,
) -> Bool {
  if end < 0 or end > name.size { return false }
  last = slots.last() else return end == 0
  earlier = slots[..slots.size - 1]
  match last {
    :fixed(byte) => end > 0
      and style.is_same_byte(byte, name[end - 1])
      and cuts_name(earlier, name, end - 1, captures, style)
    :wildcard(wildcard) => captures.get(wildcard) is some([piece])
      and piece.size <= end
      and name[end - piece.size..end] == piece
      and cuts_name(earlier, name, end - piece.size, captures, style)
  }
}

// The pattern's names, with each wildcard replaced by what it captured.
pub spec fn Pattern.written(self, captures: Captures) -> [[u8]] {
  written_path(@names.slots(), captures)
}

pub spec fn written_path(slots: [Slot<NamePattern>], captures: Captures) -> [[u8]] {
  last = slots.last() else return []
  earlier = written_path(slots[..slots.size - 1], captures)
  match last {
    :fixed(name) => earlier + [written_name(name.slots(), captures)]
    :wildcard(wildcard) => earlier + names_for(wildcard, captures)
  }
}

pub spec fn written_name(slots: [Slot<u8>], captures: Captures) -> [u8] {
  last = slots.last() else return []
  earlier = written_name(slots[..slots.size - 1], captures)
  match last {
    :fixed(byte) => earlier + [byte]
    :wildcard(wildcard) => earlier + piece_for(wildcard, captures)
  }
}

spec fn names_for(wildcard: Text, captures: Captures) -> [[u8]] { captures.get(wildcard) else [] }

spec fn piece_for(wildcard: Text, captures: Captures) -> [u8] {
  names_for(wildcard, captures).first() else []
}

// No piece would mean something else here.
pub spec fn Pattern.can_write(self, captures: Captures) -> Bool {
  can_write_path(@names.slots(), captures, @style)
}

pub spec fn can_write_path(slots: [Slot<NamePattern>], captures: Captures, style: Style) -> Bool {
  every slot in slots {
    match slot {
      :fixed(name) => can_write_name(name, captures, style)
      :wildcard(wildcard) => every name in names_for(wildcard, captures) {
        style.can_capture_name_spec(name)
      }
    }
  }
}

spec fn can_write_name(pattern: NamePattern, captures: Captures, style: Style) -> Bool {
  opaque
  has_capturable_pieces(pattern.slots(), captures, style)
    and (pattern.wildcards.size == 0
      or not style.is_navigation_spec(written_name(pattern.slots(), captures)))
}

spec fn has_capturable_pieces(slots: [Slot<u8>], captures: Captures, style: Style) -> Bool {
  every slot in slots {
    if slot is :wildcard(wildcard) {
      every byte in piece_for(wildcard, captures) { style.can_capture_spec(byte) }
    }
  }
}

// With these pieces, a wildcard stands for all or part of a name that's special in the path.
pub spec fn Pattern.carries_special_name_spec(self, path: [[u8]], captures: Captures) -> Bool {
  any slot in @names.slots() {
    slot_carries_special_name(slot, captures, readers_of_spec(path, @style))
  }
}

pub spec fn slot_carries_special_name(
  slot: Slot<NamePattern>,
  captures: Captures,
  readers: Readers,
) -> Bool {
  match slot {
    :fixed(name) =>
      name.wildcards.size > 0 and is_special_spec(written_name(name.slots(), captures), readers)
    :wildcard(wildcard) => any name in names_for(wildcard, captures) {
      is_special_spec(name, readers)
    }
  }
}
