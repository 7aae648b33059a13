// Reads patterns, and checks that the two sides of a rule fit together.

part proofs/syntax

import ./pattern {
  Captures, NamePattern, Pattern, can_write_path, written_name, written_path, accepts_bytes,
  matches_name_spec, accepts_path, are_well_formed, cut_path_is_written, folder_contents,
  is_well_formed, slot_carries_special_name,
}
import ../style { Name, Style }
import ./special { Readers, is_special_spec, readers_of_spec }
import ./template { Slot, Template }

// What's wrong with a rule. A case that holds text names a wildcard.
pub type Mistake =
  | empty_pattern
  | unpaired_bracket
  | bad_name(Text)
  | many_inside_name(Text)
  | adjacent_wildcards
  | repeated(Text)
  | on_one_side(Text)
  | many_on_one_side(Text)
  | folder_on_one_side

Mistake is Shown {
  fn text(self) -> Text {
    match self {
      :empty_pattern => "a pattern is empty"
      :unpaired_bracket => "a < or > has no partner (write << or >> for the character itself)"
      :bad_name(name) => "the wildcard <{name}> needs a name made of letters, digits and _"
      :many_inside_name(name) =>
        "<{name}...> stands for whole folders, so it can't be part of a name"
      :adjacent_wildcards => "nothing marks where one wildcard ends and the next begins"
      :repeated(name) => "<{name}> is used twice in one pattern"
      :on_one_side(name) => "<{name}> is on one side only"
      :many_on_one_side(name) => "<{name}> has ... on one side only"
      :folder_on_one_side => "only one side ends in a separator"
    }
  }
}

const name_characters = ascii_set_where(c => c is 'a'..='z' | 'A'..='Z' | '0'..='9' | '_')

pub fn parse(text: Str, style: Style) -> Pattern fails Mistake {
  claim if succeeds { result.style == style and spells(text, result) }

  if text.is_empty() { fail :empty_pattern }

  var names = parse_names(style.split(text))
  proof parsed_names_are_well_formed(names.slots(), text, style)
  if style.ends_in_separator(text) { add_wildcard(edit names, folder_contents) }

  pattern = Pattern(style, names)
  var seen = Set<Text>()
  for (wildcard, _) in pattern.wildcards() {
    if seen.has(wildcard) { fail :repeated(wildcard) }
    seen.add(wildcard)
  }

  pattern
}

fn parse_names(texts: [Name]) -> Template<NamePattern> fails Mistake {
  claim if succeeds { result.slots().map(slot => spelling_of(slot)) == texts }

  var names = Template<NamePattern>.new()
  for text in texts {
    if many_wildcard(text) is some(wildcard) {
      add_wildcard(edit names, wildcard_name(wildcard))
    } else {
      names.push(parse_name(text))
    }
  }

  names
}

// Returns "dirs" for "<dirs...>".
fn many_wildcard(name: [u8]) -> [u8]? {
  claim if result is some(wildcard) { name == ['<'] + wildcard + "...>" }

  inside = try (try name.strip_prefix("<")).strip_suffix("...>")
  if inside.has('<') or inside.has('>') { none } else { inside }
}

fn parse_name(text: [u8]) -> NamePattern fails Mistake {
  claim if succeeds { name_spelling(result.slots()) == text }

  var name = NamePattern.new(), rest = text
  while rest.first() is some(byte) {
    decreases rest.size
    invariant name_spelling(name.slots()) + rest == text

    if byte is not '<' | '>' {
      name.push(byte)
      rest = rest[1..]
    } else if rest.get(1) == byte {
      name.push(byte)
      rest = rest[2..]
    } else {
      if byte == '>' { fail :unpaired_bracket }
      end = rest.find('>') else fail :unpaired_bracket
      inside = rest[1..end]
      if inside.strip_suffix("...") is some(many) { fail :many_inside_name(wildcard_name(many)) }
      add_wildcard(edit name, wildcard_name(inside))
      rest = rest[end + 1..]
    }
  }

  name
}

fn wildcard_name(text: [u8]) -> Text fails Mistake {
  claim if succeeds { result == text }

  name = text.utf8_lossy()
  if text.is_empty() or not text.all(byte => name_characters.has(byte)) { fail :bad_name(name) }
  name
}

fn add_wildcard<T: Owned>(edit template: Template<T>, name: Str) fails Mistake {
  if template.ends_in_wildcard() { fail :adjacent_wildcards }
  template.push_wildcard(name)
}

// Each side is written from what the other captured, so they need the same wildcards.
pub fn check_pair(left: Pattern, right: Pattern) fails Mistake {
  check_has_wildcards_of(left, right)
  check_has_wildcards_of(right, left)
}

fn check_has_wildcards_of(pattern: Pattern, other: Pattern) fails Mistake {
  reaches = Map.of_pairs(pattern.wildcards())
  for (wildcard, reach) in other.wildcards() {
    own_reach = reaches.get(wildcard) else {
      fail if wildcard == folder_contents { :folder_on_one_side } else { :on_one_side(wildcard) }
    }

    if own_reach != reach { fail :many_on_one_side(wildcard) }
  }
}

// Writing the pattern out again gives the text's names, and a final separator for a folder.
pub spec fn spells(text: [u8], pattern: Pattern) -> Bool {
  opaque
  names = pattern.style.split_spec(text)
  slots = pattern.names.slots()
  is_complete = if pattern.style.ends_in_separator_spec(text) {
    slots.size == names.size + 1
      and slots[names.size] is :wildcard(last)
      and last == folder_contents
  } else {
    slots.size == names.size
  }

  is_complete and every at, name in names { spelling_of(slots[at]) == name }
}

spec fn spelling_of(slot: Slot<NamePattern>) -> [u8] {
  match slot {
    :fixed(name) => name_spelling(name.slots())
    :wildcard(wildcard) => ['<'] + wildcard.bytes + "...>"
  }
}

spec fn name_spelling(slots: [Slot<u8>]) -> [u8] {
  last = slots.last() else return []
  name_spelling(slots[..slots.size - 1]) + match last {
    :fixed(byte) => if byte is '<' | '>' { [byte, byte] } else { [byte] }
    :wildcard(wildcard) => ['<'] + wildcard.bytes + ['>']
  }
}

// It has no wildcard, and no doubled bracket.
pub spec fn is_plain(text: [u8]) -> Bool { not text.has('<') and not text.has('>') }

// The path is in `folder`, and after that has no "", "." or ".." but those that `later` lists.
pub spec fn stays_in(folder: [[u8]], later: [[u8]], path: [[u8]], style: Style) -> Bool {
  folder.is_prefix_of(path) and every at in folder.size..path.size {
    not style.is_navigation_spec(path[at]) or later.has(path[at])
  }
}

// The text has each of the path's special names, apart from any with a bracket.
pub spec fn has_special_names_of(text: [u8], path: [[u8]], style: Style) -> Bool {
  every name in path {
    if is_special_spec(name, readers_of_spec(path, style)) and is_plain(name) {
      any spelled in style.split_spec(text) { style.is_same_name(spelled, name) }
    }
  }
}
