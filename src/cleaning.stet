// Takes the empty names, "." and ".." out of a path, by its text alone.

import ../style { Name, Style, is_drive, is_url, names_a_drive, names_a_url }

// If the first name after the path's start was ".", `with_dot` is `plain` with that put back.
pub data Cleaned { plain: Text, with_dot: Text? = none }

// Leaves the path alone if its start would change, or on Windows it begins `\\?\` or `\??\`.
pub fn cleaned(path: Str, style: Style) -> Cleaned {
  spec given = style.names_in(path)
  spec given_start = start_of(given, style)
  spec kept = resolved(given[given_start.size..])
  spec is_left_alone = (style == :windows and given is ["", "", "?", ..] | ["", "??", ..])
    or start_of(given_start + kept, style) != given_start

  // The path is never moved to another root, host, drive or share.
  claim start_of(style.names_in(result.plain), style) == given_start
  claim if result.with_dot is some(form) { start_of(style.names_in(form), style) == given_start }

  claim if is_left_alone {
    result.plain == path
  } else {
    style.names_in(result.plain) == given_start + kept
  }

  claim (result.with_dot is not none)
    == (not is_left_alone and given.get(given_start.size) is some("."))
  claim if result.with_dot is some(form) { style.names_in(form) == given_start + [['.']] + kept }

  claim if style.has_final_separator(path) or given.last() is some("." | "..") {
    (is_left_alone or result.plain == "" or style.has_final_separator(result.plain))
      and (result.with_dot is not some(form) or style.has_final_separator(form))
  }

  names = style.split(path)
  if style == :windows and names is ["", "", "?", ..] | ["", "??", ..] {
    return Cleaned { plain: path }
  }

  start = start_size(names, style)
  clean = names[..start] + without_detours(names[start..])
  if start_size(clean, style) != start { return Cleaned { plain: path } }

  is_folder = style.ends_in_separator(path) or names.last() is some("." | "..")
  plain = style.join(clean, is_folder)
  if names.get(start) is not some(".") { return Cleaned { plain } }
  Cleaned { plain, with_dot: style.join(names[..start + 1] + clean[start..], is_folder) }
}

// How many names make up the path's root, along with any host, share and drive after that.
fn start_size(names: [Name], style: Style) -> Size {
  claim result == start_of(names, style).size

  var size = root_size(names, style)
  if size == 2 and is_url(names) { size = min(3, names.size) }
  if style == :windows
      and names is ["", "", ".", device, ..]
      and device.equals_no_case_ascii("unc") {
    size = min(6, names.size)
  }

  if names.get(size) is some(next) and is_drive(next) { size + 1 } else { size }
}

// How many names make up the path's root, drive, share or scheme. Each leading separator ends an
// empty name, so "/" has one name, "file:///" has three, and `\\nas\code\` has four.
fn root_size(names: [Name], style: Style) -> Size {
  claim result == root_of(names, style).size

  first = names.first() else return 0
  if not first.is_empty() and not first.has(':') { return 0 }
  if style == :windows and is_drive(first) { return 1 }

  var size = 1
  while size < names.size and names[size].is_empty() { size += 1 }
  is_share = style == :windows and first.is_empty() and size == 2
  if is_share { min(4, names.size) } else { size }
}

fn without_detours(names: [Name]) -> List<Name> {
  claim result == resolved(names)

  var kept = List<Name>()
  for name in names {
    if name == ".." and kept.last() is some(last) and last != ".." {
      kept.pop()
    } else if name is not "" | "." {
      kept.push(name)
    }
  }

  kept
}

spec fn start_of(names: [[u8]], style: Style) -> [[u8]] {
  claim result.is_prefix_of(names)

  root = root_of(names, style)
  has_host = names_a_url(names) and names.size >= 3 and names[1] == "" and names[2] != ""
  has_share =
    style == :windows and names is ["", "", ".", device, ..] and device.lower_ascii() == "unc"
  size = if has_host { 3 } else if has_share { min(6, names.size) } else { root.size }
  has_drive = size < names.size and names_a_drive(names[size])
  if has_drive { names[..size + 1] } else { names[..size] }
}

spec fn root_of(names: [[u8]], style: Style) -> [[u8]] {
  claim result.is_prefix_of(names)

  first = names.first() else return []
  is_share = names.size >= 3 and first == "" and names[1] == "" and names[2] != ""
  if style == :windows and names_a_drive(first) { return [first] }
  if style == :windows and is_share { return names.first_items(4) }
  if first != "" and not first.has(':') { return [] }
  empty_count = names[1..].find_where(name => name != "") else return names
  names[..1 + empty_count]
}

// What's left of the names after a start.
spec fn resolved(names: [[u8]]) -> [[u8]] {
  // No name is made up, and a ".." is only left where there's nothing for it to undo.
  claim every name in result { names.has(name) and name != "" and name != "." }
  claim every at in 1..result.size { result[at] != ".." or result[at - 1] == ".." }

  last = names.last() else return []
  earlier = resolved(names[..names.size - 1])
  if last == "" or last == "." { return earlier }
  stays = last != ".." or earlier.size == 0 or earlier[earlier.size - 1] == ".."
  if stays { earlier + [last] } else { earlier[..earlier.size - 1] }
}
