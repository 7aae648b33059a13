// Takes the empty names, "." and ".." out of a path, by its text alone.

import ../style { Name, Style }

// Returns the path as it is if it begins with `\\?\` on Windows, or would gain a start.
pub fn cleaned(path: Str, style: Style) -> Text {
  names = style.split(path)
  if style == :windows and names is ["", "", "?", ..] { return path }

  start = start_size(names, style)
  rest = without_detours(names[start..])
  if start == 0 and start_size(rest, style) > 0 { return path }

  is_folder = style.ends_in_separator(path) or names.last() is some("." | "..")
  style.join(names[..start] + rest, is_folder)
}

// How many names make up the path's root, drive, share or scheme. Each leading separator ends an
// empty name, so "/" has one name, "file:///" has three, and `\\nas\code\` has four.
fn start_size(names: [Name], style: Style) -> Size {
  first = names.first() else return 0
  if not first.is_empty() and not first.has(':') { return 0 }
  if style == :windows and first is [letter, ':'] and letter.is_letter() { return 1 }

  var size = 1
  while size < names.size and names[size].is_empty() { size += 1 }
  is_share = style == :windows and first.is_empty() and size == 2
  if is_share { min(4, names.size) } else { size }
}

fn without_detours(names: [Name]) -> List<Name> {
  var kept = List<Name>()
  for name in names {
    if name == ".." and kept.last() is some(last) and last != ".." {
      kept.pop()
    } else if name is not "" | "." {
      kept.push(name)
    }
  }

  kept
}
