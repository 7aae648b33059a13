// Takes the empty names, "." and ".." out of a path, by its text alone.

import ../style { Name, Style }

// If the first name after the path's start was ".", `with_dot` is `plain` with that put back.
pub data Cleaned { plain: Text, with_dot: Text? = none }

// Leaves the path alone if its start would change, or on Windows it begins `\\?\` or `\??\`.
pub fn cleaned(path: Str, style: Style) -> Cleaned {
  spec given = style.split_spec(path)
  spec given_start = style.start_of_spec(given)
  spec kept = without_detours_spec(given[given_start.size..])
  spec is_left_alone = style.is_long_path_spec(given)
    or style.is_nt_path_spec(given)
    or style.start_of_spec(given_start + kept) != given_start

  // The path is never moved to another root, host, drive or share.
  claim style.start_of_spec(style.split_spec(result.plain)) == given_start
  claim if result.with_dot is some(form) {
    style.start_of_spec(style.split_spec(form)) == given_start
  }

  claim if is_left_alone {
    result.plain == path
  } else {
    style.split_spec(result.plain) == given_start + kept
  }

  claim (result.with_dot is not none)
    == (not is_left_alone and given.get(given_start.size) is some("."))
  claim if result.with_dot is some(form) { style.split_spec(form) == given_start + [['.']] + kept }

  claim if style.ends_in_separator_spec(path) or given.last() is some("." | "..") {
    (is_left_alone or result.plain == "" or style.ends_in_separator_spec(result.plain))
      and (result.with_dot is not some(form) or style.ends_in_separator_spec(form))
  }

  names = style.split(path)
  if style.is_long_path(names) or style.is_nt_path(names) { return Cleaned { plain: path } }

  start = style.start_of(names)
  clean = start + without_detours(names[start.size..])
  if style.start_of(clean).size != start.size { return Cleaned { plain: path } }

  is_folder = style.ends_in_separator(path) or names.last() is some("." | "..")
  plain = style.join(clean, is_folder)
  if names.get(start.size) is not some(".") { return Cleaned { plain } }
  Cleaned { plain, with_dot: style.join(names[..start.size + 1] + clean[start.size..], is_folder) }
}

fn without_detours(names: [Name]) -> List<Name> {
  claim result == without_detours_spec(names)

  var kept = List<Name>()
  for name in names {
    if name == ".." and kept.last() is some(last) and last != ".." {
      kept.pop()
    } else if name is not "" | "." {
      kept.push(name)
    }
  }

  kept
}

// What's left of the names after a start.
spec fn without_detours_spec(names: [[u8]]) -> [[u8]] {
  // No name is made up, and a ".." is only left where there's nothing for it to undo.
  claim every name in result { names.has(name) and name != "" and name != "." }
  claim every at in 1..result.size { result[at] != ".." or result[at - 1] == ".." }

  last = names.last() else return []
  earlier = without_detours_spec(names[..names.size - 1])
  if last == "" or last == "." { return earlier }
  stays = last != ".." or earlier.size == 0 or earlier[earlier.size - 1] == ".."
  if stays { earlier + [last] } else { earlier[..earlier.size - 1] }
}
