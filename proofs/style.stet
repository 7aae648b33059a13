// Lemmas on how a path's text and its names are related.

part of style

internal proof fn names_after_separator(style: Style, start: [u8], separator: u8, rest: [u8]) {
  require style.is_separator_spec(separator)
  decreases start.size
  claim style.split_spec(start + [separator] + rest)
    == style.split_spec(start + [separator]) + style.split_spec(rest)

  if start.find_where(byte => style.is_separator_spec(byte)) is some(end) {
    names_after_separator(style, start[end + 1..], separator, rest)
  }
}

proof fn first_name(style: Style, name: [u8], separator: u8, rest: [u8]) {
  require style.is_separator_spec(separator), not style.has_separator(name)
  claim style.split_spec(name + [separator] + rest) == [name] + style.split_spec(rest)
}

proof fn joined_names_read_back(style: Style, names: [[u8]], separator: [u8]) {
  require separator.size == 1 and style.is_separator_spec(separator[0])
  require names.size > 0, every name in names { not style.has_separator(name) }
  decreases names.size
  claim style.split_spec(names.join(separator) + separator) == names
  claim if names[names.size - 1].size > 0 { style.split_spec(names.join(separator)) == names }

  earlier = names[..names.size - 1]
  last = names[names.size - 1]
  first_name(style, last, separator[0], [])
  if names.size > 1 {
    joined_names_read_back(style, earlier, separator)
    names_after_separator(style, earlier.join(separator), separator[0], last)
    names_after_separator(style, earlier.join(separator), separator[0], last + separator)
  }
}

proof fn names_are_parts(style: Style, path: [u8]) {
  decreases path.size

  parts = path.split_where(byte => style.is_separator_spec(byte))
  claim style.split_spec(path)
    == if parts[parts.size - 1].size == 0 { parts[..parts.size - 1] } else { parts }

  if path.find_where(byte => style.is_separator_spec(byte)) is some(end) {
    names_are_parts(style, path[end + 1..])
  }
}

proof fn last_name_is_empty_after_separator(style: Style, path: [u8]) {
  decreases path.size
  claim if style.split_spec(path).last() is some([]) { style.ends_in_separator_spec(path) }

  if path.find_where(byte => style.is_separator_spec(byte)) is some(end) {
    last_name_is_empty_after_separator(style, path[end + 1..])
  }
}

// A path starts with a folder's text just when it starts with the folder's names.
internal proof fn canonical_by_names(style: Style, path: [u8], folder: [u8]) {
  decreases folder.size

  names = style.split_spec(path)
  folders = style.split_spec(folder)
  claim style.canonical(folder).is_prefix_of(style.canonical(path))
    == (folders.size <= names.size and style.are_same_names(folders, names[..folders.size]))

  if path.size > 0 and folder.size > 0 {
    canonical_first_name(style, path)
    canonical_first_name(style, folder)
    canonical_by_names(style, style.after_first_name(path), style.after_first_name(folder))
    prefix_by_first_name(
      folders[0].map(byte => style.canonical_byte(byte)),
      style.canonical(style.after_first_name(folder)),
      names[0].map(byte => style.canonical_byte(byte)),
      style.canonical(style.after_first_name(path)),
    )
    prove (folders[0].map(byte => style.canonical_byte(byte))
        == names[0].map(byte => style.canonical_byte(byte)))
      == style.is_same_name(folders[0], names[0])
  }
}

proof fn prefix_by_first_name(a: [u8], a_rest: [u8], b: [u8], b_rest: [u8]) {
  require not a.has('/'), not b.has('/')
  claim (a + "/" + a_rest).is_prefix_of(b + "/" + b_rest)
    == (a == b and a_rest.is_prefix_of(b_rest))
}

spec fn Style.after_first_name(self, path: [u8]) -> [u8] {
  end = path.find_where(byte => @is_separator_spec(byte)) else return []
  path[end + 1..]
}

proof fn canonical_first_name(style: Style, path: [u8]) {
  require path.size > 0

  names = style.split_spec(path)
  rest = style.after_first_name(path)
  claim names.size > 0 and names == [names[0]] + style.split_spec(rest)
  claim style.canonical(path)
    == names[0].map(byte => style.canonical_byte(byte)) + "/" + style.canonical(rest)
}
