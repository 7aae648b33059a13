// How each kind of machine spells a path.
//
// A path is the list of names between its separators. Nothing is normalized, so "/a" is ["", "a"],
// and roots, drives, network shares and URLs are matched like any other names.

part starts, proofs/style

pub type Name = List<u8>

pub table Style | separator: Str | ignores_case: Bool {
  posix         | "/"            | false
  windows       | `\`            | true
}

fn Style.is_separator(self, byte: u8) -> Bool {
  match self {
    :posix => byte is '/'
    :windows => byte is '/' | '\\'
  }
}

internal fn Style.ends_in_separator(self, path: Str) -> Bool {
  claim result == @ends_in_separator_spec(path)

  path.bytes.last() is some(last) and @is_separator(last)
}

// A final separator adds no name, so "/" is [""], and the empty path has no names.
internal fn Style.split(self, path: Str) -> List<Name> {
  claim result == @split_spec(path)

  var names = path.bytes.split_where(byte => @is_separator(byte)).map(name => copy name)
  proof names_are_parts(self, path)
  if names.last() is some(last) and last.is_empty() { names.pop() }
  names
}

// A root always gets its separator. The empty path never does, which would turn it into the root.
internal fn Style.join(self, names: [Name], has_final_separator: Bool = false) -> Text {
  // The text has just these names, so none is lost, added or run into another.
  claim if every name in names { not @has_separator(name) } { @split_spec(result) == names }
  claim if has_final_separator and names.size > 0 { @ends_in_separator_spec(result) }

  // Only a root gains a separator. An empty last name can't be written without one.
  claim if names.last() is some(last) and last != "" and not @has_separator(last) {
    @ends_in_separator_spec(result) == (has_final_separator or @is_volume_spec(names))
  }

  if names.is_empty() { return "" }
  proof if every name in names { not @has_separator(name) } {
    joined_names_read_back(self, names, @separator.bytes)
  }

  var path = names.join(@separator.bytes)
  if @is_root(names) or has_final_separator { path.extend(@separator) }
  path.into_text() else panic("names are only cut between characters")
}

// It goes by the text alone, and any other path is taken for a file.
internal fn Style.is_folder(self, path: Str) -> Bool {
  claim result == @is_folder_spec(path)

  proof last_name_is_empty_after_separator(self, path)
  path.is_empty() or @ends_in_separator(path) or @is_root(@split(path))
}

internal fn Style.fold(self, byte: u8) -> u8 {
  if @ignores_case { byte.lower_ascii() } else { byte }
}

// Whether two spellings are of the same path. It doesn't look at a disk or resolve "..".
pub fn Style.is_same_path(self, a: Str, b: Str) -> Bool {
  claim result == @are_same_names(@split_spec(a), @split_spec(b))

  // Only a final separator is overlooked, and on Windows the kind of slash and ASCII case.
  claim result == (@canonical(a) == @canonical(b))

  proof {
    canonical_by_names(self, a, b)
    canonical_by_names(self, b, a)
  }

  @folded_names(a) == @folded_names(b)
}

// Whether a name ends after `end` bytes of both paths, and they have the same names up to there.
internal fn Style.is_same_path_up_to(self, a: Str, b: Str, end: Size) -> Bool {
  @ends_name(a, end) and @ends_name(b, end) and @is_same_path(a[..end], b[..end])
}

fn Style.ends_name(self, path: Str, end: Size) -> Bool {
  end == path.size or (path.get(end) is some(next) and @is_separator(next))
}

internal fn Style.folded_names(self, path: Str) -> List<Name> {
  claim result == @folded_names_spec(path)

  @split(path).map(name => name.map(byte => @fold(byte)))
}

// A captured byte mustn't end a name or a C string. On Windows a colon would name a drive or a
// stream, and no file's name has the others.
internal fn Style.can_capture(self, byte: u8) -> Bool {
  claim result == @can_capture_spec(byte)

  match self {
    :posix => byte is not 0 | '/'
    :windows => byte is not 0..=31 | '/' | '\\' | ':' | '*' | '?' | '"' | '<' | '>' | '|'
  }
}

// Whether a name moves about the tree, as "", "." and ".." do, and isn't a file's or a folder's
// own. Windows drops dots and spaces from the end of a name, so there ".. " counts too.
internal fn Style.is_navigation(self, name: [u8]) -> Bool {
  claim result == @is_navigation_spec(name)

  match self {
    :posix => name.size <= 2 and name.all(byte => byte == '.')
    :windows => name.all(byte => byte is '.' | ' ')
  }
}

internal fn Style.can_capture_name(self, name: [u8]) -> Bool {
  claim result == @can_capture_name_spec(name)

  not @is_navigation(name) and name.all(byte => @can_capture(byte))
}

internal spec fn Style.is_separator_spec(self, byte: u8) -> Bool {
  byte == '/' or (self == :windows and byte == '\\')
}

internal spec fn Style.has_separator(self, text: [u8]) -> Bool {
  any byte in text { @is_separator_spec(byte) }
}

internal spec fn Style.ends_in_separator_spec(self, path: [u8]) -> Bool {
  path.size > 0 and @is_separator_spec(path[path.size - 1])
}

// Each name runs up to the next separator, or to the end of the text.
internal spec fn Style.split_spec(self, path: [u8]) -> [[u8]] {
  decreases path.size
  claim every name in result { not @has_separator(name) }

  if path.size == 0 { return [] }
  end = path.find_where(byte => @is_separator_spec(byte)) else return [path]
  [path[..end]] + @split_spec(path[end + 1..])
}

internal spec fn Style.is_same_byte(self, a: u8, b: u8) -> Bool {
  a == b or (self == :windows and a.lower_ascii() == b.lower_ascii())
}

internal spec fn Style.is_same_name(self, a: [u8], b: [u8]) -> Bool {
  a.size == b.size and every at, byte in a { @is_same_byte(byte, b[at]) }
}

internal spec fn Style.are_same_names(self, a: [[u8]], b: [[u8]]) -> Bool {
  a.size == b.size and every at, name in a { @is_same_name(name, b[at]) }
}

internal spec fn Style.have_same_names(self, a: [u8], b: [u8]) -> Bool {
  @are_same_names(@split_spec(a), @split_spec(b))
}

// The first `depth` names of both paths are the same.
internal spec fn Style.share_names(self, a: [u8], b: [u8], depth: Int) -> Bool {
  depth <= min(@split_spec(a).size, @split_spec(b).size)
    and every at in 0..depth { @is_same_name(@split_spec(a)[at], @split_spec(b)[at]) }
}

// It's empty, has a final separator, or is a root that lacks one.
internal spec fn Style.is_folder_spec(self, path: [u8]) -> Bool {
  path.size == 0 or @ends_in_separator_spec(path) or @is_volume_spec(@split_spec(path))
}

internal spec fn Style.folded_names_spec(self, path: [u8]) -> [[u8]] {
  @split_spec(path).map(name => name.map(byte => @fold(byte)))
}

// One spelling for each path, which ends in "/" unless it's empty.
internal spec fn Style.canonical(self, path: [u8]) -> [u8] {
  bytes = path.map(byte => @canonical_byte(byte))
  if path.size == 0 or @ends_in_separator_spec(path) { bytes } else { bytes + "/" }
}

spec fn Style.canonical_byte(self, byte: u8) -> u8 {
  if self == :posix { byte } else if byte == '\\' { '/' } else { byte.lower_ascii() }
}

internal spec fn Style.can_capture_spec(self, byte: u8) -> Bool {
  byte != 0
    and not @is_separator_spec(byte)
    and (self == :posix or (byte >= ' ' and byte is not ':' | '*' | '?' | '"' | '<' | '>' | '|'))
}

internal spec fn Style.is_navigation_spec(self, name: [u8]) -> Bool {
  name == ""
    or name == "."
    or name == ".."
    or (self == :windows and every byte in name { byte == '.' or byte == ' ' })
}

internal spec fn Style.can_capture_name_spec(self, name: [u8]) -> Bool {
  not @is_navigation_spec(name) and every byte in name { @can_capture_spec(byte) }
}
