// How each kind of machine spells a path.
//
// A path is the list of names between its separators. Nothing is normalized, so "/a" is ["", "a"],
// and roots, drives, network shares and URLs need no cases of their own.

pub type Name = List<u8>

pub table Style | separator: Str | ignores_case: Bool {
  posix         | "/"            | false
  windows       | `\`            | true
}

const posix_separators = ascii_set("/")
const windows_separators = ascii_set(`/\`)

internal fn Style.separators(self) -> AsciiSet {
  match self {
    :posix => posix_separators
    :windows => windows_separators
  }
}

internal fn Style.ends_in_separator(self, path: Str) -> Bool {
  path.bytes.last() is some(last) and @separators().has(last)
}

// A final separator adds no name, so "/" is [""], and the empty path has no names.
internal fn Style.split(self, path: Str) -> List<Name> {
  var names = path.split_in(@separators()).map(name => copy name.bytes)
  if names.last() is some(last) and last.is_empty() { names.pop() }
  names
}

// A root always gets its separator, since "" isn't "/", and `C:` is the drive's current folder. The
// empty path never gets one, which would turn it into the root.
internal fn Style.join(self, names: [Name], has_final_separator: Bool = false) -> Text {
  last = names.last() else return ""
  is_root = last.is_empty() or (self == :windows and names.size == 1 and last.ends_with(":"))
  var path = names.join(@separator.bytes)
  if is_root or has_final_separator { path.extend(@separator) }
  path.into_text() else panic("names are only cut between characters")
}

internal fn Style.fold(self, byte: u8) -> u8 {
  if @ignores_case { byte.lower_ascii() } else { byte }
}

// Whether two spellings are of the same path. It doesn't look at a disk or resolve "..".
pub fn Style.is_same_path(self, a: Str, b: Str) -> Bool { @folded_names(a) == @folded_names(b) }

fn Style.folded_names(self, path: Str) -> List<Name> {
  @split(path).map(name => name.map(byte => @fold(byte)))
}

// A captured byte mustn't end a name or a C string. On Windows a colon would name a drive or a
// stream, and no file's name has the others.
internal fn Style.can_capture(self, byte: u8) -> Bool {
  match self {
    :posix => byte is not 0 | '/'
    :windows => byte is not 0..=31 | '/' | '\\' | ':' | '*' | '?' | '"' | '<' | '>' | '|'
  }
}

// Whether a name moves about the tree, as "", "." and ".." do, and isn't a file's or a folder's
// own. Windows drops dots and spaces from the end of a name, so there ".. " counts too.
internal fn Style.is_navigation(self, name: [u8]) -> Bool {
  match self {
    :posix => name.size <= 2 and name.all(byte => byte == '.')
    :windows => name.all(byte => byte is '.' | ' ')
  }
}

internal fn Style.can_capture_name(self, name: [u8]) -> Bool {
  not @is_navigation(name) and name.all(byte => @can_capture(byte))
}
