// The names that are read as something else. Windows drops a final dot or space, and it opens a
// device in place of a file such as "aux.c". In a URL, "%2e%2e" and "..#a" are the parent folder.

part proofs/special

import ../style { Name, Style, is_url, is_url_spec }

// Who may read a path's names as something else. A URL on a Windows side has both.
pub data Readers { windows: Bool, url_parser: Bool }

pub fn readers_of(path: [Name], style: Style) -> Readers {
  claim result == who_reads(path, style)

  Readers { windows: style == :windows and not style.is_long_path(path), url_parser: is_url(path) }
}

pub fn is_special(name: [u8], readers: Readers) -> Bool {
  claim result == is_misread(name, readers)

  (readers.windows and is_special_on_windows(name))
    or (readers.url_parser and is_special_in_url(name))
}

fn is_special_on_windows(name: [u8]) -> Bool {
  claim result == is_misread_by_windows(name)

  name.split(':').any(part => {
    part.last() is some('.' | ' ') or is_device(part.cut('.').0.trim_end_chars(" "))
  })
}

pub const devices: List<Name> = ["con", "prn", "aux", "nul", "conin$", "conout$"]
pub const ports: List<Name> = ["com", "lpt"]

fn is_device(stem: [u8]) -> Bool {
  claim result == names_a_device(stem.lower_ascii())

  if stem.size > 3 and stem[3..] is ['1'..='9'] | "¹" | "²" | "³" {
    ports.any(port => stem[..3].equals_no_case_ascii(port))
  } else {
    devices.any(device => stem.equals_no_case_ascii(device))
  }
}

fn is_special_in_url(name: [u8]) -> Bool {
  claim result == is_misread_in_url(name)

  if name.any(byte => byte < 32) { return true }
  if name.has('%') { has_parent_part(unescaped(name)) } else { has_parent_part(name) }
}

// Decodes just the escapes of a dot and of both slashes.
fn unescaped(name: [u8]) -> Name {
  claim result == decoded(name)

  var text = Name(), rest = name
  while rest.first() is some(first) {
    decreases rest.size
    invariant text + decoded(rest) == decoded(name)

    (byte, size) = match rest {
      ['%', '2', 'e' | 'E', ..] => (u8('.'), 3)
      ['%', '2', 'f' | 'F', ..] => ('/', 3)
      ['%', '5', 'c' | 'C', ..] => ('\\', 3)
      else => (first, 1)
    }

    text.push(byte)
    rest = rest[size..]
  }

  text
}

fn has_parent_part(text: [u8]) -> Bool {
  claim result == any at in 0..text.size { is_parent_part_at(text, at) }

  for at in 0..text.size {
    if text[at..] is ['.', '.'] | ['.', '.', '/' | '\\' | '?' | '#', ..]
        and (at == 0 or text[at - 1] is '/' | '\\' | '?' | '#') {
      return true
    }
  }

  false
}

pub spec fn who_reads(path: [[u8]], style: Style) -> Readers {
  Readers {
    windows: style == :windows and not style.is_long_path_spec(path),
    url_parser: is_url_spec(path),
  }
}

pub spec fn is_misread(name: [u8], readers: Readers) -> Bool {
  opaque
  (readers.windows and is_misread_by_windows(name))
    or (readers.url_parser and is_misread_in_url(name))
}

spec fn is_misread_by_windows(name: [u8]) -> Bool {
  opaque
  any part in name.parts(':') { is_misread_part(part) }
}

spec fn is_misread_part(part: [u8]) -> Bool {
  part.ends_with(".") or part.ends_with(" ") or names_a_device(stem_of(part).lower_ascii())
}

spec fn stem_of(part: [u8]) -> [u8] { part[..part.find_or_end('.')].trim_end_chars(" ") }

spec fn names_a_device(stem: [u8]) -> Bool {
  stem is "con" | "prn" | "aux" | "nul" | "conin$" | "conout$"
    or (stem.size > 3 and stem[..3] is "com" | "lpt" and stem[3..] is ['1'..='9'] | "¹" | "²" | "³")
}

spec fn is_misread_in_url(name: [u8]) -> Bool {
  opaque
  text = decoded(name)
  (any byte in name { byte < 32 }) or any at in 0..text.size { is_parent_part_at(text, at) }
}

spec fn decoded(name: [u8]) -> [u8] {
  decreases name.size
  claim name.has('%') or result == name

  if name.size < 3 { return name }
  match (name[0], name[1], name[2].lower_ascii()) {
    ('%', '2', 'e') => ['.'] + decoded(name[3..])
    ('%', '2', 'f') => ['/'] + decoded(name[3..])
    ('%', '5', 'c') => ['\\'] + decoded(name[3..])
    else => [name[0]] + decoded(name[1..])
  }
}

spec fn is_parent_part_at(text: [u8], at: Int) -> Bool {
  text.get(at) == '.'
    and text.get(at + 1) == '.'
    and is_cut_at(text, at - 1)
    and is_cut_at(text, at + 2)
}

spec fn is_cut_at(text: [u8], at: Int) -> Bool {
  text.get(at) is none | some('/' | '\\' | '?' | '#')
}
