// The names that are read as something else. Windows drops a final dot or space, and it opens a
// device in place of a file such as "aux.c". In a URL, "%2e%2e" and "..#a" are the parent folder.

part proofs/special

import ../style { Name, Style, is_url, is_url_spec }

// Who may read a path's names as something else. A URL on a Windows side has both.
pub data Readers { windows: Bool, url_parser: Bool }

pub fn readers_of(path: [Name], style: Style) -> Readers {
  claim result == readers_of_spec(path, style)

  Readers { windows: style == :windows and not style.is_long_path(path), url_parser: is_url(path) }
}

pub fn is_special(name: [u8], readers: Readers) -> Bool {
  claim result == is_special_spec(name, readers)

  (readers.windows and is_special_on_windows(name))
    or (readers.url_parser and is_special_in_url(name))
}

fn is_special_on_windows(name: [u8]) -> Bool {
  claim result == is_special_on_windows_spec(name)

  name.split(':').any(part => {
    part.last() is some('.' | ' ') or is_device(part.cut('.').0.trim_end_chars(" "))
  })
}

pub const devices: List<Name> = ["con", "prn", "aux", "nul", "conin$", "conout$"]
pub const ports: List<Name> = ["com", "lpt"]

fn is_device(stem: [u8]) -> Bool {
  claim result == is_device_spec(stem.lower_ascii())

  if stem.size > 3 and stem[3..] is ['1'..='9'] | "¹" | "²" | "³" {
    ports.any(port => stem[..3].equals_no_case_ascii(port))
  } else {
    devices.any(device => stem.equals_no_case_ascii(device))
  }
}

fn is_special_in_url(name: [u8]) -> Bool {
  claim result == is_special_in_url_spec(name)

  if name.any(byte => byte < 32) { return true }
  if name.has('%') { has_parent_part(unescaped(name)) } else { has_parent_part(name) }
}

// Decodes just the escapes of a dot and of both slashes.
fn unescaped(name: [u8]) -> Name {
  claim result == unescaped_spec(name)

  var text = Name(), rest = name
  while rest.first() is some(first) {
    decreases rest.size
    invariant text + unescaped_spec(rest) == unescaped_spec(name)

    (byte, size) = match rest {
      ['%', '2', 'e' | 'E', ..] => (u8('.'), 3)
      ['%', '2', 'f' | 'F', ..] => ('/', 3)
      ['%', '5', 'c' | 'C', ..] => ('\\', 3)
      else => (first, 1)
    }

    text.push(byte)
    rest = rest[size..]
  }

  text
}

fn has_parent_part(text: [u8]) -> Bool {
  claim result == any at in 0..text.size { is_parent_part_at(text, at) }

  for at in 0..text.size {
    if text[at..] is ['.', '.'] | ['.', '.', '/' | '\\' | '?' | '#', ..]
        and (at == 0 or text[at - 1] is '/' | '\\' | '?' | '#') {
      return true
    }
  }

  false
}

pub spec fn readers_of_spec(path: [[u8]], style: Style) -> Readers {
  Readers {
    windows: style == :windows and not style.is_long_path_spec(path),
    url_parser: is_url_spec(path),
  }
}

pub spec fn is_special_spec(name: [u8], readers: Readers) -> Bool {
  opaque
  (readers.windows and is_special_on_windows_spec(name))
    or (readers.url_parser and is_special_in_url_spec(name))
}

spec fn is_special_on_windows_spec(name: [u8]) -> Bool {
  opaque
  any part in name.parts(':') { is_special_part(part) }
}

spec fn is_special_part(part: [u8]) -> Bool {
  part.ends_with(".") or part.ends_with(" ") or is_device_spec(stem_of(part).lower_ascii())
}

spec fn stem_of(part: [u8]) -> [u8] { part[..part.find_or_end('.')].trim_end_chars(" ") }

spec fn is_device_spec(stem: [u8]) -> Bool {
  stem is "con" | "prn" | "aux" | "nul" | "conin$" | "conout$"
    or (stem.size > 3 and stem[..3] is "com" | "lpt" and stem[3..] is ['1'..='9'] | "¹" | "²" | "³")
}

spec fn is_special_in_url_spec(name: [u8]) -> Bool {
  opaque
  text = unescaped_spec(name)
  (any byte in name { byte < 32 }) or any at in 0..text.size { is_parent_part_at(text, at) }
}

spec fn unescaped_spec(name: [u8]) -> [u8] {
  decreases name.size
  claim name.has('%') or result == name

  if name.size < 3 { return name }
  match (name[0], name[1], name[2].lower_ascii()) {
    ('%', '2', 'e') => ['.'] + unescaped_spec(name[3..])
    ('%', '2', 'f') => ['/'] + unescaped_spec(name[3..])
    ('%', '5', 'c') => ['\\'] + unescaped_spec(name[3..])
    else => [name[0]] + unescaped_spec(name[1..])
  }
}

spec fn is_parent_part_at(text: [u8], at: Int) -> Bool {
  text.get(at) == '.'
    and text.get(at + 1) == '.'
    and is_cut_at(text, at - 1)
    and is_cut_at(text, at + 2)
}

spec fn is_cut_at(text: [u8], at: Int) -> Bool {
  text.get(at) is none | some('/' | '\\' | '?' | '#')
}
