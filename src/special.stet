// The names that Windows reads as something else. It drops a final dot or space, and it opens a
// device in place of a file such as "aux.c".

part proofs/special

import ../style { Name, Style }

// Whether none of the path's names is special, however it's spelled.
pub fn is_exempt(path: [Name], style: Style) -> Bool {
  claim result == is_taken_literally(path, style)

  style == :posix or path is ["", "", "?", ..]
}

pub fn is_special(name: [u8]) -> Bool {
  claim result == is_misread(name)

  name.split(':').any(part => {
    part.last() is some('.' | ' ') or is_device(part.cut('.').0.trim_end_chars(" "))
  })
}

const devices: List<Name> = ["con", "prn", "aux", "nul", "conin$", "conout$"]
const ports: List<Name> = ["com", "lpt"]

fn is_device(stem: [u8]) -> Bool {
  claim result == names_a_device(stem.lower_ascii())

  if stem.size > 3 and stem[3..] is ['1'..='9'] | "¹" | "²" | "³" {
    ports.any(port => stem[..3].equals_no_case_ascii(port))
  } else {
    devices.any(device => stem.equals_no_case_ascii(device))
  }
}

// Whether it's an ASCII character of some device's name.
pub fn is_in_a_device(character: Char) -> Bool {
  character is '1'..='9' or (devices + ports).any(name => name.any(byte => Char(byte) == character))
}

// POSIX takes every name literally, and so does Windows after `\\?\`.
pub spec fn is_taken_literally(path: [[u8]], style: Style) -> Bool {
  style != :windows or (path.size >= 3 and path[0] == "" and path[1] == "" and path[2] == "?")
}

pub spec fn is_misread(name: [u8]) -> Bool {
  opaque
  any part in name.parts(':') { is_misread_part(part) }
}

spec fn is_misread_part(part: [u8]) -> Bool {
  part.ends_with(".") or part.ends_with(" ") or names_a_device(stem_of(part).lower_ascii())
}

spec fn stem_of(part: [u8]) -> [u8] { part[..part.find_or_end('.')].trim_end_chars(" ") }

spec fn names_a_device(stem: [u8]) -> Bool {
  stem is "con" | "prn" | "aux" | "nul" | "conin$" | "conout$"
    or (stem.size > 3 and stem[..3] is "com" | "lpt" and stem[3..] is ['1'..='9'] | "¹" | "²" | "³")
}
