// Picks an example's fillers, which are the characters that it has where any would do. No rule
// spells them out, so they can only be matched by a wildcard.

import ./pattern { Pattern }
import ./special { devices, ports }
import ./tries { GaveUp }

// The characters that the rules spell out, with letters in lower case.
pub type Vocabulary { characters: Set<Char> = Set() }

pub fn Vocabulary.new() -> Vocabulary { Vocabulary {} }

pub fn Vocabulary.add(edit self, pattern: Pattern) {
  for block in pattern.names.blocks {
    for name in block {
      for literal in name.blocks {
        for character in literal.utf8_lossy().chars { @characters.add(character.lower_ascii()) }
      }
    }
  }
}

pub fn Vocabulary.has(self, character: Char) -> Bool { @characters.has(character) }

pub const plain_fillers: List<Char> =
  "xyzqwvkjuhgfdcbaeimnoprstl123456789αβγδεζηθλμξπστφψω".char_list()

const first_ideograph = 0x4e00
const last_character = 0x10_ffff

// Returns the next character that no rule uses. `position` starts at 0.
pub fn Vocabulary.next_filler(self, edit position: Int, avoided: Avoided = :nothing) -> Char
    fails GaveUp {
  while position <= last_character - first_ideograph {
    candidate = plain_fillers.get(position) else Char.of(u32(first_ideograph + position))
    position += 1
    character = candidate else continue
    if avoided.has(character) { continue }
    if not @characters.has(character) { return character }
  }

  fail GaveUp {}
}

// The characters that an example does without, so that it completes no special name.
pub type Avoided = nothing | devices | devices_and_escapes

fn Avoided.has(self, character: Char) -> Bool {
  match self {
    :nothing => false
    :devices => is_in_a_device(character)
    :devices_and_escapes => is_in_a_device(character) or character is '2' | '5' | 'c' | 'e' | 'f'
  }
}

// Whether it's an ASCII character of some device's name.
fn is_in_a_device(character: Char) -> Bool {
  character is '1'..='9' or (devices + ports).any(name => name.any(byte => Char(byte) == character))
}
