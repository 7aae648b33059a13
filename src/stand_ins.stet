// Chooses what the search for strays tries in place of an example.
//
// A filler may make a name special, as the x of "aux" does, or the 1 of "1:/%2e%2e". The rule would
// refuse that example, though it accepts other paths that line up the same way. If all of an
// example's stand-ins have a special name, so does every such path.

import ../style { is_url }
import ./examples { Examples }
import ./fillers { Vocabulary }
import ./pattern { Captures, Pattern }
import ./tries { GaveUp }

pub data StandIns { examples: List<Captures>, are_on_drives: Bool = false }

// `usual` is the latest of the examples, and the two patterns are its rule's.
pub fn StandIns.new(
  take usual: Captures,
  examples: Examples,
  left: Pattern,
  right: Pattern,
) -> StandIns fails GaveUp {
  if not has_special_name(usual, left, right) { return StandIns { examples: [usual] } }

  without_devices = examples.latest(:devices)
  if not has_special_name(without_devices, left, right) {
    return StandIns { examples: [without_devices] }
  }

  var stand_ins = StandIns { examples: [examples.latest(:devices_and_escapes)] }
  stand_ins.move_to_drives(left, examples.vocabulary)
  stand_ins.move_to_drives(right, examples.vocabulary)
  stand_ins
}

fn has_special_name(example: Captures, left: Pattern, right: Pattern) -> Bool {
  writes_special_name(left, example) or writes_special_name(right, example)
}

fn writes_special_name(pattern: Pattern, example: Captures) -> Bool {
  pattern.fill(example) is some(names) and pattern.carries_special_name(names)
}

const drive_letters: [u8] = "abcdefghijklmnopqrstuvwxyzABCDEFGHIJKLMNOPQRSTUVWXYZ"

// Where the pattern starts a stand-in with a filler and a colon, this puts each ASCII letter in
// that filler's place, since those make a drive where any other character makes a URL.
fn StandIns.move_to_drives(edit self, pattern: Pattern, vocabulary: Vocabulary) {
  unmoved = @examples.take()
  for example in take unmoved {
    if scheme_filler(example, pattern, vocabulary) is some(filler) {
      for letter in drive_letters { @examples.push(with_letter_for(filler, letter, example)) }
      @are_on_drives = true
    } else {
      @examples.push(example)
    }
  }
}

// Returns the 1 of "1:/a", if the pattern writes the example as a URL whose scheme is one filler.
fn scheme_filler(example: Captures, pattern: Pattern, vocabulary: Vocabulary) -> Char? {
  names = try pattern.fill(example)
  if not is_url(names) { return none }
  [scheme, ':'] = names[0].utf8_lossy().char_list() else return none
  if vocabulary.has(scheme) { none } else { scheme }
}

fn with_letter_for(filler: Char, letter: u8, take example: Captures) -> Captures {
  for _, edit pieces in example {
    for edit piece in pieces { piece = piece.replace("{filler}", [letter]) }
  }

  example
}
