// Tries an example's letters in upper and lower case. Each mix of the two is one casing.

import ./fillers { Vocabulary }
import ./pattern { Captures }
import ./tries { GaveUp, Tries }

// Finds up to `count` usable casings. It decides one letter at a time, so what's unusable with some
// letters undecided has to stay unusable.
pub fn find_casings(
  example: Captures,
  count: Size,
  vocabulary: Vocabulary,
  edit tries: Tries,
  is_usable: fn(Captures) -> Bool,
) -> List<Captures> fails GaveUp {
  letter_count = count_letters(example, vocabulary)
  var casings = List<Captures>(), untried: List<List<Bool>> = [[]]
  while casings.size < count and untried.pop() is some(flips) {
    if not is_usable(recased(example, flips, vocabulary)) { continue }

    // The undecided letters are tried as they are, and each is left to be flipped later.
    var kept = flips
    while kept.size < letter_count {
      untried.push(kept + [true])
      kept.push(false)
    }

    casing = recased(example, kept, vocabulary)
    if kept == flips or is_usable(casing) { casings.push(casing) } else { tries.spend() }
  }

  casings
}

// `flips` says which of the example's letters change case, starting from its last. Those that it
// doesn't reach become a filler.
fn recased(example: Captures, flips: [Bool], vocabulary: Vocabulary) -> Captures fails GaveUp {
  var casing = example, letters_left = count_letters(example, vocabulary), filler_position = 0
  filler = "{vocabulary.next_filler(edit filler_position)}"
  for _, edit names in casing {
    for edit name in names {
      for byte in name.take() {
        if not is_letter_of_a_rule(byte, vocabulary) {
          name.push(byte)
          continue
        }

        letters_left -= 1
        match flips.get(letters_left) {
          some(true) => name.push(byte ^ 'a' ^ 'A')
          some(false) => name.push(byte)
          none => name.extend(filler)
        }
      }
    }
  }

  casing
}

fn count_letters(example: Captures, vocabulary: Vocabulary) -> Int {
  example.values().sum(names => {
    names.sum(name => name.count(byte => is_letter_of_a_rule(byte, vocabulary)))
  })
}

// Whether an example took this byte from a rule, and it has another case.
fn is_letter_of_a_rule(byte: u8, vocabulary: Vocabulary) -> Bool {
  byte.is_letter() and vocabulary.has(Char(byte.lower_ascii()))
}
