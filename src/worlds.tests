// Makes patterns and paths from very few characters, so that they often match each other.

import random { Rng }

const words: List<Text> = ["a", "a", "a", "b", "b", "A", "ab", "é", ".", "..", "a:"]

fn word(edit rng: Rng) -> Text { copy words[rng.below(words.size)] }

// A pattern that has the given wildcards in any order, such as "<x>" and "<m...>".
pub fn pattern_with(edit rng: Rng, wildcards: [Text]) -> Text {
  var shuffled = copy wildcards, names = List<Text>()
  rng.shuffle(edit shuffled)
  if shuffled.is_empty() or rng.below(2) == 0 { names.push(word(edit rng)) }
  for wildcard in shuffled {
    last = copy (names.last() else "")
    follows_many = last.ends_with("...>")
    if wildcard.ends_with("...>") {
      if follows_many { names.push(word(edit rng)) }
      names.push(wildcard)
    } else if last.is_empty() or follows_many or rng.below(2) == 0 {
      names.push(if rng.below(4) == 0 { wildcard + word(edit rng) } else { wildcard })
    } else {
      names[names.size - 1] = last + word(edit rng) + wildcard
    }

    if rng.below(4) == 0 { names.push(word(edit rng)) }
  }

  names.join("/")
}

pub fn some_wildcards(edit rng: Rng) -> List<Text> {
  all: List<Text> = ["<x>", "<y>", "<m...>", "<n...>"]
  all.filter(_ => rng.below(5) < 2)
}

pub fn any_pattern(edit rng: Rng) -> Text {
  wildcards = some_wildcards(edit rng)
  pattern_with(edit rng, wildcards)
}

// The pattern with words in place of its wildcards. It may not match, since a word can be "..".
pub fn path_like(edit rng: Rng, pattern: Str) -> Text {
  var names = List<Text>()
  for name in pattern.split('/') {
    if name.ends_with("...>") {
      for _ in 0..rng.below(4) { names.push(piece(edit rng)) }
    } else {
      names.push(name.replace("<x>", piece(edit rng)).replace("<y>", piece(edit rng)))
    }
  }

  names.join("/")
}

fn piece(edit rng: Rng) -> Text {
  match rng.below(6) {
    0 => "z"
    1 => word(edit rng) + word(edit rng) + word(edit rng)
    2 => word(edit rng) + word(edit rng)
    else => word(edit rng)
  }
}
