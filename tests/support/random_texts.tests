// Makes patterns and paths from very few characters, so that they often match each other.

import random { Rng }
import ../../style { Style }

const words: List<Text> = ["a", "a", "a", "b", "b", "A", "ab", "é", ".", "..", "a:"]
const odd_words: List<Text> = [" ", "a ", `a\b`, "<<", ">>"]

// A word as a pattern spells it.
fn word(edit rng: Rng) -> Text {
  choices = if rng.below(8) == 0 { odd_words } else { words }
  copy choices[rng.below(choices.size)]
}

// In a list of wildcards, this asks for a folder pattern.
const folder = "/"

// A pattern that has the given wildcards in any order, such as "<x>" and "<m...>".
pub fn pattern_with(edit rng: Rng, wildcards: [Text], style: Style) -> Text {
  var shuffled = wildcards.filter(wildcard => wildcard != folder), names = List<Text>()
  rng.shuffle(edit shuffled)

  // One empty name makes a root, and two make a network share.
  while names.size < 2 and rng.below(6) == 0 { names.push("") }
  needs_name = shuffled.is_empty() and (names.is_empty() or not wildcards.has(folder))
  if needs_name or rng.below(2) == 0 { names.push(word(edit rng)) }
  for wildcard in shuffled {
    last = copy (names.last() else "")
    follows_many = last.ends_with("...>")
    if wildcard.ends_with("...>") {
      if follows_many { names.push(word(edit rng)) }
      names.push(wildcard)
    } else if last.is_empty() or follows_many or rng.below(2) == 0 {
      names.push(if rng.below(4) == 0 { wildcard + word(edit rng) } else { wildcard })
    } else {
      names[names.size - 1] = last + word(edit rng) + wildcard
    }

    if rng.below(4) == 0 { names.push(word(edit rng)) }
  }

  if wildcards.has(folder) {
    if names[names.size - 1].ends_with("...>") { names.push(word(edit rng)) }
    names.push("")
  }

  joined(edit rng, names, style)
}

// On Windows, each separator is either kind of slash.
fn joined(edit rng: Rng, names: [Text], style: Style) -> Text {
  var text = ""
  for index, name in names {
    if index > 0 {
      text.add(if style == :windows and rng.below(2) == 0 { `\` } else { "/" })
    }

    text.add(name)
  }

  text
}

pub fn some_wildcards(edit rng: Rng) -> List<Text> {
  all: List<Text> = ["<x>", "<y>", "<m...>", "<n...>"]
  if rng.below(5) < 2 { return all[..3].filter(_ => rng.below(4) == 0) + [folder] }
  all.filter(_ => rng.below(5) < 2)
}

pub fn any_pattern(edit rng: Rng, style: Style) -> Text {
  wildcards = some_wildcards(edit rng)
  pattern_with(edit rng, wildcards, style)
}

// The pattern with words in place of its wildcards. It may not match, since a word can be "..".
pub fn path_like(edit rng: Rng, pattern: Str, style: Style) -> Text {
  var names = List<Text>()
  var slashed = if style == :windows { pattern.replace(`\`, "/") } else { copy pattern }
  if slashed.ends_with("/") { slashed.add("<inside...>") }
  for name in slashed.split('/') {
    if name.ends_with("...>") {
      for _ in 0..rng.below(4) { names.push(piece(edit rng)) }
    } else {
      names.push(name.replace("<x>", piece(edit rng)).replace("<y>", piece(edit rng)))
    }
  }

  // A second final separator adds an empty name.
  while rng.below(8) == 0 { names.push("") }
  joined(edit rng, names, style).replace("<<", "<").replace(">>", ">")
}

fn piece(edit rng: Rng) -> Text {
  match rng.below(6) {
    0 => "z"
    1 => word(edit rng) + word(edit rng) + word(edit rng)
    2 => word(edit rng) + word(edit rng)
    else => word(edit rng)
  }
}

// The path, or one that's likely to get in its way: in another case, above it or below it.
pub fn path_near(edit rng: Rng, path: Str, style: Style) -> Text {
  slashed = if style == :windows { path.replace(`\`, "/") } else { copy path }
  var names = slashed.split('/').map(name => copy name)
  for edit name in names {
    if rng.below(5) == 0 { name = in_any_case(edit rng, name) }
  }

  if rng.below(6) == 0 { names.truncate(rng.below(names.size)) }
  if rng.below(3) == 0 { names.push(piece(edit rng)) }
  if rng.below(3) == 0 { names.push("") }
  joined(edit rng, names, style)
}

fn in_any_case(edit rng: Rng, name: Str) -> Text {
  bytes =
    name.bytes.map(byte => if rng.below(2) == 0 { byte.upper_ascii() } else { byte.lower_ascii() })
  bytes.utf8_lossy()
}

// The path with detours among its names. Most lead back to where they began.
pub fn path_with_detours(edit rng: Rng, path: Str, style: Style) -> Text {
  detours: List<Text> = ["", ".", "z/..", "nul/./b//../..", "a:/..", ".."]
  slashed = if style == :windows { path.replace(`\`, "/") } else { copy path }
  var names = slashed.split('/').map(name => copy name)
  for _ in 0..=rng.below(2) {
    names.insert(rng.below(names.size + 1), detours[rng.below(detours.size)])
  }

  joined(edit rng, names, style)
}
