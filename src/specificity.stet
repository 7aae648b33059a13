// Decides which pattern is the most specific. One is narrower than another if the other matches
// all of its paths, and more.

part proofs/covering, proofs/loosening

import ./pattern {
  NamePattern, Pattern, accepts_bytes, matches_name_spec, accepts_path, are_well_formed,
  is_any_name, is_well_formed, matches_name,
}
import ../style { Name, Style }
import ./template { Slot, Span, Template, accepts }

// A pattern, with what it takes to compare it worked out in advance.
pub type Ranked {
  pub readonly pattern: Pattern,
  outline: List<Step>,
  loosened: Template<NamePattern>,
}
  claim is_outline_of(@outline, @pattern.names.slots())
  claim is_within(@loosened.slots(), @pattern.names.slots())
  claim has_names_of(@loosened.slots(), @pattern.names.slots())

// A pattern is compared by treating it as a path, whose unknown parts only a wildcard can match.
type Step = name(Name) | many_names

// Stands for an unknown part of a name. No text has this byte, so no pattern spells it out.
const unknown_part: [u8] = [0xff]

pub fn Ranked.new(take pattern: Pattern) -> Ranked {
  Ranked { outline: outline_of(pattern.names), loosened: loosen(pattern.names), pattern }
}

fn outline_of(names: Template<NamePattern>) -> List<Step> {
  claim is_outline_of(result, names.slots())

  var steps = List<Step>()
  for index, block in names.blocks {
    invariant if index == 0 {
      steps.size == 0
    } else {
      is_outline_of(steps, names.slots_through(index - 1))
    }

    if index > 0 { steps.push(:many_names) }
    for at, name in block {
      invariant is_outline_of(steps, names.slots_up_to(index, at))

      proof joined_blocks_are_outline(name, name.wildcards.size)
      steps.push(:name(name.blocks.join(unknown_part)))
    }
  }

  steps
}

// "<one>/<many...>" and "<many...>/<one>" match the same paths. So that neither order matters, this
// puts a wildcard for many names on both sides of each such <one>.
fn loosen(names: Template<NamePattern>) -> Template<NamePattern> {
  claim is_within(result.slots(), names.slots())
  claim has_names_of(result.slots(), names.slots())

  var loosened = Template<NamePattern>.new()
  for index, block in names.blocks {
    invariant has_names_of(loosened.slots(), names.slots())
    invariant if index == 0 {
      loosened.slots().size == 0
    } else {
      is_loosened_up_to(loosened.slots(), names, index - 1, names.blocks[index - 1].size)
    }

    proof loosening_starts_block(loosened.slots(), names, index)
    proof template.slots_start_with_block(names, index)
    if index > 0 { loosened.push_wildcard("") }
    for at, name in block {
      invariant has_names_of(loosened.slots(), names.slots())
      invariant is_loosened_up_to(loosened.slots(), names, index, at)

      proof loosening_adds_name(loosened.slots(), names, index, at)
      is_loose = (index > 0 and block[..at + 1].all(is_any_name))
        or (index < names.wildcards.size and block[at..].all(is_any_name))

      if is_loose { loosened.push_wildcard("") }
      loosened.push(name)
      if is_loose { loosened.push_wildcard("") }
    }
  }

  loosened
}

// Whether this matches every path that the other does. They have to be of one style.
pub fn Ranked.covers(self, other: Ranked) -> Bool {
  claim if result and @pattern.style == other.pattern.style { @pattern.includes(other.pattern) }

  style = @pattern.style
  spans = @loosened.find_spans(
    other.outline,
    0,
    (pattern, step) => step is :name(name) and matches_name(pattern, name, style),
    step => step is not :name(name) or style.can_capture_name(name),
  )

  proof if spans is some(found) and style == other.pattern.style {
    outline_stands_for_paths(self, other, found)
  }

  spans is not none
}

pub fn Ranked.is_narrower_than(self, other: Ranked) -> Bool {
  other.covers(self) and not @covers(other)
}

// A tie lists the patterns that match, apart from those that are wider than another that does.
pub type Choice = winner(Size) | tie(List<Size>) | no_match

// Only the patterns at the positions in `candidates` are tried.
pub fn choose(patterns: [Ranked], take candidates: List<Size>, path: [Name]) -> Choice {
  proved require are_candidates(candidates, patterns, path)
  claim (result is :no_match) == every ranked in patterns { not ranked.pattern.matches(path) }
  claim if result is :winner(index) { index < patterns.size and wins(patterns, index, path) }
  claim every index in 0..patterns.size {
    if wins(patterns, index, path) { result == :winner(index) }
  }

  claim if result is :tie(tied) { are_tied(patterns, tied, path) }

  matching = matches_among(patterns, candidates, path)
  if matching.is_empty() { return :no_match }
  for index in matching {
    if matching.all(other => other == index or patterns[index].is_narrower_than(patterns[other])) {
      return :winner(index)
    }
  }

  :tie(matching.filter(index => {
    not matching.any(other => patterns[other].is_narrower_than(patterns[index]))
  }))
}

// The positions of the patterns that match, in order.
fn matches_among(patterns: [Ranked], take candidates: List<Size>, path: [Name]) -> List<Size> {
  proved require are_candidates(candidates, patterns, path)
  claim every at in result { at < patterns.size and patterns[at].pattern.matches(path) }
  claim every at in 0..patterns.size {
    if patterns[at].pattern.matches(path) { result.has(at) }
  }

  candidates.retain(at => patterns[at].pattern.matches(path))
  candidates.sort()
  candidates
}

// These are positions of patterns, and no pattern that matches is left out.
pub spec fn are_candidates(candidates: [Size], patterns: [Ranked], path: [Name]) -> Bool {
  (every index in candidates { index < patterns.size }) and every index, ranked in patterns {
    if ranked.pattern.matches(path) { candidates.has(index) }
  }
}

// The pattern matches, and is narrower than every other that does. Its position plays no part.
pub spec fn wins(patterns: [Ranked], index: Size, path: [Name]) -> Bool {
  patterns[index].pattern.matches(path) and every at, other in patterns {
    if at != index and other.pattern.matches(path) { patterns[index].is_narrower_than(other) }
  }
}

// These are just the patterns that match, and that no narrower one beats.
pub spec fn are_tied(patterns: [Ranked], tied: [Size], path: [Name]) -> Bool {
  (every index in tied { index < patterns.size }) and every index, ranked in patterns {
    tied.has(index) == (ranked.pattern.matches(path) and not is_beaten(patterns, ranked, path))
  }
}

pub spec fn is_beaten(patterns: [Ranked], ranked: Ranked, path: [Name]) -> Bool {
  any other in patterns {
    other.pattern.matches(path) and other.is_narrower_than(ranked)
  }
}

// The pattern that wins still wins after a shuffle. `origins` says where each pattern came from.
pub proof fn order_is_ignored(
  patterns: [Ranked],
  shuffled: [Ranked],
  origins: [Size],
  candidates: List<Size>,
  shuffled_candidates: List<Size>,
  at: Size,
  path: [Name],
) {
  require at < shuffled.size and origins.size == shuffled.size
  require every i, origin in origins {
    origin < patterns.size and identical(shuffled[i], patterns[origin])
  }

  require every i, origin in origins { i == at or origin != origins[at] }
  require are_candidates(candidates, patterns, path)
  require are_candidates(shuffled_candidates, shuffled, path)

  claim if choose(patterns, candidates, path) == :winner(origins[at]) {
    choose(shuffled, shuffled_candidates, path) == :winner(at)
  }

  prove if wins(patterns, origins[at], path) { wins(shuffled, at, path) }
}
