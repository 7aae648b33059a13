// Random maps, each with paths to try on it.

import pathmap { PathMap, Rule, Style }
import random
import ./model_map { ModelMap }
import ./random_texts

// A few small rules, and paths that are likely to match their left sides.
pub data World {
  lefts: List<Text>,
  rights: List<Text>,
  left: Style,
  right: Style,
  paths: List<Text>,
}

pub fn World.new(seed: u32, left: Style, right: Style) -> World {
  var rng = random.new(seed), world = World { lefts: [], rights: [], left, right, paths: [] }
  for _ in 0..=rng.below(5) {
    wildcards = random_texts.some_wildcards(edit rng)
    var replay = copy rng
    pattern = random_texts.pattern_with(edit rng, wildcards, left)
    for _ in 0..25 {
      world.paths.push(random_texts.path_like(edit rng, pattern, left))
    }

    world.lefts.push(pattern)

    // Some rules have the same names on both sides, so that their paths only just go astray.
    if rng.below(4) > 0 { replay = random.new(rng.below(1 << 32)) }
    world.rights.push(random_texts.pattern_with(edit replay, wildcards, right))
  }

  world
}

// The world in other words, which make devices alone or together. Its shares become long paths.
pub fn World.with_devices(self) -> World {
  (a, b) = each(("au", "nul"), ("a", "ux"), ("com", "²"))
  World {
    ..self,
    lefts: reworded(@lefts, a, b),
    rights: reworded(@rights, a, b),
    paths: reworded(@paths, a, b),
  }
}

fn reworded(texts: [Text], a: Str, b: Str) -> List<Text> {
  texts.map(text => {
    is_share = text.replace(`\`, "/").starts_with("//")
    long = if is_share { "{text[..2]}?/{text[2..]}" } else { copy text }
    long.replace("a", a).replace("A", a.upper_ascii()).replace("b", b)
  })
}

// The world in words that make a URL's "..", alone or together. Each "a:" becomes a scheme, and
// either side may be put under a host.
pub fn World.with_urls(self) -> World {
  (a, b) = each(("%2e", "#"), (".%2", "e"))
  (left, right) = each(("", ""), ("url://h/", ""), ("", "url://h/"))
  World {
    ..self,
    lefts: reworded(@lefts, a, b).map(text => left + text),
    rights: reworded(@rights, a, b).map(text => right + text),
    paths: reworded(@paths, a, b).map(text => left + text),
  }
}

// The world under one start, after which about half of its left patterns and paths have a ".".
pub fn World.with_dots(self, seed: u32) -> World {
  start = each("", "url://h/")
  var rng = random.new(seed)
  World {
    ..self,
    lefts: @lefts.map(pattern => start + "./".repeat(rng.below(2)) + pattern),
    paths: @paths.map(path => start + "./".repeat(rng.below(2)) + path),
  }
}

pub fn World.mirrored(self) -> World {
  World { lefts: @rights, rights: @lefts, left: @right, right: @left, paths: [] }
}

pub fn World.rules(self) -> List<Rule> {
  List.filled_by(@lefts.size, index => Rule { left: @lefts[index], right: @rights[index] })
}

pub fn World.map(self, clean_paths: Bool = false) -> PathMap {
  PathMap(@rules(), @left, @right, clean_paths)
}

pub fn World.model_map(self) -> ModelMap {
  ModelMap { lefts: @lefts, rights: @rights, left: @left, right: @right }
}
