// Short ways to make a map and to look at its answers, for the tests of several features.

import pathmap {
  Answer, Clash, ClashKind, Direction, Other, PathMap, Refusal, Rule, Stray, Style, Translation,
}

pub fn map_of(
  pairs: List<(Text, Text)>,
  left: Style = :posix,
  right: Style = :posix,
  clean_paths: Bool = false,
) -> PathMap {
  PathMap(pairs.map(pair => Rule { left: pair.0, right: pair.1 }), left, right, clean_paths)
}

// The left is POSIX, and the right is Windows.
pub fn windows_map(pairs: List<(Text, Text)>) -> PathMap { map_of(pairs, right: :windows) }

pub fn expect_unwritable(map: PathMap, path: Str, direction: Direction, rule: Size) {
  expect map.explain(path, direction) fails Refusal.unwritable(rule)
  expect map.translate(path, direction) fails Refusal.unwritable(rule)
  expect map.translate_strict(path, direction) fails Refusal.unwritable(rule)
}

pub type Outcome = translated(Translation) | refused(Refusal)

pub fn outcome_of(explain: fn() -> Translation fails Refusal) -> Outcome {
  :translated(explain() catch refusal { return :refused(refusal) })
}

// Strict mode's answer, going right, in the form that a list gives it.
pub fn strictly(map: PathMap, path: Str) -> Answer {
  _ = map.translate(path, :to_right) catch refusal { return :refused(refusal) }
  :accepted(map.translate_strict(path, :to_right) catch Stray(stray) { return :stray(stray) })
}

pub fn clash(kind: ClashKind, other: Other) -> Answer { :clash(Clash { kind, other }) }
