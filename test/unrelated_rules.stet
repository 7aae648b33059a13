// Searches for strays among rules that start with different folders, as a built program, and prints
// how long that took.

import pathmap { PathMap, Rule }

fn rule_for_each_k(count: Size, left: Str, right: Str) -> List<Rule> {
  List.filled_by(count, k => Rule {
    left: left.replace("K", "{k}"),
    right: right.replace("K", "{k}"),
  })
}

fn search_cameras() {
  rules = rule_for_each_k(1000, "src/camK/<y>-<m>-<d>.<e>", "out/camK/<y>-<m>-<d>.<e>")
  start = Clock.monotonic()
  before = PathMap(rules).strays(:to_right)
  after = PathMap(rules + [Rule { left: "extra/", right: "out/cam7/" }]).strays(:to_right)
  elapsed = Clock.monotonic() - start
  Console.print("two searches of a thousand cameras: {elapsed}")
  if not before.is_empty() { panic("found {before}") }
  [stray] = after else panic("found {after}")
  if not (stray.there.rule == 1000 and stray.back is :elsewhere(back) and back.rule == 7) {
    panic("found {stray}")
  }

  if elapsed > 10s { panic("that should take well under ten seconds") }
}

fn main() { search_cameras() }
