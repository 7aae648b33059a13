// Searches for strays among rules that start with different folders, as a built program, and prints
// how long that took.

import pathmap { PathMap, Rule, Style }
import ./support/rules { rule_for_each_k }
import ./support/timing { measure, timed }

fn search_cameras() {
  rules = rule_for_each_k(1000, "src/camK/<y>-<m>-<d>.<e>", "out/camK/<y>-<m>-<d>.<e>")
  extra = Rule { left: "extra/", right: "out/cam7/" }
  (before, after) = timed(
    "two searches of a thousand cameras",
    () => (PathMap(rules).strays(:to_right), PathMap(rules + [extra]).strays(:to_right)),
    limit: 10s,
  )
  if not before.is_empty() { panic("found {before}") }
  [stray] = after else panic("found {after}")
  if not (stray.there.rule == 1000 and stray.back is :elsewhere(back) and back.rule == 7) {
    panic("found {stray}")
  }
}

fn time_to_search(rules: [Rule], right: Style) -> Duration {
  (_, elapsed) = measure(() => PathMap(rules, right: right).strays(:to_right))
  elapsed
}

// The rule for each K is searched along with the `common` ones, in one map and in a map for each.
fn compare(count: Size, left: Str, right: Str, style: Style = :posix, common: [Rule] = []) {
  rules = rule_for_each_k(count, left, right)
  together = time_to_search(rules + common, style)
  var apart = 0s
  for rule in rules { apart += time_to_search([rule] + common, style) }
  Console.print("{count} of {left}: {together} together, and {apart} apart")

  // The margin is for a busy machine.
  if together > apart * 4 + 1s { panic("that should take about as long together as apart") }
}

fn main() {
  compare(20_000, "/home/me/work/pK/", "/srv/builds/pK/")
  compare(10_000, "src/pK/<a>/<b>", "out/pK/<a>-<b>")
  compare(2000, "srcK/<d...>/<n>.<e>", `D:\OutK\<d...>\<n>.<e>`, :windows)
  compare(2000, "src/pK/<y>-<m>.<e>", "out/pK/<y>-<m>.<e>", common: [
    Rule { left: "src/", right: "out/" },
  ])
  search_cameras()
}
