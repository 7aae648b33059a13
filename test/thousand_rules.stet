// Runs both searches on a thousand rules, as a built program, and prints how long they took.

import pathmap { Overlap, PathMap, Rule }
import ./support/rules { rule_for_each_k }
import ./support/timing { timed }

// Makes a rule for each K, and then one that ties with the last of them on the right side.
fn search(left: Str, right: Str) {
  tying = Rule { left: left.replace("K", "1000"), right: right.replace("K", "999") }
  map = PathMap(rule_for_each_k(1000, left, right) + [tying])
  (overlaps, strays) = timed(left, () => (map.overlaps(:to_left), map.strays(:to_right)))
  if overlaps is not [Overlap { first: 999, second: 1000, .. }] { panic("found {overlaps}") }
  if strays.map(stray => stray.there.rule) != [999, 1000] { panic("found {strays}") }
}

fn main() {
  search("src/pK/", "out/pK/")
  search("src/<d...>/<n>.eK", "out/<d...>/<n>.oK")
}
