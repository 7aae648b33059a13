// Runs both searches on a thousand rules, as a built program, and prints how long they took.

import pathmap { PathMap, Rule }

// Makes a rule for each K, and then one that ties with the last of them on the right side.
fn search(left: Str, right: Str) {
  var rules = List.filled_by(1000, k => {
    Rule { left: left.replace("K", "{k}"), right: right.replace("K", "{k}") }
  })

  rules.push(Rule { left: left.replace("K", "1000"), right: right.replace("K", "999") })
  map = PathMap(rules)
  start = Clock.monotonic()
  overlaps = map.overlaps(:to_left).map(overlap => (overlap.first, overlap.second))
  strays = map.strays(:to_right).map(stray => stray.there.rule)
  Console.print("{left}: {Clock.monotonic() - start}")
  if overlaps != [(999, 1000)] or strays != [999, 1000] { panic("found {overlaps} and {strays}") }
}

fn main() {
  search("src/pK/", "out/pK/")
  search("src/<d...>/<n>.eK", "out/<d...>/<n>.oK")
}
