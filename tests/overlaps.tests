// The search for rules that match a common path.

import pathmap { Overlap, Style, TooComplex }
import ./support/maps { map_of }
import ./support/model
import ./support/worlds { World }

fn overlaps_among(lefts: List<Text>) -> List<Text> {
  map_of(lefts.map(left => (left, left))).overlaps(:to_right).map(overlap => "{overlap}")
}

test overlaps_among {
  []                         => []
  ["src/", "src2/", "src.c"] => []
  ["src/", "src/gen/"]       => ["rules[0] and rules[1] both match src/gen, and rules[1] is more specific"]
  ["<a>.c", "<a>"]           => ["rules[0] and rules[1] both match x.c, and rules[0] is more specific"]
  ["a/<b>", "<a>/b"]         => ["rules[0] and rules[1] both match a/b, and they tie"]
  ["a/<b>", "a/<c>"]         => ["rules[0] and rules[1] both match a/x, and they tie"]
}

test "a tie is settled only once a narrower rule takes every shared path" {
  crossing: List<Text> = ["src/", "<dirs...>/<stem>.c"]
  expect overlaps_among(crossing + ["src/<stem>.c"])[0].ends_with("match src/x/y.c, and they tie")
  expect overlaps_among(crossing + ["src/<dirs...>/<stem>.c"])[0].ends_with("settles it")
}

test "overlaps are found on the side that the direction starts from" {
  map = map_of([("a/", `Out\`), ("b/", `out\`)], right: :windows)
  expect map.overlaps(:to_right).is_empty()
  expect map.overlaps(:to_left)
    == [Overlap { first: 0, second: 1, relation: :tie, example: `Out\x` }]
  expect map.overlaps(:to_left, max_tries: 0) fails TooComplex { first: 0, second: 1, max_tries: 0 }
}

test "each overlap is real, and none is missed" (seed: u32, left: Style, right: Style) {
  world = World(seed, left, right)
  overlaps = world.map().overlaps(:to_right)
  for overlap in overlaps {
    a = world.lefts[overlap.first]
    b = world.lefts[overlap.second]
    expect model.matches(a, overlap.example, left) and model.matches(b, overlap.example, left)
    covering = (model.covers(a, b, left), model.covers(b, a, left))
    expect (overlap.relation == :first_is_narrower) == (covering == (false, true))
    expect (overlap.relation == :second_is_narrower) == (covering == (true, false))
    best = model.most_specific(world.lefts, overlap.example, left)
    expect (overlap.relation == :tie) == (best.has(overlap.first) and best.has(overlap.second))
  }

  for path in world.paths {
    best = model.most_specific(world.lefts, path, left)
    for second, b in world.lefts {
      for first, a in world.lefts[..second] {
        if not (model.matches(a, path, left) and model.matches(b, path, left)) { continue }
        found = overlaps.first_where(overlap => overlap.first == first and overlap.second == second)
        expect found is not none
        if best.has(first) and best.has(second) { expect found?.relation == :tie }
      }
    }
  }
}
