// When the two searches give up, and when they mustn't.

import pathmap { PathMap, Rule, Style, TooComplex }
import ./support/maps { map_of }
import ./support/worlds { World }

test "a search that runs out of tries says so" {
  map = map_of([("<a>-<b>-<c>", "<a>-<b>-<c>")])
  expect map.strays(:to_right).is_empty()
  expect map.strays(:to_right, max_tries: 3) fails TooComplex { first: 0, second: 0, max_tries: 3 }
}

test "two ordinary rules that share no path aren't too complex" {
  pairs: List<(Text, Text)> = [
    ("<a...>/src/<b...>/test/<c...>/data/", "/app/<a...>/src/<b...>/test/<c...>/data/"),
    ("/logs/<year>/<month>/<day>", "/var/log/<year>/<month>/<day>"),
  ]
  expect map_of(pairs[..1]).strays(:to_right, max_tries: 5000).is_empty()
  expect map_of(pairs).strays(:to_right, max_tries: 5000).is_empty()
}

test "a search that runs out of tries for a name's spellings says so" {
  map = map_of(
    [("src/", `C:\`), ("docs", `C:\sources`), ("src/s<x>", `D:\<x>`), ("src/S<x>", `E:\<x>`)],
    right: :windows,
  )
  expect map.strays(:to_right).is_empty()
  expect map.strays(:to_right, max_tries: 50) fails TooComplex { first: 0, second: 1, .. }
}

type Search<T> = found(List<T>) | gave_up(TooComplex)

fn search_by<T>(search: fn() -> List<T> fails TooComplex) -> Search<T> {
  :found(search() catch failure { return :gave_up(failure) })
}

test "a rule that shares no path changes no search" (seed: u32, left: Style, right: Style) {
  world = World(seed, left, right)
  map = world.map()

  // No random pattern starts with this many separators.
  apart = "/////<a>/<b>/<c>/<d>"
  larger = PathMap(world.rules() + [Rule { left: apart, right: apart }], left, right)
  for max_tries in [1, 4, 16, 64] {
    expect search_by(() => larger.strays(:to_right, max_tries))
      == search_by(() => map.strays(:to_right, max_tries))
    expect search_by(() => larger.overlaps(:to_right, max_tries))
      == search_by(() => map.overlaps(:to_right, max_tries))
  }
}
