// Translates long paths that need cleaning, as a built program, and prints how long each took.

import pathmap { PathMap, Rule }

fn check(title: Str, path: Str, expected: Str?) {
  map = PathMap([Rule { left: "/app/", right: `C:\shop\` }], right: :windows, clean_paths: true)
  start = Clock.monotonic()
  there = some(map.translate(path, :to_right)) catch :no_rule { none }
  elapsed = Clock.monotonic() - start
  Console.print("{title}: {elapsed}")
  if there != expected { panic("the answer is wrong") }
  if elapsed > 10s { panic("that should take well under ten seconds") }
}

fn main() {
  depth = 200_000
  (down, up) = ("/d".repeat(depth), "/..".repeat(depth))
  check("down and up again", "/app{down}{up}/a.c", `C:\shop\a.c`)
  check("dots and empty names", "/app" + "/d/./".repeat(depth), `C:\shop\` + `d\`.repeat(depth))
  check("up past the root", "{up}/app/a.c", none)
  check("a long start", "/".repeat(depth) + "app{down}{up}", none)
}
