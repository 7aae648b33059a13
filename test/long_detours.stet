// Translates long paths that need cleaning, as a built program, and prints how long each took.

import pathmap { PathMap, Rule }
import ./support/timing { timed }

fn check(title: Str, path: Str, expected: Str?) {
  rules = [Rule { left: "/app/", right: `C:\shop\` }, Rule { left: "https://h/./", right: `C:\` }]
  map = PathMap(rules, right: :windows, clean_paths: true)
  there =
    timed(title, () => some(map.translate(path, :to_right)) catch :no_rule { none }, limit: 10s)
  if there != expected { panic("the answer is wrong") }
}

fn main() {
  depth = 200_000
  (down, up) = ("/d".repeat(depth), "/..".repeat(depth))
  check("down and up again", "/app{down}{up}/a.c", `C:\shop\a.c`)
  check("dots and empty names", "/app" + "/d/./".repeat(depth), `C:\shop\` + `d\`.repeat(depth))
  check("a first dot", "/./app{down}{up}/a.c", `C:\shop\a.c`)
  escapes = "/%2e%2ea".repeat(depth) + "%2e".repeat(5 * depth)
  check("a URL with escapes", "https://h/.{escapes}//a", "C:" + escapes.replace("/", `\`) + `\a`)
  check("up past the root", "{up}/app/a.c", none)
  check("a long start", "/".repeat(depth) + "app{down}{up}", none)
}
