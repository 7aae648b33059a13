// The answers that README.md warns of under "Limits".

import pathmap { Answer, Overlap, Stray, Translation }
import ./support/maps { clash, expect_unwritable, map_of, strictly, windows_map }

test "a rule for files also renames a folder, but not what's in it" {
  map = map_of([("src/", "/app/"), ("src/<dirs...>/<name>.ts", "/app/dist/<dirs...>/<name>.js")])
  paths: List<Text> = ["/app/dist/chart.js/", "/app/dist/chart.js/a.png", "/app/dist/chart.js/b.js"]
  expect map.translate_all(paths, :to_left) == [
    :accepted("src/chart.ts/"),
    :accepted("src/dist/chart.js/a.png"),
    :accepted("src/chart.js/b.ts"),
  ]
}

test "with a pattern for a stream, a file's name can become a drive" {
  map = windows_map([("meta/<d...>/<f>", `<d...>\<f>:meta`)])
  expect map.translate_strict("meta/x/c", :to_right) == `x\c:meta`
  expect map.translate_strict("meta/c", :to_right) == "c:meta"
  expect_unwritable(map, "meta/nul", :to_right, rule: 0)
}

test "a settled overlap's example may still be a tie with a third rule" {
  map = map_of([
    ("src/", "a/"),
    ("<d...>/<n>.ts", "b/<d...>/<n>"),
    ("src/<d...>/<n>.<e>", "c/<d...>/<n>.<e>"),
  ])
  expect map.overlaps(:to_right) == [
    Overlap { first: 0, second: 1, relation: :settled, example: "src/x.ts" },
    Overlap { first: 0, second: 2, relation: :second_is_narrower, example: "src/x/y.z" },
    Overlap { first: 1, second: 2, relation: :tie, example: "src/x.ts" },
  ]
  expect map.translate("src/x.ts", :to_right) fails :tie([1, 2])
}

test "a URL on a POSIX side takes some names that a browser reads as something else" {
  map = map_of([("/app/", "file:///srv/app/")])
  name = each("%2e", "a#b", ".. ")
  expect map.translate_strict("/app/" + name, :to_right) == "file:///srv/app/" + name
}

test "a URL on a Windows side is written with backslashes, and has both kinds of special name" {
  map = windows_map([("/app/", "file:///srv/app/")])
  expect map.translate_strict("/app/a", :to_right) == `file:\\\srv\app\a`
  expect_unwritable(map, "/app/" + each(".. ", "aux.c", "%2e%2e"), :to_right, rule: 0)
}

test "a path can be cleaned into an NT path" {
  map = map_of([(`\??\D:\`, "/nt/")], left: :windows, clean_paths: true)
  path = `\x\..\??\D:\a`
  expect map.translate(path, :to_right) == "/nt/a"
  expect strictly(map, path) == :stray(Stray {
    path,
    there: Translation { path: "/nt/a", rule: 0 },
    back: :elsewhere(Translation { path: `\??\D:\a`, rule: 0 }),
  })
}

test "cleaning keeps neither a later dot, nor a share inside a URL" {
  pairs: List<(Text, Text)> = [("a/./b/", "/x/"), ("a/", "/y/"), ("file://nas/<s>/", "/nas/<s>/")]
  map = map_of(pairs, clean_paths: true)
  expect map.explain("a/./b/c", :to_right) == Translation { path: "/x/c", rule: 0 }
  expect map.explain("a/./b//c", :to_right) == Translation { path: "/y/b/c", rule: 1 }
  expect map.translate("file://nas/code/../hr/a", :to_right) == "/nas/hr/a"
}

test "no clash is seen through another way to a folder, or case beyond ASCII" {
  map = map_of([("in/", `D:\out\`)], right: :windows, clean_paths: true)
  paths: List<Text> = ["in/a.c", "in/É.c", "in/é.c"]
  existing: List<Text> = [`D:\out\.\A.c`, `\\?\D:\out\A.c`]
  accented: List<Answer> = [:accepted(`D:\out\É.c`), :accepted(`D:\out\é.c`)]
  expect map.translate_all(paths, :to_right, existing) == [Answer.accepted(`D:\out\a.c`)] + accented
  expect map.translate_all(paths, :to_right, existing + ["d:/OUT/A.c"])
    == [clash(:same_place, :existing(2))] + accented
}
