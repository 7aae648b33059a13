// The names that Windows or a URL reads as something else, which no wildcard carries.

import pathmap { Overlap, PathMap }
import ./support/maps { expect_unwritable, map_of, windows_map }
import ./support/model

test "a final dot can't lead into another rule's folder on Windows" {
  map = windows_map([("pub/", `D:\site\`), ("private/", `D:\site\admin\`)])
  expect_unwritable(map, "pub/admin./a", :to_right, rule: 0)
  expect map.translate_strict("private/a", :to_right) == `D:\site\admin\a`
}

test "a special name is carried neither to Windows nor from it" {
  map = windows_map([("in/", `out\`)])
  name = each("NUL", "nul", "aux.c", "Con .tar.gz", "lpt9/a", "COM²", "notes.", "notes ")
  expect_unwritable(map, "in/" + name, :to_right, rule: 0)
  expect_unwritable(map, `out\` + name, :to_left, rule: 0)
  expect map.strays(:to_right).is_empty() and map.strays(:to_left).is_empty()
}

test "what follows a drive's colon can't be a parent folder or a device" {
  map = windows_map([("in/<n>.txt", "C:<n>")])
  expect_unwritable(map, each("in/...txt", "in/nul.txt"), :to_right, rule: 0)
  expect map.translate_strict("in/a.txt", :to_right) == "C:a"
}

test "a name that only looks like a special one is carried across" {
  name = each("auxiliary.c", "a.aux", "com0", "com10", ".nul", " a")
  expect windows_map([("in/", `out\`)]).translate_strict("in/" + name, :to_right) == `out\` + name
}

test "it's the whole name that's special, and no wider rule is tried for it" {
  map = windows_map([("in/", `out\`), ("in/<n>.port", `out\com<n>`), ("in/<n>.log", `out\log_<n>`)])
  expect_unwritable(map, "in/1.port", :to_right, rule: 1)
  expect map.translate_strict("in/nul.log", :to_right) == `out\log_nul`
}

test "a pattern may spell a special name out, which doesn't excuse its wildcards" {
  map = windows_map([("/dev/null", "NUL"), ("in/", `aux\`), ("stream/<n>", "nul:<n>")])
  expect map.translate_strict("/dev/null", :to_right) == "NUL"
  expect map.translate_strict("nul", :to_left) == "/dev/null"
  expect map.translate_strict("in/a", :to_right) == `aux\a`
  expect_unwritable(map, "in/aux", :to_right, rule: 1)
  expect_unwritable(map, `AUX\aux`, :to_left, rule: 1)
  expect_unwritable(map, "stream/a", :to_right, rule: 2)
}

test "no name is special in a long Windows path" {
  map = windows_map([("/dev/null", "NUL"), ("in/", each(`\\?\D:\in\`, "//?/D:/in/"))])
  name = each("aux.c", "notes.")
  expect map.translate_strict("in/" + name, :to_right) == `\\?\D:\in\` + name
  expect map.translate_strict("//?/D:/in/" + name, :to_left) == "in/" + name
  expect_unwritable(map, "in/...", :to_right, rule: 1)
}

test "a long Windows path doesn't excuse the other side" {
  map = map_of([(`\\?\D:\`, each(`E:\`, `\\.\E:\`, `\\nas\`))], :windows, :windows)
  expect_unwritable(map, `\\?\D:\aux.c`, :to_right, rule: 0)
}

test "no name is special between two POSIX sides" {
  name = each("NUL", "notes.")
  expect map_of([("in/", "out/")]).translate_strict("in/" + name, :to_right) == "out/" + name
}

test "rules overlap and tie on a special name as on any other" {
  map = windows_map([("a/<n>", `out\au<n>`), ("b/<n>", `out\au<n>`)])
  expect_unwritable(map, "a/x", :to_right, rule: 0)
  expect map.translate(`out\aux`, :to_left) fails :tie([0, 1])
  expect windows_map([("a/<n>", "<n>"), ("b/<n>", "<n>.")]).overlaps(:to_left)
    == [Overlap { first: 0, second: 1, relation: :second_is_narrower, example: "x." }]
}

fn url_map() -> PathMap { map_of([("/app/", "file:///srv/app/")]) }

test "no name leads out of a URL's folder, in either direction" {
  map = url_map()
  name = each("%2e%2e/%2e%2e/etc/passwd", ".%2E/a", "a%2F..%5cb", `..\a`, "..#a", "a\u{1}")
  expect_unwritable(map, "/app/" + name, :to_right, rule: 0)
  expect map.translate_all(["/app/" + name], :to_right) == [:refused(:unwritable(0))]
  expect_unwritable(map, "file:///srv/app/" + each(name, "%2e%2e/a"), :to_left, rule: 0)
  expect map.strays(:to_right).is_empty() and map.strays(:to_left).is_empty()
}

test "any other name goes into a URL as it is" {
  name = each("my%20file.js", "@a%2fb", "..data", "%252e%252e")
  expect url_map().translate_strict("/app/" + name, :to_right) == "file:///srv/app/" + name
}

test "it's a URL's whole name that's special, unless its rule spells it out" {
  map = map_of([("/app/", "/srv/"), ("in/<n>", "https://h/%2e<n>"), ("up/", "webpack:///%2e%2e/")])
  expect map.translate_strict("/app/%2e%2e/a", :to_right) == "/srv/%2e%2e/a"
  expect_unwritable(map, "in/%2e", :to_right, rule: 1)
  expect map.translate_strict("in/a", :to_right) == "https://h/%2ea"
  expect map.translate_strict("up/a", :to_right) == "webpack:///%2e%2e/a"
  expect_unwritable(map, "up/%2e%2e", :to_right, rule: 2)
}

// The file that a program would open for a "file:" URL. Its parser drops tabs, and it takes a
// backslash for a slash. It may or may not decode the path before it follows each "..".
fn file_opened_by(url: Str, decodes: Bool) -> Text {
  path = url.trim_prefix("file://").replace("\t", "").cut('#').0.cut('?').0
  name = if decodes { path.bytes.percent_decode_lenient().utf8_lossy() } else { copy path }
  model.cleaned(name.replace(`\`, "/"), :posix)[0]
}

test "a URL that's written opens a file in its rule's folder" {
  map = map_of([each(("in/", "file:///srv/app/"), ("in/<n>", "file:///srv/app/.%<n>"))])
  fragments: List<Text> = ["", ".", "..", "%2e", "2E", "%2F", "%5c", `\`, "?", "#", "\t", "a"]
  start = each(fragments)
  for ending in fragments.flat_map(a => fragments.map(b => a + b)) {
    url = map.translate("in/" + start + ending, :to_right) catch _ { continue }
    for decodes in [false, true] { expect file_opened_by(url, decodes).starts_with("/srv/app/") }
  }
}
