import random { Rng }
import ./tests/support/maps { clash, expect_unwritable, map_of, outcome_of, strictly, windows_map }
import ./tests/support/model
import ./tests/support/model_disk { ModelDisk }
import ./tests/support/random_texts
import ./tests/support/syncs { Sync }
import ./tests/support/worlds { World }

test "pieces are carried across in both directions" {
  map = map_of([("pkg/<name>/src/<dirs...>/<stem>.ts", "out/<dirs...>/<name>-<stem>.js")])
  expect map.translate("pkg/ui/src/a/b/é.ts", :to_right) == "out/a/b/ui-é.js"
  expect map.translate("out/ui-main.js", :to_left) == "pkg/ui/src/main.ts"
  expect map.translate("out/ui-main.js", :to_right) fails :no_rule
}

test "a folder pattern matches only whole folder names" {
  map = map_of([("src/", "/app/")])
  expect map.translate("src/a.c", :to_right) == "/app/a.c"
  expect map.translate("src", :to_right) == "/app"
  expect map.translate("src/a/", :to_right) == "/app/a/"
  expect map.translate(
    each("src2", "src2/a.c", "mysrc/a.c", "/src/a.c", ""),
    :to_right,
  ) fails :no_rule
}

test "each direction has its own most specific rule, and its own ties" {
  map = map_of([("a/", "x/"), ("a/b/", "y/"), ("c/", "y/")])
  expect map.explain("a/b/f", :to_right) == Translation { path: "y/f", rule: 1 }
  expect map.explain("x/b/f", :to_left) == Translation { path: "a/b/f", rule: 0 }
  expect map.translate("y/f", :to_left) fails :tie([1, 2])
}

test "Windows paths are read in any spelling, and written in one" {
  map = map_of([(`<drive>:\`, "/mnt/<drive>/"), (`\\nas\Code\`, "/code/")], left: :windows)
  expect map.translate(`c:\Users/Ann`, :to_right) == "/mnt/c/Users/Ann"
  expect map.translate(`\\NAS\code\Main.c`, :to_right) == "/code/Main.c"
  expect map.translate("/code/a/Main.c", :to_left) == `\\nas\Code\a\Main.c`
  expect map.translate("/mnt/c", :to_left) == `c:\`
  expect map.translate("/Code/a", :to_left) fails :no_rule
}

test "a drive's root gets its separator in a long Windows path too" {
  map = map_of([("/mnt/<drive>/", `\\?\<drive>:\`)], right: :windows)
  expect map.translate_strict("/mnt/c", :to_right) == `\\?\c:\`
}

test "a Windows root gains a separator, however its rule spells it, and what's in it doesn't" {
  root = each(`\`, `C:\`, `\\?\C:\`, `\\?\Volume{26a21bda-a627-11d7-9931-806e6f6e6963}\`)
  spelled = root.replace(`\`, each(`\`, "/"))
  rest = each("", "<rest...>")
  map = map_of([("disk/" + rest, spelled + rest)], each(Style.all), :windows)
  expect map.translate_strict(each("disk", "disk/"), :to_right) == root
  expect map.translate_strict("disk/a", :to_right) == root + "a"
}

test "a Windows device or share gains no separator" {
  path = each(`\\.\C:`, `\\.\COM1`, `\\nas\code`, `\\?\UNC\nas\code`)
  expect map_of([("a", path)], right: :windows).translate_strict("a", :to_right) == path
}

test "a device is written as a file, however it's spelled, and a drive or a volume as a root" {
  map = windows_map([
    ("/dev/ttyS0", "COM1:"),
    ("/dev/ttyUSB<n>", `\\?\COM<n>`),
    ("/dev/sda", `\\?\PhysicalDrive0`),
    ("/c/", `C:\`),
    ("/d/", `\\?\D:\`),
    ("/v/", `\\?\Volume{1}\`),
  ])
  paths: List<Text> = ["/dev/ttyS0", "/dev/ttyUSB10", "/dev/sda", "/c", "/d", "/v"]
  devices: List<Text> = ["COM1:", `\\?\COM10`, `\\?\PhysicalDrive0`]
  written = devices + [`C:\`, `\\?\D:\`, `\\?\Volume{1}\`]
  for at, path in paths { expect map.translate_strict(path, :to_right) == written[at] }
  for at, device in devices { expect map.translate_strict(device, :to_left) == paths[at] }
  expect map.translate_all(paths, :to_right) == written.map(there => Answer.accepted(there))
}

test "a pattern can spell out a URL's scheme and slashes" {
  map = map_of([("webpack:///./", "/home/ann/site/"), ("file:///", "/")])
  expect map.translate("webpack:///./src/a.js", :to_right) == "/home/ann/site/src/a.js"
  expect map.translate("/etc/hosts", :to_left) == "file:///etc/hosts"
  expect map.translate("/", :to_left) == "file:///"
}

test "no path gets out of the folder that its rule names" {
  map = map_of(
    [("in/", `out\`), ("<stem>.ts", `out\<stem>\index.js`), ("all/<a...>", "<a...>")],
    right: :windows,
  )
  expect map.translate("in/../secret", :to_right) fails :no_rule
  expect map.translate(`in/..\secret`, :to_right) fails :unwritable(0)
  expect map.translate("in/.. /secret", :to_right) fails :unwritable(0)
  expect map.translate("...ts", :to_right) fails :unwritable(1)
  expect map.translate("all/C:/Windows", :to_right) fails :unwritable(2)
  expect map.translate("all/", :to_right) == ""
}

test "each ASCII character is carried across, unless it means something else on one side" {
  style = each(Style.all)
  pattern = each("in/", "in/<name>", "in/a<part>b")
  from_style = map_of([(pattern, pattern)], left: style)
  to_style = map_of([(pattern, pattern)], right: style)
  for code in 0..128 {
    byte = u8(code)
    if byte == '/' { continue }
    name = "a{Char(byte)}b"
    if byte == 0 {
      expect from_style.translate("in/{name}", :to_right) fails :no_rule
    } else if style == :windows and (byte < 32 or `\:*?"<>|`.has(byte)) {
      expect to_style.translate("in/{name}", :to_right) fails :unwritable(0)
      if byte != '\\' {
        expect from_style.translate("in/{name}", :to_right) fails :no_rule
      }
    } else {
      expect to_style.translate("in/{name}", :to_right) == "in{style.separator}{name}"
      expect from_style.translate("in/{name}", :to_right) == "in/{name}"
    }
  }
}

test "a final dot can't lead into another rule's folder on Windows" {
  map = windows_map([("pub/", `D:\site\`), ("private/", `D:\site\admin\`)])
  expect_unwritable(map, "pub/admin./a", :to_right, rule: 0)
  expect map.translate_strict("private/a", :to_right) == `D:\site\admin\a`
}

test "a special name is carried neither to Windows nor from it" {
  map = windows_map([("in/", `out\`)])
  name = each("NUL", "nul", "aux.c", "Con .tar.gz", "lpt9/a", "COM²", "notes.", "notes ")
  expect_unwritable(map, "in/" + name, :to_right, rule: 0)
  expect_unwritable(map, `out\` + name, :to_left, rule: 0)
  expect map.strays(:to_right).is_empty() and map.strays(:to_left).is_empty()
}

test "what follows a drive's colon can't be a parent folder or a device" {
  map = windows_map([("in/<n>.txt", "C:<n>")])
  expect_unwritable(map, each("in/...txt", "in/nul.txt"), :to_right, rule: 0)
  expect map.translate_strict("in/a.txt", :to_right) == "C:a"
}

test "a name that only looks like a special one is carried across" {
  name = each("auxiliary.c", "a.aux", "com0", "com10", ".nul", " a")
  expect windows_map([("in/", `out\`)]).translate_strict("in/" + name, :to_right) == `out\` + name
}

test "it's the whole name that's special, and no wider rule is tried for it" {
  map = windows_map([("in/", `out\`), ("in/<n>.port", `out\com<n>`), ("in/<n>.log", `out\log_<n>`)])
  expect_unwritable(map, "in/1.port", :to_right, rule: 1)
  expect map.translate_strict("in/nul.log", :to_right) == `out\log_nul`
}

test "a pattern may spell a special name out, which doesn't excuse its wildcards" {
  map = windows_map([("/dev/null", "NUL"), ("in/", `aux\`), ("stream/<n>", "nul:<n>")])
  expect map.translate_strict("/dev/null", :to_right) == "NUL"
  expect map.translate_strict("nul", :to_left) == "/dev/null"
  expect map.translate_strict("in/a", :to_right) == `aux\a`
  expect_unwritable(map, "in/aux", :to_right, rule: 1)
  expect_unwritable(map, `AUX\aux`, :to_left, rule: 1)
  expect_unwritable(map, "stream/a", :to_right, rule: 2)
}

test "no name is special in a long Windows path" {
  map = windows_map([("/dev/null", "NUL"), ("in/", each(`\\?\D:\in\`, "//?/D:/in/"))])
  name = each("aux.c", "notes.")
  expect map.translate_strict("in/" + name, :to_right) == `\\?\D:\in\` + name
  expect map.translate_strict("//?/D:/in/" + name, :to_left) == "in/" + name
  expect_unwritable(map, "in/...", :to_right, rule: 1)
}

test "a long Windows path doesn't excuse the other side" {
  map = map_of([(`\\?\D:\`, each(`E:\`, `\\.\E:\`, `\\nas\`))], :windows, :windows)
  expect_unwritable(map, `\\?\D:\aux.c`, :to_right, rule: 0)
}

test "no name is special between two POSIX sides" {
  name = each("NUL", "notes.")
  expect map_of([("in/", "out/")]).translate_strict("in/" + name, :to_right) == "out/" + name
}

test "rules overlap and tie on a special name as on any other" {
  map = windows_map([("a/<n>", `out\au<n>`), ("b/<n>", `out\au<n>`)])
  expect_unwritable(map, "a/x", :to_right, rule: 0)
  expect map.translate(`out\aux`, :to_left) fails :tie([0, 1])
  expect windows_map([("a/<n>", "<n>"), ("b/<n>", "<n>.")]).overlaps(:to_left)
    == [Overlap { first: 0, second: 1, relation: :second_is_narrower, example: "x." }]
}

fn url_map() -> PathMap { map_of([("/app/", "file:///srv/app/")]) }

test "no name leads out of a URL's folder, in either direction" {
  map = url_map()
  name = each("%2e%2e/%2e%2e/etc/passwd", ".%2E/a", "a%2F..%5cb", `..\a`, "..#a", "a\u{1}")
  expect_unwritable(map, "/app/" + name, :to_right, rule: 0)
  expect map.translate_all(["/app/" + name], :to_right) == [:refused(:unwritable(0))]
  expect_unwritable(map, "file:///srv/app/" + each(name, "%2e%2e/a"), :to_left, rule: 0)
  expect map.strays(:to_right).is_empty() and map.strays(:to_left).is_empty()
}

test "any other name goes into a URL as it is" {
  name = each("my%20file.js", "@a%2fb", "..data", "%252e%252e")
  expect url_map().translate_strict("/app/" + name, :to_right) == "file:///srv/app/" + name
}

test "it's a URL's whole name that's special, unless its rule spells it out" {
  map = map_of([("/app/", "/srv/"), ("in/<n>", "https://h/%2e<n>"), ("up/", "webpack:///%2e%2e/")])
  expect map.translate_strict("/app/%2e%2e/a", :to_right) == "/srv/%2e%2e/a"
  expect_unwritable(map, "in/%2e", :to_right, rule: 1)
  expect map.translate_strict("in/a", :to_right) == "https://h/%2ea"
  expect map.translate_strict("up/a", :to_right) == "webpack:///%2e%2e/a"
  expect_unwritable(map, "up/%2e%2e", :to_right, rule: 2)
}

// The file that a program would open for a "file:" URL. Its parser drops tabs, and it takes a
// backslash for a slash. It may or may not decode the path before it follows each "..".
fn file_opened_by(url: Str, decodes: Bool) -> Text {
  path = url.trim_prefix("file://").replace("\t", "").cut('#').0.cut('?').0
  name = if decodes { path.bytes.percent_decode_lenient().utf8_lossy() } else { copy path }
  model.cleaned(name.replace(`\`, "/"), :posix)[0]
}

test "a URL that's written opens a file in its rule's folder" {
  map = map_of([each(("in/", "file:///srv/app/"), ("in/<n>", "file:///srv/app/.%<n>"))])
  fragments: List<Text> = ["", ".", "..", "%2e", "2E", "%2F", "%5c", `\`, "?", "#", "\t", "a"]
  start = each(fragments)
  for ending in fragments.flat_map(a => fragments.map(b => a + b)) {
    url = map.translate("in/" + start + ending, :to_right) catch _ { continue }
    for decodes in [false, true] { expect file_opened_by(url, decodes).starts_with("/srv/app/") }
  }
}

test "a bad rule and a refusal say which rules they're about" {
  expect map_of([("a", "b"), ("<x>", "y")]) fails BadRule { rule: 1, mistake: :on_one_side("x") }
  expect "{BadRule { rule: 1, mistake: :on_one_side("x") }}" == "rules[1]: <x> is on one side only"
  expect "{Refusal.tie([0, 2])}" == "rules[0] and rules[2] tie"
}

test "strict mode refuses a path that another rule would bring back" {
  map = map_of([("src/", "/app/"), ("vendor/", "/app/lib/")])
  expect map.translate_strict("src/a.c", :to_right) == "/app/a.c"
  expect map.translate_strict("vendor/a.c", :to_right) == "/app/lib/a.c"
  expect map.translate_strict("src2/a.c", :to_right) fails Refusal.no_rule
  expect map.translate("src/lib/a.c", :to_right) == "/app/lib/a.c"
  expect map.translate_strict("src/lib/a.c", :to_right) fails Stray {
    path: "src/lib/a.c",
    there: Translation { path: "/app/lib/a.c", rule: 0 },
    back: :elsewhere(Translation { path: "vendor/a.c", rule: 1 }),
  }
}

test "strict mode refuses a path that would be split differently, or tie, on the way back" {
  map = map_of([("<a>/<b>", "<a>-<b>"), ("x/y/", "out/"), ("x/z/", "out/")])
  expect map.translate_strict("my-app/log", :to_right) == "my-app-log"
  expect map.translate_strict("app/my-log", :to_right) fails Stray { back: :elsewhere(_), .. }
  expect map.translate_strict("x/y/f", :to_right) fails Stray { back: :refused(:tie([1, 2])), .. }
}

test "strict mode refuses a path that couldn't be written on the way back" {
  map = map_of([("<a>/<b>", "<a>-<b>")])
  expect map.translate("x/y-..", :to_right) == "x-y-.."
  expect map.translate_strict("x/y-..", :to_right) fails Stray {
    back: :refused(:unwritable(0)),
    ..,
  }
}

test "strict mode accepts another spelling of the same path" {
  map = map_of([(`C:\Code\`, "/app/"), (`D:\`, "/mnt/d/")], left: :windows)
  expect map.translate_strict("c:/code/Main.c", :to_right) == "/app/Main.c"
  expect map.translate_strict("/mnt/d", :to_left) == `D:\`
}

fn overlaps_among(lefts: List<Text>) -> List<Text> {
  map_of(lefts.map(left => (left, left))).overlaps(:to_right).map(overlap => "{overlap}")
}

test overlaps_among {
  []                         => []
  ["src/", "src2/", "src.c"] => []
  ["src/", "src/gen/"]       => ["rules[0] and rules[1] both match src/gen, and rules[1] is more specific"]
  ["<a>.c", "<a>"]           => ["rules[0] and rules[1] both match x.c, and rules[0] is more specific"]
  ["a/<b>", "<a>/b"]         => ["rules[0] and rules[1] both match a/b, and they tie"]
  ["a/<b>", "a/<c>"]         => ["rules[0] and rules[1] both match a/x, and they tie"]
}

test "a tie is settled only once a narrower rule takes every shared path" {
  crossing: List<Text> = ["src/", "<dirs...>/<stem>.c"]
  expect overlaps_among(crossing + ["src/<stem>.c"])[0].ends_with("match src/x/y.c, and they tie")
  expect overlaps_among(crossing + ["src/<dirs...>/<stem>.c"])[0].ends_with("settles it")
}

test "overlaps are found on the side that the direction starts from" {
  map = map_of([("a/", `Out\`), ("b/", `out\`)], right: :windows)
  expect map.overlaps(:to_right).is_empty()
  expect map.overlaps(:to_left)
    == [Overlap { first: 0, second: 1, relation: :tie, example: `Out\x` }]
  expect map.overlaps(:to_left, max_tries: 0) fails TooComplex { first: 0, second: 1, max_tries: 0 }
}

fn strays_of(pairs: List<(Text, Text)>, right: Style = :posix) -> List<Text> {
  map_of(pairs, right: right).strays(:to_right).map(stray => "{stray}")
}

test "rules that keep out of each other's way have no strays" {
  expect strays_of([]).is_empty()
  expect strays_of([("src/", "/app/"), ("src2/", "/app2/")]).is_empty()
  expect strays_of([("src/", "/app/"), ("src/gen/", "/app/gen/")]).is_empty()
  expect strays_of([("src/", "/app/"), ("src/a/", "/app/b/"), ("src/b/", "/app/a/")]).is_empty()
  expect strays_of([("<a...>/lib/<b>.<c>", "<a...>/out/<b>.<c>")], :windows).is_empty()
}

test "a path strays when a narrower rule claims its translation" {
  expect strays_of([("src/", "/app/"), ("vendor/", "/app/lib/")])
    == ["src/lib goes to /app/lib by rules[0], which comes back as vendor by rules[1]"]

  // The same rules have no strays from the other side.
  expect map_of([("src/", "/app/"), ("vendor/", "/app/lib/")]).strays(:to_left).is_empty()
}

test "a path strays when its own rule cuts its translation differently" {
  expect strays_of([("<a>/<b>", "<a>-<b>")])
    == ["x/-y goes to x--y by rules[0], which comes back as x-/y by rules[0]"]
}

test "a path strays when its translation ties" {
  expect strays_of([("a/", "out/"), ("b/", "out/")]) == [
    "a/x goes to out/x by rules[0], which can't come back: rules[0] and rules[1] tie",
    "b/x goes to out/x by rules[1], which can't come back: rules[0] and rules[1] tie",
  ]
}

test "a path strays when its translation is cut into pieces that can't be written" {
  map = map_of([("<a>1/<dirs...>/b/", "<dirs...>/ /<a>/")], left: :windows)
  expect map.strays(:to_right).map(stray => "{stray}") == [
    ` 1\x\b\y goes to x/ / /y by rules[0], which can't come back: `
      + "rules[0] matches, but can't write the path on the other side",
  ]
}

test "a path strays when the other side ignores its case" {
  expect strays_of([("src/", `C:\`), ("src/gen/", `C:\gen\`)], :windows)
    == [`src/Gen goes to C:\Gen by rules[0], which comes back as src/gen by rules[1]`]
}

test "a stray is found even if only a few spellings of a long name go astray" {
  map = map_of(
    [("src/", `C:\`), ("docs", `C:\sources`), ("src/s<x>s", `D:\<x>`), ("src/S<x>S", `E:\<x>`)],
    right: :windows,
  )
  expect map.translate_strict("src/Sources", :to_right) fails Stray { .. }
  expect map.strays(:to_right).map(stray => stray.path) == ["src/Sources"]
}

test "a stray is found even if the first example would be a device" {
  map = windows_map([("a/<n>", `out\au<n>`), ("b/<n>", `out\au<n>`)])
  expect map.strays(:to_right).map(stray => stray.path) == ["a/y", "b/y"]
}

test "no character of a device hides a stray, on either side" {
  device = each("con", "prn", "aux", "nul", "conin$", "conout$", "com1", "lpt9")
  at = each(0..device.size)
  name = "{device[..at]}<n>{device[at + 1..]}" + each("", " .<e>")

  // The last rule leaves the missing character as the first choice for an example.
  missing = device[at..at + 1]
  pairs: List<(Text, Text)> = [("0/" + name, name), ("_/" + name, name), rule_leaving(missing)]
  strays = map_of(pairs, each(Style.all), each(Style.all)).strays(:to_right)
  expect strays.map(stray => stray.there.rule) == [0, 1]
}

// A rule that leaves examples none of the ASCII letters and digits but these.
fn rule_leaving(spare: Str) -> (Text, Text) {
  others =
    "abcdefghijklmnopqrstuvwxyz123456789".bytes.filter(byte => not spare.has(byte)).utf8_lossy()
  (others, others)
}

test "no character of an escape hides a stray, on either side" {
  name = each(".%2<n>", ".%<n>E", "..%2<n>", "..%5<n>", "..%<n>C")
  (left, right) = each(("url:/", ""), ("", "url:/"))
  pairs: List<(Text, Text)> = [
    ("{left}0/{name}", right + name),
    ("{left}_/{name}", right + name),
    rule_leaving(each("2", "5", "c", "e", "f")),
  ]
  strays = map_of(pairs, each(Style.all), each(Style.all)).strays(:to_right)
  expect strays.map(stray => stray.there.rule) == [0, 1]
}

test "a stray on a drive is found, even if the first example would be a URL" {
  (left, right) = each(("<d>:/<e>", "<d>/<e>"), ("<d>/<e>", "<e>:/<d>"), ("<d>:/<e>", "<e>:/<d>"))
  pairs: List<(Text, Text)> = [
    ("{left}/0/", "{right}/"),
    ("{left}/_/", "{right}/%2e%2e/"),
    rule_leaving(each("", "x")),
  ]
  strays = map_of(pairs, each(Style.all), each(Style.all)).strays(:to_right)
  expect strays.any(stray => stray.there.rule == 0 and is_in_the_way(1, stray))
}

test "a stray is found on the one drive that no other rule takes" {
  taken = "abcdefghijklmnoprstuvwxyz".char_list().map(d => ("{d}:/0/", "/{d}/"))
  pairs: List<(Text, Text)> = [("<d>:/0/", "<d>/"), ("<d>:/q/", "<d>/..#/")]
  strays = map_of(pairs + taken, left: :windows).strays(:to_right)
  expect strays.map(stray => stray.path) == [`q:\0\..#`]
}

test "a stray that's due to a folder's case is found on a drive too" {
  map = windows_map([
    ("<d>:/..#<n>/", `0\<d>\<n>\`),
    ("<d>:/..#<n>/gen/", `0\<d>\<n>\gen\`),
    rule_leaving(""),
  ])
  expect map.strays(:to_right).map(stray => stray.path) == ["a:/..#β/Gen"]
}

test "a stray is found even if only deep paths go astray" {
  map = map_of([
    ("a/", "out/"),
    ("b/", "out/b/"),
    ("a/b", "0"),
    ("a/b/<p>", "1/<p>"),
    ("a/b/<p>/<q>", "2/<p>/<q>"),
  ])
  expect map.strays(:to_right).map(stray => stray.path) == ["a/b/x/y/z"]
}

test "a tie or a stray is found, however many depths other rules take on either side" {
  depth = each(1..8)
  shallower = List.filled_by(depth, size => List.filled_by(size, at => "/<w{at}>").join(""))
  deep = "a/b" + "/x/y/z/q/w/v/k"[..2 * depth]
  pairs: List<(Text, Text)> = [("a/", "out/"), ("b/", "out/b/")]
  on_left = shallower.map(names => ("a/b" + names, "left" + names))
  on_right = shallower.map(names => ("right" + names, "out/b" + names))
  for others in [on_left, on_right] {
    strays = map_of(pairs + others).strays(:to_right)
    expect strays.filter(stray => is_in_the_way(1, stray)).map(stray => stray.path) == [deep]
  }

  twins: List<(Text, Text)> = [("a/b/", "0/"), ("a/b/", "1/")]
  expect map_of(twins + on_left).overlaps(:to_right)[0]
    == Overlap { first: 0, second: 1, relation: :tie, example: deep }
}

test "a search that runs out of tries says so" {
  map = map_of([("<a>-<b>-<c>", "<a>-<b>-<c>")])
  expect map.strays(:to_right).is_empty()
  expect map.strays(:to_right, max_tries: 3) fails TooComplex { first: 0, second: 0, max_tries: 3 }
}

test "two ordinary rules that share no path aren't too complex" {
  pairs: List<(Text, Text)> = [
    ("<a...>/src/<b...>/test/<c...>/data/", "/app/<a...>/src/<b...>/test/<c...>/data/"),
    ("/logs/<year>/<month>/<day>", "/var/log/<year>/<month>/<day>"),
  ]
  expect map_of(pairs[..1]).strays(:to_right, max_tries: 5000).is_empty()
  expect map_of(pairs).strays(:to_right, max_tries: 5000).is_empty()
}

test "a search that runs out of tries for a name's spellings says so" {
  map = map_of(
    [("src/", `C:\`), ("docs", `C:\sources`), ("src/s<x>", `D:\<x>`), ("src/S<x>", `E:\<x>`)],
    right: :windows,
  )
  expect map.strays(:to_right).is_empty()
  expect map.strays(:to_right, max_tries: 50) fails TooComplex { first: 0, second: 1, .. }
}

test "a long name's spellings aren't all tried" {
  name = "generated".repeat(10)
  pairs: List<(Text, Text)> = [("src/", `C:\`), ("docs", "C:/{name}")]
  expect strays_of(pairs + [("src/<x>", `D:\<x>`)], :windows).is_empty()
  expect strays_of(pairs + [("src/{name}", `D:\a`)], :windows).size == 1
}

test "a thousand rules and a very deep path need no limits" {
  map = map_of(List.filled_by(1000, n => ("/work/pkg{n}/", "/app/{n}/")) + [("/work/", "/rest/")])
  deep = "a/".repeat(20_000) + "b"
  expect map.translate_strict("/work/pkg99/" + deep, :to_right) == "/app/99/" + deep
}

test "translating agrees with the model, from either side" (seed: u32, left: Style, right: Style) {
  expect_translations_of(World(seed, left, right))
}

test "translating agrees with the model among devices" (seed: u32, left: Style, right: Style) {
  expect_translations_of(World(seed, left, right).with_devices())
}

test "translating agrees with the model among URLs" (seed: u32, left: Style, right: Style) {
  expect_translations_of(World(seed, left, right).with_urls())
}

fn expect_translations_of(world: World) {
  map = world.map()
  mirror = world.mirrored().map()
  model_map = world.model_map()
  for path in world.paths {
    expected = outcome_of(() => model_map.explain(path))
    expect outcome_of(() => map.explain(path, :to_right)) == expected
    expect outcome_of(() => mirror.explain(path, :to_left)) == expected
  }
}

test "the order of the rules changes nothing" (seed: u32, left: Style, right: Style, order: u32) {
  world = World(seed, left, right)
  var rng = random.new(order), rules = world.rules()
  rng.shuffle(edit rules)
  map = world.map()
  shuffled = PathMap(rules, left, right)
  for path in world.paths {
    expected = some(map.translate(path, :to_right)) catch _ { none }
    expect (some(shuffled.translate(path, :to_right)) catch _ { none }) == expected
  }
}

test "strict mode refuses just the paths that go astray" (seed: u32, left: Style, right: Style) {
  world = World(seed, left, right)
  map = world.map()
  model_map = world.model_map()
  for path in world.paths {
    lenient = map.translate(path, :to_right) catch _ { continue }
    strict = map.translate_strict(path, :to_right) catch Stray(stray) {
      expect model_map.stray_at(path) == stray
      continue
    }

    expect model_map.stray_at(path) is none and strict == lenient
  }
}

test "each overlap is real, and none is missed" (seed: u32, left: Style, right: Style) {
  world = World(seed, left, right)
  overlaps = world.map().overlaps(:to_right)
  for overlap in overlaps {
    a = world.lefts[overlap.first]
    b = world.lefts[overlap.second]
    expect model.matches(a, overlap.example, left) and model.matches(b, overlap.example, left)
    covering = (model.covers(a, b, left), model.covers(b, a, left))
    expect (overlap.relation == :first_is_narrower) == (covering == (false, true))
    expect (overlap.relation == :second_is_narrower) == (covering == (true, false))
    best = model.most_specific(world.lefts, overlap.example, left)
    expect (overlap.relation == :tie) == (best.has(overlap.first) and best.has(overlap.second))
  }

  for path in world.paths {
    best = model.most_specific(world.lefts, path, left)
    for second, b in world.lefts {
      for first, a in world.lefts[..second] {
        if not (model.matches(a, path, left) and model.matches(b, path, left)) { continue }
        found = overlaps.first_where(overlap => overlap.first == first and overlap.second == second)
        expect found is not none
        if best.has(first) and best.has(second) { expect found?.relation == :tie }
      }
    }
  }
}

fn is_in_the_way(rule: Size, stray: Stray) -> Bool {
  match stray.back {
    :elsewhere(back) => back.rule == rule
    :refused(:tie(rules)) => rules.has(rule) and rule != stray.there.rule
    :refused(refusal) => refusal == :unwritable(rule)
  }
}

test "each stray is real, and each rule in the way has one" (seed: u32, left: Style, right: Style) {
  expect_strays_of(World(seed, left, right))
}

test "strays are real, and none is missed, among devices" (seed: u32, left: Style, right: Style) {
  expect_strays_of(World(seed, left, right).with_devices())
}

test "strays are real, and none is missed, among URLs" (seed: u32, left: Style, right: Style) {
  expect_strays_of(World(seed, left, right).with_urls())
}

fn expect_strays_of(world: World) {
  model_map = world.model_map()
  strays = world.map().strays(:to_right)
  expect world.mirrored().map().strays(:to_left) == strays
  for stray in strays { expect model_map.stray_at(stray.path) == stray }
  for path in world.paths {
    known = model_map.stray_at(path) else continue
    examples = strays.filter(stray => stray.there.rule == known.there.rule)
    for rival in 0..world.lefts.size {
      if is_in_the_way(rival, known) { expect examples.any(stray => is_in_the_way(rival, stray)) }
    }
  }
}

type Search<T> = found(List<T>) | gave_up(TooComplex)

fn search_by<T>(search: fn() -> List<T> fails TooComplex) -> Search<T> {
  :found(search() catch failure { return :gave_up(failure) })
}

test "a rule that shares no path changes no search" (seed: u32, left: Style, right: Style) {
  world = World(seed, left, right)
  map = world.map()

  // No random pattern starts with this many separators.
  apart = "/////<a>/<b>/<c>/<d>"
  larger = PathMap(world.rules() + [Rule { left: apart, right: apart }], left, right)
  for max_tries in [1, 4, 16, 64] {
    expect search_by(() => larger.strays(:to_right, max_tries))
      == search_by(() => map.strays(:to_right, max_tries))
    expect search_by(() => larger.overlaps(:to_right, max_tries))
      == search_by(() => map.overlaps(:to_right, max_tries))
  }
}

test "many rules in other folders change no answer" (seed: u32, left: Style, right: Style) {
  world = World(seed, left, right)
  map = world.map()
  others = List.filled_by(few_rules, n => Rule {
    left: "/".repeat(n + 9) + "_",
    right: "/".repeat(n + 9) + "_",
  })

  larger = PathMap(world.rules() + others, left, right)
  expect larger.strays(:to_right) == map.strays(:to_right)
  for path in world.paths {
    expect outcome_of(() => larger.explain(path, :to_right))
      == outcome_of(() => map.explain(path, :to_right))
  }
}

fn sync_map() -> PathMap { windows_map([("in/", `D:\out\`)]) }

test "a list's paths clash if they'd be in the same place, unless they're the same path" {
  paths: List<Text> = ["in/Makefile", "in/a.c", "in/makefile", "in/aux.c", "etc/x", "in/a.c"]
  expect sync_map().translate_all(paths, :to_right) == [
    clash(:same_place, :listed(2)),
    :accepted(`D:\out\a.c`),
    clash(:same_place, :listed(0)),
    :refused(:unwritable(0)),
    :refused(:no_rule),
    :accepted(`D:\out\a.c`),
  ]
  expect sync_map().translate_all([], :to_right).is_empty()
}

test "a path's own copy is no clash, and doesn't hide one" {
  map = sync_map()
  expect map.translate_all(["in/a"], :to_right, ["d:/OUT/a"]) == [:accepted(`D:\out\a`)]
  expect map.translate_all(["in/a"], :to_right, ["d:/OUT/a", `D:\out\A`])
    == [clash(:same_place, :existing(1))]
}

test "a stray takes no further part in its list" {
  map = windows_map([("in/", `D:\out\`), ("gen/", `D:\out\gen\`)])
  stray = Stray {
    path: "in/gen/a",
    there: Translation { path: `D:\out\gen\a`, rule: 0 },
    back: :elsewhere(Translation { path: "gen/a", rule: 1 }),
  }

  expect map.translate_all(["in/gen/a", "gen/a"], :to_right)
    == [:stray(stray), :accepted(`D:\out\gen\a`)]
  expect "{Answer.stray(stray)}" == "{stray}"
}

test "a file clashes with what lies under it, and not with a longer name" {
  map = map_of([("pages/<n>.md", "site/<n>"), ("img/<n>/<f>", "site/<n>/pics/<f>")])
  paths: List<Text> = ["pages/a.md", "img/a/1.png", "pages/a2.md", "img/A/1.png", "pages/a.b.md"]
  expect map.translate_all(paths, :to_right) == [
    clash(:file_and_folder, :listed(1)),
    clash(:file_and_folder, :listed(0)),
    :accepted("site/a2"),
    :accepted("site/A/pics/1.png"),
    :accepted("site/a.b"),
  ]
}

test "going left, names are compared as the left compares them" {
  map = windows_map([("in/", `D:\out\`), ("gen/", `D:\out\gen\`)])
  expect map.translate_all([`D:\out\a`, `D:\out\b\c`], :to_left, ["in/A", "in/b"])
    == [:accepted("in/a"), clash(:file_and_folder, :existing(1))]
}

fn kind_of(answer: Answer) -> ClashKind? {
  if answer is :clash(found) { found.kind } else { none }
}

test "a clash has the first kind that holds, in either order of the list" {
  paths: List<Text> = ["in/x/a", "in/X", "in/x", "in/y", "in/y/"]
  answers = sync_map().translate_all(paths, :to_right)
  expect answers[0] is :clash(Clash { kind: :file_and_folder, other: :listed(1 | 2) })
  expect answers[1..] == [
    clash(:same_place, :listed(2)),
    clash(:same_place, :listed(1)),
    clash(:file_and_folder, :listed(4)),
    clash(:file_and_folder, :listed(3)),
  ]
  backward = sync_map().translate_all(paths.reversed(), :to_right)
  expect backward.reversed().map(kind_of) == answers.map(kind_of)
}

test "a root and the empty path are folders without a final separator" {
  expect windows_map([("in/", `D:\`)]).translate_all(["in", "in/a"], :to_right, ["d:", ""])
    == [:accepted(`D:\`), :accepted(`D:\a`)]
  expect map_of([("in/<a...>", "<a...>")]).translate_all(["in", "in/a", "b"], :to_right, [""])
    == [:accepted(""), :accepted("a"), :refused(:no_rule)]
}

test "folders clash if they'd merge, or if a file is in their place" {
  paths: List<Text> = [
    "in/Pod/Usage.pm", "in/pod/x/perl.pod", "in/lib/", "in/lib/a.c", "in/BUILD", "in/build/a.o",
  ]
  expect sync_map().translate_all(paths, :to_right) == [
    clash(:respelled_folder, :listed(1)),
    clash(:respelled_folder, :listed(0)),
    :accepted(`D:\out\lib\`),
    :accepted(`D:\out\lib\a.c`),
    clash(:file_and_folder, :listed(5)),
    clash(:file_and_folder, :listed(4)),
  ]
}

test "a folder that a rule spells out may be respelled, so a clash can be one-sided" {
  map = windows_map([("in/", `D:\out\`), ("cfg/", `d:\OUT\App\cfg\`)])
  expect map.translate_all(["in/a", "cfg/b", "in/app/c"], :to_right)
    == [:accepted(`D:\out\a`), :accepted(`d:\OUT\App\cfg\b`), clash(:respelled_folder, :listed(1))]
}

test "only the part of a folder's name that's captured has to keep its spelling" {
  map = windows_map([("in/<n>/", `pkg_<n>_x\`)])
  expect map.translate_all(["in/a/f", "in/b/f"], :to_right, [`PKG_a_X\`, `PKG_b_x\`, `pkg_B_x\`])
    == [:accepted(`pkg_a_x\f`), clash(:respelled_folder, :existing(2))]
}

test "it's how a path is cut on the way back that says which spellings matter" {
  // The rule writes the second x, but takes the third for its own on the way back.
  map = windows_map([("<a>x<b>/", `<b>x<a>\`)])
  expect map.translate_all(["xxxx/f"], :to_right, [`xxXx\`]) == [:accepted(`xxxx\f`)]
  expect map.translate_all(["xxxx/f"], :to_right, [`xXxx\`])
    == [clash(:respelled_folder, :existing(0))]
}

test "each kind of clash is found with the paths that are already there" {
  existing: List<Text> = [
    "d:/OUT/a.c",
    `D:\out\README`,
    `D:\out\Docs\old.txt`,
    `D:\out\log\nul`,
    `E:\x`,
  ]
  paths: List<Text> = ["in/a.c", "in/readme", "in/docs/new.txt", "in/log", "in/b.c"]
  expect sync_map().translate_all(paths, :to_right, existing) == [
    :accepted(`D:\out\a.c`),
    clash(:same_place, :existing(1)),
    clash(:respelled_folder, :existing(2)),
    clash(:file_and_folder, :existing(3)),
    :accepted(`D:\out\b.c`),
  ]
}

fn printed(answer: Answer) -> Text { "{answer}" }

test "each answer prints as a sentence" {
  expect printed(:accepted("out/a")) == "the path is accepted as out/a"
  expect printed(:refused(:no_rule)) == "no rule matches the path"
  expect printed(clash(:same_place, :listed(2)))
    == "the path would be in the same place as paths[2]"
  expect printed(clash(:file_and_folder, :existing(0)))
    == "the path and existing[0] would need a file and a folder in the same place"
  expect printed(clash(:respelled_folder, :listed(1)))
    == "the path wouldn't come back with its folders spelled as in paths[1]"
}

fn returns_as(map: PathMap, there: Str, path: Str) -> Bool {
  back = map.translate(there, :to_left) catch _ { return false }
  model.is_same_path(back, path, map.left.style)
}

// Every clash that the listed path has, found by comparing its translation with each other.
fn clashes_of(sync: Sync, own: Size, there: Str) -> List<Clash> {
  map = sync.world.map()
  var others = List<(Other, Text)>(), clashes = List<Clash>()
  for at, path in sync.paths {
    if at != own and strictly(map, path) is :accepted(text) { others.push((:listed(at), text)) }
  }

  for at, text in sync.existing { others.push((:existing(at), text)) }
  far = sync.world.right
  for (other, text) in others {
    if model.is_same_path(there, text, far) and not returns_as(map, text, sync.paths[own]) {
      clashes.push(Clash { kind: :same_place, other })
    }

    if model.is_file_in_way_of(there, text, far) or model.is_file_in_way_of(text, there, far) {
      clashes.push(Clash { kind: :file_and_folder, other })
    }

    if not returns_as(map, model.respelled(there, text, far), sync.paths[own]) {
      clashes.push(Clash { kind: :respelled_folder, other })
    }
  }

  clashes
}

test "a list's clashes are real, of the first kind, and none is missed" (seed: u32) {
  sync = Sync(seed, each(Style.all), each(Style.all))
  map = sync.world.map()
  answers = sync.answers()
  expect answers.size == sync.paths.size
  expect sync.world.mirrored().map().translate_all(sync.paths, :to_left, sync.existing) == answers
  for at, path in sync.paths {
    strict = strictly(map, path)
    clashes: List<Clash> = if strict is :accepted(there) { clashes_of(sync, at, there) } else { [] }
    if clashes.min_by(found => Int(found.kind)) is some(first) {
      expect answers[at] is :clash(said) and clashes.has(said) and said.kind == first.kind
    } else {
      expect answers[at] == strict
    }
  }
}

test "the order of the lists changes only which other a clash names" (seed: u32, order: u32) {
  sync = Sync(seed, each(Style.all), each(Style.all))
  var rng = random.new(order), shuffled = copy sync
  rng.shuffle(edit shuffled.paths)
  rng.shuffle(edit shuffled.existing)
  answers = sync.answers()
  for at, answer in shuffled.answers() {
    before = answers[sync.paths.find(shuffled.paths[at]) else panic("it was only shuffled")]
    expect kind_of(answer) == kind_of(before)
    expect answer is :clash(_) or answer == before
  }
}

test "accepted paths can be written in any order, and each comes back" (seed: u32, order: u32) {
  sync = Sync(seed, each(Style.all), each(Style.all))
  map = sync.world.map()
  answers = sync.answers()
  var disk = ModelDisk { style: sync.world.right }
  for path in sync.existing { disk.add(path) }
  var rng = random.new(order), turns = List.filled_by(answers.size, at => at)
  rng.shuffle(edit turns)
  for at in turns {
    // A path that overwrote another's file would take its spelling, and come back as that one.
    if answers[at] is :accepted(there) { expect returns_as(map, disk.write(there), sync.paths[at]) }
  }
}

fn shop_map() -> PathMap {
  map_of([("/app/", `C:\shop\`)], right: :windows, clean_paths: true)
}

test "a path that no rule matches is cleaned, if the option is on" {
  path = each("/app/build/../src/a.c", "/app/./src//a.c", "/tmp/x/.././../app/src/a.c")
  expect shop_map().explain(path, :to_right) == Translation { path: `C:\shop\src\a.c`, rule: 0 }
  expect windows_map([("/app/", `C:\shop\`)]).explain(path, :to_right) fails :no_rule
}

test "a cleaned path is still a folder, and may still be refused" {
  map = shop_map()
  expect map.translate(each("/app/src/.", "/app/src//"), :to_right) == `C:\shop\src\`
  expect map.translate("/app/src/..", :to_right) == `C:\shop\`
  expect map.translate("/app/./..a/b", :to_right) == `C:\shop\..a\b`
  expect_unwritable(map, "/app/./aux.c", :to_right, rule: 0)
  outside = each("/app/../app2/a.c", "/../app/a.c", "//app/a.c")
  expect map.translate(outside, :to_right) fails :no_rule
}

test "cleaning moves no path to another drive" {
  map = shop_map()
  expect map.translate(`c:\\shop\obj/..\.\a.c`, :to_left) == "/app/a.c"
  outside = each(`C:\..\shop\a.c`, `D:\..\C:\shop\a.c`, `x\..\C:\shop\a.c`)
  expect map.translate(outside, :to_left) fails :no_rule
}

test "cleaning moves no path to another share, and leaves a long Windows path alone" {
  map = map_of(
    [("/nas/<s>/", `\\nas\<s>\`), ("/long/", `\\?\D:\in\`)],
    right: :windows,
    clean_paths: true,
  )
  expect map.translate(`\\nas\code\\x\..\a.c`, :to_left) == "/nas/code/a.c"
  expect map.translate(each(`\\nas\code\..\hr\a.c`, `\\?\D:\in\x\..\a.c`), :to_left) fails :no_rule
}

test "cleaning moves no URL to another host or drive" {
  map = map_of(
    [
      ("file:///C:/", "/c/"),
      ("file:///D:/", "/d/"),
      ("https://<h>/", "/web/<h>/"),
      ("/D:/", "/e/"),
      ("file://pc/D:/", "/f/"),
    ],
    clean_paths: true,
  )
  outside = each(
    "file:///C:/../D:/x",
    "file:///x/../D:/x",
    "https://a/../b/x",
    "/C:/../D:/x",
    "file://pc/C:/../D:/x",
  )
  expect map.translate(outside, :to_right) fails :no_rule
  expect map.translate("file:///C://y/../x", :to_right) == "/c/x"
  expect map.translate("https://a//y/../x", :to_right) == "/web/a/x"
}

test "cleaning keeps the share after UNC, and leaves an NT path alone" {
  pairs: List<(Text, Text)> = [(`\\.\UNC\nas\<s>\`, "/nas/<s>/"), (`\??\D:\`, "/nt/")]
  map = map_of(pairs, left: :windows, clean_paths: true)
  outside =
    each(`\\.\UNC\nas\code\..\hr\a`, "//./unc/nas/code/../hr/a", `\??\C:\..\D:\x`, `\??\D:\y\..\x`)
  expect map.translate(outside, :to_right) fails :no_rule
  expect map.translate(`\\.\UNC\nas\code\x\..\a`, :to_right) == "/nas/code/a"
}

test "a rule that spells out what cleaning drops still gets the paths that it matches" {
  map = map_of(
    [("src/", "/s/"), ("./src/", "/dot/"), ("../../lib/", "/l/"), ("file:///app/", "/u/")],
    clean_paths: true,
  )
  expect map.explain("./src/a.c", :to_right) == Translation { path: "/dot/a.c", rule: 1 }
  expect map.explain("./src/./a.c", :to_right) == Translation { path: "/dot/a.c", rule: 1 }
  expect map.translate("x/../../../lib/a.c", :to_right) == "/l/a.c"
  expect map.translate("file:///app/x/../a.js", :to_right) == "/u/a.js"
}

test "a cleaned path keeps its first dot for a rule that spells it out" {
  map = map_of(
    [("webpack:///./", "/app/"), ("webpack:///", "/ext/"), ("webpack://shop/./", "/shop/")],
    clean_paths: true,
  )
  path = each("webpack:///./src//a.js", "webpack:///./src/x/../a.js")
  expect map.explain(path, :to_right) == Translation { path: "/app/src/a.js", rule: 0 }
  expect strictly(map, path) is :stray(_)
  expect map.translate("webpack:///lib/./a.js", :to_right) == "/ext/lib/a.js"
  expect map.translate("webpack://shop/././a.js", :to_right) == "/shop/a.js"
  expect map.translate("webpack:///./x/..", :to_right) == "/app/"
  expect map.translate("webpack:///./../a.js", :to_right) fails :no_rule
}

test "the first dot is only dropped if no rule matches with it" {
  map = map_of(
    [
      ("src/", "/s/"),
      ("./src/", "/dot/"),
      ("lib/", "/l/"),
      ("./<d...>/<n>.ts", "/t/<d...>/<n>.js"),
    ],
    clean_paths: true,
  )
  expect map.explain("./src/./a.c", :to_right) == Translation { path: "/dot/a.c", rule: 1 }
  expect map.explain("./lib//a.c", :to_right) == Translation { path: "/l/a.c", rule: 2 }
  expect map.explain("x/../src/a.c", :to_right) == Translation { path: "/s/a.c", rule: 0 }
  expect map.explain("./src//a.ts", :to_right) fails :tie([1, 3])
}

test "a path that's matched and refused isn't cleaned" {
  map = map_of(
    [("a/", `0\`), ("./a/", `1\`), ("./<n>/b", `2\<n>`), ("a/nul", "3")],
    right: :windows,
    clean_paths: true,
  )
  expect map.translate(each("./a/b", "././a/b"), :to_right) fails :tie([1, 2])
  expect map.translate("a/./b", :to_right) == `0\b`
  expect_unwritable(map, each("./a/nul", "././a/nul"), :to_right, rule: 1)
  expect map.translate("a/./nul", :to_right) == "3"
}

test "rules win and tie on the cleaned form" {
  map = map_of(
    [("src/", "/s/"), ("src/gen/", "/g/"), ("<d...>/<n>.ts", "/t/<d...>/<n>.js")],
    clean_paths: true,
  )
  expect map.explain("src/x/../gen/a.c", :to_right) == Translation { path: "/g/a.c", rule: 1 }
  expect map.explain("src/gen/../a.c", :to_right) == Translation { path: "/s/a.c", rule: 0 }
  expect map.translate("src//a.ts", :to_right) fails :tie([0, 2])
  expect map.translate_strict("src//a.ts", :to_right) fails Refusal.tie([0, 2])
  expect map.translate("https://cdn/a.ts", :to_right) fails :no_rule
}

test "cleaning lets no path out of its folder, in strict mode or in a list" {
  map = shop_map()
  expect map.translate_strict("/app/a.c", :to_right) == `C:\shop\a.c`
  expect map.translate_strict("/app/../etc/passwd", :to_right) fails Refusal.no_rule
  expect map.translate_all(["/app/a.c", "/app/../etc/passwd"], :to_right)
    == [:accepted(`C:\shop\a.c`), :refused(:no_rule)]
}

test "a path that had to be cleaned doesn't come back, so it's a stray" {
  map = shop_map()
  path = each("/app//a.c", "/app/link/../a.c")
  stray = Stray {
    path,
    there: Translation { path: `C:\shop\a.c`, rule: 0 },
    back: :elsewhere(Translation { path: "/app/a.c", rule: 0 }),
  }

  expect strictly(map, path) == :stray(stray)
  expect map.translate_all([path, "/app/a.c", "/app/./aux.c"], :to_right)
    == [:stray(stray), :accepted(`C:\shop\a.c`), :refused(:unwritable(0))]
}

// The paths, and then each of them again with detours.
fn with_detours(paths: [Text], style: Style, seed: u32) -> List<Text> {
  var rng = random.new(seed)
  paths + paths.map(path => random_texts.path_with_detours(edit rng, path, style))
}

test "translating with cleaning agrees with the model" (seed: u32, left: Style, right: Style) {
  expect_cleaned_translations_of(World(seed, left, right), seed)
}

test "cleaning agrees with the model among first dots" (seed: u32, left: Style, right: Style) {
  expect_cleaned_translations_of(World(seed, left, right).with_dots(seed), seed)
}

fn expect_cleaned_translations_of(world: World, seed: u32) {
  map = world.map(clean_paths: true)
  mirror = world.mirrored().map(clean_paths: true)
  model_map = world.model_map()
  for path in with_detours(world.paths, world.left, seed) {
    expected = outcome_of(() => model_map.explain_with_cleaning(path))
    expect outcome_of(() => map.explain(path, :to_right)) == expected
    expect outcome_of(() => mirror.explain(path, :to_left)) == expected
  }
}

test "cleaning changes no path that a list accepts, and no clash" (seed: u32) {
  sync = Sync(seed, each(Style.all), each(Style.all))
  map = sync.world.map(clean_paths: true)
  paths = with_detours(sync.paths, sync.world.left, seed)
  existing = with_detours(sync.existing, sync.world.right, seed)
  answers = map.translate_all(paths, :to_right, existing)
  for at, before in sync.world.map().translate_all(paths, :to_right, existing) {
    if before == :refused(:no_rule) {
      expect answers[at] is :refused(_) | :stray(_) and answers[at] == strictly(map, paths[at])
    } else {
      expect answers[at] == before
    }
  }
}

test "cleaning changes neither search" (seed: u32, left: Style, right: Style) {
  world = World(seed, left, right)
  expect world.map(clean_paths: true).strays(:to_right) == world.map().strays(:to_right)
  expect world.map(clean_paths: true).overlaps(:to_right) == world.map().overlaps(:to_right)
}
