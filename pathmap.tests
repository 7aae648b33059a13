import random { Rng }
import ./tests/support/maps { expect_unwritable, map_of, outcome_of, windows_map }
import ./tests/support/model
import ./tests/support/worlds { World }

test "pieces are carried across in both directions" {
  map = map_of([("pkg/<name>/src/<dirs...>/<stem>.ts", "out/<dirs...>/<name>-<stem>.js")])
  expect map.translate("pkg/ui/src/a/b/é.ts", :to_right) == "out/a/b/ui-é.js"
  expect map.translate("out/ui-main.js", :to_left) == "pkg/ui/src/main.ts"
  expect map.translate("out/ui-main.js", :to_right) fails :no_rule
}

test "a folder pattern matches only whole folder names" {
  map = map_of([("src/", "/app/")])
  expect map.translate("src/a.c", :to_right) == "/app/a.c"
  expect map.translate("src", :to_right) == "/app"
  expect map.translate("src/a/", :to_right) == "/app/a/"
  expect map.translate(
    each("src2", "src2/a.c", "mysrc/a.c", "/src/a.c", ""),
    :to_right,
  ) fails :no_rule
}

test "each direction has its own most specific rule, and its own ties" {
  map = map_of([("a/", "x/"), ("a/b/", "y/"), ("c/", "y/")])
  expect map.explain("a/b/f", :to_right) == Translation { path: "y/f", rule: 1 }
  expect map.explain("x/b/f", :to_left) == Translation { path: "a/b/f", rule: 0 }
  expect map.translate("y/f", :to_left) fails :tie([1, 2])
}

test "Windows paths are read in any spelling, and written in one" {
  map = map_of([(`<drive>:\`, "/mnt/<drive>/"), (`\\nas\Code\`, "/code/")], left: :windows)
  expect map.translate(`c:\Users/Ann`, :to_right) == "/mnt/c/Users/Ann"
  expect map.translate(`\\NAS\code\Main.c`, :to_right) == "/code/Main.c"
  expect map.translate("/code/a/Main.c", :to_left) == `\\nas\Code\a\Main.c`
  expect map.translate("/mnt/c", :to_left) == `c:\`
  expect map.translate("/Code/a", :to_left) fails :no_rule
}

test "a drive's root gets its separator in a long Windows path too" {
  map = map_of([("/mnt/<drive>/", `\\?\<drive>:\`)], right: :windows)
  expect map.translate_strict("/mnt/c", :to_right) == `\\?\c:\`
}

test "a Windows root gains a separator, however its rule spells it, and what's in it doesn't" {
  root = each(`\`, `C:\`, `\\?\C:\`, `\\?\Volume{26a21bda-a627-11d7-9931-806e6f6e6963}\`)
  spelled = root.replace(`\`, each(`\`, "/"))
  rest = each("", "<rest...>")
  map = map_of([("disk/" + rest, spelled + rest)], each(Style.all), :windows)
  expect map.translate_strict(each("disk", "disk/"), :to_right) == root
  expect map.translate_strict("disk/a", :to_right) == root + "a"
}

test "a Windows device or share gains no separator" {
  path = each(`\\.\C:`, `\\.\COM1`, `\\nas\code`, `\\?\UNC\nas\code`)
  expect map_of([("a", path)], right: :windows).translate_strict("a", :to_right) == path
}

test "a device is written as a file, however it's spelled, and a drive or a volume as a root" {
  map = windows_map([
    ("/dev/ttyS0", "COM1:"),
    ("/dev/ttyUSB<n>", `\\?\COM<n>`),
    ("/dev/sda", `\\?\PhysicalDrive0`),
    ("/c/", `C:\`),
    ("/d/", `\\?\D:\`),
    ("/v/", `\\?\Volume{1}\`),
  ])
  paths: List<Text> = ["/dev/ttyS0", "/dev/ttyUSB10", "/dev/sda", "/c", "/d", "/v"]
  devices: List<Text> = ["COM1:", `\\?\COM10`, `\\?\PhysicalDrive0`]
  written = devices + [`C:\`, `\\?\D:\`, `\\?\Volume{1}\`]
  for at, path in paths { expect map.translate_strict(path, :to_right) == written[at] }
  for at, device in devices { expect map.translate_strict(device, :to_left) == paths[at] }
  expect map.translate_all(paths, :to_right) == written.map(there => Answer.accepted(there))
}

test "a pattern can spell out a URL's scheme and slashes" {
  map = map_of([("webpack:///./", "/home/ann/site/"), ("file:///", "/")])
  expect map.translate("webpack:///./src/a.js", :to_right) == "/home/ann/site/src/a.js"
  expect map.translate("/etc/hosts", :to_left) == "file:///etc/hosts"
  expect map.translate("/", :to_left) == "file:///"
}

test "no path gets out of the folder that its rule names" {
  map = map_of(
    [("in/", `out\`), ("<stem>.ts", `out\<stem>\index.js`), ("all/<a...>", "<a...>")],
    right: :windows,
  )
  expect map.translate("in/../secret", :to_right) fails :no_rule
  expect map.translate(`in/..\secret`, :to_right) fails :unwritable(0)
  expect map.translate("in/.. /secret", :to_right) fails :unwritable(0)
  expect map.translate("...ts", :to_right) fails :unwritable(1)
  expect map.translate("all/C:/Windows", :to_right) fails :unwritable(2)
  expect map.translate("all/", :to_right) == ""
}

test "each ASCII character is carried across, unless it means something else on one side" {
  style = each(Style.all)
  pattern = each("in/", "in/<name>", "in/a<part>b")
  from_style = map_of([(pattern, pattern)], left: style)
  to_style = map_of([(pattern, pattern)], right: style)
  for code in 0..128 {
    byte = u8(code)
    if byte == '/' { continue }
    name = "a{Char(byte)}b"
    if byte == 0 {
      expect from_style.translate("in/{name}", :to_right) fails :no_rule
    } else if style == :windows and (byte < 32 or `\:*?"<>|`.has(byte)) {
      expect to_style.translate("in/{name}", :to_right) fails :unwritable(0)
      if byte != '\\' {
        expect from_style.translate("in/{name}", :to_right) fails :no_rule
      }
    } else {
      expect to_style.translate("in/{name}", :to_right) == "in{style.separator}{name}"
      expect from_style.translate("in/{name}", :to_right) == "in/{name}"
    }
  }
}

test "a final dot can't lead into another rule's folder on Windows" {
  map = windows_map([("pub/", `D:\site\`), ("private/", `D:\site\admin\`)])
  expect_unwritable(map, "pub/admin./a", :to_right, rule: 0)
  expect map.translate_strict("private/a", :to_right) == `D:\site\admin\a`
}

test "a special name is carried neither to Windows nor from it" {
  map = windows_map([("in/", `out\`)])
  name = each("NUL", "nul", "aux.c", "Con .tar.gz", "lpt9/a", "COM²", "notes.", "notes ")
  expect_unwritable(map, "in/" + name, :to_right, rule: 0)
  expect_unwritable(map, `out\` + name, :to_left, rule: 0)
  expect map.strays(:to_right).is_empty() and map.strays(:to_left).is_empty()
}

test "what follows a drive's colon can't be a parent folder or a device" {
  map = windows_map([("in/<n>.txt", "C:<n>")])
  expect_unwritable(map, each("in/...txt", "in/nul.txt"), :to_right, rule: 0)
  expect map.translate_strict("in/a.txt", :to_right) == "C:a"
}

test "a name that only looks like a special one is carried across" {
  name = each("auxiliary.c", "a.aux", "com0", "com10", ".nul", " a")
  expect windows_map([("in/", `out\`)]).translate_strict("in/" + name, :to_right) == `out\` + name
}

test "it's the whole name that's special, and no wider rule is tried for it" {
  map = windows_map([("in/", `out\`), ("in/<n>.port", `out\com<n>`), ("in/<n>.log", `out\log_<n>`)])
  expect_unwritable(map, "in/1.port", :to_right, rule: 1)
  expect map.translate_strict("in/nul.log", :to_right) == `out\log_nul`
}

test "a pattern may spell a special name out, which doesn't excuse its wildcards" {
  map = windows_map([("/dev/null", "NUL"), ("in/", `aux\`), ("stream/<n>", "nul:<n>")])
  expect map.translate_strict("/dev/null", :to_right) == "NUL"
  expect map.translate_strict("nul", :to_left) == "/dev/null"
  expect map.translate_strict("in/a", :to_right) == `aux\a`
  expect_unwritable(map, "in/aux", :to_right, rule: 1)
  expect_unwritable(map, `AUX\aux`, :to_left, rule: 1)
  expect_unwritable(map, "stream/a", :to_right, rule: 2)
}

test "no name is special in a long Windows path" {
  map = windows_map([("/dev/null", "NUL"), ("in/", each(`\\?\D:\in\`, "//?/D:/in/"))])
  name = each("aux.c", "notes.")
  expect map.translate_strict("in/" + name, :to_right) == `\\?\D:\in\` + name
  expect map.translate_strict("//?/D:/in/" + name, :to_left) == "in/" + name
  expect_unwritable(map, "in/...", :to_right, rule: 1)
}

test "a long Windows path doesn't excuse the other side" {
  map = map_of([(`\\?\D:\`, each(`E:\`, `\\.\E:\`, `\\nas\`))], :windows, :windows)
  expect_unwritable(map, `\\?\D:\aux.c`, :to_right, rule: 0)
}

test "no name is special between two POSIX sides" {
  name = each("NUL", "notes.")
  expect map_of([("in/", "out/")]).translate_strict("in/" + name, :to_right) == "out/" + name
}

test "rules overlap and tie on a special name as on any other" {
  map = windows_map([("a/<n>", `out\au<n>`), ("b/<n>", `out\au<n>`)])
  expect_unwritable(map, "a/x", :to_right, rule: 0)
  expect map.translate(`out\aux`, :to_left) fails :tie([0, 1])
  expect windows_map([("a/<n>", "<n>"), ("b/<n>", "<n>.")]).overlaps(:to_left)
    == [Overlap { first: 0, second: 1, relation: :second_is_narrower, example: "x." }]
}

fn url_map() -> PathMap { map_of([("/app/", "file:///srv/app/")]) }

test "no name leads out of a URL's folder, in either direction" {
  map = url_map()
  name = each("%2e%2e/%2e%2e/etc/passwd", ".%2E/a", "a%2F..%5cb", `..\a`, "..#a", "a\u{1}")
  expect_unwritable(map, "/app/" + name, :to_right, rule: 0)
  expect map.translate_all(["/app/" + name], :to_right) == [:refused(:unwritable(0))]
  expect_unwritable(map, "file:///srv/app/" + each(name, "%2e%2e/a"), :to_left, rule: 0)
  expect map.strays(:to_right).is_empty() and map.strays(:to_left).is_empty()
}

test "any other name goes into a URL as it is" {
  name = each("my%20file.js", "@a%2fb", "..data", "%252e%252e")
  expect url_map().translate_strict("/app/" + name, :to_right) == "file:///srv/app/" + name
}

test "it's a URL's whole name that's special, unless its rule spells it out" {
  map = map_of([("/app/", "/srv/"), ("in/<n>", "https://h/%2e<n>"), ("up/", "webpack:///%2e%2e/")])
  expect map.translate_strict("/app/%2e%2e/a", :to_right) == "/srv/%2e%2e/a"
  expect_unwritable(map, "in/%2e", :to_right, rule: 1)
  expect map.translate_strict("in/a", :to_right) == "https://h/%2ea"
  expect map.translate_strict("up/a", :to_right) == "webpack:///%2e%2e/a"
  expect_unwritable(map, "up/%2e%2e", :to_right, rule: 2)
}

// The file that a program would open for a "file:" URL. Its parser drops tabs, and it takes a
// backslash for a slash. It may or may not decode the path before it follows each "..".
fn file_opened_by(url: Str, decodes: Bool) -> Text {
  path = url.trim_prefix("file://").replace("\t", "").cut('#').0.cut('?').0
  name = if decodes { path.bytes.percent_decode_lenient().utf8_lossy() } else { copy path }
  model.cleaned(name.replace(`\`, "/"), :posix)[0]
}

test "a URL that's written opens a file in its rule's folder" {
  map = map_of([each(("in/", "file:///srv/app/"), ("in/<n>", "file:///srv/app/.%<n>"))])
  fragments: List<Text> = ["", ".", "..", "%2e", "2E", "%2F", "%5c", `\`, "?", "#", "\t", "a"]
  start = each(fragments)
  for ending in fragments.flat_map(a => fragments.map(b => a + b)) {
    url = map.translate("in/" + start + ending, :to_right) catch _ { continue }
    for decodes in [false, true] { expect file_opened_by(url, decodes).starts_with("/srv/app/") }
  }
}

test "a bad rule and a refusal say which rules they're about" {
  expect map_of([("a", "b"), ("<x>", "y")]) fails BadRule { rule: 1, mistake: :on_one_side("x") }
  expect "{BadRule { rule: 1, mistake: :on_one_side("x") }}" == "rules[1]: <x> is on one side only"
  expect "{Refusal.tie([0, 2])}" == "rules[0] and rules[2] tie"
}

test "strict mode refuses a path that another rule would bring back" {
  map = map_of([("src/", "/app/"), ("vendor/", "/app/lib/")])
  expect map.translate_strict("src/a.c", :to_right) == "/app/a.c"
  expect map.translate_strict("vendor/a.c", :to_right) == "/app/lib/a.c"
  expect map.translate_strict("src2/a.c", :to_right) fails Refusal.no_rule
  expect map.translate("src/lib/a.c", :to_right) == "/app/lib/a.c"
  expect map.translate_strict("src/lib/a.c", :to_right) fails Stray {
    path: "src/lib/a.c",
    there: Translation { path: "/app/lib/a.c", rule: 0 },
    back: :elsewhere(Translation { path: "vendor/a.c", rule: 1 }),
  }
}

test "strict mode refuses a path that would be split differently, or tie, on the way back" {
  map = map_of([("<a>/<b>", "<a>-<b>"), ("x/y/", "out/"), ("x/z/", "out/")])
  expect map.translate_strict("my-app/log", :to_right) == "my-app-log"
  expect map.translate_strict("app/my-log", :to_right) fails Stray { back: :elsewhere(_), .. }
  expect map.translate_strict("x/y/f", :to_right) fails Stray { back: :refused(:tie([1, 2])), .. }
}

test "strict mode refuses a path that couldn't be written on the way back" {
  map = map_of([("<a>/<b>", "<a>-<b>")])
  expect map.translate("x/y-..", :to_right) == "x-y-.."
  expect map.translate_strict("x/y-..", :to_right) fails Stray {
    back: :refused(:unwritable(0)),
    ..,
  }
}

test "strict mode accepts another spelling of the same path" {
  map = map_of([(`C:\Code\`, "/app/"), (`D:\`, "/mnt/d/")], left: :windows)
  expect map.translate_strict("c:/code/Main.c", :to_right) == "/app/Main.c"
  expect map.translate_strict("/mnt/d", :to_left) == `D:\`
}

test "a thousand rules and a very deep path need no limits" {
  map = map_of(List.filled_by(1000, n => ("/work/pkg{n}/", "/app/{n}/")) + [("/work/", "/rest/")])
  deep = "a/".repeat(20_000) + "b"
  expect map.translate_strict("/work/pkg99/" + deep, :to_right) == "/app/99/" + deep
}

test "translating agrees with the model, from either side" (seed: u32, left: Style, right: Style) {
  expect_translations_of(World(seed, left, right))
}

test "translating agrees with the model among devices" (seed: u32, left: Style, right: Style) {
  expect_translations_of(World(seed, left, right).with_devices())
}

test "translating agrees with the model among URLs" (seed: u32, left: Style, right: Style) {
  expect_translations_of(World(seed, left, right).with_urls())
}

fn expect_translations_of(world: World) {
  map = world.map()
  mirror = world.mirrored().map()
  model_map = world.model_map()
  for path in world.paths {
    expected = outcome_of(() => model_map.explain(path))
    expect outcome_of(() => map.explain(path, :to_right)) == expected
    expect outcome_of(() => mirror.explain(path, :to_left)) == expected
  }
}

test "the order of the rules changes nothing" (seed: u32, left: Style, right: Style, order: u32) {
  world = World(seed, left, right)
  var rng = random.new(order), rules = world.rules()
  rng.shuffle(edit rules)
  map = world.map()
  shuffled = PathMap(rules, left, right)
  for path in world.paths {
    expected = some(map.translate(path, :to_right)) catch _ { none }
    expect (some(shuffled.translate(path, :to_right)) catch _ { none }) == expected
  }
}

test "strict mode refuses just the paths that go astray" (seed: u32, left: Style, right: Style) {
  world = World(seed, left, right)
  map = world.map()
  model_map = world.model_map()
  for path in world.paths {
    lenient = map.translate(path, :to_right) catch _ { continue }
    strict = map.translate_strict(path, :to_right) catch Stray(stray) {
      expect model_map.stray_at(path) == stray
      continue
    }

    expect model_map.stray_at(path) is none and strict == lenient
  }
}

test "many rules in other folders change no answer" (seed: u32, left: Style, right: Style) {
  world = World(seed, left, right)
  map = world.map()
  others = List.filled_by(few_rules, n => Rule {
    left: "/".repeat(n + 9) + "_",
    right: "/".repeat(n + 9) + "_",
  })

  larger = PathMap(world.rules() + others, left, right)
  expect larger.strays(:to_right) == map.strays(:to_right)
  for path in world.paths {
    expect outcome_of(() => larger.explain(path, :to_right))
      == outcome_of(() => map.explain(path, :to_right))
  }
}
