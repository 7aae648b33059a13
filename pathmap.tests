// Plain translation. Each other feature has a file in tests/.

import random
import ./tests/support/maps { map_of, outcome_of, windows_map }
import ./tests/support/worlds { World }

test "pieces are carried across in both directions" {
  map = map_of([("pkg/<name>/src/<dirs...>/<stem>.ts", "out/<dirs...>/<name>-<stem>.js")])
  expect map.translate("pkg/ui/src/a/b/é.ts", :to_right) == "out/a/b/ui-é.js"
  expect map.translate("out/ui-main.js", :to_left) == "pkg/ui/src/main.ts"
  expect map.translate("out/ui-main.js", :to_right) fails :no_rule
}

test "a folder pattern matches only whole folder names" {
  map = map_of([("src/", "/app/")])
  expect map.translate("src/a.c", :to_right) == "/app/a.c"
  expect map.translate("src", :to_right) == "/app"
  expect map.translate("src/a/", :to_right) == "/app/a/"
  expect map.translate(
    each("src2", "src2/a.c", "mysrc/a.c", "/src/a.c", ""),
    :to_right,
  ) fails :no_rule
}

test "each direction has its own most specific rule, and its own ties" {
  map = map_of([("a/", "x/"), ("a/b/", "y/"), ("c/", "y/")])
  expect map.explain("a/b/f", :to_right) == Translation { path: "y/f", rule: 1 }
  expect map.explain("x/b/f", :to_left) == Translation { path: "a/b/f", rule: 0 }
  expect map.translate("y/f", :to_left) fails :tie([1, 2])
}

test "Windows paths are read in any spelling, and written in one" {
  map = map_of([(`<drive>:\`, "/mnt/<drive>/"), (`\\nas\Code\`, "/code/")], left: :windows)
  expect map.translate(`c:\Users/Ann`, :to_right) == "/mnt/c/Users/Ann"
  expect map.translate(`\\NAS\code\Main.c`, :to_right) == "/code/Main.c"
  expect map.translate("/code/a/Main.c", :to_left) == `\\nas\Code\a\Main.c`
  expect map.translate("/mnt/c", :to_left) == `c:\`
  expect map.translate("/Code/a", :to_left) fails :no_rule
}

test "a drive's root gets its separator in a long Windows path too" {
  map = map_of([("/mnt/<drive>/", `\\?\<drive>:\`)], right: :windows)
  expect map.translate_strict("/mnt/c", :to_right) == `\\?\c:\`
}

test "a Windows root gains a separator, however its rule spells it, and what's in it doesn't" {
  root = each(`\`, `C:\`, `\\?\C:\`, `\\?\Volume{26a21bda-a627-11d7-9931-806e6f6e6963}\`)
  spelled = root.replace(`\`, each(`\`, "/"))
  rest = each("", "<rest...>")
  map = map_of([("disk/" + rest, spelled + rest)], each(Style.all), :windows)
  expect map.translate_strict(each("disk", "disk/"), :to_right) == root
  expect map.translate_strict("disk/a", :to_right) == root + "a"
}

test "a Windows device or share gains no separator" {
  path = each(`\\.\C:`, `\\.\COM1`, `\\nas\code`, `\\?\UNC\nas\code`)
  expect map_of([("a", path)], right: :windows).translate_strict("a", :to_right) == path
}

test "a device is written as a file, however it's spelled, and a drive or a volume as a root" {
  map = windows_map([
    ("/dev/ttyS0", "COM1:"),
    ("/dev/ttyUSB<n>", `\\?\COM<n>`),
    ("/dev/sda", `\\?\PhysicalDrive0`),
    ("/c/", `C:\`),
    ("/d/", `\\?\D:\`),
    ("/v/", `\\?\Volume{1}\`),
  ])
  paths: List<Text> = ["/dev/ttyS0", "/dev/ttyUSB10", "/dev/sda", "/c", "/d", "/v"]
  devices: List<Text> = ["COM1:", `\\?\COM10`, `\\?\PhysicalDrive0`]
  written = devices + [`C:\`, `\\?\D:\`, `\\?\Volume{1}\`]
  for at, path in paths { expect map.translate_strict(path, :to_right) == written[at] }
  for at, device in devices { expect map.translate_strict(device, :to_left) == paths[at] }
  expect map.translate_all(paths, :to_right) == written.map(there => Answer.accepted(there))
}

test "a pattern can spell out a URL's scheme and slashes" {
  map = map_of([("webpack:///./", "/home/ann/site/"), ("file:///", "/")])
  expect map.translate("webpack:///./src/a.js", :to_right) == "/home/ann/site/src/a.js"
  expect map.translate("/etc/hosts", :to_left) == "file:///etc/hosts"
  expect map.translate("/", :to_left) == "file:///"
}

test "no path gets out of the folder that its rule names" {
  map = map_of(
    [("in/", `out\`), ("<stem>.ts", `out\<stem>\index.js`), ("all/<a...>", "<a...>")],
    right: :windows,
  )
  expect map.translate("in/../secret", :to_right) fails :no_rule
  expect map.translate(`in/..\secret`, :to_right) fails :unwritable(0)
  expect map.translate("in/.. /secret", :to_right) fails :unwritable(0)
  expect map.translate("...ts", :to_right) fails :unwritable(1)
  expect map.translate("all/C:/Windows", :to_right) fails :unwritable(2)
  expect map.translate("all/", :to_right) == ""
}

test "each ASCII character is carried across, unless it means something else on one side" {
  style = each(Style.all)
  pattern = each("in/", "in/<name>", "in/a<part>b")
  from_style = map_of([(pattern, pattern)], left: style)
  to_style = map_of([(pattern, pattern)], right: style)
  for code in 0..128 {
    byte = u8(code)
    if byte == '/' { continue }
    name = "a{Char(byte)}b"
    if byte == 0 {
      expect from_style.translate("in/{name}", :to_right) fails :no_rule
    } else if style == :windows and (byte < 32 or `\:*?"<>|`.has(byte)) {
      expect to_style.translate("in/{name}", :to_right) fails :unwritable(0)
      if byte != '\\' {
        expect from_style.translate("in/{name}", :to_right) fails :no_rule
      }
    } else {
      expect to_style.translate("in/{name}", :to_right) == "in{style.separator}{name}"
      expect from_style.translate("in/{name}", :to_right) == "in/{name}"
    }
  }
}

test "a bad rule and a refusal say which rules they're about" {
  expect map_of([("a", "b"), ("<x>", "y")]) fails BadRule { rule: 1, mistake: :on_one_side("x") }
  expect "{BadRule { rule: 1, mistake: :on_one_side("x") }}" == "rules[1]: <x> is on one side only"
  expect "{Refusal.tie([0, 2])}" == "rules[0] and rules[2] tie"
}

test "the most specific of many Windows rules wins, however the path is spelled" {
  projects = List.filled_by(20, k => ("C:\\Work\\P{k}\\", "/p/{k}/"))
  wider: List<(Text, Text)> = [(`C:\Work\`, "/w/"), (`<d>:\Work\P7\`, "/q/<d>/")]
  map = map_of(projects + wider, left: :windows)
  expect map.translate("c:/work/p12/A.c", :to_right) == "/p/12/A.c"
  expect map.translate(`C:\Work\P120\a`, :to_right) == "/w/P120/a"
  expect map.translate(`C:\Work\P7\a`, :to_right) == "/p/7/a"
  expect map.translate(`E:\work\p7\a`, :to_right) == "/q/E/a"
}

test "a thousand rules and a very deep path need no limits" {
  map = map_of(List.filled_by(1000, n => ("/work/pkg{n}/", "/app/{n}/")) + [("/work/", "/rest/")])
  deep = "a/".repeat(20_000) + "b"
  expect map.translate_strict("/work/pkg99/" + deep, :to_right) == "/app/99/" + deep
}

test "translating agrees with the model, from either side" (seed: u32, left: Style, right: Style) {
  expect_translations_of(World(seed, left, right))
}

test "translating agrees with the model among devices" (seed: u32, left: Style, right: Style) {
  expect_translations_of(World(seed, left, right).with_devices())
}

test "translating agrees with the model among URLs" (seed: u32, left: Style, right: Style) {
  expect_translations_of(World(seed, left, right).with_urls())
}

fn expect_translations_of(world: World) {
  map = world.map()
  mirror = world.mirrored().map()
  model_map = world.model_map()
  for path in world.paths {
    expected = outcome_of(() => model_map.explain(path))
    expect outcome_of(() => map.explain(path, :to_right)) == expected
    expect outcome_of(() => mirror.explain(path, :to_left)) == expected
  }
}

test "the order of the rules changes nothing" (seed: u32, left: Style, right: Style, order: u32) {
  world = World(seed, left, right)
  var rng = random.new(order), rules = world.rules()
  rng.shuffle(edit rules)
  map = world.map()
  shuffled = PathMap(rules, left, right)
  for path in world.paths {
    expected = some(map.translate(path, :to_right)) catch _ { none }
    expect (some(shuffled.translate(path, :to_right)) catch _ { none }) == expected
  }
}

test "many rules in other folders change no answer" (seed: u32, left: Style, right: Style) {
  world = World(seed, left, right)
  map = world.map()
  others = List.filled_by(few_rules, n => Rule {
    left: "/".repeat(n + 9) + "_",
    right: "/".repeat(n + 9) + "_",
  })

  larger = PathMap(world.rules() + others, left, right)
  expect larger.strays(:to_right) == map.strays(:to_right)
  for path in world.paths {
    expect outcome_of(() => larger.explain(path, :to_right))
      == outcome_of(() => map.explain(path, :to_right))
  }
}
