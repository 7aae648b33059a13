// The search for paths that don't come back.

import pathmap { Overlap, Stray, Style }
import ./support/maps { map_of, windows_map }
import ./support/worlds { World }

fn strays_of(pairs: List<(Text, Text)>, right: Style = :posix) -> List<Text> {
  map_of(pairs, right: right).strays(:to_right).map(stray => "{stray}")
}

fn is_in_the_way(rule: Size, stray: Stray) -> Bool {
  match stray.back {
    :elsewhere(back) => back.rule == rule
    :refused(:tie(rules)) => rules.has(rule) and rule != stray.there.rule
    :refused(refusal) => refusal == :unwritable(rule)
  }
}

test "rules that keep out of each other's way have no strays" {
  expect strays_of([]).is_empty()
  expect strays_of([("src/", "/app/"), ("src2/", "/app2/")]).is_empty()
  expect strays_of([("src/", "/app/"), ("src/gen/", "/app/gen/")]).is_empty()
  expect strays_of([("src/", "/app/"), ("src/a/", "/app/b/"), ("src/b/", "/app/a/")]).is_empty()
  expect strays_of([("<a...>/lib/<b>.<c>", "<a...>/out/<b>.<c>")], :windows).is_empty()
}

test "a path strays when a narrower rule claims its translation" {
  expect strays_of([("src/", "/app/"), ("vendor/", "/app/lib/")])
    == ["src/lib goes to /app/lib by rules[0], which comes back as vendor by rules[1]"]

  // The same rules have no strays from the other side.
  expect map_of([("src/", "/app/"), ("vendor/", "/app/lib/")]).strays(:to_left).is_empty()
}

test "a path strays when its own rule cuts its translation differently" {
  expect strays_of([("<a>/<b>", "<a>-<b>")])
    == ["x/-y goes to x--y by rules[0], which comes back as x-/y by rules[0]"]
}

test "a path strays when its translation ties" {
  expect strays_of([("a/", "out/"), ("b/", "out/")]) == [
    "a/x goes to out/x by rules[0], which can't come back: rules[0] and rules[1] tie",
    "b/x goes to out/x by rules[1], which can't come back: rules[0] and rules[1] tie",
  ]
}

test "a path strays when its translation is cut into pieces that can't be written" {
  map = map_of([("<a>1/<dirs...>/b/", "<dirs...>/ /<a>/")], left: :windows)
  expect map.strays(:to_right).map(stray => "{stray}") == [
    ` 1\x\b\y goes to x/ / /y by rules[0], which can't come back: `
      + "rules[0] matches, but can't write the path on the other side",
  ]
}

test "a path strays when the other side ignores its case" {
  expect strays_of([("src/", `C:\`), ("src/gen/", `C:\gen\`)], :windows)
    == [`src/Gen goes to C:\Gen by rules[0], which comes back as src/gen by rules[1]`]
}

test "a stray is found even if only a few spellings of a long name go astray" {
  map = map_of(
    [("src/", `C:\`), ("docs", `C:\sources`), ("src/s<x>s", `D:\<x>`), ("src/S<x>S", `E:\<x>`)],
    right: :windows,
  )
  expect map.translate_strict("src/Sources", :to_right) fails Stray { .. }
  expect map.strays(:to_right).map(stray => stray.path) == ["src/Sources"]
}

test "a stray is found even if the first example would be a device" {
  map = windows_map([("a/<n>", `out\au<n>`), ("b/<n>", `out\au<n>`)])
  expect map.strays(:to_right).map(stray => stray.path) == ["a/y", "b/y"]
}

test "no character of a device hides a stray, on either side" {
  device = each("con", "prn", "aux", "nul", "conin$", "conout$", "com1", "lpt9")
  at = each(0..device.size)
  name = "{device[..at]}<n>{device[at + 1..]}" + each("", " .<e>")

  // The last rule leaves the missing character as the first choice for an example.
  missing = device[at..at + 1]
  pairs: List<(Text, Text)> = [("0/" + name, name), ("_/" + name, name), rule_leaving(missing)]
  strays = map_of(pairs, each(Style.all), each(Style.all)).strays(:to_right)
  expect strays.map(stray => stray.there.rule) == [0, 1]
}

// A rule that leaves examples none of the ASCII letters and digits but these.
fn rule_leaving(spare: Str) -> (Text, Text) {
  others =
    "abcdefghijklmnopqrstuvwxyz123456789".bytes.filter(byte => not spare.has(byte)).utf8_lossy()
  (others, others)
}

test "no character of an escape hides a stray, on either side" {
  name = each(".%2<n>", ".%<n>E", "..%2<n>", "..%5<n>", "..%<n>C")
  (left, right) = each(("url:/", ""), ("", "url:/"))
  pairs: List<(Text, Text)> = [
    ("{left}0/{name}", right + name),
    ("{left}_/{name}", right + name),
    rule_leaving(each("2", "5", "c", "e", "f")),
  ]
  strays = map_of(pairs, each(Style.all), each(Style.all)).strays(:to_right)
  expect strays.map(stray => stray.there.rule) == [0, 1]
}

test "a stray on a drive is found, even if the first example would be a URL" {
  (left, right) = each(("<d>:/<e>", "<d>/<e>"), ("<d>/<e>", "<e>:/<d>"), ("<d>:/<e>", "<e>:/<d>"))
  pairs: List<(Text, Text)> = [
    ("{left}/0/", "{right}/"),
    ("{left}/_/", "{right}/%2e%2e/"),
    rule_leaving(each("", "x")),
  ]
  strays = map_of(pairs, each(Style.all), each(Style.all)).strays(:to_right)
  expect strays.any(stray => stray.there.rule == 0 and is_in_the_way(1, stray))
}

test "a stray is found on the one drive that no other rule takes" {
  taken = "abcdefghijklmnoprstuvwxyz".char_list().map(d => ("{d}:/0/", "/{d}/"))
  pairs: List<(Text, Text)> = [("<d>:/0/", "<d>/"), ("<d>:/q/", "<d>/..#/")]
  strays = map_of(pairs + taken, left: :windows).strays(:to_right)
  expect strays.map(stray => stray.path) == [`q:\0\..#`]
}

test "a stray that's due to a folder's case is found on a drive too" {
  map = windows_map([
    ("<d>:/..#<n>/", `0\<d>\<n>\`),
    ("<d>:/..#<n>/gen/", `0\<d>\<n>\gen\`),
    rule_leaving(""),
  ])
  expect map.strays(:to_right).map(stray => stray.path) == ["a:/..#β/Gen"]
}

test "a stray is found even if only deep paths go astray" {
  map = map_of([
    ("a/", "out/"),
    ("b/", "out/b/"),
    ("a/b", "0"),
    ("a/b/<p>", "1/<p>"),
    ("a/b/<p>/<q>", "2/<p>/<q>"),
  ])
  expect map.strays(:to_right).map(stray => stray.path) == ["a/b/x/y/z"]
}

test "a tie or a stray is found, however many depths other rules take on either side" {
  depth = each(1..8)
  shallower = List.filled_by(depth, size => List.filled_by(size, at => "/<w{at}>").join(""))
  deep = "a/b" + "/x/y/z/q/w/v/k"[..2 * depth]
  pairs: List<(Text, Text)> = [("a/", "out/"), ("b/", "out/b/")]
  on_left = shallower.map(names => ("a/b" + names, "left" + names))
  on_right = shallower.map(names => ("right" + names, "out/b" + names))
  for others in [on_left, on_right] {
    strays = map_of(pairs + others).strays(:to_right)
    expect strays.filter(stray => is_in_the_way(1, stray)).map(stray => stray.path) == [deep]
  }

  twins: List<(Text, Text)> = [("a/b/", "0/"), ("a/b/", "1/")]
  expect map_of(twins + on_left).overlaps(:to_right)[0]
    == Overlap { first: 0, second: 1, relation: :tie, example: deep }
}

test "a long name's spellings aren't all tried" {
  name = "generated".repeat(10)
  pairs: List<(Text, Text)> = [("src/", `C:\`), ("docs", "C:/{name}")]
  expect strays_of(pairs + [("src/<x>", `D:\<x>`)], :windows).is_empty()
  expect strays_of(pairs + [("src/{name}", `D:\a`)], :windows).size == 1
}

test "each stray is real, and each rule in the way has one" (seed: u32, left: Style, right: Style) {
  expect_strays_of(World(seed, left, right))
}

test "strays are real, and none is missed, among devices" (seed: u32, left: Style, right: Style) {
  expect_strays_of(World(seed, left, right).with_devices())
}

test "strays are real, and none is missed, among URLs" (seed: u32, left: Style, right: Style) {
  expect_strays_of(World(seed, left, right).with_urls())
}

fn expect_strays_of(world: World) {
  model_map = world.model_map()
  strays = world.map().strays(:to_right)
  expect world.mirrored().map().strays(:to_left) == strays
  for stray in strays { expect model_map.stray_at(stray.path) == stray }
  for path in world.paths {
    known = model_map.stray_at(path) else continue
    examples = strays.filter(stray => stray.there.rule == known.there.rule)
    for rival in 0..world.lefts.size {
      if is_in_the_way(rival, known) { expect examples.any(stray => is_in_the_way(rival, stray)) }
    }
  }
}
