// What the option `clean_paths` does to each call. src/cleaning.tests has the cleaned forms.

import pathmap { PathMap, Refusal, Stray, Style, Translation }
import random
import ./support/maps { expect_unwritable, map_of, outcome_of, strictly, windows_map }
import ./support/random_texts
import ./support/syncs { Sync }
import ./support/worlds { World }

fn shop_map() -> PathMap {
  map_of([("/app/", `C:\shop\`)], right: :windows, clean_paths: true)
}

test "a path that no rule matches is cleaned, if the option is on" {
  path = each("/app/build/../src/a.c", "/app/./src//a.c", "/tmp/x/.././../app/src/a.c")
  expect shop_map().explain(path, :to_right) == Translation { path: `C:\shop\src\a.c`, rule: 0 }
  expect windows_map([("/app/", `C:\shop\`)]).explain(path, :to_right) fails :no_rule
}

test "a cleaned path is still a folder, and may still be refused" {
  map = shop_map()
  expect map.translate(each("/app/src/.", "/app/src//"), :to_right) == `C:\shop\src\`
  expect map.translate("/app/src/..", :to_right) == `C:\shop\`
  expect map.translate("/app/./..a/b", :to_right) == `C:\shop\..a\b`
  expect_unwritable(map, "/app/./aux.c", :to_right, rule: 0)
  outside = each("/app/../app2/a.c", "/../app/a.c", "//app/a.c")
  expect map.translate(outside, :to_right) fails :no_rule
}

test "cleaning moves no path to another drive" {
  map = shop_map()
  expect map.translate(`c:\\shop\obj/..\.\a.c`, :to_left) == "/app/a.c"
  outside = each(`C:\..\shop\a.c`, `D:\..\C:\shop\a.c`, `x\..\C:\shop\a.c`)
  expect map.translate(outside, :to_left) fails :no_rule
}

test "cleaning moves no path to another share, and leaves a long Windows path alone" {
  map = map_of(
    [("/nas/<s>/", `\\nas\<s>\`), ("/long/", `\\?\D:\in\`)],
    right: :windows,
    clean_paths: true,
  )
  expect map.translate(`\\nas\code\\x\..\a.c`, :to_left) == "/nas/code/a.c"
  expect map.translate(each(`\\nas\code\..\hr\a.c`, `\\?\D:\in\x\..\a.c`), :to_left) fails :no_rule
}

test "cleaning moves no URL to another host or drive" {
  map = map_of(
    [
      ("file:///C:/", "/c/"),
      ("file:///D:/", "/d/"),
      ("https://<h>/", "/web/<h>/"),
      ("/D:/", "/e/"),
      ("file://pc/D:/", "/f/"),
    ],
    clean_paths: true,
  )
  outside = each(
    "file:///C:/../D:/x",
    "file:///x/../D:/x",
    "https://a/../b/x",
    "/C:/../D:/x",
    "file://pc/C:/../D:/x",
  )
  expect map.translate(outside, :to_right) fails :no_rule
  expect map.translate("file:///C://y/../x", :to_right) == "/c/x"
  expect map.translate("https://a//y/../x", :to_right) == "/web/a/x"
}

test "cleaning keeps the share after UNC, and leaves an NT path alone" {
  pairs: List<(Text, Text)> = [(`\\.\UNC\nas\<s>\`, "/nas/<s>/"), (`\??\D:\`, "/nt/")]
  map = map_of(pairs, left: :windows, clean_paths: true)
  outside =
    each(`\\.\UNC\nas\code\..\hr\a`, "//./unc/nas/code/../hr/a", `\??\C:\..\D:\x`, `\??\D:\y\..\x`)
  expect map.translate(outside, :to_right) fails :no_rule
  expect map.translate(`\\.\UNC\nas\code\x\..\a`, :to_right) == "/nas/code/a"
}

test "a rule that spells out what cleaning drops still gets the paths that it matches" {
  map = map_of(
    [("src/", "/s/"), ("./src/", "/dot/"), ("../../lib/", "/l/"), ("file:///app/", "/u/")],
    clean_paths: true,
  )
  expect map.explain("./src/a.c", :to_right) == Translation { path: "/dot/a.c", rule: 1 }
  expect map.explain("./src/./a.c", :to_right) == Translation { path: "/dot/a.c", rule: 1 }
  expect map.translate("x/../../../lib/a.c", :to_right) == "/l/a.c"
  expect map.translate("file:///app/x/../a.js", :to_right) == "/u/a.js"
}

test "a cleaned path keeps its first dot for a rule that spells it out" {
  map = map_of(
    [("webpack:///./", "/app/"), ("webpack:///", "/ext/"), ("webpack://shop/./", "/shop/")],
    clean_paths: true,
  )
  path = each("webpack:///./src//a.js", "webpack:///./src/x/../a.js")
  expect map.explain(path, :to_right) == Translation { path: "/app/src/a.js", rule: 0 }
  expect strictly(map, path) is :stray(_)
  expect map.translate("webpack:///lib/./a.js", :to_right) == "/ext/lib/a.js"
  expect map.translate("webpack://shop/././a.js", :to_right) == "/shop/a.js"
  expect map.translate("webpack:///./x/..", :to_right) == "/app/"
  expect map.translate("webpack:///./../a.js", :to_right) fails :no_rule
}

test "the first dot is only dropped if no rule matches with it" {
  map = map_of(
    [
      ("src/", "/s/"),
      ("./src/", "/dot/"),
      ("lib/", "/l/"),
      ("./<d...>/<n>.ts", "/t/<d...>/<n>.js"),
    ],
    clean_paths: true,
  )
  expect map.explain("./src/./a.c", :to_right) == Translation { path: "/dot/a.c", rule: 1 }
  expect map.explain("./lib//a.c", :to_right) == Translation { path: "/l/a.c", rule: 2 }
  expect map.explain("x/../src/a.c", :to_right) == Translation { path: "/s/a.c", rule: 0 }
  expect map.explain("./src//a.ts", :to_right) fails :tie([1, 3])
}

test "a path that's matched and refused isn't cleaned" {
  map = map_of(
    [("a/", `0\`), ("./a/", `1\`), ("./<n>/b", `2\<n>`), ("a/nul", "3")],
    right: :windows,
    clean_paths: true,
  )
  expect map.translate(each("./a/b", "././a/b"), :to_right) fails :tie([1, 2])
  expect map.translate("a/./b", :to_right) == `0\b`
  expect_unwritable(map, each("./a/nul", "././a/nul"), :to_right, rule: 1)
  expect map.translate("a/./nul", :to_right) == "3"
}

test "rules win and tie on the cleaned form" {
  map = map_of(
    [("src/", "/s/"), ("src/gen/", "/g/"), ("<d...>/<n>.ts", "/t/<d...>/<n>.js")],
    clean_paths: true,
  )
  expect map.explain("src/x/../gen/a.c", :to_right) == Translation { path: "/g/a.c", rule: 1 }
  expect map.explain("src/gen/../a.c", :to_right) == Translation { path: "/s/a.c", rule: 0 }
  expect map.translate("src//a.ts", :to_right) fails :tie([0, 2])
  expect map.translate_strict("src//a.ts", :to_right) fails Refusal.tie([0, 2])
  expect map.translate("https://cdn/a.ts", :to_right) fails :no_rule
}

test "cleaning lets no path out of its folder, in strict mode or in a list" {
  map = shop_map()
  expect map.translate_strict("/app/a.c", :to_right) == `C:\shop\a.c`
  expect map.translate_strict("/app/../etc/passwd", :to_right) fails Refusal.no_rule
  expect map.translate_all(["/app/a.c", "/app/../etc/passwd"], :to_right)
    == [:accepted(`C:\shop\a.c`), :refused(:no_rule)]
}

test "a path that had to be cleaned doesn't come back, so it's a stray" {
  map = shop_map()
  path = each("/app//a.c", "/app/link/../a.c")
  stray = Stray {
    path,
    there: Translation { path: `C:\shop\a.c`, rule: 0 },
    back: :elsewhere(Translation { path: "/app/a.c", rule: 0 }),
  }

  expect strictly(map, path) == :stray(stray)
  expect map.translate_all([path, "/app/a.c", "/app/./aux.c"], :to_right)
    == [:stray(stray), :accepted(`C:\shop\a.c`), :refused(:unwritable(0))]
}

// The paths, and then each of them again with detours.
fn with_detours(paths: [Text], style: Style, seed: u32) -> List<Text> {
  var rng = random.new(seed)
  paths + paths.map(path => random_texts.path_with_detours(edit rng, path, style))
}

test "translating with cleaning agrees with the model" (seed: u32, left: Style, right: Style) {
  expect_cleaned_translations_of(World(seed, left, right), seed)
}

test "cleaning agrees with the model among first dots" (seed: u32, left: Style, right: Style) {
  expect_cleaned_translations_of(World(seed, left, right).with_dots(seed), seed)
}

fn expect_cleaned_translations_of(world: World, seed: u32) {
  map = world.map(clean_paths: true)
  mirror = world.mirrored().map(clean_paths: true)
  model_map = world.model_map()
  for path in with_detours(world.paths, world.left, seed) {
    expected = outcome_of(() => model_map.explain_with_cleaning(path))
    expect outcome_of(() => map.explain(path, :to_right)) == expected
    expect outcome_of(() => mirror.explain(path, :to_left)) == expected
  }
}

test "cleaning changes no path that a list accepts, and no clash" (seed: u32) {
  sync = Sync(seed, each(Style.all), each(Style.all))
  map = sync.world.map(clean_paths: true)
  paths = with_detours(sync.paths, sync.world.left, seed)
  existing = with_detours(sync.existing, sync.world.right, seed)
  answers = map.translate_all(paths, :to_right, existing)
  for at, before in sync.world.map().translate_all(paths, :to_right, existing) {
    if before == :refused(:no_rule) {
      expect answers[at] is :refused(_) | :stray(_) and answers[at] == strictly(map, paths[at])
    } else {
      expect answers[at] == before
    }
  }
}

test "cleaning changes neither search" (seed: u32, left: Style, right: Style) {
  world = World(seed, left, right)
  expect world.map(clean_paths: true).strays(:to_right) == world.map().strays(:to_right)
  expect world.map(clean_paths: true).overlaps(:to_right) == world.map().overlaps(:to_right)
}
