// Translating a whole list, and the three kinds of clash.

import pathmap { Answer, Clash, ClashKind, Other, PathMap, Stray, Style, Translation }
import random
import ./support/maps { clash, map_of, strictly, windows_map }
import ./support/model
import ./support/model_disk { ModelDisk }
import ./support/syncs { Sync }

fn sync_map() -> PathMap { windows_map([("in/", `D:\out\`)]) }

test "a list's paths clash if they'd be in the same place, unless they're the same path" {
  paths: List<Text> = ["in/Makefile", "in/a.c", "in/makefile", "in/aux.c", "etc/x", "in/a.c"]
  expect sync_map().translate_all(paths, :to_right) == [
    clash(:same_place, :listed(2)),
    :accepted(`D:\out\a.c`),
    clash(:same_place, :listed(0)),
    :refused(:unwritable(0)),
    :refused(:no_rule),
    :accepted(`D:\out\a.c`),
  ]
  expect sync_map().translate_all([], :to_right).is_empty()
}

test "a path's own copy is no clash, and doesn't hide one" {
  map = sync_map()
  expect map.translate_all(["in/a"], :to_right, ["d:/OUT/a"]) == [:accepted(`D:\out\a`)]
  expect map.translate_all(["in/a"], :to_right, ["d:/OUT/a", `D:\out\A`])
    == [clash(:same_place, :existing(1))]
}

test "a stray takes no further part in its list" {
  map = windows_map([("in/", `D:\out\`), ("gen/", `D:\out\gen\`)])
  stray = Stray {
    path: "in/gen/a",
    there: Translation { path: `D:\out\gen\a`, rule: 0 },
    back: :elsewhere(Translation { path: "gen/a", rule: 1 }),
  }

  expect map.translate_all(["in/gen/a", "gen/a"], :to_right)
    == [:stray(stray), :accepted(`D:\out\gen\a`)]
  expect "{Answer.stray(stray)}" == "{stray}"
}

test "a file clashes with what lies under it, and not with a longer name" {
  map = map_of([("pages/<n>.md", "site/<n>"), ("img/<n>/<f>", "site/<n>/pics/<f>")])
  paths: List<Text> = ["pages/a.md", "img/a/1.png", "pages/a2.md", "img/A/1.png", "pages/a.b.md"]
  expect map.translate_all(paths, :to_right) == [
    clash(:file_and_folder, :listed(1)),
    clash(:file_and_folder, :listed(0)),
    :accepted("site/a2"),
    :accepted("site/A/pics/1.png"),
    :accepted("site/a.b"),
  ]
}

test "going left, names are compared as the left compares them" {
  map = windows_map([("in/", `D:\out\`), ("gen/", `D:\out\gen\`)])
  expect map.translate_all([`D:\out\a`, `D:\out\b\c`], :to_left, ["in/A", "in/b"])
    == [:accepted("in/a"), clash(:file_and_folder, :existing(1))]
}

fn kind_of(answer: Answer) -> ClashKind? {
  if answer is :clash(found) { found.kind } else { none }
}

test "a clash has the first kind that holds, in either order of the list" {
  paths: List<Text> = ["in/x/a", "in/X", "in/x", "in/y", "in/y/"]
  answers = sync_map().translate_all(paths, :to_right)
  expect answers[0] is :clash(Clash { kind: :file_and_folder, other: :listed(1 | 2) })
  expect answers[1..] == [
    clash(:same_place, :listed(2)),
    clash(:same_place, :listed(1)),
    clash(:file_and_folder, :listed(4)),
    clash(:file_and_folder, :listed(3)),
  ]
  backward = sync_map().translate_all(paths.reversed(), :to_right)
  expect backward.reversed().map(kind_of) == answers.map(kind_of)
}

test "a root and the empty path are folders without a final separator" {
  expect windows_map([("in/", `D:\`)]).translate_all(["in", "in/a"], :to_right, ["d:", ""])
    == [:accepted(`D:\`), :accepted(`D:\a`)]
  expect map_of([("in/<a...>", "<a...>")]).translate_all(["in", "in/a", "b"], :to_right, [""])
    == [:accepted(""), :accepted("a"), :refused(:no_rule)]
}

test "folders clash if they'd merge, or if a file is in their place" {
  paths: List<Text> = [
    "in/Pod/Usage.pm", "in/pod/x/perl.pod", "in/lib/", "in/lib/a.c", "in/BUILD", "in/build/a.o",
  ]
  expect sync_map().translate_all(paths, :to_right) == [
    clash(:respelled_folder, :listed(1)),
    clash(:respelled_folder, :listed(0)),
    :accepted(`D:\out\lib\`),
    :accepted(`D:\out\lib\a.c`),
    clash(:file_and_folder, :listed(5)),
    clash(:file_and_folder, :listed(4)),
  ]
}

test "a folder that a rule spells out may be respelled, so a clash can be one-sided" {
  map = windows_map([("in/", `D:\out\`), ("cfg/", `d:\OUT\App\cfg\`)])
  expect map.translate_all(["in/a", "cfg/b", "in/app/c"], :to_right)
    == [:accepted(`D:\out\a`), :accepted(`d:\OUT\App\cfg\b`), clash(:respelled_folder, :listed(1))]
}

test "only the part of a folder's name that's captured has to keep its spelling" {
  map = windows_map([("in/<n>/", `pkg_<n>_x\`)])
  expect map.translate_all(["in/a/f", "in/b/f"], :to_right, [`PKG_a_X\`, `PKG_b_x\`, `pkg_B_x\`])
    == [:accepted(`pkg_a_x\f`), clash(:respelled_folder, :existing(2))]
}

test "it's how a path is cut on the way back that says which spellings matter" {
  // The rule writes the second x, but takes the third for its own on the way back.
  map = windows_map([("<a>x<b>/", `<b>x<a>\`)])
  expect map.translate_all(["xxxx/f"], :to_right, [`xxXx\`]) == [:accepted(`xxxx\f`)]
  expect map.translate_all(["xxxx/f"], :to_right, [`xXxx\`])
    == [clash(:respelled_folder, :existing(0))]
}

test "each kind of clash is found with the paths that are already there" {
  existing: List<Text> = [
    "d:/OUT/a.c",
    `D:\out\README`,
    `D:\out\Docs\old.txt`,
    `D:\out\log\nul`,
    `E:\x`,
  ]
  paths: List<Text> = ["in/a.c", "in/readme", "in/docs/new.txt", "in/log", "in/b.c"]
  expect sync_map().translate_all(paths, :to_right, existing) == [
    :accepted(`D:\out\a.c`),
    clash(:same_place, :existing(1)),
    clash(:respelled_folder, :existing(2)),
    clash(:file_and_folder, :existing(3)),
    :accepted(`D:\out\b.c`),
  ]
}

fn printed(answer: Answer) -> Text { "{answer}" }

test "each answer prints as a sentence" {
  expect printed(:accepted("out/a")) == "the path is accepted as out/a"
  expect printed(:refused(:no_rule)) == "no rule matches the path"
  expect printed(clash(:same_place, :listed(2)))
    == "the path would be in the same place as paths[2]"
  expect printed(clash(:file_and_folder, :existing(0)))
    == "the path and existing[0] would need a file and a folder in the same place"
  expect printed(clash(:respelled_folder, :listed(1)))
    == "the path wouldn't come back with its folders spelled as in paths[1]"
}

fn returns_as(map: PathMap, there: Str, path: Str, near: Style) -> Bool {
  back = map.translate(there, :to_left) catch _ { return false }
  model.is_same_path(back, path, near)
}

// Every clash that the listed path has, found by comparing its translation with each other.
fn clashes_of(sync: Sync, own: Size, there: Str) -> List<Clash> {
  map = sync.world.map()
  var others = List<(Other, Text)>(), clashes = List<Clash>()
  for at, path in sync.paths {
    if at != own and strictly(map, path) is :accepted(text) { others.push((:listed(at), text)) }
  }

  for at, text in sync.existing { others.push((:existing(at), text)) }
  (near, far) = (sync.world.left, sync.world.right)
  for (other, text) in others {
    if model.is_same_path(there, text, far) and not returns_as(map, text, sync.paths[own], near) {
      clashes.push(Clash { kind: :same_place, other })
    }

    if model.is_file_in_way_of(there, text, far) or model.is_file_in_way_of(text, there, far) {
      clashes.push(Clash { kind: :file_and_folder, other })
    }

    if not returns_as(map, model.respelled(there, text, far), sync.paths[own], near) {
      clashes.push(Clash { kind: :respelled_folder, other })
    }
  }

  clashes
}

test "a list's clashes are real, of the first kind, and none is missed" (seed: u32) {
  sync = Sync(seed, each(Style.all), each(Style.all))
  map = sync.world.map()
  answers = sync.answers()
  expect answers.size == sync.paths.size
  expect sync.world.mirrored().map().translate_all(sync.paths, :to_left, sync.existing) == answers
  for at, path in sync.paths {
    strict = strictly(map, path)
    clashes: List<Clash> = if strict is :accepted(there) { clashes_of(sync, at, there) } else { [] }
    if clashes.min_by(found => Int(found.kind)) is some(first) {
      expect answers[at] is :clash(said) and clashes.has(said) and said.kind == first.kind
    } else {
      expect answers[at] == strict
    }
  }
}

test "the order of the lists changes only which other a clash names" (seed: u32, order: u32) {
  sync = Sync(seed, each(Style.all), each(Style.all))
  var rng = random.new(order), shuffled = copy sync
  rng.shuffle(edit shuffled.paths)
  rng.shuffle(edit shuffled.existing)
  answers = sync.answers()
  for at, answer in shuffled.answers() {
    before = answers[sync.paths.find(shuffled.paths[at]) else panic("it was only shuffled")]
    expect kind_of(answer) == kind_of(before)
    expect answer is :clash(_) or answer == before
  }
}

test "accepted paths can be written in any order, and each comes back" (seed: u32, order: u32) {
  sync = Sync(seed, each(Style.all), each(Style.all))
  map = sync.world.map()
  answers = sync.answers()
  var disk = ModelDisk { style: sync.world.right }
  for path in sync.existing { disk.add(path) }
  var rng = random.new(order), turns = List.filled_by(answers.size, at => at)
  rng.shuffle(edit turns)
  for at in turns {
    // A path that overwrote another's file would take its spelling, and come back as that one.
    if answers[at] is :accepted(there) {
      expect returns_as(map, disk.write(there), sync.paths[at], sync.world.left)
    }
  }
}
