// Strict mode, which only translates a path that comes back.

import pathmap { Refusal, Stray, Style, Translation }
import ./support/maps { map_of }
import ./support/worlds { World }

test "strict mode refuses a path that another rule would bring back" {
  map = map_of([("src/", "/app/"), ("vendor/", "/app/lib/")])
  expect map.translate_strict("src/a.c", :to_right) == "/app/a.c"
  expect map.translate_strict("vendor/a.c", :to_right) == "/app/lib/a.c"
  expect map.translate_strict("src2/a.c", :to_right) fails Refusal.no_rule
  expect map.translate("src/lib/a.c", :to_right) == "/app/lib/a.c"
  expect map.translate_strict("src/lib/a.c", :to_right) fails Stray {
    path: "src/lib/a.c",
    there: Translation { path: "/app/lib/a.c", rule: 0 },
    back: :elsewhere(Translation { path: "vendor/a.c", rule: 1 }),
  }
}

test "strict mode refuses a path that would be split differently, or tie, on the way back" {
  map = map_of([("<a>/<b>", "<a>-<b>"), ("x/y/", "out/"), ("x/z/", "out/")])
  expect map.translate_strict("my-app/log", :to_right) == "my-app-log"
  expect map.translate_strict("app/my-log", :to_right) fails Stray { back: :elsewhere(_), .. }
  expect map.translate_strict("x/y/f", :to_right) fails Stray { back: :refused(:tie([1, 2])), .. }
}

test "strict mode refuses a path that couldn't be written on the way back" {
  map = map_of([("<a>/<b>", "<a>-<b>")])
  expect map.translate("x/y-..", :to_right) == "x-y-.."
  expect map.translate_strict("x/y-..", :to_right) fails Stray {
    back: :refused(:unwritable(0)),
    ..,
  }
}

test "strict mode accepts another spelling of the same path" {
  map = map_of([(`C:\Code\`, "/app/"), (`D:\`, "/mnt/d/")], left: :windows)
  expect map.translate_strict("c:/code/Main.c", :to_right) == "/app/Main.c"
  expect map.translate_strict("/mnt/d", :to_left) == `D:\`
}

test "strict mode refuses just the paths that go astray" (seed: u32, left: Style, right: Style) {
  world = World(seed, left, right)
  map = world.map()
  model_map = world.model_map()
  for path in world.paths {
    lenient = map.translate(path, :to_right) catch _ { continue }
    strict = map.translate_strict(path, :to_right) catch Stray(stray) {
      expect model_map.stray_at(path) == stray
      continue
    }

    expect model_map.stray_at(path) is none and strict == lenient
  }
}
