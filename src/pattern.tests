import random
import ./syntax { parse }
import /tests/support/model
import /tests/support/random_texts

// The captures in the model's form.
fn pieces_of(text: Str, path: Str, style: Style) -> model.Pieces? {
  pattern = parse(text, style)
  captures = try pattern.capture(style.split(path))
  Map.of(pattern.wildcards(), ((wildcard, reach)) => {
    ending = if reach == :many_names { "/" } else { "" }
    (wildcard, captures[wildcard].map(name => name.utf8_lossy() + ending).join(""))
  })
}

fn captured(pattern: Str, path: Str, style: Style) -> Text? {
  (try pieces_of(pattern, path, style)).values().join(" ")
}

test captured {
  "src/", "src/a/b.c", :posix                   => "a/b.c/"
  "src/", "src", :posix                         => ""
  "src/", "src2", :posix                        => none
  "src/", "src2/a", :posix                      => none
  "src/", "my/src/a", :posix                    => none
  "src/", "SRC/a", :posix                       => none
  "src/", `SRC\a`, :windows                     => "a/"
  "src", "src/a", :posix                        => none
  "<a...>/src/<b...>", "x/src2/mysrc/y", :posix => none
  "<a...>/src/<b...>", "x/src/y/src/z", :posix  => "x/src/y/ z/"
  "<stem>.<ext>", "a.test.js", :posix           => "a.test js"
  "<stem>.<ext>", ".js", :posix                 => none
  "<folder>/a", "x/y/a", :posix                 => none
  "a<x>a", "a", :posix                          => none
  "<x>é<y>", "ééé", :posix                      => "é é"
  "<drive>:/", `C:\a`, :windows                 => "C a/"
  "../<x>", "../a", :posix                      => "a"
}

test "no wildcard captures a root, a drive or a step out of its folder" {
  for path in ["src/../etc", "src/./a", "src//a", "/src/a", "src/a\u{0}b"] {
    expect captured("<all...>", path, each(Style.all)) is none
  }

  expect captured("src/.<x>", "src/..", :posix) is none
  expect captured("<all...>", each(`C:\a`, `a\.. \b`, "a:stream"), :windows) is none
}

test "matching agrees with the model" (seed: u32, style: Style) {
  var rng = random.new(seed)
  for _ in 0..20 {
    pattern = random_texts.any_pattern(edit rng, style)
    other = random_texts.any_pattern(edit rng, style)
    for path in [
      random_texts.path_like(edit rng, pattern, style),
      random_texts.path_like(edit rng, other, style),
    ] {
      expect pieces_of(pattern, path, style) == model.pieces_of(pattern, path, style)
    }
  }
}

test "a near miss with many wildcards doesn't backtrack" {
  wildcards = List.filled_by(40, n => "<w{n}>").join("a")
  expect captured("b/" + wildcards + "b<last>", "b/" + "a".repeat(5000), :posix) is none
  expect captured(wildcards, ":" + "a".repeat(5000), :windows) is none
}
