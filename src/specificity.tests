import random
import ../style { Style }
import ./syntax { parse }
import /tests/support/model
import /tests/support/random_texts

fn covers(wide: Str, narrow: Str, style: Style = :posix) -> Bool {
  Ranked(parse(wide, style)).covers(Ranked(parse(narrow, style)))
}

test covers {
  "src/", "src/gen/"                             => true
  "src/gen/", "src/"                             => false
  "src/", "src2/"                                => false
  "src/", "src"                                  => true
  "src/<name>", "src/<stem>.c"                   => true
  "<stem>.c", "test_<stem>.c"                    => true
  "<stem>.c", "<stem>.<ext>"                     => false
  "<all...>", "../<name>"                        => false
  "<one>/<many...>", "<many...>/<one>"           => true
  "<many...>/<one>", "<one>/<many...>"           => true
  "<one>/<many...>", "<many...>"                 => false
  "<a...>/x/<one>/<b...>", "x/<many...>/y"       => true
  "<a...>/x/<one>/y/<b...>", "x/x/<many...>/y/y" => false
}

test "one pattern covers another just when the model says so" (seed: u32, style: Style) {
  var rng = random.new(seed)
  patterns = List.filled_by(8, _ => random_texts.any_pattern(edit rng, style))
  for wide in patterns {
    for narrow in patterns {
      expect covers(wide, narrow, style) == model.covers(wide, narrow, style)
    }
  }
}

test "every pair of short patterns compares as the model says" {
  var patterns = List<Text>()
  for code in 0..3 * 3 * 3 * 3 {
    var names = List<Text>()
    for place in 0..4 {
      choices: List<Text> = ["a", "<one{place}>", "<many{place}...>"]
      names.push(choices[code / 3.pow(place) % 3])
      pattern = names.join("/")
      _ = parse(pattern, :posix) catch :adjacent_wildcards { break }
      if names.count(name => name.starts_with("<one")) <= 3 { patterns.push_unique(pattern) }
    }
  }

  for wide in patterns {
    for narrow in patterns {
      expect covers(wide, narrow) == model.covers(wide, narrow, :posix)
    }
  }
}

fn choice(patterns: List<Text>, path: Str) -> Choice {
  backward = List.filled_by(patterns.size, at => Size(at)).reversed()
  choose(patterns.map(text => Ranked(parse(text, :posix))), backward, Style.posix.split(path))
}

test choice {
  [], "a"                            => :no_match
  ["src/"], "src2"                   => :no_match
  ["src/", "src/gen/"], "src/gen/a"  => :winner(1)
  ["src/gen/", "src/"], "src/gen/a"  => :winner(0)
  ["src/", "src/gen/"], "src/gen2"   => :winner(0)
  ["src/", "src/<rest...>"], "src/a" => :tie([0, 1])
  ["<all...>", "src/", "<dirs...>/<stem>.c"], "src/a.c" => :tie([1, 2])
  ["src/<dirs...>/<stem>.c", "src/", "<dirs...>/<stem>.c"], "src/a.c" => :winner(0)
}
