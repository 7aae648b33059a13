import random
import ../style { Style }
import ./syntax { parse }
import /tests/support/model
import /tests/support/random_texts

fn shared_paths(
  first: Str,
  second: Str,
  style: Style = :posix,
  max_tries: Size = 100_000,
) -> List<Text> {
  a = parse(first, style)
  b = parse(second, style)
  var vocabulary = Vocabulary(), paths = List<Text>()
  vocabulary.add(a)
  vocabulary.add(b)
  automata = [Automaton(a), Automaton(b)]
  long_run = long_run_for(automata[0], automata, [0, 1])
  var examples = Examples(automata[0], automata[1], vocabulary, long_run, max_tries)
  while examples.next() is some(captures) {
    if a.fill(captures) is some(names) { paths.push(style.join(names)) }
  }

  paths.sorted()
}

test shared_paths {
  "src/", "src2/"        => []
  "src/", "src/gen/"     => ["src/gen", "src/gen/x"]
  "<a>.c", "<a>.h"       => []
  "x<a>", "<a>y"         => ["xy", "xzy"]
  "é<a>", "<a>è"         => ["éxè", "éè"]
  ".<a>", "<a>."         => [".x."]
  "<a...>", "../b"       => []
  "<a...>", "<b>/<c...>" => ["x", "x/y", "x/y/z"]
}

test "the search gives up only after its last try" {
  expect shared_paths("src/", "src/gen/", max_tries: 2).size == 2
  expect shared_paths("src/", "src/gen/", max_tries: 1) fails GaveUp {}
}

test "examples are built from characters that the patterns don't use" {
  literal = fillers.plain_fillers.map(character => "{character}").join("")
  [path] = shared_paths("{literal}/<a>", "<b>/<a>") else panic("they line up in one way")
  expect path.char_list()[path.char_count() - 1] > 'ω'
}

test "patterns that share nothing are told apart without trying every way to line them up" {
  many_ways = List.filled_by(40, n => "<w{n}>").join("-")
  expect shared_paths(many_ways + ".c", many_ways + ".h").is_empty()
}

test "patterns that line up in very many ways use up the tries" {
  many_ways = List.filled_by(40, n => "<w{n}>").join("-")
  expect shared_paths("<w>-<4>-<5>", many_ways + ".h", max_tries: 1000) fails GaveUp {}
}

test "examples match both patterns, and there's one if they share a path" (
  seed: u32,
  style: Style,
) {
  var rng = random.new(seed)
  for _ in 0..10 {
    first = random_texts.any_pattern(edit rng, style)
    second = random_texts.any_pattern(edit rng, style)
    paths = shared_paths(first, second, style)
    for path in paths {
      expect model.matches(first, path, style) and model.matches(second, path, style)
    }

    for _ in 0..20 {
      path = random_texts.path_like(edit rng, first, style)
      if model.matches(first, path, style) and model.matches(second, path, style) {
        expect not paths.is_empty()
      }
    }
  }
}
