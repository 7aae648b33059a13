import random
import ./syntax { parse }
import /tests/support/model
import /tests/support/random_texts

fn index_of(texts: [Text], style: Style) -> FolderIndex {
  FolderIndex(texts.map(text => Ranked(parse(text, style))), style)
}

fn neighbors_of_first(texts: List<Text>, style: Style) -> List<Size> {
  index_of(texts, style).neighbors(parse(texts[0], style))
}

test neighbors_of_first {
  ["a/b/", "a/b/c/", "a/bc/", "a/", "<x>", "b/"], :posix => [0, 1, 3, 4]
  ["<x>/a", "b/", "c/d"], :posix                         => [0, 1, 2]
  ["a/b<x>/c", "a/d/e", "A/b"], :posix                   => [0, 1]
  ["a/b<x>/c", "a/d/e", "A/b"], :windows                 => [0, 1, 2]
}

test "the patterns that match a path are its candidates once each, and each other's neighbors" (
  seed: u32,
  style: Style,
) {
  var rng = random.new(seed)
  texts = List.filled_by(30, _ => random_texts.any_pattern(edit rng, style))
  index = index_of(texts, style)
  for own in texts {
    path = random_texts.path_like(edit rng, own, style)
    if not model.matches(own, path, style) { continue }
    candidates = index.candidates(style.split(path))
    neighbors = index.neighbors(parse(own, style))
    for at, other in texts {
      if model.matches(other, path, style) {
        expect candidates.count(found => found == at) == 1
        expect neighbors.count(found => found == at) == 1
      }
    }
  }
}
