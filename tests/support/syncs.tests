// Random lists for `translate_all`.

import pathmap { Answer, Style }
import random
import ./maps { strictly }
import ./random_texts
import ./worlds { World }

// Two lists for a world's rules, whose paths are close to each other. They go to the right.
pub data Sync { world: World, paths: List<Text>, existing: List<Text> }

pub fn Sync.new(seed: u32, left: Style, right: Style) -> Sync {
  world = World(seed, left, right)
  map = world.map()
  passing = world.paths.filter(path => strictly(map, path) is :accepted(_))
  var rng = random.new(seed), paths = copy world.paths[..2], existing = List<Text>()
  for _ in 0..6 {
    path = rng.choice(passing) else break
    there = map.translate(path, :to_right)
    for _ in 0..=rng.below(3) { paths.push(random_texts.path_near(edit rng, path, left)) }
    if rng.below(2) == 0 {
      existing.push(random_texts.path_near(edit rng, there, right))
    }
  }

  Sync { world, paths, existing }
}

pub fn Sync.answers(self) -> List<Answer> {
  @world.map().translate_all(@paths, :to_right, @existing)
}
