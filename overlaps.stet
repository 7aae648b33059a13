// Compares rules with each other, for the paths that more than one of them matches.

part of pathmap

// Two rules that both match `example`. `first` is the earlier one.
pub data Overlap { first: Size, second: Size, relation: Relation, example: Text }

pub type Relation =
  | first_is_narrower
  | second_is_narrower
  // Neither is more specific, so translating the example fails.
  | tie
  // Neither is more specific, but on every path that they share, a third rule beats one of them.
  | settled

Overlap is Shown {
  fn text(self) -> Text {
    verdict = match @relation {
      :first_is_narrower => "rules[{@first}] is more specific"
      :second_is_narrower => "rules[{@second}] is more specific"
      :tie => "they tie"
      :settled => "another rule settles it"
    }

    "rules[{@first}] and rules[{@second}] both match {@example}, and {verdict}"
  }
}

// Lists each pair of rules that match a common path, on the side that `direction` starts from.
pub fn PathMap.overlaps(
  self,
  direction: Direction,
  max_tries: Size = default_max_tries,
) -> List<Overlap> fails TooComplex {
  claim if succeeds {
    every overlap in result { @source(direction).has_overlap(overlap) }
  }

  side = @source(direction)
  automata = side.automata()
  runs = side.long_runs(automata)
  vocabulary = @vocabulary()
  var overlaps = List<Overlap>()
  for first in 0..automata.size {
    invariant every overlap in overlaps { side.has_overlap(overlap) }

    for second in first + 1..automata.size {
      long_run = min(runs[first], runs[second])
      examples = Examples(automata[first], automata[second], vocabulary, long_run, max_tries)
      found = side.overlap(first, second, examples) catch _ {
        fail TooComplex { first, second, max_tries }
      }

      if found is some(overlap) { overlaps.push(overlap) }
    }
  }

  overlaps
}

fn Side.overlap(self, first: Size, second: Size, take examples: Examples) -> Overlap? fails GaveUp {
  require first < second < @patterns.size
  claim if succeeds and result is some(found) { @has_overlap(found) }

  var settled: Overlap? = none
  while examples.next() is some(captures) {
    example = @style.join(@patterns[first].pattern.fill(captures) else continue)
    relation = @relation_at(first, second, example)
    overlap = Overlap { first, second, relation, example }
    if relation != :settled { return overlap }
    if settled is none { settled = overlap }
  }

  settled
}

// How two rules stand on one path that they both match.
fn Side.relation_at(self, first: Size, second: Size, path: Str) -> Relation {
  a = @patterns[first]
  b = @patterns[second]
  names = @style.split(path)
  if not (a.pattern.matches(names) and b.pattern.matches(names)) {
    panic("an example matches both patterns")
  }

  if a.is_narrower_than(b) { return :first_is_narrower }
  if b.is_narrower_than(a) { return :second_is_narrower }

  is_settled = @patterns.any(third => {
    third.pattern.matches(names) and (third.is_narrower_than(a) or third.is_narrower_than(b))
  })

  if is_settled { :settled } else { :tie }
}

// Both rules match the example, and they stand as the Overlap says.
spec fn Side.has_overlap(self, overlap: Overlap) -> Bool {
  if not (overlap.first < overlap.second < @patterns.size) { return false }
  first = @patterns[overlap.first]
  second = @patterns[overlap.second]
  names = @style.split(overlap.example)
  is_settled = is_beaten(@patterns, first, names) or is_beaten(@patterns, second, names)
  first.pattern.matches(names) and second.pattern.matches(names) and match overlap.relation {
    :first_is_narrower => first.is_narrower_than(second) and second.pattern.includes(first.pattern)
    :second_is_narrower => second.is_narrower_than(first) and first.pattern.includes(second.pattern)
    :settled =>
      is_settled and not (first.is_narrower_than(second) or second.is_narrower_than(first))
    :tie => not is_settled
      and every index in 0..@patterns.size { not wins(@patterns, index, names) }
  }
}
