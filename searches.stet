// What the searches for overlaps and for strays share.

part of pathmap

// How many examples a search tries for one pair of rules. Most pairs have fewer than a hundred, but
// the number grows exponentially with their wildcards. A million take some seconds.
pub const default_max_tries = 1_000_000

// A search couldn't finish with these two rules, which may be the same one.
pub data TooComplex { first: Size, second: Size, max_tries: Size }

TooComplex is Shown {
  fn text(self) -> Text {
    "gave up comparing rules[{@first}] with rules[{@second}] (max_tries is {@max_tries})"
  }
}

fn Side.automata(self) -> List<Automaton> { @patterns.map(ranked => Automaton(ranked.pattern)) }

// The rules that could share a path with this one, including itself.
fn Side.neighbors(self, rule: Size) -> List<Size> { @folders.neighbors(@patterns[rule].pattern) }

fn Side.long_runs(self, automata: [Automaton]) -> List<Size> {
  List.filled_by(automata.size, rule => long_run_for(automata[rule], automata, @neighbors(rule)))
}

fn PathMap.vocabulary(self) -> Vocabulary {
  var vocabulary = Vocabulary()
  for ranked in @left.patterns { vocabulary.add(ranked.pattern) }
  for ranked in @right.patterns { vocabulary.add(ranked.pattern) }
  vocabulary
}
