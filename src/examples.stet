// Builds the paths that two patterns share.
//
// There may be endlessly many, but there are only so many ways to line the patterns up. Each way
// gets one example, with characters that no rule uses wherever both patterns allow anything. A rule
// that matches such an example matches every path that lines up that way, so if any of those paths
// slips past the other rules, the example does too.

import ../style { Name }
import ./automaton { Automaton, shared_by }
import ./fillers { Avoided, Vocabulary }
import ./pattern { Captures }
import ./tries { GaveUp, Tries }

// A position in each of the two automata.
type Pair = (Size, Size)

// One step of the current walk, with the steps that are still to be tried from it, last first.
data Step { pair: Pair, untried: List<Pair>, has_led_to_end: Bool = false }

// A depth-first walk through two automata at once.
pub type Examples {
  first: read Automaton,
  second: read Automaton,
  pub readonly vocabulary: read Vocabulary,
  // No rule can match a run of this many names in an example without a wildcard for many.
  long_run: Size,
  pub tries: Tries,
  untried_starts: List<Pair>,
  walk: List<Step> = [],
  // Remembering these keeps the time from one example to the next polynomial.
  dead_ends: Set<Pair> = Set(),
}

pub fn Examples.new(
  first: Automaton,
  second: Automaton,
  vocabulary: Vocabulary,
  long_run: Size,
  max_tries: Size,
) -> Examples {
  untried_starts: List<Pair> = if first.is_plainly_unlike(second) {
    []
  } else {
    pairs_of(first.starts, second.starts)
  }

  tries = Tries { remaining: max_tries }
  Examples { first, second, vocabulary, long_run, tries, untried_starts }
}

// Returns what the first pattern's wildcards stand for in the next example. A few can't be written,
// since they'd make a name such as "..".
pub fn Examples.next(edit self) -> Captures? fails GaveUp {
  if not @walk_to_end() { return none }
  @tries.spend()
  @latest(:nothing)
}

// Returns the latest example, with none of these characters for a filler.
pub fn Examples.latest(self, avoided: Avoided) -> Captures fails GaveUp {
  var captures = Captures(), piece = Name(), filler_position = 0
  for node in @first.nodes {
    if node.token is :part(wildcard) | :many(wildcard) { captures[wildcard] = [] }
  }

  for index, step in @walk {
    token = @first.nodes[step.pair.0].token
    if token is :part(wildcard) | :many(wildcard) {
      if @second.nodes[step.pair.1].token is :capturable(byte) {
        piece.push(byte)
      } else {
        piece.extend("{@vocabulary.next_filler(edit filler_position, avoided)}")
      }

      following = @walk.get(index + 1) else panic("a walk ends in a separator")
      if following.pair.0 != step.pair.0 { captures.get_or_insert(wildcard, []).push(piece.take()) }
    }
  }

  captures
}

// Finds the next way to line the patterns up, or returns false if there are no more.
fn Examples.walk_to_end(edit self) -> Bool {
  while @next_pair() is some(pair) {
    if not @can_step_to(pair) { continue }
    a = @first.nodes[pair.0]
    b = @second.nodes[pair.1]
    if a.token is not :end {
      @walk.push(Step { pair, untried: pairs_of(a.next, b.next) })
      continue
    }

    for edit step in @walk { step.has_led_to_end = true }
    return true
  }

  false
}

// Backs up to the latest step that has something left to try.
fn Examples.next_pair(edit self) -> Pair? {
  while not @walk.is_empty() {
    if @walk[@walk.size - 1].untried.pop() is some(pair) { return pair }
    step = @walk.remove(@walk.size - 1)
    if not step.has_led_to_end { @dead_ends.add(step.pair) }
  }

  @untried_starts.pop()
}

// Where two wildcards meet, one character stands for any number, and a long run for any longer one.
fn Examples.can_step_to(self, pair: Pair) -> Bool {
  a = @first.nodes[pair.0].token
  b = @second.nodes[pair.1].token
  if shared_by(a, b, @first.style) is none or @dead_ends.has(pair) { return false }
  if @walk.last()?.pair == pair { return false }
  not (a is :many(_) and b is :many(_)) or @walk.count(step => step.pair == pair) < @long_run
}

fn pairs_of(firsts: [Size], seconds: [Size]) -> List<Pair> {
  var pairs = List<Pair>()
  for a in reverse firsts {
    for b in reverse seconds { pairs.push((a, b)) }
  }

  pairs
}

// The `long_run` for a pattern's paths, given its neighbors' positions in `automata`. Each extra
// name multiplies the number of examples, so it's only lengthened for a pattern that could match
// one.
pub fn long_run_for(own: Automaton, automata: [Automaton], neighbors: [Size]) -> Size {
  var run: Size = own.any_name_count + 1
  for at in neighbors {
    other = automata[at]
    if other.any_name_count >= run and share_a_path(own, other) { run = other.any_name_count + 1 }
  }

  run
}

fn share_a_path(first: Automaton, second: Automaton) -> Bool {
  vocabulary = Vocabulary()
  var examples = Examples(first, second, vocabulary, long_run: 1, max_tries: 1)
  examples.walk_to_end()
}
