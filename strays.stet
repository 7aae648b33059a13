// Finds paths that translate, but don't come back.
//
// That takes a second reading of the translated path: by another rule, or by the same rule with its
// pieces cut elsewhere. The rule that gets in the way is the rival. So the examples are the paths
// that a rule and a rival share on the target's side. Each example has one or more stand-ins, and
// each of those may be tried in several casings. Those are written in the source's layout, and sent
// on the real trip.

part of pathmap

// Lists paths that `translate` accepts and `translate_strict` refuses. For each rule, there's one
// for each rule that gets in its way on the trip back. Paths that need cleaning aren't searched.
pub fn PathMap.strays(
  self,
  direction: Direction,
  max_tries: Size = default_max_tries,
) -> List<Stray> fails TooComplex {
  claim if succeeds {
    every stray in result { @sends_astray(stray, direction) }
  }

  targets = @target(direction).patterns
  automata = @target(direction).automata()
  source_runs = @source(direction).long_runs(@source(direction).automata())
  target_runs = @target(direction).long_runs(automata)
  vocabulary = @vocabulary()
  var strays = List<Stray>()
  for rule in 0..automata.size {
    invariant every stray in strays { @sends_astray(stray, direction) }

    var known_rivals = Set<Size>()
    for rival in @target(direction).neighbors(rule) {
      if automata[rule].is_plainly_unlike(automata[rival]) { continue }
      if known_rivals.has(rival) or targets[rule].is_narrower_than(targets[rival]) { continue }

      // Other rules may take an example on the way out, or on the way back.
      long_run = max(source_runs[rule], min(target_runs[rule], target_runs[rival]))
      examples = Examples(automata[rule], automata[rival], vocabulary, long_run, max_tries)
      found = @find_stray(rule, rival, direction, examples) catch _ {
        fail TooComplex { first: rule, second: rival, max_tries }
      }

      if found is some(stray) {
        known_rivals.extend(stray.rivals())
        strays.push(stray)
      }
    }
  }

  strays
}

// All of an example's casings come back as one path, so of any two, one goes astray.
const enough_casings = 2

// A drive's letter may come back in either case, and each side can have one. So four casings can
// all come back, and it takes one more.
const enough_casings_on_drives = 5

fn PathMap.find_stray(
  self,
  rule: Size,
  rival: Size,
  direction: Direction,
  take examples: Examples,
) -> Stray? fails GaveUp {
  claim if succeeds and result is some(found) { @sends_astray(found, direction) }

  source = @source(direction)
  while examples.next() is some(usual) {
    stand_ins =
      StandIns(usual, examples, @left.patterns[rule].pattern, @right.patterns[rule].pattern)
    count = if stand_ins.are_on_drives { enough_casings_on_drives } else { enough_casings }
    for example in take stand_ins.examples {
      for captures in @casings_to_try(rule, example, count, direction, edit examples) {
        path = source.style.join(source.patterns[rule].pattern.fill(captures) else continue)
        stray = @stray_at(path, direction) else continue
        if stray.there.rule == rule and stray.rivals().has(rival) { return stray }
      }
    }
  }

  none
}

// If the trip loses case, "Gen" can slip past the rule for "gen" on the way out, and meet it on the
// way back.
fn PathMap.casings_to_try(
  self,
  rule: Size,
  take example: Captures,
  count: Size,
  direction: Direction,
  edit examples: Examples,
) -> List<Captures> fails GaveUp {
  if not @loses_case(direction) { return [example] }
  find_casings(example, count, examples.vocabulary, edit examples.tries, captures => {
    @source(direction).reads_back(rule, captures)
  })
}

// Whether the rule wins the path that has these captures, and cuts it into the same ones.
fn Side.reads_back(self, rule: Size, captures: Captures) -> Bool {
  own = @patterns[rule].pattern
  names = own.fill(captures) else return false
  own.capture(names) == captures and @choose(names) == :winner(rule)
}

fn PathMap.stray_at(self, path: Str, direction: Direction) -> Stray? {
  claim if result is some(stray) { @sends_astray(stray, direction) }

  there = @explain(path, direction) catch _ { return none }
  Stray { path, there, back: try @wrong_return(path, there.path, direction) }
}

// The rules that got in the way on the trip back.
fn Stray.rivals(self) -> List<Size> {
  match @back {
    :elsewhere(back) => [back.rule]
    :refused(:tie(rules)) => rules.filter(rule => rule != @there.rule)
    :refused(:unwritable(rule)) => [rule]
    :refused(:no_rule) => panic("a rule matches what it wrote")
  }
}

// The path doesn't come back, and both legs of its trip are as the Stray says, rules and all.
spec fn PathMap.sends_astray(self, stray: Stray, direction: Direction) -> Bool {
  returns_as_said = match stray.back {
    :elsewhere(said) =>
      @explain(stray.there.path, direction.reversed()) returns back and back == said
    :refused(said) =>
      @explain(stray.there.path, direction.reversed()) fails refusal and refusal == said
  }

  @explain(stray.path, direction) returns there
    and there == stray.there
    and returns_as_said
    and not @comes_back(stray.path, direction)
}
