// Maps paths between two layouts through pairs of wildcard patterns, in either direction.
//
//   <name>      one name, or part of one, as in "test_<name>.py"
//   <name...>   any number of whole names, including none
//   src/        a pattern that ends in a separator is that folder and everything in it
//   << and >>   the characters < and >
//
// A rule is identified by its position in the list that the map was made from, counting from 0.

pub module

part searches, overlaps, strays, clashes, src/same_place, laws, proofs/clashes

import ./src/automaton { Automaton }
import ./src/casings { find_casings }
import ./src/cleaning { cleaned }
import ./src/examples { Examples, long_run_for }
import ./src/file_and_folder {
  are_file_and_folder, are_file_and_folder_clashes, find_file_and_folder_clashes,
}
import ./src/fillers { Vocabulary }
import ./src/folders { FolderIndex }
import ./src/pattern { Captures, Pattern }
import ./src/places { Place, Route, are_destinations_of, destination, routes_of }
import ./src/respelled_folder { RespelledFolders }
import ./src/specificity { Choice, Ranked, are_tied, choose, is_beaten, wins }
import ./src/stand_ins { StandIns }
import ./src/syntax
import ./src/tries { GaveUp }
import ./style { Name }

pub type Style = style.Style
pub type Mistake = syntax.Mistake

// Two patterns that have the same wildcards, in any order.
pub data Rule { left: Text, right: Text }

pub data BadRule { rule: Size, mistake: Mistake }

BadRule is Shown {
  fn text(self) -> Text { "rules[{@rule}]: {@mistake}" }
}

pub type Direction = to_right | to_left

pub fn Direction.reversed(self) -> Direction {
  match self {
    :to_right => :to_left
    :to_left => :to_right
  }
}

pub data Translation { path: Text, rule: Size }

pub type Refusal =
  | no_rule
  // These rules match, and none of them is more specific than the others.
  | tie(List<Size>)
  // This rule won, but its pieces would mean something else on the other side, as ".." would, or
  // one is in a special name on either side, such as "NUL" on Windows or "%2e%2e" in a URL.
  | unwritable(Size)

Refusal is Shown {
  fn text(self) -> Text {
    match self {
      :no_rule => "no rule matches the path"
      :tie(rules) => "{rules.map(rule => "rules[{rule}]").join(" and ")} tie"
      :unwritable(rule) => "rules[{rule}] matches, but can't write the path on the other side"
    }
  }
}

// One layout, with its pattern from each rule.
type Side { style: Style, patterns: List<Ranked>, folders: FolderIndex }
  claim every ranked in @patterns { ranked.pattern.style == @style }
  claim @folders.is_index_of(@patterns, @style)

fn Side.new(style: Style, take patterns: List<Ranked>) -> Side {
  proved require every ranked in patterns { ranked.pattern.style == style }

  Side { style, folders: FolderIndex(patterns, style), patterns }
}

// With this many rules, trying them all takes about as long as looking up a path's folders.
const few_rules = 16

fn Side.choose(self, path: [Name]) -> Choice {
  candidates = if @patterns.size <= few_rules {
    List.filled_by(@patterns.size, rule => Size(rule))
  } else {
    @folders.candidates(path)
  }

  choose(@patterns, candidates, path)
}

pub type PathMap { left: Side, right: Side, clean_paths: Bool }
  where left.patterns.size == right.patterns.size

// Fails on the first rule that can't be read. Rules may overlap or tie. With `clean_paths`, a path
// that no rule matches is tried again in its cleaned form, so "a//b/../c" is read as "a/c". That
// goes by the text alone: on a real disk, ".." after a link may lead elsewhere.
pub fn PathMap.new(
  rules: [Rule],
  left: Style = :posix,
  right: Style = :posix,
  clean_paths: Bool = false,
) -> PathMap fails BadRule {
  // Each side has the style and the patterns that it was given, in their order.
  claim if succeeds {
    result.left.style == left and result.right.style == right and result.is_made_from(rules)
  }

  claim if succeeds { result.clean_paths == clean_paths }

  var left_patterns = List<Ranked>(), right_patterns = List<Ranked>()
  for index, rule in rules {
    invariant left_patterns.size == index and right_patterns.size == index

    (left_pattern, right_pattern) = parse_rule(rule, left, right) catch mistake {
      fail BadRule { rule: index, mistake }
    }

    left_patterns.push(Ranked(left_pattern))
    right_patterns.push(Ranked(right_pattern))
  }

  PathMap { left: Side(left, left_patterns), right: Side(right, right_patterns), clean_paths }
}

spec fn PathMap.is_made_from(self, rules: [Rule]) -> Bool {
  @left.patterns.size == rules.size and every at, rule in rules {
    syntax.spells(rule.left, @left.patterns[at].pattern)
      and syntax.spells(rule.right, @right.patterns[at].pattern)
  }
}

fn parse_rule(rule: Rule, left: Style, right: Style) -> (Pattern, Pattern) fails Mistake {
  patterns = (syntax.parse(rule.left, left), syntax.parse(rule.right, right))
  syntax.check_pair(patterns.0, patterns.1)
  patterns
}

fn PathMap.source(self, direction: Direction) -> read Side {
  match direction {
    :to_right => @left
    :to_left => @right
  }
}

fn PathMap.target(self, direction: Direction) -> read Side { @source(direction.reversed()) }

// Whether the trip can take two paths that differ only in case to the same place.
fn PathMap.loses_case(self, direction: Direction) -> Bool {
  @target(direction).style.ignores_case and not @source(direction).style.ignores_case
}

// Translates a path by the most specific rule that matches it.
pub fn PathMap.translate(self, path: Str, direction: Direction) -> Text fails Refusal {
  claim succeeds == (@explain(path, direction) succeeds)
  claim if succeeds { result == @explain(path, direction).path }
  claim if fails said { @explain(path, direction) fails refusal and refusal == said }

  @explain(path, direction).path
}

// Like `translate`, and also says which rule won.
pub fn PathMap.explain(self, path: Str, direction: Direction) -> Translation fails Refusal {
  spec reading = @reading_of(path, direction)

  claim if succeeds {
    @explain_as_given(reading, direction) returns found and found == result
  }

  claim if fails said {
    @explain_as_given(reading, direction) fails refusal and refusal == said
  }

  if not @clean_paths { return @explain_as_given(path, direction) }
  @explain_as_given(path, direction) catch :no_rule {
    forms = cleaned(path, @source(direction).style)
    with_dot = forms.with_dot else return @explain_as_given(forms.plain, direction)
    @explain_as_given(with_dot, direction) catch :no_rule {
      @explain_as_given(forms.plain, direction)
    }
  }
}

// A path is only cleaned if the option is on, and no rule matches it as it's given. Then it only
// loses a first "." if no rule matches it with that.
spec fn PathMap.reading_of(self, path: Str, direction: Direction) -> Text {
  side = @source(direction)
  if not @clean_paths or side.has_rule_for(path) { return path }
  forms = cleaned(path, side.style)
  if forms.with_dot is some(with_dot) and side.has_rule_for(with_dot) {
    with_dot
  } else {
    forms.plain
  }
}

spec fn Side.has_rule_for(self, path: [u8]) -> Bool {
  any ranked in @patterns { ranked.pattern.matches_spec(@style.split_spec(path)) }
}

fn PathMap.explain_as_given(self, path: Str, direction: Direction) -> Translation fails Refusal {
  spec patterns = @source(direction).patterns
  spec parts = @source(direction).style.split(path)

  // Only the most specific rule is used. A tie is reported just when rules match and none wins.
  claim if succeeds {
    result.rule < patterns.size and wins(patterns, result.rule, parts)
  }

  // Any other rule that matches this path matches all of the winner's paths.
  claim if succeeds {
    every other in patterns {
      if other.pattern.matches(parts) { other.pattern.includes(patterns[result.rule].pattern) }
    }
  }

  claim (fails :no_rule) == every ranked in patterns { not ranked.pattern.matches(parts) }
  claim (succeeds or fails :unwritable(_))
    == any index in 0..patterns.size { wins(patterns, index, parts) }

  claim if fails :tie(tied) { are_tied(patterns, tied, parts) }

  // The result is the winner's other pattern, with exactly the pieces that the path had. None of
  // them is in a special name, on either side.
  spec written_style = @target(direction).style

  claim if succeeds {
    any pieces: Captures {
      patterns[result.rule].pattern.cuts(parts, pieces)
        and not patterns[result.rule].pattern.carries_special_name_spec(parts, pieces)
        and @target(direction).writes(result.rule, pieces, result.path)
    }
  }

  claim if succeeds
      and result.path != ""
      and @source(direction).style.ends_in_separator_spec(path) {
    written_style.ends_in_separator_spec(result.path)
  }

  // A winner only refuses a path for a piece that would mean something else on the other side, or
  // that's in a special name on this one.
  claim if fails :unwritable(winner) {
    winner < patterns.size and wins(patterns, winner, parts) and any pieces: Captures {
      patterns[winner].pattern.cuts(parts, pieces)
        and (patterns[winner].pattern.carries_special_name_spec(parts, pieces)
          or not @target(direction).can_take(winner, pieces))
    }
  }

  source = @source(direction)
  target = @target(direction)
  names = source.style.split(path)
  rule = match source.choose(names) {
    :winner(index) => index
    :tie(rules) => fail :tie(rules)
    :no_match => fail :no_rule
  }

  prove rule < patterns.size and wins(patterns, rule, parts)
  captures = source.patterns[rule].pattern.capture(names) else panic("the winner matches")
  written = target.patterns[rule].pattern.fill(captures) else fail :unwritable(rule)
  if source.patterns[rule].pattern.carries_special_name(names)
      or target.patterns[rule].pattern.carries_special_name(written) {
    fail :unwritable(rule)
  }

  proof pattern.written_names_have_no_separator(
    target.patterns[rule].pattern.names.slots(),
    captures,
    target.style,
  )
  Translation { path: target.style.join(written, source.style.ends_in_separator(path)), rule }
}

spec fn Side.writes(self, rule: Size, pieces: Captures, path: [u8]) -> Bool {
  @patterns.get(rule) is some(ranked)
    and @can_take(rule, pieces)
    and @style.split_spec(path) == ranked.pattern.written(pieces)
}

spec fn Side.can_take(self, rule: Size, pieces: Captures) -> Bool {
  @patterns.get(rule) is some(ranked)
    and ranked.pattern.can_write(pieces)
    and not ranked.pattern.carries_special_name_spec(ranked.pattern.written(pieces), pieces)
}

// A path that translates, but doesn't translate back to itself.
pub data Stray { path: Text, there: Translation, back: ReturnTrip }

pub type ReturnTrip = elsewhere(Translation) | refused(Refusal)

Stray is Shown {
  fn text(self) -> Text {
    ending = match @back {
      :elsewhere(back) => "which comes back as {back.path} by rules[{back.rule}]"
      :refused(refusal) => "which can't come back: {refusal}"
    }

    "{@path} goes to {@there.path} by rules[{@there.rule}], {ending}"
  }
}

// Translates a path only if it translates back to the same path, as `Style.is_same_path` sees it.
// A path that had to be cleaned never does, so if it translates, it's a Stray.
pub fn PathMap.translate_strict(self, path: Str, direction: Direction) -> Text
    fails Refusal | Stray {
  claim succeeds == @comes_back(path, direction)
  claim if succeeds { result == @translate(path, direction) }
  claim if fails Stray(stray) { stray.path == path and @sends_astray(stray, direction) }
  claim if fails Refusal(said) { @explain(path, direction) fails refusal and refusal == said }

  there = @explain(path, direction)
  if @wrong_return(path, there.path, direction) is some(back) { fail Stray { path, there, back } }
  there.path
}

spec fn PathMap.comes_back(self, path: Str, direction: Direction) -> Bool {
  @translate(path, direction) returns there
    and @translate(there, direction.reversed()) returns back
    and @source(direction).style.is_same_path(path, back)
}

// Returns none if the translated path comes back to where it started.
fn PathMap.wrong_return(self, start: Str, translated: Str, direction: Direction) -> ReturnTrip? {
  back = @explain(translated, direction.reversed()) catch refusal { return :refused(refusal) }
  if @source(direction).style.is_same_path(start, back.path) { none } else { :elsewhere(back) }
}
