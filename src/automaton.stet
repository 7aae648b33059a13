// A pattern as a small automaton, which reads a path a byte at a time. Every name is followed by a
// separator, including the last.

import ../style { Style }
import ./pattern { NamePattern, Pattern, is_any_name }

pub type Token =
  | capturable(u8)
  // A byte that no wildcard could capture, such as a dot of "..".
  | reserved(u8)
  | separator
  | part(Text)
  // Reads one name, and is always followed by many_separator, which may lead back to it.
  | many(Text)
  | many_separator
  | end

// Each token has the positions that can come after it.
pub data Node { token: Token, next: List<Size> }

pub data Automaton {
  style: Style,
  starts: List<Size>,
  nodes: List<Node>,
  // How many of the pattern's names are a wildcard for one name and nothing else.
  any_name_count: Size,
}

pub fn Automaton.new(pattern: Pattern) -> Automaton {
  var tokens = List<Token>()
  for index, block in pattern.names.blocks {
    for name in block { add_name(edit tokens, name, pattern.style) }
    if pattern.names.wildcards.get(index) is some(wildcard) {
      tokens.push(:many(wildcard))
      tokens.push(:many_separator)
    }
  }

  tokens.push(:end)
  nodes =
    List.filled_by(tokens.size, at => Node { token: tokens[at], next: successors(tokens, at) })
  any_name_count = pattern.names.blocks.sum(block => block.count(is_any_name))
  Automaton { style: pattern.style, starts: entries(tokens, 0), nodes, any_name_count }
}

fn add_name(edit tokens: List<Token>, name: NamePattern, style: Style) {
  is_navigation = name.wildcards.is_empty() and style.is_navigation(name.blocks[0])
  for index, block in name.blocks {
    for byte in block {
      is_capturable = style.can_capture(byte) and not is_navigation
      tokens.push(if is_capturable { :capturable(byte) } else { :reserved(byte) })
    }

    if name.wildcards.get(index) is some(wildcard) { tokens.push(:part(wildcard)) }
  }

  tokens.push(:separator)
}

// Leaving a wildcard comes before staying in it, so that short examples are found first.
fn successors(tokens: [Token], at: Size) -> List<Size> {
  match tokens[at] {
    :capturable(_) | :reserved(_) | :separator => entries(tokens, at + 1)
    :part(_) | :many(_) => [at + 1, at]
    :many_separator => [at + 1, at - 1]
    :end => []
  }
}

// A wildcard for many names can be skipped. Another never comes straight after it.
fn entries(tokens: [Token], at: Size) -> List<Size> {
  if tokens[at] is :many(_) { [at, at + 2] } else { [at] }
}

// What two tokens can both read. Where both are wildcards, any byte will do.
pub type Shared = byte(u8) | anything | separator | end

pub fn shared_by(a: Token, b: Token, style: Style) -> Shared? {
  match (a, b) {
    (:part(_) | :many(_), :part(_) | :many(_)) => :anything
    (:capturable(byte), :part(_) | :many(_)) | (:part(_) | :many(_), :capturable(byte)) =>
      :byte(byte)
    (:capturable(x) | :reserved(x), :capturable(y) | :reserved(y)) => {
      if style.fold(x) == style.fold(y) { :byte(x) } else { none }
    }
    (:separator | :many_separator, :separator | :many_separator) => :separator
    (:end, :end) => :end
    else => none
  }
}

// A quick test that tells most pairs of patterns apart, by what comes before their first wildcards
// or after their last.
pub fn Automaton.is_plainly_unlike(self, other: Automaton) -> Bool {
  @starts_unlike(other) or @ends_unlike(other)
}

fn Automaton.starts_unlike(self, other: Automaton) -> Bool {
  for at in 0..min(@nodes.size, other.nodes.size) {
    a = @nodes[at].token
    b = other.nodes[at].token
    if a.is_in_wildcard() or b.is_in_wildcard() { return false }
    if shared_by(a, b, @style) is none { return true }
  }

  false
}

fn Automaton.ends_unlike(self, other: Automaton) -> Bool {
  for back in 1..=min(@nodes.size, other.nodes.size) {
    a = @nodes[@nodes.size - back].token
    b = other.nodes[other.nodes.size - back].token
    if a.is_in_wildcard() or b.is_in_wildcard() { return false }
    if shared_by(a, b, @style) is none { return true }
  }

  false
}

fn Token.is_in_wildcard(self) -> Bool { self is :part(_) | :many(_) | :many_separator }
