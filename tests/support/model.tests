// A slow, plain reading of README.md, which works on a pattern's text and tries every split. It
// calls nothing of the package's.

import ../../style { Style }

// Each wildcard's text. Many names are each followed by a slash.
pub type Pieces = Map<Text, Text>

pub fn names_in(path: Str, style: Style) -> List<Text> {
  slashed = if style == :windows { path.replace(`\`, "/") } else { copy path }
  if slashed.is_empty() { return [] }
  slashed.trim_suffix("/").split('/').map(name => copy name)
}

// The path as the package is to write it.
pub fn text_of(names: [Text], style: Style, has_final_separator: Bool) -> Text {
  separator = if style == :windows { `\` } else { "/" }
  text = names.map(name => name + separator).join("")
  is_root = style == :windows and match names {
    [only] => is_drive(only)
    ["", "", "?", last] => is_drive(last) or last.upper_ascii().starts_with(`VOLUME{`)
    else => false
  }

  if has_final_separator or is_root or names.last() == "" { return text }
  text.trim_suffix(separator)
}

fn is_drive(name: Str) -> Bool {
  name.size == 2 and name.ends_with(":") and name[0] is 'a'..='z' | 'A'..='Z'
}

pub fn ends_in_separator(path: Str, style: Style) -> Bool {
  path.ends_with("/") or (style == :windows and path.ends_with(`\`))
}

// These have « and » for doubled brackets, so that the brackets that are left are the wildcards'.
fn pattern_names(pattern: Str, style: Style) -> List<Text> {
  text = pattern.replace("<<", "«").replace(">>", "»")

  // In ">>>", it's the first that ends a wildcard.
  var marked = if ends_in_separator(pattern, style) { "{text}<...>" } else { text }
  while marked.contains("»>") { marked = marked.replace("»>", ">»") }
  names_in(marked, style)
}

fn with_brackets(text: Str) -> Text { text.replace("«", "<").replace("»", ">") }

pub fn is_same_path(a: Str, b: Str, style: Style) -> Bool {
  names_in(fold(a, style), style) == names_in(fold(b, style), style)
}

fn fold(text: Str, style: Style) -> Text {
  if style == :windows { text.lower_ascii() } else { copy text }
}

fn is_piece(text: Str, style: Style) -> Bool {
  forbidden = if style == :windows { `/\:*?"<>|` } else { "/" }
  lowest = if style == :windows { 32 } else { 1 }
  not text.is_empty() and not text.bytes.any(byte => byte < lowest or forbidden.has(byte))
}

fn is_navigation(name: Str, style: Style) -> Bool {
  name is "" | "." | ".." or (style == :windows and name.replace(".", " ").is_blank())
}

pub fn pieces_of(pattern: Str, path: Str, style: Style) -> Pieces? {
  match_names(pattern_names(pattern, style), names_in(path, style), style)
}

fn match_names(patterns: [Text], names: [Text], style: Style) -> Pieces? {
  pattern = patterns.first() else return if names.is_empty() { Pieces() } else { none }
  if pattern.strip_suffix("...>") is some(opening) {
    for size in reverse 0..=names.size {
      taken = names[..size]
      if taken.any(name => is_navigation(name, style) or not is_piece(name, style)) { continue }
      var pieces = match_names(patterns[1..], names[size..], style) else continue
      pieces[opening[1..]] = taken.map(name => "{name}/").join("")
      return pieces
    }

    return none
  }

  name = try names.first()
  if pattern.has('<') and is_navigation(name, style) { return none }
  own = try match_name(pattern, name, style)
  var pieces = try match_names(patterns[1..], names[1..], style)
  for wildcard, piece in own { pieces[wildcard] = piece }
  pieces
}

fn match_name(pattern: Str, name: Str, style: Style) -> Pieces? {
  (before, after) = pattern.cut('<')
  literal = with_brackets(before)
  if fold(try name.slice(0, literal.size), style) != fold(literal, style) { return none }
  rest = name[literal.size..]
  opened = after else return if rest.is_empty() { Pieces() } else { none }
  (wildcard, later) = opened.cut('>')
  for size in reverse 0..=rest.size {
    piece = rest.slice(0, size) else continue
    if not is_piece(piece, style) { continue }
    var pieces = match_name(try later, rest[size..], style) else continue
    pieces[wildcard] = piece
    return pieces
  }

  none
}

pub fn matches(pattern: Str, path: Str, style: Style) -> Bool {
  pieces_of(pattern, path, style) is not none
}

// The pattern's paths that have a ~ for each piece, and up to four names for each "<many...>". No
// test's pattern has a ~, or more than three wildcards for one name, so any other pattern that
// matches these matches all of its paths.
fn telling_paths(pattern: Str, style: Style) -> List<Text> {
  var paths: List<Text> = [""]
  for name in pattern_names(pattern, style) {
    endings: List<Text> = if name.ends_with("...>") {
      List.filled_by(5, count => "~/".repeat(count))
    } else {
      [name.split('<').map(part => part.cut('>').1 else part).join("~") + "/"]
    }

    paths = paths.flat_map(path => endings.map(ending => path + with_brackets(ending)))
  }

  paths
}

pub fn covers(wide: Str, narrow: Str, style: Style) -> Bool {
  telling_paths(narrow, style).all(path => matches(wide, path, style))
}

// The positions of the patterns that match, apart from those that are wider than another that does.
pub fn most_specific(patterns: [Text], path: Str, style: Style) -> List<Size> {
  matching = patterns.filter(pattern => matches(pattern, path, style))
  var best = List<Size>()
  for index, pattern in patterns {
    is_beaten =
      matching.any(other => covers(pattern, other, style) and not covers(other, pattern, style))
    if matching.has(pattern) and not is_beaten { best.push(index) }
  }

  best
}

// The names of the pattern's path with these pieces, unless one of them doesn't belong there.
pub fn written(pattern: Str, pieces: Pieces, style: Style) -> List<Text>? {
  var path = List<Text>()
  for name in pattern_names(pattern, style) {
    if name.strip_suffix("...>") is some(opening) {
      for taken in names_in(pieces[opening[1..]], :posix) {
        if is_navigation(taken, style) or not is_piece(taken, style) { return none }
        path.push(taken)
      }
    } else {
      var filled = copy name
      for wildcard, piece in pieces {
        if name.contains("<{wildcard}>") and not is_piece(piece, style) { return none }
        filled = filled.replace("<{wildcard}>", piece)
      }

      if name.has('<') and is_navigation(filled, style) { return none }
      path.push(with_brackets(filled))
    }
  }

  path
}

const devices: List<Text> = ["CON", "PRN", "AUX", "NUL", "CONIN$", "CONOUT$"]
const ports: List<Text> = "123456789¹²³".char_list().flat_map(digit => ["COM{digit}", "LPT{digit}"])

pub fn is_special_on_windows(name: Str) -> Bool {
  if name.has(':') {
    return name.split(':').any(part => is_special_on_windows(part))
  }

  var stem = name.cut('.').0
  while stem.ends_with(" ") { stem = stem.trim_suffix(" ") }
  name.ends_with(".") or name.ends_with(" ") or (devices + ports).has(stem.upper_ascii())
}

fn is_url(names: [Text]) -> Bool {
  names.first() is some(first) and first.ends_with(":") and not is_drive(first)
}

pub fn is_special_in_url(name: Str) -> Bool {
  var text = "/{name.upper_ascii()}/".replace("%2E", ".")
  for cut in ["%2F", "%5C", `\`, "?", "#"] { text = text.replace(cut, "/") }
  text.contains("/../") or name.bytes.any(byte => byte < 32)
}

// Whether one of the pieces is in a special name. They have to be ones that can be written.
pub fn carries_special_name(pattern: Str, pieces: Pieces, style: Style) -> Bool {
  path = written(pattern, pieces, style) else panic("the pieces can be written")
  has_devices = style == :windows and path is not ["", "", "?", ..]
  pattern_names(pattern, style).any(name => {
    filled = written(name, pieces, style) else panic("the pieces can be written")
    name.has('<') and filled.any(own => {
      (has_devices and is_special_on_windows(own)) or (is_url(path) and is_special_in_url(own))
    })
  })
}

// A root is what's written with a final separator, whether or not it's asked for.
pub fn is_folder(path: Str, style: Style) -> Bool {
  is_root = ends_in_separator(text_of(names_in(path, style), style, false), style)
  ends_in_separator(path, style) or is_root or path.is_empty()
}

// How many names the two paths start with in common.
fn shared_depth(a: Str, b: Str, style: Style) -> Size {
  (ours, theirs) = (names_in(fold(a, style), style), names_in(fold(b, style), style))
  var depth = 0
  while depth < ours.size and theirs.get(depth) == ours[depth] { depth += 1 }
  depth
}

// Whether `file` is one, and the other is a folder at the same place, or lies under it.
pub fn is_file_in_way_of(file: Str, other: Str, style: Style) -> Bool {
  depth = names_in(file, style).size
  not is_folder(file, style)
    and shared_depth(file, other, style) == depth
    and (is_folder(other, style) or names_in(other, style).size > depth)
}

// The path, with the other's spelling of the names that both start with.
pub fn respelled(path: Str, other: Str, style: Style) -> Text {
  depth = shared_depth(path, other, style)
  names = names_in(other, style)[..depth] + names_in(path, style)[depth..]
  text_of(names, style, ends_in_separator(path, style))
}

fn leading_slashes(text: Str) -> Str { text[..text.skip(0, "/")] }

// The path up to the end of the name that follows `start`, and its separator.
fn with_next_name(start: Str, path: Str) -> Text {
  path.first_bytes(start.size + path[start.size..].cut('/').0.size + 1)
}

// The start of a path whose separators are all "/".
fn start_of(path: Str, style: Style) -> Text {
  var start = prefix_of(path, style)
  if is_url(names_in(path, style)) and start.count("/") == 2 { start = with_next_name(start, path) }
  if style == :windows and start.upper_ascii() == "//./UNC/" {
    start = with_next_name(with_next_name(start, path), path)
  }

  if is_drive(path[start.size..].cut('/').0) { with_next_name(start, path) } else { start }
}

fn prefix_of(path: Str, style: Style) -> Text {
  if style == :windows and leading_slashes(path) == "//" {
    return with_next_name(with_next_name("//", path), path)
  }

  first = path.cut('/').0
  if not first.has(':') { return leading_slashes(path) }
  separators = leading_slashes(path[first.size..])
  first + if style == :windows and is_drive(first) { separators.first_bytes(1) } else { separators }
}

// The position of a name that goes along with the ".." after it.
fn find_undone(names: [Text]) -> Size? {
  for at in reverse 1..names.size {
    if names[at] == ".." and names[at - 1] != ".." { return at - 1 }
  }

  none
}

// Returns none if the path is left alone.
fn cleaned_form(slashed: Str, style: Style) -> Text? {
  if style == :windows and (slashed.starts_with("//?/") or slashed.starts_with("/??/")) {
    return none
  }

  start = start_of(slashed, style)
  var names = names_in(slashed[start.size..], style).filter(name => name != "" and name != ".")
  while find_undone(names) is some(at) { names.remove_range(at, at + 2) }

  var text = start + names.join("/")
  needs_separator = slashed.split('/').last() is some("" | "." | "..")
  if needs_separator and text != "" and not text.ends_with("/") { text.add("/") }
  if names_in(start_of(text, style), style) == names_in(start, style) { text } else { none }
}

// The forms to try for a path that no rule matches, in order.
pub fn cleaned(path: Str, style: Style) -> List<Text> {
  slashed = if style == :windows { path.replace(`\`, "/") } else { copy path }
  text = cleaned_form(slashed, style) else return [path]
  start = start_of(slashed, style)
  if slashed[start.size..].cut('/').0 != "." { return [text] }
  ["{start}./{text[start.size..]}", text]
}
