// Translates a whole list, and holds back the paths that would clash on the far side.

part of pathmap

pub type Answer = accepted(Text) | refused(Refusal) | stray(Stray) | clash(Clash)

Answer is Shown {
  fn text(self) -> Text {
    match self {
      :accepted(path) => "the path is accepted as {path}"
      :refused(refusal) => "{refusal}"
      :stray(stray) => "{stray}"
      :clash(clash) => "{clash}"
    }
  }
}

pub data Clash { kind: ClashKind, other: Other }

// A clash has the first of these kinds that holds with any other.
pub type ClashKind =
  // The other is the same path on the far side, but doesn't translate back to this one.
  | same_place
  // One of the two is a file, and the other is a folder at the same place, or lies under it.
  | file_and_folder
  // With the other's spelling of the names that both start with, this path wouldn't translate back.
  | respelled_folder

// A position among the listed paths, or among those that are already there.
pub type Other = listed(Size) | existing(Size)

Clash is Shown {
  fn text(self) -> Text {
    other = match @other {
      :listed(at) => "paths[{at}]"
      :existing(at) => "existing[{at}]"
    }

    match @kind {
      :same_place => "the path would be in the same place as {other}"
      :file_and_folder => "the path and {other} would need a file and a folder in the same place"
      :respelled_folder => "the path wouldn't come back with its folders spelled as in {other}"
    }
  }
}

// Gives an answer for each path, in order. A path is accepted if strict mode translates it, and
// that clashes with no other such translation, nor with any of the `existing` paths on the far
// side. A folder needs its final separator in both lists, or it's taken for a file.
pub fn PathMap.translate_all(
  self,
  paths: [Text],
  direction: Direction,
  existing: [Text] = [],
) -> List<Answer> {
  var answers = paths.map(path => @strict_answer(path, direction))
  far = @far_side(answers.map(answer => answer.far_path()) + existing, direction)
  for at, path in paths {
    if answers[at] is :accepted(_)
        and @find_clash(path, at, far, direction) is some((kind, rival)) {
      other: Other = if rival < paths.size { :listed(rival) } else { :existing(rival - paths.size) }
      answers[at] = :clash(Clash { kind, other })
    }
  }

  answers
}

fn PathMap.strict_answer(self, path: Str, direction: Direction) -> Answer {
  there = @translate_strict(path, direction) catch problem {
    return match problem {
      Refusal(refusal) => :refused(refusal)
      Stray(stray) => :stray(stray)
    }
  }

  :accepted(there)
}

// A path that strict mode stops keeps its position as the empty path, which clashes with nothing.
fn Answer.far_path(self) -> Text {
  if self is :accepted(path) { path } else { "" }
}

// The listed paths' translations and then the existing paths, each identified by its position.
type FarSide {
  paths: List<Text>,
  routes: List<Route>,
  rivals: List<Size?>,
  obstacles: List<Size?>,
  // Only a trip that loses case can be spoiled by another spelling.
  spellings: Spellings?,
}

fn PathMap.far_side(self, take paths: List<Text>, direction: Direction) -> FarSide {
  far_style = @target(direction).style
  routes = routes_of(paths, far_style)
  rivals = @find_rivals(paths, routes.map(destination), direction)
  obstacles = find_obstacles(paths, routes, far_style)
  spellings = if @loses_case(direction) { some(Spellings(paths, routes, far_style)) } else { none }
  FarSide { paths, routes, rivals, obstacles, spellings }
}

// For each path, one that ends at the same place, but doesn't translate back as it does.
fn PathMap.find_rivals(self, paths: [Text], ends: [Place], direction: Direction) -> List<Size?> {
  // Each path is only compared with the first at its place.
  var first_at = Map<Place, Size>(), rivals = List<Size?>()
  for at, path in paths {
    first = first_at.get_or_insert(ends[at], at)
    if path == paths[first] or @origin(path, direction) == @origin(paths[first], direction) {
      rivals.push(none)
    } else {
      rivals.push(first)
      rivals[first] = at
    }
  }

  // One that agrees with the first has the same rivals.
  List.filled_by(paths.size, at => rivals[at] else rivals[first_at[ends[at]]])
}

// What a path on the far side translates back to, in one spelling.
fn PathMap.origin(self, path: Str, direction: Direction) -> List<Name>? {
  back = @translate(path, direction.reversed()) catch _ { return none }
  @source(direction).style.folded_names(back)
}

// Returns the first kind of clash that the listed path at `own` has, and the other's position.
fn PathMap.find_clash(
  self,
  path: Str,
  own: Size,
  far: FarSide,
  direction: Direction,
) -> (ClashKind, Size)? {
  if far.rivals[own] is some(other) { return (:same_place, other) }
  if far.obstacles[own] is some(other) { return (:file_and_folder, other) }
  (:respelled_folder, try @find_respeller(path, own, far, direction))
}

// Case changes neither the rule that brings a path back, nor where that cuts it. So a respelled
// path comes back just if each captured byte is as it was, whichever others its folders were
// spelled by.
fn PathMap.find_respeller(self, path: Str, own: Size, far: FarSide, direction: Direction) -> Size? {
  there = far.paths[own]
  respellings = (try far.spellings).respellings(there, far.routes[own])
  if respellings.is_empty() { return none }

  is_captured = @target(direction).captured_bytes(there) else panic("strict mode brought it back")
  found = try respellings.first_where(respelling => is_captured[respelling.offset])
  if not @strays_if_respelled(path, there, far.paths[found.other], found.name_end, direction) {
    panic("a captured byte is carried back")
  }

  found.other
}

fn Side.captured_bytes(self, path: Str) -> List<Bool>? {
  names = @style.split(path)
  :winner(rule) = choose(@patterns, names) else return none
  @patterns[rule].pattern.captured_bytes(names)
}

// Whether the translation and the other have the same names up to `end`, and with the other's
// spelling of those, the translation wouldn't come back as `path`.
fn PathMap.strays_if_respelled(
  self,
  path: Str,
  there: Str,
  other: Str,
  end: Size,
  direction: Direction,
) -> Bool {
  @target(direction).style.start_alike(there, other, end)
    and @wrong_return(path, other[..end] + there[end..], direction) is not none
}
