// Translates a whole list, and holds back the paths that would clash on the far side.

part of pathmap

pub type Answer = accepted(Text) | refused(Refusal) | stray(Stray) | clash(Clash)

Answer is Shown {
  fn text(self) -> Text {
    match self {
      :accepted(path) => "the path is accepted as {path}"
      :refused(refusal) => "{refusal}"
      :stray(stray) => "{stray}"
      :clash(clash) => "{clash}"
    }
  }
}

pub data Clash { kind: ClashKind, other: Other }

// A clash has the first of these kinds that holds with any other.
pub type ClashKind =
  // The other is the same path on the far side, but doesn't translate back to this one.
  | same_place
  // One of the two is a file, and the other is a folder at the same place, or lies under it.
  | file_and_folder

// A position among the listed paths, or among those that are already there.
pub type Other = listed(Size) | existing(Size)

Clash is Shown {
  fn text(self) -> Text {
    other = match @other {
      :listed(at) => "paths[{at}]"
      :existing(at) => "existing[{at}]"
    }

    match @kind {
      :same_place => "the path would be in the same place as {other}"
      :file_and_folder => "the path and {other} would need a file and a folder in the same place"
    }
  }
}

// Gives an answer for each path, in order. A path is accepted if strict mode translates it, and
// that clashes with no other such translation, nor with any of the `existing` paths on the far
// side. A folder needs its final separator in both lists, or it's taken for a file.
pub fn PathMap.translate_all(
  self,
  paths: [Text],
  direction: Direction,
  existing: [Text] = [],
) -> List<Answer> {
  var answers = paths.map(path => @strict_answer(path, direction))
  far = @far_side(answers.map(answer => answer.far_path()) + existing, direction)
  for at, path in paths {
    if answers[at] is :accepted(_)
        and @find_clash(path, at, far, direction) is some((kind, rival)) {
      other: Other = if rival < paths.size { :listed(rival) } else { :existing(rival - paths.size) }
      answers[at] = :clash(Clash { kind, other })
    }
  }

  answers
}

fn PathMap.strict_answer(self, path: Str, direction: Direction) -> Answer {
  there = @translate_strict(path, direction) catch problem {
    return match problem {
      Refusal(refusal) => :refused(refusal)
      Stray(stray) => :stray(stray)
    }
  }

  :accepted(there)
}

// A path that strict mode stops keeps its position as the empty path, which clashes with nothing.
fn Answer.far_path(self) -> Text {
  if self is :accepted(path) { path } else { "" }
}

// The listed paths' translations and then the existing paths, with the few at each place that are
// enough to show any clash there. A path is identified by its position.
type FarSide {
  paths: List<Text>,
  routes: List<Route>,
  occupants: Map<Place, Occupants>,
  layout: Layout,
}

// Of the paths that end at one place, the first, and one that translates back to somewhere else.
data Occupants { first: Size, rival: Size? = none }

fn PathMap.far_side(self, take paths: List<Text>, direction: Direction) -> FarSide {
  far_style = @target(direction).style
  routes = routes_of(paths, far_style)
  occupants = @occupants_of(paths, routes, direction)
  FarSide { layout: Layout(paths, routes, far_style), occupants, paths, routes }
}

fn PathMap.occupants_of(
  self,
  paths: [Text],
  routes: [Route],
  direction: Direction,
) -> Map<Place, Occupants> {
  var occupants = Map<Place, Occupants>()
  for at, path in paths {
    edit here = occupants.get_or_insert(destination(routes[at]), Occupants { first: at })
    if here.rival is not none or path == paths[here.first] { continue }
    if @origin(path, direction) != @origin(paths[here.first], direction) { here.rival = at }
  }

  occupants
}

// What a path on the far side translates back to, in one spelling.
fn PathMap.origin(self, path: Str, direction: Direction) -> List<Name>? {
  back = @translate(path, direction.reversed()) catch _ { return none }
  @source(direction).style.folded_names(back)
}

// Returns the first kind of clash that the listed path at `own` has, and the other's position.
fn PathMap.find_clash(
  self,
  path: Str,
  own: Size,
  far: FarSide,
  direction: Direction,
) -> (ClashKind, Size)? {
  route = far.routes[own]
  here = far.occupants[destination(route)]
  if here.rival is some(rival) {
    is_own_copy = @wrong_return(path, far.paths[here.first], direction) is none
    return (:same_place, if is_own_copy { rival } else { here.first })
  }

  is_file = not @target(direction).style.is_folder(far.paths[own])
  if far.layout.obstacle(route, is_file) is some(other) { return (:file_and_folder, other) }
  none
}
