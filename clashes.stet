// Translates a whole list, and holds back the paths that would clash on the far side.

part of pathmap

pub type Answer = accepted(Text) | refused(Refusal) | stray(Stray) | clash(Clash)

Answer is Shown {
  fn text(self) -> Text {
    match self {
      :accepted(path) => "the path is accepted as {path}"
      :refused(refusal) => "{refusal}"
      :stray(stray) => "{stray}"
      :clash(clash) => "{clash}"
    }
  }
}

pub data Clash { kind: ClashKind, other: Other }

// A clash has the first of these kinds that holds with any other.
pub type ClashKind =
  // The other is the same path on the far side, but doesn't translate back to this one.
  | same_place
  // One of the two is a file, and the other is a folder at the same place, or lies under it.
  | file_and_folder
  // With the other's spelling of the names that both start with, this path wouldn't translate back.
  | respelled_folder

// A position among the listed paths, or among those that are already there.
pub type Other = listed(Size) | existing(Size)

Clash is Shown {
  fn text(self) -> Text {
    other = match @other {
      :listed(at) => "paths[{at}]"
      :existing(at) => "existing[{at}]"
    }

    match @kind {
      :same_place => "the path would be in the same place as {other}"
      :file_and_folder => "the path and {other} would need a file and a folder in the same place"
      :respelled_folder => "the path wouldn't come back with its folders spelled as in {other}"
    }
  }
}

// Gives an answer for each path, in order. A path is accepted if strict mode translates it, and
// that clashes with no other such translation, nor with any of the `existing` paths on the far
// side. A folder needs its final separator in both lists, or it's taken for a file.
pub fn PathMap.translate_all(
  self,
  paths: [Text],
  direction: Direction,
  existing: [Text] = [],
) -> List<Answer> {
  claim result.size == paths.size

  // An answer is strict mode's, unless the path passes that and has a real clash.
  claim every at, path in paths {
    match result[at] {
      :accepted(said) => @translate_strict(path, direction) returns there and there == said
      :refused(said) =>
        @translate_strict(path, direction) fails Refusal(refusal) and refusal == said
      :stray(said) => @translate_strict(path, direction) fails Stray(stray) and stray == said
      :clash(clash) => @translate_strict(path, direction) returns there
        and @text_of(clash.other, paths, existing, direction) is some(other)
        and @has_clash(clash.kind, path, there, other, direction)
    }
  }

  // No clash of the first two kinds is missed, or gives way to a later kind.
  claim every at, path in paths {
    every position: Other {
      if @translate_strict(path, direction) returns there
          and @text_of(position, paths, existing, direction) is some(other) {
        @accounts_for(result[at], path, there, other, direction)
      }
    }
  }

  // Two accepted paths only share a place if they're the same path, and neither is in the other's
  // way.
  claim every i, a in paths {
    every j, b in paths {
      if result[i] is :accepted(x) and result[j] is :accepted(y) {
        @can_both_be_written(a, x, b, y, direction)
      }
    }
  }

  strict = paths.map(path => @strict_answer(path, direction))
  far = @far_side(strict.map(answer => answer.far_path()) + existing, direction)
  prove every at, text in far.paths {
    (@text_of(other_at(at, paths.size), paths, existing, direction) else "") == text
  }

  clashes = List.filled_by(paths.size, at => {
    if strict[at] is :accepted(_) { @find_clash(paths[at], at, far, direction) } else { none }
  })

  prove every position: Other {
    if @text_of(position, paths, existing, direction) is some(other) {
      far.paths.get(position.among(paths.size)) == other
    }
  }

  prove every i, a in paths {
    every j, b in paths {
      if strict[i] is :accepted(_) and strict[j] is :accepted(_) and clashes[i] is none {
        @can_both_be_written(a, far.paths[i], b, far.paths[j], direction)
      }
    }
  } by {
    no_clash_is_no_harm(self, a, far.paths[i], b, far.paths[j], direction)
  }

  List.filled_by(paths.size, at => {
    (kind, found) = clashes[at] else return strict[at]
    :clash(Clash { kind, other: other_at(found, paths.size) })
  })
}

fn other_at(at: Size, listed_count: Size) -> Other {
  if at < listed_count { :listed(at) } else { :existing(at - listed_count) }
}

fn PathMap.strict_answer(self, path: Str, direction: Direction) -> Answer {
  claim match result {
    :accepted(said) => @translate_strict(path, direction) returns text
      and text == said
      and @returns_as(said, path, direction)
    :refused(said) => @translate_strict(path, direction) fails Refusal(refusal) and refusal == said
    :stray(said) => @translate_strict(path, direction) fails Stray(stray) and stray == said
    :clash(_) => false
  }

  there = @translate_strict(path, direction) catch problem {
    return match problem {
      Refusal(refusal) => :refused(refusal)
      Stray(stray) => :stray(stray)
    }
  }

  :accepted(there)
}

// A path that strict mode stops keeps its position as the empty path, which clashes with nothing.
fn Answer.far_path(self) -> Text {
  if self is :accepted(path) { path } else { "" }
}

// The listed paths' translations and then the existing paths, each identified by its position.
type FarSide {
  paths: List<Text>,
  routes: List<Route>,
  // For each path, one that it has this kind of clash with.
  same_place: List<Size?>,
  file_and_folder: List<Size?>,
  // Only a trip that loses case can be spoiled by another spelling.
  respelled_folders: RespelledFolders?,
}

fn PathMap.far_side(self, take paths: List<Text>, direction: Direction) -> FarSide {
  claim result.paths == old paths and @is_surveyed(result, direction)

  far_style = @target(direction).style
  routes = routes_of(paths, far_style)
  same_place = @find_same_place_clashes(paths, routes.map(destination), direction)
  file_and_folder = find_file_and_folder_clashes(paths, routes, far_style)
  respelled_folders = if @loses_case(direction) {
    some(RespelledFolders(paths, routes, far_style))
  } else {
    none
  }

  FarSide { paths, routes, same_place, file_and_folder, respelled_folders }
}

// Returns the first kind of clash that the listed path at `own` has, and the other's position.
fn PathMap.find_clash(
  self,
  path: Str,
  own: Size,
  far: FarSide,
  direction: Direction,
) -> (ClashKind, Size)? {
  proved require @is_surveyed(far, direction), own < far.paths.size
  proved require @returns_as(far.paths[own], path, direction)
  claim if result is some((kind, other)) {
    other < far.paths.size
      and far.paths[other] != ""
      and @has_clash(kind, path, far.paths[own], far.paths[other], direction)
  }

  claim every other in far.paths {
    if @has_clash(:same_place, path, far.paths[own], other, direction) {
      result is some((:same_place, _))
    } else if @has_clash(:file_and_folder, path, far.paths[own], other, direction) {
      result is some((:same_place | :file_and_folder, _))
    }
  }

  prove every other in far.paths {
    @share_place_but_not_origin(far.paths[own], other, direction)
      == @has_clash(:same_place, path, far.paths[own], other, direction)
  } by {
    origins_show_same_place_clash(self, path, far.paths[own], other, direction)
  }

  proof empty_path_never_clashes(self, path, far.paths[own], direction)
  if far.same_place[own] is some(other) { return (:same_place, other) }
  if far.file_and_folder[own] is some(other) { return (:file_and_folder, other) }
  (:respelled_folder, try @find_respelled_folder_clash(path, own, far, direction))
}

// Case changes neither the rule that brings a path back, nor where that cuts it. So a respelled
// path comes back just if each captured byte is as it was, whichever others its folders were
// spelled by.
fn PathMap.find_respelled_folder_clash(
  self,
  path: Str,
  own: Size,
  far: FarSide,
  direction: Direction,
) -> Size? {
  claim if result is some(other) {
    own < far.paths.size
      and other < far.paths.size
      and @has_clash(:respelled_folder, path, far.paths[own], far.paths[other], direction)
  }

  there = far.paths[own]
  respellings = (try far.respelled_folders).respellings(there, far.routes[own])
  if respellings.is_empty() { return none }

  is_captured = @target(direction).captured_bytes(there) else panic("strict mode brought it back")
  found = try respellings.first_where(respelling => is_captured[respelling.offset])
  if not @strays_if_respelled(path, there, far.paths[found.other], found.name_end, direction) {
    panic("a captured byte is carried back")
  }

  proof stray_shows_respelled_folder_clash(
    self,
    path,
    there,
    far.paths[found.other],
    found.name_end,
    direction,
  )
  found.other
}

fn Side.captured_bytes(self, path: Str) -> List<Bool>? {
  names = @style.split(path)
  :winner(rule) = @choose(names) else return none
  @patterns[rule].pattern.captured_bytes(names)
}

// Whether the translation and the other have the same names up to `end`, and with the other's
// spelling of those, the translation wouldn't come back as `path`.
fn PathMap.strays_if_respelled(
  self,
  path: Str,
  there: Str,
  other: Str,
  end: Size,
  direction: Direction,
) -> Bool {
  @target(direction).style.is_same_path_up_to(there, other, end)
    and @wrong_return(path, other[..end] + there[end..], direction) is not none
}

// The other's path on the far side. A listed path has one only if it passes strict mode.
spec fn PathMap.text_of(
  self,
  other: Other,
  paths: [Text],
  existing: [Text],
  direction: Direction,
) -> Text? {
  match other {
    :listed(at) => if paths.get(at) is some(path)
        and @translate_strict(path, direction) returns there {
      there
    } else {
      none
    }
    :existing(at) => existing.get(at)
  }
}

// What it means for `path`, whose translation is `there`, to clash with another on the far side.
spec fn PathMap.has_clash(
  self,
  kind: ClashKind,
  path: Str,
  there: Str,
  other: Str,
  direction: Direction,
) -> Bool {
  opaque
  far_style = @target(direction).style
  match kind {
    :same_place =>
      far_style.have_same_names(there, other) and not @returns_as(other, path, direction)
    :file_and_folder => are_file_and_folder(there, other, far_style)
    :respelled_folder => any end: Size { @strays_if_respelled(path, there, other, end, direction) }
  }
}

// If the two have a clash of the first two kinds, the answer is one of that kind or an earlier one.
spec fn PathMap.accounts_for(
  self,
  answer: Answer,
  path: Str,
  there: Str,
  other: Str,
  direction: Direction,
) -> Bool {
  if @has_clash(:same_place, path, there, other, direction) {
    answer is :clash(Clash { kind: :same_place, .. })
  } else if @has_clash(:file_and_folder, path, there, other, direction) {
    answer is :clash(Clash { kind: :same_place | :file_and_folder, .. })
  } else {
    true
  }
}

// `x` and `y` are the translations of `a` and `b`.
spec fn PathMap.can_both_be_written(
  self,
  a: Str,
  x: Str,
  b: Str,
  y: Str,
  direction: Direction,
) -> Bool {
  opaque
  far_style = @target(direction).style
  (@source(direction).style.have_same_names(a, b) or not far_style.have_same_names(x, y))
    and not are_file_and_folder(x, y, far_style)
}

spec fn PathMap.returns_as(self, there: Str, path: Str, direction: Direction) -> Bool {
  @translate(there, direction.reversed()) returns back
    and @source(direction).style.have_same_names(path, back)
}
