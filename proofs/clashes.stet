// What the search for clashes knows along the way, and lemmas on why that's enough.

part of pathmap

spec fn PathMap.is_surveyed(self, far: FarSide, direction: Direction) -> Bool {
  @are_rivals_of(far.rivals, far.paths, direction)
    and are_obstacles_of(far.obstacles, far.paths, @target(direction).style)
}

spec fn PathMap.are_rivals_of(self, rivals: [Size?], paths: [Text], direction: Direction) -> Bool {
  rivals.size == paths.size and every at, path in paths {
    match rivals[at] {
      some(other) => other < paths.size and @are_rivals(path, paths[other], direction)
      none => every other in paths { not @are_rivals(path, other, direction) }
    }
  }
}

spec fn PathMap.are_rivals(self, a: Str, b: Str, direction: Direction) -> Bool {
  @target(direction).style.have_same_names(a, b)
    and @origin_of(a, direction) != @origin_of(b, direction)
}

spec fn PathMap.origin_of(self, path: Str, direction: Direction) -> [[u8]]? {
  if @translate(path, direction.reversed()) returns back {
    @source(direction).style.folded_names_in(back)
  } else {
    none
  }
}

proof fn rivals_are_in_the_same_place(
  map: PathMap,
  path: Str,
  there: Str,
  other: Str,
  direction: Direction,
) {
  require map.returns_as(there, path, direction)
  claim map.are_rivals(there, other, direction)
    == map.has_clash(:same_place, path, there, other, direction)

  near = map.source(direction).style
  prove every back: Text {
    near.have_same_names(path, back) == (near.folded_names_in(path) == near.folded_names_in(back))
  }
}

proof fn empty_path_never_clashes(map: PathMap, path: Str, there: Str, direction: Direction) {
  require map.returns_as(there, path, direction)
  claim every kind: ClashKind { not map.has_clash(kind, path, there, "", direction) }
}

spec fn Other.among(self, listed_count: Int) -> Int {
  match self {
    :listed(at) => at
    :existing(at) => listed_count + at
  }
}

proof fn no_clash_is_no_harm(map: PathMap, a: Str, x: Str, b: Str, y: Str, direction: Direction) {
  require map.returns_as(y, b, direction)
  require not map.has_clash(:same_place, a, x, y, direction)
  require not map.has_clash(:file_and_folder, a, x, y, direction)
  claim map.can_both_be_written(a, x, b, y, direction)
}

proof fn respelling_is_a_clash(
  map: PathMap,
  path: Str,
  there: Str,
  other: Str,
  end: Size,
  direction: Direction,
) {
  require map.strays_if_respelled(path, there, other, end, direction)
  claim map.has_clash(:respelled_folder, path, there, other, direction)
}
