// What the search for clashes knows along the way, and lemmas on why that's enough.

part of pathmap

spec fn PathMap.is_surveyed(self, far: FarSide, direction: Direction) -> Bool {
  @are_same_place_clashes(far.same_place, far.paths, direction)
    and are_file_and_folder_clashes(far.file_and_folder, far.paths, @target(direction).style)
}

proof fn origins_show_same_place_clash(
  map: PathMap,
  path: Str,
  there: Str,
  other: Str,
  direction: Direction,
) {
  require map.returns_as(there, path, direction)
  claim map.share_place_but_not_origin(there, other, direction)
    == map.has_clash(:same_place, path, there, other, direction)

  near = map.source(direction).style
  prove every back: Text {
    near.have_same_names(path, back)
      == (near.folded_names_spec(path) == near.folded_names_spec(back))
  }
}

proof fn empty_path_never_clashes(map: PathMap, path: Str, there: Str, direction: Direction) {
  require map.returns_as(there, path, direction)
  claim every kind: ClashKind { not map.has_clash(kind, path, there, "", direction) }
}

spec fn Other.among(self, listed_count: Int) -> Int {
  match self {
    :listed(at) => at
    :existing(at) => listed_count + at
  }
}

proof fn no_clash_is_no_harm(map: PathMap, a: Str, x: Str, b: Str, y: Str, direction: Direction) {
  require map.returns_as(y, b, direction)
  require not map.has_clash(:same_place, a, x, y, direction)
  require not map.has_clash(:file_and_folder, a, x, y, direction)
  claim map.can_both_be_written(a, x, b, y, direction)
}

proof fn stray_shows_respelled_folder_clash(
  map: PathMap,
  path: Str,
  there: Str,
  other: Str,
  end: Size,
  direction: Direction,
) {
  require map.strays_if_respelled(path, there, other, end, direction)
  claim map.has_clash(:respelled_folder, path, there, other, direction)
}
