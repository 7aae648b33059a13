// Finds the paths that are in the same place, but don't translate back to the same path. That takes
// the map, so this is a part of pathmap, where the other two kinds of clash have modules.

part of pathmap

// For each path, the position of one that ends at the same place, but has another origin.
fn PathMap.find_same_place_clashes(
  self,
  paths: [Text],
  ends: [Place],
  direction: Direction,
) -> List<Size?> {
  proved require are_destinations_of(ends, paths, @target(direction).style)
  claim @are_same_place_clashes(result, paths, direction)

  // Each path is only compared with the first at its place.
  var first_at = Map<Place, Size>(), others = List<Size?>()
  for at, path in paths {
    invariant others.size == at
    invariant every place, first in first_at { first < at and ends[first] == place }
    invariant every i, other in others {
      first_at.get(ends[i]) is some(first) and match other {
        some(j) => j < at
          and ends[j] == ends[i]
          and others[first] is not none
          and @origin_spec(paths[j], direction) != @origin_spec(paths[i], direction)
        none => @origin_spec(paths[i], direction) == @origin_spec(paths[first], direction)
      }
    }

    first = first_at.get_or_insert(ends[at], at)
    if path == paths[first] or @origin(path, direction) == @origin(paths[first], direction) {
      others.push(none)
    } else {
      others.push(first)
      others[first] = at
    }
  }

  // One that agrees with the first has the same clashes.
  List.filled_by(paths.size, at => others[at] else others[first_at[ends[at]]])
}

// What a path on the far side translates back to, in one spelling.
fn PathMap.origin(self, path: Str, direction: Direction) -> List<Name>? {
  claim result == @origin_spec(path, direction)

  back = @translate(path, direction.reversed()) catch _ { return none }
  @source(direction).style.folded_names(back)
}

spec fn PathMap.are_same_place_clashes(
  self,
  others: [Size?],
  paths: [Text],
  direction: Direction,
) -> Bool {
  others.size == paths.size and every at, path in paths {
    match others[at] {
      some(other) =>
        other < paths.size and @share_place_but_not_origin(path, paths[other], direction)
      none => every other in paths { not @share_place_but_not_origin(path, other, direction) }
    }
  }
}

spec fn PathMap.share_place_but_not_origin(self, a: Str, b: Str, direction: Direction) -> Bool {
  @target(direction).style.have_same_names(a, b)
    and @origin_spec(a, direction) != @origin_spec(b, direction)
}

spec fn PathMap.origin_spec(self, path: Str, direction: Direction) -> [[u8]]? {
  if @translate(path, direction.reversed()) returns back {
    @source(direction).style.folded_names_spec(back)
  } else {
    none
  }
}
