// Lemmas on why two routes meet just where their paths have the same names.

part of places

// No two places have one number, and none has the top's.
spec fn is_numbered(places: Places) -> Bool {
  every step, place in places {
    top < place <= places.size
      and every other, number in places { number != place or other == step }
  }
}

spec fn follows(route: [Place], names: [Name], places: Places) -> Bool {
  route.size == names.size + 1
    and route[0] == top
    and every depth, name in names { places.get((route[depth], name)) == route[depth + 1] }
}

spec fn keeps_all(places: Places, before: Places) -> Bool {
  every step, place in before { places.get(step) == place }
}

proof fn routes_meet_at_shared_names(
  places: Places,
  a: [Name],
  a_route: [Place],
  a_depth: Int,
  b: [Name],
  b_route: [Place],
  b_depth: Int,
) {
  require is_numbered(places), follows(a_route, a, places), follows(b_route, b, places)
  require 0 <= a_depth <= a.size, 0 <= b_depth <= b.size
  decreases a_depth
  claim (a_route[a_depth] == b_route[b_depth])
    == (a_depth == b_depth and every at in 0..a_depth { a[at] == b[at] })

  if a_depth > 0 and b_depth > 0 {
    routes_meet_at_shared_names(places, a, a_route, a_depth - 1, b, b_route, b_depth - 1)
  }
}

proof fn routes_agree(
  places: Places,
  a: [u8],
  a_names: [Name],
  a_route: [Place],
  b: [u8],
  b_names: [Name],
  b_route: [Place],
  style: Style,
) {
  require is_numbered(places), follows(a_route, a_names, places), follows(b_route, b_names, places)
  require a_names == style.folded_names_spec(a), b_names == style.folded_names_spec(b)
  claim meet_at_shared_names(a, a_route, b, b_route, style)

  prove every at in 0..min(a_names.size, b_names.size) {
    (a_names[at] == b_names[at])
      == style.is_same_name(style.split_spec(a)[at], style.split_spec(b)[at])
  }

  prove every a_depth, a_place in a_route {
    every b_depth, b_place in b_route {
      (a_place == b_place) == (a_depth == b_depth and style.share_names(a, b, a_depth))
    }
  } by {
    routes_meet_at_shared_names(places, a_names, a_route, a_depth, b_names, b_route, b_depth)
  }
}
