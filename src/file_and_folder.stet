// Finds the paths that need a file and a folder in one place.

part proofs/file_and_folder

import ./places { Place, Route, are_routes_of, meet_at_shared_names }
import ../style { Style }

// What a path needs at one place on its route.
data Need { place: Place, is_file: Bool }

fn need_at(route: [Place], depth: Size, ends_in_file: Bool) -> Need {
  Need { place: route[depth], is_file: ends_in_file and depth == route.size - 1 }
}

fn Need.opposite(self) -> Need { Need { ..self, is_file: not @is_file } }

// For each path, the position of one that needs a folder where it needs a file, or the reverse.
pub fn find_file_and_folder_clashes(paths: [Text], routes: [Route], style: Style) -> List<Size?> {
  proved require are_routes_of(routes, paths, style)
  claim are_file_and_folder_clashes(result, paths, style)

  is_file = paths.map(path => not style.is_folder(path))
  var needs = Map<Need, Size>()
  for at, route in routes {
    invariant are_real(needs, routes, is_file)

    for depth in 0..route.size {
      invariant are_real(needs, routes, is_file)
      invariant every i in 0..at { has_needs_of(needs, routes[i], routes[i].size, is_file[i]) }
      invariant has_needs_of(needs, route, depth, is_file[at])

      needs[need_at(route, depth, is_file[at])] = at
    }
  }

  others = List.filled_by(paths.size, at => first_clash(needs, routes[at], is_file[at]))
  prove every i, a in paths {
    every j, b in paths {
      are_file_and_folder(a, b, style) == are_at_odds(routes[i], is_file[i], routes[j], is_file[j])
    }
  } by {
    routes_show_file_and_folder(a, routes[i], b, routes[j], style)
  }

  others
}

fn first_clash(needs: Map<Need, Size>, route: [Place], ends_in_file: Bool) -> Size? {
  claim is_found_in(needs, result, route, ends_in_file)

  for depth in 0..route.size {
    if needs.get(need_at(route, depth, ends_in_file).opposite()) is some(other) { return other }
  }

  none
}

pub spec fn are_file_and_folder_clashes(others: [Size?], paths: [Text], style: Style) -> Bool {
  others.size == paths.size and every at, path in paths {
    match others[at] {
      some(other) => other < paths.size and are_file_and_folder(path, paths[other], style)
      none => every other in paths { not are_file_and_folder(path, other, style) }
    }
  }
}

// One of the two is a file, and the other is a folder at the same place, or lies anywhere under it.
pub spec fn are_file_and_folder(a: [u8], b: [u8], style: Style) -> Bool {
  is_file_in_way_of(a, b, style) or is_file_in_way_of(b, a, style)
}

spec fn is_file_in_way_of(file: [u8], other: [u8], style: Style) -> Bool {
  depth = style.split_spec(file).size
  not style.is_folder_spec(file)
    and style.share_names(file, other, depth)
    and (style.is_folder_spec(other) or style.split_spec(other).size > depth)
}
