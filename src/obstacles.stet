// Finds the paths that need a file and a folder in one place.

import ./places { Place, Route }
import ../style { Style }

// What a path needs at one place on its route.
data Need { place: Place, is_file: Bool }

fn need_at(route: [Place], depth: Size, ends_in_file: Bool) -> Need {
  Need { place: route[depth], is_file: ends_in_file and depth == route.size - 1 }
}

// For each path, the position of one that needs a folder where it needs a file, or the reverse.
pub fn find_obstacles(paths: [Text], routes: [Route], style: Style) -> List<Size?> {
  is_file = paths.map(path => not style.is_folder(path))
  var needs = Map<Need, Size>()
  for at, route in routes {
    for depth in 0..route.size { needs[need_at(route, depth, is_file[at])] = at }
  }

  List.filled_by(paths.size, at => first_obstacle(needs, routes[at], is_file[at]))
}

fn first_obstacle(needs: Map<Need, Size>, route: [Place], ends_in_file: Bool) -> Size? {
  for depth in 0..route.size {
    own = need_at(route, depth, ends_in_file)
    if needs.get(Need { ..own, is_file: not own.is_file }) is some(other) { return other }
  }

  none
}
