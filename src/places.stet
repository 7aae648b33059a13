// Numbers the places that some paths pass through, so that they can be compared without comparing
// every pair. A place is looked up by its parent's number and its own name, which takes no longer
// for a deep one.

import ../style { Name, Style }

pub type Place = Size

// The place of the empty path, where every route starts.
const top: Place = 0

// The places of a path's first 0, 1, 2 and more names.
pub type Route = List<Place>

pub fn destination(route: [Place]) -> Place { route.last() else panic("a route starts at the top") }

pub fn routes_of(paths: [Text], style: Style) -> List<Route> {
  var places = Map<(Place, Name), Place>(), routes = List<Route>()
  for path in paths {
    routes.push(add_route(edit places, style.folded_names(path)))
  }

  routes
}

fn add_route(edit places: Map<(Place, Name), Place>, names: [Name]) -> Route {
  var route: Route = [top]
  for depth, name in names {
    route.push(places.get_or_insert((route[depth], name), places.size + 1))
  }

  route
}
