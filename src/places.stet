// Numbers the places that some paths pass through, so that they can be compared without comparing
// every pair. A place is looked up by its parent's number and its own name, which takes no longer
// for a deep one.

part proofs/places

import ../style { Name, Style }

pub type Place = Size

// The place of the empty path, where every route starts.
const top: Place = 0

// The places of a path's first 0, 1, 2 and more names.
pub type Route = List<Place>

pub fn destination(route: [Place]) -> Place { route.last() else panic("a route starts at the top") }

type Places = Map<(Place, Name), Place>

pub fn routes_of(paths: [Text], style: Style) -> List<Route> {
  claim are_routes_of(result, paths, style)

  var places = Places(), routes = List<Route>()
  spec var followed = List<List<Name>>()
  for at, path in paths {
    invariant is_numbered(places) and routes.size == at and followed.size == at

    // Each route so far still follows its path's names through the table.
    invariant every i, names in followed {
      names == style.folded_names_spec(paths[i]) and follows(routes[i], names, places)
    }

    names = style.folded_names(path)
    routes.push(add_route(edit places, names))
    spec followed += [names]
  }

  prove every i, a in paths {
    every j, b in paths { meet_at_shared_names(a, routes[i], b, routes[j], style) }
  } by {
    routes_agree(places, a, followed[i], routes[i], b, followed[j], routes[j], style)
  }

  routes
}

fn add_route(edit places: Places, names: [Name]) -> Route {
  proved require is_numbered(places)
  claim is_numbered(places) and keeps_all(places, old places) and follows(result, names, places)

  var route: Route = [top]
  for depth, name in names {
    route.push(places.get_or_insert((route[depth], name), places.size + 1))
  }

  route
}

// Each path has a place for each depth, which it shares just with those that have its names so far.
pub spec fn are_routes_of(routes: [Route], paths: [Text], style: Style) -> Bool {
  routes.size == paths.size and every i, a in paths {
    routes[i].size == style.split_spec(a).size + 1
      and every j, b in paths { meet_at_shared_names(a, routes[i], b, routes[j], style) }
  }
}

pub spec fn meet_at_shared_names(
  a: [u8],
  a_route: [Place],
  b: [u8],
  b_route: [Place],
  style: Style,
) -> Bool {
  every a_depth, a_place in a_route {
    every b_depth, b_place in b_route {
      (a_place == b_place) == (a_depth == b_depth and style.share_names(a, b, a_depth))
    }
  }
}

// Two paths end at one place just if they're the same path.
pub spec fn are_destinations_of(ends: [Place], paths: [Text], style: Style) -> Bool {
  ends.size == paths.size and every i, a in paths {
    every j, b in paths { (ends[i] == ends[j]) == style.have_same_names(a, b) }
  }
}
