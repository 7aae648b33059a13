// Lemmas on why a table of what's needed at each place shows every file that's in a folder's way.

part of file_and_folder

spec fn are_real(needs: Map<Need, Size>, routes: [Route], is_file: [Bool]) -> Bool {
  routes.size == is_file.size and every need, at in needs {
    at < routes.size
      and any depth in 0..routes[at].size { need_at(routes[at], depth, is_file[at]) == need }
  }
}

spec fn has_needs_of(needs: Map<Need, Size>, route: Route, count: Int, ends_in_file: Bool) -> Bool {
  count <= route.size and every depth in 0..count { needs.has(need_at(route, depth, ends_in_file)) }
}

spec fn is_found_in(
  needs: Map<Need, Size>,
  found: Size?,
  route: Route,
  ends_in_file: Bool,
) -> Bool {
  match found {
    some(other) => any depth in 0..route.size {
      needs.get(need_at(route, depth, ends_in_file).opposite()) == other
    }
    none => every depth in 0..route.size {
      not needs.has(need_at(route, depth, ends_in_file).opposite())
    }
  }
}

spec fn are_at_odds(a: Route, a_is_file: Bool, b: Route, b_is_file: Bool) -> Bool {
  any a_depth in 0..a.size {
    any b_depth in 0..b.size {
      need_at(a, a_depth, a_is_file).opposite() == need_at(b, b_depth, b_is_file)
    }
  }
}

proof fn routes_show_file_and_folder(
  a: [u8],
  a_route: Route,
  b: [u8],
  b_route: Route,
  style: Style,
) {
  require a_route.size == style.split_spec(a).size + 1, b_route.size == style.split_spec(b).size + 1
  require meet_at_shared_names(a, a_route, b, b_route, style)
  claim are_file_and_folder(a, b, style)
    == are_at_odds(a_route, not style.is_folder_spec(a), b_route, not style.is_folder_spec(b))

  depth = min(a_route.size, b_route.size) - 1
  prove are_file_and_folder(a, b, style)
    == (need_at(a_route, depth, not style.is_folder_spec(a)).opposite()
      == need_at(b_route, depth, not style.is_folder_spec(b)))
}
