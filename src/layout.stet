// Finds the paths that need a file and a folder in one place.

import ./places { Place, Route }
import ../style { Style }

// For each place, the position of one path that needs a file there, and of one that needs a folder.
pub type Layout { files: Map<Place, Size>, folders: Map<Place, Size> }

pub fn Layout.new(paths: [Text], routes: [Route], style: Style) -> Layout {
  var files = Map<Place, Size>(), folders = Map<Place, Size>()
  for at, route in routes {
    is_file = not style.is_folder(paths[at])
    for depth, place in route {
      if is_file and depth == route.size - 1 { files[place] = at } else { folders[place] = at }
    }
  }

  Layout { files, folders }
}

// Returns a path that needs a folder where this one needs a file, or the reverse.
pub fn Layout.obstacle(self, route: [Place], is_file: Bool) -> Size? {
  for depth, place in route {
    other = if is_file and depth == route.size - 1 {
      @folders.get(place)
    } else {
      @files.get(place)
    }

    if other is some(found) { return found }
  }

  none
}
