// Finds the bytes of a path that other paths spell in another case. Such a folder is a clash if the
// trip back captures one of those bytes.
//
// A name can have as many spellings as there are paths. So a place keeps only its first one, and
// for each byte of that, one path that spells the byte differently.

import ./places { Place, Route }
import ../style { Name, Style }

pub type RespelledFolders { style: Style, places: Map<Place, Spelling> }

// `dissenters` stays empty while every path agrees with the first.
data Spelling { name: Name, first: Size, dissenters: List<Size?> = [] }

pub fn RespelledFolders.new(paths: [Text], routes: [Route], style: Style) -> RespelledFolders {
  var places = Map<Place, Spelling>()
  for at, path in paths {
    for depth, name in style.split(path) {
      place = routes[at][depth + 1]
      places.get_or_insert_by(place, () => Spelling { name, first: at }).add(name, at)
    }
  }

  RespelledFolders { style, places }
}

fn Spelling.add(edit self, name: [u8], speller: Size) {
  if name == @name { return }
  @dissenters.grow_to(name.size, none)
  for offset, byte in name {
    if byte != @name[offset] { @dissenters[offset] = speller }
  }
}

// Returns a path that has some other byte at this offset of the name.
fn Spelling.dissenter(self, offset: Size, byte: u8) -> Size? {
  if byte != @name[offset] { @first } else { try @dissenters.get(offset) }
}

// The path at `other` starts with the same names up to `name_end`, but differs at `offset`. Both
// count bytes from the start of the path.
pub data Respelling { other: Size, offset: Size, name_end: Size }

// Lists one for each byte that has any. The path has to be one of those that were given.
pub fn RespelledFolders.respellings(self, path: Str, route: [Place]) -> List<Respelling> {
  var found = List<Respelling>(), start = 0
  for depth, name in @style.split(path) {
    spelling = @places[route[depth + 1]]
    name_end = start + name.size
    for offset, byte in name {
      other = spelling.dissenter(offset, byte) else continue
      found.push(Respelling { other, offset: start + offset, name_end })
    }

    start = name_end + 1
  }

  found
}
