// A model of a disk, which keeps the spelling that each file or folder was first made with.

import pathmap { Style }
import ./model

pub data DiskEntry { names: List<Text>, is_folder: Bool }
pub data ModelDisk { style: Style, entries: List<DiskEntry> = [] }

// Adds a path and its folders just as they're spelled, whatever is in their way.
pub fn ModelDisk.add(edit self, path: Str) {
  names = model.names_in(path, @style)
  for depth in 1..=names.size {
    is_folder = depth < names.size or model.is_folder(path, @style)
    @entries.push(DiskEntry { names: names[..depth], is_folder })
  }
}

// Writes a path, which mustn't find a file for a folder or the reverse, and returns its spelling.
pub fn ModelDisk.write(edit self, path: Str) -> Text {
  var names = model.names_in(path, @style)
  for depth in 1..=names.size {
    wanted = model.text_of(names[..depth], @style, true)
    found = @entries.first_where(entry => {
      model.is_same_path(model.text_of(entry.names, @style, true), wanted, @style)
    }) else break

    expect found.is_folder == (depth < names.size or model.is_folder(path, @style))
    names[depth - 1] = found.names[depth - 1]
  }

  spelled = model.text_of(names, @style, model.is_folder(path, @style))
  @add(spelled)
  spelled
}
