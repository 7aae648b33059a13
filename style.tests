import ./tests/support/model

fn names_of(style: Style, path: Str) -> List<Text> {
  style.split(path).map(name => name.utf8_lossy())
}

test names_of {
  :posix, ""                 => []
  :posix, "/"                => [""]
  :posix, "/a/b/"            => ["", "a", "b"]
  :posix, `a\b//..`          => [`a\b`, "", ".."]
  :posix, "file:///é"        => ["file:", "", "", "é"]
  :windows, `C:\a/b`         => ["C:", "a", "b"]
  :windows, `\\server\share` => ["", "", "server", "share"]
}

test "joining a path's names gives the path back" (path: Text) {
  style = Style.posix
  expect style.join(style.split(path), style.ends_in_separator(path)) == path
}

test "a joined path has the same names" (style: Style, path: Text, has_final_separator: Bool) {
  names = style.split(path)
  expect style.split(style.join(names, has_final_separator)) == names
}

test "a root keeps its separator, and the empty path doesn't become the root" {
  expect Style.windows.join(Style.windows.split("C:")) == `C:\`
  expect Style.posix.join(Style.posix.split("C:")) == "C:"
  expect Style.posix.join(Style.posix.split("/")) == "/"
  expect Style.posix.join([], has_final_separator: true) == ""
}

test Style.is_same_path {
  :posix, "a/b", "a/b/"        => true
  :posix, "a/b", "a/B"         => false
  :posix, "a/b", "/a/b"        => false
  :posix, "", "/"              => false
  :windows, `C:\Src`, "c:/src" => true
  :windows, `C:\src`, `D:\src` => false
}

test Style.is_folder {
  :posix, ""             => true
  :posix, "/"            => true
  :posix, "a/"           => true
  :posix, "a"            => false
  :posix, `a\`           => false
  :posix, "C:"           => false
  :windows, `a\`         => true
  :windows, "a/"         => true
  :windows, "C:"         => true
  :windows, `\\?\C:`     => true
  :windows, `C:\a`       => false
  :windows, `\\nas\code` => false
}

test "just the model's roots gain a separator, and count as folders without one" {
  style = each(Style.all)
  start = each("", `\`, `C:\`, `\\nas\`, `\\.\`, `\\?\`, "//?/", `\\?\C:\`)
  fragments: List<Text> = ["", "c", "Z", "1", "é", ":", "NUL", "vOLUME", `{`, "/"]
  for name in fragments.flat_map(a => fragments.map(b => a + b)) {
    for ending in fragments {
      path = start + name + ending
      expect style.join(style.split(path))
        == model.text_of(model.names_in(path, style), style, false)
      expect style.is_folder(path) == model.is_folder(path, style)
    }
  }
}
