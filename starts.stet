// The ways that a path can begin.
//
// A root is a whole path that's a top folder, such as "/" or `C:\`. A path's start is the names
// that cleaning has to keep. Those are its prefix, and then any host, share or drive that follows.
//
// Each leading separator ends an empty name, so `\\?\C:` is ["", "", "?", "C:"].

part of style

internal fn is_drive(name: [u8]) -> Bool {
  claim result == is_drive_spec(name)

  name is [letter, ':'] and letter.is_letter()
}

internal fn is_url(names: [Name]) -> Bool {
  claim result == is_url_spec(names)

  names.first() is some(first) and first.ends_with(":") and not is_drive(first)
}

// Whether it's a Windows path that begins `\\?\`, after which Windows takes every name literally.
internal fn Style.is_long_path(self, names: [Name]) -> Bool {
  claim result == @is_long_path_spec(names)

  self == :windows and names is ["", "", "?", ..]
}

// Whether it's a Windows path that begins `\??\`, which is how the NT kernel spells one.
internal fn Style.is_nt_path(self, names: [Name]) -> Bool {
  claim result == @is_nt_path_spec(names)

  self == :windows and names is ["", "??", ..]
}

fn Style.is_root(self, names: [Name]) -> Bool {
  names.last() is some(last) and (last.is_empty() or @is_volume(names))
}

// Without a separator, `C:` is the drive's current folder, and `\\?\C:` is the raw disk. With one,
// `COM1:` and `\\?\COM10` would no longer be devices.
fn Style.is_volume(self, names: [Name]) -> Bool {
  claim result == @is_volume_spec(names)

  match names {
    [only] => self == :windows and is_drive(only)
    [_, _, _, last] if @is_long_path(names) =>
      is_drive(last) or last.lower_ascii().starts_with(`volume{`)
    else => false
  }
}

// These count names. The two separators are those of `\\` or "https://".
const two_separators_size = 2
const host_size = 1
const share_size = 2

internal fn Style.start_of(self, names: [Name]) -> [Name] {
  claim result == @start_of_spec(names)

  var start = @prefix_of(names)
  if start.size == two_separators_size and is_url(names) {
    start = names.first_items(start.size + host_size)
  } else if @is_unc_device(start) {
    start = names.first_items(start.size + share_size)
  }

  if names.get(start.size) is some(next) and is_drive(next) {
    names[..start.size + 1]
  } else {
    start
  }
}

// The path's leading separators, or a first name with a colon and the separators after that. On
// Windows a drive has just one, and exactly two leading separators take in a share.
fn Style.prefix_of(self, names: [Name]) -> [Name] {
  claim result == @prefix_of_spec(names)

  first = names.first() else return []
  if not first.is_empty() and not first.has(':') { return [] }
  if self == :windows and is_drive(first) { return names[..1] }

  var size = 1
  while size < names.size and names[size].is_empty() { size += 1 }
  is_share = self == :windows and first.is_empty() and size == two_separators_size
  if is_share { names.first_items(size + share_size) } else { names[..size] }
}

// Whether the prefix is `\\.\UNC\`, which a share follows.
fn Style.is_unc_device(self, prefix: [Name]) -> Bool {
  self == :windows and prefix is ["", "", ".", device] and device.equals_no_case_ascii("unc")
}

internal spec fn is_drive_spec(name: [u8]) -> Bool { name is ['a'..='z' | 'A'..='Z', ':'] }

internal spec fn is_url_spec(names: [[u8]]) -> Bool {
  names.size > 0 and names[0].last() == ':' and not is_drive_spec(names[0])
}

internal spec fn Style.is_long_path_spec(self, names: [[u8]]) -> Bool {
  self == :windows and names.size >= 3 and names[0] == "" and names[1] == "" and names[2] == "?"
}

internal spec fn Style.is_nt_path_spec(self, names: [[u8]]) -> Bool {
  self == :windows and names.size >= 2 and names[0] == "" and names[1] == "??"
}

spec fn Style.is_volume_spec(self, names: [[u8]]) -> Bool {
  last = names.last() else return false
  if @is_long_path_spec(names) {
    names.size == 4 and (is_drive_spec(last) or last.lower_ascii().starts_with(`volume{`))
  } else {
    self == :windows and names.size == 1 and is_drive_spec(last)
  }
}

internal spec fn Style.start_of_spec(self, names: [[u8]]) -> [[u8]] {
  claim result.is_prefix_of(names)

  prefix = @prefix_of_spec(names)
  has_host = is_url_spec(names) and names.size >= 3 and names[1] == "" and names[2] != ""
  has_share =
    self == :windows and names is ["", "", ".", device, ..] and device.lower_ascii() == "unc"

  // "https://host" has three names, and `\\.\UNC\nas\code` has six.
  size = if has_host { 3 } else if has_share { min(6, names.size) } else { prefix.size }
  has_drive = size < names.size and is_drive_spec(names[size])
  if has_drive { names[..size + 1] } else { names[..size] }
}

spec fn Style.prefix_of_spec(self, names: [[u8]]) -> [[u8]] {
  claim result.is_prefix_of(names)

  first = names.first() else return []
  is_share = names.size >= 3 and first == "" and names[1] == "" and names[2] != ""
  if self == :windows and is_drive_spec(first) { return [first] }
  if self == :windows and is_share { return names.first_items(4) }
  if first != "" and not first.has(':') { return [] }
  empty_count = names[1..].find_where(name => name != "") else return names
  names[..1 + empty_count]
}
