// Rules about more than one call. Nothing here is compiled.

part of pathmap

// In strict mode, two different paths never get the same translation.
pub proof fn strict_paths_never_collide(map: PathMap, a: Str, b: Str, direction: Direction) {
  claim if map.translate_strict(a, direction) returns x
      and map.translate_strict(b, direction) returns y {
    x != y or map.source(direction).style.is_same_path(a, b)
  }
}

// A rule that starts with "src/" is only used for a path that's "src", or starts with "src/".
// Here and below, a path that had to be cleaned is judged by its cleaned form.
pub proof fn folder_is_matched_whole(
  rules: [Rule],
  map: PathMap,
  folder: Str,
  path: Str,
  direction: Direction,
) {
  side = map.source(direction)

  require map.is_made_from(rules),
    syntax.is_plain(folder),
    side.style.ends_in_separator_spec(folder)

  reading = map.reading_of(path, direction)
  starts_with_folder = side.style.canonical(folder).is_prefix_of(side.style.canonical(reading))
  claim if map.explain(path, direction) returns found {
    if folder.bytes.is_prefix_of(rules[found.rule].source(direction)) { starts_with_folder }
  }

  prove every at, rule in rules {
    if side.accepts(at, reading) and folder.bytes.is_prefix_of(rule.source(direction)) {
      starts_with_folder
    }
  } by {
    syntax.plain_folder_starts_path(
      folder,
      rule.source(direction),
      side.patterns[at].pattern,
      reading,
    )
  }
}

// Wherever a rule spells a name out, a path that it's used for has the whole of that name.
pub proof fn name_is_matched_whole(
  rules: [Rule],
  map: PathMap,
  name: [u8],
  path: Str,
  direction: Direction,
) {
  side = map.source(direction)

  require map.is_made_from(rules), syntax.is_plain(name)

  reading = map.reading_of(path, direction)
  has_name = any whole in side.style.split_spec(reading) { side.style.is_same_name(name, whole) }
  claim if map.explain(path, direction) returns found {
    if side.style.split_spec(rules[found.rule].source(direction)).has(name) { has_name }
  }

  prove every at, rule in rules {
    if side.accepts(at, reading) and side.style.split_spec(rule.source(direction)).has(name) {
      has_name
    }
  } by {
    syntax.plain_names_are_matched_whole(
      rule.source(direction),
      side.patterns[at].pattern,
      side.style.split_spec(reading),
    )
  }
}

// If a rule's other pattern starts with a folder, the text that it returns is of a path in that
// folder. Nothing that was captured can lead back out.
pub proof fn translation_stays_in_folder(
  rules: [Rule],
  map: PathMap,
  folder: Str,
  rest: Str,
  path: Str,
  direction: Direction,
) {
  side = map.target(direction)

  require map.is_made_from(rules),
    syntax.is_plain(folder),
    side.style.ends_in_separator_spec(folder)

  folders = side.style.split_spec(folder)
  later = side.style.split_spec(rest)
  claim if map.explain(path, direction) returns found {
    if rules[found.rule].target(direction) == folder + rest {
      syntax.stays_in(folders, later, side.style.split_spec(found.path), side.style)
    }
  }

  prove every at, ranked in side.patterns {
    every pieces: Captures {
      if rules[at].target(direction) == folder + rest and ranked.pattern.can_write(pieces) {
        syntax.stays_in(folders, later, ranked.pattern.written(pieces), side.style)
      }
    }
  } by {
    syntax.plain_folder_holds_written_path(folder, rest, ranked.pattern, pieces)
  }
}

// If a path that's given or returned has a special name, the rule's text spells it out.
pub proof fn special_names_are_spelled_out(
  rules: [Rule],
  map: PathMap,
  path: Str,
  direction: Direction,
) {
  require map.is_made_from(rules)

  source = map.source(direction)
  target = map.target(direction)
  given = source.style.split_spec(map.reading_of(path, direction))
  claim if map.explain(path, direction) returns found {
    syntax.has_special_names_of(rules[found.rule].source(direction), given, source.style)
      and syntax.has_special_names_of(
        rules[found.rule].target(direction),
        target.style.split_spec(found.path),
        target.style,
      )
  }

  prove every at, ranked in source.patterns {
    every pieces: Captures {
      if ranked.pattern.cuts(given, pieces)
          and not ranked.pattern.carries_special_name_spec(given, pieces) {
        syntax.has_special_names_of(rules[at].source(direction), given, source.style)
      }
    }
  } by {
    syntax.cut_special_names_are_spelled(rules[at].source(direction), ranked.pattern, given, pieces)
  }

  prove every at, ranked in target.patterns {
    every pieces: Captures {
      if target.can_take(at, pieces) {
        syntax.has_special_names_of(
          rules[at].target(direction),
          ranked.pattern.written(pieces),
          target.style,
        )
      }
    }
  } by {
    syntax.written_special_names_are_spelled(rules[at].target(direction), ranked.pattern, pieces)
  }
}

spec fn Rule.source(self, direction: Direction) -> [u8] {
  if direction == :to_right { @left } else { @right }
}

spec fn Rule.target(self, direction: Direction) -> [u8] {
  if direction == :to_right { @right } else { @left }
}

spec fn Side.accepts(self, rule: Int, path: [u8]) -> Bool {
  0 <= rule < @patterns.size and @patterns[rule].pattern.matches_spec(@style.split_spec(path))
}
