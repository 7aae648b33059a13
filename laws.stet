// Rules about more than one call. Nothing here is compiled.

part of pathmap

// In strict mode, two different paths never get the same translation.
pub proof fn strict_paths_never_collide(map: PathMap, a: Str, b: Str, direction: Direction) {
  claim if map.translate_strict(a, direction) returns x
      and map.translate_strict(b, direction) returns y {
    x != y or map.source(direction).style.is_same_path(a, b)
  }
}
