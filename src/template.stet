// Blocks of fixed length, with a named wildcard between each block and the next.
//
// Patterns have this shape twice over. A name's blocks are bytes, and its wildcards stand for part
// of the name. A path's blocks are names, and its wildcards stand for many folders.

pub type Template<T: Owned> {
  pub readonly blocks: List<List<T>>,
  pub readonly wildcards: List<Text>,
} where blocks.size == wildcards.size + 1

pub fn Template.new() -> Template<T> { Template { blocks: [[]], wildcards: [] } }

pub fn Template.push(edit self, take item: T) { @blocks[@wildcards.size].push(item) }

pub fn Template.push_wildcard(edit self, take name: Text) {
  @wildcards.push(name)
  @blocks.push([])
}

pub fn Template.ends_in_wildcard(self) -> Bool {
  not @wildcards.is_empty() and @blocks[@wildcards.size].is_empty()
}
