// Blocks of fixed length, with a named wildcard between each block and the next.
//
// Patterns have this shape twice over. A name's blocks are bytes, and its wildcards stand for part
// of the name. A path's blocks are names, and its wildcards stand for many folders.

pub type Template<T: Owned> {
  pub readonly blocks: List<List<T>>,
  pub readonly wildcards: List<Text>,
} where blocks.size == wildcards.size + 1

pub fn Template.new() -> Template<T> { Template { blocks: [[]], wildcards: [] } }

pub fn Template.push(edit self, take item: T) { @blocks[@wildcards.size].push(item) }

pub fn Template.push_wildcard(edit self, take name: Text) {
  @wildcards.push(name)
  @blocks.push([])
}

pub fn Template.ends_in_wildcard(self) -> Bool {
  not @wildcards.is_empty() and @blocks[@wildcards.size].is_empty()
}

// The items that one wildcard stands for.
pub data Span { start: Size, end: Size }

// Matches all of `items`, and returns a span of at least `min_span` items for each wildcard. If
// there are several ways, earlier wildcards take as much as they can.
//
// Each block goes as far to the right as it can, with no backtracking. That misses no match as long
// as whatever one fixed item matches can either all be captured, or none of it can.
pub fn Template.find_spans<T: Owned, Item>(
  self,
  items: [Item],
  min_span: Size,
  matches: pure fn(T, Item) -> Bool,
  can_capture: pure fn(Item) -> Bool,
) -> List<Span>? {
  claim never panics
  claim terminates

  // The blocks and the spans take turns to cover the items, with nothing left over.
  claim if result is some(found) {
    found.size == @wildcards.size and every at, block in @blocks {
      ends_at(block, items, block_end(found, at, items.size), matches)
        and block_start(found, at) + block.size == block_end(found, at, items.size)
    }
  }

  claim if result is some(found) {
    every span in found {
      span.start + min_span <= span.end <= items.size
        and every at in span.start..span.end { can_capture(items[at]) }
    }
  }

  first = @blocks[0]
  last = @blocks[@wildcards.size]
  if @wildcards.is_empty() and first.size != items.size { return none }
  if not ends_at(first, items, first.size, matches) { return none }
  if not ends_at(last, items, items.size, matches) { return none }

  var spans = List.filled(@wildcards.size, Span { start: 0, end: 0 }), end = items.size - last.size
  for index in reverse 0..@wildcards.size {
    invariant end + @blocks[index].size == block_end(spans, index, items.size)
    invariant every at in index..@blocks.size {
      ends_at(@blocks[at], items, block_end(spans, at, items.size), matches)
    }

    invariant every at in index + 1..@blocks.size {
      block_start(spans, at) + @blocks[at].size == block_end(spans, at, items.size)
    }

    invariant every at in index..spans.size {
      spans[at].start + min_span <= spans[at].end <= items.size
        and every i in spans[at].start..spans[at].end { can_capture(items[i]) }
    }

    block = @blocks[index]
    var start = end
    loop {
      decreases start
      invariant 0 <= start <= end and every i in start..end { can_capture(items[i]) }

      follows_block = if index == 0 {
        start == block.size
      } else {
        ends_at(block, items, start, matches)
      }

      if follows_block and end - start >= min_span { break }
      if start == 0 or not can_capture(items[start - 1]) { return none }
      start -= 1
    }

    spans[index] = Span { start, end }
    end = start - block.size
  }

  spans
}

// Where the block at a position starts, given the wildcards' spans.
pub fn block_start(spans: [Span], at: Size) -> Size {
  require at <= spans.size

  if at == 0 { 0 } else { spans[at - 1].end }
}

spec fn block_end(spans: [Span], at: Int, size: Int) -> Int {
  if 0 <= at < spans.size { spans[at].start } else { size }
}

fn ends_at<T, Item>(
  block: [T],
  items: [Item],
  end: Int,
  matches: pure fn(T, Item) -> Bool,
) -> Bool {
  if not (block.size <= end <= items.size) { return false }

  // Rules tend to share their first folders, so the last ones tell them apart sooner.
  for index, fixed in reverse block {
    if not matches(fixed, items[end - block.size + index]) { return false }
  }

  true
}
