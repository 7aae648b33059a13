// Blocks of fixed length, with a named wildcard between each block and the next.
//
// Patterns have this shape twice over. A name's blocks are bytes, and its wildcards stand for part
// of the name. A path's blocks are names, and its wildcards stand for many folders.

part proofs/template

pub type Template<T: Owned> {
  pub readonly blocks: List<List<T>>,
  pub readonly wildcards: List<Text>,
} where blocks.size == wildcards.size + 1

pub fn Template.new() -> Template<T> {
  claim result.slots().size == 0

  Template { blocks: [[]], wildcards: [] }
}

pub fn Template.push(edit self, take item: T) {
  claim identical(@slots(), (old self).slots() + [:fixed(item)])

  @blocks[@wildcards.size].push(item)
}

pub fn Template.push_wildcard(edit self, take name: Text) {
  claim identical(@slots(), (old self).slots() + [:wildcard(name)])

  @wildcards.push(name)
  @blocks.push([])
}

pub fn Template.ends_in_wildcard(self) -> Bool {
  not @wildcards.is_empty() and @blocks[@wildcards.size].is_empty()
}

// The items that one wildcard stands for.
pub data Span { start: Size, end: Size }

// Matches all of `items`, and returns a span of at least `min_span` items for each wildcard. If
// there are several ways, earlier wildcards take as much as they can.
//
// Each block goes as far to the right as it can, with no backtracking. That misses no match as long
// as whatever one fixed item matches can either all be captured, or none of it can.
pub fn Template.find_spans<T: Owned, Item>(
  self,
  items: [Item],
  min_span: Size,
  matches: pure fn(T, Item) -> Bool,
  can_capture: pure fn(Item) -> Bool,
) -> List<Span>? {
  claim never panics
  claim terminates

  claim if result is some(found) { @fits(items, found, min_span, matches, can_capture) }

  // No match is missed, and in no other does a wildcard reach further.
  spec is_uniform = @is_uniform_on(items, matches, can_capture)

  claim every other: List<Span> {
    if is_uniform and @fits(items, other, min_span, matches, can_capture) {
      result is some(found) and every at, span in other { span.end <= found[at].end }
    }
  }

  first = @blocks[0]
  last = @blocks[@wildcards.size]
  if @wildcards.is_empty() and first.size != items.size { return none }
  if not ends_at(first, items, first.size, matches) { return none }
  if not ends_at(last, items, items.size, matches) { return none }

  var spans = List.filled(@wildcards.size, Span { start: 0, end: 0 }), end = items.size - last.size
  for index in reverse 0..@wildcards.size {
    invariant end + @blocks[index].size == block_end(spans, index, items.size)
    invariant every at in index..@blocks.size {
      ends_at_spec(@blocks[at], items, block_end(spans, at, items.size), matches)
    }

    invariant every at in index + 1..@blocks.size {
      block_start(spans, at) + @blocks[at].size == block_end(spans, at, items.size)
    }

    invariant every at in index..spans.size {
      spans[at].start + min_span <= spans[at].end
        and can_stretch(items, spans[at].start, spans[at].end, can_capture)
    }

    invariant every other: List<Span> {
      if is_uniform and @fits(items, other, min_span, matches, can_capture) {
        can_stretch(items, block_start(other, index), end, can_capture)
          and every at in index..spans.size { other[at].end <= spans[at].end }
      }
    }

    block = @blocks[index]
    var start = end
    loop {
      decreases start
      invariant 0 <= start <= end and every i in start..end { can_capture(items[i]) }
      invariant every later in start + 1..=end - min_span {
        not @can_end_block(index, items, later, matches)
      }

      follows_block = if index == 0 {
        start == block.size
      } else {
        ends_at(block, items, start, matches)
      }

      if follows_block and end - start >= min_span { break }
      if start == 0 or not can_capture(items[start - 1]) {
        prove every other: List<Span> {
          if is_uniform { not @fits(items, other, min_span, matches, can_capture) }
        } by {
          block_is_rightmost(
            self,
            index,
            items,
            other,
            start - 1,
            end,
            min_span,
            matches,
            can_capture,
          )
        }

        return none
      }

      start -= 1
    }

    // If another match has this block further left, the wildcard before it can take the slack.
    prove every other: List<Span> {
      if is_uniform and @fits(items, other, min_span, matches, can_capture) {
        can_stretch(items, block_start(other, index), start - block.size, can_capture)
      }
    } by {
      block_is_rightmost(self, index, items, other, start, end, min_span, matches, can_capture)
    }

    spans[index] = Span { start, end }
    end = start - block.size
  }

  spans
}

// Where the block at a position starts, given the wildcards' spans.
pub fn block_start(spans: [Span], at: Size) -> Size {
  require at <= spans.size

  if at == 0 { 0 } else { spans[at - 1].end }
}

pub spec fn block_end(spans: [Span], at: Int, size: Int) -> Int {
  if 0 <= at < spans.size { spans[at].start } else { size }
}

fn ends_at<T, Item>(
  block: [T],
  items: [Item],
  end: Int,
  matches: pure fn(T, Item) -> Bool,
) -> Bool {
  claim result == ends_at_spec(block, items, end, matches)

  if not (block.size <= end <= items.size) { return false }

  // Rules tend to share their first folders, so the last ones tell them apart sooner.
  for index, fixed in reverse block {
    if not matches(fixed, items[end - block.size + index]) { return false }
  }

  true
}

// The blocks and the spans take turns to cover the items, with nothing left over.
pub spec fn Template.fits<T: Owned, Item: Exact>(
  self,
  items: [Item],
  spans: [Span],
  min_span: Int,
  matches: fn(T, Item) -> Bool,
  can_capture: fn(Item) -> Bool,
) -> Bool {
  spans.size == @wildcards.size
    and @fits_up_to(items, items.size, spans, min_span, matches, can_capture)
}

spec fn Template.fits_up_to<T: Owned, Item: Exact>(
  self,
  items: [Item],
  end: Int,
  spans: [Span],
  min_span: Int,
  matches: fn(T, Item) -> Bool,
  can_capture: fn(Item) -> Bool,
) -> Bool {
  spans.size <= @wildcards.size
    and (every at in 0..=spans.size {
      ends_at_spec(@blocks[at], items, block_end(spans, at, end), matches)
        and block_start(spans, at) + @blocks[at].size == block_end(spans, at, end)
    })
    and every span in spans {
      span.start + min_span <= span.end and can_stretch(items, span.start, span.end, can_capture)
    }
}

spec fn ends_at_spec<T, Item: Exact>(
  block: [T],
  items: [Item],
  end: Int,
  matches: fn(T, Item) -> Bool,
) -> Bool {
  block.size <= end <= items.size
    and every at, fixed in block { matches(fixed, items[end - block.size + at]) }
}

pub spec fn can_stretch<Item: Exact>(
  items: [Item],
  start: Int,
  end: Int,
  can_capture: fn(Item) -> Bool,
) -> Bool {
  0 <= start <= end <= items.size and every at in start..end { can_capture(items[at]) }
}

// Whatever one fixed item matches can either all be captured, or none of it can.
pub spec fn Template.is_uniform_on<T: Owned, Item: Exact>(
  self,
  items: [Item],
  matches: fn(T, Item) -> Bool,
  can_capture: fn(Item) -> Bool,
) -> Bool {
  every block in @blocks {
    every fixed in block {
      every a in items {
        every b in items {
          if matches(fixed, a) and matches(fixed, b) { can_capture(a) == can_capture(b) }
        }
      }
    }
  }
}

// Claims see a template as one row of fixed items and wildcards.
pub spec type Slot<T> = fixed(T) | wildcard(Text)

pub spec fn Template.slots(self) -> [Slot<T>] { @slots_through(@wildcards.size) }

// The slots up to the end of the block at a position.
pub spec fn Template.slots_through(self, at: Int) -> [Slot<T>] {
  opaque

  require 0 <= at <= @wildcards.size
  decreases at

  own = @blocks[at].map(item => Slot<T>.fixed(item))
  if at == 0 {
    own
  } else {
    @slots_through(at - 1) + [:wildcard(@wildcards[at - 1])] + own
  }
}

pub spec fn Template.slots_before(self, at: Int) -> [Slot<T>] {
  opaque
  if at <= 0 { return [] }
  if at > @wildcards.size { return @slots() }
  @slots_through(at - 1) + [:wildcard(@wildcards[at - 1])]
}

// The slots before one item of a block.
pub spec fn Template.slots_up_to(self, at: Int, offset: Int) -> [Slot<T>] {
  require 0 <= at < @blocks.size, 0 <= offset <= @blocks[at].size

  @slots_before(at) + @blocks[at][..offset].map(item => Slot<T>.fixed(item))
}

// What a match means: there's some way to deal the items before `end` out to the slots.
pub spec fn accepts<T, Item: Exact>(
  slots: [Slot<T>],
  items: [Item],
  end: Int,
  min_span: Int,
  matches: fn(T, Item) -> Bool,
  can_capture: fn(Item) -> Bool,
) -> Bool {
  opaque

  decreases slots.size

  if end < 0 or end > items.size { return false }
  if slots.size == 0 { return end == 0 }
  earlier = slots[..slots.size - 1]
  match slots[slots.size - 1] {
    :fixed(fixed) => end > 0
      and matches(fixed, items[end - 1])
      and accepts(earlier, items, end - 1, min_span, matches, can_capture)
    :wildcard(_) => any start in 0..=end - min_span {
      accepts(earlier, items, start, min_span, matches, can_capture)
        and every at in start..end { can_capture(items[at]) }
    }
  }
}
