// Why `find_spans` needs no backtracking, and how its spans are related to slots.

part of template

proof fn fixed_slots_are_accepted<T, Item: Exact>(
  earlier: [Slot<T>],
  block: [T],
  items: [Item],
  end: Int,
  min_span: Int,
  matches: fn(T, Item) -> Bool,
  can_capture: fn(Item) -> Bool,
) {
  decreases block.size
  claim accepts(
    earlier + block.map(item => Slot<T>.fixed(item)),
    items,
    end,
    min_span,
    matches,
    can_capture,
  )
    == (ends_at_spec(block, items, end, matches)
      and accepts(earlier, items, end - block.size, min_span, matches, can_capture))

  if block.size > 0 {
    fixed_slots_are_accepted(
      earlier,
      block[..block.size - 1],
      items,
      end - 1,
      min_span,
      matches,
      can_capture,
    )
  }
}

pub proof fn block_is_accepted<T: Owned, Item: Exact>(
  template: Template<T>,
  at: Int,
  items: [Item],
  end: Int,
  min_span: Int,
  matches: fn(T, Item) -> Bool,
  can_capture: fn(Item) -> Bool,
) {
  require 0 <= at < template.blocks.size

  block = template.blocks[at]
  claim accepts(template.slots_through(at), items, end, min_span, matches, can_capture)
    == (ends_at_spec(block, items, end, matches)
      and accepts(
        template.slots_before(at),
        items,
        end - block.size,
        min_span,
        matches,
        can_capture,
      ))

  fixed_slots_are_accepted(
    template.slots_before(at),
    block,
    items,
    end,
    min_span,
    matches,
    can_capture,
  )
}

pub proof fn slots_start_with_block<T: Owned>(template: Template<T>, at: Int) {
  require 0 <= at < template.blocks.size
  decreases template.blocks.size - at

  start = template.slots_through(at)
  claim start.size <= template.slots().size and identical(template.slots()[..start.size], start)
  claim every offset, item in template.blocks[at] {
    identical(template.slots()[template.slots_before(at).size + offset], Slot<T>.fixed(item))
  }

  claim if template.wildcards.get(at) is some(name) {
    start.size < template.slots().size
      and identical(template.slots()[start.size], Slot<T>.wildcard(name))
  }

  if at < template.wildcards.size { slots_start_with_block(template, at + 1) }
}

// The two descriptions of a match agree.
pub proof fn accepts_just_what_fits<T: Owned, Item: Exact>(
  template: Template<T>,
  items: [Item],
  min_span: Size,
  matches: fn(T, Item) -> Bool,
  can_capture: fn(Item) -> Bool,
) {
  require items.size <= Size.max_items()
  claim accepts(template.slots(), items, items.size, min_span, matches, can_capture)
    == any spans: List<Span> { template.fits(items, spans, min_span, matches, can_capture) }

  if accepts(template.slots(), items, items.size, min_span, matches, can_capture) {
    accepted_items_fit(
      template, template.wildcards.size, items, items.size, min_span, matches, can_capture,
    )
  } else {
    prove every spans: List<Span> {
      not template.fits(items, spans, min_span, matches, can_capture)
    } by {
      fitting_items_are_accepted(template, items, spans, spans.size, min_span, matches, can_capture)
    }
  }
}

proof fn fitting_items_are_accepted<T: Owned, Item: Exact>(
  template: Template<T>,
  items: [Item],
  spans: [Span],
  at: Size,
  min_span: Size,
  matches: fn(T, Item) -> Bool,
  can_capture: fn(Item) -> Bool,
) {
  require template.fits(items, spans, min_span, matches, can_capture), at <= spans.size
  decreases at
  claim accepts(
    template.slots_through(at),
    items,
    block_end(spans, at, items.size),
    min_span,
    matches,
    can_capture,
  )

  block_is_accepted(
    template,
    at,
    items,
    block_end(spans, at, items.size),
    min_span,
    matches,
    can_capture,
  )
  if at > 0 {
    fitting_items_are_accepted(template, items, spans, at - 1, min_span, matches, can_capture)
  }
}

proof fn accepted_items_fit<T: Owned, Item: Exact>(
  template: Template<T>,
  at: Size,
  items: [Item],
  end: Size,
  min_span: Size,
  matches: fn(T, Item) -> Bool,
  can_capture: fn(Item) -> Bool,
) {
  require at < template.blocks.size
  require accepts(template.slots_through(at), items, end, min_span, matches, can_capture)
  decreases at

  has_spans = any spans: List<Span> {
    spans.size == at and template.fits_up_to(items, end, spans, min_span, matches, can_capture)
  }

  claim has_spans

  block_is_accepted(template, at, items, end, min_span, matches, can_capture)
  span_end = end - template.blocks[at].size
  if at == 0 {
    prove template.fits_up_to(items, end, List<Span>(), min_span, matches, can_capture)
  } else {
    prove every start in 0..=span_end - min_span {
      if accepts(template.slots_through(at - 1), items, start, min_span, matches, can_capture)
          and can_stretch(items, start, span_end, can_capture) {
        has_spans
      }
    } by {
      accepted_items_fit(template, at - 1, items, start, min_span, matches, can_capture)
      prove every earlier: List<Span> {
        if earlier.size == at - 1
            and template.fits_up_to(items, start, earlier, min_span, matches, can_capture) {
          has_spans
        }
      } by {
        one_more_span_fits(
          template,
          items,
          earlier,
          Span { start, end: span_end },
          end,
          min_span,
          matches,
          can_capture,
        )
      }
    }
  }
}

proof fn one_more_span_fits<T: Owned, Item: Exact>(
  template: Template<T>,
  items: [Item],
  earlier: [Span],
  span: Span,
  end: Size,
  min_span: Size,
  matches: fn(T, Item) -> Bool,
  can_capture: fn(Item) -> Bool,
) {
  require earlier.size < template.wildcards.size

  block = template.blocks[earlier.size + 1]

  require template.fits_up_to(items, span.start, earlier, min_span, matches, can_capture)
  require span.start + min_span <= span.end, can_stretch(items, span.start, span.end, can_capture)
  require span.end + block.size == end, ends_at_spec(block, items, end, matches)

  claim any spans: List<Span> {
    spans.size == earlier.size + 1
      and template.fits_up_to(items, end, spans, min_span, matches, can_capture)
  }

  prove template.fits_up_to(items, end, earlier + [span], min_span, matches, can_capture)
}

spec fn Template.can_end_block<T: Owned, Item: Exact>(
  self,
  at: Int,
  items: [Item],
  end: Int,
  matches: fn(T, Item) -> Bool,
) -> Bool {
  @blocks.get(at) is some(block)
    and ends_at_spec(block, items, end, matches)
    and (at > 0 or end == block.size)
}

// If another match has a block further left than `start`, the wildcard before it can take the
// slack.
proof fn block_is_rightmost<T: Owned, Item: Exact>(
  template: Template<T>,
  at: Size,
  items: [Item],
  other: [Span],
  start: Int,
  end: Int,
  min_span: Size,
  matches: fn(T, Item) -> Bool,
  can_capture: fn(Item) -> Bool,
) {
  require at < template.wildcards.size, start <= end
  require template.is_uniform_on(items, matches, can_capture)
  require template.fits(items, other, min_span, matches, can_capture)
  require can_stretch(items, other[at].end, end, can_capture)
  require every later in start + 1..=end - min_span {
    not template.can_end_block(at, items, later, matches)
  }

  size = template.blocks[at].size
  claim can_stretch(items, other[at].start, start, can_capture)
  claim if template.can_end_block(at, items, start, matches) {
    can_stretch(items, block_start(other, at), start - size, can_capture)
  }

  left = other[at].start
  if template.can_end_block(at, items, start, matches) and left < start {
    prove every i in left - size..start { can_capture(items[i]) } by {
      slack_can_be_captured(template, at, items, left, start, i, matches, can_capture)
    }
  }
}

// An item under the block that ends at `left` is like its twin under the one that ends at `right`.
proof fn slack_can_be_captured<T: Owned, Item: Exact>(
  template: Template<T>,
  at: Size,
  items: [Item],
  left: Int,
  right: Int,
  i: Int,
  matches: fn(T, Item) -> Bool,
  can_capture: fn(Item) -> Bool,
) {
  require at < template.blocks.size

  block = template.blocks[at]

  require template.is_uniform_on(items, matches, can_capture)
  require ends_at_spec(block, items, left, matches), ends_at_spec(block, items, right, matches)
  require left < right, can_stretch(items, left, right, can_capture)
  require left - block.size <= i < right
  decreases right - i

  claim can_capture(items[i])

  if i < left {
    slack_can_be_captured(template, at, items, left, right, i + right - left, matches, can_capture)
  }
}
