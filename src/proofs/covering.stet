// Why a pattern that matches another's outline matches all of its paths.

part of specificity

spec fn is_outline_of(steps: [Step], slots: [Slot<NamePattern>]) -> Bool {
  steps.size == slots.size and every at, slot in slots {
    match slot {
      :fixed(name) => steps[at] is :name(bytes) and bytes == name_outline(name.slots())
      :wildcard(_) => steps[at] is :many_names
    }
  }
}

spec fn name_outline(slots: [Slot<u8>]) -> [u8] {
  slots.map(slot => if slot is :fixed(byte) { byte } else { 0xff })
}

proof fn joined_blocks_are_outline(name: NamePattern, at: Int) {
  require 0 <= at < name.blocks.size
  decreases at
  claim name.blocks[..at + 1].join(unknown_part) == name_outline(name.slots_through(at))

  if at > 0 { joined_blocks_are_outline(name, at - 1) }
}

// Each item of `outline` is a fair stand-in for whatever its slot of `narrow` could match. So if
// `wide` accepts the first `count` of them, it accepts what those slots do.
proof fn accepting_is_transitive<T, Mark: Exact, Item: Exact>(
  wide: [Slot<T>],
  narrow: [Slot<T>],
  outline: [Mark],
  count: Int,
  items: [Item],
  end: Int,
  min_span: Int,
  matches_mark: fn(T, Mark) -> Bool,
  can_capture_mark: fn(Mark) -> Bool,
  matches: fn(T, Item) -> Bool,
  can_capture: fn(Item) -> Bool,
) {
  require 0 <= count <= narrow.size, outline.size == narrow.size, 0 <= min_span <= 1
  require are_captured_alike(narrow, outline, items, can_capture_mark, matches, can_capture)
  require every slot in wide {
    every at, mark in outline {
      if slot is :fixed(outer) and matches_mark(outer, mark) {
        narrow[at] is :fixed(inner) and every item in items {
          if matches(inner, item) { matches(outer, item) }
        }
      }
    }
  }

  require accepts(wide, outline, count, min_span, matches_mark, can_capture_mark)
  require accepts(narrow[..count], items, end, min_span, matches, can_capture)
  decreases wide.size

  is_accepted = accepts(wide, items, end, min_span, matches, can_capture)
  claim is_accepted

  if wide.size == 0 { return }
  earlier = wide[..wide.size - 1]
  if wide[wide.size - 1] is :fixed(_) {
    accepting_is_transitive(
      earlier,
      narrow,
      outline,
      count - 1,
      items,
      end - 1,
      min_span,
      matches_mark,
      can_capture_mark,
      matches,
      can_capture,
    )
    return
  }

  prove every first in 0..=count - min_span {
    if accepts(earlier, outline, first, min_span, matches_mark, can_capture_mark)
        and (every at in first..count { can_capture_mark(outline[at]) }) {
      is_accepted
    }
  } by {
    marks_are_captured(
      narrow, outline, first, count, items, end, min_span, can_capture_mark, matches, can_capture,
    )
    prove every start in 0..=end {
      if accepts(narrow[..first], items, start, min_span, matches, can_capture) {
        accepts(earlier, items, start, min_span, matches, can_capture)
      }
    } by {
      accepting_is_transitive(
        earlier, narrow, outline, first, items, start, min_span, matches_mark, can_capture_mark,
        matches, can_capture,
      )
    }
  }
}

spec fn are_captured_alike<T, Mark: Exact, Item: Exact>(
  narrow: [Slot<T>],
  outline: [Mark],
  items: [Item],
  can_capture_mark: fn(Mark) -> Bool,
  matches: fn(T, Item) -> Bool,
  can_capture: fn(Item) -> Bool,
) -> Bool {
  every at, mark in outline {
    if can_capture_mark(mark) and narrow.get(at) is some(:fixed(inner)) {
      every item in items {
        if matches(inner, item) { can_capture(item) }
      }
    }
  }
}

// A wildcard that can capture some of the outline can capture what that stands for.
proof fn marks_are_captured<T, Mark: Exact, Item: Exact>(
  narrow: [Slot<T>],
  outline: [Mark],
  first: Int,
  count: Int,
  items: [Item],
  end: Int,
  min_span: Int,
  can_capture_mark: fn(Mark) -> Bool,
  matches: fn(T, Item) -> Bool,
  can_capture: fn(Item) -> Bool,
) {
  require 0 <= first <= count <= narrow.size, outline.size == narrow.size, 0 <= min_span <= 1
  require are_captured_alike(narrow, outline, items, can_capture_mark, matches, can_capture)
  require every at in first..count { can_capture_mark(outline[at]) }
  require accepts(narrow[..count], items, end, min_span, matches, can_capture)
  decreases count

  latest = if first < count { end - min_span } else { end }
  has_start = any start in 0..=latest {
    accepts(narrow[..first], items, start, min_span, matches, can_capture)
      and template.can_stretch(items, start, end, can_capture)
  }

  claim has_start

  if first == count { return }
  prove every middle in 0..=end - min_span {
    if accepts(narrow[..count - 1], items, middle, min_span, matches, can_capture)
        and template.can_stretch(items, middle, end, can_capture) {
      has_start
    }
  } by {
    marks_are_captured(
      narrow,
      outline,
      first,
      count - 1,
      items,
      middle,
      min_span,
      can_capture_mark,
      matches,
      can_capture,
    )
  }
}

proof fn name_outline_stands_for_names(
  wide: NamePattern,
  narrow: NamePattern,
  name: [u8],
  style: Style,
) {
  outline = name_outline(narrow.slots())

  require is_well_formed(wide.slots(), style)
  require matches_name_spec(wide, outline, style), matches_name_spec(narrow, name, style)

  claim matches_name_spec(wide, name, style)

  accepting_is_transitive(
    wide.slots(),
    narrow.slots(),
    outline,
    outline.size,
    name,
    name.size,
    1,
    (a, b) => style.is_same_byte(a, b),
    byte => style.can_capture_spec(byte),
    (a, b) => style.is_same_byte(a, b),
    byte => style.can_capture_spec(byte),
  )
  name_is_like_outline(narrow, name, style)
}

proof fn name_is_like_outline(narrow: NamePattern, name: [u8], style: Style) {
  outline = name_outline(narrow.slots())

  require matches_name_spec(narrow, name, style)

  claim if style.is_navigation_spec(name) { style.is_navigation_spec(outline) }
  claim if style.can_capture_name_spec(outline) { style.can_capture_name_spec(name) }

  pattern.matched_bytes_are_alike(narrow.slots(), name, name.size, style)
}

spec fn accepts_step(outer: NamePattern, step: Step, style: Style) -> Bool {
  step is :name(name) and matches_name_spec(outer, name, style)
}

spec fn is_capturable_step(step: Step, style: Style) -> Bool {
  step is not :name(name) or style.can_capture_name_spec(name)
}

proof fn outline_stands_for_path(
  wide: [Slot<NamePattern>],
  narrow: [Slot<NamePattern>],
  outline: [Step],
  path: [[u8]],
  style: Style,
) {
  require are_well_formed(wide, style), is_outline_of(outline, narrow)
  require accepts(
    wide,
    outline,
    outline.size,
    0,
    (outer, step) => accepts_step(outer, step, style),
    step => is_capturable_step(step, style),
  )
  require accepts_path(narrow, path, path.size, style)
  claim accepts_path(wide, path, path.size, style)

  prove every at, step in outline {
    if narrow[at] is :fixed(inner) { stands_for(step, inner, wide, path, style) }
  } by {
    if narrow[at] is :fixed(own) { step_stands_for_names(step, own, wide, path, style) }
  }

  accepting_is_transitive(
    wide,
    narrow,
    outline,
    outline.size,
    path,
    path.size,
    0,
    (outer, step) => accepts_step(outer, step, style),
    step => is_capturable_step(step, style),
    (outer, name) => matches_name_spec(outer, name, style),
    name => style.can_capture_name_spec(name),
  )
}

spec fn stands_for(
  step: Step,
  inner: NamePattern,
  wide: [Slot<NamePattern>],
  path: [[u8]],
  style: Style,
) -> Bool {
  every name in path {
    if matches_name_spec(inner, name, style) { is_like(name, step, wide, style) }
  }
}

spec fn is_like(name: [u8], step: Step, wide: [Slot<NamePattern>], style: Style) -> Bool {
  (style.can_capture_name_spec(name) or not is_capturable_step(step, style))
    and every slot in wide {
      if slot is :fixed(outer) and accepts_step(outer, step, style) {
        matches_name_spec(outer, name, style)
      }
    }
}

proof fn step_stands_for_names(
  step: Step,
  inner: NamePattern,
  wide: [Slot<NamePattern>],
  path: [[u8]],
  style: Style,
) {
  require are_well_formed(wide, style),
    step is :name(bytes) and bytes == name_outline(inner.slots())
  claim stands_for(step, inner, wide, path, style)

  prove every name in path {
    if matches_name_spec(inner, name, style) { is_like(name, step, wide, style) }
  } by {
    name_is_like_outline(inner, name, style)
    prove every slot in wide {
      if slot is :fixed(outer) and accepts_step(outer, step, style) {
        matches_name_spec(outer, name, style)
      }
    } by {
      if slot is :fixed(own) { name_outline_stands_for_names(own, inner, name, style) }
    }
  }
}

proof fn outline_stands_for_paths(wide: Ranked, narrow: Ranked, spans: [Span]) {
  style = wide.pattern.style

  require narrow.pattern.style == style
  require wide.loosened.fits(
    narrow.outline,
    spans,
    0,
    (outer, step) => accepts_step(outer, step, style),
    step => is_capturable_step(step, style),
  )

  claim wide.pattern.includes(narrow.pattern)

  template.accepts_just_what_fits(
    wide.loosened,
    narrow.outline,
    0,
    (outer, step) => accepts_step(outer, step, style),
    step => is_capturable_step(step, style),
  )
  prove every path: List<Name> {
    if narrow.pattern.matches_spec(path) { wide.pattern.matches_spec(path) }
  } by {
    outline_stands_for_path(
      wide.loosened.slots(),
      narrow.pattern.names.slots(),
      narrow.outline,
      path,
      style,
    )
  }
}
