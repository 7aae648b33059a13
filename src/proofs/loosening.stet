// Why the wildcards that `loosen` adds let a pattern match no new path.

part of specificity

// `wide` matches whatever `narrow` does.
spec fn is_within(narrow: [Slot<NamePattern>], wide: [Slot<NamePattern>]) -> Bool {
  opaque
  every sample: Sample {
    if sample.fits(narrow) { sample.fits(wide) }
  }
}

// The first `end` names of a path.
data Sample { path: List<Name>, end: Int, style: Style }

spec fn Sample.fits(self, slots: [Slot<NamePattern>]) -> Bool {
  accepts_path(slots, @path, @end, @style)
}

spec fn then_many(slots: [Slot<NamePattern>]) -> [Slot<NamePattern>] { slots + [:wildcard("")] }

spec fn has_names_of(loosened: [Slot<NamePattern>], slots: [Slot<NamePattern>]) -> Bool {
  every slot in loosened {
    slot is :wildcard(_) or any other in slots { identical(slot, other) }
  }
}

spec fn are_any_names(names: [NamePattern]) -> Bool {
  every name in names {
    name.wildcards.size == 1 and name.blocks[0].size == 0 and name.blocks[1].size == 0
  }
}

// A loose name's last wildcard is made up for by the one before its block, or by the one after.
spec fn is_loosened_up_to(
  loosened: [Slot<NamePattern>],
  names: Template<NamePattern>,
  index: Int,
  at: Int,
) -> Bool {
  opaque
  if not (0 <= index < names.blocks.size and 0 <= at <= names.blocks[index].size) { return false }
  block = names.blocks[index]
  done = names.slots_up_to(index, at)
  follows_many = index > 0 and are_any_names(block[..at])
  precedes_many = index < names.wildcards.size and are_any_names(block[at..])
  is_within(loosened, then_many(done))
    and (precedes_many or is_within(loosened, done))
    and (not follows_many or is_within(then_many(done), done))
}

proof fn loosening_starts_block(
  loosened: [Slot<NamePattern>],
  names: Template<NamePattern>,
  index: Int,
) {
  require 0 <= index < names.blocks.size
  require if index == 0 {
    loosened.size == 0
  } else {
    is_loosened_up_to(loosened, names, index - 1, names.blocks[index - 1].size)
  }

  claim is_loosened_up_to(if index == 0 { loosened } else { then_many(loosened) }, names, index, 0)

  if index > 0 {
    done = names.slots_through(index - 1)
    wildcard = names.wildcards[index - 1]
    wildcards_merge(loosened, done, "", wildcard)
    wildcards_merge(done + [:wildcard(wildcard)], done, wildcard, wildcard)
  }
}

proof fn loosening_adds_name(
  loosened: [Slot<NamePattern>],
  names: Template<NamePattern>,
  index: Int,
  at: Int,
) {
  require 0 <= index < names.blocks.size, 0 <= at < names.blocks[index].size
  require is_loosened_up_to(loosened, names, index, at)

  block = names.blocks[index]
  slot = Slot<NamePattern>.fixed(block[at])
  follows_many = index > 0 and are_any_names(block[..at + 1])
  is_loose = follows_many or (index < names.wildcards.size and are_any_names(block[at..]))
  next = if is_loose { then_many(then_many(loosened) + [slot]) } else { loosened + [slot] }
  claim is_loosened_up_to(next, names, index, at + 1)

  done = names.slots_up_to(index, at)
  if is_loose {
    wildcards_merge(loosened, done, "", "")
    any_name_swaps_with_many(then_many(loosened), done, block[at])
    wildcards_merge(then_many(loosened) + [slot], done + [slot], "", "")
    if follows_many { slot_keeps_within(then_many(done), done, slot) }
  } else {
    slot_keeps_within(loosened, done, slot)
  }
}

proof fn slot_keeps_within(
  narrow: [Slot<NamePattern>],
  wide: [Slot<NamePattern>],
  slot: Slot<NamePattern>,
) {
  require is_within(narrow, wide), slot is :fixed(_)
  claim is_within(narrow + [slot], wide + [slot])

  prove every sample: Sample {
    if sample.fits(narrow + [slot]) { sample.fits(wide + [slot]) }
  } by {
    prove sample.end > 0 and Sample { ..sample, end: sample.end - 1 }.fits(wide)
  }
}

proof fn wildcards_merge(
  narrow: [Slot<NamePattern>],
  wide: [Slot<NamePattern>],
  was: Text,
  now: Text,
) {
  require is_within(narrow, wide + [:wildcard(was)])
  claim is_within(then_many(narrow), wide + [:wildcard(now)])

  prove every sample: Sample {
    if sample.fits(then_many(narrow)) { sample.fits(wide + [:wildcard(now)]) }
  } by {
    prove every end in 0..=sample.end {
      if accepts_path(narrow, sample.path, end, sample.style) {
        accepts_path(wide + [:wildcard(was)], sample.path, end, sample.style)
      }
    }
  }
}

// "<many...>/<one>" and "<one>/<many...>" match the same paths.
proof fn any_name_swaps_with_many(
  narrow: [Slot<NamePattern>],
  wide: [Slot<NamePattern>],
  one: NamePattern,
) {
  require are_any_names([one]), is_within(narrow, then_many(wide))

  slot = Slot<NamePattern>.fixed(one)
  claim is_within(narrow + [slot], then_many(wide + [slot]))
  claim is_within(then_many(wide + [slot]), then_many(wide) + [slot])

  slot_keeps_within(narrow, then_many(wide), slot)
  prove every sample: Sample {
    sample.fits(then_many(wide) + [slot]) == sample.fits(then_many(wide + [slot]))
  } by {
    any_name_swaps_in_path(wide, one, sample.path, sample.end, sample.style)
  }
}

proof fn any_name_swaps_in_path(
  slots: [Slot<NamePattern>],
  one: NamePattern,
  path: [[u8]],
  end: Int,
  style: Style,
) {
  require are_any_names([one])

  slot = Slot<NamePattern>.fixed(one)
  ends_in_names = end <= path.size and any start in 0..end {
    accepts_path(slots, path, start, style)
      and every at in start..end { style.can_capture_name_spec(path[at]) }
  }

  claim accepts_path(then_many(slots) + [slot], path, end, style) == ends_in_names
  claim accepts_path(then_many(slots + [slot]), path, end, style) == ends_in_names

  prove every name in path {
    matches_name_spec(one, name, style) == style.can_capture_name_spec(name)
  }

  prove every at, name in path {
    accepts_path(slots + [slot], path, at + 1, style)
      == (accepts_path(slots, path, at, style) and style.can_capture_name_spec(name))
  }
}
