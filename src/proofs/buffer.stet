part of buffer

spec fn have_own_starts(fields: [Field]) -> Bool {
  every second in 0..fields.size {
    every first in 0..second { fields[first].start != fields[second].start }
  }
}

// A whole field covers just the positions that its attribute governs.
proof fn covers_what_it_governs(slots: Buffer, field: Field, at: Position) {
  require is_whole(slots, field), at < slots.size
  claim field.covers(at, slots.size)
    == (governor(slots, at) == attribute_position(field, slots.size))

  prove slots[attribute_position(field, slots.size)] is :attribute(_)

  end = field.start + field.cells.size
  prove slots[if end < slots.size { end } else { end - slots.size }] is :attribute(_)
  if governor(slots, at) is some(found) {
    prove slot_at(slots, field.start, field.offset_of(found, slots.size)) is some(:attribute(_))
  }
}

proof fn whole_fields_keep_apart(slots: Buffer, fields: [Field]) {
  require every field in fields { is_whole(slots, field) }
  require have_own_starts(fields)
  claim keep_apart(fields, slots.size)

  prove every field in fields {
    every at in 0..slots.size {
      if field.covers(at, slots.size) {
        governor(slots, at) == attribute_position(field, slots.size)
      }
    }
  } by {
    covers_what_it_governs(slots, field, at)
  }
}

proof fn whole_fields_leave_no_gap(slots: Buffer, fields: [Field]) {
  require fields.size > 0, every field in fields { is_whole(slots, field) }
  require every at in 0..slots.size {
    if slots[at] is :attribute(_) {
      any field in fields { field.start == (at + 1) % slots.size }
    }
  }

  claim leave_no_gap(fields, slots.size)

  prove slots[attribute_position(fields[0], slots.size)] is :attribute(_)
  prove every at in 0..slots.size {
    any field in fields { field.covers(at, slots.size) }
  } by {
    if governor(slots, at) is some(found) {
      prove slots[found] is :attribute(_)
      if fields.first_where(field => field.start == (found + 1) % slots.size) is some(owner) {
        covers_what_it_governs(slots, owner, at)
      }
    }
  }
}

proof fn whole_field_agrees(slots: Buffer, field: Field) {
  require is_whole(slots, field)
  claim agrees_with(slots, field)

  prove every at in 0..slots.size {
    if field.covers(at, slots.size) { field.attribute == attribute_at(slots, at) }
  } by {
    covers_what_it_governs(slots, field, at)
  }
}

proof fn secrets_change_no_field(first: Buffer, second: Buffer, one: Field, other: Field) {
  require differ_only_in_secrets(first, second)
  require is_whole(first, one), is_whole(second, other), one.start == other.start
  claim one == other

  prove slot_at(second, one.start, one.cells.size) is some(:attribute(_))

  whole_field_agrees(first, one)
}

pub proof fn secrets_change_no_fields(
  first: Buffer,
  second: Buffer,
  ones: [Field],
  others: [Field],
) {
  require differ_only_in_secrets(first, second),
    are_fields_of(first, ones),
    are_fields_of(second, others)
  claim ones == others

  size = first.size
  filter_same(
    range_list(0, size),
    at => first.get(at) is some(:attribute(_)),
    at => second.get(at) is some(:attribute(_)),
  )
  positions = attribute_positions(first, size)
  prove positions == attribute_positions(second, size)
  if positions.size > 0 {
    prove every index in 0..ones.size { ones[index] == others[index] } by {
      secrets_change_no_field(first, second, ones[index], others[index])
    }
  } else {
    prove every at in 0..size { first[at] is :cell(_) }
  }
}
