part of outcome

pub spec fn addressed_to(field: Field, entries: [Entry], size: ScreenSize) -> [Entry] {
  entries.filter(entry => field.covers(entry.at, size))
}

// A field's outcome doesn't depend on the entries that are addressed to other fields.
pub proof fn ignores_other_entries(
  field: Field,
  first: [Entry],
  second: [Entry],
  size: ScreenSize,
  this_form: Int,
) {
  require not field.attribute.is_hidden
  require addressed_to(field, first, size) == addressed_to(field, second, size)
  claim of(field, first, size, this_form) == of(field, second, size, this_form)

  one = of(field, first, size, this_form)
  other = of(field, second, size, this_form)
  flags_ignore_other_entries(field, first, second, size, one.flags, other.flags)
  if field.cells.size > 0 {
    last_return_is_addressed(field, first, size)
    last_return_is_addressed(field, second, size)
  }
}

proof fn indexes_of_rest(field: Field, entries: [Entry], size: ScreenSize, count: Int) {
  require 1 <= count <= entries.size
  claim irregular_indexes(field, entries, size, count)
    == irregular_indexes(field, entries, size, 1)
      + irregular_indexes(field, entries[1..], size, count - 1).map(index => index + 1)

  if count > 1 {
    indexes_of_rest(field, entries, size, count - 1)
    prove is_last_for(field, entries, count - 1) == is_last_for(field, entries[1..], count - 2)
    prove is_irregular(field, entries, size, count - 1)
      == is_irregular(field, entries[1..], size, count - 2)
  }
}

// The flags that are left once the first entry's, if it has one, is taken off.
spec fn later_flags(flags: [Flag], field: Field, entries: [Entry], size: ScreenSize) -> [Flag] {
  if flags.size > 0 and is_irregular(field, entries, size, 0) { flags[1..] } else { flags }
}

proof fn flags_of_rest(flags: [Flag], field: Field, entries: [Entry], size: ScreenSize) {
  require entries.size > 0, are_flags_for(flags, field, entries, size, entries.size)
  claim if is_irregular(field, entries, size, 0) {
    flags.size > 0 and is_flag_for(flags[0], field, entries, size, 0)
  }

  claim are_flags_for(
    later_flags(flags, field, entries, size),
    field,
    entries[1..],
    size,
    entries.size - 1,
  )

  indexes_of_rest(field, entries, size, entries.size)
}

// A flag depends only on the entries after its own, so this takes entries off the front.
proof fn flags_ignore_other_entries(
  field: Field,
  first: [Entry],
  second: [Entry],
  size: ScreenSize,
  ones: [Flag],
  others: [Flag],
) {
  require addressed_to(field, first, size) == addressed_to(field, second, size)
  require are_flags_for(ones, field, first, size, first.size)
  require are_flags_for(others, field, second, size, second.size)
  claim ones == others
  decreases first.size + second.size

  if first.size > 0 { flags_of_rest(ones, field, first, size) }
  if second.size > 0 { flags_of_rest(others, field, second, size) }

  if first.size > 0 and not field.covers(first[0].at, size) {
    flags_ignore_other_entries(field, first[1..], second, size, ones, others)
  } else if second.size > 0 and not field.covers(second[0].at, size) {
    flags_ignore_other_entries(field, first, second[1..], size, ones, others)
  } else if first.size > 0 and second.size > 0 {
    prove first[0] == second[0]
    flags_ignore_other_entries(
      field,
      first[1..],
      second[1..],
      size,
      later_flags(ones, field, first, size),
      later_flags(others, field, second, size),
    )
    prove if field.cells.size > 0 {
      is_last_for(field, first, 0) == is_last_for(field, second, 0)
    }
  }
}

proof fn last_return_is_addressed(field: Field, entries: [Entry], size: ScreenSize) {
  require field.cells.size > 0
  claim entries.last_where(entry => entry.at == field.start)
    == addressed_to(field, entries, size).last_where(entry => entry.at == field.start)

  if entries.size > 0 {
    last_return_is_addressed(field, entries[..entries.size - 1], size)
  }
}
