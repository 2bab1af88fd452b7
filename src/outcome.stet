// What a reply does to one visible field, and whether its entries are irregular in any field.
part proofs/outcome

import ./buffer
import ./field { Cell, Field }
import ./protocol { Entry, Position, ScreenSize }

// Something that a working terminal wouldn't have sent.
pub table Irregularity | message: Str {
  protected_write      | "the reply wrote into this protected field, which was left as it was"
  misplaced            | "the reply wrote somewhere other than the field's start, which wasn't applied"
  too_long             | "the reply ran past the end of the field, and the excess is left out"
  superseded           | "the reply returned this field again, and the later value stands"
}

// `text` is the part of the entry that lies inside the field. The rest is never kept, since it
// might have been meant for a hidden field.
pub data Flag { kind: Irregularity, at: Position, text: List<Char> }

// `entered` is none if the field wasn't returned, and empty if it was cleared.
pub data Outcome { before: Field, after: Field, entered: List<Char>?, flags: List<Flag> }

// The entry is addressed to one of the field's cells, or else to its attribute, just before them.
fn text_inside(field: Field, entry: Entry, screen_size: ScreenSize) -> [Char] {
  offset = field.offset_of(entry.at, screen_size)
  room = if offset < field.cells.size { field.cells.size - offset } else { field.cells.size + 1 }
  entry.text.first_items(room)
}

// Returns the index of the entry whose text the field takes.
fn find_accepted(field: Field, entries: [Entry]) -> Int? {
  entries.find_last_where(entry => not field.attribute.is_protected and field.starts_at(entry.at))
}

fn irregularity(field: Field, entry: Entry, is_accepted: Bool) -> Irregularity? {
  if field.attribute.is_protected { return :protected_write }
  if not field.starts_at(entry.at) { return :misplaced }
  if not is_accepted { return :superseded }
  if entry.text.size > field.cells.size { :too_long } else { none }
}

fn typed_over(field: Field, text: [Char], this_form: Int) -> Field {
  cells = List.filled_by(field.cells.size, offset => {
    if offset < text.size {
      Cell.character(text[offset], :clerk(this_form, u16(offset), u16(text.size)))
    } else {
      Cell.empty
    }
  })

  Field.new(field.start, field.attribute, cells)
}

pub spec fn is_last_for(field: Field, entries: [Entry], index: Int) -> Bool {
  0 <= index < entries.size
    and entries[index].at == field.start
    and every later in index + 1..entries.size { entries[later].at != field.start }
}

// A working terminal returns only input fields, each once, from its first cell and within its size.
spec fn is_regular(field: Field, entries: [Entry], index: Int) -> Bool {
  not field.attribute.is_protected
    and field.cells.size > 0
    and is_last_for(field, entries, index)
    and entries[index].text.size <= field.cells.size
}

pub spec fn has_irregular_entry(field: Field, entries: [Entry], size: ScreenSize) -> Bool {
  any index, entry in entries {
    field.covers(entry.at, size) and not is_regular(field, entries, index)
  }
}

// The field holds as much of `text` as fits, as the clerk's entry on this form, and nothing else.
pub spec fn holds_only(field: Field, text: [Char], this_form: Int) -> Bool {
  every index in 0..field.cells.size {
    if index < text.size {
      field.cells[index] is :character(character, :clerk(form, offset, length))
        and character == text[index]
        and form == this_form
        and offset == index
        and length == min(text.size, field.cells.size)
    } else {
      field.cells[index] is :empty
    }
  }
}

pub spec fn has_same_shape(first: Field, second: Field) -> Bool {
  first.start == second.start
    and first.attribute == second.attribute
    and first.cells.size == second.cells.size
}

// What SPEC.md says of a visible field.
pub spec fn follows_rules(
  changed: Outcome,
  entries: [Entry],
  size: ScreenSize,
  this_form: Int,
) -> Bool {
  Outcome { before, after, entered, flags } = changed
  is_kept = before.attribute.is_protected
    or before.cells.size == 0
    or every entry in entries { entry.at != before.start }
  is_violated = before.attribute.is_protected
    and any entry in entries { before.covers(entry.at, size) }

  has_same_shape(after, before)
    and (entered is none) == is_kept
    and (if is_kept { after == before })
    and (every index in 0..entries.size {
      if not is_kept and is_last_for(before, entries, index) {
        holds_only(after, entries[index].text, this_form)
          and entered is some(text)
          and text == entries[index].text.first_items(before.cells.size)
      }
    })
    and is_violated == flags.any(flag => flag.kind is :protected_write)
    and (flags.size > 0) == has_irregular_entry(before, entries, size)
}

spec fn is_irregular(field: Field, entries: [Entry], size: ScreenSize, index: Int) -> Bool {
  entries.get(index) is some(entry)
    and field.covers(entry.at, size)
    and not is_regular(field, entries, index)
}

spec fn irregular_indexes(field: Field, entries: [Entry], size: ScreenSize, count: Int) -> [Int] {
  range_list(0, count).filter(index => is_irregular(field, entries, size, index))
}

spec fn is_flag_for(
  flag: Flag,
  field: Field,
  entries: [Entry],
  size: ScreenSize,
  index: Int,
) -> Bool {
  entry = entries.get(index) else return false
  is_input = not field.attribute.is_protected
  is_at_start = field.cells.size > 0 and entry.at == field.start

  // The field's attribute is just before its cells, so an entry that's addressed there has that
  // position as well as all of theirs.
  offset = field.offset_of(entry.at, size)
  is_at_attribute = offset >= field.cells.size
  room = if is_at_attribute { 1 + field.cells.size } else { field.cells.size - offset }
  flag.at == entry.at and flag.text == entry.text.first_items(room) and match flag.kind {
    :protected_write => not is_input
    :misplaced => is_input and not is_at_start
    :superseded => is_input and is_at_start and not is_last_for(field, entries, index)
    :too_long => is_input and is_at_start and is_last_for(field, entries, index)
  }
}

// There's one flag for each irregular entry among the first `count`, in order.
spec fn are_flags_for(
  flags: [Flag],
  field: Field,
  entries: [Entry],
  size: ScreenSize,
  count: Int,
) -> Bool {
  indexes = irregular_indexes(field, entries, size, count)
  flags.size == indexes.size
    and every number, flag in flags { is_flag_for(flag, field, entries, size, indexes[number]) }
}

// The flag quotes the entry from its first character. It never goes outside the field, and stops
// short of the entry's end only at the field's last position.
spec fn quotes(flag: Flag, entry: Entry, field: Field, size: ScreenSize) -> Bool {
  count = flag.text.size
  flag.at == entry.at
    and flag.text.is_prefix_of(entry.text)
    and count <= size
    and (every offset in 0..count { field.covers((entry.at + offset) % size, size) })
    and if count < entry.text.size {
      count > 0 and (entry.at + count) % size == (field.start + field.cells.size) % size
    }
}

// `entries` is the whole reply, in the order it was sent.
pub fn of(field: Field, entries: [Entry], screen_size: ScreenSize, this_form: Int) -> Outcome {
  proved require not field.attribute.is_hidden
  claim result.before == field and follows_rules(result, entries, screen_size, this_form)
  claim are_flags_for(result.flags, field, entries, screen_size, entries.size)

  // No flag loses text that lies in its field, or shows any that might be another field's.
  claim if buffer.fits(field, screen_size) {
    every flag in result.flags {
      any entry in entries { quotes(flag, entry, field, screen_size) }
    }
  }

  accepted = find_accepted(field, entries)
  prove every index, entry in entries {
    (irregularity(field, entry, accepted == index) is none) == is_regular(field, entries, index)
  }

  var flags = List<Flag>()
  for index, entry in entries {
    // So far there's one flag for each irregular entry, in order.
    invariant are_flags_for(flags, field, entries, screen_size, index)
    invariant every flag in flags {
      (flag.kind is :protected_write) == field.attribute.is_protected
    }

    invariant (flags.size > 0) == any earlier in 0..index {
      field.covers(entries[earlier].at, screen_size) and not is_regular(field, entries, earlier)
    }

    if not field.covers(entry.at, screen_size) { continue }
    if irregularity(field, entry, accepted == index) is some(kind) {
      flags.push(Flag { kind, at: entry.at, text: text_inside(field, entry, screen_size) })
    }
  }

  index = accepted else return Outcome { before: field, after: field, entered: none, flags }
  entered = text_inside(field, entries[index], screen_size)
  Outcome { before: field, after: typed_over(field, entered, this_form), entered, flags }
}

// Whether the field would get a flag if it were visible.
pub fn would_flag(field: Field, entries: [Entry], screen_size: ScreenSize) -> Bool {
  claim result == has_irregular_entry(field, entries, screen_size)

  accepted = find_accepted(field, entries)
  for index, entry in entries {
    if not field.covers(entry.at, screen_size) { continue }
    if irregularity(field, entry, accepted == index) is not none { return true }
  }

  false
}
