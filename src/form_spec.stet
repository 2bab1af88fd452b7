// What a form has to say of its screen and its reply. Only claims use these, and they share no code
// with field_list.stet or picture.stet, so that one slip can't be in both.
import ./buffer
import ./field { Cell, Field }
import ./form { Glyph, Ink, ListedField, Status }
import ./outcome { Outcome }
import ./protocol { Layout, Position, ScreenSize }

pub spec fn spells(text: Str, characters: [Char]) -> Bool {
  utf8_chars(text) == characters.map(character => Int(character))
}

// The text runs from the cells' first character to their last, with a space for each gap.
pub spec fn reads_as(text: Str, cells: [Cell]) -> Bool {
  skipped = cells.find_where(cell => cell is :character(_, _)) else 0
  codes = utf8_chars(text)
  end = skipped + codes.size
  end <= cells.size and every offset in skipped..cells.size {
    if cells[offset] is :character(character, _) {
      offset < end and codes[offset - skipped] == Int(character)
    } else {
      offset >= end or (offset < end - 1 and codes[offset - skipped] == ' ')
    }
  }
}

// The cells have every character of one entry, in order, and no other character.
pub spec fn has_just_one_entry(cells: [Cell]) -> Bool {
  start = cells.find_where(cell => cell is :character(_, _)) else return false
  :character(_, :clerk(first_form, _, first_length)) = cells[start] else return false
  start + first_length <= cells.size and every at in start..cells.size {
    if at < start + first_length {
      cells[at] is :character(_, :clerk(form, offset, length))
        and form == first_form
        and offset == at - start
        and length == first_length
    } else {
      cells[at] is not :character(_, _)
    }
  }
}

pub spec fn is_place(layout: Layout, row: Int, column: Int, at: Int) -> Bool {
  1 <= column <= layout.columns and (row - 1) * layout.columns + column - 1 == at
}

// What the list says of where a field is, what it held before the clerk's turn, and who wrote that.
pub spec fn describes(listed: ListedField, field: Field, layout: Layout) -> Bool {
  is_place(layout, listed.row, listed.column, field.start)
    and listed.size == field.cells.size
    and listed.wraps == (field.start + field.cells.size > layout.rows * layout.columns)
    and reads_as(listed.displayed, field.cells)
    and listed.is_partly_withheld == field.cells.any(cell => cell is :withheld)
    and (every cell in field.cells {
      if cell is :character(_, :clerk(form, _, _)) { listed.carried_from.has(form) }
    })
    and (every listed_form in listed.carried_from {
      any cell in field.cells {
        cell is :character(_, :clerk(form, _, _)) and form == listed_form
      }
    })
    and listed.is_reworked == (listed.carried_from.size > 0 and not has_just_one_entry(field.cells))
}

pub spec fn lists(listed: ListedField, changed: Outcome, layout: Layout) -> Bool {
  describes(listed, changed.before, layout)
    and reads_as(listed.submitted, changed.after.cells)
    and (if changed.after == changed.before { listed.submitted == listed.displayed })
    and (listed.status is :displayed) == changed.before.attribute.is_protected
    and (if changed.entered is some(characters) {
      listed.entered is some(text)
        and spells(text, characters)
        and (listed.status is :displayed
          or listed.status == if characters.size == 0 { Status.cleared } else { Status.entered })
    } else {
      listed.entered is none and listed.status is :displayed | :kept
    })
    and listed.flags.size == changed.flags.size
    and every index, flag in changed.flags {
      shown = listed.flags[index]
      shown.kind == flag.kind
        and is_place(layout, shown.row, shown.column, flag.at)
        and spells(shown.text, flag.text)
    }
}

// Only a protected field may be left off the list, and only if there's nothing to tell of it.
pub spec fn must_be_listed(changed: Outcome) -> Bool {
  not changed.before.attribute.is_protected
    or changed.flags.size > 0
    or has_contents(changed.before)
}

pub spec fn has_contents(field: Field) -> Bool {
  any cell in field.cells {
    cell is :withheld or (cell is :character(character, _) and not is_blank_char(Int(character)))
  }
}

// The glyph has the cell's character, in its author's ink.
pub spec fn depicts(glyph: Glyph, slot: buffer.Slot, this_form: Int) -> Bool {
  match slot {
    :cell(:character(character, :clerk(form, _, _))) => {
      glyph.character == character
        and glyph.ink == if form == this_form { Ink.entered } else { Ink.carried }
    }
    :cell(:character(character, :host)) =>
      glyph.character == character and glyph.ink is :fixed | :input
    :cell(:empty | :withheld) | :attribute(_) =>
      glyph.character == ' ' and glyph.ink is :fixed | :input
  }
}

pub spec fn has_cell_at(field: Field, at: Position, size: ScreenSize) -> Bool {
  field.offset_of(at, size) < field.cells.size
}

// The glyph shows what the reply left at `at`, or is blank if no visible field has a cell there.
pub spec fn is_drawn(
  glyph: Glyph,
  at: Position,
  outcomes: [Outcome],
  size: ScreenSize,
  this_form: Int,
) -> Bool {
  owner = outcomes.last_where(changed => has_cell_at(changed.after, at, size))
    else return glyph == Glyph {}
  depicts(glyph, buffer.slot_of(owner.after, at, size), this_form)
}

pub spec fn glyph_at(rows: [List<Glyph>], at: Position, layout: Layout) -> Glyph? {
  row = rows.get(at / layout.columns) else return none
  row.get(at % layout.columns)
}
