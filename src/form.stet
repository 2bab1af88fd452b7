// A submitted form, as the outputs show it. It's built from a Submission alone, so it can know
// nothing of hidden fields but the two flags.
import json { Json }
import time
import ./buffer
import ./field { Cell, Field }
import ./outcome { Irregularity, Outcome }
import ./protocol { Layout, Position, ScreenSize, SendKey }
import ./screen { Submission }
import ./form_spec {
  depicts, glyph_at, has_just_one_entry, is_drawn, lists, must_be_listed, reads_as, spells,
}

// A protected field is `displayed`. An input field is `kept` if the terminal didn't return it.
pub type Status = displayed | kept | entered | cleared

pub data ListedFlag { kind: Irregularity, row: Int, column: Int, text: Text }

pub data ListedField {
  row: Int,
  column: Int,
  size: Int,
  wraps: Bool,
  label: Text?,
  status: Status,
  displayed: Text,           // what the field held before the clerk's turn
  carried_from: List<Int>,   // the earlier forms on which the clerk typed some of `displayed`
  is_reworked: Bool,         // the clerk typed some of `displayed`, but it isn't one whole entry
  is_partly_withheld: Bool,  // some of `displayed` was once hidden, and is left out
  entered: Text?,
  submitted: Text,
  flags: List<ListedFlag>,
}

pub ListedField is Json { writes_null = true }

// Who put a character on the screen: the host, in a protected field or an input field, or the
// clerk, on this form or an earlier one.
pub type Ink = fixed | input | entered | carried

pub data Glyph { character: Char = ' ', ink: Ink = :fixed }

pub data Form {
  number: Int,
  key: Text,
  time: time.Timestamp?,
  rows: List<List<Glyph>>,
  fields: List<ListedField>,
  wrote_unlisted_field: Bool,
  has_unlisted_irregularity: Bool,
}

pub fn Form.new(
  layout: Layout,
  number: Int,
  key: SendKey,
  sent: time.Timestamp?,
  submission: Submission,
) -> Form {
  proved require every changed in submission.outcomes { buffer.fits(changed.after, layout.size()) }
  claim result.number == number and result.key == protocol.key_name(key) and result.time == sent
  claim every at in 0..layout.size() {
    glyph_at(result.rows, at, layout) is some(glyph)
      and is_drawn(glyph, at, submission.outcomes, layout.size(), number)
  }

  claim every listed in result.fields {
    any changed in submission.outcomes { lists(listed, changed, layout) }
  }

  claim every changed in submission.outcomes {
    if must_be_listed(changed) {
      any listed in result.fields { lists(listed, changed, layout) }
    }
  }

  claim result.fields.size == submission.outcomes.count(changed => must_be_listed(changed))
  claim result.wrote_unlisted_field == submission.wrote_unlisted_field
  claim result.has_unlisted_irregularity == submission.has_unlisted_irregularity
  claim result.is_flagged()
    == (submission.wrote_unlisted_field
      or submission.has_unlisted_irregularity
      or submission.outcomes.any(changed => changed.flags.size > 0))

  outcomes = submission.outcomes
  fields = List.filled_by(outcomes.size, index => {
    previous = outcomes[(index - 1).floor_mod(outcomes.size)]
    list_field(layout, outcomes[index], previous.before)
  })

  prove every index in 0..outcomes.size {
    fields[index].is_filler() != must_be_listed(outcomes[index])
  }

  Form {
    number,
    key: protocol.key_name(key),
    time: sent,
    rows: draw(layout, outcomes, number),
    fields: fields
      .filter(field => not field.is_filler())
      .sorted_by(field => (field.row, field.column)),
    wrote_unlisted_field: submission.wrote_unlisted_field,
    has_unlisted_irregularity: submission.has_unlisted_irregularity,
  }
}

pub fn Form.is_flagged(self) -> Bool {
  @wrote_unlisted_field
    or @has_unlisted_irregularity
    or @fields.any(field => not field.flags.is_empty())
}

// Hosts end each input field by starting a blank protected one, and those would swamp the list.
fn ListedField.is_filler(self) -> Bool {
  @status is :displayed and @displayed.is_blank() and @flags.is_empty() and not @is_partly_withheld
}

fn list_field(layout: Layout, changed: Outcome, previous: Field) -> ListedField {
  claim lists(result, changed, layout)
  claim result.is_filler() != must_be_listed(changed)

  field = changed.before
  carried_from = Set.of(field.cells.filter_map(typed_on)).keys().sorted()
  ListedField {
    row: layout.row(field.start),
    column: layout.column(field.start),
    size: field.cells.size,
    wraps: field.start + field.cells.size > layout.size(),
    label: label_of(layout, field, previous),
    status: status_of(changed),
    displayed: contents(field.cells),
    carried_from,
    is_reworked: not carried_from.is_empty() and not is_whole_entry(field.cells),
    is_partly_withheld: field.cells.has(:withheld),
    entered: changed.entered.map(text_of),
    submitted: contents(changed.after.cells),
    flags: changed.flags.map(flag => ListedFlag {
      kind: flag.kind,
      row: layout.row(flag.at),
      column: layout.column(flag.at),
      text: text_of(flag.text),
    }),
  }
}

fn status_of(changed: Outcome) -> Status {
  if changed.before.attribute.is_protected { return :displayed }
  text = changed.entered else return :kept
  if text.is_empty() { :cleared } else { :entered }
}

// The protocol has no field names, so an input field borrows the protected text just to its left.
fn label_of(layout: Layout, field: Field, previous: Field) -> Text? {
  if field.attribute.is_protected or not previous.attribute.is_protected { return none }
  if previous.offset_of(field.start, layout.size()) != previous.cells.size + 1 { return none }

  // The field's own attribute takes up one of the columns to its left.
  room = try Size.of(layout.column(field.start) - 2)
  label = contents(previous.cells.last_items(room))
  if label.is_blank() { none } else { label.trim() }
}

fn typed_on(cell: Cell) -> Int? {
  if cell is :character(_, :clerk(form, _, _)) { form } else { none }
}

fn character_of(cell: Cell) -> Char {
  if cell is :character(character, _) { character } else { ' ' }
}

// Leaves out the unused cells at either end.
fn trimmed(cells: [Cell]) -> [Cell] {
  first = cells.find_where(cell => cell is :character(_, _)) else return []
  last = cells.find_last_where(cell => cell is :character(_, _)) else panic("one was just found")
  cells[first..last + 1]
}

fn is_whole_entry(cells: [Cell]) -> Bool {
  claim result == has_just_one_entry(cells)

  value = trimmed(cells)
  [:character(_, :clerk(form, _, _)), ..] = value else return false
  for offset, cell in value {
    :character(_, :clerk(number, place, length)) = cell else return false
    if number != form or place != offset or length != value.size { return false }
  }

  true
}

// The unused cells between characters become spaces.
fn contents(cells: [Cell]) -> Text {
  claim reads_as(result, cells)
  claim result.is_blank() == every cell in cells {
    if cell is :character(character, _) { is_blank_char(Int(character)) }
  }

  text_of(trimmed(cells).map(character_of))
}

pub fn glyph_text(glyphs: [Glyph]) -> Text { text_of(glyphs.map(glyph => glyph.character)) }

fn text_of(characters: [Char]) -> Text {
  claim spells(result, characters)

  var text = ""
  for character in characters { text.push_char(character) }
  text
}

fn ink_of(cell: Cell, field: Field, number: Int) -> Ink {
  if typed_on(cell) is some(form) {
    return if form == number { :entered } else { :carried }
  }

  if field.attribute.is_protected { :fixed } else { :input }
}

// Attributes and hidden fields are left blank, as they were on the terminal.
fn draw(layout: Layout, outcomes: [Outcome], number: Int) -> List<List<Glyph>> {
  proved require every changed in outcomes { buffer.fits(changed.after, layout.size()) }
  claim every at in 0..layout.size() {
    glyph_at(result, at, layout) is some(glyph)
      and is_drawn(glyph, at, outcomes, layout.size(), number)
  }

  size = layout.size()
  var glyphs = List.filled(size, Glyph {})
  for done, changed in outcomes {
    invariant every at in 0..size { is_drawn(glyphs[at], at, outcomes[..done], size, number) }

    field = changed.after
    spec before = glyphs
    for offset, cell in field.cells {
      invariant every at in 0..size {
        if field.offset_of(at, size) < offset {
          depicts(glyphs[at], buffer.slot_of(field, at, size), number)
        } else {
          glyphs[at] == before[at]
        }
      }

      glyphs[(field.start + offset) % size] = Glyph {
        character: character_of(cell),
        ink: ink_of(cell, field, number),
      }
    }
  }

  in_rows(glyphs, layout)
}

fn in_rows(glyphs: [Glyph], layout: Layout) -> List<List<Glyph>> {
  require glyphs.size == layout.size()
  claim every at in 0..glyphs.size { glyph_at(result, at, layout) == glyphs[at] }

  width = layout.columns
  List.filled_by(layout.rows, row => copy glyphs[row * width..(row + 1) * width])
}
