// A submitted form, as the outputs show it. It's built from a Submission alone, so it can know
// nothing of hidden fields.
import json { Json }
import time
import ./field { Cell, Field }
import ./outcome { Irregularity, Outcome }
import ./protocol { Layout, Reply }
import ./screen { Submission }

// A protected field is `displayed`. An input field is `kept` if the terminal didn't return it.
pub type Status = displayed | kept | entered | cleared

pub data ListedFlag { kind: Irregularity, row: Int, column: Int, text: Text }

pub data ListedField {
  row: Int,
  column: Int,
  size: Int,
  wraps: Bool,
  label: Text?,
  status: Status,
  displayed: Text,           // what the field held before the clerk's turn
  carried_from: List<Int>,   // the earlier forms on which the clerk typed some of `displayed`
  is_partly_withheld: Bool,  // some of `displayed` was once hidden, and is left out
  entered: Text?,
  submitted: Text,
  flags: List<ListedFlag>,
}

pub ListedField is Json { writes_null = true }

// Who put a character on the screen: the host, in a protected field or an input field, or the
// clerk, on this form or an earlier one.
pub type Ink = fixed | input | entered | carried

pub data Glyph { character: Char = ' ', ink: Ink = :fixed }

pub data Form {
  number: Int,
  key: Text,
  time: time.Timestamp?,
  rows: List<List<Glyph>>,
  fields: List<ListedField>,
  wrote_unlisted_field: Bool,
}

pub const unlisted_message = "the reply wrote into a protected field that can't be shown"

pub fn Form.new(layout: Layout, number: Int, reply: Reply, submission: Submission) -> Form {
  outcomes = submission.outcomes
  fields = List.filled_by(outcomes.size, index => {
    previous = outcomes[(index - 1).floor_mod(outcomes.size)]
    list_field(layout, outcomes[index], previous.before)
  })

  Form {
    number,
    key: protocol.key_name(reply.key),
    time: reply.time,
    rows: draw(layout, outcomes, number),
    fields: fields
      .filter(field => not field.is_filler())
      .sorted_by(field => (field.row, field.column)),
    wrote_unlisted_field: submission.wrote_unlisted_field,
  }
}

pub fn Form.is_flagged(self) -> Bool {
  @wrote_unlisted_field or @fields.any(field => not field.flags.is_empty())
}

pub fn Form.heading(self) -> Text {
  sent = if @time is some(moment) { " at {moment}" } else { "" }
  "Form {@number}, sent with {@key}{sent}"
}

// Hosts end each input field by starting a blank protected one, and those would swamp the list.
fn ListedField.is_filler(self) -> Bool {
  @status is :displayed and @displayed.is_blank() and @flags.is_empty() and not @is_partly_withheld
}

// What a reader should know about a field, apart from its flags.
pub fn ListedField.remarks(self) -> List<Text> {
  var remarks = List<Text>()
  if @wraps { remarks.push("wraps past the screen's end") }
  for form in @carried_from { remarks.push("showed the clerk's entry from form {form}") }

  if @is_partly_withheld { remarks.push("some of what it displayed is withheld") }
  remarks
}

fn list_field(layout: Layout, changed: Outcome, previous: Field) -> ListedField {
  field = changed.before
  ListedField {
    row: layout.row(field.start),
    column: layout.column(field.start),
    size: field.cells.size,
    wraps: field.start + field.cells.size > layout.size(),
    label: label_of(layout, field, previous),
    status: status_of(changed),
    displayed: contents(field.cells),
    carried_from: Set.of(field.cells.filter_map(typed_on)).keys().sorted(),
    is_partly_withheld: field.cells.has(:withheld),
    entered: changed.entered.map(text_of),
    submitted: contents(changed.after.cells),
    flags: changed.flags.map(flag => ListedFlag {
      kind: flag.kind,
      row: layout.row(flag.at),
      column: layout.column(flag.at),
      text: text_of(flag.text),
    }),
  }
}

fn status_of(changed: Outcome) -> Status {
  if changed.before.attribute.is_protected { return :displayed }
  text = changed.entered else return :kept
  if text.is_empty() { :cleared } else { :entered }
}

// The protocol has no field names, so an input field borrows the protected text just to its left.
fn label_of(layout: Layout, field: Field, previous: Field) -> Text? {
  if field.attribute.is_protected or not previous.attribute.is_protected { return none }
  if previous.offset_of(field.start, layout.size()) != previous.cells.size + 1 { return none }

  // The field's own attribute takes up one of the columns to its left.
  room = try Size.of(layout.column(field.start) - 2)
  label = contents(previous.cells.last_items(room))
  if label.is_blank() { none } else { label.trim() }
}

fn typed_on(cell: Cell) -> Int? {
  if cell is :character(_, :clerk(form)) { form } else { none }
}

fn character_of(cell: Cell) -> Char {
  if cell is :character(character, _) { character } else { ' ' }
}

// Leaves out the unused cells at either end. Those between characters become spaces.
fn contents(cells: [Cell]) -> Text {
  first = cells.find_where(cell => cell is :character(_, _)) else return ""
  last = cells.find_last_where(cell => cell is :character(_, _)) else return ""
  text_of(cells[first..last + 1].map(character_of))
}

pub fn glyph_text(glyphs: [Glyph]) -> Text { text_of(glyphs.map(glyph => glyph.character)) }

fn text_of(characters: [Char]) -> Text {
  var text = ""
  for character in characters { text.push_char(character) }
  text
}

fn ink_of(cell: Cell, field: Field, number: Int) -> Ink {
  if typed_on(cell) is some(form) {
    return if form == number { :entered } else { :carried }
  }

  if field.attribute.is_protected { :fixed } else { :input }
}

// Attributes and hidden fields are left blank, as they were on the terminal.
fn draw(layout: Layout, outcomes: [Outcome], number: Int) -> List<List<Glyph>> {
  var glyphs = List.filled(layout.size(), Glyph {})
  for changed in outcomes {
    field = changed.after
    for offset, cell in field.cells {
      glyphs[(field.start + offset) % layout.size()] = Glyph {
        character: character_of(cell),
        ink: ink_of(cell, field, number),
      }
    }
  }

  glyphs.chunks(layout.columns).map(row => copy row)
}
