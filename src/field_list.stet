// Lists a form's visible fields, with what each displayed and what the clerk entered.
import ./field { Cell, Field }
import ./form { ListedField, ListedFlag, Status }
import ./form_spec { has_just_one_entry, lists, must_be_listed, reads_as, spells }
import ./outcome { Outcome }
import ./protocol { Layout }

pub fn of(layout: Layout, outcomes: [Outcome]) -> List<ListedField> {
  claim every listed in result {
    any changed in outcomes { lists(listed, changed, layout) }
  }

  claim every changed in outcomes {
    if must_be_listed(changed) {
      any listed in result { lists(listed, changed, layout) }
    }
  }

  claim result.size == outcomes.count(changed => must_be_listed(changed))

  fields = List.filled_by(outcomes.size, index => {
    previous = outcomes[(index - 1).floor_mod(outcomes.size)]
    list_field(layout, outcomes[index], previous.before)
  })

  prove every index in 0..outcomes.size {
    is_filler(fields[index]) != must_be_listed(outcomes[index])
  }

  fields.filter(field => not is_filler(field)).sorted_by(field => (field.row, field.column))
}

// Hosts end each input field by starting a blank protected one, and those would swamp the list.
fn is_filler(listed: ListedField) -> Bool {
  listed.status is :displayed
    and listed.displayed.is_blank()
    and listed.flags.is_empty()
    and not listed.is_partly_withheld
}

fn list_field(layout: Layout, changed: Outcome, previous: Field) -> ListedField {
  claim lists(result, changed, layout)
  claim is_filler(result) != must_be_listed(changed)

  field = changed.before
  carried_from = Set.of(field.cells.filter_map(cell => cell.typed_on())).keys().sorted()
  ListedField {
    row: layout.row(field.start),
    column: layout.column(field.start),
    size: field.cells.size,
    wraps: field.start + field.cells.size > layout.size(),
    label: label_of(layout, field, previous),
    status: status_of(changed),
    displayed: contents(field.cells),
    carried_from,
    is_reworked: not carried_from.is_empty() and not is_whole_entry(field.cells),
    is_partly_withheld: field.cells.has(:withheld),
    entered: changed.entered.map(text_of),
    submitted: contents(changed.after.cells),
    flags: changed.flags.map(flag => ListedFlag {
      kind: flag.kind,
      row: layout.row(flag.at),
      column: layout.column(flag.at),
      text: text_of(flag.text),
    }),
  }
}

fn status_of(changed: Outcome) -> Status {
  if changed.before.attribute.is_protected { return :displayed }
  text = changed.entered else return :kept
  if text.is_empty() { :cleared } else { :entered }
}

// The protocol has no field names, so an input field borrows the protected text just to its left.
fn label_of(layout: Layout, field: Field, previous: Field) -> Text? {
  if field.attribute.is_protected or not previous.attribute.is_protected { return none }
  if previous.offset_of(field.start, layout.size()) != previous.cells.size + 1 { return none }

  // The field's own attribute takes up one of the columns to its left.
  room = try Size.of(layout.column(field.start) - 2)
  label = contents(previous.cells.last_items(room))
  if label.is_blank() { none } else { label.trim() }
}

// Leaves out the unused cells at either end.
fn trimmed(cells: [Cell]) -> [Cell] {
  first = cells.find_where(cell => cell is :character(_, _)) else return []
  last = cells.find_last_where(cell => cell is :character(_, _)) else panic("one was just found")
  cells[first..last + 1]
}

fn is_whole_entry(cells: [Cell]) -> Bool {
  claim result == has_just_one_entry(cells)

  value = trimmed(cells)
  [:character(_, :clerk(first_form, _, _)), ..] = value else return false
  for index, cell in value {
    :character(_, :clerk(form, offset, length)) = cell else return false
    if form != first_form or offset != index or length != value.size { return false }
  }

  true
}

// The unused cells between characters become spaces.
fn contents(cells: [Cell]) -> Text {
  claim reads_as(result, cells)
  claim result.is_blank() == every cell in cells {
    if cell is :character(character, _) { is_blank_char(Int(character)) }
  }

  text_of(trimmed(cells).map(cell => cell.shown()))
}

fn text_of(characters: [Char]) -> Text {
  claim spells(result, characters)

  var text = ""
  for character in characters { text.push_char(character) }
  text
}
