// The screen as the host addresses it: a ring of positions, in which an attribute takes up one
// position and starts a field that runs to the next attribute.
part proofs/buffer

import ./field { Cell, Field }
import ./protocol { Attribute, Order, Position, ScreenSize, max_screen_size }

pub type Slot = attribute(Attribute) | cell(Cell)
pub type Buffer = List<Slot> where 1 <= it.size <= max_screen_size

pub fn blank(size: ScreenSize) -> Buffer { List.filled(size, Slot.cell(:empty)) }

fn next(at: Position, size: ScreenSize) -> Position {
  if at + 1 < size { at + 1 } else { 0 }
}

// Stores a slot, and moves on to the next position.
fn put(edit slots: Buffer, edit at: Position, slot: Slot) {
  slots[at] = slot
  at = next(at, slots.size)
}

// Where the host has got to after these orders.
spec fn cursor(orders: [Order], size: ScreenSize) -> Int {
  last = orders.last() else return 0
  from = cursor(orders[..orders.size - 1], size)
  match last {
    :move_to(position) | :repeat(_, position) => position
    :start_field(_) => (from + 1) % size
    :text(characters) => (from + characters.size) % size
  }
}

// Text that's longer than the screen paints over itself.
spec fn painted_by_text(characters: [Char], from: Int, at: Int, size: ScreenSize) -> Slot? {
  claim result is none | some(:cell(:character(_, :host)))

  last = characters.last() else return none
  if (from + characters.size - 1) % size == at { return Slot.cell(:character(last, :host)) }
  painted_by_text(characters[..characters.size - 1], from, at, size)
}

spec fn painted_by(order: Order, from: Int, at: Int, size: ScreenSize) -> Slot? {
  match order {
    :move_to(_) => none
    :start_field(attribute) => if at == from { Slot.attribute(attribute) } else { none }
    :text(characters) => painted_by_text(characters, from, at, size)
    :repeat(character, stop) => {
      is_reached = if from < stop { from <= at < stop } else { at >= from or at < stop }
      if not is_reached { return none }
      Slot.cell(if character is some(shown) { :character(shown, :host) } else { :empty })
    }
  }
}

// The last thing that the orders paint at `at`, or none if they leave it alone.
pub spec fn painted(orders: [Order], at: Int, size: ScreenSize) -> Slot? {
  claim result is none | some(:attribute(_) | :cell(:empty | :character(_, :host)))

  last = orders.last() else return none
  earlier = orders[..orders.size - 1]
  painted_by(last, cursor(earlier, size), at, size) else painted(earlier, at, size)
}

pub fn paint(edit slots: Buffer, orders: [Order]) {
  require orders.all(order => order.is_on_screen(slots.size))
  claim slots.size == old slots.size
  claim every at in 0..slots.size {
    slots[at] == (painted(orders, at, slots.size) else (old slots)[at])
  }

  spec size = slots.size
  var at: Position = 0
  for done, order in orders {
    invariant slots.size == size and at < size and at == cursor(orders[..done], size)

    // Each position has what the orders so far have painted there, or else what it began with.
    invariant every other in 0..size {
      slots[other] == (painted(orders[..done], other, size) else (old slots)[other])
    }

    spec from = at
    spec before = slots
    match order {
      :move_to(position) => at = position
      :start_field(attribute) => put(edit slots, edit at, :attribute(attribute))
      :text(characters) => for count, character in characters {
        invariant slots.size == size and at == (from + count) % size
        invariant every other in 0..size {
          slots[other]
            == (painted_by_text(characters[..count], from, other, size) else before[other])
        }

        put(edit slots, edit at, :cell(:character(character, :host)))
      }
      :repeat(character, stop) => {
        cell: Cell = if character is some(shown) { :character(shown, :host) } else { :empty }
        count = (stop - at - 1).floor_mod(slots.size) + 1
        for filled in 0..count {
          invariant slots.size == size
            and at == if from + filled < size { from + filled } else { from + filled - size }
          invariant every other in 0..size {
            slots[other]
              == if from <= other < from + filled or other < from + filled - size {
                Slot.cell(cell)
              } else {
                before[other]
              }
          }

          put(edit slots, edit at, :cell(cell))
        }
      }
    }
  }
}

// Returns the slot that's `offset` positions on from `start`, for up to one lap in either
// direction.
spec fn slot_at(slots: [Slot], start: Int, offset: Int) -> Slot? {
  at = start + offset
  slots.get(if at < 0 { at + slots.size } else if at < slots.size { at } else { at - slots.size })
}

// The field has the buffer's cells from its start onward, in order, and withholds them if it's
// hidden.
spec fn has_cells_of(slots: [Slot], field: Field) -> Bool {
  every offset in 0..field.cells.size {
    slot_at(slots, field.start, offset) is some(:cell(cell))
      and field.cells[offset] == if field.attribute.is_hidden { Cell.withheld } else { cell }
  }
}

// The field holds everything from its own attribute to the next, wherever the screen ends.
spec fn is_whole(slots: [Slot], field: Field) -> Bool {
  field.start < slots.size
    and field.cells.size < slots.size
    and slot_at(slots, field.start, -1) == Slot.attribute(field.attribute)
    and has_cells_of(slots, field)
    and slot_at(slots, field.start, field.cells.size) is some(:attribute(_))
}

// Only the one field of a screen with no attributes has a cell in every position.
pub spec fn fits(field: Field, size: ScreenSize) -> Bool {
  field.start < size
    and field.cells.size <= size
    and if field.cells.size == size { field.start == 0 and field.attribute == Attribute {} }
}

pub spec fn leave_no_gap(fields: [Field], size: ScreenSize) -> Bool {
  every at in 0..size {
    any field in fields { field.covers(at, size) }
  }
}

pub spec fn keep_apart(fields: [Field], size: ScreenSize) -> Bool {
  every first in 0..fields.size {
    every second in 0..fields.size {
      every at in 0..size {
        if fields[first].covers(at, size) and fields[second].covers(at, size) { first == second }
      }
    }
  }
}

// Each position belongs to exactly one of the fields.
pub spec fn tile(fields: [Field], size: ScreenSize) -> Bool {
  (every field in fields { fits(field, size) })
    and leave_no_gap(fields, size)
    and keep_apart(fields, size)
}

// Returns where the attribute that governs `at` is: the nearest one, looking backward from there.
pub spec fn governor(slots: [Slot], at: Int) -> Int? {
  slots.first_items(max(at + 1, 0)).find_last_where(slot => slot is :attribute(_))
    else slots.find_last_where(slot => slot is :attribute(_))
}

spec fn attribute_position(field: Field, size: Int) -> Int {
  if field.start == 0 { size - 1 } else { field.start - 1 }
}

pub spec fn attribute_at(slots: [Slot], at: Int) -> Attribute {
  if governor(slots, at) is some(found) and slots.get(found) is some(:attribute(attribute)) {
    attribute
  } else {
    Attribute {}
  }
}

// What's kept of a position once a write has ended.
pub spec fn concealed(slots: [Slot], at: Int) -> Slot? {
  slot = slots.get(at) else return none
  if slot is :cell(_) and attribute_at(slots, at).is_hidden { Slot.cell(:withheld) } else { slot }
}

// What a field has at a position that it covers.
pub spec fn slot_of(field: Field, at: Position, size: ScreenSize) -> Slot {
  cell = field.cells.get(field.offset_of(at, size)) else return :attribute(field.attribute)
  :cell(cell)
}

// Reads cells until it meets an attribute or has gone all the way round.
fn read_field(slots: Buffer, start: Position, attribute: Attribute) -> Field {
  require start < slots.size
  claim result.start == start and result.attribute == attribute and has_cells_of(slots, result)
  claim result.cells.size <= slots.size
  claim result.cells.size == slots.size
    or slot_at(slots, start, result.cells.size) is some(:attribute(_))

  var cells = List<Cell>(), at = start
  while cells.size < slots.size and slots[at] is :cell(cell) {
    invariant at == start + cells.size or at == start + cells.size - slots.size

    cells.push(cell)
    at = next(at, slots.size)
  }

  Field.new(start, attribute, cells)
}

// Returns the field that begins with the attribute at `at`, if there's one there.
fn field_after(slots: Buffer, at: Position) -> Field? {
  require at < slots.size
  claim (result is not none) == (slots[at] is :attribute(_))
  claim if result is some(field) {
    field.start == (at + 1) % slots.size and is_whole(slots, field)
  }

  :attribute(attribute) = slots[at] else return none
  read_field(slots, next(at, slots.size), attribute)
}

// Wherever the field is, it has the buffer's contents, under the attribute that governs them.
pub spec fn agrees_with(slots: Buffer, field: Field) -> Bool {
  every at in 0..slots.size {
    if field.covers(at, slots.size) {
      field.attribute == attribute_at(slots, at)
        and concealed(slots, at) == slot_of(field, at, slots.size)
    }
  }
}

spec fn attribute_positions(slots: [Slot], count: Int) -> [Int] {
  range_list(0, count).filter(at => slots.get(at) is some(:attribute(_)))
}

// There's a whole field for each attribute, in order, or one for a screen that has none.
pub spec fn are_fields_of(slots: [Slot], fields: [Field]) -> Bool {
  positions = attribute_positions(slots, slots.size)
  if positions.size > 0 {
    fields.map(field => attribute_position(field, slots.size)) == positions
      and every field in fields { is_whole(slots, field) }
  } else {
    fields.size == 1
      and fields[0].start == 0
      and fields[0].attribute == Attribute {}
      and fields[0].cells.size == slots.size
      and has_cells_of(slots, fields[0])
  }
}

// The buffers are the same, but for the cells of their hidden fields.
pub spec fn differ_only_in_secrets(first: [Slot], second: [Slot]) -> Bool {
  first.size == second.size and every at in 0..first.size {
    first[at] == second[at]
      or (first[at] is :cell(_) and second[at] is :cell(_) and attribute_at(first, at).is_hidden)
  }
}

// Returns the fields in the order of their attributes. A screen with no attributes is one input
// field, since the clerk can type anywhere on it.
pub fn split(slots: Buffer) -> List<Field> {
  claim are_fields_of(slots, result)
  claim tile(result, slots.size)
  claim every field in result { agrees_with(slots, field) }

  var fields = List<Field>()
  for at in 0..slots.size {
    invariant every field in fields { attribute_position(field, slots.size) < at }
    invariant fields.map(field => attribute_position(field, slots.size))
      == attribute_positions(slots, at)
    invariant have_own_starts(fields)

    if field_after(slots, at) is some(field) { fields.push(field) }
  }

  proof whole_fields_keep_apart(slots, fields)
  prove every field in fields { agrees_with(slots, field) } by { whole_field_agrees(slots, field) }
  prove if not fields.is_empty() { leave_no_gap(fields, slots.size) } by {
    whole_fields_leave_no_gap(slots, fields)
  }

  if fields.is_empty() { fields.push(read_field(slots, 0, Attribute {})) }

  fields
}

// Puts fields back where `split` found them.
pub fn join(fields: [Field], size: ScreenSize) -> Buffer {
  proved require tile(fields, size)
  claim result.size == size
  claim every field in fields { is_laid_out(result, field, size) }

  var slots: Buffer = blank(size)
  for field in fields {
    spec before = slots

    // The one field of a screen with no attributes overwrites this with its last cell.
    var at: Position = (field.start - 1).floor_mod(size)
    put(edit slots, edit at, :attribute(field.attribute))
    for count, cell in field.cells {
      invariant at == field.start + count or at == field.start + count - size
      invariant every other in 0..size {
        slots[other]
          == if field.offset_of(other, size) < count {
            slot_of(field, other, size)
          } else if other == attribute_position(field, size) {
            Slot.attribute(field.attribute)
          } else {
            before[other]
          }
      }

      put(edit slots, edit at, :cell(cell))
    }
  }

  slots
}

pub spec fn is_laid_out(slots: [Slot], field: Field, size: ScreenSize) -> Bool {
  every at in 0..size {
    if field.covers(at, size) { slots.get(at) == slot_of(field, at, size) }
  }
}
