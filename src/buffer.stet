// The screen as the host addresses it: a ring of positions, in which an attribute takes up one
// position and starts a field that runs to the next attribute.
import ./field { Cell, Field }
import ./protocol { Attribute, Order, Position, ScreenSize, max_screen_size }

pub type Slot = attribute(Attribute) | cell(Cell)
pub type Buffer = List<Slot> where 1 <= it.size <= max_screen_size

pub fn blank(size: ScreenSize) -> Buffer { List.filled(size, Slot.cell(:empty)) }

fn next(at: Position, size: ScreenSize) -> Position {
  if at + 1 < size { at + 1 } else { 0 }
}

// Stores a slot, and moves on to the next position.
fn put(edit slots: Buffer, edit at: Position, slot: Slot) {
  slots[at] = slot
  at = next(at, slots.size)
}

pub fn paint(edit slots: Buffer, orders: [Order]) {
  var at: Position = 0
  for order in orders {
    match order {
      :move_to(position) => at = position
      :start_field(attribute) => put(edit slots, edit at, :attribute(attribute))
      :text(characters) => for character in characters {
        put(edit slots, edit at, :cell(:character(character, :host)))
      }
      :repeat(character, stop) => {
        cell: Cell = if character is some(shown) { :character(shown, :host) } else { :empty }
        count = (stop - at - 1).floor_mod(slots.size) + 1
        for _ in 0..count { put(edit slots, edit at, :cell(cell)) }
      }
    }
  }
}

// Reads cells until it meets an attribute or has gone all the way round.
fn read_field(slots: Buffer, start: Position, attribute: Attribute) -> Field {
  var cells = List<Cell>(), at = start
  while cells.size < slots.size and slots[at] is :cell(cell) {
    cells.push(cell)
    at = next(at, slots.size)
  }

  Field.new(start, attribute, cells)
}

// Returns the fields in the order of their attributes. A screen with no attributes is one input
// field, since the clerk can type anywhere on it.
pub fn split(slots: Buffer) -> List<Field> {
  var fields = List<Field>()
  for at, slot in slots {
    if slot is :attribute(attribute) {
      fields.push(read_field(slots, next(at, slots.size), attribute))
    }
  }

  if fields.is_empty() { fields.push(read_field(slots, 0, Attribute {})) }

  fields
}

// Puts fields back where `split` found them.
pub fn join(fields: [Field], size: ScreenSize) -> Buffer {
  var slots: Buffer = blank(size)
  for field in fields {
    // The one field of a screen with no attributes overwrites this with its last cell.
    var at: Position = (field.start - 1).floor_mod(size)
    put(edit slots, edit at, :attribute(field.attribute))
    for cell in field.cells { put(edit slots, edit at, :cell(cell)) }
  }

  slots
}
