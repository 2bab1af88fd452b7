// One field of a screen. No character of a hidden field is ever stored in one, so no later step can
// reveal it.
import ./protocol { Attribute, Position, ScreenSize, max_screen_size }

// A character of the clerk's keeps the number of the `form` on which it was typed, its `offset` in
// its entry, and the `length` of that entry as it fitted the field. So a later form can tell
// whether the entry is still whole. Wider numbers would make every cell larger, and a replay
// slower.
pub type Author = host | clerk(form: Int, offset: u16, length: u16)

// A withheld cell is, or was, part of a hidden field. Its empty cells are withheld too, so that the
// length of a secret can't be told.
pub type Cell = empty | withheld | character(Char, Author)

// A cell with no character is shown as a space.
pub fn Cell.shown(self) -> Char {
  if self is :character(character, _) { character } else { ' ' }
}

// The form on which the clerk typed this cell's character, if the clerk did.
pub fn Cell.typed_on(self) -> Int? {
  if self is :character(_, :clerk(form, _, _)) { form } else { none }
}

// `start` is the position of the first cell. The cells run on from there, past the end of the
// screen if need be.
pub type Field {
  pub readonly start: Position,
  pub readonly attribute: Attribute,
  pub readonly cells: List<Cell>,
}
  claim @cells.size <= max_screen_size
  claim if @attribute.is_hidden {
    every cell in @cells { cell is :withheld }
  }

pub fn Field.new(start: Position, attribute: Attribute, take cells: List<Cell>) -> Field {
  require cells.size <= max_screen_size
  claim result.start == start and result.attribute == attribute
  claim result.cells.size == cells.size
  claim if not attribute.is_hidden { result.cells == cells }

  if attribute.is_hidden {
    return Field { start, attribute, cells: List.filled(cells.size, Cell.withheld) }
  }

  Field { start, attribute, cells }
}

// How far `at` is from the first cell, going forward. The attribute is furthest.
pub fn Field.offset_of(self, at: Position, screen_size: ScreenSize) -> Size {
  claim result < screen_size
  claim if at < screen_size and @start < screen_size {
    result == if at >= @start { at - @start } else { at + screen_size - @start }
  }

  (at - @start).floor_mod(screen_size)
}

// Whether `at` is one of the field's cells, or its attribute.
pub fn Field.covers(self, at: Position, screen_size: ScreenSize) -> Bool {
  claim if at < screen_size and @start < screen_size {
    end = @start + @cells.size
    is_attribute = at == if @start == 0 { screen_size - 1 } else { @start - 1 }
    result == (is_attribute or @start <= at < end or at < end - screen_size)
  }

  offset = @offset_of(at, screen_size)
  offset < @cells.size or offset == screen_size - 1
}

// Whether `at` is the field's first cell. A field of size 0 has none, and its `start` is the next
// field's attribute.
pub fn Field.starts_at(self, at: Position) -> Bool { at == @start and not @cells.is_empty() }
