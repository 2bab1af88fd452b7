// What the host and the terminal send each other. README.md says how a session file spells it.

// A block terminal's addresses have 14 bits.
pub const max_screen_size = 16_384

pub type ScreenSize = Int where 1 <= it <= max_screen_size

// Positions count from 0, row by row. The one after the last is the first again.
pub type Position = Int where 0 <= it < max_screen_size

pub data Attribute { is_protected: Bool = false, is_hidden: Bool = false }

pub type Order =
  | move_to(Position)
  | start_field(Attribute)
  | text(List<Char>)
  // Fills up to `stop` but not including it, or the whole screen if it's at `stop` already. With no
  // character, it empties those positions.
  | repeat(character: Char?, stop: Position)

// One transmission from the host. Its orders start at the first position.
pub data Write { erases: Bool, orders: List<Order> }

// What the terminal returned for one field. `at` should be the position of the field's first cell.
pub data Entry { at: Position, text: List<Char> }
