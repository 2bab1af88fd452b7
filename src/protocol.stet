// What the host and the terminal send each other. README.md says how a session file spells it.
import time

// A block terminal's addresses have 14 bits.
pub const max_screen_size = 16_384

pub type ScreenSize = Int where 1 <= it <= max_screen_size

// Positions count from 0, row by row. The one after the last is the first again.
pub type Position = Int where 0 <= it < max_screen_size

pub data Attribute { is_protected: Bool = false, is_hidden: Bool = false }

pub type Order =
  | move_to(Position)
  | start_field(Attribute)
  | text(List<Char>)
  // Fills up to `stop` but not including it, or the whole screen if it's at `stop` already. With no
  // character, it empties those positions.
  | repeat(character: Char?, stop: Position)

pub fn Order.is_on_screen(self, size: ScreenSize) -> Bool {
  match self {
    :move_to(position) | :repeat(_, position) => position < size
    :start_field(_) | :text(_) => true
  }
}

// One transmission from the host. Its orders start at the first position.
pub data Write { erases: Bool, orders: List<Order> }

// What the terminal returned for one field. `at` should be the position of the field's first cell.
pub data Entry { at: Position, text: List<Char> }

// The key that sent a reply. After `clear`, the terminal blanks its own screen.
pub type SendKey = enter | function(FunctionKey) | attention(AttentionKey) | clear
pub type FunctionKey = Int where 1 <= it <= 24
pub type AttentionKey = Int where 1 <= it <= 3

pub table key_name(key: SendKey) -> Text {
  :enter             => "ENTER"
  :function(number)  => "PF{number}"
  :attention(number) => "PA{number}"
  :clear             => "CLEAR"
}

pub table returns_fields(key: SendKey) -> Bool {
  :enter or :function(_)  => true
  :attention(_) or :clear => false
}

pub data Reply { key: SendKey, time: time.Timestamp?, entries: List<Entry> }

pub data Layout { rows: ScreenSize, columns: ScreenSize } where rows * columns <= max_screen_size

pub fn Layout.size(self) -> ScreenSize { @rows * @columns }

// People count rows and columns from 1.
pub fn Layout.position(self, row: Int, column: Int) -> Position? {
  if 1 <= row <= @rows and 1 <= column <= @columns {
    (row - 1) * @columns + column - 1
  } else {
    none
  }
}

pub fn Layout.row(self, at: Position) -> Int { at / @columns + 1 }
pub fn Layout.column(self, at: Position) -> Int { at % @columns + 1 }

pub data Header { layout: Layout, title: Text? }

pub fn Header.name(self) -> Str { @title else "Terminal session" }
