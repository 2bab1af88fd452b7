// The terminal's screen between transmissions.
import ./buffer { Buffer }
import ./field { Field }
import ./protocol { ScreenSize, Write }

pub type Screen { pub readonly size: ScreenSize, pub readonly fields: List<Field> }

pub fn Screen.new(size: ScreenSize) -> Screen {
  Screen { size, fields: buffer.split(buffer.blank(size)) }
}

// What's hidden is settled when a write ends, since the host may paint text before the attribute
// that governs it.
pub fn Screen.paint(edit self, write: Write) {
  var slots: Buffer = if write.erases { buffer.blank(@size) } else { buffer.join(@fields, @size) }
  buffer.paint(edit slots, write.orders)
  @fields = buffer.split(slots)
}
