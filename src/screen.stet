// The terminal's screen between transmissions.
import ./buffer { Buffer }
import ./field { Field }
import ./outcome { Outcome }
import ./protocol { Entry, ScreenSize, Write }

pub type Screen { pub readonly size: ScreenSize, pub readonly fields: List<Field> }

pub fn Screen.new(size: ScreenSize) -> Screen {
  Screen { size, fields: buffer.split(buffer.blank(size)) }
}

// What's hidden is settled when a write ends, since the host may paint text before the attribute
// that governs it.
pub fn Screen.paint(edit self, write: Write) {
  var slots: Buffer = if write.erases { buffer.blank(@size) } else { buffer.join(@fields, @size) }
  buffer.paint(edit slots, write.orders)
  @fields = buffer.split(slots)
}

// All that the outputs are told about a reply. `wrote_unlisted_field` flags a write into a field
// that's both protected and hidden, without saying where or what.
pub type Submission {
  pub readonly outcomes: List<Outcome>,
  pub readonly wrote_unlisted_field: Bool,
}

fn Screen.entries_for(self, field: Field, entries: [Entry]) -> List<Entry> {
  entries.filter(entry => field.covers(entry.at, @size))
}

fn Screen.outcome_for(self, field: Field, entries: [Entry], form: Int) -> Outcome? {
  if field.attribute.is_hidden { return none }
  outcome.of(field, @entries_for(field, entries), @size, form)
}

// Applies the entries of the reply that submitted form number `form`.
pub fn Screen.submit(edit self, entries: [Entry], form: Int) -> Submission {
  wrote_unlisted_field = @fields.any(field => {
    field.attribute.is_hidden
      and field.attribute.is_protected
      and entries.any(entry => field.covers(entry.at, @size))
  })

  var outcomes = List<Outcome>()
  for index in 0..@fields.size {
    changed = @outcome_for(@fields[index], entries, form) else continue
    @fields[index] = changed.after
    outcomes.push(changed)
  }

  Submission { outcomes, wrote_unlisted_field }
}
