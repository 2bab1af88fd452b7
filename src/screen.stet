// The terminal's screen between transmissions.
part proofs/screen

import ./buffer { Buffer, Slot }
import ./field { Field }
import ./outcome { Outcome }
import ./protocol { Entry, Position, ScreenSize, Write }

pub type Screen { pub readonly size: ScreenSize, pub readonly fields: List<Field> }
  claim buffer.tile(@fields, @size)

// What the one field that covers `at` has there.
pub spec fn Screen.slot(self, at: Position) -> Slot {
  owner = @fields.first_where(field => field.covers(at, @size)) else return :cell(:empty)
  buffer.slot_of(owner, at, @size)
}

pub spec fn Screen.hides(self, at: Position) -> Bool {
  any field in @fields { field.attribute.is_hidden and field.covers(at, @size) }
}

pub fn Screen.new(size: ScreenSize) -> Screen {
  claim result.size == size and every at in 0..size { result.slot(at) is :cell(:empty) }

  Screen { size, fields: buffer.split(buffer.blank(size)) }
}

// What's at a position after a write's orders, before anything is hidden.
pub spec fn Screen.written(self, write: Write, at: Position) -> Slot {
  under = if write.erases { Slot.cell(:empty) } else { @slot(at) }
  buffer.painted(write.orders, at, @size) else under
}

pub spec fn Screen.all_written(self, write: Write) -> [Slot] {
  range_list(0, @size).map(at => @written(write, at))
}

// What's hidden is settled when a write ends, since the host may paint text before the attribute
// that governs it.
pub fn Screen.paint(edit self, write: Write) {
  claim @size == old @size and buffer.are_fields_of((old self).all_written(write), @fields)
  claim every at in 0..@size {
    written = (old self).written(write, at)
    @slot(at) == if written is :cell(_) and @hides(at) { Slot.cell(:withheld) } else { written }
  }

  // No write uncovers a secret, whatever it does to the attributes around it.
  claim every at in 0..@size {
    if (old self).slot(at) is :cell(:withheld) and buffer.painted(write.orders, at, @size) is none {
      @slot(at) is :cell(:withheld) or (write.erases and @slot(at) is :cell(:empty))
    }
  }

  // No write puts words in the clerk's mouth, or takes the clerk's for the host's.
  claim every at in 0..@size {
    if @slot(at) is :cell(:character(_, author)) and @slot(at) != (old self).slot(at) {
      author is :host and buffer.painted(write.orders, at, @size) == @slot(at)
    }
  }

  var slots: Buffer = if write.erases { buffer.blank(@size) } else { buffer.join(@fields, @size) }
  prove every at in 0..@size {
    slots[at] == if write.erases { Slot.cell(:empty) } else { @slot(at) }
  }

  buffer.paint(edit slots, write.orders)
  @fields = buffer.split(slots)
  prove every at in 0..@size { buffer.concealed(slots, at) == @slot(at) }
}

// All that the outputs are told about a reply. `wrote_unlisted_field` flags a write into a field
// that's both protected and hidden, without saying where or what. `has_unlisted_irregularity` does
// the same for an irregular entry in a hidden input field.
pub type Submission {
  pub readonly outcomes: List<Outcome>,
  pub readonly wrote_unlisted_field: Bool,
  pub readonly has_unlisted_irregularity: Bool,
}
  claim every changed in @outcomes {
    not changed.before.attribute.is_hidden and not changed.after.attribute.is_hidden
  }

fn Screen.outcome_for(self, field: Field, entries: [Entry], this_form: Int) -> Outcome? {
  claim (result is none) == field.attribute.is_hidden
  claim if result is some(changed) {
    changed.before == field and outcome.follows_rules(changed, entries, @size, this_form)
  }

  if field.attribute.is_hidden { return none }
  outcome.of(field, entries, @size, this_form)
}

pub spec fn Screen.hides_protected_write(self, entries: [Entry]) -> Bool {
  any field in @fields {
    field.attribute.is_hidden
      and field.attribute.is_protected
      and any entry in entries { field.covers(entry.at, @size) }
  }
}

pub spec fn Screen.hides_irregular_input(self, entries: [Entry]) -> Bool {
  any field in @fields {
    field.attribute.is_hidden
      and not field.attribute.is_protected
      and outcome.has_irregular_entry(field, entries, @size)
  }
}

// Applies a reply's entries. `this_form` is the number of the form that it submits.
pub fn Screen.submit(edit self, entries: [Entry], this_form: Int) -> Submission {
  claim every changed in result.outcomes {
    outcome.follows_rules(changed, entries, @size, this_form)
  }

  // Each visible field is reported, as it was and as it now is.
  claim result.outcomes.map(changed => changed.before) == visible(old @fields)
  claim result.outcomes.map(changed => changed.after) == visible(@fields)

  // The entries' text reaches a field only through `outcome.of`, and never reaches a hidden one.
  claim every changed in result.outcomes {
    changed == outcome.of(changed.before, entries, @size, this_form)
  }

  claim every index, field in old @fields {
    @fields.get(index)
      == if field.attribute.is_hidden {
        field
      } else {
        outcome.of(field, entries, @size, this_form).after
      }
  }

  // No field moves, so what was hidden still is.
  claim @size == old @size and @fields.size == old @fields.size
  claim every index, field in @fields { outcome.has_same_shape(field, (old @fields)[index]) }

  claim result.wrote_unlisted_field == (old self).hides_protected_write(entries)
  claim result.has_unlisted_irregularity == (old self).hides_irregular_input(entries)

  wrote_unlisted_field = @fields.any(field => {
    field.attribute.is_hidden
      and field.attribute.is_protected
      and entries.any(entry => field.covers(entry.at, @size))
  })

  has_unlisted_irregularity = @fields.any(field => {
    field.attribute.is_hidden
      and not field.attribute.is_protected
      and outcome.would_flag(field, entries, @size)
  })

  var fields = List<Field>(), outcomes = List<Outcome>()
  for done, field in @fields {
    invariant fields.size == done

    if @outcome_for(field, entries, this_form) is some(changed) {
      fields.push(changed.after)
      outcomes.push(changed)
    } else {
      fields.push(field)
    }
  }

  @fields = fields
  Submission { outcomes, wrote_unlisted_field, has_unlisted_irregularity }
}

pub spec fn visible(fields: [Field]) -> [Field] {
  fields.filter(field => not field.attribute.is_hidden)
}

// `submit`, in a form that a claim can call.
pub fn Screen.submitted(self, entries: [Entry], this_form: Int) -> (Screen, Submission) {
  var after = copy self
  submission = after.submit(entries, this_form)
  (after, submission)
}
