// Replays a session's records, and makes a form of each reply.
part proofs/session, proofs/secrets

import ./buffer
import ./field { Field }
import ./form { Form, ListedField, Status }
import ./outcome { Outcome }
import ./parser { Parser, Record }
import ./protocol { Entry, Layout, Reply, Write }
import ./screen { Screen }
import ./form_spec

pub type Session {
  layout: Layout,
  parser: Parser,
  screen: Screen,
  pub readonly form_count: Int = 0,
  pub readonly flagged_count: Int = 0,
}
  claim @screen.size == @layout.size()

pub fn Session.new(layout: Layout) -> Session {
  Session { layout, parser: Parser.new(layout), screen: Screen.new(layout.size()) }
}

// Takes each line after the header, and returns the form that it completes, if any. After a failure
// it's no longer known which fields are hidden, so read no further.
pub fn Session.read_line(edit self, line: [u8]) -> Form? { @replay(try @parser.read_line(line)) }

fn Session.replay(edit self, record: Record) -> Form? {
  // Every reply makes the next form, and nothing else makes one.
  claim if record is :terminal(reply) {
    result is some(made)
      and made.number == @form_count == old @form_count + 1
      and made.key == protocol.key_name(reply.key)
      and made.time == reply.time
      and made == Form.new(
        @layout,
        @form_count,
        reply.key,
        reply.time,
        (old @screen).submitted(reply.entries, @form_count).1,
      )
      and @flagged_count == old @flagged_count + if made.is_flagged() { 1 } else { 0 }
  } else {
    result is none and @form_count == old @form_count and @flagged_count == old @flagged_count
  }

  // Each record reaches the screen, and no key but CLEAR wipes it.
  claim match record {
    :host(write) => buffer.are_fields_of((old @screen).all_written(write), @screen.fields)
    :terminal(reply) => if reply.key is :clear {
      every at in 0..@screen.size { @screen.slot(at) is :cell(:empty) }
    } else {
      @screen == (old @screen).submitted(reply.entries, @form_count).0
    }
  }

  match record {
    :host(write) => {
      @screen.paint(write)
      none
    }
    :terminal(reply) => {
      submitted = @submit(reply)
      if reply.key is :clear {
        @screen.paint(Write { erases: true, orders: [] })

        // This step keeps the proof quick.
        prove every at in 0..@screen.size { @screen.slot(at) is :cell(:empty) }
      }

      submitted
    }
  }
}

pub fn Session.finish(self) { @parser.finish() }

// What a reader is told of a visible field, in terms of the screen and the reply alone.
spec fn reports(listed: ListedField, field: Field, entries: [Entry], layout: Layout) -> Bool {
  is_protected = field.attribute.is_protected
  returned = entries.last_where(entry => entry.at == field.start)
  has_right_value = if not is_protected and field.cells.size > 0 and returned is some(entry) {
    typed = entry.text.first_items(field.cells.size)
    listed.status == (if entry.text.size == 0 { Status.cleared } else { Status.entered })
      and listed.entered is some(entered)
      and form_spec.spells(entered, typed)
      and form_spec.spells(listed.submitted, typed)
  } else {
    listed.status == (if is_protected { Status.displayed } else { Status.kept })
      and listed.entered is none
      and listed.submitted == listed.displayed
  }

  form_spec.describes(listed, field, layout)
    and has_right_value
    and listed.flags.any(flag => flag.kind is :protected_write)
      == (is_protected and any entry in entries { field.covers(entry.at, layout.size()) })
    and (listed.flags.size > 0) == outcome.has_irregular_entry(field, entries, layout.size())
}

fn Session.submit(edit self, reply: Reply) -> Form {
  claim @layout == old @layout and result.number == @form_count == old @form_count + 1

  // The entries reach the form only through the screen.
  claim @screen == (old @screen).submitted(reply.entries, @form_count).0
  claim result == Form.new(
    @layout,
    @form_count,
    reply.key,
    reply.time,
    (old @screen).submitted(reply.entries, @form_count).1,
  )

  // Only visible fields are listed, and the only ones left out are blank, protected and unflagged.
  claim every listed in result.fields {
    any field in old @screen.fields {
      not field.attribute.is_hidden and reports(listed, field, reply.entries, @layout)
    }
  }

  claim every field in old @screen.fields {
    if not field.attribute.is_hidden
        and (not field.attribute.is_protected
          or form_spec.has_contents(field)
          or outcome.has_irregular_entry(field, reply.entries, @screen.size)) {
      any listed in result.fields { reports(listed, field, reply.entries, @layout) }
    }
  }

  // Any irregular entry flags the form, whether or not its field is hidden, and nothing else does.
  claim result.is_flagged() == any field in old @screen.fields {
    outcome.has_irregular_entry(field, reply.entries, @screen.size)
  }

  // No reply is filed as clean if it reached outside the input fields, or wrote to a place twice.
  claim if not result.is_flagged() {
    every field in old @screen.fields {
      every index, entry in reply.entries {
        if field.covers(entry.at, @screen.size) {
          not field.attribute.is_protected
            and field.offset_of(entry.at, @screen.size) + entry.text.size <= field.cells.size
            and every later in index + 1..reply.entries.size { reply.entries[later].at != entry.at }
        }
      }
    }
  }

  claim @flagged_count == old @flagged_count + if result.is_flagged() { 1 } else { 0 }

  // The picture is the screen as the reply left it.
  claim every at in 0..@screen.size {
    form_spec.glyph_at(result.rows, at, @layout) is some(glyph)
      and form_spec.depicts(glyph, @screen.slot(at), result.number)
  }

  @form_count += 1
  submission = @screen.submit(reply.entries, @form_count)
  submitted = Form.new(@layout, @form_count, reply.key, reply.time, submission)

  // This step keeps the proof quick.
  prove every field in old @screen.fields {
    field.attribute.is_hidden or any changed in submission.outcomes { changed.before == field }
  }

  prove every listed in submitted.fields {
    every changed in submission.outcomes {
      if form_spec.lists(listed, changed, @layout) {
        reports(listed, changed.before, reply.entries, @layout)
      }
    }
  } by {
    listing_follows_reply(listed, changed, reply.entries, @layout, @form_count)
  }

  prove every at in 0..@screen.size {
    if form_spec.glyph_at(submitted.rows, at, @layout) is some(glyph) {
      form_spec.depicts(glyph, @screen.slot(at), @form_count)
    }
  } by {
    if form_spec.glyph_at(submitted.rows, at, @layout) is some(drawn) {
      picture_follows_screen(drawn, at, submission.outcomes, @screen, @form_count)
    }
  }

  if submitted.is_flagged() { @flagged_count += 1 }
  submitted
}
