// A submitted form, as the outputs show it. It's built from a Submission alone, so it can know
// nothing of hidden fields but the two flags.
import json { Json }
import time
import ./buffer
import ./field_list
import ./form_spec { glyph_at, is_drawn, lists, must_be_listed }
import ./outcome { Irregularity }
import ./picture
import ./protocol { Layout, SendKey }
import ./screen { Submission }

// A protected field is `displayed`. An input field is `kept` if the terminal didn't return it.
pub type Status = displayed | kept | entered | cleared

pub data ListedFlag { kind: Irregularity, row: Int, column: Int, text: Text }

pub data ListedField {
  row: Int,
  column: Int,
  size: Int,
  wraps: Bool,
  label: Text?,
  status: Status,
  displayed: Text,           // what the field held before the clerk's turn
  carried_from: List<Int>,   // the earlier forms on which the clerk typed some of `displayed`
  is_reworked: Bool,         // the clerk typed some of `displayed`, but it isn't one whole entry
  is_partly_withheld: Bool,  // some of `displayed` was once hidden, and is left out
  entered: Text?,
  submitted: Text,
  flags: List<ListedFlag>,
}

pub ListedField is Json { writes_null = true }

// Who put a character on the screen: the host, in a protected field or an input field, or the
// clerk, on this form or an earlier one.
pub type Ink = fixed | input | entered | carried

pub data Glyph { character: Char = ' ', ink: Ink = :fixed }

pub data Form {
  number: Int,
  key: Text,
  time: time.Timestamp?,
  rows: List<List<Glyph>>,
  fields: List<ListedField>,
  wrote_unlisted_field: Bool,
  has_unlisted_irregularity: Bool,
}

pub fn Form.new(
  layout: Layout,
  number: Int,
  key: SendKey,
  sent: time.Timestamp?,
  submission: Submission,
) -> Form {
  proved require every changed in submission.outcomes { buffer.fits(changed.after, layout.size()) }
  claim result.number == number and result.key == protocol.key_name(key) and result.time == sent
  claim every at in 0..layout.size() {
    glyph_at(result.rows, at, layout) is some(glyph)
      and is_drawn(glyph, at, submission.outcomes, layout.size(), number)
  }

  claim every listed in result.fields {
    any changed in submission.outcomes { lists(listed, changed, layout) }
  }

  claim every changed in submission.outcomes {
    if must_be_listed(changed) {
      any listed in result.fields { lists(listed, changed, layout) }
    }
  }

  claim result.fields.size == submission.outcomes.count(changed => must_be_listed(changed))
  claim result.wrote_unlisted_field == submission.wrote_unlisted_field
  claim result.has_unlisted_irregularity == submission.has_unlisted_irregularity
  claim result.is_flagged()
    == (submission.wrote_unlisted_field
      or submission.has_unlisted_irregularity
      or submission.outcomes.any(changed => changed.flags.size > 0))

  Form {
    number,
    key: protocol.key_name(key),
    time: sent,
    rows: picture.draw(layout, submission.outcomes, number),
    fields: field_list.of(layout, submission.outcomes),
    wrote_unlisted_field: submission.wrote_unlisted_field,
    has_unlisted_irregularity: submission.has_unlisted_irregularity,
  }
}

pub fn Form.is_flagged(self) -> Bool {
  @wrote_unlisted_field
    or @has_unlisted_irregularity
    or @fields.any(field => not field.flags.is_empty())
}
