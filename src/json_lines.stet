// Writes exact field lists for a program to index, as one JSON object on each line.
import json { Json }
import time
import ./form { Form, ListedField }
import ./protocol { Header }
import ./session { Ending }

type Line = session(SessionLine) | form(FormLine) | end(EndLine)

data SessionLine { title: Text?, rows: Int, columns: Int }

data FormLine {
  number: Int,
  key: Text,
  time: time.Timestamp?,
  is_flagged: Bool,
  wrote_unlisted_field: Bool,
  has_unlisted_irregularity: Bool,
  screen: List<Text>,
  fields: List<ListedField>,
}

data EndLine { forms: Int, flagged: Int, is_complete: Bool, damage: Text? }

Line is Json { tag = :member("type") }
SessionLine is Json { writes_null = true }
FormLine is Json { writes_null = true }
EndLine is Json { writes_null = true }

fn encode(line: Line) -> Text { json.encode(line) + "\n" }

pub fn opening(header: Header) -> Text {
  layout = header.layout
  encode(:session(SessionLine { title: header.title, rows: layout.rows, columns: layout.columns }))
}

pub fn listing(submitted: Form) -> Text {
  encode(:form(FormLine {
    number: submitted.number,
    key: submitted.key,
    time: submitted.time,
    is_flagged: submitted.is_flagged(),
    wrote_unlisted_field: submitted.wrote_unlisted_field,
    has_unlisted_irregularity: submitted.has_unlisted_irregularity,
    screen: submitted.rows.map(row => form.glyph_text(row)),
    fields: submitted.fields,
  }))
}

pub fn closing(ending: Ending) -> Text {
  encode(:end(EndLine {
    forms: ending.forms,
    flagged: ending.flagged,
    is_complete: ending.damage is none,
    damage: ending.damage.map(damage => "{damage}"),
  }))
}
