// Writes exact field lists for a program to index, as one JSON object on each line.
import json { Json }
import time
import ./ending { Ending }
import ./findings { Findings, Gap }
import ./form { Form, ListedField }
import ./picture
import ./protocol { Header }
import ./wording

// These are two types because each has its own kind of `session` line.
type Line = session(SessionLine) | form(FormLine) | end(EndLine)
type SearchLine = session(FoundSessionLine) | gap(GapLine) | search_end(SearchEndLine)

data SessionLine { title: Text?, rows: Int, columns: Int }

data FormLine {
  number: Int,
  key: Text,
  time: time.Timestamp?,
  is_flagged: Bool,
  wrote_unlisted_field: Bool,
  has_unlisted_irregularity: Bool,
  screen: List<Text>,
  fields: List<ListedField>,
}

data EndLine { forms: Int, flagged: Int, is_complete: Bool, damage: Text? }

data FoundSessionLine { path: Text, title: Text?, rows: Int, columns: Int }
data GapLine { path: Text, reason: Text }
data SearchEndLine { files: Int, forms: Int, matches: Int, is_complete: Bool }

Line is Json { tag = :member("type") }
SearchLine is Json { tag = :member("type") }
SessionLine is Json { writes_null = true }
FormLine is Json { writes_null = true }
EndLine is Json { writes_null = true }
FoundSessionLine is Json { writes_null = true }

fn encode<T: Json>(line: T) -> Text { json.encode(line) + "\n" }

pub fn opening(header: Header) -> Text {
  layout = header.layout
  encode(Line.session(SessionLine {
    title: header.title,
    rows: layout.rows,
    columns: layout.columns,
  }))
}

pub fn listing(submitted: Form) -> Text {
  encode(Line.form(FormLine {
    number: submitted.number,
    key: submitted.key,
    time: submitted.time,
    is_flagged: submitted.is_flagged(),
    wrote_unlisted_field: submitted.wrote_unlisted_field,
    has_unlisted_irregularity: submitted.has_unlisted_irregularity,
    screen: submitted.rows.map(row => picture.glyph_text(row)),
    fields: submitted.fields,
  }))
}

pub fn closing(ending: Ending) -> Text {
  encode(Line.end(EndLine {
    forms: ending.forms,
    flagged: ending.flagged,
    is_complete: ending.damage is none,
    damage: ending.damage.map(damage => "{damage}"),
  }))
}

pub fn found_session(path: Str, header: Header) -> Text {
  encode(SearchLine.session(FoundSessionLine {
    path: wording.valid_path(path),
    title: header.title,
    rows: header.layout.rows,
    columns: header.layout.columns,
  }))
}

pub fn gap(missed: Gap) -> Text {
  encode(SearchLine.gap(GapLine {
    path: wording.valid_path(missed.path),
    reason: wording.gap_reason(missed.reason),
  }))
}

pub fn search_closing(found: Findings) -> Text {
  encode(SearchLine.search_end(SearchEndLine {
    files: found.files,
    forms: found.forms,
    matches: found.matches,
    is_complete: found.is_complete(),
  }))
}
