// What the outputs share: the words that readers see, and how values and paths are spelled. Each
// format lays these out, and escapes them, in its own way.
import system
import ./ending { Damage, Ending }
import ./findings { Findings, Reason }
import ./form { Form, ListedField, ListedFlag }
import ./protocol { Header }

pub fn heading(submitted: Form) -> Text {
  sent = if submitted.time is some(moment) { " at {moment}" } else { "" }
  "Form {submitted.number}, sent with {submitted.key}{sent}"
}

// What a reader should know about a field, apart from its flags.
pub fn remarks_on(field: ListedField) -> List<Text> {
  var remarks = List<Text>()
  if field.wraps { remarks.push("wraps past the screen's end") }
  verb = if field.is_reworked { "the host reworked" } else { "showed" }
  for form in field.carried_from { remarks.push("{verb} the clerk's entry from form {form}") }

  if field.is_partly_withheld { remarks.push("some of what it displayed is withheld") }
  remarks
}

pub fn flag_line(flag: ListedFlag) -> Text {
  "FLAG: {quote(flag.text)} at {flag.row},{flag.column}: {flag.kind.message}"
}

// The messages for the flags on hidden fields, which follow the field list.
pub fn unlisted_flags(submitted: Form) -> List<Text> {
  var messages = List<Text>()
  if submitted.wrote_unlisted_field {
    messages.push("the reply wrote into a protected field that can't be shown")
  }

  if submitted.has_unlisted_irregularity {
    messages.push("the reply had an irregular entry in a field that can't be shown")
  }

  messages
}

pub fn damage_notice(damage: Damage) -> Text { "INCOMPLETE: the session is damaged at {damage}" }

// The last line of a session's text pages or HTML.
pub fn summary(ending: Ending) -> Text {
  counts = "{ending.forms.with_noun("form", "forms")}, {ending.flagged} flagged."
  damage = ending.damage else return "End of session: {counts}"
  "{damage_notice(damage)}. Recovered before that: {counts}"
}

pub const search_title = "Search results"

pub fn session_heading(path: Str, header: Header) -> Text {
  title = if header.title is some(text) { " {quote_name(text)}" } else { "" }
  "Session {quote_name(path)}{title}"
}

pub fn gap_reason(reason: Reason) -> Text {
  match reason {
    :damaged(damage) => "{damage}"
    :not_a_session => "not a session"
    :unreadable => "can't be read"
  }
}

// The CSV gives no path here, since it has a cell for that.
pub fn gap_notice(reason: Reason, path: Str? = none) -> Text {
  subject = if path is some(name) { " {quote_name(name)}" } else { "" }
  "NOT FULLY SEARCHED{subject}: {gap_reason(reason)}"
}

// The last lines of a search's text pages or HTML.
pub fn search_summary(found: Findings) -> List<Text> {
  verdict = if found.is_complete() { "End of search" } else { "INCOMPLETE search" }
  var lines = found.gaps.map(gap => gap_notice(gap.reason, gap.path))
  lines.push("{verdict}: files {found.files}, forms {found.forms}, matches {found.matches}.")
  lines
}

pub fn quote(value: Str) -> Text { "\"{value.replace("\"", "\"\"")}\"" }

fn quote_name(name: Str) -> Text { quote(printable_path(name)) }

// A file's name may have any bytes, so it could otherwise forge a line of the output.
pub fn printable_path(path: Str) -> Text {
  Text.from_chars(path.chars.map(c => if c.is_unsafe_to_print() { '?' } else { c }))
}

// JSON can escape a control character, but it has no way to write a byte that isn't UTF-8.
pub fn valid_path(path: Str) -> Text {
  bytes = system.raw_name_bytes(path)
  var text = "", at = 0
  while at < bytes.size {
    (character, size) = bytes.decode_char(at) else ('?', 1)
    text.push_char(character)
    at += size
  }

  text
}
