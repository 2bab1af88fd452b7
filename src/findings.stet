// What a search found and what it couldn't look at, in the words that its outputs share.
import ./protocol { Header }
import ./session { Damage }
import ./text_pages

pub type Reason = damaged(Damage) | not_a_session | unreadable

pub fn Reason.message(self) -> Text {
  match self {
    :damaged(damage) => "{damage}"
    :not_a_session => "not a session"
    :unreadable => "can't be read"
  }
}

// A file or a folder that wasn't fully searched.
pub data Gap { path: Text, reason: Reason }

fn Gap.notice(self) -> Text { "NOT FULLY SEARCHED {quote(@path)}: {@reason.message()}" }

// Every search closes with this. `flagged` counts only the forms that matched.
pub data Findings {
  files: Int = 0,
  forms: Int = 0,
  matches: Int = 0,
  flagged: Int = 0,
  gaps: List<Gap> = [],
}

pub fn Findings.is_complete(self) -> Bool { @gaps.is_empty() }

pub fn Findings.closing_lines(self) -> List<Text> {
  verdict = if @is_complete() { "End of search" } else { "INCOMPLETE search" }
  var lines = @gaps.map(gap => gap.notice())
  lines.push("{verdict}: files {@files}, forms {@forms}, matches {@matches}.")
  lines
}

pub fn session_heading(path: Str, header: Header) -> Text {
  title = if header.title is some(text) { " {quote(text)}" } else { "" }
  "Session {quote(path)}{title}"
}

// A file's name may have any bytes, so it could otherwise forge a line of the output.
pub fn printable_path(path: Str) -> Text {
  Text.from_chars(path.chars.map(c => if c.is_unsafe_to_print() { '?' } else { c }))
}

fn quote(name: Str) -> Text { text_pages.quote(printable_path(name)) }
