// The sessions and the text that several files of tests use.

// A whole session with one form, on which the clerk enters ten times the till's number.
pub fn till(number: Int) -> Text {
  "session 1 20 \"Till {number}\"\nhost erase\nfield protected \"Amount\" field input\nend\n"
    + "reply ENTER\nat 1 9 \"{number}0.00\"\nend\nend session\n"
}

// Text that a format or a spreadsheet treats specially, or that could pass for part of a listing.
pub table Piece | text: Str  | html: Str {
  letter        | "é"        | "é"
  space         | " "        | " "
  quote         | `"`        | "&quot;"
  comma         | ","        | ","
  backslash     | `\`        | `\`
  comment       | "#"        | "#"
  remark        | "(was "    | "(was "
  markup        | "<b>&"     | "&lt;b&gt;&amp;"
  formula       | "=1"       | "=1"
  zeros         | "00"       | "00"
  order_mark    | "\u{feff}" | "\u{feff}"
}

pub type Pieces = List<Piece> where it.size <= 6

pub fn spelled(pieces: Pieces) -> Text { pieces.map(piece => piece.text).join("") }
