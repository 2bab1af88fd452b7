// The sessions, text and search conditions that several files of tests use.
import ./terminal_model

pub const transfer: Str = embed "../examples/transfer.session"

// It lacks its last line, so that a test can go on from there.
pub const sign_on = """
  session 1 12
  host erase
    field protected "PIN" field input hidden
  end
  reply ENTER
    at 1 6 "4921"
  end

  """

pub const recordings: List<(Str, [u8])> = [
  ("transfer", transfer),
  ("clean", sign_on + "end session"),
  ("old", "kept\n"),
]

// A whole session with one form, on which the clerk enters ten times the till's number.
pub fn till(number: Int) -> Text {
  "session 1 16 \"Till {number}\"\nhost erase\nfield protected \"Amount\" field input\nend\n"
    + "reply ENTER\nat 1 9 \"{number}0.00\"\nend\nend session\n"
}

// The first isn't a session, and the second is damaged after its one form.
pub const tills_with_gaps: List<(Str, [u8])> = [
  ("in/a.session", "Tape 12 index\n"),
  ("in/b.session", till(2).replace("end session", "reply PF25\nend\nend session")),
  ("in/c.session", till(3).replace("30.00", "1,300.00")),
]

pub fn transfer_form(from: Str, reply: Str, entries: [Str]) -> Text {
  """
    host erase
      field protected
      "From"
      field input
      "{from}"
      at 1 17
      field protected
      at 2 1
      field protected
      "To"
      at 2 6
      field input
      at 2 17
      field protected
    end
    reply {reply}
    {entries.join("\n")}
    end

    """
}

const torn = "session 2 20 \"Torn\"\n"
  + transfer_form("114-20931", "ENTER", [`at 2 7 "207-55810"`])
  + "reply ENTER\nat 2 7 \"207-55811\"\nat 9 9 \"x\"\nend\nend session\n"

pub const intact = "session 2 20 \"Whole\"\n"
  + transfer_form("300-00001", "ENTER 1998-03-02T09:16:22Z", [
    `at 2 7 "300-00002"`,
    `at 1 2 "207-"`,
  ])
  + transfer_form("300-00001", "ENTER", [`at 2 7 "300-00003"`])
  + "end session\n"

pub const menu =
  "session 1 10\nhost erase\nfield protected \"Menu\"\nend\nreply ENTER\nend\nend session\n"

pub const mixed_archive: List<(Str, [u8])> = [
  ("in/a.session", torn),
  ("in/b.session", "Tape 12 index\n"),
  ("in/c.session", intact),
  ("empty/readme.txt", menu),
  ("menu", menu),
  ("old", "kept\n"),
]

// Text that a format or a spreadsheet treats specially, or that could pass for part of a listing.
pub table Piece | text: Str  | html: Str {
  letter        | "é"        | "é"
  space         | " "        | " "
  quote         | `"`        | "&quot;"
  comma         | ","        | ","
  backslash     | `\`        | `\`
  comment       | "#"        | "#"
  remark        | "(was "    | "(was "
  markup        | "<b>&"     | "&lt;b&gt;&amp;"
  formula       | "=1"       | "=1"
  zeros         | "00"       | "00"
  order_mark    | "\u{feff}" | "\u{feff}"
}

pub type Pieces = List<Piece> where it.size <= 6

pub fn spelled(pieces: Pieces) -> Text { pieces.map(piece => piece.text).join("") }

// A generated session uses each character once, in order, so this picks a piece of its early text.
pub data Snippet { start: terminal_model.Place, is_pair: Bool }

pub fn Snippet.text(self) -> Text {
  Text.from_chars(List.filled_by(if @is_pair { 2 } else { 1 }, offset => {
    Char.of(u32(0x4e00 + @start + offset)) else panic("these are all characters")
  }))
}

pub type Filter = text(Snippet) | entered(Snippet) | flagged
pub type Filters = List<Filter> where it.size <= 2

pub fn as_arguments(filters: [Filter]) -> Text {
  options = filters.map(filter => match filter {
    :text(snippet) => "--text {snippet.text()}"
    :entered(snippet) => "--entered {snippet.text()}"
    :flagged => "--flagged"
  })

  options.join(" ")
}
