// A plain model of a terminal, which writes a session's lines and the forms that they should give.
// Unlike the program, it keeps hidden text, and looks backward from each position to find its
// field.
import ./form { Form, Glyph, Ink, ListedField, ListedFlag, Status }
import ./outcome { Irregularity }
import ./protocol

pub table Shape | rows: protocol.ScreenSize | columns: protocol.ScreenSize {
  square        | 3                         | 4
  wide          | 2                         | 6
  one_row       | 1                         | 6
  one_column    | 4                         | 1
  dot           | 1                         | 1
}

// On a smaller screen, a place is taken modulo its size.
pub type Place = Int where 0 <= it < 12
pub type Length = Int where 0 <= it <= 5

pub type HostOrder =
  | at(Place)
  | field(is_protected: Bool, is_hidden: Bool)
  | text(Length)
  | repeat(is_blank: Bool, stop: Place)

// An aimed entry goes to the start of the field that its place is in, as a real one would.
pub data ClerkEntry { place: Place, is_aimed: Bool, length: Length }
pub type Step = erase | write(List<HostOrder>) | enter(List<ClerkEntry>) | attention | clear

pub type Tampering = overrun | misplace | repeat

pub data Spot {
  is_attribute: Bool = false,
  is_protected: Bool = false,
  is_hidden: Bool = false,
  character: Char? = none,
  typed_on: Int? = none,
  is_secret: Bool = false,
}

pub data Model {
  shape: Shape,
  size: Int,
  spots: List<Spot>,
  lines: List<Text> = [],
  characters_made: u32 = 0,
  secrets: Set<Char> = Set(),
  forms: List<Form> = [],
  // If this is set, the lines put it in hidden fields, in place of the text that was generated.
  other_secret: Text? = none,
  // If this is set, the lines leave out the entries for hidden input fields. They return every such
  // field instead, and do it in this wrong way if one that was left out was irregular.
  other_tampering: Tampering? = none,
}

pub fn Model.new(shape: Shape) -> Model {
  size = shape.rows * shape.columns
  Model { shape, size, spots: List.filled(size, Spot {}) }
}

fn Model.places(self) -> List<Int> { List.filled_by(@size, at => at) }
fn Model.row(self, at: Int) -> Int { at / @shape.columns + 1 }
fn Model.column(self, at: Int) -> Int { at % @shape.columns + 1 }
fn Model.address(self, at: Int) -> Text { "{@row(at)} {@column(at)}" }

// Every character is new, so one that shows up in an output can be traced.
fn Model.fresh_text(edit self, length: Length) -> Text {
  var text = ""
  for _ in 0..length {
    text.push_char(Char.of(0x4e00 + @characters_made) else panic("too many characters"))
    @characters_made += 1
  }

  text
}

fn Model.attribute_at(self, at: Int) -> Int? {
  @places().map(back => (at + @size - back) % @size).first_where(p => @spots[p].is_attribute)
}

fn Model.attribute(self, at: Int) -> Spot {
  if @attribute_at(at) is some(found) { @spots[found] } else { Spot {} }
}

fn Model.is_hidden_input(self, at: Int) -> Bool {
  @attribute(at).is_hidden and not @attribute(at).is_protected
}

fn Model.start(self, at: Int) -> Int {
  if @attribute_at(at) is some(found) { (found + 1) % @size } else { 0 }
}

// The cells of the field that `at` is in, in order.
fn Model.cells(self, at: Int) -> List<Int> {
  @places()
    .map(offset => (@start(at) + offset) % @size)
    .filter(p => not @spots[p].is_attribute and @attribute_at(p) == @attribute_at(at))
}

fn Model.mark_secrets(edit self) {
  for at in 0..@size {
    if not @attribute(at).is_hidden { continue }
    @spots[at].is_secret = true
    if @spots[at].character is some(character) and character != '-' { @secrets.add(character) }
  }
}

fn Model.write(edit self, orders: [HostOrder]) {
  first_line = @lines.size
  @lines.push("host write")
  var at = 0
  for order in orders {
    var painted = List<Spot>()
    match order {
      :at(place) => {
        at = place % @size
        @lines.push("at {@address(at)}")
      }
      :field(is_protected, is_hidden) => {
        kind = if is_protected { "protected" } else { "input" }
        @lines.push("field {kind} {if is_hidden { "hidden" } else { "" }}")
        painted.push(Spot { is_attribute: true, is_protected, is_hidden })
      }
      :text(length) => {
        text = @fresh_text(length)
        @lines.push("\"{text}\"")
        for character in text.chars { painted.push(Spot { character }) }
      }
      :repeat(is_blank, stop) => {
        @lines.push("repeat \"{if is_blank { "" } else { "-" }}\" until {@address(stop % @size)}")
        while painted.is_empty() or (at + painted.size) % @size != stop % @size {
          painted.push(if is_blank { Spot {} } else { Spot { character: '-' } })
        }
      }
    }

    for spot in painted {
      @spots[at] = spot
      at = (at + 1) % @size
    }
  }

  @mark_secrets()

  // This line is for any other secret. It's always there, since damage is reported by line number.
  @lines.push("")
  if @other_secret is some(secret) { @swap_painted_secrets(first_line, secret) }
  @lines.push("end")
}

pub fn quoted(text: Str) -> Text { `"` + text.replace(`"`, `""`) + `"` }

// Changes each character that this write left hidden, and then paints as much of `secret` as fits
// in each hidden field.
fn Model.swap_painted_secrets(edit self, first_line: Int, secret: Str) {
  for edit line in @lines[first_line..] {
    line = Text.from_chars(line.chars.map(c => if @secrets.has(c) { '?' } else { c }))
  }

  for at in 0..@size {
    if not @spots[at].is_hidden { continue }
    fitting = Text.from_chars(secret.char_list().first_items(@cells(at).size))
    @lines[@lines.size - 1].add(" at {@address(@start(at))} {quoted(fitting)}")
  }
}

// What one reply did to a field. `flags` has an item for each entry that addressed it.
data Turn { entered: Text? = none, flags: List<ListedFlag?> = [], last_return: Int? = none }

// Turns are kept by the position of the field's attribute, or by 0 if the screen has none.
fn Model.field_key(self, at: Int) -> Int { @attribute_at(at) else 0 }

fn Model.flag(self, kind: Irregularity, at: Int, text: Str) -> ListedFlag {
  ListedFlag { kind, row: @row(at), column: @column(at), text }
}

fn Model.type_in(edit self, at: Int, characters: [Char], edit turn: Turn) {
  cells = @cells(at)
  room = if cells.find(at) is some(offset) { cells.size - offset } else { 1 + cells.size }
  inside = Text.from_chars(characters.first_items(room))
  if @attribute(at).is_protected { return turn.flags.push(@flag(:protected_write, at, inside)) }
  if cells.first() != at { return turn.flags.push(@flag(:misplaced, at, inside)) }

  if turn.last_return is some(index) and turn.entered is some(earlier) {
    turn.flags[index] = @flag(:superseded, at, earlier)
  }

  turn.entered = inside
  turn.last_return = turn.flags.size
  turn.flags.push(if characters.size > room { @flag(:too_long, at, inside) } else { none })
  for offset, cell in cells {
    @spots[cell] = if characters.get(offset) is some(character) {
      Spot { character, typed_on: @forms.size + 1 }
    } else {
      Spot {}
    }
  }
}

// What the lines send to `at` in place of `text`. Another secret fits a hidden input field only if
// `text` did.
fn Model.sent_text(self, at: Int, text: Str) -> Text {
  if not @attribute(at).is_hidden { return text }
  secret = @other_secret else return text
  cells = @cells(at)
  if @attribute(at).is_protected or cells.first() != at { return secret }
  if text.char_count() > cells.size { return secret + "!".repeat(cells.size + 1) }
  Text.from_chars(secret.char_list().first_items(cells.size))
}

// A line that returns every hidden input field, properly if there's no tampering.
fn Model.hidden_entries(self, tampering: Tampering?) -> Text {
  var line = ""
  for at in 0..@size {
    if not @spots[at].is_attribute or not @is_hidden_input(at) { continue }

    // A field of size 0 can only be addressed at its attribute.
    start = @address(@cells(at).first() else at)
    filling = "?".repeat(@cells(at).size)
    line.add(match tampering {
      none => if filling == "" { "" } else { " at {start} {quoted(filling)}" }
      some(:overrun) => " at {start} {quoted(filling + "?")}"
      some(:misplace) => " at {@address(at)} {quoted("")}"
      some(:repeat) => " at {start} {quoted(filling)}".repeat(2)
    })
  }

  line
}

fn Model.reply(edit self, key: Str, entries: [ClerkEntry]) {
  before = copy self
  @lines.push("reply {key}")
  var turns = List.filled(@size, Turn {}), wrote_unlisted_field = false
  for entry in entries {
    at = if entry.is_aimed { @start(entry.place % @size) } else { entry.place % @size }
    text = @fresh_text(entry.length)
    is_left_out = @other_tampering is not none and @is_hidden_input(at)
    @lines.push(if is_left_out { "" } else { "at {@address(at)} {quoted(@sent_text(at, text))}" })
    @type_in(at, text.char_list(), edit turns[@field_key(at)])
    if @attribute(at).is_hidden {
      @secrets.extend(text.char_list())
      if @attribute(at).is_protected { wrote_unlisted_field = true }
    }
  }

  has_unlisted_irregularity = @places().any(at => {
    @is_hidden_input(at) and turns[at].flags.any(flag => flag is not none)
  })

  // Like those left out, these take up a line either way, since damage is reported by line number.
  if key == "ENTER" and @other_tampering is some(tampering) {
    @lines.push(@hidden_entries(if has_unlisted_irregularity { tampering } else { none }))
  } else {
    @lines.push("")
  }

  @lines.push("end")
  @mark_secrets()
  fields = @places()
    .filter(at => at == @field_key(at) and not @attribute(at).is_hidden)
    .map(at => @listed(at, before, turns[at]))
    .filter(field => {
      field.status is not :displayed
        or field.displayed != ""
        or field.flags != []
        or field.is_partly_withheld
    })

  @forms.push(Form {
    number: @forms.size + 1,
    key,
    time: none,
    rows: @places().chunks(@shape.columns).map(row => row.map(at => @glyph(at))),
    fields: fields.sorted_by(field => field.row * @shape.columns + field.column),
    wrote_unlisted_field,
    has_unlisted_irregularity,
  })
}

fn Model.glyph(self, at: Int) -> Glyph {
  spot = @spots[at]
  if spot.is_attribute or @attribute(at).is_hidden { return Glyph {} }
  paper: Ink = if @attribute(at).is_protected { :fixed } else { :input }
  if spot.is_secret { return Glyph { ink: paper } }
  character = spot.character else ' '
  typed_on = spot.typed_on else return Glyph { character, ink: paper }
  Glyph { character, ink: if typed_on == @forms.size + 1 { :entered } else { :carried } }
}

// The generated text has no spaces, so those at the ends are empty positions.
fn Model.text(self, cells: [Int]) -> Text {
  Text.from_chars(cells.map(cell => @glyph(cell).character)).trim()
}

// The visible protected text that's just left of the attribute at `at`, if the field starts on that
// row too.
fn Model.label(self, at: Int) -> Text? {
  if not @spots[at].is_attribute or @spots[at].is_protected { return none }
  if @column(at) == 1 or @column(at) == @shape.columns { return none }
  if not @attribute(at - 1).is_protected { return none }
  text = @text(@cells(at - 1).filter(cell => @row(cell) == @row(at) and cell < at))
  if text == "" { none } else { text }
}

fn Model.listed(self, at: Int, before: Model, turn: Turn) -> ListedField {
  cells = @cells(at)
  held = cells.map(cell => before.spots[cell])
  status: Status = match turn.entered {
    none => if @attribute(at).is_protected { :displayed } else { :kept }
    some(text) => if text == "" { :cleared } else { :entered }
  }

  ListedField {
    row: @row(@start(at)),
    column: @column(@start(at)),
    size: cells.size,
    wraps: not cells.is_sorted(),
    label: @label(at),
    status,
    displayed: before.text(cells),
    carried_from: @forms
      .map(earlier => earlier.number)
      .filter(number => held.any(spot => not spot.is_secret and spot.typed_on == number)),
    is_reworked: held.any(spot => not spot.is_secret and spot.typed_on is not none)
      and not @forms.any(
        earlier => earlier.fields.any(field => field.entered == before.text(cells))
      ),
    is_partly_withheld: held.any(spot => spot.is_secret),
    entered: turn.entered,
    submitted: @text(cells),
    flags: turn.flags.filter_map(flag => flag),
  }
}

pub fn Model.take_step(edit self, step: Step) {
  match step {
    :erase => @lines.extend(["host erase", "end"])
    :write(orders) => @write(orders)
    :enter(entries) => @reply("ENTER", entries)
    :attention => @reply("PA1", [])
    :clear => @reply("CLEAR", [])
  }

  if step is :erase | :clear { @spots = List.filled(@size, Spot {}) }
}

fn session_text(
  shape: Shape,
  steps: [Step],
  other_secret: Text?,
  other_tampering: Tampering?,
) -> Text {
  var model = Model { ..Model.new(shape), other_secret, other_tampering }
  for step in steps { model.take_step(step) }
  "session {shape.rows} {shape.columns}\n{model.lines.join("\n")}\n"
}

// Each session has a hidden field that both sides write in, with any steps before and after it.
pub data SecretSession {
  shape: Shape,
  earlier: List<Step>,
  place: Place,
  is_protected: Bool,
  later: List<Step>,
  is_cut: Bool,
}

pub fn SecretSession.text(self, other_secret: Text?, other_tampering: Tampering? = none) -> Text {
  orders: List<HostOrder> = [:at(@place), :field(@is_protected, true), :text(1)]
  hiding: List<Step> = [
    :write(orders),
    :enter([ClerkEntry { place: @place, is_aimed: true, length: 2 }]),
  ]
  records = session_text(
    @shape,
    @earlier + hiding + @later + [Step.enter([])],
    other_secret,
    other_tampering,
  )
  if @is_cut { records } else { records + "end session\n" }
}
