// Replays generated sessions, from their text, beside a plain model of a terminal. Unlike the
// program, the model keeps hidden text, and looks backward from each position to find its field.
import ./form { Glyph, Ink, Status }
import ./protocol { Layout }
import ./session { Session }

const columns = 4
const size = 12
const places: List<Int> = List.filled_by(size, at => at)

type Place = Int where 0 <= it < size
type Length = Int where 0 <= it <= 5

type HostOrder =
  | at(Place)
  | field(is_protected: Bool, is_hidden: Bool)
  | text(Length)
  | repeat(is_blank: Bool, stop: Place)

// An aimed entry goes to the start of the field that its place is in, as a real one would.
data ClerkEntry { place: Place, is_aimed: Bool, length: Length }
type Step = erase | write(List<HostOrder>) | enter(List<ClerkEntry>)

data Spot {
  is_attribute: Bool = false,
  is_protected: Bool = false,
  is_hidden: Bool = false,
  character: Char? = none,
  typed_on: Int? = none,
  is_secret: Bool = false,
}

data Model {
  spots: List<Spot> = List.filled(size, Spot {}),
  lines: List<Text> = [],
  characters_made: u32 = 0,
  secrets: Set<Char> = Set(),
  forms: Int = 0,
}

fn address(at: Int) -> Text { "{at / columns + 1} {at % columns + 1}" }

// Every character is new, so one that shows up in an output can be traced.
fn Model.fresh_text(edit self, length: Length) -> Text {
  var text = ""
  for _ in 0..length {
    text.push_char(Char.of(0x4e00 + @characters_made) else panic("too many characters"))
    @characters_made += 1
  }

  text
}

fn Model.attribute_at(self, at: Int) -> Int? {
  places.map(back => (at + size - back) % size).first_where(p => @spots[p].is_attribute)
}

fn Model.attribute(self, at: Int) -> Spot {
  if @attribute_at(at) is some(found) { @spots[found] } else { Spot {} }
}

fn Model.start(self, at: Int) -> Int {
  if @attribute_at(at) is some(found) { (found + 1) % size } else { 0 }
}

// The cells of the field that `at` is in, in order.
fn Model.cells(self, at: Int) -> List<Int> {
  places
    .map(offset => (@start(at) + offset) % size)
    .filter(p => not @spots[p].is_attribute and @attribute_at(p) == @attribute_at(at))
}

fn Model.mark_secrets(edit self) {
  for at in 0..size {
    if not @attribute(at).is_hidden { continue }
    @spots[at].is_secret = true
    if @spots[at].character is some(character) and character != '-' { @secrets.add(character) }
  }
}

fn Model.write(edit self, orders: [HostOrder]) {
  @lines.push("host write")
  var at = 0
  for order in orders {
    var painted = List<Spot>()
    match order {
      :at(place) => {
        @lines.push("at {address(place)}")
        at = place
      }
      :field(is_protected, is_hidden) => {
        kind = if is_protected { "protected" } else { "input" }
        @lines.push("field {kind} {if is_hidden { "hidden" } else { "" }}")
        painted.push(Spot { is_attribute: true, is_protected, is_hidden })
      }
      :text(length) => {
        text = @fresh_text(length)
        @lines.push("\"{text}\"")
        for character in text.chars { painted.push(Spot { character }) }
      }
      :repeat(is_blank, stop) => {
        @lines.push("repeat \"{if is_blank { "" } else { "-" }}\" until {address(stop)}")
        while painted.is_empty() or (at + painted.size) % size != stop {
          painted.push(if is_blank { Spot {} } else { Spot { character: '-' } })
        }
      }
    }

    for spot in painted {
      @spots[at] = spot
      at = (at + 1) % size
    }
  }

  @lines.push("end")
  @mark_secrets()
}

// What a form should say. Each input field is its address, size, status and submitted text.
data Expected { glyphs: List<Glyph>, inputs: List<(Text, Int, Status, Text)>, is_flagged: Bool }

fn Model.enter(edit self, entries: [ClerkEntry]) -> Expected {
  @forms += 1
  @lines.push("reply ENTER")
  var statuses = Map<Int, Status>(), is_flagged = false
  for entry in entries {
    at = if entry.is_aimed { @start(entry.place) } else { entry.place }
    text = @fresh_text(entry.length)
    @lines.push("at {address(at)} \"{text}\"")

    characters = text.char_list()
    attribute = @attribute(at)
    cells = @cells(at)
    if attribute.is_hidden { @secrets.extend(characters) }
    if attribute.is_protected or at != @start(at) {
      if attribute.is_protected or not attribute.is_hidden { is_flagged = true }
      continue
    }

    if not attribute.is_hidden and (statuses.has(at) or characters.size > cells.size) {
      is_flagged = true
    }

    statuses[at] = if characters.is_empty() or cells.is_empty() { :cleared } else { :entered }
    for offset, cell in cells {
      @spots[cell] = if characters.get(offset) is some(character) {
        Spot { character, typed_on: @forms }
      } else {
        Spot {}
      }
    }
  }

  @lines.push("end")
  @mark_secrets()
  Expected { glyphs: List.filled_by(size, at => @glyph(at)), inputs: @inputs(statuses), is_flagged }
}

fn Model.glyph(self, at: Int) -> Glyph {
  spot = @spots[at]
  if spot.is_attribute or @attribute(at).is_hidden { return Glyph {} }
  paper: Ink = if @attribute(at).is_protected { :fixed } else { :input }
  if spot.is_secret { return Glyph { ink: paper } }
  character = spot.character else ' '
  typed_on = spot.typed_on else return Glyph { character, ink: paper }
  Glyph { character, ink: if typed_on == @forms { :entered } else { :carried } }
}

fn Model.inputs(self, statuses: Map<Int, Status>) -> List<(Text, Int, Status, Text)> {
  places
    .filter(at => at == @start(at) and not @spots[at].is_attribute)
    .filter(at => not @attribute(at).is_hidden and not @attribute(at).is_protected)
    .map(at => {
      text: Text = form.glyph_text(@cells(at).map(cell => @glyph(cell))).trim()
      (address(at), @cells(at).size, statuses.get(at) else :kept, text)
    })
}

fn Model.send(edit self, edit replay: Session) -> List<Form> {
  replace(edit @lines, []).filter_map(line => replay.read_line(line))
}

test "every form matches the model's, and no format shows a secret" (steps: List<Step>) {
  var model = Model {}, replay = Session.new(Layout { rows: size / columns, columns })
  for step in steps + [Step.enter([])] {
    match step {
      :erase => {
        model.spots = List.filled(size, Spot {})
        model.lines.extend(["host erase", "end"])
      }
      :write(orders) => model.write(orders)
      :enter(entries) => {
        expected = model.enter(entries)
        [submitted] = model.send(edit replay) else panic("each reply makes one form")
        inputs = submitted.fields
          .filter(field => field.status is not :displayed and field.size > 0)
          .map(field => ("{field.row} {field.column}", field.size, field.status, field.submitted))
        expect Expected {
          glyphs: submitted.rows.flat_map(row => row),
          inputs,
          is_flagged: submitted.is_flagged(),
        } == expected

        for format in Format.all {
          expect not format.form(submitted).chars.any(character => model.secrets.has(character))
        }
      }
    }
  }
}
