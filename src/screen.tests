import ./outcome { Flag, Irregularity }
import ./protocol { Attribute, Order }

const input: Order = :start_field(Attribute {})
const protected: Order = :start_field(Attribute { is_protected: true })
const hidden: Order = :start_field(Attribute { is_hidden: true })

fn text(characters: Str) -> Order { :text(characters.char_list()) }

fn painted(orders: [Order]) -> Screen {
  var screen = Screen.new(10)
  screen.update(orders)
  screen
}

fn Screen.update(edit self, orders: [Order]) { @paint(Write { erases: false, orders }) }

// Gives each field's start and cells, with . for an empty cell and ? for a withheld one.
fn Screen.sketch(self) -> Text {
  @fields.map(field => "{field.start}:{field.cells.map(sketch_cell).join("")}").join(" ")
}

fn sketch_cell(cell: field.Cell) -> Text {
  match cell {
    :empty => "."
    :withheld => "?"
    :character(character, _) => "{character}"
  }
}

test "a field runs from its attribute to the next one" {
  expect painted([protected, text("Name"), input]).sketch() == "1:Name 6:...."
  expect painted([protected, input]).sketch() == "1: 2:........"
}

test "a screen with no attributes is one field" {
  expect painted([:move_to(8), text("abc")]).sketch() == "0:c.......ab"
}

test "a field that wraps past the end stays whole" {
  expect painted([:move_to(7), input, text("wrap"), protected]).sketch() == "3:.... 8:wrap"
  expect painted([:move_to(9), input, text("top")]).sketch() == "0:top......"
}

test "a repeat stops before its stop, wraps, or fills the screen" {
  expect painted([:move_to(2), :repeat('-', 5), text("x")]).sketch() == "0:..---x...."
  expect painted([:move_to(8), :repeat('-', 1)]).sketch() == "0:-.......--"
  expect painted([input, :repeat('-', 1)]).sketch() == "0:----------"
  expect painted([text("abcd"), :move_to(1), :repeat(none, 3)]).sketch() == "0:a..d......"
}

test "a write keeps the rest of the screen, unless it erases" {
  var screen = painted([protected, text("Name"), input, text("Ann")])
  screen.update([:move_to(1), text("G")])
  expect screen.sketch() == "1:Game 6:Ann."
  screen.paint(Write { erases: true, orders: [text("Bye")] })
  expect screen.sketch() == "0:Bye......."
}

test "a hidden field keeps no text, even if it wraps or its attribute comes last" {
  expect painted([:move_to(7), hidden, text("pin"), :move_to(2), input]).sketch() == "3:.... 8:????"
  expect painted([:move_to(1), text("pin"), input, :move_to(0), hidden]).sketch() == "1:??? 5:....."
}

test "text that's painted before its visible attribute isn't lost" {
  expect painted([hidden, :move_to(5), text("Hi"), :move_to(4), input]).sketch() == "1:??? 5:Hi..."
}

test "uncovering a hidden field reveals nothing" {
  (orders, expected): (List<Order>, Str) = each(
    ([input], "1:???? 6:...."),
    ([text("x")], "6:....x????"),
    ([:move_to(2), input], "1:? 3:?? 6:...."),
    ([input, text("ok")], "1:ok?? 6:...."),
  )

  var screen = painted([hidden, text("pin"), :move_to(5), input])
  screen.update(orders)
  expect screen.sketch() == expected
}

fn entry(at: protocol.Position, characters: Str) -> Entry {
  Entry { at, text: characters.char_list() }
}

fn flag(kind: Irregularity, at: protocol.Position, characters: Str) -> Flag {
  Flag { kind, at, text: characters.char_list() }
}

fn Submission.flags(self) -> List<Flag> { @outcomes.flat_map(changed => changed.flags) }

// The last field wraps.
fn three_fields() -> Screen {
  painted([:move_to(1), protected, text("No"), input, text("ab"), input, text("xyz")])
}

test "an unreturned field is kept, and a returned one is replaced or cleared" {
  (entries, expected): (List<Entry>, Str) = each(
    ([], "2:No 5:ab 8:xyz"),
    ([entry(5, "c")], "2:No 5:c. 8:xyz"),
    ([entry(5, "")], "2:No 5:.. 8:xyz"),
    ([entry(8, "123"), entry(5, " ")], "2:No 5: . 8:123"),
  )

  var screen = three_fields()
  expect screen.submit(entries, 1).flags() == []
  expect screen.sketch() == expected
}

test "what the clerk typed outlasts later writes and replies, and stays the clerk's" {
  var screen = three_fields()
  _ = screen.submit([entry(5, "cd")], 1)
  screen.update([:move_to(6), text("!")])
  kept = screen.submit([], 2).outcomes[1]
  expect kept.entered is none
  expect kept.after.cells == [:character('c', :clerk(1, 0, 2)), :character('!', :host)]
}

test "an irregular entry is flagged" {
  (entries, flagged, expected): (List<Entry>, Flag, Str) = each(
    ([entry(2, "Ok")], flag(:protected_write, 2, "Ok"), "2:No 5:ab 8:xyz"),
    ([entry(2, "No")], flag(:protected_write, 2, "No"), "2:No 5:ab 8:xyz"),
    ([entry(2, "")], flag(:protected_write, 2, ""), "2:No 5:ab 8:xyz"),
    ([entry(3, "Ok")], flag(:protected_write, 3, "O"), "2:No 5:ab 8:xyz"),
    ([entry(1, "Ok")], flag(:protected_write, 1, "Ok"), "2:No 5:ab 8:xyz"),
    ([entry(7, "12345")], flag(:misplaced, 7, "1234"), "2:No 5:ab 8:xyz"),
    ([entry(0, "12")], flag(:misplaced, 0, "1"), "2:No 5:ab 8:xyz"),
    ([entry(5, "1234")], flag(:too_long, 5, "12"), "2:No 5:12 8:xyz"),
    ([entry(5, "12"), entry(5, "3")], flag(:superseded, 5, "12"), "2:No 5:3. 8:xyz"),
  )

  var screen = three_fields()
  expect screen.submit(entries, 1).flags() == [flagged]
  expect screen.sketch() == expected
}

test "a hidden field has no outcome, and a write into a protected one is still flagged" {
  is_protected = each(false, true)
  var screen = painted([:start_field(Attribute { is_protected, is_hidden: true })])
  expect not screen.submit([], 1).wrote_unlisted_field
  expect screen.submit([entry(1, "pin")], 2) == Submission {
    outcomes: [],
    wrote_unlisted_field: is_protected,
    has_unlisted_irregularity: false,
  }

  expect screen.sketch() == "1:?????????"
}

test "a screen that's just an attribute has nowhere to type" {
  var screen = Screen.new(1)
  screen.update([input])
  submission = screen.submit([entry(0, "xy")], 1)
  expect submission.outcomes[0].entered is none
  expect submission.flags() == [flag(:misplaced, 0, "x")]
}
