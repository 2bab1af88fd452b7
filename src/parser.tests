fn records(text: Str) -> List<Record> {
  var parser = Parser.new(Layout { rows: 3, columns: 10 }), found = List<Record>()
  for line in text.lines() {
    if parser.read_line(line) is some(record) { found.push(record) }
  }

  found
}

test "the header gives the screen's size, and perhaps a title" {
  expect read_header("  # a comment") is none
  expect read_header(`session 24 80 "Branch #4"`)
    == Header { layout: Layout { rows: 24, columns: 80 }, title: "Branch #4" }
  expect read_header("session 128 128")?.layout.size() == 16_384
  expect read_header("session 24 80 90") fails Problem.extra_text
}

test "a bad header is refused" {
  line =
    each("host erase", "session 24", "session 0 80", "session 128 129", "session -1 -1", "€", "😀")
  expect read_header(line) fails Problem.bad_header
}

test "reads every order" {
  text = """
    host erase  # the first screen
      at 2 1 field protected "Say ""né"" #1"

      field input hidden repeat "-" until 3 10 repeat "" until 1 1
    end
    host write
    end
    """
  orders: List<Order> = [
    :move_to(10),
    :start_field(Attribute { is_protected: true }),
    :text(`Say "né" #1`.char_list()),
    :start_field(Attribute { is_hidden: true }),
    :repeat('-', 29),
    :repeat(none, 0),
  ]
  expect records(text)
    == [:host(Write { erases: true, orders }), :host(Write { erases: false, orders: [] })]
}

test "reads a reply" {
  sent = time.Timestamp.parse("1998-03-02T09:14:00Z")
  entries: List<Entry> = [Entry { at: 1, text: ['a', ' '] }, Entry { at: 12, text: [] }]
  expect records("reply PF3 1998-03-02T10:14:00+01:00\nat 1 2 \"a \"\nat 2 3 \"\"\nend")
    == [:terminal(Reply { key: :function(3), time: sent, entries })]
}

test "every key's name reads back" (key: SendKey) {
  expect records("reply {protocol.key_name(key)}\nend")
    == [:terminal(Reply { key, time: none, entries: [] })]
}

test "each kind of damage is named" {
  (text, expected): (Str, Problem) = each(
    ("end", :bad_record),
    ("end session\nhost write", :after_end),
    ("reply ENTER\nend session", :extra_text),
    ("host", :bad_record),
    ("host erase write", :extra_text),
    ("host write\nend now", :extra_text),
    ("host write\n\"open", :unclosed_quote),
    ("host write\n\"open\"\"", :unclosed_quote),
    ("host write\n\"\u{1b}[2J\"", :control_character),
    ("host write\n\"a\tb\"", :control_character),
    ("host write\nreply ENTER", :bad_order),
    ("host write\nfield input hiden", :bad_order),
    ("host write\nfield hidden", :bad_attribute),
    ("host write\nat 0 1", :bad_position),
    ("host write\nat 4 1", :bad_position),
    ("host write\nat 1 11", :bad_position),
    ("host write\nat 1 99999999999999999999", :bad_position),
    ("host write\nrepeat \"ab\" until 1 1", :bad_repeat),
    ("host write\nrepeat \"a\" 1 1", :bad_repeat),
    ("é", :bad_record),
    ("host write\n“curly”", :bad_order),
    ("host write\nfield input hiddené", :bad_order),
    ("host write\nfield input\u{a0}hidden", :bad_attribute),
    ("reply PF25", :bad_key),
    ("reply PA0", :bad_key),
    ("reply ENTER yesterday", :bad_time),
    ("reply ENTER\n\"text\"", :bad_entry),
    ("reply ENTER\nat 1 1", :bad_entry),
    ("reply CLEAR\nat 1 1 \"\"", :unexpected_entry),
    ("reply PA1\nat 1 1 \"\"", :unexpected_entry),
  )

  _ = records(text) catch problem {
    expect problem == expected
    return
  }

  expect false
}

expect read_header([0xff]) fails Problem.not_utf8

test "a session is unfinished until its last line" {
  var parser = Parser.new(Layout { rows: 1, columns: 1 })
  for line in ["host erase", "end", "end session"] {
    expect parser.finish() fails Problem.unfinished
    _ = parser.read_line(line)
  }

  parser.finish()
}
