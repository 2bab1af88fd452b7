// Reads a session file a line at a time. README.md describes the format.
import time
import ./problem { Problem }
import ./protocol {
  Attribute, Entry, Header, Layout, Order, Position, Reply, ScreenSize, SendKey, Write,
}
import ./tokens { Tokens }

pub type Record = host(Write) | terminal(Reply)

// Returns none for a line that's blank or just a comment.
pub fn read_header(line: [u8]) -> Header? {
  var tokens = Tokens.new(line)
  if tokens.is_empty() { return none }
  if not tokens.accept("session") { fail Problem.bad_header }
  layout = read_layout(edit tokens) else fail Problem.bad_header
  title = tokens.quoted()
  if not tokens.is_empty() { fail Problem.extra_text }
  Header { layout, title }
}

// Reads the lines after the header. `open` is the record whose `end` hasn't come yet.
pub type Parser { layout: Layout, open: Record? = none, has_ended: Bool = false }

pub fn Parser.new(layout: Layout) -> Parser { Parser { layout } }

// Returns the record that this line ends, if it ends one.
pub fn Parser.read_line(edit self, line: [u8]) -> Record? {
  var tokens = Tokens.new(line), ended: Record? = none
  if tokens.is_empty() { return none }
  if @has_ended { fail Problem.after_end }

  if tokens.accept("end") {
    ended = @open.take()
    if ended is none {
      if not tokens.accept("session") { fail Problem.bad_record }
      @has_ended = true
    }
  } else if edit @open is some(record) {
    while not tokens.is_empty() { record.read_item(edit tokens, @layout) }
  } else {
    @open = read_opening(edit tokens)
  }

  if not tokens.is_empty() { fail Problem.extra_text }
  ended
}

// Call this at the end of the file. Without a last line to look for, a file that was cut between
// two records would seem complete.
pub fn Parser.finish(self) {
  if not @has_ended { fail Problem.unfinished }
}

fn read_opening(edit tokens: Tokens) -> Record {
  if tokens.accept("host") {
    erases = tokens.accept("erase")
    if not erases and not tokens.accept("write") { fail Problem.bad_record }
    return :host(Write { erases, orders: [] })
  }

  if not tokens.accept("reply") { fail Problem.bad_record }
  key = read_key(edit tokens) else fail Problem.bad_key
  word = tokens.word() else return :terminal(Reply { key, time: none, entries: [] })
  sent = time.Timestamp.parse(word) catch _ { fail Problem.bad_time }
  :terminal(Reply { key, time: sent, entries: [] })
}

fn Record.read_item(edit self, edit tokens: Tokens, layout: Layout) {
  match edit self {
    :host(write) => write.orders.push(read_order(edit tokens, layout))
    :terminal(reply) => {
      entry = read_entry(edit tokens, layout)
      if not protocol.returns_fields(reply.key) { fail Problem.unexpected_entry }
      reply.entries.push(entry)
    }
  }
}

fn read_order(edit tokens: Tokens, layout: Layout) -> Order {
  if tokens.quoted() is some(text) { return :text(text.char_list()) }
  if tokens.accept("at") { return :move_to(read_position(edit tokens, layout)) }

  if tokens.accept("field") {
    is_protected = tokens.accept("protected")
    if not is_protected and not tokens.accept("input") { fail Problem.bad_attribute }
    return :start_field(Attribute { is_protected, is_hidden: tokens.accept("hidden") })
  }

  if not tokens.accept("repeat") { fail Problem.bad_order }
  fill = tokens.quoted() else fail Problem.bad_repeat
  if fill.char_count() > 1 or not tokens.accept("until") { fail Problem.bad_repeat }
  :repeat(fill.chars.first(), read_position(edit tokens, layout))
}

fn read_entry(edit tokens: Tokens, layout: Layout) -> Entry {
  if not tokens.accept("at") { fail Problem.bad_entry }
  at = read_position(edit tokens, layout)
  text = tokens.quoted() else fail Problem.bad_entry
  Entry { at, text: text.char_list() }
}

fn read_key(edit tokens: Tokens) -> SendKey? {
  word = try tokens.word()
  if word == "ENTER" { return :enter }
  if word == "CLEAR" { return :clear }
  if word.strip_prefix("PF") is some(digits) {
    return :function(try protocol.FunctionKey.of(try digits.parse_digits(10)))
  }

  digits = try word.strip_prefix("PA")
  :attention(try protocol.AttentionKey.of(try digits.parse_digits(10)))
}

fn read_number(edit tokens: Tokens) -> Int? { (try tokens.word()).parse_digits(10) }

fn read_layout(edit tokens: Tokens) -> Layout? {
  rows = try ScreenSize.of(try read_number(edit tokens))
  columns = try ScreenSize.of(try read_number(edit tokens))
  if rows * columns <= protocol.max_screen_size { Layout { rows, columns } } else { none }
}

fn read_position(edit tokens: Tokens, layout: Layout) -> Position {
  row = read_number(edit tokens) else fail Problem.bad_position
  column = read_number(edit tokens) else fail Problem.bad_position
  layout.position(row, column) else fail Problem.bad_position
}
