// Splits a line of a session file into words and quoted text.
import ./problem { Problem }

type Token = word(Text) | quoted(Text)

pub type Tokens { rest: Deque<Token> }

const blanks = ascii_set(" \t")
const word_endings = ascii_set(" \t\"#")

pub fn Tokens.new(bytes: [u8]) -> Tokens {
  claim terminates

  line = bytes.utf8() else fail Problem.not_utf8
  var rest = Deque<Token>(), at = line.skip(0, blanks)
  while at < line.size and line[at] != '#' {
    decreases line.size - at

    if line[at] == '"' {
      rest.push_back(:quoted(read_quoted(line, edit at)))
    } else {
      end = if line[at..].find_in(word_endings) is some(length) { at + length } else { line.size }
      rest.push_back(:word(line[at..end]))
      at = end
    }

    at = line.skip(at, blanks)
  }

  Tokens { rest }
}

// `at` moves from the opening quotation mark to just past the closing one. Two in a row stand for
// one.
fn read_quoted(line: Str, edit at: Int) -> Text {
  var text = ""
  loop {
    decreases line.size - at

    (piece, some(_)) = line[at + 1..].cut('"') else fail Problem.unclosed_quote
    if piece.chars.any(c => c.is_unsafe_to_print()) { fail Problem.control_character }
    text.add(piece)
    at += piece.size + 2
    if line.get(at) != '"' { return text }
    text.push('"')
  }
}

pub fn Tokens.is_empty(self) -> Bool { @rest.is_empty() }

// Each of these takes the next token only if it's of the kind that's asked for.
pub fn Tokens.accept(edit self, keyword: Str) -> Bool {
  is_next = @rest.first() is some(:word(word)) and word == keyword
  if is_next { _ = @rest.pop_front() }
  is_next
}

pub fn Tokens.word(edit self) -> Text? {
  if @rest.first() is some(:word(_)) { @pop_text() } else { none }
}

pub fn Tokens.quoted(edit self) -> Text? {
  if @rest.first() is some(:quoted(_)) { @pop_text() } else { none }
}

fn Tokens.pop_text(edit self) -> Text? {
  match try @rest.pop_front() {
    :word(text) | :quoted(text) => text
  }
}
