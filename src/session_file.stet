// Reads a session's forms from a file or a stream.
import io
import ./form { Form }
import ./parser
import ./problem { Problem }
import ./protocol { Header }
import ./session { Damage, Ending, Session }

// A failed read has its own type, so that catching it can't swallow a failed write of the output.
pub data ReadFailure { cause: io.Error }

// Counts lines, so that damage can be located without quoting it.
pub type Lines { reader: io.Reader, pub readonly number: Int = 0 }

pub fn Lines.new(take reader: io.Reader) -> Lines { Lines { reader } }

pub fn Lines.open(path: Path) -> Lines {
  Lines.new(io.reader(path) catch cause { fail ReadFailure { cause } })
}

fn Lines.next(edit self) -> List<u8>? {
  @number += 1
  @reader.read_line() catch cause { fail ReadFailure { cause } }
}

pub fn read_header(edit lines: Lines) -> Header {
  loop {
    line = lines.next() else fail Problem.bad_header
    if parser.read_header(line) is some(header) { return header }
  }
}

pub fn is_session_name(name: Str) -> Bool { name.lower_ascii().ends_with(".session") }

// Passes on each form as soon as it's complete, so memory doesn't grow with the session's length.
pub fn read_forms(edit lines: Lines, header: Header, handle: fn(Form) fails io.Error) -> Ending {
  // After damage it's unknown which fields are hidden, so no more is read.
  claim before Session.read_line(_, _) { not Session.read_line failed Problem }

  // A session is called complete only if every line was sound and its end was found.
  claim if succeeds and result.damage is none {
    Session.finish returned _ and not Session.read_line failed Problem
  }

  // Nor is it called complete unless the file was read to its end.
  claim if succeeds and result.damage is none { last Lines.next returned none }

  var replay = Session.new(header.layout), damage: Damage? = none
  {
    while lines.next() is some(line) {
      if replay.read_line(line) is some(submitted) { handle(submitted) }
    }

    replay.finish()
  } catch Problem(problem) {
    damage = Damage { line: lines.number, problem }
  }

  Ending { forms: replay.form_count, flagged: replay.flagged_count, damage }
}
