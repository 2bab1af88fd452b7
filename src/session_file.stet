// Reads a session's forms from a file or a stream.
import io
import system
import ./ending { Damage, Ending }
import ./form { Form }
import ./parser
import ./problem { Problem }
import ./protocol { Header }
import ./session { Session }

// A failed read has its own type, so that catching it can't swallow a failed write of the output.
pub data ReadFailure { cause: io.Error }

// Renaming or removing a file changes neither of these.
data Version { size: Int, modified: system.FileTime }

// Gives the lines of one version of a file, and counts them, so that damage can be located without
// quoting it.
pub type Lines { file: io.File?, opened: Version?, reader: io.Reader, pub readonly number: Int = 0 }

// With no file, this reads standard input.
pub fn Lines.new(take file: io.File?) -> Lines {
  // This comes first, since a reader stops at the size that the file had when it was made.
  opened = version_of(file)
  reader = if file is some(open) { open.reader() } else { io.stdin() }
  Lines { file, opened, reader }
}

pub fn Lines.open(path: Path) -> Lines {
  Lines.new(io.open(path)) catch cause { fail ReadFailure { cause } }
}

// A pipe has no version. Standard input may be a file even though `io.open_stdin` doesn't give it,
// as when it's open for writing too, or has been partly read.
fn version_of(file: io.File?) -> Version? {
  stat = if file is some(open) { open.stat() } else { try io.stat("/dev/stdin") }
  if stat.kind is :file { Version { size: stat.size, modified: stat.modified } } else { none }
}

fn Lines.check_unchanged(self) {
  if @opened is none { return }
  current = version_of(@file) catch cause { fail ReadFailure { cause } }
  if current != @opened {
    fail ReadFailure { cause: io.Error { path: @reader.name, reason: :changed } }
  }
}

fn Lines.bytes_read(self) -> Int { @reader.position() + @reader.buffered().size }

fn Lines.next(edit self) -> List<u8>? {
  @number += 1
  earlier = @bytes_read()
  line = @reader.read_line() catch cause { fail ReadFailure { cause } }

  // Most lines come from the buffer, which was checked when it was filled.
  if @bytes_read() > earlier { @check_unchanged() }
  line
}

fn find_header<E>(next_line: fn() -> List<u8>? fails E) -> Header {
  loop {
    line = next_line() else fail Problem.bad_header
    if parser.read_header(line) is some(header) { return header }
  }
}

pub fn read_header(edit lines: Lines) -> Header { find_header(() => lines.next()) }

// Nothing is recovered from the file, so it isn't watched for changes.
pub fn has_header(path: Path) -> Bool {
  var reader = io.reader(path)
  _ = find_header(() => reader.read_line()) catch Problem(_) { return false }
  true
}

pub fn is_session_name(name: Str) -> Bool { name.lower_ascii().ends_with(".session") }

// Passes on each form as soon as it's complete, so memory doesn't grow with the session's length.
pub fn read_forms(edit lines: Lines, header: Header, handle: fn(Form) fails io.Error) -> Ending {
  // After damage it's unknown which fields are hidden, so no more is read.
  claim before Session.read_line(_, _) { not Session.read_line failed Problem }

  // A session is called complete only if every line was sound and its end was found.
  claim if succeeds and result.damage is none {
    Session.finish returned _ and not Session.read_line failed Problem
  }

  // Nor is it called complete unless the file was read to its end.
  claim if succeeds and result.damage is none { last Lines.next returned none }

  // There's no ending at all unless the file was found unchanged after its last read.
  claim if succeeds {
    after Lines.next(_) returned _ { Lines.check_unchanged returned _ }
  }

  var replay = Session.new(header.layout), damage: Damage? = none
  {
    while lines.next() is some(line) {
      if replay.read_line(line) is some(submitted) { handle(submitted) }
    }

    replay.finish()
  } catch Problem(problem) {
    damage = Damage { line: lines.number, problem }
  }

  lines.check_unchanged()
  Ending { forms: replay.form_count, flagged: replay.flagged_count, damage }
}
