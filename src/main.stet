import cli
import file_details
import io
import ./output { Format }
import ./parser
import ./problem { Problem }
import ./protocol { Header }
import ./session { Damage, Ending, Session }

// Rebuilds the forms that were submitted in a block-terminal session.
data Options {
  session: cli.FileOrDash,  // the session file, or - for standard input
  format: Format = :text,   // what to write
  out: cli.File?,           // write to FILE, and not to standard output
}

Options is cli.Cli {
  session as "SESSION", format as "-f --format", out as "-o --out FILE"
}

type Refusal = not_a_session(Damage) | would_overwrite_session | might_overwrite_session

// Counts lines, so that damage can be located without quoting it.
type Lines { reader: io.Reader, number: Int = 0 }

fn Lines.next(edit self) -> List<u8>? {
  @number += 1
  @reader.read_line()
}

fn read_header(edit lines: Lines) -> Header {
  loop {
    line = lines.next() else fail Problem.bad_header
    if parser.read_header(line) is some(header) { return header }
  }
}

// Writes each form as soon as it's complete, so memory doesn't grow with the session's length.
fn write_forms(
  edit lines: Lines,
  header: Header,
  format: Format,
  add: fn([u8]) fails io.Error,
) -> Ending {
  // After damage it's unknown which fields are hidden, so no more is read.
  claim before Session.read_line(_, _) { not Session.read_line failed Problem }

  // A session is called complete only if every line was sound and its end was found.
  claim if succeeds and result.damage is none {
    Session.finish returned _ and not Session.read_line failed Problem
  }

  var replay = Session.new(header.layout), damage: Damage? = none
  add(format.opening(header))
  {
    while lines.next() is some(line) {
      if replay.read_line(line) is some(submitted) { add(format.form(submitted)) }
    }

    replay.finish()
  } catch Problem(problem) {
    damage = Damage { line: lines.number, problem }
  }

  ending = Ending { forms: replay.form_count, flagged: replay.flagged_count, damage }
  add(format.closing(ending))
  ending
}

// Refuses a session that the output would replace, even if it's redirected to standard input.
fn open_session(source: Path?, target: Path?) -> io.Reader {
  opened: io.File? = if source is some(path) { io.open(path) } else { io.open_stdin() }
  file = take opened else return io.stdin()
  if target is some(path) and file_details.metadata(path, true) is some(existing) {
    if existing.is_same_file(file_details.metadata_of(file)) {
      fail Refusal.would_overwrite_session
    }
  }

  (take file).into_reader()
}

// Whether there's a session with this header at `path`. The command's own output is never one.
fn has_session(path: Path, header: Header) -> Bool {
  if io.stat(path)?.kind != :file { return false }
  var lines = Lines { reader: io.reader(path) }
  found = read_header(edit lines) catch Problem(_) { return false }
  found == header
}

fn run(options: Options) -> Ending {
  target = options.out?.path()

  // The header comes first, so that naming the wrong file leaves the output untouched.
  var lines = Lines { reader: open_session(options.session.path(), target) }
  header = read_header(edit lines) catch Problem(problem) {
    fail Refusal.not_a_session(Damage { line: lines.number, problem })
  }

  // A stream doesn't say which file feeds it, so that file can only be told by what it holds.
  is_stream = lines.reader.size() is none
  if is_stream and target is some(path) and has_session(path, header) {
    fail Refusal.might_overwrite_session
  }

  var ending: Ending? = none
  io.save_or_print(target, add => ending = write_forms(edit lines, header, options.format, add))
  ending else panic("a save that succeeds has run its closure")
}

fn main() -> u8 {
  options = cli.read<Options>("recover-forms") catch e { return cli.report(e) }
  ending = run(options) catch e {
    return io.report(2, match e {
      Refusal(:not_a_session(damage)) => "recover-forms: {options.session}: not a session: {damage}"
      Refusal(:would_overwrite_session) => "recover-forms: --out names the session itself"
      Refusal(:might_overwrite_session) =>
        "recover-forms: --out names a session with the same header, which may be this one"
      io.Error(cause) => "recover-forms: {cause}"
    })
  }

  if ending.damage is some(damage) {
    return io.report(3, "recover-forms: {options.session}: {damage}")
  }

  if ending.flagged > 0 {
    return io.report(1, "recover-forms: {options.session}: flagged forms: {ending.flagged}")
  }

  0
}
