import cli
import file_details
import io
import ./output { Format }
import ./problem { Problem }
import ./protocol { Header }
import ./session { Damage, Ending }
import ./session_file { Lines, ReadFailure }

// Rebuilds the forms that were submitted in a block-terminal session.
data Options {
  session: cli.FileOrDash,  // the session file, or - for standard input
  format: Format = :text,   // what to write
  out: cli.File?,           // write to FILE, and not to standard output
}

Options is cli.Cli {
  session as "SESSION", format as "-f --format", out as "-o --out FILE"
}

type Refusal = not_a_session(Damage) | would_overwrite_session | might_overwrite_session

fn write_forms(
  edit lines: Lines,
  header: Header,
  format: Format,
  add: fn([u8]) fails io.Error,
) -> Ending {
  add(format.opening(header))
  ending = session_file.read_forms(edit lines, header, submitted => add(format.form(submitted)))
  add(format.closing(ending))
  ending
}

// Refuses a session that the output would replace, even if it's redirected to standard input.
fn open_session(source: Path?, target: Path?) -> io.Reader {
  opened: io.File? = if source is some(path) { io.open(path) } else { io.open_stdin() }
  file = take opened else return io.stdin()
  if target is some(path) and file_details.metadata(path, true) is some(existing) {
    if existing.is_same_file(file_details.metadata_of(file)) {
      fail Refusal.would_overwrite_session
    }
  }

  (take file).into_reader()
}

fn run(options: Options) -> Ending {
  target = options.out?.path()

  // The header comes first, so that naming the wrong file leaves the output untouched.
  var lines = Lines.new(open_session(options.session.path(), target))
  header = session_file.read_header(edit lines) catch Problem(problem) {
    fail Refusal.not_a_session(Damage { line: lines.number, problem })
  }

  // A stream doesn't say which file feeds it, so that file can only be told by what it holds.
  if lines.is_stream() and target is some(path) and session_file.header_at(path) == header {
    fail Refusal.might_overwrite_session
  }

  var ending: Ending? = none
  io.save_or_print(target, add => ending = write_forms(edit lines, header, options.format, add))
  ending else panic("a save that succeeds has run its closure")
}

fn main() -> u8 {
  options = cli.read<Options>("recover-forms") catch e { return cli.report(e) }
  ending = run(options) catch e {
    return io.report(2, match e {
      Refusal(:not_a_session(damage)) => "recover-forms: {options.session}: not a session: {damage}"
      Refusal(:would_overwrite_session) => "recover-forms: --out names the session itself"
      Refusal(:might_overwrite_session) =>
        "recover-forms: --out names a session with the same header, which may be this one"
      ReadFailure(failure) => "recover-forms: {failure.cause}"
      io.Error(cause) => "recover-forms: {cause}"
    })
  }

  if ending.damage is some(damage) {
    return io.report(3, "recover-forms: {options.session}: {damage}")
  }

  if ending.flagged > 0 {
    return io.report(1, "recover-forms: {options.session}: flagged forms: {ending.flagged}")
  }

  0
}
