import cli
import io
import ./archive { Archive }
import ./conditions { Conditions }
import ./destination { Destination, Refusal }
import ./ending { Damage, Ending }
import ./output { Format }
import ./problem { Problem }
import ./protocol { Header }
import ./search
import ./session_file { Lines, ReadFailure }

// Rebuilds the forms that were submitted in a block-terminal session.
data Options {
  session: cli.FileOrDash?,  // the session file, or - for standard input
  format: Format = :text,    // what to write
  out: cli.File?,            // write to FILE, and not to standard output
  command: Command?,
}

type Command =
  | search(paths: Paths, Conditions)  // find forms in session files, or in folders of them

type Paths = List<cli.File> where it.size > 0

Options is cli.Cli {
  session as "SESSION", format as "-f --format", out as "-o --out FILE", command as "COMMAND"
}

fn write_forms(
  edit lines: Lines,
  header: Header,
  name: Str,
  format: Format,
  add: fn([u8]) fails io.Error,
) -> Ending {
  add(format.opening(header))
  ending = session_file.read_forms(edit lines, header, made => add(format.form(made, name)))
  add(format.closing(ending, name))
  ending
}

fn recover(source: cli.FileOrDash, format: Format, out: Path?) -> u8 {
  file: io.File? = if source.path() is some(path) { io.open(path) } else { io.open_stdin() }
  target = Destination.for_session(out, file)

  // The header is read before any writing, so that naming the wrong file leaves --out untouched.
  var lines = Lines.new(file)
  header = session_file.read_header(edit lines) catch Problem(problem) {
    return io.report(
      2,
      "recover-forms: {source}: not a session: {Damage { line: lines.number, problem }}",
    )
  }

  ending = target.write(add => write_forms(edit lines, header, source.text(), format, add))

  if ending.damage is some(damage) { return io.report(3, "recover-forms: {source}: {damage}") }
  if ending.flagged > 0 {
    return io.report(1, "recover-forms: {source}: flagged forms: {ending.flagged}")
  }

  0
}

fn search_archive(paths: [cli.File], conditions: Conditions, format: Format, out: Path?) -> u8 {
  var sessions = Archive.new()
  for given in paths { sessions.add(given.text(), given.path()) }
  if sessions.items.is_empty() {
    return io.report(2, "recover-forms: there's no .session file to search")
  }

  target = Destination.for_search(out, sessions)
  found = target.write(add => search.write_results(sessions.items, conditions, format, add))

  if not found.is_complete() {
    return io.report(3, "recover-forms: search: gaps: {found.gaps.size}")
  }

  if found.flagged > 0 {
    return io.report(1, "recover-forms: search: flagged matches: {found.flagged}")
  }

  0
}

fn run(options: Options) -> u8 {
  out = options.out?.path()
  if options.command is some(:search(paths, conditions)) {
    return search_archive(paths, conditions, options.format, out)
  }

  source = options.session else return cli.report(
    cli.invalid("recover-forms", "too few arguments for SESSION: expected 1")
  )
  recover(source, options.format, out)
}

fn main() -> u8 {
  options = cli.read<Options>("recover-forms") catch e { return cli.report(e) }
  run(options) catch e {
    io.report(2, match e {
      Refusal(refusal) => "recover-forms: {refusal.message}"
      ReadFailure(failure) => "recover-forms: {failure.cause}"
      io.Error(cause) => "recover-forms: {cause}"
    })
  }
}
