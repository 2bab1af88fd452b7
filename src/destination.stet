// Writes a command's output, but never over what may be a session.
import io
import ./parser
import ./problem { Problem }
import ./session_file

pub table Protected | message: Literal {
  session           | "--out names a session"
  session_name      | "--out names a file whose name ends in .session"
  unreadable        | "--out names a file that can't be read, which may be a session"
}

pub fn write<T: Owned, E>(
  target: Path?,
  fill: fn(fn([u8]) fails io.Error) -> T fails E | io.Error | Protected,
) -> T {
  if target is some(path) { check(path) }

  var filled: T? = none
  io.save_or_print(target, add => {
    filled = fill(add)

    // The file is only replaced now, and a session may have been put there meanwhile.
    if target is some(path) and not is_descriptor(path) { check(path) }
  })

  take filled else panic("a save that succeeds has run its closure")
}

// Its file is the shell's choice, and is written to but not replaced.
fn is_descriptor(path: Path) -> Bool {
  name = path.display()
  name is "/dev/stdout" | "/dev/stderr" or name.starts_with("/dev/fd/")
}

fn check(path: Path) {
  {
    if io.stat(path)?.kind != :file { return }
    if has_header(path) { fail Protected.session }
    if not is_descriptor(path) and has_session_name(path) { fail Protected.session_name }
  } catch io.Error(_) {
    if not is_descriptor(path) { fail Protected.unreadable }
  }
}

fn has_header(path: Path) -> Bool {
  var reader = io.reader(path)
  while reader.read_line() is some(line) {
    header = parser.read_header(line) catch Problem(_) { return false }
    if header is not none { return true }
  }

  false
}

// Saving to a link replaces the file that it leads to, so both names count.
fn has_session_name(path: Path) -> Bool {
  session_file.is_session_name(path.display())
    or (io.stat_no_follow(path)?.kind != :file and session_file.is_session_name(io.real_path(path)))
}
