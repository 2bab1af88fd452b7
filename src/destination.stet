// Writes a command's output, and decides what --out may replace.
import io
import ./archive { Archive }
import ./session_file

// The first of these that applies is given. The first two are tested as a Destination is made, and
// the rest when it's written to. A file that can't be looked up is `unreadable` at either step.
pub table Refusal | message: Literal {
  session_itself  | "--out names the session itself"
  file_to_search  | "--out names one of the files to search"
  unreadable      | "--out names a file that can't be read, which may be a session"
  session         | "--out names a session"
  session_name    | "--out names a file whose name ends in .session"
}

// Where the output goes. It's none of the command's inputs, and with no path it's standard output.
pub type Destination { path: Path? }

// `source` is the session's file, even if it's redirected to standard input. A pipe has none.
pub fn Destination.for_session(out: Path?, source: io.File?) -> Destination {
  if out is some(path) and source is some(file) {
    found = io.stat(path) catch _ { fail Refusal.unreadable }
    if found is some(existing) and existing.is_same_file(file.stat()) {
      fail Refusal.session_itself
    }
  }

  Destination { path: out }
}

pub fn Destination.for_search(out: Path?, sessions: Archive) -> Destination {
  if out is some(path) {
    is_searched = sessions.has_file(path) catch _ { fail Refusal.unreadable }
    if is_searched { fail Refusal.file_to_search }
  }

  Destination { path: out }
}

pub fn Destination.write<T: Owned, E>(
  self,
  fill: fn(fn([u8]) fails io.Error) -> T fails E | io.Error | Refusal,
) -> T {
  var replaced: Path? = none
  if @path is some(path) {
    if is_descriptor(path) {
      check_descriptor(path)
    } else {
      check_replaceable(path)
      replaced = path
    }
  }

  var filled: T? = none
  io.save_or_print(@path, add => {
    filled = fill(add)

    // The file is only replaced now, and a session may have been put there meanwhile.
    if replaced is some(path) { check_replaceable(path) }
  })

  take filled else panic("a save that succeeds has run its closure")
}

fn check_replaceable(path: Path) {
  {
    if not is_file(path) { return }
    if session_file.has_header(path) { fail Refusal.session }
    if has_session_name(path) { fail Refusal.session_name }
  } catch io.Error(_) {
    fail Refusal.unreadable
  }
}

// A descriptor's file is the shell's choice, and is written to but not replaced. So it may have any
// name, and needn't be readable.
fn check_descriptor(path: Path) {
  is_session = (is_file(path) and session_file.has_header(path)) catch io.Error(_) { false }
  if is_session { fail Refusal.session }
}

fn is_descriptor(path: Path) -> Bool {
  name = path.display()
  name is "/dev/stdout" | "/dev/stderr" or name.starts_with("/dev/fd/")
}

// A pipe or a device holds no session, and reading one would use up its input.
fn is_file(path: Path) -> Bool { io.stat(path)?.kind == :file }

// Saving to a link replaces the file that it leads to, so both names count.
fn has_session_name(path: Path) -> Bool {
  session_file.is_session_name(path.display())
    or (io.stat_no_follow(path)?.kind != :file and session_file.is_session_name(io.real_path(path)))
}
