// Tests what --out saves, and what it refuses to replace. test/destination.sh has a real disk.
import server/scenarios {
  CommandResult, check_all_or_nothing, main_host, read_file, run_command, write_file,
}
import ./helpers { make_link, run_with_failure, set_mode, with_tool }
import ./output { Format }
import ./problem { Problem }
import ./samples { intact, menu, mixed_archive, recordings, sign_on, till, transfer }
import ./terminal_model { SecretSession }

const source = "session 1 4 \"Source\"\nreply ENTER\nend\nend session\n"
const one_source: List<(Str, [u8])> = [("in/source.session", source)]

fn each_command() -> Str { each("in/source.session", "-", "search in") }

test "--out saves the pages" with scenarios {
  with_tool(recordings, () => {
    expect run_command("clean --out old") == CommandResult {}
    expect read_file("old") == run_command("clean").stdout
  })
}

test "--out saves a search's results" with scenarios {
  with_tool(mixed_archive, () => {
    expect run_command("search menu --out old") == CommandResult {}
    expect read_file("old") == run_command("search menu").stdout
  })
}

test "--out makes a new file of any name" with scenarios {
  command = each_command()
  name = each(Name.all)
  with_tool(one_source, () => {
    expect run_command("{command} --out {name.text}", input: source) == CommandResult {}
    expect read_file(name.text) == run_command(command, input: source).stdout
  })
}

test "whatever fails, the output is the old one or the new one" with scenarios {
  with_tool(recordings, () => check_all_or_nothing("clean --out old"))
}

// A failed read rightly gives other results, with a gap, so search.tests has the disk's errors.
test "after a crash, a search's output is the old one or the new one" with scenarios {
  with_tool(mixed_archive, () => check_all_or_nothing("search menu --out old", except: [:error]))
}

test "a wrong command line overwrites nothing" with scenarios {
  (arguments, message) = each(
    ("clean --out ./clean", "--out names the session itself"),
    ("old --out clean", "old: not a session: line 1: {Problem.bad_header.message}"),
    ("absent --out clean", "\"absent\": no such file or folder"),
  )

  with_tool(recordings, () => {
    expect run_command(arguments)
      == CommandResult { exit_code: 2, stderr: "recover-forms: {message}\n" }
    expect read_file("clean") == sign_on + "end session"
  })
}

test "where several refusals apply, the first is given, and every file is left as it was"
    with scenarios {
  index = "Tape 12 index\n"
  files: List<(Str, [u8])> = [
    ("a.session", till(1)),
    ("b.session", till(2)),
    ("locked.session", till(3)),
    ("index.SESSION", index),
    ("empty/index", index),
  ]
  (arguments, message): (Str, Text) = each(
    ("absent --out b.session", "\"absent\": no such file or folder"),
    ("search empty --out b.session", "there's no .session file to search"),
    ("a.session --out ./a.session", "--out names the session itself"),
    ("index.SESSION --out index.SESSION", "--out names the session itself"),
    ("search a.session --out a.session", "--out names one of the files to search"),
    ("search locked.session --out locked.session", "--out names one of the files to search"),
    (
      "index.SESSION --out b.session",
      "index.SESSION: not a session: line 1: {Problem.bad_header.message}",
    ),
    ("a.session --out b.session", "--out names a session"),
    (
      "a.session --out locked.session",
      "--out names a file that can't be read, which may be a session",
    ),
    ("a.session --out index.SESSION", "--out names a file whose name ends in .session"),
  )

  with_tool(files, () => {
    set_mode("locked.session", 0o200)
    expect run_command(arguments)
      == CommandResult { exit_code: 2, stderr: "recover-forms: {message}\n" }
    for (path, contents) in files { expect read_file(path)?.bytes == contents }
  })
}

test "--out is never one of the files to search" with scenarios {
  arguments =
    each("in --out in/c.session", "menu in/c.session --out ./in/c.session", "old --out old")
  with_tool(mixed_archive, () => {
    expect run_command("search {arguments}") == CommandResult {
      exit_code: 2,
      stderr: "recover-forms: --out names one of the files to search\n",
    }

    expect read_file("in/c.session") == intact and read_file("old") == "kept\n"
  })
}

test "a session that's piped in isn't replaced by its own pages" with scenarios {
  with_tool(recordings, () => {
    result = run_command("- --out transfer", input: transfer)
    expect read_file("transfer") == transfer
    expect result
      == CommandResult { exit_code: 2, stderr: "recover-forms: --out names a session\n" }
  })
}

test "however a session arrives, --out replaces its earlier pages and never the session" (
  generated: SecretSession,
  format: Format,
) with scenarios {
  operand = each("original", "-")
  preamble = each("", "\u{feff}# A comment\r\n\r\n")
  text = preamble + generated.text(none)
  command = "{operand} -f {format.name}"
  with_tool([], () => {
    write_file("original", text)
    refused = run_command("{command} --out ./original", input: text)
    expect read_file("original") == text and refused.exit_code == 2

    printed = run_command(command, input: text)
    write_file("pages", printed.stdout + "stale")
    saved = run_command("{command} --out pages", input: text)
    expect read_file("pages") == printed.stdout and saved.exit_code == printed.exit_code
  })
}

test "--out doesn't replace a session that isn't being read" with scenarios {
  (arguments, path, contents): (Str, Str, Text) = each(
    ("search --out in/a.session in/b.session", "in/a.session", till(1)),
    (
      "in/b.session --out tape-12.log",
      "tape-12.log",
      "# Tape 12\n" + till(1).trim_suffix("end session\n"),
    ),
  )

  with_tool([], () => {
    write_file("in/b.session", till(2))
    write_file(path, contents)
    result = run_command(arguments)
    expect read_file(path) == contents
    expect result.exit_code == 2 and result.stdout == "" and result.stderr.contains("--out")
  })
}

test "pages whose title is a valid header are kept, like any file that has one" with scenarios {
  input = "session 1 1 \"session 1 1\"\nend session\n"
  with_tool([], () => {
    expect run_command("- --out pages", input: input) == CommandResult {}
    expect run_command("- --out pages", input: input)
      == CommandResult { exit_code: 2, stderr: "recover-forms: --out names a session\n" }
  })
}

table Contents | text: Str                              | has_header: Bool {
  whole        | "session 2 2\nend session\n"           | true
  damaged      | "session 2 2 \"T\"\nreply"             | true
  commented    | "\u{feff}# Tape 12\r\n\r\nsession 2 2" | true
  empty        | ""                                     | false
  bad_header   | "session 0 2\nend session\n"           | false
  pages        | "Search results\nsession 2 2\n"        | false
}

table Name    | text: Str      | is_for_sessions: Bool {
  lower_case  | "a.session"    | true
  mixed_case  | "a.SESSioN"    | true
  just_ending | ".session"     | true
  compressed  | "a.session.gz" | false
  no_dot      | "session"      | false
}

fn expect_refused(result: CommandResult) {
  expect result.exit_code == 2 and result.stdout == "" and result.stderr.contains("--out")
}

test "--out replaces a file only if it can be read, and has no session's header or name"
    with scenarios {
  command = each_command()
  contents = each(Contents.all)
  name = each(Name.all)
  is_readable = each(true, false)
  link: Name? = each(none, Name.no_dot, Name.mixed_case)
  with_tool(one_source, () => {
    path = "out/{name.text}"
    write_file(path, contents.text)
    if link is some(alias) { make_link(path, alias.text) }
    if not is_readable { set_mode(path, 0o200) }

    result = run_command("{command} --out {link?.text else path}", input: source)
    is_named = name.is_for_sessions or link?.is_for_sessions == true
    if contents.has_header or is_named or not is_readable {
      expect read_file(path) == contents.text
      expect_refused(result)
    } else {
      expect result == CommandResult {}
      expect read_file(path) == run_command(command, input: source).stdout
    }
  })
}

test "--out is refused if it can't even be looked up" with scenarios {
  command = each_command()
  with_tool(one_source, () => {
    write_file("locked", source)
    main_host().edit_disk(disk => { disk.denied = ["locked"] })
    expect_refused(run_command("{command} --out locked", input: source))
  })
}

test "--out doesn't replace a session in a folder that the search can't list" with scenarios {
  with_tool([], () => {
    for name in ["a/1", "b/1", "b/2", "c"] { write_file("tree/{name}.session", menu) }
    set_mode("tree/a", 0o300)
    main_host().edit_disk(disk => { disk.denied = ["tree/b/1.session"] })
    expect run_command("search tree --out tree/a/1.session").exit_code == 2
    expect read_file("tree/a/1.session") == menu
  })
}

test "whichever disk call fails, a search replaces no session" with scenarios {
  with_tool([], () => {
    for name in ["a/1", "b"] { write_file("tree/{name}.session", menu) }
    for call in 0..50 {
      expect run_with_failure("search tree --out tree/a/1.session", call).exit_code == 2
      expect read_file("tree/a/1.session") == menu
    }
  })
}

test "--out doesn't replace a session that's put there during the run" with scenarios {
  with_tool(one_source, () => {
    running = scenarios.start_command("- --out late")
    running.type_text("session 1 4\nreply ENTER\nend\n")
    expect running.wait_for_exit(1s) is none

    write_file("late", source)
    running.type_text("end session\n")
    running.close_input()
    expect running.wait_for_exit(1s) == 2 and running.stderr().contains("--out")
    expect read_file("late") == source
  })
}
