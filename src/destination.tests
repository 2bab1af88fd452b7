// These tests give the real main every kind of file as its --out, on a simulated machine.
import server/scenarios { CommandResult, main_host, read_file, run_command, write_file }
import ./helpers { make_link, set_mode, with_tool }

const source = "session 1 4 \"Source\"\nreply ENTER\nend\nend session\n"
const one_source: List<(Str, [u8])> = [("in/source.session", source)]

fn each_command() -> Str { each("in/source.session", "-", "search in") }

table Contents | text: Str                              | has_header: Bool {
  whole        | "session 2 2\nend session\n"           | true
  damaged      | "session 2 2 \"T\"\nreply"             | true
  commented    | "\u{feff}# Tape 12\r\n\r\nsession 2 2" | true
  empty        | ""                                     | false
  bad_header   | "session 0 2\nend session\n"           | false
  pages        | "Search results\nsession 2 2\n"        | false
}

table Name    | text: Str      | is_for_sessions: Bool {
  lower_case  | "a.session"    | true
  mixed_case  | "a.SESSioN"    | true
  just_ending | ".session"     | true
  compressed  | "a.session.gz" | false
  no_dot      | "session"      | false
}

fn expect_refused(result: CommandResult) {
  expect result.exit_code == 2 and result.stdout == "" and result.stderr.contains("--out")
}

test "--out replaces a file only if it can be read, and has no session's header or name"
    with scenarios {
  command = each_command()
  contents = each(Contents.all)
  name = each(Name.all)
  is_readable = each(true, false)
  link: Name? = each(none, Name.no_dot, Name.mixed_case)
  with_tool(one_source, () => {
    path = "out/{name.text}"
    write_file(path, contents.text)
    if link is some(alias) { make_link(path, alias.text) }
    if not is_readable { set_mode(path, 0o200) }

    result = run_command("{command} --out {link?.text else path}", input: source)
    is_named = name.is_for_sessions or link?.is_for_sessions == true
    if contents.has_header or is_named or not is_readable {
      expect read_file(path) == contents.text
      expect_refused(result)
    } else {
      expect result == CommandResult {}
      expect read_file(path) == run_command(command, input: source).stdout
    }
  })
}

test "--out makes a new file of any name" with scenarios {
  command = each_command()
  name = each(Name.all)
  with_tool(one_source, () => {
    expect run_command("{command} --out {name.text}", input: source) == CommandResult {}
    expect read_file(name.text) == run_command(command, input: source).stdout
  })
}

test "--out is refused if it can't even be looked up" with scenarios {
  command = each_command()
  with_tool(one_source, () => {
    write_file("locked", source)
    main_host().edit_disk(disk => { disk.denied = ["locked"] })
    expect_refused(run_command("{command} --out locked", input: source))
  })
}

test "--out doesn't replace a session that's put there during the run" with scenarios {
  with_tool(one_source, () => {
    running = scenarios.start_command("- --out late")
    running.type_text("session 1 4\nreply ENTER\nend\n")
    expect running.wait_for_exit(1s) is none

    write_file("late", source)
    running.type_text("end session\n")
    running.close_input()
    expect running.wait_for_exit(1s) == 2 and running.stderr().contains("--out")
    expect read_file("late") == source
  })
}
