// These tests run searches through the real main, on a simulated machine.
import file_details
import server/scenarios {
  CommandResult, check_all_or_nothing, main_host, read_file, run_command, write_file,
}
import ./main

fn transfer(from: Str, reply: Str, entries: [Str]) -> Text {
  """
    host erase
      field protected
      "From"
      field input
      "{from}"
      at 1 17
      field protected
      at 2 1
      field protected
      "To"
      at 2 6
      field input
      at 2 17
      field protected
    end
    reply {reply}
    {entries.join("\n")}
    end

    """
}

const torn = "session 2 20 \"Torn\"\n"
  + transfer("114-20931", "ENTER", [`at 2 7 "207-55810"`])
  + "reply ENTER\nat 2 7 \"207-55811\"\nat 9 9 \"x\"\nend\nend session\n"

const whole = "session 2 20 \"Whole\"\n"
  + transfer("300-00001", "ENTER 1998-03-02T09:16:22Z", [`at 2 7 "300-00002"`, `at 1 2 "207-"`])
  + transfer("300-00001", "ENTER", [`at 2 7 "300-00003"`])
  + "end session\n"

const menu =
  "session 1 10\nhost erase\nfield protected \"Menu\"\nend\nreply ENTER\nend\nend session\n"

const opening = "Search results\nA * marks each row in which the clerk entered text on that form.\n"

fn with_archive(scene: fn()) {
  files: [(Str, [u8])] = [
    ("in/a.session", torn),
    ("in/b.session", "Tape 12 index\n"),
    ("in/c.session", whole),
    ("empty/readme.txt", menu),
    ("menu", menu),
    ("old", "kept\n"),
  ]
  scenarios.run(main.main, autostart: false, files: files, scene)
}

// The text pages that recovering this session alone gives, each with the blank line before it.
fn pages(path: Str) -> List<Text> {
  printed = run_command(path).stdout
  printed.split_text("\n\n").filter(part => part.starts_with("Form ")).map(page => "\n{page}\n")
}

test "files are searched in the order given, once each, under their first paths" with scenarios {
  with_archive(() => {
    expect run_command("search ./menu in/c.session menu in/../in/c.session") == CommandResult {
      exit_code: 1,
      stdout: opening
        + "\nSession \"./menu\"\n{pages("menu").join("")}"
        + "\nSession \"in/c.session\" \"Whole\"\n{pages("in/c.session").join("")}"
        + "\nEnd of search: files 2, forms 3, matches 3.\n",
      stderr: "recover-forms: search: flagged matches: 1\n",
    }
  })
}

test "no gap stops a search, and a gap outranks a flag" with scenarios {
  with_archive(() => {
    main_host().edit_disk(disk => { disk.denied = ["menu"] })
    expect run_command("search menu in/b.session in/a.session in/c.session menu") == CommandResult {
      exit_code: 3,
      stdout: """
        {opening}
        Session "in/a.session" "Torn"
        {pages("in/a.session").join("")}
        Session "in/c.session" "Whole"
        {pages("in/c.session").join("")}
        NOT FULLY SEARCHED "menu": can't be read
        NOT FULLY SEARCHED "in/b.session": not a session
        NOT FULLY SEARCHED "in/a.session": line 22: expected a row and a column that are on the screen
        INCOMPLETE search: files 4, forms 3, matches 3.

        """,
      stderr: "recover-forms: search: gaps: 3\n",
    }
  })
}

test "the HTML is one document, with no repeated id" with scenarios {
  with_archive(() => {
    html = run_command("search menu in/c.session -f html").stdout
    expect html.starts_with("<!doctype html>") and html.count("<!doctype") == 1
    expect html.contains("<h1>Search results</h1>") and html.count("<style>") == 1
    expect html.contains("Session &quot;in/c.session&quot; &quot;Whole&quot;")
    expect html.split_text(` id="`).list()[1..].map(rest => rest.cut('"').0)
      == ["file-1-form-1", "file-2-form-1", "file-2-form-2"]
  })
}

test "a search that's refused writes nothing" with scenarios {
  (arguments, message) = each(
    ("", "PATH"),
    ("menu -", "- isn't accepted"),
    ("empty", "no .session file"),
    ("menu absent", "\"absent\": no such file or folder"),
  )
  out = each("", "--out old")
  with_archive(() => {
    result = run_command("search {arguments} {out}")
    expect result.exit_code == 2 and result.stdout == "" and result.stderr.contains(message)
    expect read_file("old") == "kept\n"
  })
}

test "--out is never one of the files to search" with scenarios {
  arguments =
    each("in --out in/c.session", "menu in/c.session --out ./in/c.session", "old --out old")
  with_archive(() => {
    expect run_command("search {arguments}") == CommandResult {
      exit_code: 2,
      stderr: "recover-forms: --out names one of the files to search\n",
    }

    expect read_file("in/c.session") == whole and read_file("old") == "kept\n"
  })
}

test "--out saves a search's results" with scenarios {
  with_archive(() => {
    expect run_command("search menu --out old") == CommandResult {}
    expect read_file("old") == run_command("search menu").stdout
  })
}

// A failed read rightly gives other results, with a gap, so the next test has the disk's errors.
test "after a crash, a search's output is the old one or the new one" with scenarios {
  with_archive(() => check_all_or_nothing("search menu --out old", except: [:error]))
}

// Makes one disk call fail, after `call` others have passed.
fn run_with_failure(arguments: Str, call: Int) -> CommandResult {
  main_host().edit_disk(disk => { disk.failing_calls = [call] })
  result = run_command(arguments)
  main_host().edit_disk(disk => { disk.failing_calls = [] })
  result
}

test "a failed read is a gap that keeps the earlier forms, and a failed write never is"
    with scenarios {
  with_archive(() => {
    // The comment puts the file's last line beyond its first read.
    write_file("long", menu.replace("end session", "#{" ".repeat(70_000)}\nend session"))
    page = "{opening}\nSession \"long\"\n{pages("long")[0]}"
    complete = "{page}\nEnd of search: files 1, forms 1, matches 1.\n"
    gap = "\nNOT FULLY SEARCHED \"long\": can't be read\nINCOMPLETE search: files 1,"

    var outcomes = Set<(Int, Text)>()
    for call in 0..50 {
      write_file("old", "kept\n")
      code = run_with_failure("search long --out old", call).exit_code
      outcomes.add((code, read_file("old") else panic("the output was lost")))
    }

    expected: List<(Int, Text)> = [
      (0, complete),
      (2, "kept\n"),
      (2, complete),  // The last sync failed.
      (3, "{opening}{gap} forms 0, matches 0.\n"),
      (3, "{page}{gap} forms 1, matches 1.\n"),
    ]
    expect outcomes == Set.of(expected)
  })
}

test "one session is still needed without `search`, and may have that name" with scenarios {
  with_archive(() => {
    write_file("search", menu)
    expect run_command("./search") == run_command("menu")
    expect run_command("") == CommandResult {
      exit_code: 2,
      stderr: "recover-forms: too few arguments for SESSION: expected 1 (see --help)\n",
    }
  })
}

// The lines that name each session and each gap, and the last line.
fn outline(arguments: Str) -> List<Text> {
  printed = run_command("search {arguments}").stdout
  starts = ["Session", "NOT", "INCOMPLETE", "End"]
  printed.lines().filter(line => starts.any(start => line.starts_with(start))).map(line => "{line}")
}

test "a folder stands for its .session files, in byte order of their whole paths" with scenarios {
  names = [
    ".session", "B.session", "a-1/z.session", "a.session", "a/7.session", "a0.session",
    "d.session/e.session", "é.session",
  ]
  folder = each("tree", "tree/")
  with_archive(() => {
    for name in names.reversed() + ["a/session", "b.SESSION", "c.session.bak"] {
      write_file("tree/{name}", menu)
    }

    expect outline(folder)
      == names.map(name => "Session \"tree/{name}\"")
        + ["End of search: files 8, forms 8, matches 8."]
  })
}

test "a folder that can't be read is one gap, and isn't counted as a file" with scenarios {
  with_archive(() => {
    for name in ["a/1", "b/1", "b/2", "c"] { write_file("tree/{name}.session", menu) }
    main_host().run_function(() => file_details.chmod("tree/a", 0o300) catch e { panic("{e}") })
    main_host().edit_disk(disk => { disk.denied = ["tree/b/1.session"] })
    expect outline("tree ./tree tree/a") == [
      `Session "tree/b/2.session"`,
      `Session "tree/c.session"`,
      `NOT FULLY SEARCHED "tree/a": can't be read`,
      `NOT FULLY SEARCHED "tree/b": can't be read`,
      "INCOMPLETE search: files 2, forms 2, matches 2.",
    ]

    expect run_command("search tree/a").exit_code == 3
    expect run_command("search tree --out tree/a/1.session").exit_code == 2
    expect read_file("tree/a/1.session") == menu
  })
}

test "whichever disk call fails, a search is whole or says that it isn't, and replaces no session"
    with scenarios {
  with_archive(() => {
    for name in ["a/1", "b"] { write_file("tree/{name}.session", menu) }
    sound = run_command("search tree")
    for call in 0..50 {
      result = run_with_failure("search tree", call)
      expect result == sound or (result.exit_code == 3 and result.stdout.contains("\nINCOMPLETE"))
      expect run_with_failure("search tree --out tree/a/1.session", call).exit_code == 2
      expect read_file("tree/a/1.session") == menu
    }
  })
}
