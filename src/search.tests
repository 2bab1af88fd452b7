// These tests run searches through the real main, on a simulated machine.
import json
import server/scenarios { CommandResult, main_host, read_file, run_command, write_file }
import ./helpers {
  JsonForm, expect_matches, make_link, pages, run_with_failure, search_opening, set_mode, with_tool,
}
import ./samples { Filter, Filters, as_arguments, menu, mixed_archive, till, transfer_form }
import ./terminal_model { SecretSession }

test "files are searched in the order given, once each, under their first paths" with scenarios {
  with_tool(mixed_archive, () => {
    expect run_command("search ./menu in/c.session menu in/../in/c.session") == CommandResult {
      exit_code: 1,
      stdout: search_opening
        + "\nSession \"./menu\"\n{pages("menu").join("")}"
        + "\nSession \"in/c.session\" \"Whole\"\n{pages("in/c.session").join("")}"
        + "\nEnd of search: files 2, forms 3, matches 3.\n",
      stderr: "recover-forms: search: flagged matches: 1\n",
    }
  })
}

test "no gap stops a search, and a gap outranks a flag" with scenarios {
  with_tool(mixed_archive, () => {
    main_host().edit_disk(disk => { disk.denied = ["menu"] })
    expect run_command("search menu in/b.session in/a.session in/c.session menu") == CommandResult {
      exit_code: 3,
      stdout: """
        {search_opening}
        Session "in/a.session" "Torn"
        {pages("in/a.session").join("")}
        Session "in/c.session" "Whole"
        {pages("in/c.session").join("")}
        NOT FULLY SEARCHED "menu": can't be read
        NOT FULLY SEARCHED "in/b.session": not a session
        NOT FULLY SEARCHED "in/a.session": line 22: expected a row and a column that are on the screen
        INCOMPLETE search: files 4, forms 3, matches 3.

        """,
      stderr: "recover-forms: search: gaps: 3\n",
    }
  })
}

test "the HTML is one document, with no repeated id" with scenarios {
  with_tool(mixed_archive, () => {
    html = run_command("search menu in/c.session -f html").stdout
    expect html.starts_with("<!doctype html>") and html.count("<!doctype") == 1
    expect html.contains("<h1>Search results</h1>") and html.count("<style>") == 1
    expect html.contains("Session &quot;in/c.session&quot; &quot;Whole&quot;")
    expect html.split_text(` id="`).list()[1..].map(rest => rest.cut('"').0)
      == ["file-1-form-1", "file-2-form-1", "file-2-form-2"]
  })
}

test "a failed read is a gap that keeps the earlier forms, and a failed write never is"
    with scenarios {
  with_tool(mixed_archive, () => {
    // The comment puts the file's last line beyond its first read.
    write_file("long", menu.replace("end session", "#{" ".repeat(70_000)}\nend session"))
    page = "{search_opening}\nSession \"long\"\n{pages("long")[0]}"
    complete = "{page}\nEnd of search: files 1, forms 1, matches 1.\n"
    gap = "\nNOT FULLY SEARCHED \"long\": can't be read\nINCOMPLETE search: files 1,"

    var outcomes = Set<(Int, Text)>()
    for call in 0..50 {
      write_file("old", "kept\n")
      code = run_with_failure("search long --out old", call).exit_code
      outcomes.add((code, read_file("old") else panic("the output was lost")))
    }

    expected: List<(Int, Text)> = [
      (0, complete),
      (2, "kept\n"),
      (2, complete),  // The last sync failed.
      (3, "{search_opening}{gap} forms 0, matches 0.\n"),
      (3, "{page}{gap} forms 1, matches 1.\n"),
    ]
    expect outcomes == Set.of(expected)
  })
}

// The lines that name each session and each gap, and the last line.
fn outline(arguments: Str) -> List<Text> {
  printed = run_command("search {arguments}").stdout
  starts = ["Session", "NOT", "INCOMPLETE", "End"]
  printed.lines().filter(line => starts.any(start => line.starts_with(start))).map(line => "{line}")
}

test "a folder stands for its .session files, in byte order of their whole paths" with scenarios {
  names = [
    ".session", "B.session", "a-1/z.session", "a.session", "a/7.session", "a0.session",
    "d.session/e.session", "é.session",
  ]
  folder = each("tree", "tree/")
  with_tool([], () => {
    for name in names.reversed() + ["a/session", "b.SESSIONS", "c.session.bak"] {
      write_file("tree/{name}", menu)
    }

    expect outline(folder)
      == names.map(name => "Session \"tree/{name}\"")
        + ["End of search: files 8, forms 8, matches 8."]
  })
}

test "a folder that can't be read is one gap, and isn't counted as a file" with scenarios {
  with_tool([], () => {
    for name in ["a/1", "b/1", "b/2", "c"] { write_file("tree/{name}.session", menu) }
    set_mode("tree/a", 0o300)
    main_host().edit_disk(disk => { disk.denied = ["tree/b/1.session"] })
    expect outline("tree ./tree tree/a") == [
      `Session "tree/b/2.session"`,
      `Session "tree/c.session"`,
      `NOT FULLY SEARCHED "tree/a": can't be read`,
      `NOT FULLY SEARCHED "tree/b": can't be read`,
      "INCOMPLETE search: files 2, forms 2, matches 2.",
    ]

    expect run_command("search tree/a").exit_code == 3
  })
}

test "a link that leads out of its PATH is a gap, and another PATH can reach its target"
    with scenarios {
  with_tool(mixed_archive, () => {
    for name in ["tree/inside", "tree/sub/a.session"] { write_file(name, menu) }
    make_link("../inside", "tree/sub/b.session")
    make_link("../../menu", "tree/sub/c.session")
    make_link("../in", "tree/unnamed")
    expect outline("tree menu") == [
      `Session "tree/sub/a.session"`,
      `Session "tree/sub/b.session"`,
      `Session "menu"`,
      `NOT FULLY SEARCHED "tree/sub/c.session": can't be read`,
      `NOT FULLY SEARCHED "tree/unnamed": can't be read`,
      "INCOMPLETE search: files 5, forms 3, matches 3.",
    ]
  })
}

test "whichever disk call fails, a search is whole or says that it isn't" with scenarios {
  with_tool([], () => {
    for name in ["a/1", "b"] { write_file("tree/{name}.session", menu) }
    sound = run_command("search tree")
    for call in 0..50 {
      result = run_with_failure("search tree", call)
      expect result == sound or (result.exit_code == 3 and result.stdout.contains("\nINCOMPLETE"))
    }
  })
}

test "--text finds a value that was entered, and one that was cleared" with scenarios {
  with_tool([], () => {
    write_file(
      "archive/B.session",
      `session 2 20 "Branch ""B"""`
        + "\n"
        + transfer_form("300-00001", "ENTER 1998-03-01T08:00:00Z", [`at 2 7 "300-00002"`])
        + transfer_form("300-00001", "ENTER 1998-03-02T09:15:40Z", [`at 2 7 "114-20931"`])
        + "end session\n",
    )
    write_file(
      "archive/a/7.session",
      "session 2 20\n"
        + transfer_form("114-20931", "PF5 1998-02-27T16:00:00Z", [`at 1 7 ""`])
        + "end session\n",
    )
    write_file(
      "archive/c.session",
      "session 2 20 \"Branch C\"\n"
        + transfer_form("300-00001", "ENTER", [`at 2 7 "300-00002"`, `at 1 2 "Oops"`])
        + "end session\n",
    )
    write_file("archive/readme.txt", "Not searched: 114-20931\n")

    stdout = """
      {search_opening}
      Session "archive/B.session" {`"Branch ""B"""`}

      Form 2, sent with ENTER at 1998-03-02T09:15:40Z
          +--------------------+
        1 | From 300-00001     |
        2*| To   114-20931     |
          +--------------------+
        1,2    displayed "From"
        1,7    kept      From "300-00001"
        2,2    displayed "To"
        2,7    entered   To "114-20931"

      Session "archive/a/7.session"

      Form 1, sent with PF5 at 1998-02-27T16:00:00Z
          +--------------------+
        1 | From               |
        2 | To                 |
          +--------------------+
        1,2    displayed "From"
        1,7    cleared   From "" (was "114-20931")
        2,2    displayed "To"
        2,7    kept      To ""

      End of search: files 3, forms 4, matches 2.

      """
    expect run_command("search archive --text 114-20931") == CommandResult { stdout }
  })
}

test "each T has to lie within one value, and for --entered on that very form" with scenarios {
  memos = """
    session 2 20 "T"
    host erase
      at 1 7 field protected "Quayside" at 2 1 field protected "Memo" field input
    end
    reply PA1
    end
    reply ENTER
      at 2 7 "Rent, 12 Quayside"
    end
    reply PF5
    end
    reply ENTER
      at 2 7 "-Zoë ""a.c"" ["
    end
    end session
    """
  (conditions, numbers): (Str, List<Int>) = each(
    ("--entered QUAYSIDE --entered rent", [2]),
    ("--entered rent --entered zo", []),
    ("--text memo --text '12 QUAYSIDE'", [2, 3, 4]),
    ("--text rent --entered zo", [4]),
    ("--text 'Memo Rent'", []),
    ("--text -zOë", [4]),
    ("--text ZOË", []),
    (`--text '"A.C"'`, [4]),
    ("--text R.nt", []),
    (`--text '{'`, []),
    ("--text PF5", []),
  )
  expect_matches(memos, conditions, numbers)
}

test "days are in UTC and include both ends, and a form with no time meets any" with scenarios {
  times = [
    "1998-03-01T23:59:59Z", "1998-03-02T00:00:00Z", "", "1998-03-31T23:59:59Z",
    "1998-03-31T23:30:00-05:00", "1969-12-31T23:59:59.999999999Z", "9999-12-31T23:59:59Z",
  ]
  replies = times.map(sent => "reply ENTER {sent}\nend\n").join("")
  (conditions, numbers): (Str, List<Int>) = each(
    ("--from 1998-03-02 --to 1998-03-31", [2, 3, 4]),
    ("--from 1998-04-01 --to 1998-04-01", [3, 5]),
    ("--to 1969-12-31", [3, 6]),
    ("--to 0000-01-01", [3]),
    ("--from 9999-12-31", [3, 7]),
  )
  expect_matches("session 1 10 \"T\"\n{replies}end session\n", conditions, numbers)
}

test "--text finds a flag's text, and the forms before damage" with scenarios {
  with_tool(mixed_archive, () => {
    result = run_command("search in --text 207-")
    expect result.exit_code == 3
    expect result.stdout == """
      {search_opening}
      Session "in/a.session" "Torn"
      {pages("in/a.session")[0]}
      Session "in/c.session" "Whole"
      {pages("in/c.session")[0]}
      NOT FULLY SEARCHED "in/a.session": line 22: expected a row and a column that are on the screen
      NOT FULLY SEARCHED "in/b.session": not a session
      INCOMPLETE search: files 3, forms 3, matches 2.

      """
  })
}

test "the JSON has each session with its matches, and then the gaps" with scenarios {
  with_tool(mixed_archive, () => {
    result = run_command("search in/c.session in --text 207- --format json")
    expected: List<Text> = [
      `{"type":"session","path":"in/c.session","title":"Whole","rows":2,"columns":20}`,
      run_command("in/c.session -f json").stdout.lines()[1],
      `{"type":"session","path":"in/a.session","title":"Torn","rows":2,"columns":20}`,
      run_command("in/a.session -f json").stdout.lines()[1],
      `{"type":"gap","path":"in/a.session",`
        + `"reason":"line 22: expected a row and a column that are on the screen"}`,
      `{"type":"gap","path":"in/b.session","reason":"not a session"}`,
      `{"type":"search_end","files":3,"forms":3,"matches":2,"is_complete":false}`,
    ]
    expect result.exit_code == 3 and result.stdout == expected.join("\n") + "\n"
  })
}

test "--flagged gives only the flagged forms" with scenarios {
  with_tool(mixed_archive, () => {
    result = run_command("search in/c.session in/c.session --flagged")
    expect result.exit_code == 1
    expect result.stdout == """
      {search_opening}
      Session "in/c.session" "Whole"
      {pages("in/c.session")[0]}
      End of search: files 1, forms 2, matches 1.

      """
  })
}

type SecretSessions = List<SecretSession> where 1 <= it.size <= 3

fn passes(found: JsonForm, filter: Filter) -> Bool {
  entered = found.fields.map(field => field.entered else "")
  others = found.fields.map(field => field.displayed)
    + found.fields.map(field => field.submitted)
    + found.fields.flat_map(field => field.flags.map(flag => flag.text))
  match filter {
    :text(snippet) => (entered + others).join("\n").contains(snippet.text())
    :entered(snippet) => entered.join("\n").contains(snippet.text())
    :flagged => found.is_flagged
  }
}

test "a search gives what recovering each session and filtering its forms would" (
  sessions: SecretSessions,
  filters: Filters,
) with scenarios {
  with_tool([], () => {
    var expected = List<Text>(), gaps = List<Text>(), forms = 0, matches = 0, has_flag = false
    for index, generated in sessions {
      path = "tree/{index}.session"
      write_file(path, generated.text(none))
      alone = run_command("{path} -f json")
      lines = alone.stdout.lines().map(line => "{line}")
      matching = lines[1..lines.size - 1].filter(
        line => filters.all(filter => passes(json.decode<JsonForm>(line), filter))
      )
      if not matching.is_empty() {
        expected.push(lines[0].replace(`"title"`, "\"path\":\"{path}\",\"title\""))
        expected.extend(matching)
      }

      if alone.exit_code == 3 {
        reason = alone.stderr.trim_prefix("recover-forms: {path}: ").trim()
        gaps.push("\{\"type\":\"gap\",\"path\":\"{path}\",\"reason\":\"{reason}\"}")
      }

      forms += lines.size - 2
      matches += matching.size
      has_flag = has_flag or matching.any(line => line.contains(`"is_flagged":true`))
    }

    last = "\{\"type\":\"search_end\",\"files\":{sessions.size},\"forms\":{forms},"
      + "\"matches\":{matches},\"is_complete\":{gaps.is_empty()}}\n"
    result = run_command("search tree -f json {as_arguments(filters)}")
    expect result.stdout == (expected + gaps + [last]).join("\n")
    expect result.exit_code == if gaps.size > 0 { 3 } else if has_flag { 1 } else { 0 }
  })
}

fn html_sections(document: Str) -> List<Text> {
  document.split_text("<section").list()[1..].map(rest => "{rest.cut_text("</section>").0}")
}

test "a search's pages are those of the session alone, but for their ids" (generated: SecretSession)
    with scenarios {
  with_tool([], () => {
    write_file("one", generated.text(none))
    expect pages("search one") == pages("one")
    expect html_sections(run_command("search one -f html").stdout.replace("file-1-", ""))
      == html_sections(run_command("one -f html").stdout)
  })
}

test "the ending .session counts in any case" with scenarios {
  with_tool([], () => {
    for index, name in ["T.SESSION", "a.session", "old/c.Session", "d.sessions"] {
      write_file("archive/{name}", till(index + 1))
    }

    expect run_command("search archive --entered .00").exit_code == 0
    expect outline("archive --entered .00") == [
      `Session "archive/T.SESSION" "Till 1"`,
      `Session "archive/a.session" "Till 2"`,
      `Session "archive/old/c.Session" "Till 3"`,
      "End of search: files 3, forms 3, matches 3.",
    ]
  })
}

test "a linked folder outside the PATH is a gap" with scenarios {
  with_tool([], () => {
    write_file("archive/a.session", till(1))
    write_file("1998/b.session", till(2))
    make_link("../1998", "archive/1998")
    expect run_command("search archive").exit_code == 3
    expect outline("archive") == [
      `Session "archive/a.session" "Till 1"`,
      `NOT FULLY SEARCHED "archive/1998": can't be read`,
      "INCOMPLETE search: files 2, forms 1, matches 1.",
    ]
  })
}

type Fate = searched | gap | skipped

// What a name in tree/sub can be, and what becomes of it if it does or doesn't end in .session.
table Thing      | link: Str?         | if_named: Fate | otherwise: Fate {
  file           | none               | :searched      | :skipped
  file_inside    | "../inner/notes"   | :searched      | :skipped
  folder_inside  | "../inner"         | :skipped       | :skipped
  whole_folder   | ".."               | :skipped       | :skipped
  file_outside   | "../../menu"       | :gap           | :gap
  folder_outside | "../../in"         | :gap           | :gap
  absolute       | "/here/in"         | :gap           | :gap
  folder_above   | "../.."            | :gap           | :gap
  broken         | "absent"           | :gap           | :gap
  through_file   | "../inner/notes/x" | :gap           | :gap
  endless        | "NAME"             | :gap           | :gap
}

test "a search passes over nothing below a folder that may lead to another session" with scenarios {
  thing = each(Thing.all)
  (name, is_named) = each(
    ("a.session", true),
    ("a.SESSION", true),
    (".sEsSiOn", true),
    ("1998", false),
    ("a.session.bak", false),
    ("a.seſſion", false),
  )
  with_tool(mixed_archive, () => {
    path = "tree/sub/{name}"
    for other in ["tree/inner/notes", "tree/sub/z.session"] { write_file(other, menu) }
    if thing.link is some(target) {
      make_link(target.replace("NAME", name), path)
    } else {
      write_file(path, menu)
    }

    other = `Session "tree/sub/z.session"`
    (code, expected): (Int, List<Text>) = match if is_named {
      thing.if_named
    } else {
      thing.otherwise
    } {
      :searched => (0, ["Session \"{path}\"", other, "End of search: files 2, forms 2, matches 2."])
      :skipped => (0, [other, "End of search: files 1, forms 1, matches 1."])
      :gap => (
        3,
        [
          other,
          "NOT FULLY SEARCHED \"{path}\": can't be read",
          "INCOMPLETE search: files 2, forms 1, matches 1.",
        ],
      )
    }

    expect outline("tree") == expected and run_command("search tree").exit_code == code
  })
}

test "--text finds an entry that's addressed to a visible field's order" with scenarios {
  early = """
    session 2 24
    host erase
      field protected "Limit 5000"
      at 2 1 field protected "To" field input
      at 2 15 field input hidden
    end
    reply ENTER
      at 1 1 " Limit 9000"
      at 2 4 "207-55810"
    end
    reply ENTER
      at 2 4 "207-55810/AB4921"
      at 2 15 "7733"
    end
    end session
    """
  with_tool([], () => {
    write_file("early.session", early)
    result = run_command("search early.session --text 207-55810")
    expect result.exit_code == 1
    expect result.stdout == """
      {search_opening}
      Session "early.session"

      Form 1, sent with ENTER - FLAGGED
          +------------------------+
        1 | Limit 5000             |
        2 | To                     |
          +------------------------+
        1,2    displayed "Limit 5000"
               FLAG: " Limit 9000" at 1,1: the reply wrote into this protected field, which was left as it was
        2,2    displayed "To"
        2,5    kept      To ""
               FLAG: "207-55810" at 2,4: the reply wrote somewhere other than the field's start, which wasn't applied

      Form 2, sent with ENTER - FLAGGED
          +------------------------+
        1 | Limit 5000             |
        2 | To                     |
          +------------------------+
        1,2    displayed "Limit 5000"
        2,2    displayed "To"
        2,5    kept      To ""
               FLAG: "207-55810/A" at 2,4: the reply wrote somewhere other than the field's start, which wasn't applied
        FLAG: the reply had an irregular entry in a field that can't be shown

      End of search: files 1, forms 2, matches 2.

      """
  })
}
