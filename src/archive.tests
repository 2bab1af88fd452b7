// Tests which files a search's PATHs stand for, and in what order.
import server/scenarios { CommandResult, main_host, run_command, write_file }
import ./helpers { make_link, pages, search_opening, set_mode, with_tool }
import ./samples { menu, mixed_archive, till }

test "files are searched in the order given, once each, under their first paths" with scenarios {
  with_tool(mixed_archive, () => {
    expect run_command("search ./menu in/c.session menu in/../in/c.session") == CommandResult {
      exit_code: 1,
      stdout: search_opening
        + "\nSession \"./menu\"\n{pages("menu").join("")}"
        + "\nSession \"in/c.session\" \"Whole\"\n{pages("in/c.session").join("")}"
        + "\nEnd of search: files 2, forms 3, matches 3.\n",
      stderr: "recover-forms: search: flagged matches: 1\n",
    }
  })
}

// The lines that name each session and each gap, and the last line.
fn outline(arguments: Str) -> List<Text> {
  printed = run_command("search {arguments}").stdout
  starts = ["Session", "NOT", "INCOMPLETE", "End"]
  printed.lines().filter(line => starts.any(start => line.starts_with(start))).map(line => "{line}")
}

test "a folder stands for its .session files, in byte order of their whole paths" with scenarios {
  names = [
    ".session", "B.session", "a-1/z.session", "a.session", "a/7.session", "a0.session",
    "d.session/e.session", "é.session",
  ]
  folder = each("tree", "tree/")
  with_tool([], () => {
    for name in names.reversed() + ["a/session", "b.SESSIONS", "c.session.bak"] {
      write_file("tree/{name}", menu)
    }

    expect outline(folder)
      == names.map(name => "Session \"tree/{name}\"")
        + ["End of search: files 8, forms 8, matches 8."]
  })
}

test "the ending .session counts in any case" with scenarios {
  with_tool([], () => {
    for index, name in ["T.SESSION", "a.session", "old/c.Session", "d.sessions"] {
      write_file("archive/{name}", till(index + 1))
    }

    expect run_command("search archive --entered .00").exit_code == 0
    expect outline("archive --entered .00") == [
      `Session "archive/T.SESSION" "Till 1"`,
      `Session "archive/a.session" "Till 2"`,
      `Session "archive/old/c.Session" "Till 3"`,
      "End of search: files 3, forms 3, matches 3.",
    ]
  })
}

test "a folder that can't be read is one gap, and isn't counted as a file" with scenarios {
  with_tool([], () => {
    for name in ["a/1", "b/1", "b/2", "c"] { write_file("tree/{name}.session", menu) }
    set_mode("tree/a", 0o300)
    main_host().edit_disk(disk => { disk.denied = ["tree/b/1.session"] })
    expect outline("tree ./tree tree/a") == [
      `Session "tree/b/2.session"`,
      `Session "tree/c.session"`,
      `NOT FULLY SEARCHED "tree/a": can't be read`,
      `NOT FULLY SEARCHED "tree/b": can't be read`,
      "INCOMPLETE search: files 2, forms 2, matches 2.",
    ]

    expect run_command("search tree/a").exit_code == 3
  })
}

test "a link that leads out of its PATH is a gap, and another PATH can reach its target"
    with scenarios {
  with_tool(mixed_archive, () => {
    for name in ["tree/inside", "tree/sub/a.session"] { write_file(name, menu) }
    make_link("../inside", "tree/sub/b.session")
    make_link("../../menu", "tree/sub/c.session")
    make_link("../in", "tree/unnamed")
    expect outline("tree menu") == [
      `Session "tree/sub/a.session"`,
      `Session "tree/sub/b.session"`,
      `Session "menu"`,
      `NOT FULLY SEARCHED "tree/sub/c.session": can't be read`,
      `NOT FULLY SEARCHED "tree/unnamed": can't be read`,
      "INCOMPLETE search: files 5, forms 3, matches 3.",
    ]
  })
}

test "a linked folder outside the PATH is a gap" with scenarios {
  with_tool([], () => {
    write_file("archive/a.session", till(1))
    write_file("1998/b.session", till(2))
    make_link("../1998", "archive/1998")
    expect run_command("search archive").exit_code == 3
    expect outline("archive") == [
      `Session "archive/a.session" "Till 1"`,
      `NOT FULLY SEARCHED "archive/1998": can't be read`,
      "INCOMPLETE search: files 2, forms 1, matches 1.",
    ]
  })
}

type Fate = searched | gap | skipped

// What a name in tree/sub can be, and what becomes of it if it does or doesn't end in .session.
table Thing      | link: Str?         | if_named: Fate | otherwise: Fate {
  file           | none               | :searched      | :skipped
  file_inside    | "../inner/notes"   | :searched      | :skipped
  folder_inside  | "../inner"         | :skipped       | :skipped
  whole_folder   | ".."               | :skipped       | :skipped
  file_outside   | "../../menu"       | :gap           | :gap
  folder_outside | "../../in"         | :gap           | :gap
  absolute       | "/here/in"         | :gap           | :gap
  folder_above   | "../.."            | :gap           | :gap
  broken         | "absent"           | :gap           | :gap
  through_file   | "../inner/notes/x" | :gap           | :gap
  endless        | "NAME"             | :gap           | :gap
}

test "a search passes over nothing below a folder that may lead to another session" with scenarios {
  thing = each(Thing.all)
  (name, is_named) = each(
    ("a.session", true),
    ("a.SESSION", true),
    (".sEsSiOn", true),
    ("1998", false),
    ("a.session.bak", false),
    ("a.seſſion", false),
  )
  with_tool(mixed_archive, () => {
    path = "tree/sub/{name}"
    for other in ["tree/inner/notes", "tree/sub/z.session"] { write_file(other, menu) }
    if thing.link is some(target) {
      make_link(target.replace("NAME", name), path)
    } else {
      write_file(path, menu)
    }

    other = `Session "tree/sub/z.session"`
    (code, expected): (Int, List<Text>) = match if is_named {
      thing.if_named
    } else {
      thing.otherwise
    } {
      :searched => (0, ["Session \"{path}\"", other, "End of search: files 2, forms 2, matches 2."])
      :skipped => (0, [other, "End of search: files 1, forms 1, matches 1."])
      :gap => (
        3,
        [
          other,
          "NOT FULLY SEARCHED \"{path}\": can't be read",
          "INCOMPLETE search: files 2, forms 1, matches 1.",
        ],
      )
    }

    expect outline("tree") == expected and run_command("search tree").exit_code == code
  })
}
