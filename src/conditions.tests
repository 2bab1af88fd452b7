// Tests which forms meet a search's conditions.
import server/scenarios { CommandResult, run_command, write_file }
import ./helpers { expect_matches, pages, search_opening, with_tool }
import ./samples { mixed_archive, transfer_form }

test "--text finds a value that was entered, and one that was cleared" with scenarios {
  with_tool([], () => {
    write_file(
      "archive/B.session",
      `session 2 20 "Branch ""B"""`
        + "\n"
        + transfer_form("300-00001", "ENTER 1998-03-01T08:00:00Z", [`at 2 7 "300-00002"`])
        + transfer_form("300-00001", "ENTER 1998-03-02T09:15:40Z", [`at 2 7 "114-20931"`])
        + "end session\n",
    )
    write_file(
      "archive/a/7.session",
      "session 2 20\n"
        + transfer_form("114-20931", "PF5 1998-02-27T16:00:00Z", [`at 1 7 ""`])
        + "end session\n",
    )
    write_file(
      "archive/c.session",
      "session 2 20 \"Branch C\"\n"
        + transfer_form("300-00001", "ENTER", [`at 2 7 "300-00002"`, `at 1 2 "Oops"`])
        + "end session\n",
    )
    write_file("archive/readme.txt", "Not searched: 114-20931\n")

    stdout = """
      {search_opening}
      Session "archive/B.session" {`"Branch ""B"""`}

      Form 2, sent with ENTER at 1998-03-02T09:15:40Z
          +--------------------+
        1 | From 300-00001     |
        2*| To   114-20931     |
          +--------------------+
        1,2    displayed "From"
        1,7    kept      From "300-00001"
        2,2    displayed "To"
        2,7    entered   To "114-20931"

      Session "archive/a/7.session"

      Form 1, sent with PF5 at 1998-02-27T16:00:00Z
          +--------------------+
        1 | From               |
        2 | To                 |
          +--------------------+
        1,2    displayed "From"
        1,7    cleared   From "" (was "114-20931")
        2,2    displayed "To"
        2,7    kept      To ""

      End of search: files 3, forms 4, matches 2.

      """
    expect run_command("search archive --text 114-20931") == CommandResult { stdout }
  })
}

test "each T has to lie within one value, and for --entered on that very form" with scenarios {
  memos = """
    session 2 20 "T"
    host erase
      at 1 7 field protected "Quayside" at 2 1 field protected "Memo" field input
    end
    reply PA1
    end
    reply ENTER
      at 2 7 "Rent, 12 Quayside"
    end
    reply PF5
    end
    reply ENTER
      at 2 7 "-Zoë ""a.c"" ["
    end
    end session
    """
  (conditions, numbers): (Str, List<Int>) = each(
    ("--entered QUAYSIDE --entered rent", [2]),
    ("--entered rent --entered zo", []),
    ("--text memo --text '12 QUAYSIDE'", [2, 3, 4]),
    ("--text rent --entered zo", [4]),
    ("--text 'Memo Rent'", []),
    ("--text -zOë", [4]),
    ("--text ZOË", []),
    (`--text '"A.C"'`, [4]),
    ("--text R.nt", []),
    (`--text '{'`, []),
    ("--text PF5", []),
  )
  expect_matches(memos, conditions, numbers)
}

test "days are in UTC and include both ends, and a form with no time meets any" with scenarios {
  times = [
    "1998-03-01T23:59:59Z", "1998-03-02T00:00:00Z", "", "1998-03-31T23:59:59Z",
    "1998-03-31T23:30:00-05:00", "1969-12-31T23:59:59.999999999Z", "9999-12-31T23:59:59Z",
  ]
  replies = times.map(sent => "reply ENTER {sent}\nend\n").join("")
  (conditions, numbers): (Str, List<Int>) = each(
    ("--from 1998-03-02 --to 1998-03-31", [2, 3, 4]),
    ("--from 1998-04-01 --to 1998-04-01", [3, 5]),
    ("--to 1969-12-31", [3, 6]),
    ("--to 0000-01-01", [3]),
    ("--from 9999-12-31", [3, 7]),
  )
  expect_matches("session 1 10 \"T\"\n{replies}end session\n", conditions, numbers)
}

test "--text finds a flag's text, and the forms before damage" with scenarios {
  with_tool(mixed_archive, () => {
    result = run_command("search in --text 207-")
    expect result.exit_code == 3
    expect result.stdout == """
      {search_opening}
      Session "in/a.session" "Torn"
      {pages("in/a.session")[0]}
      Session "in/c.session" "Whole"
      {pages("in/c.session")[0]}
      NOT FULLY SEARCHED "in/a.session": line 22: expected a row and a column that are on the screen
      NOT FULLY SEARCHED "in/b.session": not a session
      INCOMPLETE search: files 3, forms 3, matches 2.

      """
  })
}

test "--text finds an entry that's addressed to a visible field's order" with scenarios {
  early = """
    session 2 24
    host erase
      field protected "Limit 5000"
      at 2 1 field protected "To" field input
      at 2 15 field input hidden
    end
    reply ENTER
      at 1 1 " Limit 9000"
      at 2 4 "207-55810"
    end
    reply ENTER
      at 2 4 "207-55810/AB4921"
      at 2 15 "7733"
    end
    end session
    """
  with_tool([], () => {
    write_file("early.session", early)
    result = run_command("search early.session --text 207-55810")
    expect result.exit_code == 1
    expect result.stdout == """
      {search_opening}
      Session "early.session"

      Form 1, sent with ENTER - FLAGGED
          +------------------------+
        1 | Limit 5000             |
        2 | To                     |
          +------------------------+
        1,2    displayed "Limit 5000"
               FLAG: " Limit 9000" at 1,1: the reply wrote into this protected field, which was left as it was
        2,2    displayed "To"
        2,5    kept      To ""
               FLAG: "207-55810" at 2,4: the reply wrote somewhere other than the field's start, which wasn't applied

      Form 2, sent with ENTER - FLAGGED
          +------------------------+
        1 | Limit 5000             |
        2 | To                     |
          +------------------------+
        1,2    displayed "Limit 5000"
        2,2    displayed "To"
        2,5    kept      To ""
               FLAG: "207-55810/A" at 2,4: the reply wrote somewhere other than the field's start, which wasn't applied
        FLAG: the reply had an irregular entry in a field that can't be shown

      End of search: files 1, forms 2, matches 2.

      """
  })
}

test "--flagged gives only the flagged forms" with scenarios {
  with_tool(mixed_archive, () => {
    result = run_command("search in/c.session in/c.session --flagged")
    expect result.exit_code == 1
    expect result.stdout == """
      {search_opening}
      Session "in/c.session" "Whole"
      {pages("in/c.session")[0]}
      End of search: files 1, forms 2, matches 1.

      """
  })
}
