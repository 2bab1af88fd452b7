// These tests get CSV from the real main, on a simulated machine.
import csv
import json
import server/scenarios { CommandResult, run_command, write_file }
import ./helpers { JsonForm, expect_rows, sheet, with_tool }
import ./samples { Pieces, spelled, tills_with_gaps }
import ./terminal_model { SecretSession, quoted }

fn payment(account: Str, day: Str, amount: Str, title: Str = "") -> Text {
  """
    session 3 24{title}
    host erase
      field protected
      "From"
      at 1 10
      field input
      "{account}"
      at 2 1
      field protected
      "Amount"
      at 2 10
      field input
      at 3 1
      field protected
      "Priority"
      field input
      "SAME DAY"
    end
    reply ENTER {day}T09:15:40Z
      at 2 11 "{amount}"
    end
    reply PF5 {day}T09:16:22Z
      at 3 11 ""
    end
    end session

    """
}

const branch_114 = payment("114-20931", "1998-03-02", "7200.00", ` "Branch 114"`)

test "each listed field has a row" with scenarios {
  expect_rows("pay.session", branch_114, 0, [
    `pay.session,1,1998-03-02T09:15:40Z,ENTER,no,1,2,,displayed,From,,From,`,
    `pay.session,1,1998-03-02T09:15:40Z,ENTER,no,1,11,From,kept,114-20931,,114-20931,`,
    `pay.session,1,1998-03-02T09:15:40Z,ENTER,no,2,2,,displayed,Amount,,Amount,`,
    `pay.session,1,1998-03-02T09:15:40Z,ENTER,no,2,11,Amount,entered,,7200.00,7200.00,`,
    `pay.session,1,1998-03-02T09:15:40Z,ENTER,no,3,2,,displayed,Priority,,Priority,`,
    `pay.session,1,1998-03-02T09:15:40Z,ENTER,no,3,11,Priority,kept,SAME DAY,,SAME DAY,`,
    `pay.session,2,1998-03-02T09:16:22Z,PF5,no,1,2,,displayed,From,,From,`,
    `pay.session,2,1998-03-02T09:16:22Z,PF5,no,1,11,From,kept,114-20931,,114-20931,`,
    `pay.session,2,1998-03-02T09:16:22Z,PF5,no,2,2,,displayed,Amount,,Amount,`,
    `pay.session,2,1998-03-02T09:16:22Z,PF5,no,2,11,Amount,kept,7200.00,,7200.00,showed the clerk's entry from form 1`,
    `pay.session,2,1998-03-02T09:16:22Z,PF5,no,3,2,,displayed,Priority,,Priority,`,
    `pay.session,2,1998-03-02T09:16:22Z,PF5,no,3,11,Priority,cleared,SAME DAY,,,`,
  ])
}

test "a cell is quoted only for a comma or a quotation mark, and is never altered" with scenarios {
  input = """
    session 3 24
    host erase
      field protected
      {`"""Payee"""`}
      field input
      at 2 1
      field protected
      "====="
      at 2 9
      field protected
      "Code"
      field input
      at 3 1
      field protected
      "Memo"
      field input
      " a b "
    end
    reply ENTER
      {`at 1 10 "Lée, Ann ""Nan"""`}
      at 2 15 "00450"
    end
    end session
    """
  expect_rows("-", input, 0, [
    `-,1,,ENTER,no,1,2,,displayed,"""Payee""",,"""Payee""",`,
    `-,1,,ENTER,no,1,10,"""Payee""",entered,,"Lée, Ann ""Nan""","Lée, Ann ""Nan""",`,
    `-,1,,ENTER,no,2,2,,displayed,=====,,=====,`,
    `-,1,,ENTER,no,2,10,,displayed,Code,,Code,`,
    `-,1,,ENTER,no,2,15,Code,entered,,00450,00450,`,
    `-,1,,ENTER,no,3,2,,displayed,Memo,,Memo,`,
    `-,1,,ENTER,no,3,7,Memo,kept, a b ,, a b ,`,
  ])
}

test "a field's remarks are followed by its flags" with scenarios {
  input = """
    session 2 16
    host erase
      at 1 5
      field protected
      "Limit 5000"
      at 2 5
      field protected
      "Memo"
      field input
    end
    reply ENTER
      at 2 11 "Quayside"
    end
    reply PF1
      at 1 6 "Limit 9000"
      at 2 11 "Rent"
      at 2 11 "Rent for March"
    end
    end session
    """
  expect_rows("memo.session", input, 1, [
    `memo.session,1,,ENTER,no,1,6,,displayed,Limit 5000,,Limit 5000,`,
    `memo.session,1,,ENTER,no,2,6,,displayed,Memo,,Memo,`,
    `memo.session,1,,ENTER,no,2,11,Memo,entered,,Quayside,Quayside,wraps past the screen's end`,
    `memo.session,2,,PF1,yes,1,6,,displayed,Limit 5000,,Limit 5000,"FLAG: ""Limit 9000"" at 1,6: the reply wrote into this protected field, which was left as it was"`,
    `memo.session,2,,PF1,yes,2,6,,displayed,Memo,,Memo,`,
    `memo.session,2,,PF1,yes,2,11,Memo,entered,Quayside,Rent for M,Rent for M,"wraps past the screen's end; showed the clerk's entry from form 1; FLAG: ""Rent"" at 2,11: the reply returned this field again, and the later value stands; FLAG: ""Rent for M"" at 2,11: the reply ran past the end of the field, and the excess is left out"`,
  ])
}

test "a flag on a hidden field has its own row, and so does a form with nothing to list"
    with scenarios {
  input = """
    session 1 20
    host erase
      field input hidden
      at 1 6
      field protected hidden
      "GRADE C"
    end
    reply ENTER
      at 1 2 "4921"
    end
    reply ENTER
      at 1 2 "49217"
      at 1 7 "GRADE A"
    end
    host write
      at 1 6
      field protected
    end
    reply PF2
      at 1 3 "9"
    end
    end session
    """
  expect_rows("pin.session", input, 1, [
    `pin.session,1,,ENTER,no,,,,,,,,`,
    `pin.session,2,,ENTER,yes,,,,,,,,FLAG: the reply wrote into a protected field that can't be shown`,
    `pin.session,2,,ENTER,yes,,,,,,,,FLAG: the reply had an irregular entry in a field that can't be shown`,
    `pin.session,3,,PF2,yes,1,7,,displayed,,,,some of what it displayed is withheld`,
    `pin.session,3,,PF2,yes,,,,,,,,FLAG: the reply had an irregular entry in a field that can't be shown`,
  ])
}

test "a session with no form has just the column names" with scenarios {
  input = """
    session 1 10
    host erase
      field protected
      "Welcome"
    end
    end session
    """
  expect_rows("idle.session", input, 0, [])
}

test "a search has the rows of its matches, under their paths" with scenarios {
  stdout = sheet([
    `in/a.session,1,1998-03-02T09:15:40Z,ENTER,no,1,2,,displayed,From,,From,`,
    `in/a.session,1,1998-03-02T09:15:40Z,ENTER,no,1,11,From,kept,114-20931,,114-20931,`,
    `in/a.session,1,1998-03-02T09:15:40Z,ENTER,no,2,2,,displayed,Amount,,Amount,`,
    `in/a.session,1,1998-03-02T09:15:40Z,ENTER,no,2,11,Amount,entered,,7200.00,7200.00,`,
    `in/a.session,1,1998-03-02T09:15:40Z,ENTER,no,3,2,,displayed,Priority,,Priority,`,
    `in/a.session,1,1998-03-02T09:15:40Z,ENTER,no,3,11,Priority,kept,SAME DAY,,SAME DAY,`,
    `"in/east, 2/c.session",1,1998-03-31T09:15:40Z,ENTER,no,1,2,,displayed,From,,From,`,
    `"in/east, 2/c.session",1,1998-03-31T09:15:40Z,ENTER,no,1,11,From,kept,114-20931,,114-20931,`,
    `"in/east, 2/c.session",1,1998-03-31T09:15:40Z,ENTER,no,2,2,,displayed,Amount,,Amount,`,
    `"in/east, 2/c.session",1,1998-03-31T09:15:40Z,ENTER,no,2,11,Amount,entered,,"1,250.00","1,250.00",`,
    `"in/east, 2/c.session",1,1998-03-31T09:15:40Z,ENTER,no,3,2,,displayed,Priority,,Priority,`,
    `"in/east, 2/c.session",1,1998-03-31T09:15:40Z,ENTER,no,3,11,Priority,kept,SAME DAY,,SAME DAY,`,
  ])
  with_tool([], () => {
    write_file("in/a.session", branch_114)
    write_file("in/b.session", payment("207-55810", "1998-03-09", "15.00"))
    write_file("in/east, 2/c.session", payment("114-20931", "1998-03-31", "1,250.00"))
    write_file("in/f.session", payment("114-20931", "1998-04-01", "9.00"))
    conditions = "--text 114-20931 --entered .00 --from 1998-03-01 --to 1998-03-31"
    expect run_command("search in {conditions} --format csv") == CommandResult { stdout }
    expect run_command("search in --flagged --format csv") == CommandResult { stdout: sheet([]) }
  })
}

const torn = "session 1 1\nreply PF1\nend\n\"4921\n"

test "a damaged session's last row says so" with scenarios {
  expect_rows("torn", torn, 3, [
    "torn,1,,PF1,no,1,1,,kept,,,,",
    "torn,,,,,,,,,,,,INCOMPLETE: the session is damaged at line 4: a quotation mark isn't closed",
  ])
}

test "a search's gaps have a row each, after its matches" with scenarios {
  with_tool([], () => {
    write_file("in/a,\n.session", "")
    write_file("in/b.session", torn)
    expect run_command("search in -f csv") == CommandResult {
      exit_code: 3,
      stdout: sheet([
        "in/b.session,1,,PF1,no,1,1,,kept,,,,",
        `"in/a,?.session",,,,,,,,,,,,NOT FULLY SEARCHED: not a session`,
        "in/b.session,,,,,,,,,,,,NOT FULLY SEARCHED: line 4: a quotation mark isn't closed",
      ]),
      stderr: "recover-forms: search: gaps: 2\n",
    }
  })
}

test "a gap doesn't come between the rows of two sessions" with scenarios {
  stdout = sheet([
    `in/b.session,1,,ENTER,no,1,2,,displayed,Amount,,Amount,`,
    `in/b.session,1,,ENTER,no,1,9,Amount,entered,,20.00,20.00,`,
    `in/c.session,1,,ENTER,no,1,2,,displayed,Amount,,Amount,`,
    `in/c.session,1,,ENTER,no,1,9,Amount,entered,,"1,300.00","1,300.00",`,
    `in/a.session,,,,,,,,,,,,NOT FULLY SEARCHED: not a session`,
    `in/b.session,,,,,,,,,,,,"NOT FULLY SEARCHED: line 8: expected ENTER, CLEAR, PF1 to PF24 or PA1 to PA3"`,
  ])
  with_tool(tills_with_gaps, () => {
    result = run_command("search in --format csv")
    expect result.stdout == stdout and result.exit_code == 3
  })
}

fn expected_remarks(field: ListedField) -> Text {
  var text = ""
  if field.wraps { text.add("; wraps past the screen's end") }
  for number in field.carried_from {
    text.add(if field.is_reworked { "; the host reworked" } else { "; showed" })
    text.add(" the clerk's entry from form {number}")
  }

  if field.is_partly_withheld { text.add("; some of what it displayed is withheld") }
  for flag in field.flags {
    text.add("; FLAG: {quoted(flag.text)} at {flag.row},{flag.column}: {flag.kind.message}")
  }

  text.trim_prefix("; ")
}

fn expected_rows(found: JsonForm, path: Str) -> List<List<Text>> {
  var tails = List<List<Text>>()
  for field in found.fields {
    tails.push([
      "{field.row}",
      "{field.column}",
      field.label else "",
      field.status.name,
      field.displayed,
      field.entered else "",
      field.submitted,
      expected_remarks(field),
    ])
  }

  blanks: List<Text> = List.filled(7, "")
  if found.wrote_unlisted_field {
    tails.push(blanks + ["FLAG: the reply wrote into a protected field that can't be shown"])
  }

  if found.has_unlisted_irregularity {
    tails.push(blanks + ["FLAG: the reply had an irregular entry in a field that can't be shown"])
  }

  if tails.is_empty() { tails.push(blanks + [""]) }
  head: List<Text> = [
    path,
    "{found.number}",
    found.time else "",
    found.key,
    if found.is_flagged { "yes" } else { "no" },
  ]
  tails.map(tail => head + tail)
}

// Whether it's recovered or searched, a CSV reader has to find what the session's JSON has.
fn expect_as_in_json(text: Str, path: Str, shown_path: Str) {
  with_tool([], () => {
    write_file(path, text)
    reference = run_command("- -f json", input: text)
    lines = reference.stdout.lines()
    expected = lines[1..lines.size - 1].flat_map(
      line => expected_rows(json.decode<JsonForm>(line), shown_path)
    )

    for command in ["", "search"] {
      result = run_command("{command} '{path}' -f csv")
      rows = csv.rows(result.stdout, ',')
      expect result.exit_code == reference.exit_code
      expect rows.all(cells => cells.size == 13)
      expect rows[1..rows.size - if result.exit_code == 3 { 1 } else { 0 }] == expected
    }
  })
}

test "a generated session's rows have the JSON's values" (generated: SecretSession) with scenarios {
  expect_as_in_json(generated.text(none), "one", "one")
}

test "whatever the text or path, a reader finds thirteen cells with the JSON's values" (
  name: Pieces,
  label: Pieces,
  displayed: Pieces,
  entered: Pieces,
) with scenarios {
  text = """
    session 1 80
    host erase
      field protected {quoted(spelled(label))} field input {quoted(spelled(displayed))}
    end
    reply ENTER 1998-03-31T23:30:00.120-05:00
      at 1 2 {quoted(spelled(entered))}
      at 1 {spelled(label).char_count() + 3} {quoted(spelled(entered))}
    end
    reply PF24 1969-12-31T23:59:59.999999999Z
    end
    """
  expect_as_in_json(text, "{spelled(name)}\r\n\u{202e}", "{spelled(name)}???")
}

test "a cell that starts with U+FEFF isn't quoted" with scenarios {
  input = "session 1 2\nreply ENTER\nat 1 1 \"\u{feff}a\"\nend\nend session\n"
  expect_rows("-", input, 0, ["-,1,,ENTER,no,1,1,,entered,,\u{feff}a,\u{feff}a,"])
}
