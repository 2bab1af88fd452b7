// These tests run the real main on a simulated machine.
import csv
import server/scenarios { CommandResult, run_command }
import ./helpers { with_tool }
import ./samples { recordings, sign_on, transfer }
import ./terminal_model { SecretSession, Tampering }

const transfer_text: Str = embed "../examples/transfer.txt"

test "prints the example's pages, and exits with 1 for its flag" with scenarios {
  with_tool(recordings, () => {
    expect run_command("transfer") == CommandResult {
      exit_code: 1,
      stdout: transfer_text,
      stderr: "recover-forms: transfer: flagged forms: 1\n",
    }

    expect run_command("-", input: transfer.replace("\n", "\r\n")).stdout == transfer_text
  })
}

test "damage keeps the earlier forms, and is located without being quoted" with scenarios {
  with_tool(recordings, () => {
    result = run_command("-", input: sign_on + "reply ENTER\nat 1 6 \"4921\nend\nreply PF1\nend\n")
    expect result.exit_code == 3
    expect result.stderr == "recover-forms: -: line 9: a quotation mark isn't closed\n"
    expect result.stdout == run_command("clean").stdout.replace(
      "End of session:",
      "INCOMPLETE: the session is damaged at line 9: a quotation mark isn't closed. Recovered before that:",
    )
  })
}

test "a session that's cut anywhere is never taken as complete" with scenarios {
  whole = sign_on + "end session"
  with_tool(
    [],
    () => for size in "session 1 1".size..whole.size {
      result = run_command("-", input: whole[..size])
      expect result.exit_code == 3 and result.stdout.contains("INCOMPLETE")
      expect result.stdout.contains("Form 1") == (size >= sign_on.size - 1)
      expect not (result.stdout + result.stderr).contains("49")
    },
  )
}

test "the HTML marks who wrote what, and lists a wrapped value whole" with scenarios {
  with_tool(recordings, () => {
    html = run_command("transfer --format html").stdout
    expect html.contains("From       <span class='input'>114-20931  </span>")
    expect html.contains("<span class='entered'>7200.00</span>")
    expect html.contains("<span class='carried'>7200.00</span>")
    expect html.contains("<code class='entered'>Deposit for 12 Quayside Terrace</code>")
    expect html.contains("<td>cleared</td>\n<td><code>SAME DAY</code></td>")
    expect html.contains("FLAG: <code>Daily limit 9000.00</code> at 7,4")
    expect html.count("FLAGGED") == 1 and html.ends_with("3 forms, 1 flagged.</p>\n")
  })
}

test "a session can't put markup in the HTML" with scenarios {
  input = """
    session 1 20 "<b>"
    host erase
      field protected "<b>" field input "<b>"
    end
    reply ENTER
      at 1 2 "<b>" at 1 6 "<b>"
    end
    """
  with_tool([], () => {
    html = run_command("- -f html", input: input).stdout
    expect not html.contains("<b>") and html.count("&lt;b&gt;") == 9
    expect html.contains("<p class='damaged'>INCOMPLETE")
  })
}

test "the JSON tells an unreturned field from a cleared one, and says if it's incomplete"
    with scenarios {
  input = """
    session 1 6
    host erase
      field input "a" field input "b" field protected "c"
    end
    reply PF2
      at 1 4 "" at 1 6 "d"
    end
    """
  expected: List<Text> = [
    `{"type":"session","title":null,"rows":1,"columns":6}`,
    `{"type":"form","number":1,"key":"PF2","time":null,"is_flagged":true,`
      + `"wrote_unlisted_field":false,"has_unlisted_irregularity":false,`
      + `"screen":[" a   c"],"fields":[`
      + `{"row":1,"column":2,"size":1,"wraps":false,"label":null,"status":"kept","displayed":"a",`
      + `"carried_from":[],"is_reworked":false,"is_partly_withheld":false,"entered":null,"submitted":"a","flags":[]},`
      + `{"row":1,"column":4,"size":1,"wraps":false,"label":null,"status":"cleared","displayed":"b",`
      + `"carried_from":[],"is_reworked":false,"is_partly_withheld":false,"entered":"","submitted":"","flags":[]},`
      + `{"row":1,"column":6,"size":1,"wraps":false,"label":null,"status":"displayed","displayed":"c",`
      + `"carried_from":[],"is_reworked":false,"is_partly_withheld":false,"entered":null,"submitted":"c",`
      + `"flags":[{"kind":"protected_write","row":1,"column":6,"text":"d"}]}]}`,
    `{"type":"end","forms":1,"flagged":1,"is_complete":false,`
      + `"damage":"line 8: the file ends before `
      + "`end session`"
      + `"}`,
  ]
  with_tool([], () => {
    expect run_command("- -f json", input: input).stdout == expected.join("\n") + "\n"
  })
}

test "the JSON of a whole session has its title and times, and says that it's complete"
    with scenarios {
  with_tool(recordings, () => {
    lines = run_command("transfer -f json").stdout.lines().map(line => "{line}")
    expect lines.size == 5
    expect lines[0]
      == `{"type":"session","title":"Harbour Savings, branch 114, terminal 7","rows":10,"columns":52}`
    expect lines[3].starts_with(
      `{"type":"form","number":3,"key":"PF5","time":"1998-03-02T09:16:22Z",`
    )
    expect lines[4] == `{"type":"end","forms":3,"flagged":1,"is_complete":true,"damage":null}`
  })
}

test "no format shows a hidden field" (format: Format) with scenarios {
  with_tool([], () => {
    tampered = transfer.replace(`at 6 15 ""`, `at 6 15 "" at 7 31 "RISK GRADE A"`)
    result = run_command("- -f {format.name}", input: tampered)
    printed = result.stdout + result.stderr
    expect printed.contains("MOKAFOR")
    expect printed.contains(
      if format is :json { `"wrote_unlisted_field":true` } else { "be shown" }
    )
    for secret in ["tulip", "4921", "RISK", "7,31", `"column":31`] {
      expect not printed.contains(secret)
    }
  })
}

test "sessions that differ only in hidden text give the same output, messages and exit code" (
  generated: SecretSession,
  format: Format,
) with scenarios {
  with_tool([], () => {
    original = run_command("- -f {format.name}", input: generated.text(none))
    expect (original.exit_code == 3) == generated.is_cut and original.exit_code != 2
    for secret in ["", " ", `"é" # end <b>`, "x".repeat(300)] {
      expect run_command("- -f {format.name}", input: generated.text(secret)) == original
    }
  })
}

test "no output tells which hidden input fields were returned, or how one was irregular" (
  generated: SecretSession,
  format: Format,
) with scenarios {
  with_tool([], () => {
    original = run_command("- -f {format.name}", input: generated.text(none))
    for tampering in Tampering.all {
      expect run_command("- -f {format.name}", input: generated.text(none, tampering)) == original
    }
  })
}

test "the same forms are flagged whether or not their fields are hidden" (generated: SecretSession)
    with scenarios {
  text = generated.text(none)
  with_tool([], () => {
    hidden = run_command("-", input: text)
    visible = run_command("-", input: text.replace(" hidden", ""))
    expect hidden.stdout.lines().filter(line => line.ends_with("FLAGGED"))
      == visible.stdout.lines().filter(line => line.ends_with("FLAGGED"))
    expect hidden.stdout.lines().last() == visible.stdout.lines().last()
    expect hidden.exit_code == visible.exit_code and hidden.stderr == visible.stderr
  })
}

fn count_forms(printed: Str, format: Format) -> Int {
  match format {
    :text | :html => printed.count("sent with")
    :json => printed.count(`"type":"form"`)
    :csv => Set.of(csv.rows(printed, ',')[1..].map(row => row[1])).count(number => number != "")
  }
}

test "damage at any line gives the earlier forms, and outranks a flag" (format: Format)
    with scenarios {
  lines = transfer.lines().map(line => "{line}\n")
  with_tool(
    [],
    () => for count in 2..=lines.size {
      earlier = lines[..count].join("")
      input = earlier + "\"tulip\n" + lines[count..].join("")
      result = run_command("- -f {format.name}", input: input)
      damage = "line {count + 1}: a quotation mark isn't closed"
      expect result.exit_code == 3 and result.stderr == "recover-forms: -: {damage}\n"
      escaped = damage.replace("'", if format is :html { "&#39;" } else { "'" })
      expect result.stdout.lines().last()?.contains(escaped) == true
      expect not result.stdout.contains("tulip")

      replies = earlier.split_text("\nreply ").list()[1..].count(rest => rest.contains("\nend\n"))
      expect count_forms(result.stdout, format) == replies
    },
  )
}

test "a character outside ASCII that isn't quoted is damage like any other" with scenarios {
  with_tool([], () => {
    result = run_command("-", input: sign_on + "reply ENTER\nat 1 6 Zoë\nend\nend session\n")
    expect result.exit_code == 3 and result.stdout.contains("Recovered before that: 1 form")
    expect result.stderr == "recover-forms: -: line 9: {Problem.bad_entry.message}\n"
  })
}

// The PIN field has four positions, from column 6.
const pin_screen = """
  session 1 24 "Sign on"
  host erase
    field protected "PIN" field input hidden at 1 10 field protected "Limit 5000"
  end
  """

fn with_replies(painting: Str, replies: [Str]) -> Text {
  records = replies.map(entries => "reply ENTER\n{entries}\nend\n")
  "{painting}\n{records.join("")}end session\n"
}

test "an entry that overruns a hidden field is flagged" with scenarios {
  with_tool([], () => {
    result = run_command("-", input: with_replies(pin_screen, [`at 1 6 "4921 Limit 9000"`]))
    expect result.exit_code == 1 and result.stderr == "recover-forms: -: flagged forms: 1\n"
    expect result.stdout == """
      Sign on
      A * marks each row in which the clerk entered text on that form.

      Form 1, sent with ENTER - FLAGGED
          +------------------------+
        1 | PIN      Limit 5000    |
          +------------------------+
        1,2    displayed "PIN"
        1,11   displayed "Limit 5000"
        FLAG: the reply had an irregular entry in a field that can't be shown

      End of session: 1 form, 1 flagged.

      """
  })
}

const irregular_notice = "FLAG: the reply had an irregular entry in a field that can't be shown"

// The text pages of a sign-on session in which every form has this screen and field list.
fn sign_on_pages(row: Str, listing: Str, flagged: [Bool], counts: Str) -> Text {
  border = "    +------------------------+\n"
  var text = "Sign on\nA * marks each row in which the clerk entered text on that form.\n"
  for index, is_flagged in flagged {
    text.add("\nForm {index + 1}, sent with ENTER{if is_flagged { " - FLAGGED" } else { "" }}\n")
    text.add("{border}  1 |{row}|\n{border}{listing}")
    if is_flagged { text.add("  {irregular_notice}\n") }
  }

  "{text}\nEnd of session: {counts}\n"
}

test "every kind of irregular hidden entry gets the same notice, on its own form alone"
    with scenarios {
  (replies, flagged, counts): (List<Str>, List<Bool>, Str) = each(
    (
      [`at 1 6 "49é1"`, `at 1 6 "49217"`, `at 1 6 ""`, ""],
      [false, true, false, false],
      "4 forms, 1 flagged.",
    ),
    (
      [`at 1 7 "49"`, `at 1 5 ""`, `at 1 6 "4921" at 1 6 "4921"`],
      [true, true, true],
      "3 forms, 3 flagged.",
    ),
  )

  listing = "  1,2    displayed \"PIN\"\n  1,11   displayed \"Limit 5000\"\n"
  with_tool([], () => {
    result = run_command("-", input: with_replies(pin_screen, replies))
    expect result.exit_code == 1
    expect result.stdout == sign_on_pages(" PIN      Limit 5000    ", listing, flagged, counts)
  })
}

test "a hidden field that wraps is overrun only past its own end" with scenarios {
  painting = """
    session 1 24 "Sign on"
    host erase
      at 1 3 field protected "Limit 5000" at 1 18 field protected "PIN" field input hidden
    end
    """
  input = with_replies(painting, [`at 1 23 "4921"`, `at 1 23 "4921 Limit 9000"`])
  listing = "  1,4    displayed \"Limit 5000\"\n  1,19   displayed \"PIN\"\n"
  with_tool([], () => {
    result = run_command("-", input: input)
    expect result.exit_code == 1
    expect result.stdout
      == sign_on_pages("   Limit 5000     PIN   ", listing, [false, true], "2 forms, 1 flagged.")
  })
}

const three_secrets = """
  session 2 24 "Sign on"
  host erase
    field protected "PIN" field input hidden at 1 10 field protected "Limit 5000"
    at 2 1 field protected "Name" field input at 2 12 field protected hidden "RISK C"
    at 2 19 field input hidden at 2 24 field protected
  end
  """

test "several irregular hidden entries get one notice, which comes last" with scenarios {
  entries = `at 1 6 "492177" at 2 21 "x" at 2 7 "Ann" at 2 13 "RISK A" at 1 6 "1"`
  input = with_replies(three_secrets, [entries])
  with_tool([], () => {
    result = run_command("-", input: input)
    expect result.exit_code == 1
    expect result.stdout == """
      Sign on
      A * marks each row in which the clerk entered text on that form.

      Form 1, sent with ENTER - FLAGGED
          +------------------------+
        1 | PIN      Limit 5000    |
        2*| Name Ann               |
          +------------------------+
        1,2    displayed "PIN"
        1,11   displayed "Limit 5000"
        2,2    displayed "Name"
        2,7    entered   Name "Ann"
        FLAG: the reply wrote into a protected field that can't be shown
        FLAG: the reply had an irregular entry in a field that can't be shown

      End of session: 1 form, 1 flagged.

      """
    expect run_command("- -f html", input: input).stdout.contains(
      "</table><p class='flag'>FLAG: the reply wrote into a protected field that can&#39;t be shown</p>"
        + "<p class='flag'>FLAG: the reply had an irregular entry in a field that can&#39;t be shown</p>\n"
    )
  })
}

test "the JSON keeps the two flags on hidden fields apart" with scenarios {
  input = with_replies(three_secrets, [
    `at 2 13 "RISK A"`,
    `at 2 20 "12345" at 2 7 "Ann"`,
    `at 1 6 "4921" at 2 20 "1234"`,
  ])
  expected = [(true, false, "   "), (false, true, "Ann"), (false, false, "Ann")]
  with_tool([], () => {
    result = run_command("- -f json", input: input)
    lines = result.stdout.lines()
    expect result.exit_code == 1 and lines.size == 5
    for index, (wrote, is_irregular, name) in expected {
      expect lines[index + 1].contains(
        "\"is_flagged\":{wrote or is_irregular},\"wrote_unlisted_field\":{wrote},"
          + "\"has_unlisted_irregularity\":{is_irregular},"
          + "\"screen\":[\" PIN      Limit 5000    \",\" Name {name}               \"],"
      )
    }

    expect lines[4] == `{"type":"end","forms":3,"flagged":2,"is_complete":true,"damage":null}`
  })
}
