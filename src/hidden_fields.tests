// Tests that no output or search tells what a hidden field holds, though it still gets flags.
import server/scenarios { run_command, write_file }
import ./helpers { expect_matches, with_tool }
import ./output { Format }
import ./samples { Filters, as_arguments, transfer }
import ./terminal_model { SecretSession, Tampering }

test "no format shows a hidden field" (format: Format) with scenarios {
  with_tool([], () => {
    tampered = transfer.replace(`at 6 15 ""`, `at 6 15 "" at 7 31 "RISK GRADE A"`)
    result = run_command("- -f {format.name}", input: tampered)
    printed = result.stdout + result.stderr
    expect printed.contains("MOKAFOR")
    expect printed.contains(
      if format is :json { `"wrote_unlisted_field":true` } else { "be shown" }
    )
    for secret in ["tulip", "4921", "RISK", "7,31", `"column":31`] {
      expect not printed.contains(secret)
    }
  })
}

test "sessions that differ only in hidden text give the same output, messages and exit code" (
  generated: SecretSession,
  format: Format,
) with scenarios {
  with_tool([], () => {
    original = run_command("- -f {format.name}", input: generated.text(none))
    expect (original.exit_code == 3) == generated.is_cut and original.exit_code != 2
    for secret in ["", " ", `"é" # end <b>`, "x".repeat(300)] {
      expect run_command("- -f {format.name}", input: generated.text(secret)) == original
    }
  })
}

test "no output tells which hidden input fields were returned, or how one was irregular" (
  generated: SecretSession,
  format: Format,
) with scenarios {
  with_tool([], () => {
    original = run_command("- -f {format.name}", input: generated.text(none))
    for tampering in Tampering.all {
      expect run_command("- -f {format.name}", input: generated.text(none, tampering)) == original
    }
  })
}

test "the same forms are flagged whether or not their fields are hidden" (generated: SecretSession)
    with scenarios {
  text = generated.text(none)
  with_tool([], () => {
    hidden = run_command("-", input: text)
    visible = run_command("-", input: text.replace(" hidden", ""))
    expect hidden.stdout.lines().filter(line => line.ends_with("FLAGGED"))
      == visible.stdout.lines().filter(line => line.ends_with("FLAGGED"))
    expect hidden.stdout.lines().last() == visible.stdout.lines().last()
    expect hidden.exit_code == visible.exit_code and hidden.stderr == visible.stderr
  })
}

test "no condition finds hidden or withheld text" with scenarios {
  sign_on = """
    session 1 24 "T"
    host erase
      field protected "PIN" field input hidden at 1 10 field protected hidden "4921" field protected
    end
    reply ENTER
      at 1 6 "4921"
    end
    host write
      at 1 5 field input at 1 10 field protected
    end
    reply ENTER
    end
    end session
    """
  expect_matches(sign_on, each("--text 4921", "--entered 4921"), [])
}

test "no search tells apart sessions that differ only in hidden text" (
  generated: SecretSession,
  filters: Filters,
  format: Format,
) with scenarios {
  with_tool(
    [],
    () => for guess in [as_arguments(filters), "--text 4", "--entered 4", "--text ' '"] {
      command = "search one -f {format.name} {guess}"
      write_file("one", generated.text(none))
      original = run_command(command)
      expect original.exit_code != 2
      for secret in ["", "4921"] {
        write_file("one", generated.text(secret))
        expect run_command(command) == original
      }
    },
  )
}

// The PIN field has four positions, from column 6.
const pin_screen = """
  session 1 24 "Sign on"
  host erase
    field protected "PIN" field input hidden at 1 10 field protected "Limit 5000"
  end
  """

fn with_replies(painting: Str, replies: [Str]) -> Text {
  records = replies.map(entries => "reply ENTER\n{entries}\nend\n")
  "{painting}\n{records.join("")}end session\n"
}

test "an entry that overruns a hidden field is flagged" with scenarios {
  with_tool([], () => {
    result = run_command("-", input: with_replies(pin_screen, [`at 1 6 "4921 Limit 9000"`]))
    expect result.exit_code == 1 and result.stderr == "recover-forms: -: flagged forms: 1\n"
    expect result.stdout == """
      Sign on
      A * marks each row in which the clerk entered text on that form.

      Form 1, sent with ENTER - FLAGGED
          +------------------------+
        1 | PIN      Limit 5000    |
          +------------------------+
        1,2    displayed "PIN"
        1,11   displayed "Limit 5000"
        FLAG: the reply had an irregular entry in a field that can't be shown

      End of session: 1 form, 1 flagged.

      """
  })
}

const irregular_notice = "FLAG: the reply had an irregular entry in a field that can't be shown"

// The text pages of a sign-on session in which every form has this screen and field list.
fn sign_on_pages(row: Str, listing: Str, flagged: [Bool], counts: Str) -> Text {
  border = "    +------------------------+\n"
  var text = "Sign on\nA * marks each row in which the clerk entered text on that form.\n"
  for index, is_flagged in flagged {
    text.add("\nForm {index + 1}, sent with ENTER{if is_flagged { " - FLAGGED" } else { "" }}\n")
    text.add("{border}  1 |{row}|\n{border}{listing}")
    if is_flagged { text.add("  {irregular_notice}\n") }
  }

  "{text}\nEnd of session: {counts}\n"
}

test "every kind of irregular hidden entry gets the same notice, on its own form alone"
    with scenarios {
  (replies, flagged, counts): (List<Str>, List<Bool>, Str) = each(
    (
      [`at 1 6 "49é1"`, `at 1 6 "49217"`, `at 1 6 ""`, ""],
      [false, true, false, false],
      "4 forms, 1 flagged.",
    ),
    (
      [`at 1 7 "49"`, `at 1 5 ""`, `at 1 6 "4921" at 1 6 "4921"`],
      [true, true, true],
      "3 forms, 3 flagged.",
    ),
  )

  listing = "  1,2    displayed \"PIN\"\n  1,11   displayed \"Limit 5000\"\n"
  with_tool([], () => {
    result = run_command("-", input: with_replies(pin_screen, replies))
    expect result.exit_code == 1
    expect result.stdout == sign_on_pages(" PIN      Limit 5000    ", listing, flagged, counts)
  })
}

test "a hidden field that wraps is overrun only past its own end" with scenarios {
  painting = """
    session 1 24 "Sign on"
    host erase
      at 1 3 field protected "Limit 5000" at 1 18 field protected "PIN" field input hidden
    end
    """
  input = with_replies(painting, [`at 1 23 "4921"`, `at 1 23 "4921 Limit 9000"`])
  listing = "  1,4    displayed \"Limit 5000\"\n  1,19   displayed \"PIN\"\n"
  with_tool([], () => {
    result = run_command("-", input: input)
    expect result.exit_code == 1
    expect result.stdout
      == sign_on_pages("   Limit 5000     PIN   ", listing, [false, true], "2 forms, 1 flagged.")
  })
}

const three_secrets = """
  session 2 24 "Sign on"
  host erase
    field protected "PIN" field input hidden at 1 10 field protected "Limit 5000"
    at 2 1 field protected "Name" field input at 2 12 field protected hidden "RISK C"
    at 2 19 field input hidden at 2 24 field protected
  end
  """

test "several irregular hidden entries get one notice, which comes last" with scenarios {
  entries = `at 1 6 "492177" at 2 21 "x" at 2 7 "Ann" at 2 13 "RISK A" at 1 6 "1"`
  input = with_replies(three_secrets, [entries])
  with_tool([], () => {
    result = run_command("-", input: input)
    expect result.exit_code == 1
    expect result.stdout == """
      Sign on
      A * marks each row in which the clerk entered text on that form.

      Form 1, sent with ENTER - FLAGGED
          +------------------------+
        1 | PIN      Limit 5000    |
        2*| Name Ann               |
          +------------------------+
        1,2    displayed "PIN"
        1,11   displayed "Limit 5000"
        2,2    displayed "Name"
        2,7    entered   Name "Ann"
        FLAG: the reply wrote into a protected field that can't be shown
        FLAG: the reply had an irregular entry in a field that can't be shown

      End of session: 1 form, 1 flagged.

      """
    expect run_command("- -f html", input: input).stdout.contains(
      "</table><p class='flag'>FLAG: the reply wrote into a protected field that can&#39;t be shown</p>"
        + "<p class='flag'>FLAG: the reply had an irregular entry in a field that can&#39;t be shown</p>\n"
    )
  })
}

test "the JSON keeps the two flags on hidden fields apart" with scenarios {
  input = with_replies(three_secrets, [
    `at 2 13 "RISK A"`,
    `at 2 20 "12345" at 2 7 "Ann"`,
    `at 1 6 "4921" at 2 20 "1234"`,
  ])
  expected = [(true, false, "   "), (false, true, "Ann"), (false, false, "Ann")]
  with_tool([], () => {
    result = run_command("- -f json", input: input)
    lines = result.stdout.lines()
    expect result.exit_code == 1 and lines.size == 5
    for index, (wrote, is_irregular, name) in expected {
      expect lines[index + 1].contains(
        "\"is_flagged\":{wrote or is_irregular},\"wrote_unlisted_field\":{wrote},"
          + "\"has_unlisted_irregularity\":{is_irregular},"
          + "\"screen\":[\" PIN      Limit 5000    \",\" Name {name}               \"],"
      )
    }

    expect lines[4] == `{"type":"end","forms":3,"flagged":2,"is_complete":true,"damage":null}`
  })
}
