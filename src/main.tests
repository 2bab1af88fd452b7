// These tests run the real main on a simulated machine.
import csv
import server/scenarios { CommandResult, run_command }
import ./helpers { with_tool }
import ./samples { recordings, sign_on, transfer }

const transfer_text: Str = embed "../examples/transfer.txt"

test "prints the example's pages, and exits with 1 for its flag" with scenarios {
  with_tool(recordings, () => {
    expect run_command("transfer") == CommandResult {
      exit_code: 1,
      stdout: transfer_text,
      stderr: "recover-forms: transfer: flagged forms: 1\n",
    }

    expect run_command("-", input: transfer.replace("\n", "\r\n")).stdout == transfer_text
  })
}

test "damage keeps the earlier forms, and is located without being quoted" with scenarios {
  with_tool(recordings, () => {
    result = run_command("-", input: sign_on + "reply ENTER\nat 1 6 \"4921\nend\nreply PF1\nend\n")
    expect result.exit_code == 3
    expect result.stderr == "recover-forms: -: line 9: a quotation mark isn't closed\n"
    expect result.stdout == run_command("clean").stdout.replace(
      "End of session:",
      "INCOMPLETE: the session is damaged at line 9: a quotation mark isn't closed. Recovered before that:",
    )
  })
}

test "a session that's cut anywhere is never taken as complete" with scenarios {
  whole = sign_on + "end session"
  with_tool(
    [],
    () => for size in "session 1 1".size..whole.size {
      result = run_command("-", input: whole[..size])
      expect result.exit_code == 3 and result.stdout.contains("INCOMPLETE")
      expect result.stdout.contains("Form 1") == (size >= sign_on.size - 1)
      expect not (result.stdout + result.stderr).contains("49")
    },
  )
}

test "the HTML marks who wrote what, and lists a wrapped value whole" with scenarios {
  with_tool(recordings, () => {
    html = run_command("transfer --format html").stdout
    expect html.contains("From       <span class='input'>114-20931  </span>")
    expect html.contains("<span class='entered'>7200.00</span>")
    expect html.contains("<span class='carried'>7200.00</span>")
    expect html.contains("<code class='entered'>Deposit for 12 Quayside Terrace</code>")
    expect html.contains("<td>cleared</td>\n<td><code>SAME DAY</code></td>")
    expect html.contains("FLAG: <code>Daily limit 9000.00</code> at 7,4")
    expect html.count("FLAGGED") == 1 and html.ends_with("3 forms, 1 flagged.</p>\n")
  })
}

test "a session can't put markup in the HTML" with scenarios {
  input = """
    session 1 20 "<b>"
    host erase
      field protected "<b>" field input "<b>"
    end
    reply ENTER
      at 1 2 "<b>" at 1 6 "<b>"
    end
    """
  with_tool([], () => {
    html = run_command("- -f html", input: input).stdout
    expect not html.contains("<b>") and html.count("&lt;b&gt;") == 9
    expect html.contains("<p class='damaged'>INCOMPLETE")
  })
}

test "the JSON tells an unreturned field from a cleared one, and says if it's incomplete"
    with scenarios {
  input = """
    session 1 6
    host erase
      field input "a" field input "b" field protected "c"
    end
    reply PF2
      at 1 4 "" at 1 6 "d"
    end
    """
  expected: List<Text> = [
    `{"type":"session","title":null,"rows":1,"columns":6}`,
    `{"type":"form","number":1,"key":"PF2","time":null,"is_flagged":true,`
      + `"wrote_unlisted_field":false,"has_unlisted_irregularity":false,`
      + `"screen":[" a   c"],"fields":[`
      + `{"row":1,"column":2,"size":1,"wraps":false,"label":null,"status":"kept","displayed":"a",`
      + `"carried_from":[],"is_reworked":false,"is_partly_withheld":false,"entered":null,"submitted":"a","flags":[]},`
      + `{"row":1,"column":4,"size":1,"wraps":false,"label":null,"status":"cleared","displayed":"b",`
      + `"carried_from":[],"is_reworked":false,"is_partly_withheld":false,"entered":"","submitted":"","flags":[]},`
      + `{"row":1,"column":6,"size":1,"wraps":false,"label":null,"status":"displayed","displayed":"c",`
      + `"carried_from":[],"is_reworked":false,"is_partly_withheld":false,"entered":null,"submitted":"c",`
      + `"flags":[{"kind":"protected_write","row":1,"column":6,"text":"d"}]}]}`,
    `{"type":"end","forms":1,"flagged":1,"is_complete":false,`
      + `"damage":"line 8: the file ends before `
      + "`end session`"
      + `"}`,
  ]
  with_tool([], () => {
    expect run_command("- -f json", input: input).stdout == expected.join("\n") + "\n"
  })
}

test "the JSON of a whole session has its title and times, and says that it's complete"
    with scenarios {
  with_tool(recordings, () => {
    lines = run_command("transfer -f json").stdout.lines().map(line => "{line}")
    expect lines.size == 5
    expect lines[0]
      == `{"type":"session","title":"Harbour Savings, branch 114, terminal 7","rows":10,"columns":52}`
    expect lines[3].starts_with(
      `{"type":"form","number":3,"key":"PF5","time":"1998-03-02T09:16:22Z",`
    )
    expect lines[4] == `{"type":"end","forms":3,"flagged":1,"is_complete":true,"damage":null}`
  })
}

fn count_forms(printed: Str, format: Format) -> Int {
  match format {
    :text | :html => printed.count("sent with")
    :json => printed.count(`"type":"form"`)
    :csv => Set.of(csv.rows(printed, ',')[1..].map(row => row[1])).count(number => number != "")
  }
}

test "damage at any line gives the earlier forms, and outranks a flag" (format: Format)
    with scenarios {
  lines = transfer.lines().map(line => "{line}\n")
  with_tool(
    [],
    () => for count in 2..=lines.size {
      earlier = lines[..count].join("")
      input = earlier + "\"tulip\n" + lines[count..].join("")
      result = run_command("- -f {format.name}", input: input)
      damage = "line {count + 1}: a quotation mark isn't closed"
      expect result.exit_code == 3 and result.stderr == "recover-forms: -: {damage}\n"
      escaped = damage.replace("'", if format is :html { "&#39;" } else { "'" })
      expect result.stdout.lines().last()?.contains(escaped) == true
      expect not result.stdout.contains("tulip")

      replies = earlier.split_text("\nreply ").list()[1..].count(rest => rest.contains("\nend\n"))
      expect count_forms(result.stdout, format) == replies
    },
  )
}

test "a character outside ASCII that isn't quoted is damage like any other" with scenarios {
  with_tool([], () => {
    result = run_command("-", input: sign_on + "reply ENTER\nat 1 6 Zoë\nend\nend session\n")
    expect result.exit_code == 3 and result.stdout.contains("Recovered before that: 1 form")
    expect result.stderr == "recover-forms: -: line 9: {Problem.bad_entry.message}\n"
  })
}
