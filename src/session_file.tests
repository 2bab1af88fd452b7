// Tests what a run gives if its session is damaged, or changes while it's read.
import csv
import sim
import server/scenarios { CommandResult, read_file, remove_file, run_command, write_file }
import ./helpers { expect_rows, with_tool }
import ./output { Format }
import ./samples { recordings, sign_on, transfer }

test "damage keeps the earlier forms, and is located without being quoted" with scenarios {
  with_tool(recordings, () => {
    result = run_command("-", input: sign_on + "reply ENTER\nat 1 6 \"4921\nend\nreply PF1\nend\n")
    expect result.exit_code == 3
    expect result.stderr == "recover-forms: -: line 9: a quotation mark isn't closed\n"
    expect result.stdout == run_command("clean").stdout.replace(
      "End of session:",
      "INCOMPLETE: the session is damaged at line 9: a quotation mark isn't closed. Recovered before that:",
    )
  })
}

test "a session that's cut anywhere is never taken as complete" with scenarios {
  whole = sign_on + "end session"
  with_tool(
    [],
    () => for size in "session 1 1".size..whole.size {
      result = run_command("-", input: whole[..size])
      expect result.exit_code == 3 and result.stdout.contains("INCOMPLETE")
      expect result.stdout.contains("Form 1") == (size >= sign_on.size - 1)
      expect not (result.stdout + result.stderr).contains("49")
    },
  )
}

fn count_forms(printed: Str, format: Format) -> Int {
  match format {
    :text | :html => printed.count("sent with")
    :json => printed.count(`"type":"form"`)
    :csv => Set.of(csv.rows(printed, ',')[1..].map(row => row[1])).count(number => number != "")
  }
}

test "damage at any line gives the earlier forms, and outranks a flag" (format: Format)
    with scenarios {
  lines = transfer.lines().map(line => "{line}\n")
  with_tool(
    [],
    () => for count in 2..=lines.size {
      earlier = lines[..count].join("")
      input = earlier + "\"tulip\n" + lines[count..].join("")
      result = run_command("- -f {format.name}", input: input)
      damage = "line {count + 1}: a quotation mark isn't closed"
      expect result.exit_code == 3 and result.stderr == "recover-forms: -: {damage}\n"
      escaped = damage.replace("'", if format is :html { "&#39;" } else { "'" })
      expect result.stdout.lines().last()?.contains(escaped) == true
      expect not result.stdout.contains("tulip")

      replies = earlier.split_text("\nreply ").list()[1..].count(rest => rest.contains("\nend\n"))
      expect count_forms(result.stdout, format) == replies
    },
  )
}

test "a character outside ASCII that isn't quoted is damage like any other" with scenarios {
  with_tool([], () => {
    result = run_command("-", input: sign_on + "reply ENTER\nat 1 6 Zoë\nend\nend session\n")
    expect result.exit_code == 3 and result.stdout.contains("Recovered before that: 1 form")
    expect result.stderr == "recover-forms: -: line 9: {Problem.bad_entry.message}\n"
  })
}

test "the pages before an unclosed quotation mark are whole, whatever their keys" with scenarios {
  input = """
    session 2 12
    host erase
      field protected "PIN" field input hidden "0000" field protected
      at 2 1 field protected repeat "-" until 1 1
    end
    host write
      at 1 5 field input "ok"
    end
    reply PA1
    end
    reply CLEAR
    end
    reply ENTER
      at 1 1 "MENU"
    end
    reply ENTER
      at 1 1 "4921
    end
    end session
    """
  with_tool([], () => {
    result = run_command("-", input: input)
    expect result.exit_code == 3
    expect result.stdout == """
      Terminal session
      A * marks each row in which the clerk entered text on that form.

      Form 1, sent with PA1
          +------------+
        1 | PIN ok     |
        2 | -----------|
          +------------+
        1,2    displayed "PIN"
        1,6    kept      PIN "ok" (some of what it displayed is withheld)
        2,2    displayed "-----------"

      Form 2, sent with CLEAR
          +------------+
        1 | PIN ok     |
        2 | -----------|
          +------------+
        1,2    displayed "PIN"
        1,6    kept      PIN "ok" (some of what it displayed is withheld)
        2,2    displayed "-----------"

      Form 3, sent with ENTER
          +------------+
        1*|MENU        |
        2 |            |
          +------------+
        1,1    entered   "MENU"

      INCOMPLETE: the session is damaged at line 17: a quotation mark isn't closed. Recovered before that: 3 forms, 0 flagged.

      """
  })
}

const unfinished = """
  session 1 16 "Till 7"
  host erase
    field protected "Amount" field input
  end
  reply ENTER
    at 1 9 "70.00"
  end
  reply PF1
    at 1 2 "Credit"
  end

  """

test "the CSV of an unfinished session has its forms and flags, and then the damage"
    with scenarios {
  expect_rows("cut.session", unfinished, 3, [
    `cut.session,1,,ENTER,no,1,2,,displayed,Amount,,Amount,`,
    `cut.session,1,,ENTER,no,1,9,Amount,entered,,70.00,70.00,`,
    `cut.session,2,,PF1,yes,1,2,,displayed,Amount,,Amount,"FLAG: ""Credit"" at 1,2: the reply wrote into this protected field, which was left as it was"`,
    `cut.session,2,,PF1,yes,1,9,Amount,kept,70.00,,70.00,showed the clerk's entry from form 1`,
    "cut.session,,,,,,,,,,,,INCOMPLETE: the session is damaged at line 11: the file ends before `end session`",
  ])
}

test "the JSON of an unfinished session has its forms and flags, and then the damage"
    with scenarios {
  expected: List<Text> = [
    `{"type":"session","title":"Till 7","rows":1,"columns":16}`,
    `{"type":"form","number":1,"key":"ENTER","time":null,"is_flagged":false,`
      + `"wrote_unlisted_field":false,"has_unlisted_irregularity":false,`
      + `"screen":[" Amount 70.00   "],"fields":[{"row":1,"column":2,"size":6,"wraps":false,`
      + `"label":null,"status":"displayed","displayed":"Amount","carried_from":[],`
      + `"is_reworked":false,"is_partly_withheld":false,"entered":null,"submitted":"Amount",`
      + `"flags":[]},{"row":1,"column":9,"size":8,"wraps":false,"label":"Amount",`
      + `"status":"entered","displayed":"","carried_from":[],"is_reworked":false,`
      + `"is_partly_withheld":false,"entered":"70.00","submitted":"70.00","flags":[]}]}`,
    `{"type":"form","number":2,"key":"PF1","time":null,"is_flagged":true,`
      + `"wrote_unlisted_field":false,"has_unlisted_irregularity":false,`
      + `"screen":[" Amount 70.00   "],"fields":[{"row":1,"column":2,"size":6,"wraps":false,`
      + `"label":null,"status":"displayed","displayed":"Amount","carried_from":[],`
      + `"is_reworked":false,"is_partly_withheld":false,"entered":null,"submitted":"Amount",`
      + `"flags":[{"kind":"protected_write","row":1,"column":2,"text":"Credit"}]},{"row":1,`
      + `"column":9,"size":8,"wraps":false,"label":"Amount","status":"kept","displayed":"70.00",`
      + `"carried_from":[1],"is_reworked":false,"is_partly_withheld":false,"entered":null,`
      + `"submitted":"70.00","flags":[]}]}`,
    `{"type":"end","forms":2,"flagged":1,"is_complete":false,"damage":"`
      + "line 11: the file ends before `end session`\"}",
  ]
  with_tool([("cut.session", unfinished)], () => {
    result = run_command("cut.session --format json")
    expect result.stdout == expected.join("\n") + "\n" and result.exit_code == 3
  })
}

// The comments spread it over several reads. Any splice of two of these would be a valid session.
fn sample(title: Str, attribute: Str, entry: Str) -> Text {
  reply = "reply ENTER\nat 1 2 \"{entry}\"\nend\n#{" ".repeat(5000)}\n"
  "session 1 9 \"{title}\"\nhost erase\nfield input {attribute}\nend\n{reply.repeat(4)}end session\n"
}

const memo = sample("A", "      ", "memo")
const pin = sample("B", "hidden", "4921")

// What a run printed and saved.
data Run { result: CommandResult, saved: Text? }

fn run_on(contents: Str, command: Str) -> Run {
  write_file("a", contents)
  remove_file("saved")
  scenarios.wait(1s)  // So a change has a later modification time.
  Run { result: run_command(command), saved: read_file("saved") }
}

fn Run.output(self) -> Text { @saved else @result.stdout }

// The run has to say that its read failed, and to give nothing but some first forms of `whole`.
fn Run.expect_failed_read(self, whole: Run, is_search: Bool) {
  if is_search {
    (forms, gaps) = @output().cut_text("\nNOT FULLY SEARCHED \"a\": can't be read\n")
    expect @result.exit_code == 3 and gaps?.starts_with("INCOMPLETE search: files 1,") == true
    expect whole.output().starts_with(forms)
  } else {
    expect @result.exit_code == 2 and @saved is none and whole.output().starts_with(@result.stdout)
    expect not @result.stdout.contains("End of") and not @result.stdout.contains("INCOMPLETE")
  }
}

// This changes the session before each file operation in turn.
test "whenever a session changes, a run gives just one version of it, or is a failed read"
    with scenarios {
  command = each("a", "a --out saved", "search a", "search a --out saved")
  (before, after): (Text, Text) = each(
    (memo, pin),
    (memo, pin + "# Longer\n"),
    (memo, memo + pin),
    (memo, pin[..12_000]),
    (memo, ""),
    (memo[..12_000], pin),
    (memo.replace("end session", "damage"), pin),
  )

  with_tool([], () => {
    earlier = run_on(before, command)
    later = run_on(after, command)
    var verdicts = List<Str>()
    for operation in 1..100 {
      (seen, change) = sim.pause_at_file_operation(
        operation,
        1m,
        () => run_on(before, command),
        _ => write_file("a", after),
      )

      if seen == later {
        verdicts.push("later")
      } else if seen == earlier {
        verdicts.push("earlier")
      } else {
        seen.expect_failed_read(earlier, command.starts_with("search"))
        verdicts.push("failed")
      }

      if change is none { break }
    }

    // A change goes unnoticed only if it comes before the reading, or after it.
    verdicts.dedup()
    expect verdicts == ["later", "failed", "earlier"]
  })
}
