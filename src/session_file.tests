// These tests change a session before each file operation of the real main, on a simulated machine.
import sim
import server/scenarios { CommandResult, read_file, remove_file, run_command, write_file }
import ./helpers { with_tool }

// The comments spread it over several reads. Any splice of two of these would be a valid session.
fn sample(title: Str, attribute: Str, entry: Str) -> Text {
  reply = "reply ENTER\nat 1 2 \"{entry}\"\nend\n#{" ".repeat(5000)}\n"
  "session 1 9 \"{title}\"\nhost erase\nfield input {attribute}\nend\n{reply.repeat(4)}end session\n"
}

const memo = sample("A", "      ", "memo")
const pin = sample("B", "hidden", "4921")

// What a run printed and saved.
data Run { result: CommandResult, saved: Text? }

fn run_on(contents: Str, command: Str) -> Run {
  write_file("a", contents)
  remove_file("saved")
  scenarios.wait(1s)  // So a change has a later modification time.
  Run { result: run_command(command), saved: read_file("saved") }
}

fn Run.output(self) -> Text { @saved else @result.stdout }

// The run has to say that its read failed, and to give nothing but some first forms of `whole`.
fn Run.expect_failed_read(self, whole: Run, is_search: Bool) {
  if is_search {
    (forms, gaps) = @output().cut_text("\nNOT FULLY SEARCHED \"a\": can't be read\n")
    expect @result.exit_code == 3 and gaps?.starts_with("INCOMPLETE search: files 1,") == true
    expect whole.output().starts_with(forms)
  } else {
    expect @result.exit_code == 2 and @saved is none and whole.output().starts_with(@result.stdout)
    expect not @result.stdout.contains("End of") and not @result.stdout.contains("INCOMPLETE")
  }
}

test "whenever a session changes, a run gives just one version of it, or is a failed read"
    with scenarios {
  command = each("a", "a --out saved", "search a", "search a --out saved")
  (before, after): (Text, Text) = each(
    (memo, pin),
    (memo, pin + "# Longer\n"),
    (memo, memo + pin),
    (memo, pin[..12_000]),
    (memo, ""),
    (memo[..12_000], pin),
    (memo.replace("end session", "damage"), pin),
  )

  with_tool([], () => {
    earlier = run_on(before, command)
    later = run_on(after, command)
    var verdicts = List<Str>()
    for operation in 1..100 {
      (seen, change) = sim.pause_at_file_operation(
        operation,
        1m,
        () => run_on(before, command),
        _ => write_file("a", after),
      )

      if seen == later {
        verdicts.push("later")
      } else if seen == earlier {
        verdicts.push("earlier")
      } else {
        seen.expect_failed_read(earlier, command.starts_with("search"))
        verdicts.push("failed")
      }

      if change is none { break }
    }

    // A change goes unnoticed only if it comes before the reading, or after it.
    verdicts.dedup()
    expect verdicts == ["later", "failed", "earlier"]
  })
}
