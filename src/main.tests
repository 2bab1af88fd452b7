// Tests the command line, and README.md's examples.
import server/scenarios { CommandResult, read_file, run_command, write_file }
import ./helpers { with_tool }
import ./samples { menu, mixed_archive, recordings, transfer }

const readme: Str = embed "../README.md"
const payment: Str = embed "../examples/payment.session"
const transfer_text: Str = embed "../examples/transfer.txt"

fn indented(text: Str) -> Text {
  text.lines().map(line => if line == "" { "\n" } else { "    {line}\n" }).join("")
}

test "README.md's first example runs as shown" with scenarios {
  with_tool([("examples/payment.session", payment)], () => {
    result = run_command("examples/payment.session")
    expect result.exit_code == 0 and result.stdout.ends_with("1 form, 0 flagged.\n")
    expect readme.contains(indented(payment)) and readme.contains(indented(result.stdout))
  })
}

test "prints the example's pages, and exits with 1 for its flag" with scenarios {
  with_tool(recordings, () => {
    expect run_command("transfer") == CommandResult {
      exit_code: 1,
      stdout: transfer_text,
      stderr: "recover-forms: transfer: flagged forms: 1\n",
    }

    expect run_command("-", input: transfer.replace("\n", "\r\n")).stdout == transfer_text
  })
}

test "one session is still needed without `search`, and may have that name" with scenarios {
  with_tool(mixed_archive, () => {
    write_file("search", menu)
    expect run_command("./search") == run_command("menu")
    expect run_command("") == CommandResult {
      exit_code: 2,
      stderr: "recover-forms: too few arguments for SESSION: expected 1 (see --help)\n",
    }
  })
}

test "a search that's refused writes nothing" with scenarios {
  (arguments, message) = each(
    ("", "PATH"),
    ("menu -", "- isn't accepted"),
    ("menu --text x --text ''", "--text: can't be empty"),
    ("menu --entered ''", "--entered: can't be empty"),
    ("menu --from 1998-02-29", "--from must be a date"),
    ("menu --to 1998-3-2", "--to must be a date"),
    ("menu --from 1998-03-02 --to 1998-03-01", "--from is later than --to"),
    ("empty", "no .session file"),
    ("menu absent", "\"absent\": no such file or folder"),
  )
  out = each("", "--out old")
  with_tool(mixed_archive, () => {
    result = run_command("search {arguments} {out}")
    expect result.exit_code == 2 and result.stdout == "" and result.stderr.contains(message)
    expect read_file("old") == "kept\n"
  })
}
