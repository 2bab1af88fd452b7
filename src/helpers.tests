// What the tests share, to run the real main on a simulated machine and read back its output.
import file_details
import json
import system
import server/scenarios { CommandResult, main_host, run_command, write_file }
import ./form { Form, ListedField }
import ./main
import ./protocol { Layout }
import ./session { Session }

// The machine starts with these files, each a path and its contents.
pub fn with_tool(files: [(Str, [u8])], scene: fn()) {
  scenarios.run(main.main, autostart: false, files: files, scene)
}

pub fn make_link(target: Str, at: Str) {
  main_host()
    .run_function(
      () => file_details.make_symlink(system.any_path(target), system.any_path(at)) catch e {
        panic("{e}")
      }
    )
}

pub fn set_mode(path: Str, mode: u32) {
  main_host()
    .run_function(() => file_details.chmod(system.any_path(path), mode) catch e { panic("{e}") })
}

// A form as a reader of the JSON finds it.
pub data JsonForm {
  number: Int,
  key: Text,
  time: Text?,
  is_flagged: Bool,
  wrote_unlisted_field: Bool,
  has_unlisted_irregularity: Bool,
  screen: List<Text>,
  fields: List<ListedField>,
}

pub JsonForm is json.Json

// Makes one disk call fail, after `call` others have passed.
pub fn run_with_failure(arguments: Str, call: Int) -> CommandResult {
  main_host().edit_disk(disk => { disk.failing_calls = [call] })
  result = run_command(arguments)
  main_host().edit_disk(disk => { disk.failing_calls = [] })
  result
}

// A CSV output that has these rows.
pub fn sheet(rows: [Str]) -> Text {
  "path,form,time,key,flagged,row,column,label,status,displayed,entered,submitted,remarks\n"
    + rows.map(line => "{line}\n").join("")
}

pub fn expect_rows(path: Str, input: Str, exit_code: Int, rows: [Str]) {
  with_tool([], () => {
    if path != "-" { write_file(path, input) }
    result = run_command("'{path}' --format csv", input: input)
    expect result.stdout == sheet(rows) and result.exit_code == exit_code
  })
}

// The forms that these records give, on a screen that starts blank.
pub fn replayed(layout: Layout, records: Str) -> List<Form> {
  var replay = Session.new(layout)
  records.lines().filter_map(line => replay.read_line(line))
}

pub const search_opening =
  "Search results\nA * marks each row in which the clerk entered text on that form.\n"

// The text pages that a command gives, such as recovering one session, each with the blank line
// before it.
pub fn pages(arguments: Str) -> List<Text> {
  printed = run_command(arguments).stdout
  printed.split_text("\n\n").filter(part => part.starts_with("Form ")).map(page => "\n{page}\n")
}

// Searching this session, whose title is "T" and which has no flags, has to give just these forms.
pub fn expect_matches(session: Str, conditions: Str, numbers: [Int]) {
  with_tool([], () => {
    write_file("one", session)
    every_page = pages("one")
    heading = if numbers.is_empty() { "" } else { "\nSession \"one\" \"T\"\n" }
    expect run_command("search one {conditions}") == CommandResult {
      stdout: "{search_opening}{heading}{numbers.map(number => every_page[number - 1]).join("")}\n"
        + "End of search: files 1, forms {every_page.size}, matches {numbers.size}.\n",
    }
  })
}
