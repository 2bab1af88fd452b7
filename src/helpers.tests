// What the tests share, to run the real main on a simulated machine and read back its output.
import file_details
import json
import system
import server/scenarios { CommandResult, main_host, run_command, write_file }
import ./form { Form, ListedField }
import ./main
import ./protocol { Layout }
import ./session { Session }

// The machine starts with these files, each a path and its contents.
pub fn with_tool(files: [(Str, [u8])], scene: fn()) {
  scenarios.run(main.main, autostart: false, files: files, scene)
}

pub fn make_link(target: Str, at: Str) {
  main_host()
    .run_function(
      () => file_details.make_symlink(system.any_path(target), system.any_path(at)) catch e {
        panic("{e}")
      }
    )
}

pub fn set_mode(path: Str, mode: u32) {
  main_host()
    .run_function(() => file_details.chmod(system.any_path(path), mode) catch e { panic("{e}") })
}

// A form as a reader of the JSON finds it.
pub data JsonForm {
  number: Int,
  key: Text,
  time: Text?,
  is_flagged: Bool,
  wrote_unlisted_field: Bool,
  has_unlisted_irregularity: Bool,
  screen: List<Text>,
  fields: List<ListedField>,
}

pub JsonForm is json.Json

// Makes one disk call fail, after `call` others have passed.
pub fn run_with_failure(arguments: Str, call: Int) -> CommandResult {
  main_host().edit_disk(disk => { disk.failing_calls = [call] })
  result = run_command(arguments)
  main_host().edit_disk(disk => { disk.failing_calls = [] })
  result
}

// A CSV output that has these rows.
pub fn sheet(rows: [Str]) -> Text {
  "path,form,time,key,flagged,row,column,label,status,displayed,entered,submitted,remarks\n"
    + rows.map(line => "{line}\n").join("")
}

pub fn expect_rows(path: Str, input: Str, exit_code: Int, rows: [Str]) {
  with_tool([], () => {
    if path != "-" { write_file(path, input) }
    result = run_command("'{path}' --format csv", input: input)
    expect result.stdout == sheet(rows) and result.exit_code == exit_code
  })
}

// The forms that these records give, on a screen that starts blank.
pub fn replayed(layout: Layout, records: Str) -> List<Form> {
  var replay = Session.new(layout)
  records.lines().filter_map(line => replay.read_line(line))
}
