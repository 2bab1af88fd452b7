// Writes the field lists as CSV, for a spreadsheet.
part proofs/csv_rows

import ./ending { Ending }
import ./findings { Gap }
import ./form { Form, ListedField }
import ./wording

pub const opening =
  "path,form,time,key,flagged,row,column,label,status,displayed,entered,submitted,remarks\n"

// A row has a path, these two groups of cells, and its remarks.
type FormCells = [Text; 4]
type FieldCells = [Text; 7]

const no_form: FormCells = ["", "", "", ""]
const no_field: FieldCells = ["", "", "", "", "", "", ""]

pub fn listing(submitted: Form, path: Str) -> Text {
  heading = form_cells(submitted)
  rows = submitted.fields.map(field => row(path, heading, field_cells(field), remarks_cell(field)))
    + wording.unlisted_flags(submitted)
      .map(message => row(path, heading, no_field, "FLAG: {message}"))
  if rows.is_empty() { row(path, heading, no_field, "") } else { rows.join("") }
}

// There's no line of totals, so without this row a damaged session would pass for a complete one.
pub fn closing(ending: Ending, path: Str) -> Text {
  damage = ending.damage else return ""
  row(path, no_form, no_field, wording.damage_notice(damage))
}

pub fn gap(missed: Gap) -> Text {
  row(missed.path, no_form, no_field, wording.gap_notice(missed.reason))
}

fn form_cells(submitted: Form) -> FormCells {
  sent = if submitted.time is some(moment) { "{moment}" } else { "" }
  ["{submitted.number}", sent, submitted.key, if submitted.is_flagged() { "yes" } else { "no" }]
}

fn field_cells(field: ListedField) -> FieldCells {
  [
    "{field.row}",
    "{field.column}",
    field.label else "",
    field.status.name,
    field.displayed,
    field.entered else "",
    field.submitted,
  ]
}

fn remarks_cell(field: ListedField) -> Text {
  (wording.remarks_on(field) + field.flags.map(wording.flag_line)).join("; ")
}

fn row(path: Str, heading: FormCells, values: FieldCells, remarks: Str) -> Text {
  // A reader finds one whole row, with just these thirteen cells.
  claim read_row(result).place is :ended and read_row(result).cells.size == 13
  claim read_row(result).cells[0] == wording.printable_path(path).bytes
  claim every index, cell in heading { read_row(result).cells[1 + index] == cell.bytes }
  claim every index, cell in values { read_row(result).cells[5 + index] == cell.bytes }
  claim read_row(result).cells[12] == remarks.bytes

  var cells: List<Text> = [wording.printable_path(path)]
  cells.extend(heading)
  cells.extend(values)
  cells.push(remarks)
  line_of(cells)
}

fn line_of(cells: [Text]) -> Text {
  require cells.size > 0
  claim read_row(result).place is :ended and read_row(result).cells == cells.map(cell => cell.bytes)

  written = cells.map(cell => escape(cell))
  proof reads_cells(cells, written)
  written.join(",") + "\n"
}

// The csv library would also quote a cell that starts with U+FEFF. Neither a session's text nor a
// printable path can have a line break, but a row stays whole without relying on that.
fn escape(cell: Str) -> Text {
  claim result == escaped(cell)

  if cell.bytes.any(byte => byte is ',' | '"' | '\r' | '\n') { wording.quote(cell) } else { cell }
}
