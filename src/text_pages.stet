// Writes forms as plain text, for a terminal, a printer or grep.
import ./form { Form, ListedField }
import ./picture
import ./wording

pub fn opening(title: Str) -> Text {
  "{title}\nA * marks each row in which the clerk entered text on that form.\n"
}

pub fn page(submitted: Form) -> Text {
  var text =
    "\n{wording.heading(submitted)}{if submitted.is_flagged() { " - FLAGGED" } else { "" }}\n"
  text.add(framed_screen(submitted))
  for field in submitted.fields { text.add(listing(field)) }
  for message in wording.unlisted_flags(submitted) { text.add("  FLAG: {message}\n") }
  text
}

fn framed_screen(submitted: Form) -> Text {
  width = max("{submitted.rows.size}".size, 3)
  border = "{" ".repeat(width)} +{"-".repeat(submitted.rows[0].size)}+\n"
  var text = copy border
  for index, row in submitted.rows {
    mark = if row.any(glyph => glyph.ink is :entered) { "*" } else { " " }
    text.add("{"{index + 1}".pad_start(width)}{mark}|{picture.glyph_text(row)}|\n")
  }

  text + border
}

// A value is always on one line, so that a search finds it even where the screen splits it.
fn listing(field: ListedField) -> Text {
  place = "{field.row},{field.column}".pad_end(6)

  // Only values go between quotation marks, so a label can't pass for one.
  label = if field.label is some(name) { name.replace("\"", "'") + " " } else { "" }
  var remarks = wording.remarks_on(field)
  if field.entered is not none and not field.displayed.is_empty() {
    remarks.insert(0, "was {wording.quote(field.displayed)}")
  }

  var text = "  {place} {field.status.name.pad_end(9)} {label}{wording.quote(field.submitted)}"
  if not remarks.is_empty() { text.add(" ({remarks.join("; ")})") }
  text.push('\n')
  for flag in field.flags { text.add("         {wording.flag_line(flag)}\n") }
  text
}
