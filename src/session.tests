import ./form { ListedFlag }
import ./helpers { replayed }
import ./picture

fn forms(text: Str) -> List<Form> { replayed(Layout { rows: 3, columns: 12 }, text) }

fn screen_rows(page: Form) -> List<Text> { page.rows.map(row => picture.glyph_text(row)) }

const painting = """
  host erase
    at 1 4 field protected "To" field input "Bo" at 1 12 field protected
    at 2 1 field protected "PIN" field input hidden "0000" field protected
    at 3 1 field protected "Memo" field input
  end

  """

test "a form tells what was displayed from what was entered" {
  [only] = forms(painting + "reply ENTER\nat 3 7 \"rent due\"\nat 2 6 \"4921\"\nend")
    else panic("one form")
  expect screen_rows(only) == ["ue  To Bo   ", " PIN        ", " Memo rent d"]
  expect only.fields.map(field => (field.status, field.label else "", field.submitted)) == [
    (:displayed, "", "To"),
    (:kept, "To", "Bo"),
    (:displayed, "", "PIN"),
    (:displayed, "", "Memo"),
    (:entered, "Memo", "rent due"),
  ]
  expect only.fields[4] == ListedField {
    row: 3,
    column: 7,
    size: 9,
    wraps: true,
    label: "Memo",
    status: :entered,
    displayed: "",
    carried_from: [],
    is_reworked: false,
    is_partly_withheld: false,
    entered: "rent due",
    submitted: "rent due",
    flags: [],
  }

  expect not only.is_flagged()
}

test "an entry is carried to later forms as the clerk's, until it's cleared" {
  pages = forms(
    painting + "reply ENTER\nat 1 8 \"Al\"\nend\nreply PF1\nend\nreply ENTER\nat 1 8 \"\"\nend"
  )
  expect pages.map(page => page.rows[0][7].ink) == [:entered, :carried, :input]
  expect pages
      .map(page => page.fields[1])
      .map(to => (to.status, to.displayed, to.submitted, to.carried_from))
    == [(:entered, "Bo", "Al", []), (:kept, "Al", "Al", [1]), (:cleared, "Al", "", [1])]
}

test "a blank protected field is listed if it's flagged" {
  page = forms(painting + "reply ENTER\nat 2 11 \"x\"\nend")[0]
  expect page.is_flagged()
  expect page.fields[3].flags
    == [ListedFlag { kind: :protected_write, row: 2, column: 11, text: "x" }]
}

test "a label is on the same row, and isn't taken from beyond a hidden field" {
  orders = each(
    `"Far" at 2 1 field input`,
    `"Far" at 1 12 field input`,
    `"Far" field input hidden field input`,
  )
  page = forms("host erase\nfield protected {orders}\nend\nreply ENTER\nend")[0]
  expect page.fields.map(field => field.label) == [none, none]
}

test "CLEAR blanks the screen, which then takes input anywhere" {
  pages = forms(painting + "reply CLEAR\nend\nreply ENTER\nat 1 1 \"MENU\"\nend")
  expect screen_rows(pages[0])[0] == "    To Bo   "
  expect pages[1].fields.map(field => (field.size, field.displayed, field.submitted))
    == [(36, "", "MENU")]
}

test "a field of size 0 doesn't take an entry for the next field's attribute" {
  next = each("protected", "input", "input hidden")
  page = forms("host erase\nfield input field {next}\nend\nreply ENTER\nat 1 2 \"xy\"\nend")[0]
  empty = page.fields[0]
  expect empty.size == 0 and empty.status is :kept and empty.entered is none and empty.flags == []
  expect page.is_flagged() and page.has_unlisted_irregularity == (next == "input hidden")
}

test "a hidden field of size 0 answers only for an entry at its own attribute" {
  column = each(1, 2)
  painted = "host erase\nfield input hidden field input\nend\n"
  page = forms(painted + "reply ENTER\nat 1 {column} \"\"\nend")[0]
  expect page.has_unlisted_irregularity == (column == 1)
  expect page.fields[0].flags.is_empty() == (column == 1)
}
