// Tests the text, HTML and JSON. Generated sessions are replayed beside a model of a terminal.
import json
import system
import server/scenarios { run_command }
import ./ending { Damage }
import ./findings { Gap }
import ./form { Glyph, Ink, ListedField }
import ./helpers { JsonForm, replayed, with_tool }
import ./protocol { Layout }
import ./samples { Pieces, recordings, spelled }
import ./session { Session }
import ./terminal_model { Model, Shape, Step, quoted }

// Each format has to put the form's values and flags where a reader will look for them.
fn expect_listed(submitted: Form) {
  flag_count = submitted.fields.sum(field => field.flags.size)
    + [submitted.wrote_unlisted_field, submitted.has_unlisted_irregularity].count(is_set => is_set)
  expect json.decode<JsonForm>(Format.json.form(submitted, "-")) == JsonForm {
    number: submitted.number,
    key: submitted.key,
    time: submitted.time.map(sent => "{sent}"),
    is_flagged: flag_count > 0,
    wrote_unlisted_field: submitted.wrote_unlisted_field,
    has_unlisted_irregularity: submitted.has_unlisted_irregularity,
    screen: submitted.rows.map(row => Text.from_chars(row.map(glyph => glyph.character))),
    fields: submitted.fields,
  }

  text = Format.text.form(submitted, "-")
  html = Format.html.form(submitted, "-")
  for page in [text, html] {
    expect page.contains("Form {submitted.number}, sent with {submitted.key}")
    expect page.count("FLAG:") == flag_count and page.contains("FLAGGED") == (flag_count > 0)
    expect page.count("wraps past") == submitted.fields.count(field => field.wraps)
    expect page.count("is withheld") == submitted.fields.count(field => field.is_partly_withheld)
    expect page.count("entry from form") == submitted.fields.sum(field => field.carried_from.size)
  }

  for field in submitted.fields {
    place = "{field.row},{field.column}"
    line = text.lines().first_where(found => found.starts_with("  {place} ")) else panic("unlisted")
    expect line.contains(" {field.status.name} ") and line.split('"').get(1) == field.submitted
    expect line.contains("(was \"{field.displayed}\"")
      == (field.entered is not none and field.displayed != "")

    entered = if field.entered is some(typed) { "<code class='entered'>{typed}</code>" } else { "" }
    expect html.contains(
      "<td>{place}</td><td>{field.label else ""}</td><td>{field.status.name}</td>\n"
        + "<td><code>{field.displayed}</code></td><td>{entered}</td>"
    )
  }
}

// Reads the characters, and the ink of each, back from a row of an HTML screen.
fn html_glyphs(row: Str) -> List<Glyph> {
  row.split('<').list().flat_map(piece => {
    (tag, after) = piece.cut('>')
    ink = Ink.all.first_where(one => tag == "span class='{one.name}'") else Ink.fixed
    (after else tag).chars.map(character => Glyph { character, ink })
  })
}

// Each page has to show the whole screen, and mark what the clerk entered on it.
fn expect_pictured(submitted: Form) {
  document = Format.html.form(submitted, "-")
  [_, html, _] = document.split_text("pre>").list() else panic("one screen")
  expect html.trim_prefix("\n").trim_suffix("</").lines().map(row => html_glyphs(row))
    == submitted.rows

  page = Format.text.form(submitted, "-")
  text = page.lines().filter(line => line.ends_with("|"))
  expect text.size == submitted.rows.size
  for index, row in submitted.rows {
    mark = if row.any(glyph => glyph.ink is :entered) { "*" } else { " " }
    characters = Text.from_chars(row.map(glyph => glyph.character))
    expect text[index] == "  {index + 1}{mark}|{characters}|"
  }
}

test "every form matches the model's, and no format shows a secret" (
  shape: Shape,
  steps: List<Step>,
) {
  var model = Model.new(shape)
  var replay = Session.new(Layout { rows: shape.rows, columns: shape.columns })
  for step in steps + [Step.enter([])] {
    earlier = model.forms.size
    model.take_step(step)
    made = replace(edit model.lines, []).filter_map(line => replay.read_line(line))
    expect made == model.forms[earlier..]

    for submitted in made {
      expect_listed(submitted)
      expect_pictured(submitted)
      for format in Format.all {
        expect not format.form(submitted, "-").chars.any(character => model.secrets.has(character))
      }
    }
  }
}

fn only_form(layout: Layout, records: Str) -> Form {
  [only] = replayed(layout, records) else panic("one form")
  only
}

fn listed_line(page: Str, field: ListedField) -> Text {
  place = "  {field.row},{field.column} "
  page.lines().first_where(line => line.starts_with(place)) else panic("unlisted")
}

test "a label's quotation marks don't pass the host's text off as the clerk's" {
  submitted = only_form(Layout { rows: 1, columns: 20 }, """
    host erase
      field protected "Type ""YES"" or not" field input
    end
    reply ENTER
      at 1 20 ""
    end
    """)
  expect listed_line(Format.text.form(submitted, "-"), submitted.fields[1])
    == `  1,20   cleared   Type 'YES' or not ""`
}

fn as_html(pieces: Pieces) -> Text { pieces.map(piece => piece.html).join("") }

// What a reader finds between quotation marks, taking two in a row as one.
fn quoted_parts(line: Str) -> List<Text> {
  var found = List<Text>()
  parts = line.split('"').list()
  for index in 1..parts.size by 2 {
    if index > 1 and parts[index - 1] == "" {
      found[found.size - 1].add(`"` + parts[index])
    } else {
      found.push(parts[index])
    }
  }

  found
}

test "whatever is on the screen, each format's list gives back a field's exact values" (
  label: Pieces,
  displayed: Pieces,
  entered: Pieces?,
) {
  entry = if entered is some(typed) { "at 1 41 {quoted(spelled(typed))}" } else { "" }
  submitted = only_form(Layout { rows: 1, columns: 80 }, """
    host erase
      field protected {quoted(spelled(label))} at 1 40 field input {quoted(spelled(displayed))}
    end
    reply ENTER
      {entry}
    end
    """)
  field = submitted.fields.last() else panic("an input field is always listed")
  value = spelled(entered else displayed)

  var values: List<Text> = [value]
  if entered is not none and not displayed.is_empty() { values.push(spelled(displayed)) }
  expect quoted_parts(listed_line(Format.text.form(submitted, "-"), field)) == values

  cell = if entered is some(typed) { "<code class='entered'>{as_html(typed)}</code>" } else { "" }
  expect Format.html.form(submitted, "-")
    .contains("<td><code>{as_html(displayed)}</code></td><td>{cell}</td>")

  decoded =
    json.decode<JsonForm>(Format.json.form(submitted, "-")).fields.last() else panic("unlisted")
  expect (decoded.displayed, decoded.entered, decoded.submitted)
    == (spelled(displayed), entered.map(spelled), value)
  is_blank = label.all(piece => piece is :space | :order_mark)
  expect (decoded.label else "") == if is_blank { "" } else { spelled(label).trim() }
}

test "the HTML marks who wrote what, and lists a wrapped value whole" with scenarios {
  with_tool(recordings, () => {
    html = run_command("transfer --format html").stdout
    expect html.contains("From       <span class='input'>114-20931  </span>")
    expect html.contains("<span class='entered'>7200.00</span>")
    expect html.contains("<span class='carried'>7200.00</span>")
    expect html.contains("<code class='entered'>Deposit for 12 Quayside Terrace</code>")
    expect html.contains("<td>cleared</td>\n<td><code>SAME DAY</code></td>")
    expect html.contains("FLAG: <code>Daily limit 9000.00</code> at 7,4")
    expect html.count("FLAGGED") == 1 and html.ends_with("3 forms, 1 flagged.</p>\n")
  })
}

const fees_html: Str = embed "golden/fees.html"

test "the HTML of a flagged session is exactly as expected" with scenarios {
  input = """
    session 1 20 "Fees & <dues>"
    host erase
      field protected "To" field input at 1 12 field input hidden at 1 16 field protected "Max"
    end
    reply ENTER 1998-03-02T09:15:40Z
      at 1 5 "A&B"
      at 1 13 "492"
    end
    reply PF5
      at 1 17 "<9>"
      at 1 13 "4921"
    end
    end session
    """
  with_tool([], () => {
    result = run_command("- --format html", input: input)
    expect result.stdout == fees_html and result.exit_code == 1
  })
}

test "a session can't put markup in the HTML" with scenarios {
  input = """
    session 1 20 "<b>"
    host erase
      field protected "<b>" field input "<b>"
    end
    reply ENTER
      at 1 2 "<b>" at 1 6 "<b>"
    end
    """
  with_tool([], () => {
    html = run_command("- -f html", input: input).stdout
    expect not html.contains("<b>") and html.count("&lt;b&gt;") == 9
    expect html.contains("<p class='damaged'>INCOMPLETE")
  })
}

test "the JSON tells an unreturned field from a cleared one, and says if it's incomplete"
    with scenarios {
  input = """
    session 1 6
    host erase
      field input "a" field input "b" field protected "c"
    end
    reply PF2
      at 1 4 "" at 1 6 "d"
    end
    """
  expected: List<Text> = [
    `{"type":"session","title":null,"rows":1,"columns":6}`,
    `{"type":"form","number":1,"key":"PF2","time":null,"is_flagged":true,`
      + `"wrote_unlisted_field":false,"has_unlisted_irregularity":false,`
      + `"screen":[" a   c"],"fields":[`
      + `{"row":1,"column":2,"size":1,"wraps":false,"label":null,"status":"kept","displayed":"a",`
      + `"carried_from":[],"is_reworked":false,"is_partly_withheld":false,"entered":null,"submitted":"a","flags":[]},`
      + `{"row":1,"column":4,"size":1,"wraps":false,"label":null,"status":"cleared","displayed":"b",`
      + `"carried_from":[],"is_reworked":false,"is_partly_withheld":false,"entered":"","submitted":"","flags":[]},`
      + `{"row":1,"column":6,"size":1,"wraps":false,"label":null,"status":"displayed","displayed":"c",`
      + `"carried_from":[],"is_reworked":false,"is_partly_withheld":false,"entered":null,"submitted":"c",`
      + `"flags":[{"kind":"protected_write","row":1,"column":6,"text":"d"}]}]}`,
    `{"type":"end","forms":1,"flagged":1,"is_complete":false,`
      + `"damage":"line 8: the file ends before `
      + "`end session`"
      + `"}`,
  ]
  with_tool([], () => {
    expect run_command("- -f json", input: input).stdout == expected.join("\n") + "\n"
  })
}

test "the JSON of a whole session has its title and times, and says that it's complete"
    with scenarios {
  with_tool(recordings, () => {
    lines = run_command("transfer -f json").stdout.lines().map(line => "{line}")
    expect lines.size == 5
    expect lines[0]
      == `{"type":"session","title":"Harbour Savings, branch 114, terminal 7","rows":10,"columns":52}`
    expect lines[3].starts_with(
      `{"type":"form","number":3,"key":"PF5","time":"1998-03-02T09:16:22Z",`
    )
    expect lines[4] == `{"type":"end","forms":3,"flagged":1,"is_complete":true,"damage":null}`
  })
}

test "a search names a session by its path, and by its title if it has one" {
  layout = Layout { rows: 2, columns: 20 }
  titled = Header { layout, title: `Branch "B"` }
  expect Format.text.found_session("a/B", titled) == "\n" + `Session "a/B" "Branch ""B"""` + "\n"
  expect Format.text.found_session("a", Header { layout, title: "" }) == "\nSession \"a\" \"\"\n"
  expect Format.text.found_session("a", Header { layout, title: none }) == "\nSession \"a\"\n"
}

test "a path can't add a line or markup to any format" {
  path = system.decode_file_name(concat(["é\"<b>\n\u{1b}", [0xe2, 0x82], "\\"]))
  header = Header { layout: Layout { rows: 1, columns: 2 }, title: none }
  found = Findings { gaps: [Gap { path, reason: :unreadable }] }
  (format, shown) = each(
    (Format.text, `"é""<b>????\"`),
    (Format.html, `&quot;é&quot;&quot;&lt;b&gt;????\&quot;`),
    (Format.json, `"path":"é\"<b>\n\u001b??\\",`),
  )

  expect format.found_session(path, header).contains(shown)
  expect format.search_closing(found).contains(shown)
}

test "a search closes with its gaps, and says that it's complete only if it has none" {
  whole = Findings { files: 20_000, forms: 40, matches: 1 }
  counts = "files 20000, forms 40, matches 1."
  members = `{"type":"search_end","files":20000,"forms":40,"matches":1,"is_complete":`
  expect Format.text.search_closing(whole) == "\nEnd of search: {counts}\n"
  expect Format.html.search_closing(whole) == "<p>End of search: {counts}</p>\n"
  expect Format.json.search_closing(whole) == members + "true}\n"

  reason = "line 7: expected a row and a column that are on the screen"
  gap = Gap { path: "a", reason: :damaged(Damage { line: 7, problem: :bad_position }) }
  torn = Findings { ..whole, gaps: [gap] }
  expect Format.text.search_closing(torn)
    == "\nNOT FULLY SEARCHED \"a\": {reason}\nINCOMPLETE search: {counts}\n"
  expect Format.html.search_closing(torn)
    == "<p class='damaged'>NOT FULLY SEARCHED &quot;a&quot;: {reason}</p>\n"
      + "<p class='damaged'>INCOMPLETE search: {counts}</p>\n"
  expect Format.json.search_closing(torn)
    == `{"type":"gap","path":"a","reason":"` + "{reason}\"}\n{members}false}\n"
}
