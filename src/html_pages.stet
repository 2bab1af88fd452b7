// Writes forms as one HTML document that needs no other file and no script.
import markup
import ./form { Form, Glyph, Ink, ListedField }
import ./picture
import ./wording

const style: Html = embed "style.html"

pub fn opening(title: Str) -> Html {
  """
    <!doctype html>
    <meta charset="utf-8">
    <meta name="viewport" content="width=device-width, initial-scale=1">
    <title>{title}</title>
    {style}
    <h1>{title}</h1>
    <p>On each screen: protected text, <span class="input">the host's text in an input field</span>,
    <span class="entered">entered on this form</span>,
    <span class="carried">entered on an earlier form</span>.</p>

    """
}

pub fn session_heading(text: Str) -> Html { "<h1><code>{text}</code></h1>\n" }

pub fn page(submitted: Form, id_prefix: Str = "") -> Html {
  flagged: Html = if submitted.is_flagged() { " <span class='flag'>FLAGGED</span>" } else { "" }
  var unlisted = List<Html>()
  for message in wording.unlisted_flags(submitted) {
    unlisted.push("<p class='flag'>FLAG: {message}</p>")
  }

  """
    <section id="{id_prefix}form-{submitted.number}">
    <h2>{wording.heading(submitted)}{flagged}</h2>
    <pre>
    {submitted.rows.map(screen_row)}</pre>
    <table>
    <thead><tr><th>Row, column</th><th>Label</th><th>Status</th><th>Displayed</th><th>Entered</th><th>Remarks</th></tr></thead>
    <tbody>
    {submitted.fields.map(table_row)}</tbody>
    </table>{unlisted}
    </section>

    """
}

pub fn closing_line(text: Str, is_complete: Bool) -> Html {
  if is_complete { return "<p>{text}</p>\n" }
  "<p class='damaged'>{text}</p>\n"
}

fn screen_row(glyphs: List<Glyph>) -> Html {
  runs = glyphs.chunks_by(glyph => glyph.ink).map(run => inked(picture.glyph_text(run), run[0].ink))
  "{runs}\n"
}

fn inked(text: Str, ink: Ink) -> Html {
  match ink {
    :fixed => "{text}"
    :input => "<span class='input'>{text}</span>"
    :entered => "<span class='entered'>{text}</span>"
    :carried => "<span class='carried'>{text}</span>"
  }
}

// A value is always in one piece, so that a search finds it even where the screen splits it.
fn table_row(field: ListedField) -> Html {
  var remarks = List<Html>()
  for remark in wording.remarks_on(field) { remarks.push("<p>{remark}</p>") }
  for flag in field.flags {
    remarks.push(
      "<p class='flag'>FLAG: <code>{flag.text}</code> at {flag.row},{flag.column}: {flag.kind.message}</p>"
    )
  }

  entered: Html = if field.entered is some(text) {
    "<code class='entered'>{text}</code>"
  } else {
    ""
  }

  """
    <tr><td>{field.row},{field.column}</td><td>{field.label else ""}</td><td>{field.status.name}</td>
    <td><code>{field.displayed}</code></td><td>{entered}</td><td>{remarks}</td></tr>

    """
}
