// Draws a form's screen as its reply left it.
import ./buffer
import ./field { Cell, Field }
import ./form { Glyph, Ink }
import ./form_spec { depicts, glyph_at, is_drawn }
import ./outcome { Outcome }
import ./protocol { Layout }

// Attributes and hidden fields are left blank, as they were on the terminal.
pub fn draw(layout: Layout, outcomes: [Outcome], this_form: Int) -> List<List<Glyph>> {
  proved require every changed in outcomes { buffer.fits(changed.after, layout.size()) }
  claim every at in 0..layout.size() {
    glyph_at(result, at, layout) is some(glyph)
      and is_drawn(glyph, at, outcomes, layout.size(), this_form)
  }

  size = layout.size()
  var glyphs = List.filled(size, Glyph {})
  for done, changed in outcomes {
    invariant every at in 0..size { is_drawn(glyphs[at], at, outcomes[..done], size, this_form) }

    field = changed.after
    spec before = glyphs
    for offset, cell in field.cells {
      invariant every at in 0..size {
        if field.offset_of(at, size) < offset {
          depicts(glyphs[at], buffer.slot_of(field, at, size), this_form)
        } else {
          glyphs[at] == before[at]
        }
      }

      glyphs[(field.start + offset) % size] = Glyph {
        character: cell.shown(),
        ink: ink_of(cell, field, this_form),
      }
    }
  }

  in_rows(glyphs, layout)
}

fn ink_of(cell: Cell, field: Field, this_form: Int) -> Ink {
  if cell.typed_on() is some(form) {
    return if form == this_form { :entered } else { :carried }
  }

  if field.attribute.is_protected { :fixed } else { :input }
}

fn in_rows(glyphs: [Glyph], layout: Layout) -> List<List<Glyph>> {
  require glyphs.size == layout.size()
  claim every at in 0..glyphs.size { glyph_at(result, at, layout) == glyphs[at] }

  width = layout.columns
  List.filled_by(layout.rows, row => copy glyphs[row * width..(row + 1) * width])
}

pub fn glyph_text(glyphs: [Glyph]) -> Text { Text.from_chars(glyphs.map(glyph => glyph.character)) }
