// Draws a form's screen as its reply left it.
import ./buffer
import ./field { Cell, Field }
import ./form { Glyph, Ink }
import ./form_spec { depicts, glyph_at, is_drawn }
import ./outcome { Outcome }
import ./protocol { Layout }

// Attributes and hidden fields are left blank, as they were on the terminal.
pub fn draw(layout: Layout, outcomes: [Outcome], number: Int) -> List<List<Glyph>> {
  proved require every changed in outcomes { buffer.fits(changed.after, layout.size()) }
  claim every at in 0..layout.size() {
    glyph_at(result, at, layout) is some(glyph)
      and is_drawn(glyph, at, outcomes, layout.size(), number)
  }

  size = layout.size()
  var glyphs = List.filled(size, Glyph {})
  for done, changed in outcomes {
    invariant every at in 0..size { is_drawn(glyphs[at], at, outcomes[..done], size, number) }

    field = changed.after
    spec before = glyphs
    for offset, cell in field.cells {
      invariant every at in 0..size {
        if field.offset_of(at, size) < offset {
          depicts(glyphs[at], buffer.slot_of(field, at, size), number)
        } else {
          glyphs[at] == before[at]
        }
      }

      glyphs[(field.start + offset) % size] = Glyph {
        character: cell.shown(),
        ink: ink_of(cell, field, number),
      }
    }
  }

  in_rows(glyphs, layout)
}

fn ink_of(cell: Cell, field: Field, number: Int) -> Ink {
  if cell.typed_on() is some(form) {
    return if form == number { :entered } else { :carried }
  }

  if field.attribute.is_protected { :fixed } else { :input }
}

fn in_rows(glyphs: [Glyph], layout: Layout) -> List<List<Glyph>> {
  require glyphs.size == layout.size()
  claim every at in 0..glyphs.size { glyph_at(result, at, layout) == glyphs[at] }

  width = layout.columns
  List.filled_by(layout.rows, row => copy glyphs[row * width..(row + 1) * width])
}

pub fn glyph_text(glyphs: [Glyph]) -> Text { Text.from_chars(glyphs.map(glyph => glyph.character)) }
