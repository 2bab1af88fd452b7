// What a reply does to one visible field.
import ./field { Cell, Field }
import ./protocol { Entry, Position, ScreenSize }

// Something that a working terminal wouldn't have sent.
pub table Irregularity | message: Str {
  protected_write      | "the reply wrote into this protected field, which was left as it was"
  misplaced            | "the reply wrote somewhere other than the field's start, which wasn't applied"
  too_long             | "the reply ran past the end of the field, and the excess is left out"
  superseded           | "the reply returned this field again, and the later value stands"
}

// `text` is the part of the entry that lies inside the field. The rest is never kept, since it
// might have been meant for a hidden field.
pub data Flag { kind: Irregularity, at: Position, text: List<Char> }

// `entered` is none if the field wasn't returned, and empty if it was cleared.
pub data Outcome { before: Field, after: Field, entered: List<Char>?, flags: List<Flag> }

fn text_inside(field: Field, entry: Entry, screen_size: ScreenSize) -> [Char] {
  entry.text.first_items(max(field.cells.size - field.offset_of(entry.at, screen_size), 0))
}

fn irregularity(field: Field, entry: Entry, is_accepted: Bool) -> Irregularity? {
  if field.attribute.is_protected { return :protected_write }
  if not field.starts_at(entry.at) { return :misplaced }
  if not is_accepted { return :superseded }
  if entry.text.size > field.cells.size { :too_long } else { none }
}

fn typed_over(field: Field, text: [Char], form: Int) -> Field {
  cells = List.filled_by(field.cells.size, offset => {
    if offset < text.size { Cell.character(text[offset], :clerk(form)) } else { Cell.empty }
  })

  Field.new(field.start, field.attribute, cells)
}

// `entries` is the whole reply, in the order it was sent.
pub fn of(field: Field, entries: [Entry], screen_size: ScreenSize, form: Int) -> Outcome {
  accepted = entries.find_last_where(entry => {
    not field.attribute.is_protected and field.starts_at(entry.at)
  })

  var flags = List<Flag>()
  for index, entry in entries {
    if not field.covers(entry.at, screen_size) { continue }
    if irregularity(field, entry, accepted == index) is some(kind) {
      flags.push(Flag { kind, at: entry.at, text: text_inside(field, entry, screen_size) })
    }
  }

  index = accepted else return Outcome { before: field, after: field, entered: none, flags }
  entered = text_inside(field, entries[index], screen_size)
  Outcome { before: field, after: typed_over(field, entered, form), entered, flags }
}
