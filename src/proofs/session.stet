part of session

import ../form_spec

proof fn reads_as_typed(text: Str, field: Field, typed: [Char], this_form: Int) {
  require typed.size <= field.cells.size, outcome.holds_only(field, typed, this_form)
  require form_spec.reads_as(text, field.cells)
  claim form_spec.spells(text, typed)

  prove if typed.size > 0 { field.cells[0] is :character(_, _) }
}

proof fn listing_follows_reply(
  listed: ListedField,
  changed: Outcome,
  entries: [Entry],
  layout: Layout,
  this_form: Int,
) {
  require outcome.follows_rules(changed, entries, layout.size(), this_form)
  claim if form_spec.lists(listed, changed, layout) {
    reports(listed, changed.before, entries, layout)
  }

  if form_spec.lists(listed, changed, layout) and changed.entered is some(typed) {
    if entries.find_last_where(entry => entry.at == changed.before.start) is some(index) {
      reads_as_typed(listed.submitted, changed.after, typed, this_form)
    }
  }
}

proof fn picture_follows_screen(
  glyph: form.Glyph,
  at: protocol.Position,
  outcomes: [Outcome],
  after: Screen,
  this_form: Int,
) {
  require at < after.size, outcomes.map(changed => changed.after) == screen.visible(after.fields)
  require form_spec.is_drawn(glyph, at, outcomes, after.size, this_form)
  claim form_spec.depicts(glyph, after.slot(at), this_form)

  prove every changed in outcomes { after.fields.has(changed.after) }
}
