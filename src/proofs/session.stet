part of session

proof fn reads_as_typed(text: Str, field: Field, typed: [Char], number: Int) {
  require typed.size <= field.cells.size, outcome.holds_only(field, typed, number)
  require form.reads_as(text, field.cells)
  claim form.spells(text, typed)

  codes = utf8_chars(text)
  prove if typed.size > 0 { field.cells[0] is :character(_, _) }
  prove (field.cells.find_where(cell => cell is :character(_, _)) else 0) == 0
  prove if typed.size > 0 { field.cells[typed.size - 1] is :character(_, _) }
  prove if codes.size > 0 { field.cells[codes.size - 1] is :character(_, _) }
  prove codes.size == typed.size
  prove every offset in 0..typed.size {
    field.cells[offset] is :character(_, _) and codes[offset] == Int(typed[offset])
  }
}

proof fn listing_follows_reply(
  listed: ListedField,
  changed: Outcome,
  entries: [Entry],
  layout: Layout,
  number: Int,
) {
  require outcome.follows_rules(changed, entries, layout.size(), number)
  claim if form.lists(listed, changed, layout) { reports(listed, changed.before, entries, layout) }

  if form.lists(listed, changed, layout) and changed.entered is some(typed) {
    if entries.find_last_where(entry => entry.at == changed.before.start) is some(index) {
      prove outcome.is_last_for(changed.before, entries, index)
      reads_as_typed(listed.submitted, changed.after, typed, number)
    }
  }
}
