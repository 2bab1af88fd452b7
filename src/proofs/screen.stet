// Proves that a reply's entries in hidden fields change nothing but the two flags.
part of screen

// The replies have the same entries outside hidden fields. Inside them, they may have any number,
// at any positions and with any text, so long as they raise the same flags.
pub spec fn differ_only_in_secrets(screen: Screen, first: [Entry], second: [Entry]) -> Bool {
  (every entry in first + second { entry.at < screen.size })
    and first.filter(entry => not screen.hides(entry.at))
      == second.filter(entry => not screen.hides(entry.at))
    and screen.hides_protected_write(first) == screen.hides_protected_write(second)
    and screen.hides_irregular_input(first) == screen.hides_irregular_input(second)
}

proof fn visible_field_has_no_secrets(screen: Screen, field: Field, entries: [Entry]) {
  require screen.fields.has(field), not field.attribute.is_hidden
  require every entry in entries { entry.at < screen.size }
  claim outcome.addressed_to(field, entries, screen.size)
    == outcome.addressed_to(field, entries.filter(entry => not screen.hides(entry.at)), screen.size)

  if entries.size > 0 {
    visible_field_has_no_secrets(screen, field, entries[..entries.size - 1])
  }
}

pub proof fn secrets_change_no_submission(
  screen: Screen,
  first: [Entry],
  second: [Entry],
  this_form: Int,
) {
  require differ_only_in_secrets(screen, first, second)
  claim screen.submitted(first, this_form) == screen.submitted(second, this_form)

  prove every field in screen.fields {
    if not field.attribute.is_hidden {
      outcome.of(field, first, screen.size, this_form)
        == outcome.of(field, second, screen.size, this_form)
    }
  } by {
    visible_field_has_no_secrets(screen, field, first)
    visible_field_has_no_secrets(screen, field, second)
    outcome.ignores_other_entries(field, first, second, screen.size, this_form)
  }

  (one, one_told) = screen.submitted(first, this_form)
  (other, other_told) = screen.submitted(second, this_form)
  prove every index, changed in one_told.outcomes {
    changed.before == visible(screen.fields)[index] == other_told.outcomes[index].before
      and screen.fields.has(changed.before)
  }
}
