# Notes

## Open questions
- **What did the real captures look like?** SPEC.md asks for a simplified protocol and gives none,
  so the session format is this project's own. It follows the 3270's orders, written as text.
- **What if a reply writes into a field that's both protected and hidden?** It has to be flagged,
  and the field must never appear. The form gets a flag that gives no position and no text.
- **What if the host later uncovers a hidden field without repainting it?** A real terminal would
  then show the old contents. They stay out of the record, and the field says that some of it is
  withheld. This also loses a harmless label that was painted hidden and switched on later.

## Rules that must always hold
1. Nothing that was painted or typed in a hidden field appears in any output, or in any message.
2. A field that the terminal didn't return keeps what it held.
3. A returned field holds just what was returned, so one that's returned empty is cleared.
4. A reply that writes into a protected field is flagged, and doesn't change that field.
5. A field that runs past the end of the screen is one whole field.
6. What the host displayed is never passed off as the clerk's entry, nor the other way round.
7. A damaged session never passes for a complete one.
