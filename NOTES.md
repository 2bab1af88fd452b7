# Notes

## Open questions
- **May a damage message still give its line's number and the kind of fault?** The number counts any
  lines that hidden entries took up before it, and the fault may be in a hidden entry, such as a control
  character. Strictly, that's more than rule 1 allows. But a session with no irregular hidden entry also
  has to keep the output that it had, so the messages are unchanged. They tell no text and no length.

## Rules that must always hold
1. Nothing that a write leaves in a hidden field, or that a reply addresses to one, appears in any
   output, or in any message. No output, message or exit code tells anything of a reply's entries in
   hidden input fields, except whether at least one was irregular (but see the open question).
2. A field that the terminal didn't return keeps what it held.
3. A returned field holds just what was returned, so one that's returned empty is cleared.
4. A reply that writes into a protected field is flagged, and doesn't change that field.
5. A field that runs past the end of the screen is one whole field.
6. What the host displayed is never passed off as the clerk's entry, nor the other way round.
7. A damaged session never passes for a complete one.
8. A reply that would be flagged in a visible field is flagged in a hidden one too.

## Other rules
- The session format is this project's own. It has no checksum, so damage that leaves a valid session
  isn't noticed.
- Every reply makes a form. A screen that was painted but never answered makes none.
- CLEAR's form shows the screen just before it was blanked.
- A screen with no fields is one input field, which starts at row 1, column 1.
- A field of size 0 can't be returned, so as an input field it's always `kept`. The position where it
  would start holds the next field's attribute, and an entry that's addressed there is that field's.
- Whether text is hidden is settled when each host write ends, so text that one write both hides and
  uncovers is shown. So is text that the host or the clerk later puts in a visible field, even if it's
  the same as a secret.
- Text that a later write uncovers stays withheld, and its field says so. But whatever the terminal
  returns for a field that's visible by then is shown.
- A hidden field's size is no secret. It leaves a blank gap, as it did on the terminal.
- A write into a protected field is flagged even if it's empty or changes nothing. If the field is
  hidden too, the form is flagged, with no position or text.
- A flag quotes a misaddressed entry as far as it lies in the visible field that it's addressed to.
- Three other things are flagged in a visible input field. Text that isn't addressed to the field's
  start isn't applied. Text that's too long is cut, and the excess isn't shown, since it might belong
  to a hidden field. If a field is returned twice, the last value stands and the flag gives the other.
- In hidden input fields, those three give their form one notice, however many there are. It has no
  position, label, text, length or count, and doesn't say which happened. It follows the field list,
  and any notice of a write into a protected hidden field.
- All of a returned value counts as the clerk's, even a part that the host had filled in. On later
  forms it's still the clerk's, until the host paints over it.
- Fields are listed by where they start. A blank protected field isn't listed, unless it's flagged
  or partly withheld.
- A listed value keeps its spaces. Empty positions are dropped at its ends, and are spaces inside it.
- An input field's label is a guess: the text of the protected field just before it on the same row.
  In the text pages' lists, a label's `"` is written as `'`, so that it can't pass for a value.
- Each Unicode code point takes one position, and quoted text can't have control characters.
- Times are shown in UTC.
- Reading stops at the first damaged line, since it's then unknown which fields are hidden. The
  record that has that line is dropped. A message gives the line's number, and never its text.
- `--out` replaces an existing file, but never the session that's being read. A pipe doesn't say which
  file feeds it, so piped input never replaces a session with the same screen size and title, or a
  file that can't be read. The shell's own `>` and `>>` aren't checked.
