# Notes

## Open questions
None.

## Rules that must always hold
1. Nothing that a write leaves in a hidden field, or that a reply addresses to one, appears in any
   output, or in any message. No output, message or exit code tells anything of a reply's entries in
   hidden input fields, except whether at least one was irregular. A damage message still gives
   its line's number and the kind of fault.
2. A field that the terminal didn't return keeps what it held.
3. A returned field holds just what was returned, so one that's returned empty is cleared.
4. A reply that writes into a protected field is flagged, and doesn't change that field.
5. A field that runs past the end of the screen is one whole field.
6. What the host displayed is never passed off as the clerk's entry, nor the other way round.
7. A damaged session never passes for a complete one.
8. A reply that would be flagged in a visible field is flagged in a hidden one too.
9. A search that says it's complete has read every file to its end, and gives every matching form
   once, and no other.
10. Each form that a search gives is exactly as recovering its session alone gives it.
11. No condition of a search can tell more about hidden or withheld text than recovering the session does.
12. A CSV reader finds thirteen cells in every row, whatever the text or path.
13. Each field's values in the CSV are exactly those that the JSON gives.
14. The program reads only what its command line names, and what's below those folders. Below a PATH,
    no link is followed out of that PATH's folder.
15. `--out` never replaces a file that has a session's header.
16. A value is said to be the clerk's earlier entry only if it's exactly what the clerk entered.
17. Every form comes from one version of its file, within the limit that README.md gives.

## Other rules
- The session format is this project's own. It has no checksum, so damage that leaves a valid session
  isn't noticed.
- Every reply makes a form. A screen that was painted but never answered makes none.
- CLEAR's form shows the screen just before it was blanked.
- A screen with no fields is one input field, which starts at row 1, column 1.
- A field of size 0 can't be returned, so as an input field it's always `kept`. The position where it
  would start holds the next field's attribute, and an entry that's addressed there is that field's.
- Whether text is hidden is settled when each host write ends, so text that one write both hides and
  uncovers is shown. So is text that the host or the clerk later puts in a visible field, even if it's
  the same as a secret.
- Text that a later write uncovers stays withheld, and its field says so. But whatever the terminal
  returns for a field that's visible by then is shown.
- A hidden field's size is no secret. It leaves a blank gap, as it did on the terminal.
- A write into a protected field is flagged even if it's empty or changes nothing. If the field is
  hidden too, the form is flagged, with no position or text.
- A flag quotes a misaddressed entry as far as it lies in the visible field that it's addressed to.
  The position of the `field` order is that field's, so a quote from there can be its size plus one.
- Three other things are flagged in a visible input field. Text that isn't addressed to the field's
  start isn't applied. Text that's too long is cut, and the excess isn't shown, since it might belong
  to a hidden field. If a field is returned twice, the last value stands and the flag gives the other.
- In hidden input fields, those three give their form one notice, however many there are. It has no
  position, label, text, length or count, and doesn't say which happened. It follows the field list,
  and any notice of a write into a protected hidden field.
- All of a returned value counts as the clerk's, even a part that the host had filled in. On later
  forms it's still the clerk's, until the host paints over it.
- An entry that was too long is what its form lists as entered, so being cut doesn't make it reworked.
  Nor does moving or changing the fields around it, so long as it's still one field's whole value.
- Fields are listed by where they start. A blank protected field isn't listed, unless it's flagged
  or partly withheld.
- A listed value keeps its spaces. Empty positions are dropped at its ends, and are spaces inside it.
- An input field's label is a guess: the text of the protected field just before it on the same row.
  In the text pages' lists, a label's `"` is written as `'`, so that it can't pass for a value.
- Each Unicode code point takes one position, and quoted text can't have control characters.
- Times are shown in UTC.
- Reading stops at the first damaged line, since it's then unknown which fields are hidden. The
  record that has that line is dropped. A message gives the line's number, and never its text.
- A file is being read from when it's opened until its last form has been passed on to the output. A
  change in that time is a failed read even if the session is also damaged.
- `--out` may make a new file whose name ends in `.session`. If it names a link, the names of the link
  and of its target both count. Text pages whose title is itself a valid header count as a session.
- A descriptor such as `--out /dev/stdout` is refused only if its file is a session or is being read.

CSV:
- Damage adds a last row with only `path` and `remarks`: `INCOMPLETE: the session is damaged at line …`.
  A search ends with such a row for each gap, as `NOT FULLY SEARCHED: ` and the reason. Neither has totals.
- A flag's text in `remarks` is quoted as in the text pages, before the cell itself is quoted.

Searching:
- `search` is the command only as the first operand. A session with that name is given as `./search`.
- Two paths reach the same file if they lead to it by any spelling, symbolic link or hard link. A copy
  is another file. A folder that can't be read is likewise one gap, however often it's reached.
- A PATH that's a link to a folder is followed. Below a folder, only a link to a file inside that PATH
  is. A link that leads out, is broken or loops is a file of its own that `can't be read`, whatever its name.
  That's so even if it leads to a folder, comes back in by way of `..`, or another PATH reaches its target.
- A path is shown as its PATH was typed, then a `/` unless that ends with one, and the names below it.
- Below a folder, a pipe or a device whose name ends in `.session` is a file that `can't be read`.
  A pipe that's given as a PATH is read. A PATH that's a broken link doesn't exist.
- A folder that can't be listed is a gap, in the place of its own path, and isn't counted as a file. So
  is one with a name that can't be looked up, though the rest of it is searched.
- A file is `not a session` if it has no valid header, as when it's empty. If a read fails partway, the
  forms before it are searched, and the file `can't be read`.
- In a path, a control character is any that a session's quoted text can't have. That includes marks
  that change the direction of text. The JSON's paths keep them, and have `?` just for invalid bytes.
- T is the argument after its option, even if it starts with a dash. Each T may be met by a different
  value. Titles, keys, remarks and the wording of flags aren't searched.
- If `--from` or `--to` is repeated, the last one counts, as for `--format`.
- The files are listed before anything is written, so a new `--out` in a searched folder isn't searched.
