# Notes

## Open questions
None.

## Rules that must always hold
1. Nothing that a write leaves in a hidden field, or that a reply addresses to one, appears in any
   output or message, and no condition of a search tells more of hidden or withheld text than
   recovering the session does. No output, message or exit code tells anything of a reply's entries in
   hidden input fields, except whether at least one was irregular. A damage message gives its line's
   number and the kind of fault, and never its text.
2. A field that the terminal didn't return keeps what it held. A returned one holds just what was
   returned, so one that's returned empty is cleared.
3. A reply that writes into a protected field is flagged, and doesn't change that field.
4. A reply that would be flagged in a visible field is flagged in a hidden one too.
5. A field that runs past the end of the screen is one whole field.
6. What the host displayed is never passed off as the clerk's entry, nor the other way round. So a value
   is said to be the clerk's earlier entry only if it's exactly what the clerk entered.
7. A damaged session never passes for a complete one.
8. Every form comes from one version of its file, within the limit that README.md gives.
9. Each form that a search gives is exactly as recovering its session alone gives it. A search that says
   it's complete has read every file to its end, and gives every matching form once, and no other.
10. Whatever the text or path, a CSV reader finds thirteen cells in every row, and each field's values
    there are exactly those that the JSON gives.
11. The program reads only standard input, what its command line names, and what's below those folders.
    Below a PATH, no link is followed out of that PATH's folder.
12. `--out` never replaces a file that has a session's header.

## Other rules
The screen:
- A screen with no fields is one input field, which starts at row 1, column 1.
- A field of size 0 can't be returned, so as an input field it's always `kept`. The position where it
  would start holds the next field's attribute, and an entry that's addressed there is that field's.
- Whether text is hidden is settled when each host write ends. Text that the host or the clerk later
  puts in a visible field is shown, even if it's the same as a secret.
- Each Unicode code point takes one position, and quoted text can't have control characters.

Forms:
- A screen that was painted but never answered makes no form.
- Times are shown in UTC.
- Fields are listed by where they start. A blank protected field is listed only if it's flagged or
  partly withheld. Unicode's spaces and zero-width characters, such as U+FEFF, count as blank.
- A listed value keeps its spaces. Empty positions are dropped at its ends, and are spaces inside it.
- An input field's label is a guess: the text of the protected field just before it on the same row,
  unless that's blank. In the text pages' lists, a label's `"` is written as `'`, so that it can't pass
  for a value.
- All of a returned value counts as the clerk's, even a part that the host had filled in. On later
  forms it's still the clerk's, until the host paints over it.
- An entry that was too long is what its form lists as entered, so being cut doesn't make it reworked.
  Nor does moving or changing the fields around it, so long as it's still one field's whole value.

Flags:
- A write into a protected field is flagged even if it's empty or changes nothing.
- Text that isn't addressed to an input field's start isn't applied. Text that's too long is cut, and the
  excess isn't shown, since it might belong to a hidden field. If a field is returned twice, the last
  value stands and the flag gives the other.
- Irregular entries in hidden input fields give their form one notice, however many there are. It has no
  label, length or count, and doesn't say what was wrong. It follows any notice of a write into a
  protected hidden field.
- In the CSV, a flag's text in `remarks` is quoted as in the text pages, before the cell itself is quoted.

Reading and saving:
- The record that has the first damaged line is dropped.
- A file is being read from when it's opened until its last form has been passed on to the output. A
  change in that time is a failed read even if the session is also damaged.
- `--out` may make a new file whose name ends in `.session`. If it names a link, the names of the link
  and of its target both count. Text pages whose title is itself a valid header count as a session.
- A descriptor such as `--out /dev/stdout` is refused only if its file is a session or is being read.
- If `--format`, `--from` or `--to` is repeated, the last one counts.

Searching:
- `search` is the command only as the first operand.
- Two paths reach the same file if they lead to it by any spelling, symbolic link or hard link. A copy
  is another file. A folder that can't be read is likewise one gap, however often it's reached.
- A PATH that's a link to a folder is followed, one that's a pipe is read, and one that's a broken link
  doesn't exist.
- A link that leads out of its PATH is a gap even if it leads to a folder, comes back in by way of `..`,
  or another PATH reaches its target.
- Below a folder, a pipe or a device whose name ends in `.session` is a file that `can't be read`.
- A folder that can't be listed is a gap, in the place of its own path, and isn't counted as a file. So
  is one with a name that can't be looked up, though the rest of it is searched.
- A file is `not a session` if it has no valid header, as when it's empty. If a read fails partway, the
  forms before it are searched, and the file `can't be read`.
- A path is shown as its PATH was typed, then a `/` unless that ends with one, and the names below it.
- In a path, a control character is any that a session's quoted text can't have. That includes marks
  that change the direction of text. The JSON's paths keep them, and have `?` just for invalid bytes.
- T is the argument after its option, even if it starts with a dash. Each T may be met by a different
  value. Titles, keys, remarks and the wording of flags aren't searched.
- The files are listed before anything is written, so a new `--out` in a searched folder isn't searched.
