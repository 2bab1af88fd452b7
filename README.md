# recover-forms

This command turns the recording of a block-terminal session into forms that people can read and search.
It's for a bank's retention unit, which has to keep the records of a retired terminal system.

A recording is hard to read by itself, because the host painted each screen in pieces, and the terminal
sent back only the fields that changed. recover-forms replays both sides. It writes each screen as it stood
when it was submitted, with a list of fields that tells what was displayed from what the clerk entered. It
leaves hidden fields out, and it flags a reply that writes into a protected field.

## Recovering a session

Build the program from the project's top folder, and give it a session file:

    stet release -o out/recover-forms
    out/recover-forms examples/payment.session

In that session, the host paints an account number and asks for an amount and a hidden PIN:

    session 3 24 "Branch 114"
    host erase
      at 1 1 field protected "From" field input "114-20931"
      at 2 1 field protected "Amount" field input
      at 3 1 field protected "PIN" field input hidden
    end
    reply ENTER 1998-03-02T09:15:40Z
      at 2 9 "7200.00"
      at 3 6 "4921"
    end
    end session

The command prints this. The account wasn't sent back, so it's `kept`, and the PIN is left out.

    Branch 114
    A * marks each row in which the clerk entered text on that form.

    Form 1, sent with ENTER at 1998-03-02T09:15:40Z
        +------------------------+
      1 | From 114-20931         |
      2*| Amount 7200.00         |
      3 | PIN                    |
        +------------------------+
      1,2    displayed "From"
      1,7    kept      From "114-20931"
      2,2    displayed "Amount"
      2,9    entered   Amount "7200.00"
      3,2    displayed "PIN"

    End of session: 1 form, 0 flagged.

[examples/transfer.session](examples/transfer.session) is a longer session, and
[examples/transfer.txt](examples/transfer.txt) has its pages. One of its forms is flagged, so the next two
commands exit with 1. `--format` chooses the output, `--out` saves it, and `-` reads standard input.

    out/recover-forms examples/transfer.session --format html --out /tmp/transfer.html
    out/recover-forms - --format json < examples/transfer.session

Before you pass an output on, read [Before you release a record](#before-you-release-a-record).

### Formats

| `--format` | Output |
|-|-|
| `text` (default) | Pages for a terminal, a printer or grep |
| `html` | One self-contained document, whose screens mark who wrote each character |
| `json` | One object on each line: a `session`, each `form`, and an `end`. A field has its `displayed`, `entered` (null if it wasn't returned) and `submitted` text |
| `csv` | The field lists alone, for a [spreadsheet](#spreadsheets) |

### Exit codes

| Exit code | Meaning |
|-|-|
| 0 | Every form was recovered |
| 1 | Every form was recovered, and some are flagged |
| 2 | The command line is wrong, the file isn't a session, `--out` is refused, or a read or a write failed |
| 3 | The session is damaged. The output has the forms before the damage, and says that it's incomplete |
| 141 | The output is a pipe that was closed early, as by `head` |

Except in CSV, an output's last line counts its forms, and says whether the session was complete. If
that line is missing, the run was cut short, as by a failed read.

## Reading a form

Each line of the field list gives a field's row and column, its status, its label if it has one, and its value.

| Status | Meaning |
|-|-|
| `displayed` | The field is protected, so the clerk couldn't change it |
| `kept` | The terminal didn't return this input field, so it has what it displayed |
| `entered` | The terminal returned this value |
| `cleared` | The terminal returned the field empty |

Each value is listed in one piece, so a search finds it even where the screen splits it. The text pages
double a quotation mark inside a value, so search for `""` there.

If a field displays exactly one whole entry from an earlier form, with every character still the
clerk's, it has the remark `showed the clerk's entry from form N`. If it displays any other text that the
clerk had a part in, the remark is `the host reworked the clerk's entry from form N`. That's so if the entry
was partly painted over, even with the same characters, or partly emptied or withheld, or was split, added
to or joined to another. In the JSON, `carried_from` has those forms, and `is_reworked` says which remark.

A form is flagged if its reply writes into a protected field, or has an *irregular* entry in an input
field: one that's too long, isn't addressed to the field's start, or returns the field again. If the
field is hidden, the flag is a line after the field list, with no position or text. In the JSON, those
two are the form's `wrote_unlisted_field` and `has_unlisted_irregularity`.

## Saving the output

Whether you recover or search, `--out FILE` saves a whole output or leaves FILE as it was. It refuses to
replace a file that has a session's header, has a name ending in `.session` in any case, can't be read, or
is one that the command reads. It looks before it writes, and again just before it replaces the file. Any
other file is replaced without a warning.

**A compressed session isn't recognized,** so `zcat s.gz | recover-forms - --out s.gz` destroys it. The
shell's own `>` and `>>` aren't checked either.

## Searching an archive

`search` recovers many sessions, and gives the forms that meet your conditions.

    out/recover-forms search PATH... [conditions] [--format NAME] [--out FILE]
    out/recover-forms search examples --text 114-20931 --from 1998-03-01 --to 1998-03-31

A PATH is a session file of any name, or a folder. A folder stands for every file below it whose name
ends in `.session`, in any case of A to Z, and in byte order of their paths. PATHs go in the order given,
and a file that's reached twice is searched once, under its first path. To recover a session that's named
`search`, write `./search`.

The program may read only standard input, what its command line names, and what's below those folders.
Below a PATH, a link is followed only to a file inside that same PATH. One that leads out, or can't be
followed, is a file that `can't be read`, whatever its name. To search its target, give that as a PATH.
Stet's runtime also reports the first such link on standard error, with advice for programmers that you
can ignore.

| A form has to meet all that are given | It does if |
|-|-|
| `--text T` | T is within one listed field's displayed, entered or submitted value, or one flag's quoted text |
| `--entered T` | T is within one value that was entered on that very form |
| `--from DAY`, `--to DAY` | Its time is on or after, or on or before, that UTC day. A form with no time meets both |
| `--flagged` | It's flagged |

`--text` and `--entered` may be repeated. T is literal, but for the case of A to Z, so a quotation mark
isn't doubled. Hidden and withheld text is never found.

Matching forms come whole, in order and with their own numbers, under `Session "PATH" "TITLE"`. A path
has `?` for each control character or invalid byte. Damage, a file that isn't a session, or a file or
folder that can't be read is a *gap*. So is a file that changes while it's read. The search goes on, and
lists the gaps after the matches:

    NOT FULLY SEARCHED "in/b.session": not a session
    INCOMPLETE search: files 3, forms 3, matches 2.

With no gap, the last line begins `End of search:`. It counts every file tried and every form recovered.
The HTML has the same contents. The JSON has a `session` with its `path` before each session's matching
forms, then each `gap`, and a `search_end`.

| Exit code | Meaning |
|-|-|
| 0 | The search is complete, even if nothing matched |
| 1 | It's complete, and a matching form is flagged |
| 2 | The command line is wrong, a PATH doesn't exist, there's nothing to search, `--out` is refused, or a write failed |
| 3 | There's a gap |

## Spreadsheets

`--format csv` writes the field lists of a session, or of a search, as a table.

    out/recover-forms examples/payment.session --format csv --out /tmp/payment.csv
    out/recover-forms search examples --flagged --format csv --out /tmp/flagged.csv

**Import the file as UTF-8, with every column as text.** Don't just open it. Values are never altered, so
a spreadsheet would turn `00450` into 450, and take `=====`, or anything else like it, for a formula to run.

    path,form,time,key,flagged,row,column,label,status,displayed,entered,submitted,remarks
    examples/payment.session,1,1998-03-02T09:15:40Z,ENTER,no,2,9,Amount,entered,,7200.00,7200.00,

Each listed field has a row, and there's no title, picture or line of totals. A cell is quoted only if it
has a comma or a quotation mark, which is doubled. Rows end with a line feed, and there's no byte order mark.

- `path` is the session's path as typed, or as the search found it, with `?` for each control character or
  invalid byte.
- `flagged` is the form's, as `yes` or `no`.
- The other cells up to `submitted` have the JSON's values. Null is empty, so go by `status` to tell a
  field that was `cleared` from one that was `kept`.
- `remarks` has the text pages' remarks, except `was …`, and then the field's flags, joined by `; `.
- A flag on a hidden field has its own row, with only the first five cells and `remarks`. A form that would
  have no row gets one with only the first five.

Damage, and each gap in a search, adds a row at the end with only `path` and `remarks`:

    torn.session,,,,,,,,,,,,INCOMPLETE: the session is damaged at line 4: a quotation mark isn't closed
    in/b.session,,,,,,,,,,,,NOT FULLY SEARCHED: not a session

If a run is cut short, as by a failed read, the rows that it printed don't show that. So check the exit
code, or use `--out`, which saves a whole output or nothing.

## Session files

A session is UTF-8 text, in a simplified protocol that's modeled on the IBM 3270's. The format is this
project's own. It has no checksum, so damage that leaves a valid session isn't noticed.

    session 24 80 "An optional title"   # rows and columns, for up to 16,384 positions
    host erase                          # or `host write`, which paints over what's there
      at 1 1 field protected "Payee" field input "unknown" at 1 30 field protected
      at 2 1 repeat "-" until 3 1
    end
    reply ENTER 1998-03-02T09:14:07Z    # the time is optional
      at 1 8 "Ann ""Nan"" Lee"          # one for each field that changed, at its first position
    end
    end session

The host's orders start at row 1, column 1, and the screen's last position is followed by its first.

| Order | What it does |
|-|-|
| `at ROW COLUMN` | Moves there |
| `"text"` | Paints a character in each position. `""` inside it stands for a quotation mark |
| `repeat "c" until ROW COLUMN` | Paints c up to that position, but not in it, or over the whole screen if it's there already. `repeat ""` empties the positions |
| `field input`, `field protected` | Takes up one blank position, and starts a field that runs to the next such order's position. Add `hidden` to hide the field. Painting over that position removes it |

A reply's key is ENTER or PF1 to PF24, or else PA1 to PA3 or CLEAR, which return no fields.
[NOTES.md](NOTES.md) has the finer rules.

## Before you release a record

**An interrupted `--out` leaves its records so far in a hidden file** beside it, whose name ends in
`.saving~`. Look for one before you release a folder.

A secret, or something of its length, can also reach the output in these ways:
- **It's sent to a visible field.** A misaddressed PIN is listed as that field's value, or quoted in a
  flag, as far as it lies in the field. That includes one that's sent just past a hidden field's end,
  where a visible field's `field` order is.
- **Its field is uncovered and then returned.** All that the terminal returns is shown, even an old secret.
- **One write both hides and uncovers it,** as when the host's text is too long for its hidden field and
  the next field starts in the middle of it.
- **The line that hides its field is lost or altered.** There's no checksum, so that may go unnoticed.
- **The layout shows a hidden field's size.** It tells of the length of the host's hidden text too, if
  the host puts something right after that text, or the text runs over the next field.
- **A form tells whether any hidden entry was irregular.** If none was, each fitted its field. If one
  was, it may have been longer.
- **A damage message gives a line's number and the kind of fault.** That can tell how many lines hidden
  entries took up, or that a secret had a character that the format refuses.

## Other limits

- A time in a leap second (`23:59:60Z`) is dated the next day, so a search of its own day misses it.
- Names that differ only in invalid bytes are shown as the same path.
- A line is held whole, so a huge file with no line break takes about three times its size in memory. That's
  so even if it's only the `--out` to be replaced.
- A text output's first line is the session's title as it is, so it can imitate the closing line. Go by the
  exit code.

If a session file's size or modification time changes while it's being read, that's a failed read, even
if it's redirected to standard input. Earlier forms may have been printed, but none with anything that
was read after the change. Renaming or removing the file does no harm. **These changes can't be noticed:**
- One that leaves both the size and the time as they were. That can happen if the time is put back or
  copied, as by `touch -r` or `cp -p`, if the change comes within a tick of the disk's clock after the one
  before (a few milliseconds, or 2 s on FAT), or if it's made through a memory mapping.
- One that the system hasn't yet reported, as on a network disk, or a single write that was already under
  way when the file was opened.
- Any change to a file that arrives through a pipe, as in `cat a.session | recover-forms -`.

## What's proved, and what's tested

A rule that's *proved* has been checked by Stet's prover for every input. One that's *tested* has only been
tried on examples and on generated inputs.

The rules below are proved for every screen, write and reply. Reading those from a session file is only
tested, and so is writing the forms out, apart from the CSV's quoting.

This is proved of the screen:
- Each position belongs to exactly one field. A field has everything from its start to the next
  field, even past the screen's end.
- After `host write`, a position has the last thing that was painted there, as the host's. One that
  wasn't painted keeps its character and its author.
- The exception is a hidden field, whose contents are *withheld*: left out of the forms, even if a later
  write uncovers them.

This is proved of a form:
- Only visible fields are listed. All of them are, but for blank protected ones with nothing to report.
- An input field that wasn't returned is `kept`, and its submitted text is what it displayed. One that
  was returned has just the last text returned for it, as far as that fits. It's `cleared` if that
  text is empty, and otherwise `entered`.
- A protected field is `displayed`, and a reply never changes it. It has a protected-write flag exactly
  when the reply addresses it.
- A form is flagged exactly when its reply addresses a protected field, or has an irregular entry in an
  input field, hidden or not. Each flag in a visible field says what was wrong and where, and has as much
  of the entry's text as lies in that field, which includes the position of its `field` order.
- If a form isn't flagged, each entry of its reply lies wholly inside an input field, and no two have
  the same address.
- Each listed field has the right position, size and displayed text, and says whether it wraps and
  whether some of it is withheld. If it still displays text that the clerk typed, it says on which forms.
  It's then marked as reworked unless it has every character of one entry, in order, and no other.
  That goes by a record on each character of its place in its entry, which is proved right when it's
  typed, and which no write can forge. That such a value equals what the earlier form lists is only tested.
- The picture has the screen's characters as the reply left them, each marked as the host's, as
  entered on this form or as entered on another. Hidden and withheld positions are blank.

This is proved of a whole session:
- Each write is painted on the screen. Each reply makes one form from that screen, with the next number
  and the reply's key and time. CLEAR then blanks the screen, and no other key does.
- The forms, and the count of flagged ones, tell just two things of a reply's entries in hidden fields:
  whether any was in a protected field, and whether any in an input field was irregular.
- They tell nothing of the text that a write leaves in a hidden field, so long as that text doesn't change
  where the fields and the visible text are.
- No line is replayed after one is found to be damaged. A session counts as complete only if none was,
  and the check for its last line passed.
- A session isn't reported as complete, or as damaged, unless a check for changes to its file passed
  after its last line was read. What that check notices is only tested.
- Splitting a line into words and quoted text always ends, whatever bytes it has.

This is proved of a search, from the list of files that was found for it:
- The list has no file twice. Telling that two paths reach the same file is only tested.
- A search ends with no gap only if it read every file on the list to its end, and found no damage.
- A form meets the conditions exactly as the table above says.
- Each recovered form that meets them is passed on unchanged to be written out, and no other is.
- A match depends on the form and the conditions alone, so it tells no more of hidden text than the
  form does.

This is proved of a CSV row, below the column names:
- Whatever its text or path, a strict CSV reader finds one whole row of thirteen cells, each with exactly
  the text that was put in it. Which values are put there is only tested.

These are only tested:
- Reading session files, which includes each reply's time, noticing damage or a missing last line, and
  that messages never quote a line.
- That no form has anything that was read after its file changed.
- That each write and reply that's read is replayed, and that each form is written out.
- Labels, how keys and times are spelled, the order of a form's lists, and the shading of input fields.
- Turning forms into text, HTML and JSON, choosing the exit code, and that `--out` is replaced whole or
  not at all, and never when it's a session or a file to search. One that's put there in the moment
  between the last look and the replacement would be missed.
- That the CSV has just the right rows, in order, with the JSON's values, and a row for damage or a gap.
- That no link is followed out of a PATH's folder. Stet's runtime checks that on every read, along with
  the limit on what may be read.
- Finding and ordering a search's files, reading its conditions from the command line, that each match
  is written just once, and its headings, the reasons for its gaps and its last line.

Generated sessions are replayed from their text, and each whole form is compared with that of a plain
model of a terminal. Others are run through the command with different hidden text and entries that raise
the same flags, and have to give the same output, messages and exit code in each format. They also have
to flag the same forms with no field hidden. Their CSV is read back by a CSV library, and compared with
their JSON. Searches of generated archives have to give what recovering each session and filtering its
forms would, and the same results whatever is hidden. Others are run with each disk call failing in turn,
or with a session changed before each. That a search's memory doesn't grow with its forms or matches was
only measured by hand, on 20,000 files with up to 200,000 forms in all.

Positions and arithmetic that aren't proved to be in range are checked at run time. The proofs are
about calls that return, so they don't rule out that such a check stops the program.

## Changing the program

A change has to pass `stet prove --thorough` and `stet test --thorough --scripts`. Each job has its code and
its tests in src/, and a new test belongs with the rule that it checks.

| Job | Code (.stet) | Tests (.tests) |
|-|-|-|
| The command line | main | main |
| Reading lines | tokens, parser, protocol, problem | parser |
| Noticing damage, or a file that changes | session_file, ending | session_file |
| Painting the screen and applying a reply | buffer, field, outcome, screen | screen |
| Making a form | session, form, field_list, picture | session |
| Keeping hidden fields out of every output | field, screen | hidden_fields |
| Telling a whole entry from a reworked one | field, field_list | reworked_entries |
| Text, HTML and JSON | output, wording, text_pages, html_pages, json_lines | output |
| CSV | csv_rows, wording | csv_rows |
| What `--out` saves and refuses | destination | destination |
| Which files are searched | archive | archive |
| Which forms match | conditions | conditions |
| A search's results and gaps | search, findings | search |

The tests share helpers.tests, samples.tests and the model in terminal_model.tests. The scripts in test/ run
the built program on real files and pipes. form_spec.stet says what a form has to be, and src/proofs has the
lemmas. Never merge a spec function or the model with the code that it checks.
