# recover-forms

Rebuilds the forms that were submitted in a block-terminal session. The host painted fields, and the
terminal returned only those that changed. This command replays both sides, and writes each screen as
it stood when it was submitted, with a field list that tells what was displayed from what the clerk
entered. Hidden fields are left out, and a reply that writes into a protected field is flagged.

## Running it

    stet release -o out/recover-forms

    out/recover-forms examples/transfer.session
    out/recover-forms examples/transfer.session --format html --out /tmp/transfer.html
    out/recover-forms - --format json < examples/transfer.session

The first prints [examples/transfer.txt](examples/transfer.txt), whose field lists have lines like these:

      3,15   kept      From "114-20931"
      5,15   entered   Amount "7200.00"
      6,15   cleared   Priority "" (was "SAME DAY")
      7,4    displayed "Daily limit 5000.00"

A protected field is `displayed`. An input field is `entered`, `cleared` if it was returned empty, or
`kept` if it wasn't returned. Each value is listed in one piece, so a search finds it even where the
screen splits it.

| `--format` | Output |
|-|-|
| `text` (default) | Pages for a terminal, a printer or grep |
| `html` | One self-contained document, whose screens mark who wrote each character |
| `json` | One object on each line: a `session`, each `form`, and an `end`. A field has its `displayed`, `entered` (null if it wasn't returned) and `submitted` text |

| Exit code | Meaning |
|-|-|
| 0 | Every form was recovered |
| 1 | Every form was recovered, and some are flagged, as one in the example is |
| 2 | The command line is wrong, the file isn't a session, or a read or a write failed |
| 3 | The session is damaged. The output has the forms before the damage, and says that it's incomplete |

## Session files

A session is UTF-8 text, in a simplified protocol that's modeled on the IBM 3270's.

    session 24 80 "An optional title"   # rows and columns, for up to 16,384 positions
    host erase                          # or `host write`, which paints over what's there
      at 1 1 field protected "Payee" field input "unknown" at 1 30 field protected
      at 2 1 repeat "-" until 3 1
    end
    reply ENTER 1998-03-02T09:14:07Z    # the time is optional
      at 1 8 "Ann ""Nan"" Lee"          # one for each field that changed, at its first position
    end
    end session

The host's orders start at row 1, column 1, and the screen's last position is followed by its first.

| Order | What it does |
|-|-|
| `at ROW COLUMN` | Moves there |
| `"text"` | Paints a character in each position. `""` inside it stands for a quotation mark |
| `repeat "c" until ROW COLUMN` | Paints c up to that position, but not in it, or over the whole screen if it's there already. `repeat ""` empties the positions |
| `field input`, `field protected` | Takes up one blank position, and starts a field that runs to the next such order's position. Add `hidden` to hide the field. Painting over that position removes it |

A reply's key is ENTER or PF1 to PF24, or else PA1 to PA3 or CLEAR, which return no fields.
[NOTES.md](NOTES.md) has the finer rules and the open questions.

## What's proved, and what's tested

Proved, for every screen and reply:
- When a painted screen is split into fields, each has everything from its start to the next field,
  even past the screen's end.
- A reply leaves a visible field as it was if it doesn't return it. A visible input field that it
  does return holds only the last text returned for it, as far as that fits, and so is cleared if
  that text is empty.
- A reply never changes a visible protected field, and it's flagged as a protected write exactly when
  it addresses a protected field.
- A hidden field stores no characters, and isn't among the fields that a reply's form is built from.
  What a reply puts in a hidden field makes no difference to any other field or its flags.

Only tested:
- Reading session files, carrying out the host's orders, keeping fields across the host's writes, and
  turning fields into pages and lists. Generated sessions are compared with a plain model of a
  terminal, and each format is searched for their hidden text.
- Which field an address falls in, which the proofs about replies rely on.
- The other flags, the labels, the handling of damage, and that `--out` is replaced whole or not at all.

Positions and arithmetic that aren't proved to be in range are checked at run time.
