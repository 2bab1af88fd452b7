# Reviews

## 2027-01-08, at e6fe905

### Bugs, worst first

**1. A session that's overwritten while it's read is spliced with the new one, shows hidden text, and
passes for complete.** It takes an overwrite in place, as by `cp`, and a join that happens to be valid.

    session() {  # the title, the field's attribute, and the clerk's entry
      printf 'session 1 20 "%s"\nhost erase\nfield input %-6s\nend\n' "$1" "$2"
      for n in $(seq 5000); do printf 'reply ENTER\nat 1 2 "%s"\nend\n' "$3"; done
      echo 'end session'
    }
    session A '' memo-text > a.session
    session B hidden PIN-49217 > b.session
    recover-forms a.session | { sleep 1; cp b.session a.session; cat; }  # waits, as a pager would

- Right: A's own forms, or a failed read, as when the file is emptied at that moment (exit 2, or a gap
  in a search). Neither session alone shows the PIN. See rules 1, 7 and 10 in NOTES.md.
- Seen: under the title `A`, forms 585 to 5,000 list `entered "PIN-49217"`. Form 584 has the clerk
  entering `memo49217`, which is in neither file. It ends `End of session: 5,000 forms, 0 flagged.`, with
  no message and exit 0. `search a.session` gives the same forms, `End of search` and exit 0.

**2. A form that's sent in a leap second is dated the next day, so a search of its own day misses it.**
This is minor, though that second did occur.

    printf 'session 1 9\nreply ENTER 1998-12-31T23:59:60Z\nend\nend session\n' > leap.session
    recover-forms search leap.session --to 1998-12-31

- Right: one match, since the time is accepted, and is on that UTC day.
- Seen: `End of search: files 1, forms 1, matches 0.` The form's time is given as `1999-01-01T00:00:00Z`.

### For the owner to decide
Each of these was seen, and could hurt, though no rule clearly forbids it.

- **`--out` can destroy a session.** With its file name forgotten, `search --out in/*.session` replaces
  the first session with the results, unwarned. `zcat s.gz | recover-forms - --out s.gz` replaces its own
  source. Should `--out` refuse every session, or every file that isn't an earlier output?
- **A complete search can leave out records without a word.** It skips a linked folder such as
  `archive/1998 -> ../1998`, and a file named `T.SESSION`, and exits with 0. Should it name them?
  Nor does it notice a second session that's appended to a file while that's being read.
- **A secret can be shown** in the ways under README.md's "Before you release a record". A PIN that's
  sent to a visible field's start, one that's uncovered and returned, and hidden text that the same write
  uncovers all appear with no flag, and exit 0. Of 10,000 one-byte changes to the example, ten showed
  its password, and each of those exited with 1.
- **A CSV cell can be a formula,** as when the clerk enters `=1+1`. Only README.md warns of that, and the
  auditor who gets the file may not have it.
- **A printed CSV that's cut short looks whole.** With its session emptied partway, it ended cleanly
  after form 623 of 20,000. The only signs were exit 2 and the message `it's busy`.
- **A screen that's never answered is in no output,** such as the host's closing `PAID 114-20931`.
- **A file with no line break is held whole.** One of 1 GB of zeros took a search to 3 GB of memory
  before it was listed as `not a session`.

### Tried, with no fault found
- 5,000 random sessions (15,208 forms) against a separate model of the terminal, apart from labels.
  Their CSV against their JSON, remarks included, and 24 searches against filtering the model's forms.
- Nearly every Unicode character through JSON, CSV and HTML. CR LF, byte order marks, time offsets,
  fractions of a second, and the years 0, 1969 and 9999.
- The example cut at every byte, a session followed by itself, and each output piped back in.
- Odd names, deep folders, pipes, links in and out, and terms that look like options. Files that were
  renamed over, removed, or swapped for a pipe or an outside link during a search. A write that fails.
- 20,000 files, folders or links as PATHs (1.3 s at most), and 100,000 writes to the largest screen (6 s).

Not tried: files that are unreadable by their permissions, since the review ran as root.

## 2027-01-08, second review, at 76172bb

This looked where the first didn't. No code has changed since that one, so its findings still stand.

### Bugs, worst first

**1. A value that the host partly repainted is reported as the clerk's entry.** Here the host caps an amount.

    cat > capped.session <<'END'
    session 1 20
    host erase
      field protected "Amount" field input
    end
    reply ENTER
      at 1 9 "7200.00"
    end
    host write
      at 1 9 "5000"
    end
    reply ENTER
    end
    end session
    END
    recover-forms search capped.session --text 5000

- Right: a list that doesn't credit the clerk with `5000.00`, since only its `.00` is the clerk's. See
  SPEC.md's "distinguish what was displayed from what the clerk entered", and rule 6 in NOTES.md.
- Seen: `kept      Amount "5000.00" (showed the clerk's entry from form 1)`, with exit 0. The clerk's entry
  on form 1 was `7200.00`, and this search doesn't give that form. The CSV's row is just what it would be
  if the clerk had typed `5000.00`. The HTML's table has the same remark, and only its picture tells.
- If the clerk enters `"JONES   "` and the host paints `SMITH`, all that's left of the entry is spaces. Yet
  `"SMITH   "` has that remark too.

**2. An entry that's addressed one position before a visible field's start loses all its text.** That's
the position of the `field` order, which belongs to that field. The form is still flagged.

    cat > early.session <<'END'
    session 1 30
    host erase
      field protected "Limit 5000" at 1 15 field input
    end
    reply ENTER
      at 1 1 " Limit 9000"
      at 1 15 "207-55810"
    end
    end session
    END
    recover-forms early.session
    recover-forms search early.session --text 9000

- Right: flags that quote `Limit 9000` and `07-55810` at least, and one match. NOTES.md has a flag quote
  an entry "as far as it lies in the visible field that it's addressed to". README.md calls that proved:
  a flag "has as much of the entry's text as lies in that field". No field here is hidden.
- Seen: `FLAG: "" at 1,1: …` and `FLAG: "" at 1,15: …`, as if the reply had sent nothing. The search ends
  `End of search: files 1, forms 1, matches 0.`, with exit 0. An entry that's one position late is quoted whole.

### For the owner to decide
- **An interrupted `--out` leaves records in a hidden file.** SIGINT (Ctrl-C), SIGTERM or SIGHUP leaves the
  output so far beside it, as `.a.csv.0eee5bb517eccbf6.saving~`. It stayed until `a.csv` was next saved, so
  it would go out with a folder that's released whole. README.md says "a whole output or nothing".
- **Two files can get the same path.** With `müller.session` and `möller.session` named in Latin-1, every
  CSV row of both has `m?ller.session`, and no title tells whose form it is.

### Tried, with no fault found
All on the build that `stet release` gives, but for the options and the spellings of PATHs.
- 6,000 random sessions (13,514 forms): labels, the text and HTML pictures, their inks and `*` marks against
  a separate model, and both formats' field lists against the JSON.
- 30,000 copies of the example with words or lines changed, against a separate grammar. Each had the same
  verdict, damaged line and count of forms.
- 5,000 random folder trees with links, hard links, odd names and overlapping PATHs, against a model of
  what's searched and in what order. In 5,000 more, with absolute and roundabout links, none was followed out.
- Files and folders that can't be read, listed, entered or written, by root without its override of modes.
- PATHs with `/./`, `..` and `//`, and options that are repeated, joined, or come before `search`.
- Pipes that wait 130 s, give a byte at a time or don't block, and closed standard streams. 3,000 PATHs
  with 64 descriptors. Four runs saving one `--out` at once. A folder swapped for a link during a search.
- A million orders on one line, and 300,000 flags on one form (0.5 s at most). A search took 14 MB in each
  format, for 2,000 forms or 200,000.

Not tried: the HTML in a browser or on paper, and the CSV in a spreadsheet.
