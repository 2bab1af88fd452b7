# Reviews

## 2027-01-08, at e6fe905

### Bugs, worst first

**1. A session that's overwritten while it's read is spliced with the new one, shows hidden text, and
passes for complete.** It takes an overwrite in place, as by `cp`, and a join that happens to be valid.

    session() {  # the title, the field's attribute, and the clerk's entry
      printf 'session 1 20 "%s"\nhost erase\nfield input %-6s\nend\n' "$1" "$2"
      for n in $(seq 5000); do printf 'reply ENTER\nat 1 2 "%s"\nend\n' "$3"; done
      echo 'end session'
    }
    session A '' memo-text > a.session
    session B hidden PIN-49217 > b.session
    recover-forms a.session | { sleep 1; cp b.session a.session; cat; }  # waits, as a pager would

- Right: A's own forms, or a failed read, as when the file is emptied at that moment (exit 2, or a gap
  in a search). Neither session alone shows the PIN. See rules 1, 7 and 10 in NOTES.md.
- Seen: under the title `A`, forms 585 to 5,000 list `entered "PIN-49217"`. Form 584 has the clerk
  entering `memo49217`, which is in neither file. It ends `End of session: 5,000 forms, 0 flagged.`, with
  no message and exit 0. `search a.session` gives the same forms, `End of search` and exit 0.

**2. A form that's sent in a leap second is dated the next day, so a search of its own day misses it.**
This is minor, though that second did occur.

    printf 'session 1 9\nreply ENTER 1998-12-31T23:59:60Z\nend\nend session\n' > leap.session
    recover-forms search leap.session --to 1998-12-31

- Right: one match, since the time is accepted, and is on that UTC day.
- Seen: `End of search: files 1, forms 1, matches 0.` The form's time is given as `1999-01-01T00:00:00Z`.

### For the owner to decide
Each of these was seen, and could hurt, though no rule clearly forbids it.

- **`--out` can destroy a session.** With its file name forgotten, `search --out in/*.session` replaces
  the first session with the results, unwarned. `zcat s.gz | recover-forms - --out s.gz` replaces its own
  source. Should `--out` refuse every session, or every file that isn't an earlier output?
- **A complete search can leave out records without a word.** It skips a linked folder such as
  `archive/1998 -> ../1998`, and a file named `T.SESSION`, and exits with 0. Should it name them?
  Nor does it notice a second session that's appended to a file while that's being read.
- **A secret can be shown** in the ways under README.md's "Before you release a record". A PIN that's
  sent to a visible field's start, one that's uncovered and returned, and hidden text that the same write
  uncovers all appear with no flag, and exit 0. Of 10,000 one-byte changes to the example, ten showed
  its password, and each of those exited with 1.
- **A CSV cell can be a formula,** as when the clerk enters `=1+1`. Only README.md warns of that, and the
  auditor who gets the file may not have it.
- **A printed CSV that's cut short looks whole.** With its session emptied partway, it ended cleanly
  after form 623 of 20,000. The only signs were exit 2 and the message `it's busy`.
- **A screen that's never answered is in no output,** such as the host's closing `PAID 114-20931`.
- **A file with no line break is held whole.** One of 1 GB of zeros took a search to 3 GB of memory
  before it was listed as `not a session`.

### Tried, with no fault found
- 5,000 random sessions (15,208 forms) against a separate model of the terminal, apart from labels.
  Their CSV against their JSON, remarks included, and 24 searches against filtering the model's forms.
- Nearly every Unicode character through JSON, CSV and HTML. CR LF, byte order marks, time offsets,
  fractions of a second, and the years 0, 1969 and 9999.
- The example cut at every byte, a session followed by itself, and each output piped back in.
- Odd names, deep folders, pipes, links in and out, and terms that look like options. Files that were
  renamed over, removed, or swapped for a pipe or an outside link during a search. A write that fails.
- 20,000 files, folders or links as PATHs (1.3 s at most), and 100,000 writes to the largest screen (6 s).

Not tried: files that are unreadable by their permissions, since the review ran as root.
