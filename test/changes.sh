#!/bin/sh
# Changes a real session while a slow reader of the output holds the program up.
set -eu
. "$(dirname "$0")/helpers.sh"

# Takes the title, the field's attribute and the clerk's entry.
session() {
  awk -v title="$1" -v hidden="$2" -v entry="$3" 'BEGIN {
    printf "session 1 20 \"%s\"\nhost erase\nfield input %-6s\nend\n", title, hidden
    for (n = 0; n < 5000; n++) printf "reply ENTER\nat 1 2 \"%s\"\nend\n", entry
    print "end session"
  }'
}

session A '' memo-text > original
session B hidden PIN-49217 > b.session

# Runs a command on a fresh a.session, and makes a change once the output has begun. Gives the
# command's output and exit code.
run_and_change() {
  cp original a.session
  touch -t 199803020915 a.session
  { status=0; sh -c "$1" || status=$?; echo $status > status; } | { read -r _; sh -c "$2"; cat; }
  return "$(cat status)"
}

# Takes the exit code, the command and the change. The output has to be from the original alone.
expect_original() {
  expect_exit "$1" run_and_change "$2" "$3"
  grep -q memo-text out
  if grep -m 1 49217 out; then exit 1; fi
}

# The last command's standard input has been partly read already.
for change in 'cp b.session a.session' 'cat b.session >> a.session'; do
  for command in \
    '"$PROGRAM" a.session' \
    '"$PROGRAM" - < a.session' \
    '"$PROGRAM" - <> a.session' \
    '"$PROGRAM" /dev/stdin < a.session' \
    '{ echo "#"; cat original; } > a.session; touch -t 199803020915 a.session; { read -r _; "$PROGRAM" -; } < a.session'
  do
    expect_original 2 "$command" "$change"
    if grep -E '^(End|INCOMPLETE)' out; then exit 1; fi
  done

  expect_original 3 '"$PROGRAM" search a.session original' "$change"
  grep -qx "NOT FULLY SEARCHED \"a.session\": can't be read" out
  grep -q '^Session "original"' out
done

# None of these changes the file that's open.
for change in 'mv a.session moved' 'rm a.session' 'cp b.session new; mv new a.session' 'chmod 600 a.session'; do
  for command in '"$PROGRAM" a.session' '"$PROGRAM" - < a.session' '"$PROGRAM" - <> a.session'; do
    expect_original 0 "$command" "$change"
    [ "$(tail -n 1 out)" = 'End of session: 5,000 forms, 0 flagged.' ]
  done
done

# A named pipe's modification time changes with each write.
mkfifo pipe
expect_original 0 'cat a.session > pipe & "$PROGRAM" pipe' :
expect_original 0 'cat a.session > pipe & "$PROGRAM" - < pipe' :
