#!/bin/sh
# Changes a real session while a slow reader of the output holds the program up.
set -eu

# Takes the title, the field's attribute and the clerk's entry.
session() {
  awk -v title="$1" -v hidden="$2" -v entry="$3" 'BEGIN {
    printf "session 1 20 \"%s\"\nhost erase\nfield input %-6s\nend\n", title, hidden
    for (n = 0; n < 5000; n++) printf "reply ENTER\nat 1 2 \"%s\"\nend\n", entry
    print "end session"
  }'
}

session A '' memo-text > original
session B hidden PIN-49217 > b.session

# Runs the command on a fresh a.session, and makes the change once the output has begun.
expect_exit() {
  expected=$1 command=$2 change=$3
  cp original a.session
  touch -t 199803020915 a.session
  { code=0; sh -c "$command" 2> err || code=$?; echo $code > code; } | { read -r _; sh -c "$change"; cat; } > out
  [ "$(cat code)" = "$expected" ] || { echo "$command, $change: exited with $(cat code)"; exit 1; }
  grep -q memo-text out
  if grep -m 1 49217 out; then exit 1; fi
}

# The last command's standard input has been partly read already.
for change in 'cp b.session a.session' 'cat b.session >> a.session'; do
  for command in \
    '"$PROGRAM" a.session' \
    '"$PROGRAM" - < a.session' \
    '"$PROGRAM" - <> a.session' \
    '"$PROGRAM" /dev/stdin < a.session' \
    '{ echo "#"; cat original; } > a.session; touch -t 199803020915 a.session; { read -r _; "$PROGRAM" -; } < a.session'
  do
    expect_exit 2 "$command" "$change"
    if grep -E '^(End|INCOMPLETE)' out; then exit 1; fi
  done

  expect_exit 3 '"$PROGRAM" search a.session original' "$change"
  grep -qx "NOT FULLY SEARCHED \"a.session\": can't be read" out
  grep -q '^Session "original"' out
done

# None of these changes the file that's open.
for change in 'mv a.session moved' 'rm a.session' 'cp b.session new; mv new a.session' 'chmod 600 a.session'; do
  for command in '"$PROGRAM" a.session' '"$PROGRAM" - < a.session' '"$PROGRAM" - <> a.session'; do
    expect_exit 0 "$command" "$change"
    [ "$(tail -n 1 out)" = 'End of session: 5,000 forms, 0 flagged.' ]
  done
done

# A named pipe's modification time changes with each write.
mkfifo pipe
expect_exit 0 'cat a.session > pipe & "$PROGRAM" pipe' :
expect_exit 0 'cat a.session > pipe & "$PROGRAM" - < pipe' :
