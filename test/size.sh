#!/bin/sh
# Runs a long session, the largest screen with as many fields as it can hold, and a full archive.
set -eu

awk 'BEGIN {
  print "session 24 80"
  for (form = 1; form <= 5000; form++) {
    print "host erase"
    for (row = 1; row <= 24; row++)
      print "at", row, "1 field protected \"Item\" at", row, "20 field input at", row, "60 field protected"
    print "end\nreply ENTER"
    for (row = 1; row <= 24; row++) print "at", row, "21 \"value " form "\""
    print "end"
  }
  print "end session"
}' > long

awk 'BEGIN {
  print "session 128 128\nhost erase"
  for (n = 0; n < 8192; n++) print "field input \"a\""
  print "end\nreply ENTER"
  for (n = 0; n < 8192; n++) print "at", int(n / 64) + 1, n % 64 * 2 + 2, "\"b\""
  print "end\nend session"
}' > crowded

for format in text html json; do
  "$PROGRAM" long --format $format > out
  tail -n 1 out | grep -Eq '5,?000'
  "$PROGRAM" crowded --format $format > out
done

[ "$(grep -o '"status":"entered"' out | wc -l)" -eq 8192 ]

"$PROGRAM" long --format csv > out
[ "$(wc -l < out)" -eq 240001 ]
"$PROGRAM" crowded --format csv > out
[ "$(grep -c ',entered,a,b,b,$' out)" -eq 8192 ]

# A run that's cut short doesn't end with a summary, or exit as if every form was recovered.
{ "$PROGRAM" long || echo $? > code; } | head -n 1 > /dev/null
[ "$(cat code)" -eq 141 ]

{ "$PROGRAM" long 2> err || echo $? > code; } | { head -n 1; : > long; cat; } > out
[ "$(cat code)" -eq 2 ]
grep -q 'sent with' out
if grep 'End of session' out; then exit 1; fi

# Hidden text tells only whether the clerk's fits, even if the host's fills the largest screen and the
# clerk's is far longer.
with_secrets() {
  printf 'session 128 128\nhost erase\nfield protected "PIN" field input hidden "'
  head -c "$1" /dev/zero | tr '\0' h
  printf '"\nend\nreply ENTER\nat 1 6 "'
  head -c "$2" /dev/zero | tr '\0' c
  printf '"\nend\nhost write\nat 1 5 field input\nend\nreply ENTER\nend\nend session\n'
}

with_secrets 0 0 > no_secrets
with_secrets 16379 16379 > full_secrets
with_secrets 0 16380 > least_overrun
with_secrets 16379 2000000 > long_overrun
for format in text html json csv; do
  "$PROGRAM" - --format $format < no_secrets > expected 2>&1
  "$PROGRAM" - --format $format < full_secrets > out 2>&1
  cmp expected out

  for session in least_overrun long_overrun; do
    code=0
    "$PROGRAM" - --format $format < $session > $session.out 2>&1 || code=$?
    [ $code -eq 1 ]
  done
  cmp least_overrun.out long_overrun.out
done

mkdir archive
awk 'BEGIN {
  for (n = 10000; n < 30000; n++) {
    file = "archive/" n ".session"
    print "session 1 20\nreply ENTER\nat 1 1 \"Account " n "\"\nend\nreply PF1\nend\nend session" > file
    close(file)
  }
}'

"$PROGRAM" search archive crowded archive > out
[ "$(tail -n 1 out)" = 'End of search: files 20001, forms 40001, matches 40001.' ]
"$PROGRAM" search archive --entered 'account 2999' > out
[ "$(tail -n 1 out)" = 'End of search: files 20000, forms 40000, matches 10.' ]
"$PROGRAM" search archive --format csv > out
[ "$(wc -l < out)" -eq 40001 ]
