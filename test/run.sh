#!/bin/sh
# Checks the built program's streams, files and exit codes.
set -eu
. "$(dirname "$0")/helpers.sh"

cat > good <<'END'
session 2 10
host erase
  field protected "PIN" field input hidden at 2 1 field protected "To" field input
end
reply ENTER
  at 1 6 "4921" at 2 5 "Zoë"
end
end session
END

for format in text html json csv; do
  expect_exit 0 "$PROGRAM" good --format $format --out saved
  expect_exit 0 "$PROGRAM" - --format $format < good
  sed 's/^good,/-,/' saved | diff - out  # The CSV's rows start with SESSION.
  grep -q 'Zoë' out
  if grep 4921 out; then exit 1; fi
done

sed 's/at 2 5/at 2 2/' good > flagged
expect_exit 1 "$PROGRAM" flagged
grep -q FLAG out

sed '$d' good > cut
expect_exit 3 "$PROGRAM" cut --out saved
grep -q 'Zoë' saved
grep -q INCOMPLETE saved

expect_exit 2 "$PROGRAM" absent
expect_exit 2 "$PROGRAM" - < /dev/null
expect_exit 2 "$PROGRAM" good --format pdf
[ ! -c /dev/full ] || expect_exit 2 sh -c '"$PROGRAM" good > /dev/full'
