#!/bin/sh
# Checks the built program's streams, files and exit codes.
set -eu
. "$(dirname "$0")/helpers.sh"

cat > good <<'END'
session 2 10
host erase
  field protected "PIN" field input hidden at 2 1 field protected "To" field input
end
reply ENTER
  at 1 6 "4921" at 2 5 "Zoë"
end
end session
END

for format in text html json csv; do
  expect_exit 0 "$PROGRAM" good --format $format --out saved
  expect_exit 0 "$PROGRAM" - --format $format < good
  sed 's/^good,/-,/' saved | diff - out  # The CSV's rows start with SESSION.
  grep -q 'Zoë' out
  if grep 4921 out; then exit 1; fi
done

sed 's/at 2 5/at 2 2/' good > flagged
expect_exit 1 "$PROGRAM" flagged
grep -q FLAG out

sed '$d' good > cut
expect_exit 3 "$PROGRAM" cut --out saved
grep -q 'Zoë' saved
grep -q INCOMPLETE saved

# However it arrives, and by whatever name, the session is never overwritten. Other outputs are.
cp good original
ln -s good link
ln good hard_link
"$PROGRAM" good > pages
for command in \
  '"$PROGRAM" good --out "$0"' \
  '"$PROGRAM" - --out "$0" < good' \
  '"$PROGRAM" - --out "$0" <> good' \
  'cat good | "$PROGRAM" - --out "$0"' \
  'cat good | "$PROGRAM" /dev/stdin --out "$0"'
do
  for name in good link hard_link; do
    expect_exit 2 sh -c "$command" $name
    diff original $name
  done

  echo stale > saved
  expect_exit 0 sh -c "$command" saved
  diff pages saved
  expect_exit 0 sh -c "$command" /dev/stdout
  diff pages out
done

# Nor is any other session. Standard output isn't replaced, so it may have any name, or none.
expect_exit 2 "$PROGRAM" cut --out link
diff original good
"$PROGRAM" good --out /dev/stdout > printed.session
diff pages printed.session
expect_exit 2 "$PROGRAM" good --out printed.session
{ rm removed; "$PROGRAM" good --out /dev/stdout; } > removed

expect_exit 2 "$PROGRAM" absent
expect_exit 2 "$PROGRAM" - < /dev/null
expect_exit 2 "$PROGRAM" good --format pdf
[ ! -c /dev/full ] || expect_exit 2 sh -c '"$PROGRAM" good > /dev/full'
