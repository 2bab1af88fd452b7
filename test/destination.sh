#!/bin/sh
# Gives --out real sessions, by links, pipes and redirections.
set -eu
. "$(dirname "$0")/helpers.sh"

printf 'session 1 9\nreply ENTER\nat 1 1 "Zoë"\nend\nend session\n' > good
sed '$d' good > cut

# However it arrives, and by whatever name, the session is never overwritten. Other outputs are.
cp good original
ln -s good link
ln good hard_link
"$PROGRAM" good > pages
for command in \
  '"$PROGRAM" good --out "$0"' \
  '"$PROGRAM" - --out "$0" < good' \
  '"$PROGRAM" - --out "$0" <> good' \
  'cat good | "$PROGRAM" - --out "$0"' \
  'cat good | "$PROGRAM" /dev/stdin --out "$0"'
do
  for name in good link hard_link; do
    expect_exit 2 sh -c "$command" $name
    diff original $name
  done

  echo stale > saved
  expect_exit 0 sh -c "$command" saved
  diff pages saved
  expect_exit 0 sh -c "$command" /dev/stdout
  diff pages out
done

# Nor is any other session. Standard output isn't replaced, so it may have any name, or none.
expect_exit 2 "$PROGRAM" cut --out link
diff original good
"$PROGRAM" good --out /dev/stdout > printed.session
diff pages printed.session
expect_exit 2 "$PROGRAM" good --out printed.session
{ rm removed; "$PROGRAM" good --out /dev/stdout; } > removed

# A descriptor is refused if its file is a session, or is being read.
for descriptor in /dev/stdout /dev/fd/1; do
  expect_exit 2 sh -c '"$PROGRAM" cut --out "$0" >> good' $descriptor
  grep -q 'names a session$' err
  expect_exit 2 sh -c '"$PROGRAM" good --out "$0" >> good' $descriptor
  grep -q 'names the session itself$' err
  diff original good
done

mkdir in elsewhere tree tree2
for name in in/a.session elsewhere/linked tree/inside.session; do cp original $name; done
ln -s a.session in/b.session
ln in/a.session in/c.session
ln -s ../elsewhere/linked in/d.session
ln -s absent in/g.session
ln -s in shortcut
ln -s ../tree2/outside tree/relative.session

# By whatever name, and however it arrives, a file to search is never overwritten.
for name in in/a.session in/b.session in/c.session elsewhere/linked in/g.session; do
  expect_exit 2 search shortcut --out $name
  grep -q -e --out err
done

cat in/a.session | expect_exit 2 search /dev/stdin --out in/a.session
cmp original in/a.session
cmp original elsewhere/linked

# Nor is the output saved through a link that the search wouldn't follow.
echo kept > tree2/outside
expect_exit 2 search tree --out tree/relative.session
[ "$(cat tree2/outside)" = kept ]
