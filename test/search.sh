#!/bin/sh
# Searches real folders that have links, pipes and odd names.
set -eu
. "$(dirname "$0")/helpers.sh"

expect_outline() {
  grep -E '^(Session|NOT|INCOMPLETE|End)' out > outline
  diff - outline
}

printf 'session 1 1\nreply ENTER\nend\nend session\n' > original
mkdir in elsewhere odd
for name in in/a.session elsewhere/linked elsewhere/unlinked.session; do cp original $name; done

ln -s a.session in/b.session
ln in/a.session in/c.session
ln -s ../elsewhere/linked in/d.session
ln -s ../elsewhere in/e.session
ln -s . in/f
ln -s absent in/g.session
ln -s h.session in/h.session
mkfifo in/i.session
ln -s in shortcut

expect_exit 3 search shortcut in
expect_outline <<'END'
Session "shortcut/a.session"
NOT FULLY SEARCHED "shortcut/d.session": can't be read
NOT FULLY SEARCHED "shortcut/e.session": can't be read
NOT FULLY SEARCHED "shortcut/g.session": can't be read
NOT FULLY SEARCHED "shortcut/h.session": can't be read
NOT FULLY SEARCHED "shortcut/i.session": can't be read
INCOMPLETE search: files 6, forms 1, matches 1.
END

# A link may lead anywhere in its PATH's folder, but by no route out of it.
mkdir -p tree/sub tree2
for name in tree/inside tree2/outside; do cp original $name; done
ln -s ../inside tree/sub/up.session
ln -s ../tree2 tree/door
ln -s "$PWD/tree2/outside" tree/absolute.session
ln -s door/outside tree/indirect.session
ln -s ../tree2/outside tree/relative.session

expect_exit 3 search tree
expect_outline <<'END'
Session "tree/sub/up.session"
NOT FULLY SEARCHED "tree/absolute.session": can't be read
NOT FULLY SEARCHED "tree/door": can't be read
NOT FULLY SEARCHED "tree/indirect.session": can't be read
NOT FULLY SEARCHED "tree/relative.session": can't be read
INCOMPLETE search: files 5, forms 1, matches 1.
END

# Another PATH can reach the target, but that doesn't let the link lead there.
for target in tree/inside tree/sub/up.session; do
  expect_exit 3 search tree/sub $target
  expect_outline <<END
Session "$target"
NOT FULLY SEARCHED "tree/sub/up.session": can't be read
INCOMPLETE search: files 2, forms 1, matches 1.
END
done

# A pipe that's given as a PATH is read.
cat in/a.session | expect_exit 0 search /dev/stdin
expect_outline <<'END'
Session "/dev/stdin"
End of search: files 1, forms 1, matches 1.
END

# An invalid byte sorts as itself, and no name can forge a line.
for name in '\377c' '\303\251b' '\200a' '"\nEnd of search'; do
  cp original "odd/$(printf "$name").session"
done

expect_exit 0 search odd --out odd/new.session
cp odd/new.session out
expect_outline <<'END'
Session "odd/""?End of search.session"
Session "odd/?a.session"
Session "odd/éb.session"
Session "odd/?c.session"
End of search: files 4, forms 4, matches 4.
END

cat > rows <<'END'
"odd/""?End of search.session",1,,ENTER,no,1,1,,kept,,,,
odd/?a.session,1,,ENTER,no,1,1,,kept,,,,
END
expect_exit 0 search odd/*search.session odd/*a.session --format csv
sed 1d out | diff rows -
for name in odd/*search.session odd/*a.session; do
  "$PROGRAM" "$name" --format csv | sed 1d
done | diff rows -

# Lost output is a failure, and not a gap.
[ ! -c /dev/full ] || expect_exit 2 search original --out /dev/full
