# What the scripts share. Each reads this file, which isn't run by itself.

# Takes an exit code and a command. The command's output goes to the files `out` and `err`.
expect_exit() {
  expected=$1
  shift
  code=0
  "$@" > out 2> err || code=$?
  [ "$code" = "$expected" ] || { echo "$*: exited with $code, not $expected: $(cat err)"; exit 1; }
}

search() { "$PROGRAM" search "$@"; }
