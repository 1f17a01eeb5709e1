#!/bin/sh
# Tests the output and exit codes of the built program, $PROGRAM. It runs in an empty folder.
set -eu

# Runs a command, saves what it prints in the files out and err, and checks its exit code.
expect_exit() {
  expected_code=$1
  shift
  code=0
  "$@" > out 2> err || code=$?
  if [ "$code" != "$expected_code" ]; then
    echo "$*: expected exit code $expected_code, but got $code: $(cat err)"
    exit 1
  fi
}

expect_text() {
  grep -qF -- "$2" "$1" || { echo "expected '$2' in $1, but got: $(cat "$1")"; exit 1; }
}

cp "$(dirname "$0")"/../examples/*.csv .
star='--earth earth.csv --ra 19:25:27.9 --dec +42:47:04'

# The README's examples: the star's real period comes first, and is flagged along with its echoes.
expect_exit 0 "$PROGRAM" find nights.csv archive.csv $star --top 3
grep -q '#1  0\.566[78].*possible alias of #2, #3' out
mv out report

expect_exit 0 "$PROGRAM" correct nights.csv $star
mv out corrected.csv
expect_exit 0 "$PROGRAM" correct corrected.csv $star
diff corrected.csv out
expect_exit 0 "$PROGRAM" find corrected.csv archive.csv --top 3
diff report out

expect_exit 0 "$PROGRAM" fold nights.csv archive.csv $star --period 0.56679905 --bins 8
expect_text out '0.500  9      7.22015     0.0125       *'
expect_text out "isn't clearly better (scatter 0.0307 against 0.0314)"

sed 's/^bjd/jd/' archive.csv > unmarked.csv
expect_exit 1 "$PROGRAM" find unmarked.csv $star
expect_text err 'outside the table'

expect_exit 2 "$PROGRAM" correct missing
expect_text err 'no such file or folder'

expect_exit 0 "$PROGRAM" --help
expect_text out usage
