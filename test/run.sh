#!/bin/sh
# Tests the output and exit codes of the built program, $PROGRAM. It runs in an empty folder.
set -eu

# Runs a command, saves what it prints in the files out and err, and checks its exit code.
expect_exit() {
  expected_code=$1
  shift
  code=0
  "$@" > out 2> err || code=$?
  if [ "$code" != "$expected_code" ]; then
    echo "$*: expected exit code $expected_code, but got $code: $(cat err)"
    exit 1
  fi
}

expect_text() {
  grep -qF -- "$2" "$1" || { echo "expected '$2' in $1, but got: $(cat "$1")"; exit 1; }
}

artwork=$(dirname "$0")/small.png
printf '#000000 Black\n#ffffff White\n#ff0000 Red\n#0000ff Blue\n' > stock

expect_exit 0 "$PROGRAM" knit "$artwork" --yarns stock --width 9 --carriers 2 --swap-cost 5 -o small.knit
expect_text out 'swaps              3'
expect_text out 'stitches         108'

ln -s stock link
expect_exit 2 "$PROGRAM" knit "$artwork" --yarns stock -o link
expect_text err 'would overwrite stock'

ln -s new.knit dangling
expect_exit 2 "$PROGRAM" knit "$artwork" --yarns stock -o new.knit --preview dangling
expect_exit 0 "$PROGRAM" show new.knit

expect_exit 2 "$PROGRAM" knit "$artwork" --yarns stock -o /dev/stdout
expect_text err 'the report is printed there'

expect_exit 2 "$PROGRAM" recolor small.knit --from Red --to Blue -o /dev/stdout
expect_text err 'the report is printed there'

ln -s small.knit approved
expect_exit 2 "$PROGRAM" recolor small.knit --from Red --to Blue -o approved
expect_text err 'would overwrite small.knit'

expect_exit 2 "$PROGRAM" knit nowhere/art.png --yarns stock -o small.knit
expect_text err 'no such file or folder'

expect_exit 0 "$PROGRAM" --help
expect_text out usage
