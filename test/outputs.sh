#!/bin/sh
# Wherever the program and the report are sent, a run that succeeds has delivered both whole.
set -eu

artwork=$(dirname "$0")/small.png
printf '#000000 Black\n#ffffff White\n' > stock
ln -s printed link

knit() {
  code=0
  "$PROGRAM" knit "$artwork" --yarns stock --width 9 -o "$1" 2> err || code=$?
  echo "$code" > code
}

to_file() { knit "$1" > printed; }
to_end() { knit "$1" >> printed; }
to_pipe() { knit "$1" | cat > printed; }

expect_code() {
  [ "$(cat code)" = "$1" ] || { echo "$2: expected exit code $1, but got $(cat code err)"; exit 1; }
}

expect_refusal() {
  : > printed
  "$@"
  expect_code 2 "$*"
  cmp printed /dev/null
}

knit program > report
for printing in to_file to_end to_pipe; do
  rm -f printed apart
  "$printing" apart
  expect_code 0 "$printing apart"
  cmp apart program
  cmp printed report

  for name in /dev/stdout /dev/fd/1; do expect_refusal "$printing" "$name"; done
done

for name in printed ./printed link; do
  expect_refusal to_file "$name"
  expect_refusal to_end "$name"
done

# Neither is wanted, so neither can be spoiled.
knit /dev/null > /dev/null
expect_code 0 "discarding both"

# A preview can go where the report is printed, by the file's own name too.
"$PROGRAM" show program --preview picture > listing
echo hello > both
"$PROGRAM" show program --preview ./both >> both
{ echo hello; cat picture listing; } | cmp - both

# Every command leaves the same there, by any of its names, and whatever it held before.
knitting() { "$PROGRAM" knit "$artwork" --yarns stock --width 9 -o apart --preview "$1"; }
showing() { "$PROGRAM" show program --preview "$1"; }
recoloring() { "$PROGRAM" recolor program --from Black --to White -o apart --preview "$1"; }

ln printed twin
ln -s /dev/stdout outlet
for command in knitting showing recoloring; do
  "$command" picture > listing
  cat picture listing > expected
  for name in /dev/stdout /dev/fd/1 /dev/fd/3 outlet printed "$PWD/printed" link twin; do
    echo "$command to $name"
    "$command" "$name" > printed 3> printed
    cmp expected printed
    "$command" "$name" >> printed 3>> printed
    cat expected expected | cmp - printed
  done

  "$command" /dev/stdout | cmp - expected
  "$command" /dev/null | cmp - listing

  code=0
  "$command" /dev/stdout > /dev/full 2> err || code=$?
  [ "$code" = 3 ]
done
