#!/bin/sh
# The program, the preview and the report are the same on any number of cores.
set -eu

example=$(dirname "$0")/../example

knit() {
  STET_CORES=$1 "$PROGRAM" knit "$2" --yarns "$example/yarns.txt" --width "$3" --carriers "$4" \
    --swap-cost "$5" ${6-} -o "$1.knit" --preview "$1.png" > "$1.txt"
}

expect_same() {
  knit 1 "$@"
  for cores in 2 3 8; do
    knit "$cores" "$@"
    for ending in knit png txt; do cmp "1.$ending" "$cores.$ending"; done
  done
}

# The first preview is drawn as Vs. It then serves as artwork that's streamed in many steps.
expect_same "$example/lighthouse.png" 150 4 10000
mv 1.png fabric.png
expect_same fabric.png 500 8 300
expect_same fabric.png 40 2 1
expect_same fabric.png 300 5 300 "--max-swaps 12 --max-yarns 10 --keep Mint"

# Flat colors, in many batches of rows and many parts of a preview.
expect_same "$example/lighthouse.png" 1500 5 2000
