# Notes

## Open questions
None.

## Rules that must always hold
1. No row uses more yarns than there are carriers.
2. Every stitch uses a stocked yarn that's loaded at that moment.
3. A yarn that stays from one row to the next keeps its carrier.
4. No sequence of the candidate sets that meets the limits is cheaper than the one that `knit`
   chooses. Under `--max-yarns`, the candidates hold only the chosen yarns.
5. The reported stitch, swap and yarn counts are exactly those of the packed program.
6. The preview shows what the packed program knits.
7. A run never overwrites the files that it reads.
8. No packed program has more swaps than `--max-swaps`, or more yarns than `--max-yarns`.
9. A kept yarn never leaves its carrier.
10. A recolored program knits the same picture, stitch for stitch, with only the one yarn changed.
11. A recolored program never has the old yarn on a carrier, and has no more swaps or yarns than the
    program that it came from.
12. `recolor` loads no yarn but the new one and those that the old program loaded.
13. `knit` gives a stitch to a yarn that isn't kept only if it's nearer than every kept one.
14. A run that succeeds has delivered its whole report, wherever the preview goes.

## Other rules
- The first row that's knitted is the bottom of the picture. Every row is stored from left to right.
- Transparent artwork is laid over white. Colors are taken as sRGB, whatever profile the PNG has.
- Every carrier always holds a yarn, even if it's idle. If the stock or `--max-yarns` has fewer yarns
  than there are carriers, the program uses and reports one carrier for each yarn.
- A swap is one carrier getting a new yarn, so two carriers that change together are two swaps. A
  swap costs at least 1. Threading the machine before the first row isn't a swap.
- Valid limits always give a program. If the one that's made without `--max-swaps` and `--max-yarns`
  already meets them, that very program is written.
- Artwork whose stitches have only stocked colors is knitted exactly and without swaps, if those and
  the kept yarns fit both the carriers and `--max-yarns`.
- Stripes and checks in the example's Navy, Cobalt, Petrol, Aubergine, Snow, Butter and Blush, with
  repeats of up to eight rows or stitches, cost at most twice the cheapest program without swaps. That
  holds at any size, and on any number of carriers.
- A limit that's out of range is refused before the artwork is read. So is a kept name that isn't in
  the stock or is given twice, and so are more kept yarns than `--carriers` or `--max-yarns` allows.
  If both are too few, the message names `--carriers`.
- A repeated `--from`, `--to` or `--yarns` is refused before anything else is looked at, even with the
  same value. The message names the first of those three that's repeated. Any other option but
  `--keep` takes its last value.
- There's no limit on the artwork's pixels.
- The carriers after the kept yarns are first threaded in the stock's order.
- There's no dithering. If two loaded yarns are equally near a stitch, a kept one wins. If both are
  kept, or neither is, it gets the one that's earlier in the stock. Colors too close to tell apart may
  count as equal.
- Two yarns may share a color, but not a name. Names are compared byte for byte, by `--keep`,
  `--from` and `--to` too. A stock list is checked for repeats. A program that's read is only checked
  for repeats of the two names that `recolor` is given, and such a name is refused with 2.
- A program holds the whole stock, in the file's order, whatever `--max-yarns` is.
- `recolor` puts the new yarn on just the carriers that had the old one, and moves nothing else,
  unless that would load it twice or move it between two rows. Then it stays where it is, and a yarn
  that was to replace it takes a free carrier. A swap that's no longer needed isn't made, so a yarn
  may stay on, idle, for longer.
- If both yarns are threaded for the first row, the new one takes the old one's carrier, unless it
  never leaves its own. The freed carrier gets the yarn of the first swap. If there are no swaps, the
  program has one carrier fewer, and the last carrier's yarn moves to the freed one.
- A program doesn't say which yarns were kept. So `recolor` treats any yarn that never leaves its
  carrier as kept, and leaves it there, apart from the old yarn and that last carrier's.
- The same input gives the same program, on any number of cores.
- Each output is replaced whole or not at all. The program is saved first, so it stays if the
  preview can't be written, or is refused for naming the program's own file.
- The program can't go where the report is printed, unless that's /dev/null. A preview can, by any
  name of that file. It's then printed ahead of the report, so it doesn't replace what the file holds,
  and a run that fails may leave a part of it.
- A preview is at most about 2,000 pixels on its longer side, unless it needs more to show every
  stitch. Stitches that are too small to draw as Vs are plain blocks.
- A preview's pixels follow from its program. How its PNG is compressed may vary by version.
