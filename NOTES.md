# Notes

## Open questions
- The spec doesn't describe the machine or its file. This program assumes 1 to 8 carriers, and a
  format with 16-bit numbers for the stitches in a row, the rows and the yarns in stock.
- Does threading the machine before the first row count as swaps? Here it doesn't, since every
  program needs it, and knitting hasn't begun.
- Should there be a limit on the artwork's pixels? There's none, so a small file can ask for all the
  memory. A PNG of 110 kB and 30,000 pixels a side takes 2.7 GB if it's interlaced or piped, and
  46 MB otherwise. A limit would make strangers' artwork safe, but could refuse a real scan.
- When are two yarns' names the same? Here it's byte for byte, so names that differ only by a
  no-break space, or by how an accent is encoded, are accepted and look alike to the operator. They
  could be refused instead. Only a stock list is checked for repeats, and not a program that's read.

## Rules that must always hold
1. No row uses more yarns than there are carriers.
2. Every stitch uses a stocked yarn that's loaded at that moment.
3. A yarn that stays from one row to the next keeps its carrier.
4. No other sequence of the candidate sets is cheaper than the chosen one.
5. The reported stitch and swap counts are exactly those of the packed program.
6. The preview shows what the packed program knits.
7. A run never overwrites the files that it reads.

## Other rules
- The first row that's knitted is the bottom of the picture. Every row is stored from left to right.
- Transparent artwork is laid over white. Colors are taken as sRGB, whatever profile the PNG has.
- Every carrier always holds a yarn, even if it's idle. With fewer yarns in stock than carriers, the
  program uses and reports one carrier for each yarn.
- A swap is one carrier getting a new yarn, so two carriers that change together are two swaps. A
  swap costs at least 1.
- There's no dithering. If two loaded yarns are equally near a stitch, it gets the one that's earlier
  in the stock. Colors too close to tell apart may count as equal.
- Two yarns may share a color, but not a name. A program holds the whole stock, in the file's order.
- The same input gives the same program, on any number of cores.
- Each output is replaced whole or not at all. The program is saved first, so it stays if the
  preview can't be written, or is refused for naming the program's own file.
- The program can't go where the report is printed, unless that's /dev/null. A preview can, and
  the report then follows its end.
- A preview is at most about 2,000 pixels on its longer side, unless it needs more to show every
  stitch. Stitches that are too small to draw as Vs are plain blocks.
- A preview's pixels follow from its program. How its PNG is compressed may vary by version.
