# Notes

## Open questions
- The spec doesn't describe the machine or its file. This program assumes 1 to 8 carriers, and a
  format with 16-bit numbers for the stitches in a row, the rows and the yarns in stock.
- Does threading the machine before the first row count as swaps? Here it doesn't, since every
  program needs it, and knitting hasn't begun.

## Rules that must always hold
1. No row uses more yarns than there are carriers.
2. Every stitch uses a stocked yarn that's loaded at that moment.
3. A yarn that stays from one row to the next keeps its carrier.
4. No other sequence of the candidate sets is cheaper than the chosen one.
5. The reported stitch and swap counts are exactly those of the packed program.
6. The preview shows what the packed program knits.
7. A run never overwrites the files that it reads.
