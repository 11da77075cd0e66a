# Notes

## Rules that must always hold
1. No row uses more yarns than there are carriers.
2. Every stitch uses a stocked yarn that's loaded at that moment.
3. A yarn that stays from one row to the next keeps its carrier, and a kept yarn stays in every row.
4. No sequence of the candidate sets that meets the limits is cheaper than the one that `knit`
   chooses. Under `--max-yarns`, the candidates hold only the chosen yarns.
5. No program from `knit` has more swaps than `--max-swaps`, or more yarns than `--max-yarns`.
6. `knit` gives each stitch the nearest loaded yarn. A tie goes to a kept yarn, and otherwise to the
   one that's earlier in the stock. Colors too close to tell apart may count as a tie.
7. The reported stitch, swap and yarn counts are exactly those of the packed program, and the
   preview shows what that program knits.
8. A recolored program knits the same picture, stitch for stitch, with only the one yarn changed.
9. A recolored program never loads the old yarn, and loads no others but the new one and those that
   the old program loaded. It has no more swaps or yarns than the old program.
10. A run never overwrites the files that it reads.
11. A run that succeeds has delivered its whole report, wherever the preview goes.

## Other rules

### Artwork and stock
- Transparent artwork is laid over white.
- Colors are taken as sRGB, with no warning if the PNG says otherwise. So artwork that's stored in
  linear light is knitted too dark.
- Two yarns may share a color, but a stock list can't repeat a name. Names are compared byte for
  byte, by `--keep`, `--from` and `--to` too. A program that's read may repeat a name, and `recolor`
  refuses just that name, with 2.

### Options
- A repeated `--from`, `--to` or `--yarns` is refused before anything else is looked at, even with
  the same value. The message names the first of those three that's repeated. Any other option but
  `--keep` takes its last value.
- A limit that's out of range is refused before the artwork is read. So is a kept name that isn't in
  the stock or is given twice, and so are more kept yarns than `--carriers` or `--max-yarns` allows.
  If both are too few, the message names `--carriers`.

### Programs
- The first row that's knitted is the bottom of the picture. Every row is stored from left to right.
- A program holds the whole stock in the list's order, with the yarns that it never loads.
- Every carrier always holds a yarn, even if it's idle. The carriers after the kept yarns are first
  threaded in the stock's order.
- Each carrier that gets a new yarn is a swap, so two that change together are two swaps. A swap
  costs at least 1. Threading the machine before the first row isn't a swap.
- `recolor` puts the new yarn on just the carriers that had the old one, and moves nothing else,
  unless that would load the new yarn twice or move it between two rows. In that case:
  - The new yarn stays where it is, and a yarn that was to replace it takes a free carrier. A swap
    that's no longer needed isn't made, so a yarn may stay on, idle, for longer.
  - A program doesn't say which yarns were kept, so any but the old one that never leaves its
    carrier is left there, unless that carrier is dropped.
  - If both yarns are threaded for the first row, the new one takes the old one's carrier, unless it
    never leaves its own. The freed carrier gets the yarn of the first swap. If there are no swaps,
    the last carrier's yarn moves to the freed one, and the last carrier is dropped.

### Outputs
- The program is saved before the preview, so it stays if the preview can't be written. That
  includes a preview that names the program's own file: it's refused with 2, but by then the new
  program has replaced whatever that file held.
- The program can't go where the report is printed, unless that's /dev/null. A preview can, by any
  name of that file. It's then printed ahead of the report, so it doesn't replace what the file
  holds, and a run that fails may leave a part of it.
- A preview is at most about 2,000 pixels on its longer side, unless it needs more to show every
  stitch. Stitches that are too small to draw as Vs are plain blocks.
