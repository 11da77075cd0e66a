# yarnfit

Turns a PNG into a stitch program for a knitting machine that carries only a few yarns at a time. It
picks each row's yarns from your stock, and swaps one only where the picture gains enough to pay for
the stop.

    stet build -o tmp/yarnfit
    tmp/yarnfit knit example/lighthouse.png --yarns example/yarns.txt \
      --out tmp/lighthouse.knit --preview tmp/lighthouse.png
    tmp/yarnfit show tmp/lighthouse.knit
    tmp/yarnfit recolor tmp/lighthouse.knit --from Fern --to Olive --out tmp/olive.knit

`knit` writes the packed program and a preview that's decoded from it. It prints the swaps, how
many yarns are ever on a carrier, the stitches in each yarn, the color error and the total cost.
`show` reads a saved program, prints its counts and a list of its swaps, and takes `--preview` too.
`recolor` changes one yarn in a saved program. All three exit with 2 for bad input, and with 3 if
they can't write their output. A closed pipe ends them with 141, as it does other commands.

| `knit`'s option | Default | Meaning |
|-|-|-|
| `--yarns FILE` | | The stock, with a line such as `#b3202c Holly red` for each yarn. A second list is refused |
| `--width N` | 200 | Stitches in a row. The number of rows follows from the proportions |
| `--stitch W:H` | 4:3 | A stitch's width to its height. A gauge of 28 stitches by 36 rows is `36:28` |
| `--carriers N` | 4 | Yarns that the machine carries at once, up to 8 |
| `--swap-cost N` | 10000 | The color error that one swap is worth. Raise it for fewer swaps |
| `--max-swaps N` | | The most swaps, from 0 to 1000. One that doesn't pay still isn't made |
| `--max-yarns N` | | The most yarns that are ever on a carrier, knitted or idle, from 1 to 65535. They're chosen from the whole stock |
| `--keep NAME` | | A yarn that stays on a carrier from the first row to the last. Repeat it for more. They take carriers 1, 2 and so on, and count toward `--max-yarns` |

A stitch's error is its squared distance from the artwork in Oklab, with the two chroma axes doubled.
Black for white is 19,600 points, and a near miss is about 100. To knit pixel art one stitch to a
pixel, give its width and `--stitch 1:1`.

The limits work alone or together. The yarns that they lead to are good, but may not be the best.
The example costs:

| Limits | Swaps | Yarns | Cost |
|-|-|-|-|
| None | 39 | 22 | 5,100,956 |
| `--max-yarns 8` | 10 | 8 | 11,387,163 |
| `--max-swaps 8` | 8 | 12 | 8,609,517 |
| `--max-yarns 12 --max-swaps 12` | 12 | 12 | 7,856,109 |

## Changing one yarn
    yarnfit recolor PROGRAM --from NAME --to NAME --out FILE [--preview FILE]

Every stitch in the old yarn is knitted in the new one, and every other stitch keeps its yarn. The
operator loads the new yarn instead of the old, even where it was idle. Nothing is planned again, so
the artwork isn't needed. It prints and draws what `show` would for the new program, which can't be
written over the old one.

The new yarn is any other in the program's own stock, even one that it already uses. The two are then
merged, which can save swaps and change which carrier a yarn is on, so load the machine from the new
list. If the program has no swaps, a merge leaves it with one carrier fewer. A run changes one yarn,
so a second `--from` or `--to` is refused. NOTES.md has the details, and src/recoloring.stet the code.

## How it works
1. The artwork is averaged onto the grid of stitches (src/chart.stet, src/scaling.stet). Shades are
   estimated in single precision, and any that's in doubt is worked out exactly (src/estimate.stet).
2. A good set of yarns is found for each band of 1, 2, 4… rows (src/bands.stet, src/search.stet),
   and scored on each row of that band (src/scoring.stet). A band of several rows is judged by a
   scattered sample of 512 stitches. But if the whole picture has at most 16 shades, its own set is
   found from a count of every stitch (src/census.stet). Otherwise, carriers that its sample doesn't
   need go to the details that it missed (src/spares.stet).
3. Dynamic programming picks the sequence with the least error plus swap cost (src/schedule.stet).
4. Rows get more candidates by borrowing yarns from the rows around them, and the sequence is picked
   again, for up to eight rounds (src/borrowing.stet).
5. If that has too many swaps, the cheapest sequence within the limit is picked (src/rationing.stet).
   It's picked again among variations on itself, in which other yarns stand in for its own
   (src/stand_ins.stet), until that gains next to nothing.
6. If it has too many yarns, those that are missed least are given up a few at a time, and the rest
   are traded for better ones from the stock (src/narrowing.stet). Each time, the sequence is picked
   again from sets of just the yarns that are left.
7. Yarns get their carriers, and each stitch gets the nearest loaded yarn. The top of
   src/packing.stet describes the file.
8. The preview is drawn (src/preview.stet). If its stitches are plain blocks, it's compressed
   straight from them instead (src/blocks.stet).

The averaging and the search run while the PNG is still being inflated, so the picture isn't held
whole (src/survey.stet). It needs 3 bytes for each pixel under the rows that are being averaged. An
interlaced, piped or otherwise unusual file is read whole first, and needs at least that for all of
its pixels.

The candidates aren't all possible sets. On the example at 140 stitches and seven swap costs, the
result was within 2% of the best over all 35,960 sets. When the artwork has more than 16
shades, a detail that a sample misses can lose its yarn to a smaller one that it hits.

## Speed
These are on four cores with AVX-512, for artwork of 3,000 by 4,000 pixels, 120 yarns and a preview.

| Stitches in a row | Carriers | Photograph | Flat illustration | Memory |
|-|-|-|-|-|
| 300 | 4 | 60 ms | 19 ms | 12 MB |
| 1,000 | 6 | 70 ms | 35 ms | 19 MB |
| 3,000 | 8 | 220 ms | | 80 MB |

Most of a small job from a photograph is inflating its PNG, which only one core can do. A large job
needs about 5 bytes of memory for each stitch. A preview whose stitches are drawn as Vs needs 6 for
each pixel, and is most of the example's 35 ms.

With `--max-yarns 16 --max-swaps 100`, those photographs take about 0.2 s at 1,000 stitches and 6
carriers, and one that needs 400 swaps without them takes 2 s. The slowest job that was tried is
65,535 rows of noise on 8 carriers, cut down to 1,000 swaps and 16 yarns, in a minute and 1 GB.

`recolor` takes 60 ms for 3,000 by 4,000 stitches. The largest program that the format holds, of
65,535 by 65,535, takes 11 s and 10 GB.

bench/make_load.c writes such artwork. bench/time_load.py times builds on it, and checks that they
give the same answers.

## What's sure
The proofs take it that the stock list and options were read correctly, and that the artwork gave the
right color for each stitch. That's only tested. So is the search for each row's candidate sets of
yarns: a program can be the cheapest among its candidates and still be a poor picture. Running out of
memory isn't counted as a crash.

**Proved**
- A run that succeeds has saved the program under the name that you gave, and printed its whole report.
  Any preview was saved under its name too, or printed first if that names the report's file.
- Every program is packed in the format of src/packing_format.stet, and reads back the same.
- The printed counts of stitches, swaps, yarns and stitches by yarn are those of the file that was
  saved, or that `show` read. The list of swaps is only tested.
- The preview is drawn from that file's program too. That it shows every stitch in its place and its
  color is only tested, apart from one step in compressing a preview of plain blocks.
- No stock list, packed program or PNG can crash the code that parses it. That there's no crash in
  passing the pixels on, scaling, planning or drawing is only tested.

For `knit`:
- The program has your stock, your width and your stitch. It has as many carriers as you gave, unless
  the stock or `--max-yarns` has fewer yarns, and then one for each. Its number of rows is only tested.
- Each row loads one of its candidate sets, and no sequence of them within `--max-swaps` costs less.
  If that limit rules out the cheapest sequence, the least cost within it is proved, and each run
  checks that its sequence comes to just that.
- Each stitch gets the nearest loaded yarn. A tie goes to a kept yarn, and then to the one that's
  earlier in the stock. So a yarn that isn't kept only gets a stitch if it's nearer than every kept one.
- Changing from one row's set to the next moves no yarn that stays, and takes one swap for each new
  yarn.
- The reported error and cost are those of the finished stitches and swaps. src/fit.stet defines the
  error.

For `recolor`:
- The saved program knits the same picture with only the named yarn changed, and has the same width,
  rows, stitch and stock. If the old yarn was never on a carrier, it's the same program.
- It never has the old yarn on a carrier, and has the new one in every row that had the old.
- It has no more swaps or yarns than before, and loads no yarn but the new one and those that the old
  program loaded.
- Changing one yarn to another can't crash once the two names are accepted. Which names are accepted
  is only tested.
- It has one carrier fewer if the old program had both yarns loaded and no swaps, and otherwise just
  as many. Any other yarn that never left its carrier, such as a kept one, stays on it unless that
  carrier is dropped.

**Checked on every run,** before the file in question is written. It's proved that no run can skip
these checks.
- No row uses more yarns than there are carriers, every stitch uses a stocked yarn that's loaded at
  that moment, and a yarn that stays keeps its carrier. That covers a program that's read, too.
- `knit`'s program has no more swaps or yarns than you allowed, and each yarn that you named with
  `--keep` is on its own carrier in every row.
- An output isn't one of the files that the run has read, and the preview isn't the program's file.
  Another program could still move a file there between the check and the save.
- Nothing is saved over the file where the report is printed.

A run also checks its cost and reads its packed bytes back, though both are proved.

**Only tested,** besides what's named above
- That a stock list gives the right colors and names.
- That the report's file is recognized by each of its names (test/outputs.sh, test/run.sh).
- That `recolor` moves nothing else where it's enough to put one yarn in the other's place, and
  which carriers the yarns get where it isn't.
- That a PNG gives the right pixels, and the same ones whether it's streamed or read whole.
- Scaling, the shades of colors, and the search for candidates. The shortcuts in scaling and
  searching are compared with the plain versions in src/plain.tests.
- That artwork whose stitches have only stocked colors is knitted exactly and with no swaps, if those
  and the kept yarns fit the carriers that are used.
- That stripes, checks and dots in seven of the example's colors, with repeats of up to eight, cost at
  most twice the cheapest program without swaps (src/stripes.tests).
- That a repeated `--from`, `--to` or `--yarns` is refused.
- That valid limits always give a program, that limits which are already met don't change it, and
  that invalid ones are refused. So is the choice of yarns, and that the candidates then hold no
  others. slow/time_limits.py checks the time that a large job takes under limits.
- The bound on an estimate's error, which is argued in a comment. The sums are tested against it on
  stitches of hundreds of lines or columns, the rounding on light that's as far off as it allows,
  and the two together on borderline colors, with up to 12,000 lines or columns to a stitch.
- That the output is the same on any number of cores (test/cores.sh), and that a file is replaced
  whole or not at all.
- That the format is the one that's described at the top of src/packing.stet. test/machine.py knits
  the built program's output on its own model of the machine, and checks the report, the preview and
  the list of swaps.
