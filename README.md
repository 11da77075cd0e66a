# yarnfit

yarnfit turns a picture into a stitch program for a knitting machine that can hold only a few yarns
at a time. You give it a PNG and a list of the yarns that you have in stock, and it decides which
yarn knits each stitch.

The machine holds each yarn on a *carrier*, so a row can only use as many yarns as there are
carriers. Between two rows, the operator can stop the machine and put a different yarn on a carrier,
which is called a *swap*. Swaps give the picture more colors, but they slow the work down. So
yarnfit puts a price on each swap, and makes one only where the picture gains enough to pay for it.

## Knitting a picture
From the top of this project, build the program and knit the example:

    stet build -o tmp/yarnfit
    tmp/yarnfit knit example/lighthouse.png --yarns example/yarns.txt \
      --out tmp/lighthouse.knit --preview tmp/lighthouse.png

This saves the program for the machine in tmp/lighthouse.knit, and a picture of the knitted fabric
in tmp/lighthouse.png. It also prints a report, which starts like this:

    width            200
    rows             267
    carriers           4
    swaps             39
    yarns             22
    stitches       53400
                     207  #16161a Black
                     877  #8b8f96 Pewter

`yarns` counts those that are ever on a carrier, and the lines after `stitches` give the stitches in
each yarn. The report ends with the color `error`, which says how far the fabric is from the
artwork, and the `cost`, which is that error plus the price of the swaps. Knitting a black stitch
for a white one is 19,600 points of error, and a near miss is about 100.

| Option | Default | Meaning |
|-|-|-|
| `--yarns FILE` | | This is the stock, with a line such as `#b3202c Holly red` for each yarn. |
| `--width N` | 200 | A row has this many stitches. The number of rows follows from the proportions. |
| `--stitch W:H` | 4:3 | This is a stitch's width to its height. A gauge of 28 stitches by 36 rows is `36:28`. |
| `--carriers N` | 4 | The machine has this many carriers, up to 8. If the stock or `--max-yarns` has fewer yarns, the program uses one carrier for each. |
| `--swap-cost N` | 10000 | One swap is worth this much color error. Raise it for fewer swaps. |
| `--max-swaps N` | | The program makes at most this many swaps, from 0 to 1000. |
| `--max-yarns N` | | At most this many yarns, from 1 to 65535, are ever on a carrier, knitted or idle. They're chosen from the whole stock. |
| `--keep NAME` | | This yarn is *kept* on its carrier from the first row to the last. Repeat the option to keep more. They take carriers 1, 2 and so on, and count toward `--max-yarns`. |

The artwork can have any number of pixels, and isn't dithered. To knit pixel art one stitch to a
pixel, give its width and `--stitch 1:1`.

The limits work alone or together, and they cost the example this much:

| Limits | Swaps | Yarns | Cost |
|-|-|-|-|
| None | 39 | 22 | 5,100,956 |
| `--max-yarns 8` | 10 | 8 | 11,387,163 |
| `--max-swaps 8` | 8 | 12 | 8,609,517 |
| `--max-yarns 12 --max-swaps 12` | 12 | 12 | 7,856,109 |

## Working with a saved program
    tmp/yarnfit show tmp/lighthouse.knit
    tmp/yarnfit recolor tmp/lighthouse.knit --from Fern --to Olive --out tmp/olive.knit

`show` prints a program's counts, and then tells the operator which yarn to thread on each carrier
and when to swap it.

`recolor` changes one yarn to any other in the program's own stock, and prints what `show` would for
the new program. Nothing is planned again, so the artwork isn't needed. The new yarn is loaded
wherever the old one was, even if it was idle, and if the old one was never loaded, the program
stays the same. If the program already uses the new yarn, the two are merged. That can save swaps,
move yarns to other carriers or leave one carrier fewer, so load the machine from the new list.

Both take `--preview FILE`, as `knit` does. Every command exits with 2 for bad input, and with 3 if
it can't write its output. A pipe that's closed while the report is printed ends the run with 141,
as it does other commands. But if the preview goes to that pipe too, and can't be written, the code
is 3. NOTES.md has the finer rules.

## What's sure
Some things here are *proved*, which means that the compiler has shown them for every input. Some
are *checked on every run*, before the file in question is written, and it's proved that no run can
skip the check. The rest are *only tested*, on examples and on random inputs. This account follows a
job from start to end.

**Reading your files.** It's proved that no stock list, PNG or saved program can crash the code that
parses it, short of running out of memory. It's only tested that your options and stock are read
correctly, that bad ones are refused, and that the artwork gives the right color for each stitch and
the right number of rows. The proofs below take those as given. It's also only tested that nothing
crashes in scaling, planning or drawing.

**Choosing the yarns.** There are too many sets of yarns to try them all, so `knit` first searches
for some promising sets for each row, its *candidates*. It's proved that each row loads one of its
candidates, and that no sequence of them within `--max-swaps` costs less. (When that limit rules out
the cheapest sequence, the least cost is proved, and each run checks that its sequence comes to
that.)

The search for candidates is only tested, and so is the choice of yarns under `--max-yarns`. These
rules are among those that are tested:
- Valid limits always give a program. If the one that's made without `--max-swaps` and `--max-yarns`
  already meets them, that very program is written.
- Artwork whose stitches have only stocked colors is knitted exactly and without swaps, if those and
  the kept yarns fit the carriers that are used.
- Stripes, checks and dots in the example's Navy, Cobalt, Petrol, Aubergine, Snow, Butter and Blush,
  with repeats of up to eight, cost at most twice the cheapest program without swaps, whatever their
  size and the number of carriers.

So a program is good, but may not be the best. On the example at 140 stitches, the cost was within
2% of the best over all 35,960 sets. But in artwork of more than 16 shades, the search can miss a
small detail and give its carrier to a smaller one. And adding `--max-swaps` to a job with
`--max-yarns` can give a slightly dearer program, even if the first one made few enough swaps.

**The program.** It's proved that `knit`'s program has your stock, width and stitch, and as many of
your carriers as it can fill. It's also proved that each stitch gets the nearest loaded yarn, and
that the reported error and cost are those of its stitches and swaps. Every run checks that it's
within your limits, and that each kept yarn is on its own carrier in every row.

Every program, whether it's made or read, is also checked against the machine. No row uses more
yarns than there are carriers, every stitch uses a stocked yarn that's loaded at that moment, and a
yarn that stays keeps its carrier.

**Recoloring.** It's proved that the new program knits the same picture with only the named yarn
changed, and has the same size, stitch and stock. It has no more swaps or yarns than before, never
loads the old yarn, and loads no others but the new one and those that the old program loaded. It
has one carrier fewer just when two loaded yarns are merged in a program with no swaps, and any
other yarn that never left its carrier stays there, unless that's the one that goes. Where the rest
of the yarns end up is only tested, and so is which names are refused.

**What's written.** It's proved that a run that succeeds has written each file that you asked for
and printed its whole report, that the saved program reads back the same, and that the report's
counts are exactly those of that file. Every run checks that no output is one of its inputs, and
that the program, the preview and the report don't overwrite each other. Another program could still
move a file there between the check and the save.

The preview is proved to be drawn from the saved program, but that it shows each stitch in its place
and color is only tested. So is the list of swaps. It's also only tested that the machine could read
the program from the description of its format, that a file is recognized by each of its names and
replaced whole or not at all, and that the output is the same on any number of cores. The preview's
compression may vary between versions, but its pixels don't.

## Speed
These times are on four cores with AVX-512, for artwork of 3,000 by 4,000 pixels, 120 yarns and a
preview.

| Stitches in a row | Carriers | Photograph | Flat illustration | Memory |
|-|-|-|-|-|
| 300 | 4 | 60 ms | 19 ms | 12 MB |
| 1,000 | 6 | 70 ms | 35 ms | 19 MB |
| 3,000 | 8 | 220 ms | | 80 MB |

Limits take longer. With `--max-yarns 16 --max-swaps 100`, those photographs take about 0.2 s at
1,000 stitches and 6 carriers, and one that needs 400 swaps without the limits takes 2 s.

Some jobs are much slower, and these may not be the worst:
- Tall stripes are slow under `--max-swaps 1000`. On 8 carriers, 20,000 rows of 200 stitches have
  taken 49 s, though they take under a second without the limit.
- Cutting 65,535 rows of stripes or noise down to 1,000 swaps and a few yarns takes a minute or
  more, and 1 GB.
- A dithered picture of 3,000 by 4,000 stitches, with a stock of 65,535 yarns, has taken four
  minutes.

A large job needs about 5 bytes of memory for each stitch, and a preview whose stitches are drawn as
Vs needs 6 for each pixel. An interlaced, piped or otherwise unusual PNG is read whole, which takes
at least 3 bytes for each of its pixels. `recolor` takes 60 ms for 3,000 by 4,000 stitches, and 11 s
and 10 GB for the largest program that the format holds, which is 65,535 by 65,535.

## For programmers
src/main.stet reads the command line, and runs one of src/commands/. Files are read in
src/inputs.stet, and src/outputs.stet says what may be written where, and in what order. `knit`
makes its options into a job (src/job.stet), and takes these steps:

1. It averages the artwork onto the grid of stitches (src/scaling.stet). A stitch's shade is a point
   in Oklab with the two chroma axes doubled, and its error is a squared distance (src/color.stet).
   Shades are estimated in single precision, and any that's in doubt is worked out exactly. The
   bound on that estimate is argued in src/estimate.stet and tested, but isn't proved.
2. It finds a good set of yarns for each band of 1, 2, 4… rows (src/bands.stet), from a sample of
   the band's stitches (src/sampling.stet), and one for the whole picture (src/whole_picture.stet).
   The bands are searched while the PNG is still being inflated (src/survey.stet).
3. It scores those sets on each row (src/offers.stet), and picks the cheapest sequence by dynamic
   programming (src/schedule.stet, src/cost.stet). Rows then borrow yarns from the rows around them
   (src/borrowing.stet), and it picks again. src/choosing.stet directs this step and the next.
4. If there are too many swaps, it picks the cheapest sequence within the limit
   (src/rationing.stet), and tries other yarns in it (src/stand_ins.stet). If there are too many
   yarns, it gives up those that are missed least (src/narrowing.stet).
5. It gives each yarn a carrier and each stitch a yarn (src/stitching.stet), packs the program in
   the format that's described at the top of src/packing.stet, and draws the preview
   (src/preview.stet).

`stet prove` proves the claims, and `stet test --scripts` runs the tests. Each module's tests are
beside it. src/plain.tests has slow, plain versions of the tuned code to compare it with, and
test/machine.py knits the built program's output on its own model of the machine.
slow/time_limits.py times a large job under limits. bench/make_load.c writes the artwork for the
table above, and bench/time_load.py times builds on it and checks that they give the same answers.
