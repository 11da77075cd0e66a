# Reviews

## 2027-01-08, at c69b74c

### Tried
- 13,600 random jobs with limits and kept yarns, and 37,000 recolorings of them, against a separate
  model of the format and the costs. No count, cost, limit, kept yarn or recolored stitch was wrong.
- 190 tall jobs of stripes, repeats and noise under limits, with up to 3,000 yarns. None crashed.
- Stripes at nearby heights, small details, odd stock lists, and previews of extreme stitch shapes.
- Files that are cut short, doubled, piped, linked or replaced during a run, and outputs that name
  an input or the report.

### Bugs
Both use example/yarns.txt.

**1. At some heights, half of a striped picture is knitted in the wrong colors, with no warning.**

The artwork is 200 by 2,048 pixels. Each line is one stocked color. Counting `y` from 0 at the bottom:
- an even line is `[Navy, Cobalt, Petrol, Aubergine][y * 4 // height]`;
- an odd line is `[Snow, Butter, Blush][y * 3 // height]`.

Run `yarnfit knit art.png --yarns example/yarns.txt --stitch 1:1 --max-swaps 0 -o p.knit`.

It should load a pale yarn, since half of the stitches are pale, and README.md says that the yarns
that a limit leads to are good. It loads Charcoal, Navy, Cobalt and Petrol, so every pale stripe is
dark, and exits with 0. That costs ten times as much as other programs within the same limit:

| Height | Options | Swaps | Pale stitches | Cost |
|-|-|-|-|-|
| 2,048 | `--max-swaps 0` | 0 | none | 1,046,837,200 |
| 2,048 | `--max-swaps 0 --keep Cream` | 0 | half | 107,813,000 |
| 2,048 | `--max-yarns 4` | 0 | half | 100,864,000 |
| 2,050 | `--max-swaps 0` | 0 | half | 89,948,000 |

It happens without limits too. Make the height 1,024 and every odd line Snow, and give
`--swap-cost 1000000000` in place of `--max-swaps 0`. All 102,400 Snow stitches are knitted in Petrol,
at a cost of 591,974,400. At `--swap-cost 100000000` they're Snow, with no swaps, at 6,579,200. With
the highest swap cost, it's also seen for two-row stripes at 2,048 rows and a three-row repeat at 1,536.

**2. The report is lost if the preview names the file that it's printed to.**

    yarnfit show p.knit --preview both > both

NOTES.md says that a preview can go where the report is printed, "and the report then follows its
end", as it does with `--preview /dev/stdout > both`. Here the run exits with 0, and `both` has only
the PNG. The same goes for `>>`, and for `knit` and `recolor`.

### For the owner to decide
1. **Should a merge load a yarn that you didn't name?** This is the first question in NOTES.md, and it
   can hurt. Knit the lighthouse with `--max-swaps 0`, and recolor Aubergine to Petrol: the operator is
   told to thread Black, which the job never had. It can even be the yarn that ran out. With a stock
   of Fern, Navy, Snow, Olive and Holly red, and a program that has the first three on three carriers,
   recolor Fern to Olive and then Olive to Navy. Fern is back on carrier 1.
2. **Should a repeated `--from` or `--to` be refused?** Given `--from Fern --to Olive --from Navy
   --to Sky`, the lighthouse has only Navy changed. It exits with 0, and 1,973 stitches are still Fern.
3. **Should a kept yarn win over another of its color?** With a stock of `#ff0000 Red wool`,
   `#ff0000 Red cotton`, White and Black, `--keep "Red cotton"` knits a red picture wholly in wool,
   which was only threaded to fill a spare carrier. That follows the rule for ties.
4. **Is a minute too long for a very tall job under `--max-swaps`?** Two-row stripes of the example's
   32 yarns in turn, 200 stitches wide on 8 carriers, take 25 s at 20,000 rows with `--max-swaps 1000`,
   and 0.3 s without. At 65,535 rows, `--max-yarns 8` takes 9 s. Adding `--max-swaps 1000`, which
   that program already meets, takes 67 s and gives a slightly dearer one.

## 2027-01-08, at ea98181

The code is the same as at the review above, and both of its bugs are still there.

### Tried
- 4,000 random PNGs of every color type, depth and filter, some interlaced, transparent or oddly
  chunked, scaled up and down. Each stitch had the nearest loaded yarn by a separate model of the
  pixels, the scaling and the shades, and the rows and the error matched.
- Pictures of up to 144 million pixels, or 262,145 wide, from a file and from a pipe on one core. The
  programs were the same. Stocks of up to 65,535 yarns under limits took at most 5 s at 600 stitches.
- 5,000 pictures in stocked colors. None had a swap to a yarn that then knitted nothing. Where they
  could be knitted exactly, ten cost over 30% more than that would, by at most three swaps' worth.
- 1,500 pictures under 40 mixes of carriers and limits each, to see whether a program for other
  limits would have been allowed and cheaper. Only one picture cost over 50% more than that.
- 6,867 sizes and repeats of upright stripes, checks and diagonals, which found the bug below.
- Recolorings of 1,500 programs. No yarn moved where one could simply take the other's place, and
  changing to an unused yarn and back gave the same bytes.
- 3,000 altered programs with a right checksum, 40 runs saving to one file at once, odd option
  values, and outputs that are full, closed or pipes. None crashed or left a broken file.

### Bugs
**1. At some widths, a picture with upright stripes loses all its pale stitches, with no warning.**

This looks like the first bug above, but it depends on the width, and was seen at every height that
was tried, from 100 to 1,000 rows. A fix for that one should be tried on this one too.

The artwork is 466 by 400 pixels, in the colors of example/yarns.txt. Counting `x` from 0 at the left
and `y` from 0 at the bottom:
- an even column is `[Navy, Cobalt, Petrol, Aubergine][y * 4 // height]`;
- an odd column is `[Snow, Butter, Blush][y * 3 // height]`.

Run `yarnfit knit art.png --yarns example/yarns.txt --width 466 --stitch 1:1 --max-swaps 0 -o p.knit`.

It should load a pale yarn, since half of every row is pale, and README.md says that the yarns that
a limit leads to are good. It loads Charcoal, Navy, Cobalt and Petrol, so all 93,200 pale stitches are
dark, and exits with 0. That costs ten times as much as other programs within the same limit:

| Width | Options | Swaps | Pale stitches | Cost |
|-|-|-|-|-|
| 466 | `--max-swaps 0` | 0 | none | 476,477,544 |
| 466 | `--max-swaps 0 --keep Cream` | 0 | half | 49,017,142 |
| 466 | `--max-yarns 4` | 0 | half | 45,901,000 |
| 466 | `--swap-cost 1000000000` | 0 | none | 497,325,918 |
| 468 | `--max-swaps 0` | 0 | half | 35,708,400 |

Each width from 40 to 2,000 was tried at 300 rows and the default swap cost. It never happened
without a limit. With `--max-swaps 0`, it happened at these:

| Columns in the repeat | Widths |
|-|-|
| 1 dark, 1 pale | 466, 932, 1,398, 1,864 |
| 1 dark, 2 pale | 699, 1,398 |
| 2 dark, 2 pale | 932, 933, 1,864, 1,865 |

### For the owner to decide
README.md or NOTES.md names each of these gaps, and each can hurt.

1. **May one stray stitch cost a motif its color?** Take 200 by 267 pixels of Sky, with Fern where
   `y < 80`, Navy over both where `x < 30`, a Holly red square of 10 by 10 from (170, 130), and one
   Black pixel at (54, 250). With `--stitch 1:1 --swap-cost 1000000`, the square is knitted in Black,
   at a cost of 436,400. Move the pixel to (55, 250), or give a tenth of that swap cost, and the square
   is red, still with no swaps, at a cost of 357.
2. **Should a PNG that says it isn't sRGB be converted, or get a warning?** A 16-bit PNG in linear
   light, with a `gAMA` chunk of 1.0, is knitted too dark and exits with 0. Pewter comes out as
   Charcoal, Coral as Holly red, and Fern as Spruce.
3. **Should `-o p.knit --preview p.knit` be refused before anything is saved?** It exits with 2 and says
   "writing this would overwrite p.knit", which reads as if the file was spared. By then the p.knit
   that was there, which may be an approved program, has been replaced by the new one.
