# Reviews

## 2027-01-08, at c69b74c

### Tried
- 13,600 random jobs with limits and kept yarns, and 37,000 recolorings of them, against a separate
  model of the format and the costs. No count, cost, limit, kept yarn or recolored stitch was wrong.
- 190 tall jobs of stripes, repeats and noise under limits, with up to 3,000 yarns. None crashed.
- Stripes at nearby heights, small details, odd stock lists, and previews of extreme stitch shapes.
- Files that are cut short, doubled, piped, linked or replaced during a run, and outputs that name
  an input or the report.

### Bugs
Both use example/yarns.txt.

**1. At some heights, half of a striped picture is knitted in the wrong colors, with no warning.**

The artwork is 200 by 2,048 pixels. Each line is one stocked color. Counting `y` from 0 at the bottom:
- an even line is `[Navy, Cobalt, Petrol, Aubergine][y * 4 // height]`;
- an odd line is `[Snow, Butter, Blush][y * 3 // height]`.

Run `yarnfit knit art.png --yarns example/yarns.txt --stitch 1:1 --max-swaps 0 -o p.knit`.

It should load a pale yarn, since half of the stitches are pale, and README.md says that the yarns
that a limit leads to are good. It loads Charcoal, Navy, Cobalt and Petrol, so every pale stripe is
dark, and exits with 0. That costs ten times as much as other programs within the same limit:

| Height | Options | Swaps | Pale stitches | Cost |
|-|-|-|-|-|
| 2,048 | `--max-swaps 0` | 0 | none | 1,046,837,200 |
| 2,048 | `--max-swaps 0 --keep Cream` | 0 | half | 107,813,000 |
| 2,048 | `--max-yarns 4` | 0 | half | 100,864,000 |
| 2,050 | `--max-swaps 0` | 0 | half | 89,948,000 |

It happens without limits too. Make the height 1,024 and every odd line Snow, and give
`--swap-cost 1000000000` in place of `--max-swaps 0`. All 102,400 Snow stitches are knitted in Petrol,
at a cost of 591,974,400. At `--swap-cost 100000000` they're Snow, with no swaps, at 6,579,200. With
the highest swap cost, it's also seen for two-row stripes at 2,048 rows and a three-row repeat at 1,536.

**2. The report is lost if the preview names the file that it's printed to.**

    yarnfit show p.knit --preview both > both

NOTES.md says that a preview can go where the report is printed, "and the report then follows its
end", as it does with `--preview /dev/stdout > both`. Here the run exits with 0, and `both` has only
the PNG. The same goes for `>>`, and for `knit` and `recolor`.

### For the owner to decide
1. **Should a merge load a yarn that you didn't name?** This is the first question in NOTES.md, and it
   can hurt. Knit the lighthouse with `--max-swaps 0`, and recolor Aubergine to Petrol: the operator is
   told to thread Black, which the job never had. It can even be the yarn that ran out. With a stock
   of Fern, Navy, Snow, Olive and Holly red, and a program that has the first three on three carriers,
   recolor Fern to Olive and then Olive to Navy. Fern is back on carrier 1.
2. **Should a repeated `--from` or `--to` be refused?** Given `--from Fern --to Olive --from Navy
   --to Sky`, the lighthouse has only Navy changed. It exits with 0, and 1,973 stitches are still Fern.
3. **Should a kept yarn win over another of its color?** With a stock of `#ff0000 Red wool`,
   `#ff0000 Red cotton`, White and Black, `--keep "Red cotton"` knits a red picture wholly in wool,
   which was only threaded to fill a spare carrier. That follows the rule for ties.
4. **Is a minute too long for a very tall job under `--max-swaps`?** Two-row stripes of the example's
   32 yarns in turn, 200 stitches wide on 8 carriers, take 25 s at 20,000 rows with `--max-swaps 1000`,
   and 0.3 s without. At 65,535 rows, `--max-yarns 8` takes 9 s. Adding `--max-swaps 1000`, which
   that program already meets, takes 67 s and gives a slightly dearer one.
