# Reviews

## 2027-01-09, at 2d73420

I read the code, and tried the built page in Chromium. A slash parts the lines of a pattern.

- About 90 patterns by hand, on stitches in plain words, labels, sizes, filled-in rows, markers and
  "until", up to the limit on rows. I found no bug in "until".
- About 5,400 generated patterns, looking only for a crash or a hang. There was none.
- Clicking squares while zoomed and scrolled, scrolling all of a long Counts, links, odd files, two
  tabs, five deletes and their Undos, and full or damaged storage. Nothing was lost without warning.
- 12 sizes of 1,000 rounds with 199 markers, which took 1.4 s to draw. The largest SVG took 8 s.

### Bugs

1. **A decrease that's written in words is read as slipped stitches, and ticked.**
   - Input: "Cast on 10 sts. / Row 1: k2tog, k to last 2 sts, slip, slip, knit. / Row 2: p2tog, p to
     last 2 sts, slip, slip, purl."
   - Right answer: 8 sts and then 6, as with "ssp", or else a problem on that line. "Slip, slip,
     purl" is what Help and the key call ssp, and row 1's "slip, slip, knit" is read as ssk.
   - The page says "Every row adds up", with 8 sts and then 7. Row 2 ends in two slipped stitches.
   - "Slip slip knit" with no commas goes the same way. "Cast on 12 sts. / Row 1: repeat yarn over
     and slip slip knit to end." is ticked with 16 sts and no decrease. With the commas it has 12.
2. **A round that's labeled "R2" is charted as a flat WS row, and ticked.**
   - Input: "Cast on 12 sts and join in the round. / Rnd 1: knit. / R2: knit. / R3: knit. / R4: knit."
   - Right answer: four rounds of plain knit, or else a problem that asks for "Row" or "Rnd". "R" is
     short for both, and nothing here says to turn the work. README.md makes only "Row" and "Next
     row" always flat.
   - The page says "Every row adds up", and charts R2 and R4 as WS rows, so stockinette comes out
     as garter stitch. Counts has "Round 1", "Row 2", "Row 3" and "Row 4". With "R1" for "Rnd 1",
     every line is a flat row.
3. **A period at the end of the sizes becomes a size.**
   - Input: "Sizes: S (M, L). / Cast on 10 (12, 14) sts. / Row 1: knit."
   - Right answer: three sizes, all ticked. A cast-on, a row and a repeat can each end in a period.
   - The page draws no chart, and blames line 2: "This has 3 numbers, but the pattern has 4 sizes."
     With "Cast on 10 sts", it says "Every row adds up in all 4 sizes", and the fourth is named ".".
     "Sizes: 32 (36, 40) inches" is counted as four sizes too.

### For the owner to decide

The first five follow README.md's rules. But each is ticked, with a chart that the designer probably
didn't mean.

- **Knitting on the cast-on line can be passed over.** "Cast on 10 sts with A and 10 with B" has 10
  sts, and "Cast on 10 sts, join and rib for 5 cm" has no rib.
- **"Join in the round" doesn't make rounds.** After it, three lines of "Knit." are flat garter stitch.
- **"Across" covers one stitch.** "Yo, k2tog across" takes 10 sts to 6, with a single yo. "K2, p2
  across" is refused for the same doubt.
- **A dash after "until" means 0 sts,** where a designer would mean "not in this size". In "Sizes: S
  (M) / Cast on 10 (12) sts. / Row 1: BO 2, k to end. / Repeat row 1 until 4 (-) sts remain.", M
  binds off all of its stitches.
- **A section's numbers may be taken to go on from the one before.** In "Cast on 10 sts / Rows 1-3:
  knit / # Lace / Odd rows: purl / Even rows: knit / Row 6: k2tog across", Lace has only rows 4 to 6.
- **Counts scrolls the names of rows out of sight.** With nine sizes and markers, in a window 1,280
  pixels wide, the largest sizes can't be seen beside the names that say how many repeats they took.
- **Damaged saves can't be got back from the page,** though the browser does keep their text, under
  "patterns.unread". One save that's cut short takes every pattern with it.
