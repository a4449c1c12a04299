# Reviews

## 2027-01-09, at 2d73420

I read the code, and tried the built page in Chromium. A slash parts the lines of a pattern.

- About 90 patterns by hand, on stitches in plain words, labels, sizes, filled-in rows, markers and
  "until", up to the limit on rows. I found no bug in "until".
- About 5,400 generated patterns, looking only for a crash or a hang. There was none.
- Clicking squares while zoomed and scrolled, scrolling all of a long Counts, links, odd files, two
  tabs, five deletes and their Undos, and full or damaged storage. Nothing was lost without warning.
- 12 sizes of 1,000 rounds with 199 markers, which took 1.4 s to draw. The largest SVG took 8 s.

### Bugs

1. **A decrease that's written in words is read as slipped stitches, and ticked.**
   - Input: "Cast on 10 sts. / Row 1: k2tog, k to last 2 sts, slip, slip, knit. / Row 2: p2tog, p to
     last 2 sts, slip, slip, purl."
   - Right answer: 8 sts and then 6, as with "ssp", or else a problem on that line. "Slip, slip,
     purl" is what Help and the key call ssp, and row 1's "slip, slip, knit" is read as ssk.
   - The page says "Every row adds up", with 8 sts and then 7. Row 2 ends in two slipped stitches.
   - "Slip slip knit" with no commas goes the same way. "Cast on 12 sts. / Row 1: repeat yarn over
     and slip slip knit to end." is ticked with 16 sts and no decrease. With the commas it has 12.
2. **A round that's labeled "R2" is charted as a flat WS row, and ticked.**
   - Input: "Cast on 12 sts and join in the round. / Rnd 1: knit. / R2: knit. / R3: knit. / R4: knit."
   - Right answer: four rounds of plain knit, or else a problem that asks for "Row" or "Rnd". "R" is
     short for both, and nothing here says to turn the work. README.md makes only "Row" and "Next
     row" always flat.
   - The page says "Every row adds up", and charts R2 and R4 as WS rows, so stockinette comes out
     as garter stitch. Counts has "Round 1", "Row 2", "Row 3" and "Row 4". With "R1" for "Rnd 1",
     every line is a flat row.
3. **A period at the end of the sizes becomes a size.**
   - Input: "Sizes: S (M, L). / Cast on 10 (12, 14) sts. / Row 1: knit."
   - Right answer: three sizes, all ticked. A cast-on, a row and a repeat can each end in a period.
   - The page draws no chart, and blames line 2: "This has 3 numbers, but the pattern has 4 sizes."
     With "Cast on 10 sts", it says "Every row adds up in all 4 sizes", and the fourth is named ".".
     "Sizes: 32 (36, 40) inches" is counted as four sizes too.

### For the owner to decide

The first five follow README.md's rules. But each is ticked, with a chart that the designer probably
didn't mean.

- **Knitting on the cast-on line can be passed over.** "Cast on 10 sts with A and 10 with B" has 10
  sts, and "Cast on 10 sts, join and rib for 5 cm" has no rib.
- **"Join in the round" doesn't make rounds.** After it, three lines of "Knit." are flat garter stitch.
- **"Across" covers one stitch.** "Yo, k2tog across" takes 10 sts to 6, with a single yo. "K2, p2
  across" is refused for the same doubt.
- **A dash after "until" means 0 sts,** where a designer would mean "not in this size". In "Sizes: S
  (M) / Cast on 10 (12) sts. / Row 1: BO 2, k to end. / Repeat row 1 until 4 (-) sts remain.", M
  binds off all of its stitches.
- **A section's numbers may be taken to go on from the one before.** In "Cast on 10 sts / Rows 1-3:
  knit / # Lace / Odd rows: purl / Even rows: knit / Row 6: k2tog across", Lace has only rows 4 to 6.
- **Counts scrolls the names of rows out of sight.** With nine sizes and markers, in a window 1,280
  pixels wide, the largest sizes can't be seen beside the names that say how many repeats they took.
- **Damaged saves can't be got back from the page,** though the browser does keep their text, under
  "patterns.unread". One save that's cut short takes every pattern with it.

## 2027-01-09, a second review, at 5922ffa

The code is the same as above, so those three bugs still stand. I read it, and tried the built page
in Chromium, where the first review hadn't looked.

- 1,500 generated flat patterns in three sizes, with nested repeats, markers and "Repeat rows",
  against a knitter of my own. In about 21,700 rows, the page had the same counts, symbols and marker
  lines, and it agreed on every tick and on each size's first faulty row.
- About 80 patterns by hand, on numbering around repeats and headings, "as row 1", totals, cables,
  and where each row lies over the one below.
- Fabric, the SVG file's text, the arrow keys on a large chart, going to a problem or a count, the
  editor's Undo, odd scripts and composed typing, a phone with touch, and dark mode. A text of 7,000
  lines that isn't a pattern took under 3 s.

### Bugs

1. **"Next row" after a repeat can add rows that nobody wrote, and they're ticked.**
   - Input: "Cast on 10 sts. / Row 1 and all RS rows: k1, m1L, k to end. / Row 2 and all WS rows:
     purl. / Repeat rows 1-2 3 more times. / Next row: knit. / Row 10: knit."
   - Right answer: 10 rows, ending with 14 sts, or else a problem that says the number isn't clear.
     Eight rows are knitted by the end of the repeat, and README.md makes "Next row" the very next
     one, which is the ninth. With "Row 9" for "Next row", the page does give 10 rows and 14 sts.
   - The page says "Every row adds up", with 16 rows and 17 sts. It calls the next row "Row 3", and
     fills in six more before row 10, of which three increase.
   - With plain "Row 1" and "Row 2" labels, nothing is filled in, and a correct pattern is refused:
     "Row 4 isn't written, nor are 5 more after it."
2. **A straight piece is drawn on a slant, if its count goes up and down by an odd number.**
   - Input, an eyelet rib: "Sizes: S (M) / Cast on 14 (18) sts. / Row 1: p2, \*k1, yo, k1, p2; rep
     from \* to end. / Row 2: k2, \*p3, k2; rep from \* to end. / Row 3: p2, \*k1, k2tog, p2; rep from
     \* to end. / Row 4: k2, \*p2, k2; rep from \* to end. / Repeat rows 1-4 59 more times."
   - Right answer: an upright chart in both sizes, 17 columns wide in S. Each rib loses just the
     stitch that it gained, and nothing is shaped at an edge. M is upright, and 22 columns wide.
   - In S, every repeat is drawn one column further left, so the chart and its SVG file are 76
     columns wide. In a window 1,280 pixels wide, the chart opens almost blank, with its first 40
     rows out of sight to the right. Fabric shows S as a diagonal strip, as if it were knitted on the
     bias, and M as a straight one. The counts are right.
   - A shorter input: "Cast on 21 sts. / Row 1: kfb across. / Row 2: purl. / Row 3: k2tog across. /
     Row 4: purl. / Repeat rows 1-4 9 more times." It leans, and with 20 sts it doesn't.

### For the owner to decide

- **A row can be filled in just before a repeat that leaves it out.** In "Cast on 10 sts. / Row 1:
  knit. / Row 2 and all even rows: purl. / Row 3: kfb, k to end. / Repeat rows 2-3 twice.", a row 4
  is added to complete a pair, as README.md says. So every repeated row falls on the other side, and
  stockinette turns into reverse stockinette. It's ticked.
- **A repeat of rows leaves out a repeat that's among them.** In "Cast on 10 sts. / Row 1: kfb, k to
  end. / Row 2: purl. / Repeat rows 1-2 twice. / Row 3: k2tog, k to end. / Row 4: purl. / Repeat rows
  1-4 once.", the last line adds four rows, and not eight. It's ticked, and README.md doesn't say.
- **The SVG file doesn't show that a line was left out.** With "Repeat rows 1-2 until piece measures
  10 cm", the page lists a problem. But Export gives a clean chart without those rows, and no warning.
- **Some right totals are refused.** "Row 3: as row 1. (12 sts)" and "Rows 3-6: repeat rows 1-2
  twice. (13 sts)" can't be read, though Help says that a count at the end is checked. "(-2 sts)"
  after two decreases is reported as "The text says 2 sts, but the row leaves 8."
- **Turning a phone on its side empties the editor's Undo,** as does narrowing a window until the
  panes stack. Every keystroke is saved, so text that was typed over just before can't be got back.
