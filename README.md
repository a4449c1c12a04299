# Knitting Chart Writer

This is a web page for people who write knitting patterns. You type a pattern in the usual
shorthand, and the page draws its symbol chart and checks the stitch count from row to row in every
size. It runs in the browser, with no server.

## Starting the page

The page is written in Stet, whose pages are experimental, and it has only been tried in Chromium.
You need Stet, and Node 22.15 or later. Run this in the project's folder, and open the address that
it prints.

    stet run --watch

## Charting a pattern

The page opens on an example. Replace its text with this pattern, in which "19 (23, 27)" gives one
number for each size.

    Sizes: S (M, L)
    Cast on 19 (23, 27) sts.
    Row 1 (RS): k2, *yo, k2tog; rep from * to last st, k1.
    Row 2: purl.
    Repeat rows 1-2 3 (4, 5) more times.

The page says "Every row adds up in all 3 sizes." Each size has a tick, which means that nothing was
found wrong with it. S has 8 rows of 19 stitches, M has 10 rows of 23, and L has 12 rows of 27.

Now change 23 to 24. Only M loses its tick, and the page lists one problem.

> The 2-stitch repeat doesn't divide into 21 sts: remainder 1. The row has 24 sts, and would fit 23
> or 25.

- **Chart** shows one size. Click a square to select its instruction, or put the caret in an
  instruction to light up its squares. The arrow keys walk the chart, and Enter edits. Stitches that
  are left over are drawn as red loops at the end of their row.
- **Counts** has every size's count after every row.
- **Fabric** is a rough impression of the knitted piece.
- **Help** lists the shorthand and the stitches, and **Examples** has seven patterns to start from.
- Patterns are saved in the browser. **Export** gives the chart as SVG, the text, or a link.

## What a tick is worth

It's proved that in a ticked size, every row uses exactly the stitches that the row before it left.
It's also proved that a row which doesn't fit is reported, and that back rows are charted as they
look from the front. Reading the text, numbering the rows and drawing the page are only tested. So a
line that's misread can still be ticked, and it's worth a look at the chart.

[Rules that always hold](#rules-that-always-hold) says just how far each proof goes, and
[What's only tested](#whats-only-tested) covers the rest. The other rules are grouped by subject.

- For setting up, see [limits](#limits), [sizes](#sizes) and [casting on](#casting-on).
- For what goes in a row, see [stitches and repeats](#stitches-and-repeats-in-a-row),
  [stitch counts](#stitch-counts) and [markers](#markers).
- For the order of the rows, see [rounds and sides](#rounds-and-sides), [row numbers](#row-numbers),
  [filled-in rows](#filled-in-rows), [repeating rows](#repeating-rows) and
  [binding off](#binding-off).
- For what you get, see [the chart's columns](#the-charts-columns) and
  [saving and exporting](#saving-and-exporting).

## Rules that always hold

These rules are proved for every pattern, apart from the parts that are marked as only tested. A
"fault" is a problem in one size's row, and a "mistake" is a problem in the text. The rules share
three gaps.

- The proofs start from what each line was read as, and stop before anything is drawn. So a line
  that's misread can still be ticked.
- Less is proved of a row that "speaks of markers", with "pm", "sm", "rm" or "to m". In a ticked
  size, its stitches do use just the loops on the needle. But it's only tested that they're the ones
  that its line asks for, with that size's numbers, and that the row isn't refused when it's right.
- They don't rule out a crash.

Each rule ends with the files that have its claims.

- **Each row must use exactly the stitches that the row before left, in each size.** Every size is
  knitted by itself, with its own numbers. If a size gets its tick, it begins with the stitches that
  the text casts on, and in each of its rows the stitches, written out one by one, use just the
  loops that the row below made. A row that doesn't fit always has a fault. Unless that's a repeat's
  or a marker's, it gives the exact number of stitches that are left over or lacking. A row that
  fits has none, unless the text gives it the wrong count or side, or it has no stitches. (pattern,
  working, knitting, faults, review)
- **In a ticked size, a marker keeps its place in the fabric until it's removed or dropped.** This
  is proved within each row. No row loses or doubles a marker, even if it's faulty. In a row that
  fits, each marker lies between two stitches, and the count on each side of it changes only by the
  loops that are used and made on that side. A ticked size never has more than 200. That a marker's
  place is carried rightly to the next row, and across a turn, is only tested. So are where "pm"
  puts one, which are removed or dropped, and which side of one a "yo" falls on. (needles, working,
  knitting)
- **"To m" stops just where it says, and so does a repeat "to end" with "to m" inside it.**
  Otherwise the row doesn't fit. Measuring the distance to the next marker is only tested. A row
  never has two faults at markers. (following, faults)
- **A size is never ticked if one of its rows has no stitches in it.** A row that has none to work,
  and makes none, has a fault in each size where that happens. The empty needle is reported there
  just when the row has no other fault, and never anywhere else. (faults, review)
- **"Every row adds up" is only said when it's true.** If there are rows and the list of problems
  is empty, the text has no mistake, every size has been knitted, and each of its rows fits. Every
  mistake is listed, and words are listed against a size just when they're at fault in that size. A
  size has its tick just when there's no mistake and none of its rows has a fault. (review, pattern,
  contents, order)
- **A repeat that doesn't divide evenly has a fault with its remainder,** even if the rest of the
  row makes up the difference. Nested repeats are written out in full and in order. In a row that
  speaks of markers, the remainders are only tested. (instructions, working, following, faults)
- **Each size has its own numbers and its own rows.** It takes the number in its place in "3 (4,
  5)", and a list that's too short or too long is refused. Given the numbers of times for "Repeat
  rows", each size gets the named rows, in order, that many more times, up to the limit on rows.
  That every such line is laid out, with the numbers that it has, is only tested. "As row 1" has the
  very stitches of row 1, but pairing off the rows in "Rows 5-8: as rows 1-4" is only tested.
  (instructions, words, order, layout)
- **"Until" takes the fewest sets of rows that give a size its number,** or if none do, the fewest
  that come nearest. What's proved is the search, which works each row just as the chart does. It's
  only tested that the search is given the size's own number, stitches and rows, that it goes on up
  to the limit on rows, that its answer is what's charted, and that a missed number is reported.
  (until, knitting, faults)
- **No row's line is passed over.** A line that reads as a row has at least one row in the pattern,
  or a mistake on that line. Past 1,000 rows, one mistake stands for all such lines. A line that
  can't be read is a mistake. That a row has its line's stitches is only tested from end to end.
  (pattern, contents, order)
- **A row is refused as too long just when it's past the limit,** and that's always a fault. It's
  past the limit if it uses, makes or ends with over 2,000 loops, or if one working of a repeat has
  over 2,000 stitches. A repeat that a size is told to work 0 times doesn't count. In a row that
  speaks of markers, the limit on loops is only tested, and a longer working may be allowed.
  (instructions, working, knitting, faults)
- **Back rows are charted as they look from the front.** A front row's squares run from the right,
  and a back row's run from the left with each stitch's other face. So the same fabric gets the same
  symbols from either side. Each row's side follows the first rule under
  [Rounds and sides](#rounds-and-sides). (stitches, squares, chart, sides, knitting)
- **The strip that's drawn for a row shows just that row.** It has a square for each stitch, placed
  and faced as above, with no gap or overlap. The loops that are left over are exactly those that
  the stitches don't use, at the end that the knitter didn't reach. A square is marked as lacking
  just when the needle would run out before it's finished. The chart has each of the size's rows,
  in order. Each marker that a row leaves has a line. If the row fits, the squares that were worked
  before the marker are on the line's right for a front row and on its left for a back row, and the
  rest are on the other side. (squares, chart)
- **In every ticked size, the work is never turned after a round unless the line says "row" or
  "WS".** A line that names neither rows, rounds nor the WS is a round just when the row below it is
  one, or if it's the first, just when the cast-on is joined in the round. Joined work never begins
  with a "Row". Each size's rows are checked for this whenever the text is read, and it's proved
  that no size is ticked if the check fails. Telling what a label names and whether the cast-on is
  joined, and that just the lines on which the sizes disagree are reported, are only tested. (sides,
  layout, pattern, knitting, review)

## Limits

A pattern is one piece, of up to 12 sizes, 1,000 rows and 2,000 stitches in a row. Markers with
names or colors, short rows, held stitches, colors and lengths in centimeters aren't understood, and
are reported as words that can't be read.

## Sizes

- A comma in a list always parts two sizes, so write 1000, and never 1,000. "900 (1,000)" is three
  sizes, which is reported only if the pattern has another number of them.
- A dash in a place of its own stands for 0, as in "3 (-, 5)", and "3 (4-5)" can't be read. It never
  means "not in this size", so "until 4 (-) sts remain" takes the second size down to no stitches.
- A period at the end of the "Sizes:" line is neither a size nor part of a name. Nor is "inches",
  "in", an inch mark, "cm", "months" or "years" after the last closing bracket, so "32 (36, 40) cm"
  and "32 (36) 40 cm" both give 32, 36 and 40. Any other name there is a size, even "mm" or "inch".
  A last name keeps its own unit if the list has no brackets, or if another name doesn't end in a
  digit, as in "Baby (Tot) 2 years".

## Casting on

- The cast-on comes before the rows, and is reported if it's written after one.
- What follows "join", "using" or "with" on its line is a remark, which is never charted. It can't
  be read if it names a stitch, counts stitches or rows, or says to increase, decrease or work in a
  pattern. Knitting in words that the page doesn't know, as in "join and rib for 5 cm", passes for a
  remark, and the pattern can be ticked without it. "Cast on 10 sts with A and 10 with B" has 10
  stitches.
- The cast-on is joined in the round if its line has "join" or "joining", and later "in the round"
  or "in rounds". "Not", "n't", "never" or "without" rules out the words after it, up to the next
  comma, semicolon, period or closing parenthesis, except in "not to twist" and "without twisting".
  So "join B" and "do not join in the round" make no rounds. Nor do a bare "pm and join", "join into
  a circle" or a "Note:" line, so after those, label the first round "Rnd".

## Stitches and repeats in a row

- With or without commas, "slip, slip, knit" is ssk and "slip, slip, purl" is ssp. With three slips,
  they're sssk and sssp. That holds before "to end" too, and for "sl, sl, p", so just to slip two
  stitches, write "sl1, sl1" or "slip 2". The slips are also just slips before "and" or "then", or
  before anything more than a plain knit or purl, such as "p3", "p2tog" or "p tbl". But with both
  its commas, "slip, slip, knit" is always ssk, so "slip, slip, knit 2 together" can't be read.
- "Rep from \* 3 times" means 3 more, as does "Repeat rows 1-4 3 times". Write "3 times in all" for
  the other reading. Brackets count every working.
- A starred repeat is worked at least once, while "k to last 2 sts" may have nothing to do. Inside a
  row, "until 3 sts remain" means "to last 3 sts".
- Without a star, brackets or "repeat", "to end" covers only the one stitch before it, as in "k2, p
  to end" or "k2, k2tog to end". So do "across", "around", "to last 2 sts" and the like. "Yo, k2tog
  across" has a single yarn over, and is ticked.
- "K2, p2 around" can't be read, since it doesn't say where the repeat begins. That goes for any
  knit or purl with a number, plain or through the back loop, that follows another instruction and
  runs straight into such words, even "sm, k2 to m". Write "\*k2, p2; rep from \* around", or "k2, p
  around".
- "Repeat k2tog, yo twice, ssk to end" can't be read, and needs brackets. After a repeat in plain
  words that ends with a number of times, even one inside another repeat, no later stitch of the row
  can run "to end", "to last 2 sts" or the like. A plain knit or purl with no number still can ("k
  tbl" and "BO" can't), and so can a later repeat with a star, brackets or "repeat". So "repeat
  k2tog, yo twice, k to end" is read as "[k2tog, yo] twice, k to end".

## Stitch counts

- A row that doesn't fit still passes on its own increases and decreases, and one that can't be read
  passes on its count unchanged. Both pass their markers on. So one slip doesn't spoil every row
  above it, even in a repeat with "until".
- Words that go wrong in many rows are listed once for each size. The chart marks every such row.
- A total at the end of a row is checked the first time that the row is worked. On "Rows 1-4" it's
  for the highest of those rows. On "all WS rows" or "Row 1 and all RS rows" it's for each of them,
  and so is reported if they increase.
- A total after "Repeat rows", with a number of times or with "until", is checked where each size
  stops. One can't be read after "Row 3: as row 1" or "Rows 3-6: repeat rows 1-2 twice".
- "(-2 sts)" is taken for a total of 2, so write "(2 sts decreased)".
- With many sizes, Counts scrolls sideways, and the names of the rows go out of sight with it.

## Markers

    Cast on 40 (48) sts, place marker and join in the round.
    Rnd 1: k12 (16), pm, k8, pm, k12 (16), pm, k8.
    Rnd 2: *k1, m1L, k to 1 st before m, m1R, k1, sm; rep from * around.

Markers are followed from row to row in each size, through repeats and headings. Counts has the
stitches between them, in the order that a RS row meets them, so here the first size ends with
"14 | 10 | 14 | 10". The chart and its SVG file draw a line where each row leaves a marker, as it
looks from the front, and the caret in "pm" or "sm" lights up its lines.

- "Pm" or "place marker" puts one where the work has got to. "Sm" or "slip marker" passes the one
  that's there, and "rm" or "remove marker" takes it off. None uses or makes a stitch.
- A marker that the row doesn't mention is slipped just before the stitch beyond it is worked. So a
  "yo" or "m1" at a marker falls before it, unless "sm" comes first.
- After a turn, markers are met in the opposite order. One that's left at either end of a row or
  round is dropped.
- Two markers may share a place. With no square between them they look like one line, and Counts has
  a 0 for the gap.
- "To m" and "to 2 (3, 3) sts before m" go by the next marker that hasn't been slipped, even if it's
  right there. "M" can also be "marker" or "next marker", but "m1" and "m 1" are increases.
- Those words stand wherever "to end" can, under the same rules, and inside repeats at any depth.
  There each working may cover a different number of stitches, and a repeat with no number of times
  has to land exactly on its own end. In a repeat in plain words, "to m" ends the repeat, so to have
  it inside, write "repeat [k to m, sm] to end".
- A round ends at a marker of its own, which isn't drawn and can't be removed. "Pm" or "place
  marker" before "join" on the cast-on line adds no other. "To m" can reach it at the end of a
  round, and at the start goes by the next one. "Sm" can slip it once before the round's first
  stitch, and once after its last. So "yo, sm" at the start finds no marker, and "sm, yo" at the end
  is a problem too, since that loop would be beyond the marker.

### Problems at markers

- These are problems, in just the sizes where they happen: "sm" or "rm" where there's no marker, "to
  m" with none ahead or too few stitches before it, a decrease or cable that takes stitches from
  both sides of one, and more than 200 on the needle besides the round's own.
- A row reports only the first of these, and nothing that merely follows from it. Any but having too
  many always hides stitches that are left over or lacking, and hides a later remainder in its row
  only if the row has worked to a marker by then. But a row that has already run out of stitches is
  reported as short, and not as missing a marker.
- Markers are counted against the 200 as each is placed, even one that's then dropped. Only the "pm"
  that passes the limit is reported, and the rows above go on with up to 500.
- If a repeat's last working goes past its end, the problem has the remainder before that working,
  and how far past it goes. A repeat that doesn't divide in several workings of another is listed at
  the first.
- After a remainder, a row that speaks of markers goes on from where the repeat was meant to end.
  Its red loops are still drawn at the end of the row. No other count is suggested while there are
  markers on the needle.
- A marker stays on after a mistaken "rm". One that's crossed keeps its place inside a cable, and
  comes after a decrease, or before one that ends the row. A row that can't be read places none, so
  rows above that need its markers are reported until it's mended.

## Rounds and sides

The RS is the right side, or front, of the fabric, and the WS is the wrong side, or back.

- Flat rows take turns, and rounds are all on the front. Flat knitting begins on the side that its
  first row names. If that names none, it's a WS row after a round, and a RS row at the start. But
  such a set-up row (or "Row 0") at the start is on the other side from the flat row after it, if
  that one names its side.
- A line labeled "Rnd" is a round, and one labeled "Row", "Next row" or "R2 (WS)" is flat. A label
  that names both sides, or both rows and rounds, can't be read.
- A line with no label, or with one such as "R2" or "R2 (RS)", is a round just when the row below it
  is one, even after a repeat or a heading. That's settled each time that it's worked. If the sizes
  that knit it disagree, the line is reported and no size is ticked, even if it's "Bind off". It's
  then charted as the first of those sizes has it.
- After a cast-on that's joined in the round, such a line is a round if it comes first. If the first
  row to be knitted is labeled "Row", "Next row" or "Set-up row", that's a problem which asks for
  "Rnd". A first "R1 (WS)" is flat and isn't reported, and nor are later "Row" lines.
- In "Rows 1-4 (RS)", the side is that of the first row listed and of every second row from it.

## Row numbers

A heading such as "# Lace" begins a section.

- Rows are knitted by their numbers, however they're listed. But a set-up row (or "Row 0") is
  reported if it's written after a numbered row of its section.
- Rows are numbered as they're written, so the numbers start again in a repeat or a section. But if
  a section's lowest number could go on from the rows before it, it's taken to. So after "Rows 1-3",
  a section with just "Odd rows", "Even rows" and "Row 6" has only rows 4 to 6, and is ticked.
- A "Next row" line, or one with no label, is a written row, so a row that's due to be filled in
  comes before it. Apart from [binding off](#binding-off), there are two exceptions.
  - If it names the side of the row that would be filled in, it takes that row's place. Every round
    is on the RS, and where the sizes differ, the first size decides.
  - Straight after a line such as "Repeat rows 1-4", it's the very next row. "Rows 5-8: repeat rows
    1-4" doesn't count, since those are written rows.

### Numbers after a repeat

The numbers can go on from the last row that was written, or from all the rows that the first size
has knitted. If the next numbered row goes on from the knitted rows, the lines with no number
between the repeat and it do too, as if the first of them had its number. So once rows 1-2 have been
worked four times, "Next row" and "Row 10" are rows 9 and 10, and "Next row" and "Row 4" are rows 3
and 4.

- The lowest number before the next repeat or heading decides, and it has to leave room for those
  lines. So there "Next row" and "Row 9" go on from the written rows, with a gap between them. A
  number that fits both ways goes on from the knitted rows.
- Rows that are due to be filled in among those lines count too. A number that leaves no room for
  them goes on from the written rows if that leaves a gap of one row at most. Otherwise it's taken
  as it would be after "Row 9", which usually reports it as already written.
- With no numbered row before the next repeat or the end, the lines go on from the written numbers,
  or from 1 under a heading. That number decides whether a row is filled in to complete a pair. So
  after a repeat that adds an odd number of rows, "Next row" can be followed by a filled-in row, as
  "Row 3" would be, where "Row 4" wouldn't. Give it its number to choose.

## Filled-in rows

- A line such as "all WS rows" or "all odd rnds" fills the gaps between its section's written rows.
  After the last of them, it adds one more row only if the new row's number is even, so that it
  completes a pair, or if the repeat that follows names it. It adds none after a bind-off.
- A pair is completed even just before a repeat that leaves the new row out. With "all even rows",
  "Row 3" and then "Repeat rows 2-3" has a row 4 before the repeat, which puts the repeated rows on
  the other side. That's ticked unless one of them names its side.
- "WS rows" means the even rows, unless its own label has a number or its section names a side. It
  doesn't go by the side that the work is really on, and nor does the hint below. So after a border
  of three rows, it's reported on the wrong side until row 1 says WS.
- "All following WS rows" fills in only above the rows that its own label numbers, or if there are
  none, above the rows written so far. "Every other RS row" can't be read, since it may mean every
  fourth. Two lines for the same rows are reported, unless there's a "Repeat rows" between them.
- A line that's left with no row is reported as never worked, and no size is ticked. That happens to
  "RS rows" and "WS rows" after a set-up row, or after rows 1 and 2, where they add no pair. Each is
  offered a label in its own words, such as "Row 4 and all WS rows", with the first of its rows
  after the section's last. A plain "Bind off" that's written later doesn't count, since it moves
  up. The hint mends only its own line: a gap below that row still has to be written, and the line
  has to move down if a repeat and more rows follow it.
- After repeats that leave the sizes on different row numbers, at most one row may be filled in
  before the section's next written row. Otherwise that row's line is reported, and no size is
  ticked. A size's row number counts all that it has knitted since the numbers last began again. The
  one row is filled in for every size, and a gap after a heading isn't limited, so where it's
  allowed, a number that goes on from the knitted rows still goes by the first size.

## Repeating rows

- "Repeat rows 1-4" works just the rows with those numbers, and leaves out any repeat among them. So
  it adds four rows even if rows 1-2 were repeated before row 3, and that's ticked.
- In "Rows 5-12: repeat rows 1-4 twice", with or without "more" or "in all", the number counts only
  the label's rows.

### Until there are enough stitches

    Sizes: S (M, L)
    Cast on 10 (12, 14) sts.
    Row 1: k1, m1L, k to last st, m1R, k1.
    Row 2: purl.
    Repeat rows 1-2 until there are 12 (18, 24) sts.

Each size works the named rows again, in order, as many times as it takes to have its own number.
The chart and the counts are the same as if that were written out, which here is "0 (2, 4) more
times". Counts has each row's name in full, so the last "repeat" that a size knits says how many.

- You can also write "until you have 40 sts", "until 8 sts remain" or "until there is 1 st", and
  each may end with "on the needle" or "on the needles". They work for rounds too, and for a single
  row.
- This "until" stands only on a "Repeat rows" line with no label, in place of its number of times.
  A pattern can have several such lines, with other rows between and after them.
- The number is all the stitches on the needle. Lengths, and counts between markers, can't be read.
- The rows are always worked as a whole set, so the count is looked at only after the last of them.
  A size stops the first time that it has its number, even if its count has gone past it and back,
  and works no more if it has it already.
- The number has to be met exactly. If the rows step over it, lead away from it or don't change the
  count, that's a problem in just the sizes where it happens. Such a size stops at the first set
  that brings it nearest, and the rows above go on from there. The miss isn't reported as well while
  the size's last row doesn't fit, or one of the named rows can't be read.
- A number that's missed is looked for right up to the limit of 1,000 rows. With markers and 12
  sizes, each such line adds a tenth of a second or more to a keystroke until it's mended. If a size
  is still getting nearer at the limit, the line is reported for too many rows, as it would be with
  the number written out, and no size is ticked.

## Binding off

- "BO 3" uses three stitches and makes none. The loop that's left on the right needle counts toward
  the next instruction.
- A row that does nothing but bind off, such as "Bind off 9 sts", is taken to bind off all the
  stitches, and has a fault if its number is wrong. "BO 2, k to end" and "BO to last st" aren't.
- A line with no label that binds off all the stitches comes straight after the last row that the
  text above it would have by itself. So a last "Bind off" adds one row and changes none below it,
  and after "Row 1 and all WS rows" and a last "Row 4", it's row 5.
- After "Bind off", "Row 1: knit" is reported, since there are no stitches on the needle. A row that
  makes some, such as "Row 1: CO 5", can follow.

## The chart's columns

Each row is slid so that most of its stitches are over the loops that they're worked into. So
shaping at an edge shows on that edge, and a piece that gains at one edge and loses at the other
leans. Rows that lose stitches just where they gained them come back to the same columns, in the
chart, its SVG file and Fabric.

- "Just where" means that the decrease takes in the new stitch, or either loop of a kfb, in any
  later row and in any order. A yarn over that's made beside an earlier decrease comes back too.
- A row is compared with the last one that had its count. It goes back to those columns if its
  middle stitches, and most of the rest, are over the same stitches again. So a piece that's shaped
  at an edge between the gain and the loss isn't straightened, and a narrow one whose lace undoes
  its lean is.
- A row that keeps its count is drawn straight, and is taken to move nothing, even if it loses a
  stitch in one place and gains one in another. In a row that doesn't, lace whose yarn overs are
  apart from their decreases does move stitches. Either can leave a straight piece on a slant.
- The one row makes up the whole difference, so its edges can jog. It's never moved by more than
  half its count, rounded up, which keeps a piece that's knitted from corner to corner in shape.

## Saving and exporting

- Every keystroke is saved. The editor's Undo is emptied when the panes stack or unstack, as they do
  when a phone is turned or a window is narrowed, so text that was typed over can't be got back
  then.
- If the saved patterns can't be read, the page opens the example, and says so in a notice that
  stays until it's closed. One save that's cut short takes every pattern with it. The browser keeps
  their text under "patterns.unread", but the page has no way to get it back, so use Export for a
  second copy. Damage that leaves them readable, such as a changed letter in a row, isn't noticed,
  and a browser that's killed can lose its last minute of saves.
- The SVG file marks the rows that don't fit, but doesn't show that a line was left out because it
  couldn't be read. Export gives no warning of that, so look at the list of problems first.

## What's only tested

- Reading each line, and the rest of putting rows in order: their numbers, and which are filled in.
  Generated rows are followed from text to counts by a plain knitter who takes one stitch at a time,
  and the two have to agree. Each of three sizes is compared with the list of rows that a plain
  designer keeps while writing a generated pattern. Generated patterns are also compared with and
  without a last "Bind off", and searched for a line whose stitches are neither worked nor reported.
- That leaving the number off the row straight after a repeat adds no row before a numbered one.
  Generated patterns are compared with and without it.
- Reading the words for markers, and which problem a row has at one. Generated rows, with repeats
  three deep, are followed by a plain knitter who has markers on real needles. The two have to agree
  on whether each fits, on the stitches between markers, and on the first problem.
- Which rows each "all WS rows" or "all following odd rows" fills in, on generated sections. Labels,
  lists of sizes, numbers of repeats, repeats in plain words and remarks on a cast-on are each tried
  in many wordings. The label that's offered to a line with no row is written in and tried.
- That filling in two rows or more is reported after repeats that leave the sizes on different rows,
  on generated repeats, headings and gaps.
- That a total after "Repeat rows", or the number after "until", gets checked in every size, on
  generated repeats.
- That "until" gives the same chart, counts and problems as its number of times written out.
  Generated patterns, with markers, rounds and several such lines, are compared with a designer who
  tries each number of times by hand.
- The table of stitches, whose numbers the claims take as given. A test lists the loops that every
  stitch uses and makes, and its other face. The key's words for each are read as that stitch or
  not at all. It's proved that both faces use and make the same
  loops, and that knit and purl are each other's.
- The wording and order of the problems, the words that each one points at, and the counts that
  they suggest. The row is worked on each such count before it's offered.
- Sliding each row over the one below, framing repeats, and all that's drawn: the verdict, the
  chart, the key, the table of counts, the fabric and the SVG file. Page tests read the symbols and
  figures back. A generated knitter gains stitches and loses those very ones, and has to be back in
  the same columns.
- Selecting, saving, the notice about damaged saves, opening files and links.

## The code

    stet prove      # proves the claims
    stet test       # runs the tests, of which the page's need Chromium
    stet release    # writes the site to site/dist

It's all in site/src. A pattern goes through these steps in turn, and none of their files has a var
or a view. `read_pattern`, in pattern, runs the first two and checks the result.

| Step | Start at | Its other files |
|-|-|-|
| Reading | contents | lines, sizes, cast_on, repeat_rows, labels, row_reader, extents, spellings, words |
| Ordering | order | numbering, section, hints, layout, until, sides, plan |
| Counting | review | knitting, working, following, needles, instructions, stitches, faults, counts |
| Drawing | chart | squares, alignment, symbols, inking, picture, fabric, yarn |

In ordering, numbering gives each line its numbers, section finds which rows are filled in, and
layout lists the rows with their repeats. The rule for which side comes next is in sides.

The page's state is in library, workbench and selection, and its views start from app.

A file's tests are beside it, under the same name. Four subjects cross several files, and have their
tests in rounds, filling, bind_off and totals. What the tests share is in helpers and samples, and
for page tests, at the top of app.tests.

It uses Stet's look, panes, data_table, zoomable, tabs, menus, dialog, toasts, uploads and icons. It
leaves two parts that might have fitted:

- code_view's `CodeField` doesn't wrap lines, and a knitting row is often wider than the pane. It
  also has one kind of mark, where this needs one for faults and one for the selection.
- `Zoomable` frames the fabric, but the chart takes only its buttons. The chart needs the arrow keys
  for its squares, keeps its row numbers in sight as it scrolls, and draws only the rows in view.
