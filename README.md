# Knitting Chart Writer

Type a knitting pattern in the usual shorthand. The page draws its symbol chart as you type, and
checks the stitch count from row to row in every size. It runs in the browser, with no server.

    Sizes: S (M, L)
    Cast on 19 (23, 27) sts.
    Row 1 (RS): k2, *yo, k2tog; rep from * to last st, k1.
    Row 2: purl.
    Repeat rows 1-2 3 (4, 5) more times.

- **Chart** shows one size. Click a square to select its instruction, or put the caret in an
  instruction to light up its squares. The arrow keys walk the chart, and Enter edits. Stitches that
  are left over are drawn as red loops at the end of their row.
- **Counts** has every size's count after every row.
- **Fabric** is a rough impression of the knitted piece.
- **Help** lists the shorthand and the stitches, and **Examples** has six patterns to start from.
- Patterns are saved in the browser. **Export** gives the chart as SVG, the text, or a link.

It's written in Stet, whose pages are experimental. It has only been tried in Chromium.

    stet run --watch    # serves it at http://127.0.0.1:8080
    stet prove          # proves the claims
    stet test           # runs the tests, of which the page's need Chromium
    stet release        # writes the site to site/dist

## The rules, and what's proved

These are proved for every pattern, from the point where its text has been read into rows.

- **Each row must use exactly the stitches that the row before left, in each size.** Every size is
  knitted by itself, with its own numbers. If a size gets its tick, then in each of its rows the
  stitches, written out one by one, use just the loops that the row below made. A row that doesn't
  fit always has a fault, with the exact number if stitches are left over or lacking. A row that
  fits has none, unless the text gives it the wrong count or side. (working, knitting, faults, review)
- **A repeat that doesn't divide evenly has a fault with its remainder,** even if the rest of the
  row makes up the difference. Nested repeats are written out in full and in order. (instructions,
  working, faults)
- **Back rows are charted as they look from the front.** A front row's squares run from the right,
  and a back row's run from the left with each stitch's other face. So the same fabric gets the same
  symbols from either side. Flat rows take turns, and rounds are all on the front. Flat knitting
  begins on the side that its first row names. If that names none, it's a WS row after a round, and
  a RS row at the start. But such a set-up row at the start is on the other side from the flat row
  after it, if that one names its side. (stitches, squares, order, knitting)
- **In the first size, a line with no label never turns the work after a round.** It's a round just
  when the row below it is one. Telling which lines have no label, and the other sizes, are only
  tested. (order, pattern, knitting)

A row that's refused as too long is outside those proofs, except that it's always a fault. That it's
only refused past 2,000 stitches is tested.

## What's only tested

- Reading the text, and putting its rows in order. Generated rows are also followed from text to
  counts by a plain knitter who takes one stitch at a time, and the two have to agree. The order of
  the rows is compared with the list that a plain designer keeps while writing a generated pattern.
  Generated patterns are also compared, in three sizes, with and without a last "Bind off".
- Picking a size's own number out of "3 (4, 5)", which the claims rely on as the code does.
- The table of stitches: the loops that each uses and makes, and which is the other face of which.
  Only knit and purl are proved to be each other's.
- Gathering the faults into the list, their wording, and the counts that they suggest.
- Placing the squares in columns, and all that's drawn: the chart, the key, the table of counts, the
  fabric and the SVG file. Page tests read the symbols and figures back.
- Selecting, saving, opening files and links.

## Where the brief was silent

One question is open. If a repeat leaves the first size on a flat row and another size on a round,
should a line with no label after it be reported? The first size decides, so it's a flat row, and
the other size is turned although that line doesn't say "row". Both are ticked.

- "Rep from \* 3 times" and "Repeat rows 1-4 3 times" mean 3 more. Write "3 times in all" for the
  other reading. Brackets count every working.
- Without a star, brackets or "repeat", "to end" covers only the one stitch before it, as in "k2, p
  to end" or "k2, k2tog to end". So do "across", "around", "to last 2 sts" and the like.
- "K2, p2 around" can't be read, since it doesn't say where the repeat begins. That goes for any
  knit or purl with a number, plain or through the back loop, that follows another instruction and
  runs straight into such words. Write "\*k2, p2; rep from \* around", or "k2, p around".
- A starred repeat is worked at least once, while "k to last 2 sts" may have nothing to do.
- A row that doesn't fit still passes on its own increases and decreases, and one that can't be read
  passes on its count unchanged. So one slip doesn't spoil every row above it.
- Words that go wrong in many rows are listed once for each size. The chart marks every such row.
- A total at the end of a row is checked the first time that the row is worked. A total after
  "Repeat rows" is checked where each size stops.
- A line such as "all WS rows" or "all odd rnds" fills the gaps between its section's written rows.
  After the last of them, it adds one more row only if the new row's number is even, so that it
  completes a pair, or if the repeat that follows names it. It adds none after a bind-off.
- A line with no label that binds off all the stitches comes straight after the last row that the
  text above it would have by itself. So a last "Bind off" adds one row and changes none below it,
  and after "Row 1 and all WS rows" and a last "Row 4", it's row 5.
- A row that does nothing but bind off, such as "Bind off 9 sts", is taken to bind off all the
  stitches, and has a fault if its number is wrong. "BO 2, k to end" and "BO to last st" aren't.
- A "Next row" line, or any other with no label, is a written row, so a row that's due to be filled
  in comes before it. There are two exceptions:
  - If it names the side of the row that would be filled in, it takes that row's place. Every round
    is on the RS, and where the sizes differ, the first size decides.
  - Straight after a line such as "Repeat rows 1-4", it's the very next row. "Rows 5-8: repeat rows
    1-4" doesn't count, since those are written rows.
- A line with no label is a round if the row below it is a round, also after a repeat or a heading,
  and otherwise it's a flat row. That's settled each time that it's worked. Where the sizes differ,
  the first size that knits it decides. A line labeled "Row" or "Next row" is always flat.
- The first row is a RS row unless it says otherwise. But if it's a set-up row (or "Row 0") that
  names no side, and the flat row after it names one, the set-up row is on the other side.
- "BO 3" uses three stitches and makes none. The loop that's left on the right needle counts toward
  the next instruction.
- Rows are numbered as they're written, so the numbers start again in a repeat or a section.

A pattern is one piece, of up to 12 sizes, 1,000 rows and 2,000 stitches in a row. Markers, short
rows, held stitches, colors and lengths in centimeters aren't understood, and are reported as words
that can't be read.

## The code

It's all in site/src. A pattern goes through these in turn, and none of them has a var or a view.

| Step | Files |
|-|-|
| Reading | words, spellings, extents, row_reader, labels, lines, order, pattern |
| Counting | stitches, instructions, working, knitting, faults, review, counts |
| Drawing | squares, chart, symbols, inking, picture, fabric, yarn |

The page's state is in library, workbench and selection, and its views start from app.

It uses Stet's look, panes, data_table, zoomable, tabs, menus, dialog, toasts, uploads and icons. It
leaves two parts that might have fitted:

- code_view's `CodeField` doesn't wrap lines, and a knitting row is often wider than the pane. It
  also has one kind of mark, where this needs one for faults and one for the selection.
- `Zoomable` frames the fabric, but the chart takes only its buttons. The chart needs the arrow keys
  for its squares, keeps its row numbers in sight as it scrolls, and draws only the rows in view.
