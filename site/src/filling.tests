// Which rows a line such as "all WS rows" fills in.
import ./chart
import ./helpers { counts, knitted, numbers, order_of, problems, sides, symbols, ticks }
import ./pattern { read_pattern }
import ./samples { eyelets }

test "“all WS rows” fills the gaps, and completes the last pair" {
  expect order_of(["Row 1: k", "Row 2 and all WS rows: p", "Row 3: k", "Row 5: k"])
    == "1@1 2@2 3@3 4@2 5@4 6@2"
  expect order_of(["WS rows: p", "Row 2 (RS): k"]) == "1@1 2@2"
  expect order_of(["Row 1 and all RS rows: k", "Row 2 and all WS rows: p"]) == "1@1 2@2"
  expect order_of(["Odd rows: p", "Row 2: k", "# Top", "Row 1: k"]) == "1@1 2@2 1@4"
  expect order_of(["RS rows: k", "WS rows: p", "Rep rows 1-2"]) == "1@1 2@2 1@1 2@2"
  expect order_of(["Row 1: k", "Even rows: p", "Row 3: k", "Row 4: k"]) == "1@1 2@2 3@3 4@4"
}

test "a stitch dictionary's pattern has just the rows that it prints" {
  expect numbers(eyelets) == [1, 2, 3, 4, 1, 2, 3, 4, 1, 2, 3, 4]
  expect counts(eyelets) == List.filled(12, 9)
  expect sides(eyelets) == "WS RS WS RS WS RS WS RS WS RS WS RS"
  expect symbols(eyelets) == ["k", "yo", "k2tog"]
  expect problems(eyelets) == []
}

test "“all odd rnds” increases only as often as it's worked" {
  lines = [
    "Sizes: S (M)",
    "Cast on 8 (10) sts.",
    "Rnd 1 and all odd rnds: kfb, k to end.",
    "Rnd 2: purl.",
    "Repeat rnds 1-2 2 (3) more times. 11 (14) sts",
  ]
  expect counts(lines, size: 0) == [9, 9, 10, 10, 11, 11]
  expect counts(lines, size: 1) == [11, 11, 12, 12, 13, 13, 14, 14]
  expect ticks(lines) == [true, true]
}

test "an odd row follows the last written one only if the repeat names it" {
  lines: List<Str> = [
    "Cast on 9 sts.",
    "Row 1 and all WS rows: purl.",
    "Row 2: knit.",
    "Row 4: k2tog, k to end.",
  ]
  expect counts(lines) == [9, 9, 9, 8]

  repeated = lines + ["Repeat rows 2-5 once more."]
  expect numbers(repeated) == [1, 2, 3, 4, 5, 2, 3, 4, 5]
  expect counts(repeated).last() == 7
  expect problems(repeated) == []
}

test "“WS rows” means the even rows after a border of three, unless its section names a side" {
  lines: List<Str> = ["CO 4", "Rows 1-3: knit", "# Body", "WS rows: purl"]
  expect problems(lines + ["Row 1: knit"])
    == ["Body, row 2 [One size] The text says WS, but this row falls on the RS."]
  expect problems(lines + ["Row 2 (RS): knit"]) == []
}

test "“WS rows” fills in all the even gaps or all the odd ones, whatever sides the others name" {
  sides = ["", " (RS)", " (WS)"]
  (a, b) = (each(1..=6), each(1..=6))
  if a == b { return }

  text = "CO 4\nWS rows: p\nRow {a}{each(sides)}: k\nRow {b}{each(sides)}: k\nRow 9: k"
  rows = read_pattern(text).rows
  filled = rows.filter(row => row.row?.parts[0].span.line == 2).map(row => row.number)
  gaps = rows.map(row => row.number).filter(number => not [a, b, 9].has(number))
  expect [0, 1].any(parity => filled == gaps.filter(number => number % 2 == parity))
  expect rows.size == if filled.has(10) { 10 } else { 9 }
}

test "a slip in a row's side doesn't make a filled-in row go missing" {
  expect problems(["CO 4", "WS rows: p", "Row 3 (RS): k", "Row 1 (WS): k", "Row 2: k"]) == [
    "Row 3 [One size] The text says RS, but this row falls on the WS.",
    "Row 4 [One size] The text says WS, but this row falls on the RS.",
  ]
}

test "“all following RS rows” doesn't decrease on the rows below its own" {
  lines: List<Str> = [
    "Cast on 20 sts.",
    "Row 1: knit.",
    "Row 2 and all WS rows: purl.",
    "Row 5 and all following RS rows: k2tog, k to end.",
    "Row 9: knit.",
  ]
  expect problems(lines) == ["Line 4 [] Row 3 isn't written."]
  expect problems(lines + ["Row 3: knit."]) == []
  expect counts(lines + ["Row 3: knit."]) == [20, 20, 20, 20, 19, 19, 18, 18, 18, 18]
}

test "“every other RS row” isn't worked on every RS row" {
  expect problems(["CO 20", "Rows 1-2: k", "Every other RS row: k2tog, k to end", "Row 4: p"])
    .any(problem => problem.starts_with("Line 3 [] This could mean every fourth row."))
}

test "two lines for the same rows are reported, however they name them" {
  start: List<Str> = ["CO 20", "Rows 1-2: k", each("", "Repeat rows 1-2"), "WS rows: p"]
  second = "Row 7 and all {each("odd", "RS")} rows: k2tog, k to end"
  expect problems(start + ["Row 3 and all odd rows: k", second])
    == ["Line 6 [] These rows are already written."]
}

test "a second “all WS rows” doesn't silently replace the first" {
  expect order_of(["Row 1: k", "WS rows: p", "WS rows: k"]) == "These rows are already written."
  expect order_of(["Even rows: k", "WS rows: p", "Row 1: k"]) == "These rows are already written."
}

test "after a repeat, a line can take over the rows that another filled in" {
  expect order_of(["Row 1: k", "WS rows: p", "Rep rows 1-2", "Row 3: k", "Even rows: k"])
    == "1@1 2@2 1@1 2@2 3@4 4@5"
}

test "a line with no number follows a row that's filled in, unless it names that row's side" {
  rows: List<Str> = ["Odd rows: p", "Row 2: k"]
  expect order_of(rows + [each("Next row: k", "Next row (WS): k", "k")]) == "1@1 2@2 3@1 4@3"
  expect order_of(rows + ["Next row (RS): k"]) == "1@1 2@2 3@3"
  expect order_of(["Row 1 (WS): k", "Even rows: p", "Next row (RS): k"]) == "1@1 2@3 -@2"
  expect order_of(["Rnd 1: k", "Even rnds: p", "Next row (WS): k"]).starts_with("1@1 2@2 3@3")
  expect order_of(["Rnd 1: k", "Row 2: k", "Odd rows: p", "Next row (RS): k"]) == "1@1 2@2 3@4 -@3"

  // The repeat puts row 1 on the side that it doesn't name, so row 3 would be a WS row.
  expect order_of(["Row 1 (RS): k", "Rep row 1", "Row 2: k", "Odd rows: p", "Next row (WS): k"])
    == "1@1 1@1 2@3 3@5 -@4"
}

test "“Next row (WS)” takes the place of the WS row that would be filled in" {
  lines: List<Str> = [
    "Cast on 9 sts.",
    "Row 1 (RS): knit.",
    "Row 2 and all WS rows: purl.",
    "Row 3: knit.",
  ]
  expect numbers(lines) == [1, 2, 3, 4]

  ridged = lines + ["Next row (WS): knit."]
  expect numbers(ridged) == [1, 2, 3, 4]
  expect chart.strip_for(knitted(ridged).rows[3]).cells.map(cell => cell.square.symbol.short())
    == List.filled(9, Text("p"))
  expect problems(ridged) == []
}

test "“Next row (WS)” allows for lines with no label that are rounds" {
  expect order_of(["Rnd 1: k", "k", "Odd rows: p", "Next row (WS): k"]) == "1@1 2@2 3@4 -@3"
  expect order_of(["Rnd 1: k", "# Top", "k", "Even rows: p", "Next row (WS): k"])
    == "1@1 1@3 2@5 -@4"
  expect order_of(["Rnd 1: k", "Row 2: k", "k", "Even rows: p", "Next row (WS): k"])
    == "1@1 2@2 3@3 4@5 -@4"

  // A row that's yet to be written is taken to be flat.
  expect order_of(["Rnd 1: k", "Row 4: k", "Odd rows: p", "Next row (RS): k", "Row 2: k"])
    == "1@1 2@5 3@3 4@2 5@4"
}

test "only the line straight after a repeat has no row filled in before it" {
  rows: List<Str> = ["Odd rows: p", "Row 2: k", "Rep rows 1-2"]
  expect order_of(rows + ["Note: soon", "Next row: k"]) == "1@1 2@2 1@1 2@2 3@5"
  expect order_of(rows + ["k", "k", "k"]) == "1@1 2@2 1@1 2@2 3@4 4@5 5@1 6@6"
  expect order_of(rows + ["# Top", "Odd rows: p", "k"]) == "1@1 2@2 1@1 2@2 1@5 2@6"
}

table Reach       | words: Str {
  all             | "all"
  every_one       | "every"
  all_other       | "all other"
  every_other     | "every other"
  all_following   | "all following"
  every_following | "every following"
}

// A row has its own line, or none, or is where a line for the rows on its side is written.
type Slot = written | gap | filler(reach: Reach, names_side: Bool, has_number: Bool)
type Slots = List<Slot> where it.size <= 6

// The line stands for every second row, from `first` up.
data Offer { line: Int, first: Int }

test "a row is filled in from the one line that names it, or else there's a mistake" (
  has_repeat: Bool,
  drawn: Slots,
) {
  var lines: List<Text> = ["CO 4", "Rows 1-2: k", if has_repeat { "Rep rows 1-2" } else { "" }]
  var own = Map<Int, Int>(), offers = List<Offer>(), is_clear = true

  // It ends on an even row, so that there's no pair to complete.
  slots = [Slot.written] + drawn + List.filled(1 + drawn.size % 2, Slot.written)
  for i, slot in slots {
    number = 3 + i
    if slot is :written | :filler(_, _, true) { own[number] = lines.size + 1 }
    if slot is :written { lines.push("Row {number}: k") }
    :filler(reach, names_side, has_number) = slot else continue

    which = (if names_side { ["WS", "RS"] } else { ["even", "odd"] })[number % 2]
    start = if has_number { "Row {number} and " } else { "" }
    lines.push("{start}{reach.words} {which} rows: p")
    below = if reach is :all_following | :every_following { own.keys().max() else 0 } else { 0 }
    if reach == :every_other or offers.any(offer => offer.first % 2 == number % 2) {
      is_clear = false
    }

    offers.push(Offer { line: lines.size, first: below + 2 - (number - below) % 2 })
  }

  meant = List
    .filled_by(slots.size, i => 3 + i)
    .map(
      number => own.get(number)
        else offers.first_where(
          offer => offer.first <= number and offer.first % 2 == number % 2
        )?.line
        else 0
    )
  is_whole = not meant.has(0) and offers.all(offer => meant.has(offer.line))

  pattern = read_pattern(lines.join("\n"))
  expect pattern.mistakes.is_empty() == (is_clear and is_whole)
  if pattern.mistakes.is_empty() {
    expect pattern.rows.filter(row => row.number >= 3).map(row => Int(row.label.line)) == meant
  }
}
