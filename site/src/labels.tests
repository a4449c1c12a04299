import ./helpers { counts, hints, problems }
import ./lines { read_line }
import ./pattern { read_pattern }

test "“all following RS rows” doesn't decrease on the rows below its own" {
  lines: List<Str> = [
    "Cast on 20 sts.",
    "Row 1: knit.",
    "Row 2 and all WS rows: purl.",
    "Row 5 and all following RS rows: k2tog, k to end.",
    "Row 9: knit.",
  ]
  expect problems(lines) == ["Line 4 [] Row 3 isn't written."]
  expect problems(lines + ["Row 3: knit."]) == []
  expect counts(lines + ["Row 3: knit."]) == [20, 20, 20, 20, 19, 19, 18, 18, 18, 18]
}

test "“every other RS row” isn't worked on every RS row" {
  expect problems(["CO 20", "Rows 1-2: k", "Every other RS row: k2tog, k to end", "Row 4: p"])
    .any(problem => problem.starts_with("Line 3 [] This could mean every fourth row."))
}

test "two lines for the same rows are reported, however they name them" {
  start: List<Str> = ["CO 20", "Rows 1-2: k", each("", "Repeat rows 1-2"), "WS rows: p"]
  second = "Row 7 and all {each("odd", "RS")} rows: k2tog, k to end"
  expect problems(start + ["Row 3 and all odd rows: k", second])
    == ["Line 6 [] These rows are already written."]
}

table Reach       | words: Str {
  all             | "all"
  every_one       | "every"
  all_other       | "all other"
  every_other     | "every other"
  all_following   | "all following"
  every_following | "every following"
}

// A row has its own line, or none, or is where a line for the rows on its side is written.
type Slot = written | gap | filler(reach: Reach, names_side: Bool, has_number: Bool)
type Slots = List<Slot> where it.size <= 6

// The line stands for every second row, from `first` up.
data Offer { line: Int, first: Int }

test "a row is filled in from the one line that names it, or else there's a mistake" (
  has_repeat: Bool,
  drawn: Slots,
) {
  var lines: List<Text> = ["CO 4", "Rows 1-2: k", if has_repeat { "Rep rows 1-2" } else { "" }]
  var own = Map<Int, Int>(), offers = List<Offer>(), is_clear = true

  // It ends on an even row, so that there's no pair to complete.
  slots = [Slot.written] + drawn + List.filled(1 + drawn.size % 2, Slot.written)
  for i, slot in slots {
    number = 3 + i
    if slot is :written | :filler(_, _, true) { own[number] = lines.size + 1 }
    if slot is :written { lines.push("Row {number}: k") }
    :filler(reach, names_side, has_number) = slot else continue

    which = (if names_side { ["WS", "RS"] } else { ["even", "odd"] })[number % 2]
    start = if has_number { "Row {number} and " } else { "" }
    lines.push("{start}{reach.words} {which} rows: p")
    below = if reach is :all_following | :every_following { own.keys().max() else 0 } else { 0 }
    if reach == :every_other or offers.any(offer => offer.first % 2 == number % 2) {
      is_clear = false
    }

    offers.push(Offer { line: lines.size, first: below + 2 - (number - below) % 2 })
  }

  meant = List
    .filled_by(slots.size, i => 3 + i)
    .map(
      number => own.get(number)
        else offers.first_where(
          offer => offer.first <= number and offer.first % 2 == number % 2
        )?.line
        else 0
    )
  is_whole = not meant.has(0) and offers.all(offer => meant.has(offer.line))

  pattern = read_pattern(lines.join("\n"))
  expect pattern.mistakes.is_empty() == (is_clear and is_whole)
  if pattern.mistakes.is_empty() {
    expect pattern.rows.filter(row => row.number >= 3).map(row => Int(row.label.line)) == meant
  }
}

test "a label that names two sides isn't ticked" {
  expect problems(["CO 4", "Row 1 (RS) and all WS rows: purl."])
    == ["Line 2 [] This names both the RS and the WS."]
}

test "a cowl isn't turned for “Rnd 2 and all even rows”" {
  expect problems(["CO 4", "Rnd 1: knit.", "Rnd 2 and all even rows: knit."])
    == ["Line 3 [] This names both rows and rounds."]
}

test "a label is read just when its words agree, and then it says what they all do" {
  sides = ["", " (RS)", " (WS)"]
  start = each("", "Row 1", "Rnd 1", "R1")
  own = if start.is_empty() { "" } else { "{start}{each(sides)} and " }
  text = "{own}all {each("odd", "RS", "WS")} {each("Rows", "Rnds", "R")}{each(sides)}: k"

  if (text.contains("RS") and text.contains("WS"))
      or (text.contains("Row") and text.contains("Rnd")) {
    expect read_line(text, 1, 1) fails Mistake { .. }
  } else {
    :rows(label, _) = read_line(text, 1, 1) else panic("not a row")
    expect (label.kind == :round) == text.contains("Rnd")
    expect (label.kind == :row) == text.contains("Row")
    for side in Side.all { expect (label.side == side) == text.contains(side.label()) }
  }
}

test "“WS rows” fills in all the even gaps or all the odd ones, whatever sides the others name" {
  sides = ["", " (RS)", " (WS)"]
  (a, b) = (each(1..=6), each(1..=6))
  if a == b { return }

  text = "CO 4\nWS rows: p\nRow {a}{each(sides)}: k\nRow {b}{each(sides)}: k\nRow 9: k"
  rows = read_pattern(text).rows
  filled = rows.filter(row => row.row?.parts[0].span.line == 2).map(row => row.number)
  gaps = rows.map(row => row.number).filter(number => not [a, b, 9].has(number))
  expect [0, 1].any(parity => filled == gaps.filter(number => number % 2 == parity))
  expect rows.size == if filled.has(10) { 10 } else { 9 }
}

// Where a pair of lines that fill rows in stands, among the other lines.
type Place = last | above_rows | after_repeat | above_bind_off | above_heading | in_second_section

test "a line with no row is offered the next row of its own kind, and that mends the pattern" {
  (written, place, reach) = (each(1..=5), each(Place.all), each("all", "all following"))

  // The words for the odd rows and the even ones, and the side that row 1 names.
  (noun, odd, even, side) = each(
    ("Row", "RS", "WS", ""),
    ("Row", "RS", "WS", " (RS)"),
    ("Row", "WS", "RS", " (WS)"),
    ("Row", "odd", "even", " (WS)"),
    ("Rnd", "odd", "even", ""),
  )
  rows =
    List.filled_by(written, i => "{noun} {i + 1}{if i == 0 { side } else { "" }}: k").join("\n")

  // The other lines have to leave row 1 on the side that it names, each time that it's worked.
  (border, times) =
    (if side == " (WS)" { 7 } else { 8 }, if written == 1 and side != "" { 0 } else { 2 })
  layout = match place {
    :last => "{rows}\n@"
    :above_rows => "@\n{rows}"
    :after_repeat => "{rows}\nRepeat {noun} {written} {times} more times\n@"
    :above_bind_off => "{rows}\n@\nBind off"
    :above_heading => "{rows}\n@\n# Top\n{noun}s 1-9: k"
    :in_second_section => "{noun}s 1-{border}: k\n# Top\n{rows}\n@"
  }

  var before = List<Text>(), after = List<Text>(), offered = List<Text>()
  for number in [written + 1, written + 2] {
    label = "{reach} {if number % 2 == 1 { odd } else { even }} {noun.lower_ascii()}s"
    completes_pair = number == written + 1 and number % 2 == 0 and place != :after_repeat
    hint = "{noun} {number} and {label}"
    if not completes_pair { offered.push(hint) }
    before.push("{label}: p")
    after.push("{if completes_pair { label } else { hint }}: p")
  }

  expect hints(["CO 4", layout.replace("@", before.join("\n"))]) == offered
  expect problems(["CO 4", layout.replace("@", after.join("\n"))]) == []
}

test "a hint passes over the number of a bind-off above its line, or of a “Next row”" {
  expect hints(["CO 4", "Rows 1-2: k", "Bind off", "RS rows: k"]) == ["Row 5 and all RS rows"]
  expect hints(["CO 4", "Rows 1-2: k", "RS rows: k", "WS rows: p", "Next row: p"])
    == ["Row 6 and all WS rows"]
}
