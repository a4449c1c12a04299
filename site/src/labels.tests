import ./helpers { as_line, problems }
import ./lines { read_line }

fn label_of(text: Str) -> Label {
  :rows(label, :instructions(_)) = as_line(text) else panic("not a row")
  label
}

test "a label lists its rows" {
  expect label_of("Row 1 (WS): k2") is Label { numbers: [1], side: some(:back), kind: :row, .. }
  expect label_of("Rounds 1–3, 5, and 7: k2")
    is Label { numbers: [1, 2, 3, 5, 7], kind: :round, .. }
  expect label_of("Set-up row: k2").numbers == [0]
  expect label_of(each("Next row: k2", "k2", "Bind off.")).numbers.is_empty()
}

test "a label can stand for every other row" {
  expect label_of("Row 2 and all WS rows: purl")
    is Label { numbers: [2], others: some(:on_side(:back)), .. }
  expect label_of("All odd-numbered rnds: knit") is Label { others: some(:odd), kind: :round, .. }
}

test "a label that names two sides isn't ticked" {
  expect problems(["CO 4", "Row 1 (RS) and all WS rows: purl."])
    == ["Line 2 [] This names both the RS and the WS."]
}

test "a cowl isn't turned for “Rnd 2 and all even rows”" {
  expect problems(["CO 4", "Rnd 1: knit.", "Rnd 2 and all even rows: knit."])
    == ["Line 3 [] This names both rows and rounds."]
}

test "a label is read just when its words agree, and then it says what they all do" {
  sides = ["", " (RS)", " (WS)"]
  start = each("", "Row 1", "Rnd 1", "R1")
  own = if start.is_empty() { "" } else { "{start}{each(sides)} and " }
  text = "{own}all {each("odd", "RS", "WS")} {each("Rows", "Rnds", "R")}{each(sides)}: k"

  if (text.contains("RS") and text.contains("WS"))
      or (text.contains("Row") and text.contains("Rnd")) {
    expect read_line(text, 1, 1) fails Mistake { .. }
  } else {
    :rows(label, _) = read_line(text, 1, 1) else panic("not a row")
    expect (label.kind == :round) == text.contains("Rnd")
    expect (label.kind == :row) == text.contains("Row")
    for side in Side.all { expect (label.side == side) == text.contains(side.label()) }
  }
}
