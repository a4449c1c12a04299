// Which side each row is worked on. rounds.tests has which of them are rounds.
import ./helpers { problems, sides, symbols }

test "rows are turned, and rounds aren't" {
  expect sides(["CO 2", "Rows 1-3: k"]) == "RS WS RS"
  expect sides(["CO 2", "Row 1 (WS): k", "Row 2: k"]) == "WS RS"
  expect sides(["CO 2", "Rnds 1-2: k", "Rows 3-4: k"]) == "RS RS WS RS"
}

test "a set-up row takes its side from the flat row after it" {
  expect sides(["CO 2", "Set-up row: p", each("Row 1 (RS): k", "Next row (RS): k")]) == "WS RS"
  expect sides(["CO 2", "Set-up row: p", "Row 1 (WS): k"]) == "RS WS"
  expect sides(["CO 2", "Set-up row: p", "# Body", "Row 1 (RS): k"]) == "WS RS"
  expect sides(["CO 2", "Set-up row: p", "RS rows: k", "Row 2: p"]) == "WS RS WS"
}

test "a set-up row doesn't turn the piece inside out" {
  rows: List<Str> = ["Row 1 (RS): knit.", "Row 2 (WS): purl."]
  lines = ["Cast on 12 sts.", "Set-up row: purl."] + rows
  expect sides(lines) == "WS RS WS"
  expect symbols(lines) == ["k"]
  expect problems(lines) == []
  expect problems(["Cast on 12 sts.", "Set-up row (RS): purl."] + rows) == [
    "Row 1 [One size] The text says RS, but this row falls on the WS.",
    "Row 2 [One size] The text says WS, but this row falls on the RS.",
  ]
}

test "any other first row is a RS row" {
  expect sides(["CO 2", "Set-up row: p", "Row 1: k", "Row 2 (WS): p"]) == "RS WS RS"
  expect sides(["CO 2", "Set-up row: p", "Rnd 1 (RS): k"]) == "RS RS"
  expect sides(["CO 2", "Set-up rnd: p", "Row 1 (RS): k"]) == "RS RS"
  expect sides(["CO 2", "Row 1: p", "Row 2 (RS): k"]) == "RS WS"
  expect sides(["CO 2", "Set-up row: p"]) == "RS"
}
