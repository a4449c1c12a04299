import ./review { counts, problems }

test "“all following RS rows” doesn't decrease on the rows below its own" {
  lines: List<Str> = [
    "Cast on 20 sts.",
    "Row 1: knit.",
    "Row 2 and all WS rows: purl.",
    "Row 5 and all following RS rows: k2tog, k to end.",
    "Row 9: knit.",
  ]
  expect problems(lines) == ["Line 4 [] Row 3 isn't written."]
  expect problems(lines + ["Row 3: knit."]) == []
  expect counts(lines + ["Row 3: knit."]) == [20, 20, 20, 20, 19, 19, 18, 18, 18, 18]
}

test "“every other RS row” isn't worked on every RS row" {
  expect problems(["CO 20", "Rows 1-2: k", "Every other RS row: k2tog, k to end", "Row 4: p"])
    .any(problem => problem.starts_with("Line 3 [] This could mean every fourth row."))
}

test "two lines for the same rows are reported, however they name them" {
  start: List<Str> = ["CO 20", "Rows 1-2: k", each("", "Repeat rows 1-2"), "WS rows: p"]
  second = "Row 7 and all {each("odd", "RS")} rows: k2tog, k to end"
  expect problems(start + ["Row 3 and all odd rows: k", second])
    == ["Line 6 [] These rows are already written."]
}
