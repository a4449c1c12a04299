import ./helpers { with_cast_on }

test "a row that can't be read keeps its place" {
  pattern = with_cast_on(["Row 1: k", "Row 2: pearl", "Row 3: k"])
  expect pattern.rows.map(planned => planned.row is none) == [false, true, false]
  expect pattern.mistakes.map(mistake => mistake.span) == [Span { line: 3, start: 7, end: 12 }]
}

test "only the limit is reported of the lines that are past it" {
  expect with_cast_on(["Rows 1-1000: k", "Row 1001: k", "Row 1002: p"]).mistakes
      .map(mistake => mistake.message)
    == ["A pattern can have up to 1000 rows."]
  expect with_cast_on(["Rows 1-1000: k", "WS rows: p"]).mistakes.map(mistake => mistake.span.line)
    == [3]
}
