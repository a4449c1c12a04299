import ./helpers { order_of, with_cast_on }

test "sizes are named, or else counted from the cast-on" {
  expect read_pattern("Cast on 4 (6)\nSizes: S (M)").sizes == ["S", "M"]
  expect read_pattern("Cast on 4 (6)").sizes == ["Size 1", "Size 2"]
  expect read_pattern("") == Pattern { sizes: ["One size"] }
}

test "a row that can't be read keeps its place" {
  pattern = with_cast_on(["Row 1: k", "Row 2: pearl", "Row 3: k"])
  expect pattern.rows.map(planned => planned.row is none) == [false, true, false]
  expect pattern.mistakes.map(mistake => mistake.span) == [Span { line: 3, start: 7, end: 12 }]
}

test "a cast-on that can't be read isn't also called missing" {
  expect read_pattern("Sizes: S (M)\nCO 4 (5, 6)\nRow 1: k").mistakes
      .map(mistake => mistake.span.line)
    == [2]
}

test "only the limit is reported of the lines that are past it" {
  expect with_cast_on(["Rows 1-1000: k", "Row 1001: k", "Row 1002: p"]).mistakes
      .map(mistake => mistake.message)
    == ["A pattern can have up to 1000 rows."]
  expect with_cast_on(["Rows 1-1000: k", "WS rows: p"]).mistakes.map(mistake => mistake.span.line)
    == [3]
}

test "a pattern can have 12 sizes, but not 13" {
  numbers = List.filled_by(13, i => "{i + 1}")
  (twelve, thirteen) = ("1 ({numbers[1..12].join(", ")})", "1 ({numbers[1..].join(", ")})")
  start = each("Sizes:", "Cast on")
  expect read_pattern("{start} {twelve}") is Pattern { mistakes: [], sizes, .. }
    and sizes.size == 12
  expect read_pattern("{start} {thirteen}").mistakes.map(mistake => copy mistake.message)
    == ["A pattern can have up to 12 sizes."]
}

test "a second list of sizes is reported, unless it's the same" {
  expect with_cast_on(["Sizes: S (M)", "Sizes: S (M)"]).mistakes == []
  expect order_of(["Sizes: S (M)", "Sizes: M (L)"]) == "The sizes are already named above."
}
