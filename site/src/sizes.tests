import ./helpers { as_line, order_of, problems, refusal_of, ticks, with_cast_on }
import ./pattern { Pattern, read_pattern }

test "sizes are named, or else counted from the cast-on" {
  expect read_pattern("Cast on 4 (6)\nSizes: S (M)").sizes == ["S", "M"]
  expect read_pattern("Cast on 4 (6)").sizes == ["Size 1", "Size 2"]
  expect read_pattern("") == Pattern { sizes: ["One size"] }
}

test "a pattern can have 12 sizes, but not 13" {
  numbers = List.filled_by(13, i => "{i + 1}")
  (twelve, thirteen) = ("1 ({numbers[1..12].join(", ")})", "1 ({numbers[1..].join(", ")})")
  start = each("Sizes:", "Cast on")
  expect read_pattern("{start} {twelve}") is Pattern { mistakes: [], sizes, .. }
    and sizes.size == 12
  expect read_pattern("{start} {thirteen}").mistakes.map(mistake => copy mistake.message)
    == ["A pattern can have up to 12 sizes."]
}

test "a second list of sizes is reported, unless it's the same" {
  expect with_cast_on(["Sizes: S (M)", "Sizes: S (M)"]).mistakes == []
  expect order_of(["Sizes: S (M)", "Sizes: M (L)"]) == "The sizes are already named above."
}

test "a dash between two sizes' numbers isn't a size with none" {
  refusal = "Put commas between the sizes' numbers. A dash stands for 0 only in a place of its own."
  expect problems(["Cast on 20 (24-28) sts.", "Row 1: knit."]) == ["Line 1 [] {refusal}"]
  expect problems(["Sizes: S (M, L, XL)", "CO 4", "Row 1: kfb, k", "Rep row 1 1 (2-3) more times"])
    == ["Line 4 [] {refusal}"]
}

test "a period or a unit after the sizes isn't one more size" {
  (list, sizes) = each(
    ("S (M, L).", "S M L"),
    ("S, M, L.", "S M L"),
    ("S (M) L", "S M L"),
    ("32 (36, 40) inches", "32 36 40"),
    ("32 (36, 40) in.", "32 36 40"),
    ("32.5 (36.5, 40.5) cm", "32.5 36.5 40.5"),
    ("0-3 (3-6, 6-12) months", "0-3 3-6 6-12"),
  )
  text = "Sizes: {list}\nCast on 10 (12, 14) sts.\nRow 1: knit."
  expect read_pattern(text).sizes.join(" ") == sizes and ticks([text]) == [true, true, true]
}

fn sizes_in(list: Str) -> List<Text> {
  :sizes(names, _) = as_line("Sizes: {list}") else panic("not a list of sizes")
  names
}

test "a list of sizes gives just the names that were written, however it's laid out and ended" {
  names = each(
    ("S", "M", "L"),
    ("32.5", "36.5", "40.5"),
    ("0-3", "3-6", "6-12"),
    ("Crib", "Full", "Twin"),
    ("3 mo.", "12 months", "2 years"),
    ("32\"", "36\"", "40\""),
  )
  (a, b, c) = names
  units = ["inches", "in", "\"", "”", "\u{2033}", "''", "cm", "CM", "months", "Years"]
  var lists: List<Text> = ["{a}, {b}, {c}", "{a}; {b}; {c}"]
  for list in ["{a} ({b}, {c})", "{a} [{b}, {c}]", "{a} ({b}) [{c}]", "{a} ({b}) {c}"] {
    lists.push(list)

    // After a last name that's outside the brackets, a unit is for all the sizes if they're
    // numbers.
    if list.ends_with(c) and a is not "32.5" | "0-3" { continue }
    for unit in units {
      for gap in ["", " ", "\u{a0}"] { lists.push("{list}{gap}{unit}") }
    }
  }

  for list in lists {
    for ending in ["", ".", " . ", ".\u{a0}"] { expect sizes_in(list + ending) == [a, b, c] }
  }
}

test "any other name after the last bracket is still a size, and so is a unit before it" {
  name = each("XL", "mm", "inch", "Twin", "in between", "2 years", "King cm")
  expect sizes_in("S (M) {name}.") == ["S", "M", name]
  expect sizes_in("32 (36) Twin") == ["32", "36", "Twin"]
  expect sizes_in("cm (in, years)") == ["cm", "in", "years"]
  expect sizes_in("32, 36, 40 cm") == ["32", "36", "40 cm"]
  expect refusal_of("Sizes: .").starts_with("Expected names")
}
