import ./helpers { as_line, refusal_of }
import ./spellings { other_spellings }
import ./stitches { Basic }

fn label_of(text: Str) -> Label {
  :rows(label, :instructions(_)) = as_line(text) else panic("not a row")
  label
}

test "the lines at the top" {
  expect as_line("Title: The Fern Cowl") == :title("The Fern Cowl")
  expect as_line("## The yoke") == :heading("The yoke")
  expect as_line("Sizes: Baby (2–4 years, Adult)") is :sizes(["Baby", "2–4 years", "Adult"], _)
  expect as_line(each("Cast on 8 (9, 10) sts.", "CO 8 [9, 10], join in the round"))
    is :cast_on(CastOn { count: Graded { first: 8, others: [9, 10] }, .. }, _)
  expect as_line(each("", "  ", "Note: k2tog loosely", "// later")) == :note
}

test "a label lists its rows" {
  expect label_of("Row 1 (WS): k2") is Label { numbers: [1], side: some(:back), kind: :row, .. }
  expect label_of("Rounds 1–3, 5, and 7: k2")
    is Label { numbers: [1, 2, 3, 5, 7], kind: :round, .. }
  expect label_of("Set-up row: k2").numbers == [0]
  expect label_of(each("Next row: k2", "k2", "Bind off.")).numbers.is_empty()
}

test "a label can stand for every other row" {
  expect label_of("Row 2 and all WS rows: purl")
    is Label { numbers: [2], others: some(:on_side(:back)), .. }
  expect label_of("All odd-numbered rnds: knit") is Label { others: some(:odd), kind: :round, .. }
}

test "nothing that might change the count is passed over" {
  expect refusal_of("Cast on 20 sts plus 2") == "Expected the end of the line, but found “plus”."
  expect refusal_of("Repeat rows 1-4 until it measures 10 cm").starts_with("Expected")
  expect refusal_of("Work even for a while").starts_with("Begin a row with a label")
  expect refusal_of("Rep rows 1-2 (2 sts increased)")
    == "After a repeat, give the number of stitches in all."
  expect refusal_of("Row 1: repeat k2 and p2").starts_with("Expected “to end” or a number of times")
  expect refusal_of("Row 1: *k1; rep from * 2000 times")
    == "Nothing can be worked more than 2000 times."
  expect refusal_of("Row 1 k2") == "Expected a colon, but found “k2”."
  expect refusal_of("Row 1:") == "Expected a stitch after “:”."
  expect refusal_of("Rows 4-1: knit") == "Put the lower row first."
  expect refusal_of("Sizes: S (S)") == "Two sizes have the same name."
  expect refusal_of("Rep rows 1-2 0 times in all") == "These rows have been worked once already."
}

const remarks: List<Text> = [
  "and join in the round",
  "join to knit in the round, being careful not to twist the sts",
  "join to work in the round and place 1 stitch marker",
  "using 4.5 mm (US 7) needles",
  "using the long-tail cast on",
  "using a knit cast-on",
  "with 2 strands of color 4021, starting with a slip knot",
]

test "a cast-on can say how it's done, but not in the same line as any stitch or count" {
  line = "Cast on 20 sts, {each(remarks)}"
  expect as_line(line) is :cast_on(CastOn { count: Graded { first: 20, .. }, .. }, _)

  stitches = Basic.all
    .flat_map(basic => other_spellings(basic) + [basic.short])
    .filter(spelling => spelling != "CO")
  counts: List<Text> = ["do # rows", "rib # rnds", "add # more sts", "increase #", "dec #"]
  for words in stitches + counts + ["C4F", "2/2 RC", "work even", "work in rib"] {
    for number in ["2", "2 (3, 4)"] {
      expect refusal_of("{line}, then {words.replace("#", number)}").starts_with("Nothing else")
    }
  }
}

fn sizes_in(list: Str) -> List<Text> {
  :sizes(names, _) = as_line("Sizes: {list}") else panic("not a list of sizes")
  names
}

test "a list of sizes gives just the names that were written, however it's laid out and ended" {
  names = each(
    ("S", "M", "L"),
    ("32.5", "36.5", "40.5"),
    ("0-3", "3-6", "6-12"),
    ("Crib", "Full", "Twin"),
    ("3 mo.", "12 months", "2 years"),
    ("32\"", "36\"", "40\""),
  )
  (a, b, c) = names
  units = ["inches", "in", "\"", "”", "\u{2033}", "''", "cm", "CM", "months", "Years"]
  var lists: List<Text> = ["{a}, {b}, {c}", "{a}; {b}; {c}"]
  for list in ["{a} ({b}, {c})", "{a} [{b}, {c}]", "{a} ({b}) [{c}]", "{a} ({b}) {c}"] {
    lists.push(list)

    // After a last name that's outside the brackets, a unit is for all the sizes if they're
    // numbers.
    if list.ends_with(c) and a is not "32.5" | "0-3" { continue }
    for unit in units {
      for gap in ["", " ", "\u{a0}"] { lists.push("{list}{gap}{unit}") }
    }
  }

  for list in lists {
    for ending in ["", ".", " . ", ".\u{a0}"] { expect sizes_in(list + ending) == [a, b, c] }
  }
}

test "any other name after the last bracket is still a size, and so is a unit before it" {
  name = each("XL", "mm", "inch", "Twin", "in between", "2 years", "King cm")
  expect sizes_in("S (M) {name}.") == ["S", "M", name]
  expect sizes_in("32 (36) Twin") == ["32", "36", "Twin"]
  expect sizes_in("cm (in, years)") == ["cm", "in", "years"]
  expect sizes_in("32, 36, 40 cm") == ["32", "36", "40 cm"]
  expect refusal_of("Sizes: .").starts_with("Expected names")
}
