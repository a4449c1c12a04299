import ./spellings { other_spellings }
import ./stitches { Basic }

fn read(text: Str) -> Line { read_line(text, 1, 3) }

fn label_of(text: Str) -> Label {
  :rows(label, :instructions(_)) = read(text) else panic("not a row")
  label
}

fn mistake_in(text: Str) -> Text {
  line = read(text) catch mistake { return mistake.message }
  if line is :rows(_, :unreadable(mistake)) { mistake.message } else { "none" }
}

test "the lines at the top" {
  expect read("Title: The Fern Cowl") == :title("The Fern Cowl")
  expect read("## The yoke") == :heading("The yoke")
  expect read("Sizes: Baby (2–4 years, Adult)") is :sizes(["Baby", "2–4 years", "Adult"], _)
  expect read(each("Cast on 8 (9, 10) sts.", "CO 8 [9, 10], join in the round"))
    is :cast_on(CastOn { count: Graded { first: 8, others: [9, 10] }, .. }, _)
  expect read(each("", "  ", "Note: k2tog loosely", "// later")) == :note
}

test "a label lists its rows" {
  expect label_of("Row 1 (WS): k2") is Label { numbers: [1], side: some(:back), kind: :row, .. }
  expect label_of("Rounds 1–3, 5, and 7: k2")
    is Label { numbers: [1, 2, 3, 5, 7], kind: :round, .. }
  expect label_of("Set-up row: k2").numbers == [0]
  expect label_of(each("Next row: k2", "k2", "Bind off.")).numbers.is_empty()
}

test "a label can stand for every other row" {
  expect label_of("Row 2 and all WS rows: purl")
    is Label { numbers: [2], others: some(:on_side(:back)), .. }
  expect label_of("All odd-numbered rnds: knit") is Label { others: some(:odd), kind: :round, .. }
}

test "rows are repeated so many more times" {
  expect read("Repeat rows 1-2 1 (2, 3) more times.")
    is :again(Again { numbers: [1, 2], passes: :times(Graded { first: 1, others: [2, 3] }), .. })
  expect read(each("Rep rows 1 and 2, 3 times", "Repeat rows 1 to 2 4 times in all"))
    is :again(Again { numbers: [1, 2], passes: :times(Graded { first: 3, .. }), .. })
  expect read("Rep rnd 4")
    is :again(Again { numbers: [4], passes: :times(Graded { first: 1, .. }), .. })
}

test "rows are repeated until a count, however that's worded" {
  rows = each("Repeat rows 1-2", "Rep rnds 1 and 2,")
  count =
    each("there are # sts", "you have # stitches", "# sts remain", "there is # st", "# st rem")
  ending = each("", " on the needle", " on the needles") + each("", ".")
  for (number, others) in [("8", List<Count>()), ("8 (9, 10)", [9, 10])] {
    :again(again) =
      read("{rows} until {count.replace("#", number)}{ending}") else panic("not a repeat")
    expect again.numbers == [1, 2] and again.total is none
    expect again.passes is :until(goal) and goal.count == Graded { first: 8, others }
  }
}

test "“until” takes only a count of all the stitches, on a line with no label" {
  expect mistake_in("Rep rows 1-2 until piece measures 10 cm")
    == "Expected a count of stitches, as in “until there are 40 sts”, but found “piece”."
  expect mistake_in("Rep rows 1-2 until there are 12 rows") == "Expected “sts”, but found “rows”."
  expect mistake_in("Rep rows 1-2 until 12 sts increased")
    == "Expected “remain”, but found “increased”."
  expect mistake_in(
    each(
      "Rep rows 1-2 until there are 12 sts on each needle",
      "Rep rows 1-2 until 2 sts remain before m",
      "Rep rows 1-2 until there are 12 sts, 3 times",
      "Rows 3-6: rep rows 1-2 until there are 12 sts",
      "Next row: rep row 1 until 8 sts remain",
    )
  ).starts_with("Expected the end of the line")
}

test "rows can be the same as earlier ones" {
  expect read(each("Rows 5-8: rep rows 1-2", "Rows 5-8: as rows 1 and 2 twice."))
    is :rows(_, :same_as([1, 2]))
  expect mistake_in(each("Rows 5-8: rep rows 1-3", "Rows 5-8: rep rows 1-2 3 times"))
    == "This doesn't come to 4 rows."
}

test "nothing that might change the count is passed over" {
  expect mistake_in("Cast on 20 sts plus 2") == "Expected the end of the line, but found “plus”."
  expect mistake_in("Repeat rows 1-4 until it measures 10 cm").starts_with("Expected")
  expect mistake_in("Work even for a while").starts_with("Begin a row with a label")
  expect mistake_in("Rep rows 1-2 (2 sts increased)")
    == "After a repeat, give the number of stitches in all."
  expect mistake_in("Row 1: repeat k2 and p2").starts_with("Expected “to end” or a number of times")
  expect mistake_in("Row 1: *k1; rep from * 2000 times")
    == "Nothing can be worked more than 2000 times."
  expect mistake_in("Row 1 k2") == "Expected a colon, but found “k2”."
  expect mistake_in("Row 1:") == "Expected a stitch after “:”."
  expect mistake_in("Rows 4-1: knit") == "Put the lower row first."
  expect mistake_in("Sizes: S (S)") == "Two sizes have the same name."
  expect mistake_in("Rep rows 1-2 0 times in all") == "These rows have been worked once already."
}

const remarks: List<Text> = [
  "and join in the round",
  "join to knit in the round, being careful not to twist the sts",
  "join to work in the round and place 1 stitch marker",
  "using 4.5 mm (US 7) needles",
  "using the long-tail cast on",
  "using a knit cast-on",
  "with 2 strands of color 4021, starting with a slip knot",
]

test "a cast-on can say how it's done, but not in the same line as any stitch or count" {
  line = "Cast on 20 sts, {each(remarks)}"
  expect read(line) is :cast_on(CastOn { count: Graded { first: 20, .. }, .. }, _)

  stitches = Basic.all
    .flat_map(basic => other_spellings(basic) + [basic.short])
    .filter(spelling => spelling != "CO")
  counts: List<Text> = ["do # rows", "rib # rnds", "add # more sts", "increase #", "dec #"]
  for words in stitches + counts + ["C4F", "2/2 RC", "work even", "work in rib"] {
    for number in ["2", "2 (3, 4)"] {
      expect mistake_in("{line}, then {words.replace("#", number)}").starts_with("Nothing else")
    }
  }
}

test "repeated rows and their number of times read the same however they're worded" {
  rows = each("1-2", "1 to 2", "1 and 2", "1, 2") + each("", ",")
  wording = each("# times", "# more times", "# times more", "#x", "x#", "twice", "twice more")
  words = "Repeat rows {rows} {wording}"
  for (number, others) in [("2", List<Count>()), ("2 (3, 4)", [3, 4])] {
    :again(again) = read(words.replace("#", number)) else panic("not a repeat")
    :times(passes) = again.passes else panic("not a number of times")
    expect again.numbers == [1, 2] and passes.first == 2
    if wording.has('#') { expect passes.others == others }

    :again(totaled) = read("Repeat rows {rows} {number} sts") else panic("not a repeat")
    expect totaled.numbers == [1, 2] and totaled.total?.count == Graded { first: 2, others }
  }

  for last in [4, 6, 8] {
    expect (read("Rows 3-{last}: {words.replace("#", "2")}") is :rows(_, :same_as([1, 2])))
      == (last == 6)
  }
}

fn sizes_in(list: Str) -> List<Text> {
  :sizes(names, _) = read("Sizes: {list}") else panic("not a list of sizes")
  names
}

test "a list of sizes gives just the names that were written, however it's laid out and ended" {
  names = each(
    ("S", "M", "L"),
    ("32.5", "36.5", "40.5"),
    ("0-3", "3-6", "6-12"),
    ("Crib", "Full", "Twin"),
    ("3 mo.", "12 months", "2 years"),
    ("32\"", "36\"", "40\""),
  )
  (a, b, c) = names
  units = ["inches", "in", "\"", "”", "\u{2033}", "''", "cm", "CM", "months", "Years"]
  var lists: List<Text> = ["{a}, {b}, {c}", "{a}; {b}; {c}"]
  for list in ["{a} ({b}, {c})", "{a} [{b}, {c}]", "{a} ({b}) [{c}]", "{a} ({b}) {c}"] {
    lists.push(list)

    // After a last name that's outside the brackets, a unit is for all the sizes if they're
    // numbers.
    if list.ends_with(c) and a is not "32.5" | "0-3" { continue }
    for unit in units {
      for gap in ["", " ", "\u{a0}"] { lists.push("{list}{gap}{unit}") }
    }
  }

  for list in lists {
    for ending in ["", ".", " . ", ".\u{a0}"] { expect sizes_in(list + ending) == [a, b, c] }
  }
}

test "any other name after the last bracket is still a size, and so is a unit before it" {
  name = each("XL", "mm", "inch", "Twin", "in between", "2 years", "King cm")
  expect sizes_in("S (M) {name}.") == ["S", "M", name]
  expect sizes_in("32 (36) Twin") == ["32", "36", "Twin"]
  expect sizes_in("cm (in, years)") == ["cm", "in", "years"]
  expect sizes_in("32, 36, 40 cm") == ["32", "36", "40 cm"]
  expect mistake_in("Sizes: .").starts_with("Expected names")
}
