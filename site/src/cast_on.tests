// The cast-on line. rounds.tests has which ones are joined in the round.
import ./helpers { as_line, problems, refusal_of }
import ./pattern { read_pattern }
import ./spellings { other_spellings }
import ./stitches { Basic }

const remarks: List<Text> = [
  "and join in the round",
  "join to knit in the round, being careful not to twist the sts",
  "join to work in the round and place 1 stitch marker",
  "using 4.5 mm (US 7) needles",
  "using the long-tail cast on",
  "using a knit cast-on",
  "with 2 strands of color 4021, starting with a slip knot",
]

test "a cast-on can say how it's done, but not in the same line as any stitch or count" {
  line = "Cast on 20 sts, {each(remarks)}"
  expect as_line(line) is :cast_on(CastOn { count: Graded { first: 20, .. }, .. })

  stitches = Basic.all
    .flat_map(basic => other_spellings(basic) + [basic.short])
    .filter(spelling => spelling != "CO")
  counts: List<Text> = ["do # rows", "rib # rnds", "add # more sts", "increase #", "dec #"]
  for words in stitches + counts + ["C4F", "2/2 RC", "work even", "work in rib"] {
    for number in ["2", "2 (3, 4)"] {
      expect refusal_of("{line}, then {words.replace("#", number)}").starts_with("Nothing else")
    }
  }
}

test "knitting on the cast-on line isn't taken for a remark" {
  rest = each("join and knit 3 rnds", "join, k2tog", "using long-tail, then cast on 4 more")
  expect problems(["Cast on 20 sts, {rest}.", "Rnd 1: k20."]) == [
    "Line 1 [] Nothing else is worked on the cast-on line. Give this a row of its own, or move it to a “Note:” line.",
  ]
}

test "a cast-on that can't be read isn't also called missing" {
  expect read_pattern("Sizes: S (M)\nCO 4 (5, 6)\nRow 1: k").mistakes
      .map(mistake => mistake.span.line)
    == [2]
}
