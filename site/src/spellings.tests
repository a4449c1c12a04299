import ./helpers { charted, counts, knitted, ticks }

// The stitch's short name and its number, or "?" unless all the text is one stitch.
fn read(text: Str) -> Text {
  var reader = Reader(text, 1, 1)
  named = read_stitch(edit reader) else return "?"
  if not reader.is_at_end() { return "?" }
  if named.count is some(count) {
    "{named.stitch.short()} × {count.first}"
  } else {
    named.stitch.short()
  }
}

test "every stitch is known by its short name and by each other spelling" {
  basic = each(Basic.all)
  expect read(basic.short) == basic.short
  for text in other_spellings(basic) {
    expect read(text.replace("#", "7"))
      == if text.has('#') { "{basic.short} × 7" } else { basic.short }
  }
}

test "a number in a name isn't a count" {
  expect ["k2", "k2tog", "K2 tog tbl", "k2 tbl", "m1", "knit two together"].map(text => read(text))
    == ["k × 2", "k2tog", "k2tog tbl", "k tbl × 2", "m1", "k2tog"]
}

test "cables have American and British names" {
  expect ["2/2 RC", "3/1 lpc", "C4F", "C6B", "T3B", "T3F", "RT"].map(text => read(text))
    == ["2/2 RC", "3/1 LPC", "2/2 LC", "3/3 RC", "2/1 RPC", "2/1 LPC", "1/1 RC"]
}

test "a cable that can't be crossed isn't guessed at" {
  expect read(each("C5F", "C0B", "9/9 RC", "0/2 LC", "2/2", "T1F", "c99999999999999999999f")) == "?"
}

// A row's stitches in the order that they're worked, or none if it can't be read.
fn worked_on(count: Int, row: Str) -> Text? {
  :worked(worked) = knitted(["CO {count}", "Row 1: {row}"]).rows[0].outcome else return none
  worked.stitches().map(written => written.stitch.short()).join(", ")
}

test "the key's words for a stitch are never read as other stitches, with commas or without" {
  for basic in Basic.all {
    for words in [Text(basic.meaning), basic.meaning.replace(",", "")] {
      if worked_on(1, words) is some(worked) { expect worked == basic.short }
    }
  }
}

test "two or three slips and a knit or purl are one decrease, wherever the commas fall" {
  (slips, last, short) =
    each((2, "knit", "ssk"), (2, "purl", "ssp"), (3, "knit", "sssk"), (3, "purl", "sssp"))
  words = List.filled_by(slips, _ => each("slip ", "slip, ")).join("") + last
  for row in [
    "@", "k2, @, k to end", "k to last 3 sts, @ (11 sts)", "@ 3 times, p to end", "[yo, @] twice",
    "*@; rep from * to end", "repeat yarn over and @ to end", "sl1, @, sl1", "k1, pm, sm, @",
  ] {
    expect worked_on(12, row.replace("@", short)) is some(meant)
      and worked_on(12, row.replace("@", words)) == meant
  }
}

test "slips are only slips if they have numbers, or the stitch after them is more than a plain one" {
  (row, worked) = each(
    ("sl1, sl1, knit", "sl, sl, k, k"),
    ("slip 2, purl", "sl, sl, p, p"),
    ("slip 1, slip, purl", "sl, sl, p, p"),
    ("slip, knit", "sl, k, k, k"),
    ("slip, slip, purl 2", "sl, sl, p, p"),
    ("sl sl k2", "sl, sl, k, k"),
    ("slip, slip, p2tog", "sl, sl, p2tog"),
    ("slip slip knit two together", "sl, sl, k2tog"),
    ("slip, slip, slip, p1", "sl, sl, sl, p"),
    ("slip, slip, p tbl, k1", "sl, sl, p tbl, k"),
  )
  expect worked_on(4, row) == worked
}

test "decreases that are written in words don't become slipped stitches" {
  text = """
    Cast on 14 sts.
    Row 1: k2tog, k to last 2 sts, slip slip knit.
    Row 2: p2tog, p to last 2 sts, slip, slip, purl.
    Row 3: k to last 3 sts, slip, slip, slip, knit.
    Row 4: p to last 3 sts, slip slip slip purl.
    Row 5: sl1, sl1, k to end.
    """
  expect counts([text]) == [12, 10, 8, 6, 6] and ticks([text]) == [true]

  short = text
    .replace("slip, slip, slip, knit", "sssk")
    .replace("slip slip slip purl", "sssp")
    .replace("slip slip knit", "ssk")
    .replace("slip, slip, purl", "ssp")
  expect charted([text]) == charted([short])
}

test "with both its commas, “slip, slip, knit” is ssk whatever follows it" {
  with_commas = ["Cast on 10 sts.", "Row 1: slip, slip, knit 2 together, k to end."]
  expect knitted(with_commas).rows[0].outcome is :unreadable and ticks(with_commas) == [false]

  without = ["Cast on 10 sts.", "Row 1: slip slip knit 2 together, k to end."]
  expect charted(without) == ["k k k k k k k2tog sl sl"]
  expect counts(without) == [9] and ticks(without) == [true]
}
