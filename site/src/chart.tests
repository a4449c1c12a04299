import ./helpers { knitted }

fn letter_for(symbol: Stitch) -> Str {
  match symbol {
    :basic(:knit) => "v"
    :basic(:purl) => "-"
    :basic(:yarn_over) => "o"
    :basic(:k2tog) => "/"
    :basic(:ssk) => `\`
    :basic(:bind_off) => "x"
    :basic(_) => "m"
    :cable(_) => "c"
  }
}

// The chart from the top down, with "?" for a loop that's left over and "!" for a stitch that's
// lacking.
fn drawn(lines: [Str]) -> List<Text> {
  chart = chart_of(knitted(lines))
  chart.rows.reversed().map(row => {
    strip = strip_for(row.knitted)
    var letters = List.filled(chart.width, Text(" "))
    for i in 0..strip.left_over.count { letters[row.offset + strip.left_over.first + i] = "?" }
    for cell in strip.cells {
      for i in 0..cell.columns.count {
        letters[row.offset + cell.columns.first + i] = if cell.is_lacking {
          "!"
        } else {
          letter_for(cell.square.symbol)
        }
      }
    }

    letters.join("")
  })
}

test "a front row reads from the right, and a back row from the left with its other faces" {
  expect drawn(["CO 6", "Row 1: k2, yo, k2tog, p2", "Row 2: k2, yo, p2tog, p2"])
    == ["--o/vv", "--/ovv"]
}

test "every round reads from the right" {
  expect drawn(["CO 3", "Rnds 1-2: k2, p1"]) == ["-vv", "-vv"]
}

test "stitches that are left over are at the end that the knitter didn't reach" {
  expect drawn(["CO 5", "Row 1: k3", "Row 2: p4", "Row 3: knit"]) == ["vvvvv", "vvvv?", "??vvv"]
}

test "stitches that are lacking hang over that end" {
  expect drawn(["CO 3", "Row 1: k5", "Row 2: p4", "Row 3: knit"]) == ["  vvv ", "  vvv!", "!!vvv "]
}

test "shaping shows on the edge where it's worked" {
  expect drawn(["CO 9", "Row 1: BO 2, knit", "Row 2: purl", "Row 3: k1, ssk, knit"])
    == [`vvvv\v   `, "vvvvvvv  ", "vvvvvvvxx"]
  expect drawn(["CO 3", "Rows 1 and 3: k1, yo, k to last st, yo, k1", "Row 2: purl"])
    == ["vovvvov", " vvvvv ", " vovov "]
}

test "lace that leans doesn't drag the edges with it" {
  expect drawn(["CO 6", "Rnds 1-2: yo, k4, k2tog"]) == ["/vvvvo", "/vvvvo"]
}

test "a wide stitch has a column for each loop" {
  expect drawn(["CO 6", "Row 1: kfb, C4F, p1"]) == ["-ccccmm"]
}

test "the first working of a repeat is framed" {
  rows = knitted(["CO 9", "Rows 1-2: k1, *k2, p1; rep from * to last 2 sts, k2"]).rows
  expect rows.map(row => strip_for(row).repeats.map(frame => (frame.first, frame.count)))
    == [[(5, 3)], [(1, 3)]]
}

test "the key has the symbols in the chart, and says what to work on the back" {
  key = key_of(knitted(["CO 4", "Row 1: yo, ssk, k2, C4F 0 times", "Row 2: p2, yo, p2tog"]))
  expect key.map(entry => entry.lines().map(((_, stitch)) => stitch.short()).join(" "))
    == ["k p", "yo", "k2tog p2tog", "ssk"]
}

// Each row's marker lines, by the columns to their left, from the first row up.
fn marker_columns(lines: [Str]) -> List<List<Int>> {
  knitted(lines).rows.map(row => strip_for(row).markers.map(line => line.column).sorted())
}

test "a marker is drawn where its row leaves it, as it looks from the front" {
  expect marker_columns([
    "CO 10",
    "Row 1: k3, pm, k7",
    "Row 2: purl",
    "Row 3: kfb, k2, sm, yo, k7",
    "Row 4: p to m, rm, p",
  ]) == [[7], [7], [8], []]
}

test "bound-off squares lie between their markers, and a marker that's dropped isn't drawn" {
  expect marker_columns([
    "CO 10",
    "Row 1: k3, pm, k2, pm, k5",
    "Row 2: p to m, sm, BO to m, sm, p to end",
    "Row 3: BO 4, k",
  ]) == [[5, 7], [5, 7], []]
  expect marker_columns(["CO 4", "Rnd 1: sm, *k2, pm* around, sm"]) == [[2]]
}

test "a faulty row draws its markers over those below" {
  row = each("k2", "k1, 2/2 RC, k3", "*k2, p2* to m, sm, k5", "k2, ?", "k2000, k1")
  expect marker_columns(["CO 8", "Rnd 1: k3, pm, k5", "Rnd 2: {row}"]) == [[5], [5]]
  expect marker_columns(["CO 8", "Row 1: k5, pm, k3", "Row 2: {row}"]) == [[3], [3]]
}

test "a repeat with markers in it has one frame, around its own first working" {
  rows = knitted([
    "CO 13",
    "Row 1: k1, *k3, pm* to end",
    "Row 2: *[p1, k1] to 1 st before m, p1, sm* 3 times, [k1, p1] twice",
    "Row 3: *[k2, p2] to m, sm* once, k to end",
    "Row 4: p to m, *sm, [p1, k1] to 1 st before m, yo, p1* twice, p to end",
  ]).rows
  expect rows.all(row => row.fits())
  expect rows.map(row => strip_for(row).repeats.map(frame => (frame.first, frame.count)))
    == [[(9, 3)], [(0, 3), (9, 2)], [], [(3, 4)]]
}
