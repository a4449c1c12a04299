import ./pattern { read_pattern }

pub fn knitted(lines: [Str], size: Size = 0) -> Knitting {
  pattern = read_pattern(lines.join("\n"))
  knit(pattern.rows, pattern.cast_on?.at(size) else 0, size)
}

fn sides(lines: [Str]) -> Text {
  knitted(lines).rows.map(row => "{row.side.label()}").join(" ")
}

test "each size carries its own count from row to row" {
  lines = [
    "Cast on 6 (9) sts",
    "Row 1: k1, m1L, k to last st, m1R, k1",
    "Row 2: purl",
    "Rep rows 1-2 0 (1) more times",
    "Row 3: *k2tog; rep from * to end",
  ]
  expect knitted(lines, size: 0).rows.map(row => (row.after(), row.fits()))
    == [(8, true), (8, true), (4, true)]
  expect knitted(lines, size: 1).rows.map(row => (row.after(), row.fits()))
    == [(11, true), (11, true), (13, true), (13, true), (7, false)]
}

test "one slip doesn't spoil the rows above it" {
  rows = knitted([
    "CO 6", "Row 1: k7", "Row 2: p6", "Row 3: k5", "Row 4: p6", "Row 5: ?", "Row 6: p6",
  ]).rows
  expect rows.map(row => row.fits()) == [false, true, false, true, false, true]
}

test "rows are turned, and rounds aren't" {
  expect sides(["CO 2", "Rows 1-3: k"]) == "RS WS RS"
  expect sides(["CO 2", "Row 1 (WS): k", "Row 2: k"]) == "WS RS"
  expect sides(["CO 2", "Rnds 1-2: k", "Rows 3-4: k"]) == "RS RS WS RS"
}
