import ./chart { chart_of }
import ./helpers { knitted }

test "offsets in the text and spans on a line agree" {
  text = "Title: Bébé\n\nRow 1: k2\nRow 2: p2"
  span = Span { line: 3, start: 7, end: 9 }
  expect offsets_of(text, span) == (22, 24)
  expect span_between(text, 22, 24) == span
  expect span_between(text, 22, 30) == span
  expect span_between("", 0, 0) == Span { line: 1, start: 0, end: 0 }
}

fn walk(lines: [Str], directions: [Direction]) -> List<(Int, Int)> {
  chart = chart_of(knitted(lines))
  var here = first_square(chart) else panic("the chart is empty")
  directions.map(direction => {
    if neighbor(chart, here, direction) is some(next) { here = next }
    (Int(here.spot().turn), Int(here.spot().index))
  })
}

test "the arrows move as the chart is drawn, and stop at its edges" {
  lines: List<Str> = ["CO 6", "Row 1: k2, C4F", "Row 2: purl", "Row 3: ?", "Row 4: p6"]
  expect walk(lines, [:right, :down, :left, :up, :left, :down, :up, :up, :up])
    == [(0, 0), (0, 0), (0, 1), (1, 4), (1, 3), (0, 2), (1, 0), (3, 0), (3, 0)]
}

test "the caret finds the first stitch that its words make" {
  chart = chart_of(knitted(["CO 7", "Row 1: k1, *p2, yo; rep from * to end"]))
  found = find_words(chart, Span { line: 2, start: 16, end: 16 }) else panic("not found")
  expect found.spot() == Spot { turn: 0, index: 3 }
  expect found.repeat() == some((1, 3))
  expect find_spot(chart, Spot { turn: 0, index: 7 })?.repeat() == some((3, 3))
  expect find_words(chart, Span { line: 2, start: 2, end: 2 }) is none
}

test "a square knows its working of a repeat that varies in width" {
  chart = chart_of(knitted(["CO 8", "Rnd 1: k3, pm, k1, pm, k4", "Rnd 2: k1, *k to m, sm* around"]))
  expect List.filled_by(8, index => find_spot(chart, Spot { turn: 1, index })?.repeat()?.0 else 0)
    == [0, 1, 1, 2, 3, 3, 3, 3]
  expect find_spot(chart, Spot { turn: 1, index: 3 })?.repeat() == some((2, 3))
}
