import test_tabs { BrowserTab, css, wait }
import ./app { click_square, columns_in, open_with, row, symbols_in }

with test_tabs

const sweater: List<Str> = [
  "Sizes: A (B, C, D, E, F, G, H, I)",
  "Cast on 304 (160, 176, 192, 208, 224, 240, 256, 272)",
  "Rnd 1: *p2, k2, yo, k2tog, p2; rep from * around",
  "Rnds 2-4: *p2, k4, p2; rep from * around",
  "Repeat rnds 1-4 49 more times",
  "Next rnd: k30",
]

test "a whole sweater body is checked, and a problem at its top is scrolled into sight" {
  set_time_limit(120s)
  tab = open_with(sweater)
  expect tab.texts(css(".verdict")) == ["9 problems"]
  tab.scroll_by(css("#chart"), 0.0, 9000.0)
  wait(1s)
  expect tab.count(css(row(0))) == 1 and tab.count(css(row(200))) == 0
  tab.click(css(".problems li:first-child button"))
  wait(1s)
  expect tab.texts(css("{row(200)} .fault")) == ["274 left over"]
  expect tab.bounding_box(css(row(200))).overlaps(tab.bounding_box(css("#chart")))

  // This one is in another size.
  tab.click(css(".problems li:nth-child(2) button"))
  wait(1s)
  expect tab.texts(css("{row(200)} .fault")) == ["130 left over"]
  expect tab.bounding_box(css(row(200))).overlaps(tab.bounding_box(css("#chart")))
}

test "a count near the top of a tall chart leads to its row" {
  tab = open_with(["Cast on 4", "Rows 1-99: knit", "Row 100: k3"])
  tab.click("Counts")
  tab.scroll_by(css(".counts table"), 0.0, 9000.0)
  wait(1s)
  tab.click(css(".counts .bad"))
  wait(1s)
  expect tab.bounding_box(css(row(99))).overlaps(tab.bounding_box(css("#chart")))
}

test "a tall chart opens at its first row" {
  tab = open_with(["Cast on 4", "Rows 1-200: knit"])
  tab.reload()
  wait(1s)
  expect tab.bounding_box(css(row(0))).overlaps(tab.bounding_box(css("#chart")))
}

// The column of the chart at which something in a row begins on the screen, counting from the left.
fn column_on_screen(tab: BrowserTab, turn: Int, selector: Str) -> F64 {
  squares = tab.bounding_box(css("{row(turn)} .squares"))
  ((tab.bounding_box(css("{row(turn)} {selector}")).x - squares.x) / squares.height).round()
}

test "a narrow row, its frame and its picked square are drawn in their own columns" {
  tab = open_with(["Cast on 7", "Row 1: k1, *k2, p1*", "Row 2: yo twice, p7, yo twice"])
  click_square(tab, 0, 3)
  expect [".paper", ".frame", ".picked"].map(selector => column_on_screen(tab, 0, selector))
    == [2.0, 5.0, 3.0]
}

test "the notes and the key are those of the size that's showing" {
  tab = open_with(["Sizes: S (M)", "Cast on 2", "Row 1: k2, yo 0 (1) times. 2 (4) sts"])
  expect tab.count(css(".chart-row .fault")) == 0
  expect tab.texts(css(".key strong")) == ["k"]
  tab.click("M, has problems")
  expect tab.texts(css(".chart-row .fault")) == ["text says 4"]
  expect tab.texts(css(".key strong")) == ["k", "yo"]
}

test "a back row's marker is drawn between its squares, and the key explains the line" {
  tab = open_with(["Cast on 10 sts.", "Row 1: k3, pm, k to end.", "Row 2: k to m, sm, p to end."])
  expect symbols_in(tab, 1) == "p p p p p p p k k k"
  expect [0, 1].map(turn => columns_in(tab, turn, "marker")) == [[7], [7]]
  expect column_on_screen(tab, 1, ".marker") == 7.0
  expect tab.texts(css(".key li:has(.marker) p")) == ["stitch marker, where the row leaves it"]

  tab.type("Pattern", "Cast on 10 sts.\nRnd 1: k to m, sm.")
  expect tab.count(css(".marker")) == 0
}
