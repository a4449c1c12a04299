import test_tabs { css, wait }
import ./app { open_with, row }

with test_tabs

const sweater: List<Str> = [
  "Sizes: A (B, C, D, E, F, G, H, I)",
  "Cast on 304 (160, 176, 192, 208, 224, 240, 256, 272)",
  "Rnd 1: *p2, k2, yo, k2tog, p2; rep from * around",
  "Rnds 2-4: *p2, k4, p2; rep from * around",
  "Repeat rnds 1-4 49 more times",
  "Next rnd: k30",
]

test "a whole sweater body is checked, and a problem at its top is scrolled into sight" {
  set_time_limit(120s)
  tab = open_with(sweater)
  expect tab.texts(css(".verdict")) == ["9 problems"]
  tab.scroll_by(css("#chart"), 0.0, 9000.0)
  wait(1s)
  expect tab.count(css(row(0))) == 1 and tab.count(css(row(200))) == 0
  tab.click(css(".problems li:first-child button"))
  wait(1s)
  expect tab.texts(css("{row(200)} .fault")) == ["274 left over"]
  expect tab.bounding_box(css(row(200))).overlaps(tab.bounding_box(css("#chart")))

  // This one is in another size.
  tab.click(css(".problems li:nth-child(2) button"))
  wait(1s)
  expect tab.texts(css("{row(200)} .fault")) == ["130 left over"]
  expect tab.bounding_box(css(row(200))).overlaps(tab.bounding_box(css("#chart")))
}

test "a count near the top of a tall chart leads to its row" {
  tab = open_with(["Cast on 4", "Rows 1-99: knit", "Row 100: k3"])
  tab.click("Counts")
  tab.scroll_by(css(".counts table"), 0.0, 9000.0)
  wait(1s)
  tab.click(css(".counts .bad"))
  wait(1s)
  expect tab.bounding_box(css(row(99))).overlaps(tab.bounding_box(css("#chart")))
}

test "a tall chart opens at its first row" {
  tab = open_with(["Cast on 4", "Rows 1-200: knit"])
  tab.reload()
  wait(1s)
  expect tab.bounding_box(css(row(0))).overlaps(tab.bounding_box(css("#chart")))
}
