import test_tabs { css, open_blank_tab }
import ./app { open_with, row, square }

with test_tabs

// The title has letters that take more bytes than UTF-16 units, and one that takes two units.
const eyelets: List<Str> = [
  "Title: Bébé 🧶",
  "Sizes: S (M)",
  "Cast on 7 (9)",
  "Row 1: k2, *yo, k2tog; rep from * to last st, k1",
  "Row 2: k1, p2tog, yo, p to end",
]

test "clicking a square selects its instruction, and typing replaces that" {
  tab = open_with(eyelets)
  tab.click(square(0, 1))
  expect tab.texts(css(".editor .selected")) == ["k2tog"]
  expect tab.count(css(".square.selected")) == 2
  expect tab.count(css(".square.selected[data-symbol=k2tog]")) == 2
  expect tab.texts(css(".inspector p"))
    == ["k2tog knit two together. Uses 2, makes 1.", "Row 1 (RS) · column 6 · stitch repeat 2 of 2"]
  expect tab.is_focused("Pattern")

  for key in ["s", "s", "k"] { tab.press(key) }
  expect tab.value("Pattern").contains("Row 1: k2, *yo, ssk; rep from")
  expect tab.count(css(".square.selected[data-symbol=ssk]")) == 2
}

test "a square on a back row selects the stitch that's worked, and not the one that's shown" {
  tab = open_with(eyelets)
  tab.click(square(1, 1))
  expect tab.texts(css(".editor .selected")) == ["p2tog"]
  expect tab.texts(css(".inspector p")) == [
    "p2tog purl two together. Uses 2, makes 1. From the front, it looks like k2tog.",
    "Row 2 (WS) · column 6",
  ]
}

test "the caret lights up the squares of the words that it's in" {
  tab = open_with(eyelets)
  expect tab.count(css("{row(1)} .square.selected")) == 4
  for _ in 0.."p to end, ".size { tab.press("left") }
  expect tab.count(css(".square.selected")) == 1
  expect tab.count(css("{row(1)} .square.selected[data-symbol=yo]")) == 1
}

test "the instruction stays selected in another size" {
  tab = open_with(eyelets)
  tab.click(square(0, 1))
  tab.click("M, adds up")
  expect tab.count(css(".square.selected[data-symbol=k2tog]")) == 3
  expect tab.texts(css(".inspector .where")) == ["Row 1 (RS) · column 4 · stitch repeat 1 of 3"]
}

test "the chart can be walked with the keys" {
  tab = open_with(eyelets)
  tab.click(square(0, 6))
  tab.focus(css("#chart"))
  for key in ["left", "left"] { tab.press(key) }
  expect tab.texts(css(".editor .selected")) == ["yo"]
  tab.press("up")
  expect tab.texts(css(".editor .selected")) == ["p to end"]
  tab.press("enter")
  tab.press("k")
  expect tab.value("Pattern").ends_with("p2tog, yo, k")
}

test "a tap selects the instruction without bringing up the keyboard" {
  tab = open_blank_tab()
  tab.add_touch_screen()
  tab.visit("/")
  tab.tap(square(0, 1))
  expect tab.texts(css(".editor .selected")) == ["p1"]
  expect not tab.is_focused("Pattern")
}

test "clicking a problem selects the words at fault" {
  tab = open_with(["Cast on 4", "Row 1: k2, k2tgo, yo"])
  tab.click(css(".problems button"))
  tab.press("p")
  expect tab.value("Pattern") == "Cast on 4\nRow 1: k2, p, yo"
}
