import test_tabs { css, open_blank_tab }
import ./app { click_square, columns_in, open_with, row, symbols_in }

with test_tabs

// The title has letters that take more bytes than UTF-16 units, and one that takes two units.
const eyelets: List<Str> = [
  "Title: Bébé 🧶",
  "Sizes: S (M)",
  "Cast on 7 (9)",
  "Row 1: k2, *yo, k2tog; rep from * to last st, k1",
  "Row 2: k1, p2tog, yo, p to end",
]

test "clicking a square selects its instruction, and typing replaces that" {
  tab = open_with(eyelets)
  click_square(tab, 0, 1)
  expect tab.texts(css(".editor .selected")) == ["k2tog"]
  expect [0, 1].map(turn => columns_in(tab, turn, "selected")) == [[1, 3], []]
  expect tab.texts(css(".inspector p"))
    == ["k2tog knit two together. Uses 2, makes 1.", "Row 1 (RS) · column 6 · stitch repeat 2 of 2"]
  expect tab.is_focused("Pattern")

  for key in ["s", "s", "k"] { tab.press(key) }
  expect tab.value("Pattern").contains("Row 1: k2, *yo, ssk; rep from")
  expect symbols_in(tab, 0) == "k ssk yo ssk yo k k"
  expect columns_in(tab, 0, "selected") == [1, 3]
}

test "a square on a back row selects the stitch that's worked, and not the one that's shown" {
  tab = open_with(eyelets)
  click_square(tab, 1, 1)
  expect tab.texts(css(".editor .selected")) == ["p2tog"]
  expect tab.texts(css(".inspector p")) == [
    "p2tog purl two together. Uses 2, makes 1. From the front, it looks like k2tog.",
    "Row 2 (WS) · column 6",
  ]
}

test "a click finds its square in a row that's narrower than the chart, and none beside it" {
  tab = open_with(["Cast on 5", "Row 1: k1, p1, k3", "Row 2: yo, p5, yo"])
  click_square(tab, 0, 4)
  expect tab.texts(css(".editor .selected")) == ["p1"]
  click_square(tab, 0, 0)
  expect tab.texts(css(".editor .selected")) == ["p1"]
}

test "the caret lights up the squares of the words that it's in" {
  tab = open_with(eyelets)
  expect columns_in(tab, 1, "selected") == [3, 4, 5, 6]
  for _ in 0.."p to end, ".size { tab.press("left") }
  expect [0, 1].map(turn => columns_in(tab, turn, "selected")) == [[], [2]]
}

test "the instruction stays selected in another size" {
  tab = open_with(eyelets)
  click_square(tab, 0, 1)
  tab.click("M, adds up")
  expect columns_in(tab, 0, "selected") == [1, 3, 5]
  expect tab.texts(css(".inspector .where")) == ["Row 1 (RS) · column 4 · stitch repeat 1 of 3"]
}

test "the chart can be walked with the keys" {
  tab = open_with(eyelets)
  click_square(tab, 0, 6)
  tab.focus(css("#chart"))
  for key in ["left", "left"] { tab.press(key) }
  expect tab.texts(css(".editor .selected")) == ["yo"]
  tab.press("up")
  expect tab.texts(css(".editor .selected")) == ["p to end"]
  tab.press("enter")
  tab.press("k")
  expect tab.value("Pattern").ends_with("p2tog, yo, k")
}

test "a tap selects the instruction without bringing up the keyboard" {
  tab = open_blank_tab()
  tab.add_touch_screen()
  tab.visit("/")
  tab.tap(css("{row(4)} .squares"))
  expect tab.texts(css(".editor .selected")) == ["k1"]
  expect not tab.is_focused("Pattern")
}

test "clicking a problem selects the words at fault" {
  tab = open_with(["Cast on 4", "Row 1: k2, k2tgo, yo"])
  tab.click(css(".problems button"))
  tab.press("p")
  expect tab.value("Pattern") == "Cast on 4\nRow 1: k2, p, yo"
}

test "the caret in “pm” or “sm” lights up its own lines" {
  tab = open_with(["Cast on 8", "Rnd 1: k1, pm, [k2, pm] twice, k3", "Rnd 2: k1, sm, k7"])
  expect [0, 1].map(turn => columns_in(tab, turn, "selected_marker")) == [[], []]
  for _ in 0.."m, k7".size { tab.press("left") }
  expect [0, 1].map(turn => columns_in(tab, turn, "selected_marker")) == [[], [7]]
  for _ in 0.."m] twice, k3 Rnd 2: k1, s".size { tab.press("left") }
  expect [0, 1].map(turn => columns_in(tab, turn, "selected_marker")) == [[3, 5], []]
}
