import test_tabs { BrowserTab, css }
import ./app { open_with, symbols_in }
import ./samples { raglan_with_until }

with test_tabs

fn open_counts() -> BrowserTab {
  tab = open_with([
    "Sizes: S (M)",
    "Cast on 4 (6)",
    "Row 1: kfb, k to end",
    "Rep row 1 0 (1) more times",
    "Row 2: k1, *k2tog; rep from * to end",
  ])
  tab.click("Counts")
  tab
}

test "the table has every size's count after every row" {
  tab = open_counts()
  expect tab.texts(css(".counts th")) == ["After", "S", "M"]
  expect tab.texts(css(".counts tbody tr:has(.after) td:first-child"))
    == ["Cast on", "Row 1", "Row 1, repeat 1", "Row 2"]
  expect tab.texts(css(".counts .after")) == ["4", "6", "5", "7", "–", "8", "3", "5"]
  expect tab.texts(css(".counts .change")) == ["+1", "+1", "+1", "−2"]
  expect tab.texts(css(".counts .badge")) == ["remainder 1"]
}

test "a count leads to its row in its size's chart" {
  tab = open_counts()
  tab.click(css(".counts .bad"))
  expect tab.attribute("M, has problems", "aria-pressed") == "true"
  expect symbols_in(tab, 2) == "k2tog k2tog k2tog k"
  expect tab.texts(css(".current .fault")) == ["remainder 1"]
}

test "the table follows the text" {
  tab = open_counts()
  tab.type("Pattern", "Cast on 9\nRow 1: k3tog to end")
  expect tab.texts(css(".counts .after")) == ["9", "3"]
}

test "the stitches between markers are given in each size, as a RS row meets them" {
  tab = open_with([
    "Sizes: S (M)",
    "Cast on 10 (12) sts.",
    "Row 1: k3 (4), pm, k to end.",
    "Row 2: p to m, yo, sm, p to end.",
    "Row 3: k to m, rm, k to end.",
  ])
  tab.click("Counts")
  expect tab.texts(css(".counts .sections")) == ["3 | 7", "4 | 8", "3 | 8", "4 | 9"]
  expect tab.texts(css(".counts .after")) == ["10", "12", "10", "12", "11", "13", "11", "13"]
}

const names = ".counts tbody tr:has(.after) td:first-child"

test "a tube whose lines are labeled “R” is plain knit, and each line is called a round" {
  tab = open_with(["Cast on 3 sts and join in the round.", "R1: knit.", "R2: knit.", "Knit."])
  expect [0, 1, 2].map(turn => symbols_in(tab, turn)) == ["k k k", "k k k", "k k k"]
  tab.click("Counts")
  expect tab.texts(css(names)) == ["Cast on", "Round 1", "Round 2", "Round 3"]
}

test "each row's name is shown in full, however little room its column has" {
  tab = open_with([
    "Sizes: {each("A (B, C, D)", "A (B, C, D, E, F, G, H, I, J, K, L)")}",
    "CO 4",
    "# Left front shoulder shaping",
    "Rnd 1: k",
    "# Schulterschrägungsabnahmen",
    "Rnd 1: k",
    "Rep rnd 1",
  ])
  tab.click("Counts")
  for width in [1280, 390] {
    tab.resize(width, 900)
    expect tab.texts(css(names)).last() == "Schulterschrägungsabnahmen, round 1, repeat 1"
    expect not tab.overflows_horizontally(css(names))
  }
}

test "the raglan's last name is all there, and says how many times “until” took" {
  set_time_limit(120s)
  tab = open_with([raglan_with_until()])
  expect tab.texts(css(".verdict")) == ["Every row adds up in all 4 sizes."]
  tab.resize(1280, 1800)
  tab.click("Counts")
  expect tab.texts(css(names)).last() == "Yoke, round 2, repeat 10"
  expect tab.texts(css(".counts .after")).reversed()[..4] == ["144", "–", "–", "–"]
  expect not tab.overflows_horizontally(css(names))
}

test "a number that “until” misses is marked where that size stops" {
  tab = open_with([
    "Sizes: S (M)",
    "CO 4 (5)",
    "Row 1: kfb, kfb, k",
    "Rep row 1 until there are 9 sts",
  ])
  tab.click("Counts")
  expect tab.texts(css(".counts .after")) == ["4", "5", "6", "7", "8", "9"]
  expect tab.texts(css(".counts .bad .badge")) == ["never 9"]
  expect tab.texts(css(".counts .bad .after")) == ["8"]
  expect tab.texts(css(".editor .fault")) == ["until there are 9 sts"]
}
