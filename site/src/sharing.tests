import test_tabs { BrowserTab, css, open_tab, role }
import ./app { open_with }

with test_tabs

const cowl: List<Str> = [
  "Title: Bébé #1, 100% wool",
  "Sizes: S (M)",
  "Cast on 4 (6)",
  "Row 1: knit",
]

fn send(tab: BrowserTab, item: Str) {
  tab.click("Export")
  tab.click(role(:menuitem, item))
}

test "the chart that's downloaded is the size that's showing" {
  tab = open_with(cowl)
  tab.click("M, adds up")
  send(tab, "Download the chart (SVG)")
  send(tab, "Download the text")
  [picture, text] = tab.downloads() else panic("expected two files")
  expect picture.name == "Bébé #1, 100% wool (M).svg" and picture.text().contains(">6 sts<")
  expect text.text() == cowl.join("\n")
}

test "a link opens the pattern in a friend's browser, and their changes outlast a reload" {
  tab = open_with(cowl)
  send(tab, "Copy a link")
  (_, some(fragment)) = (tab.copied() else "").cut('#') else panic("no link")
  friend = open_tab("/#{fragment}", browser: "friend")
  expect friend.value("Pattern") == cowl.join("\n")
  friend.type("Pattern", "Title: Changed")
  friend.reload()
  expect friend.value("Pattern") == "Title: Changed"
}

test "a damaged link says so" {
  tab = open_tab("/#pattern=%E")
  expect tab.is_visible("That link is damaged, so its pattern can't be opened.")
  expect tab.count(css(".chart-row")) == 20
}
