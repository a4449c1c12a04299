import test_tabs { BrowserTab, css, open_blank_tab, open_tab, role, wait }
import ./app { open_with }

with test_tabs

fn choose(tab: BrowserTab, menu: Str, item: Str) {
  tab.click(menu)
  tab.click(
    role(
      if item.contains("pattern") or menu == "Examples" { :menuitem } else { :menuitemradio },
      item,
    )
  )
}

fn titles(tab: BrowserTab) -> List<Text> {
  tab.click("Your patterns")
  listed = tab.texts(role(:menuitemradio))
  tab.press("escape")
  listed
}

test "what's typed is still there after a reload" {
  tab = open_tab("/")
  choose(tab, "Your patterns", "Start a new pattern")
  tab.type("Pattern", "Title: Mine\nCast on 3\nRow 1: k")
  tab.reload()
  expect tab.value("Pattern") == "Title: Mine\nCast on 3\nRow 1: k"
  expect titles(tab) == ["Horseshoe Lace Scarf", "Mine"]
}

test "an example opens beside your own work, and only once" {
  tab = open_with(["Title: Mine"])
  for _ in 0..2 { choose(tab, "Examples", "Spot the Slips") }
  expect tab.texts(css(".problems .place strong")) == ["Row 3", "Row 4", "Row 7"]
  expect titles(tab) == ["Mine", "Spot the Slips"]
  choose(tab, "Your patterns", "Mine")
  expect tab.value("Pattern") == "Title: Mine"
}

test "deleting can be undone, even for the only pattern" {
  tab = open_with(["Title: Mine"])
  choose(tab, "Your patterns", "Delete this pattern")
  expect titles(tab) == ["New pattern"]
  expect tab.texts(css(".verdict")) == ["Every row adds up in all 3 sizes."]
  tab.click("Undo")
  expect tab.value("Pattern") == "Title: Mine"
}

test "two tabs can work on two patterns" {
  first = open_with(["Title: One"])
  second = open_tab("/")
  choose(second, "Your patterns", "Start a new pattern")
  second.type("Pattern", "Title: Two")
  first.type("Pattern", "Title: One more")
  expect second.value("Pattern") == "Title: Two"
  expect titles(first) == ["One more", "Two"] and titles(second) == ["One more", "Two"]
}

test "the chart keeps up even if the browser won't save" {
  tab = open_tab("/")
  tab.set_storage_full(true)
  tab.type("Pattern", "Cast on 3\nRow 1: k")
  expect tab.value("Pattern") == "Cast on 3\nRow 1: k"
  expect tab.texts(css(".chart-row .count")) == ["3 sts"]
}

test "a text file opens as a pattern, and anything else is refused" {
  tab = open_tab("/")
  tab.add_file("cowl.txt", "text/plain", "Cast on 3\r\nRow 1: k\r\n".bytes)
  tab.add_file("photo.txt", "text/plain", [255, 216, 255])
  tab.type(css("input[type=file]"), "cowl.txt")
  expect tab.texts(css(".chart-row .count")) == ["3 sts"]
  tab.type(css("input[type=file]"), "photo.txt")
  expect tab.is_visible("“photo.txt” isn't a pattern in plain text.")
  expect titles(tab) == ["Horseshoe Lace Scarf", "Untitled"]
}

fn notices(tab: BrowserTab) -> List<Text> { tab.texts(css("[data-kind='error']")) }

// What the browser holds once a pattern has been typed.
fn sound_save() -> Text {
  tab = open_tab("/", browser: "sound")
  tab.type("Pattern", "Title: Mine\nCast on 3\nRow 1: k")
  tab.stored(:local, "patterns") else panic("nothing was saved")
}

fn open_on_save(saved: Str, address: Str = "/") -> BrowserTab {
  tab = open_blank_tab()
  tab.store(:local, "patterns", saved)
  tab.visit(address)
  tab
}

test "saved patterns that were cut off bring a notice, which stays until it's closed" {
  saved = sound_save()
  tab = open_on_save(saved[..saved.size / 2])
  expect tab.value("Pattern") == examples.text_of(:scarf)
  expect notices(tab) is [notice] and notice.contains("saved patterns couldn't be read")

  tab.type("Pattern", "Title: Fresh")
  wait(1m)
  expect notices(tab).size == 1
  tab.click("Dismiss")
  wait(1s)
  tab.type("Pattern", "Title: Fresh start")
  expect notices(tab) == []

  tab.reload()
  expect tab.value("Pattern") == "Title: Fresh start" and notices(tab) == []
}

test "there's no notice on a first visit, or when the saved patterns are sound" {
  expect notices(open_tab("/", browser: "new")) == []
  tab = open_on_save(sound_save())
  expect tab.value("Pattern").starts_with("Title: Mine") and notices(tab) == []
}

test "however a save is damaged, the page opens the example and says so" {
  set_time_limit(120s)
  saved = sound_save()
  tab = open_on_save(saved)
  cut = [0, 1, saved.size - 1].map(length => Text(saved[..length]))
  garbled = ["patterns", "text", "[", "1"].map(word => saved.replace(word, "?"))
  for damaged in cut + garbled + ["null", "[]", "\{}"] {
    tab.store(:local, "patterns", damaged)
    tab.reload()
    expect tab.value("Pattern") == examples.text_of(:scarf) and notices(tab).size == 1
  }
}

test "the notice comes even if a link's pattern is saved as the page opens" {
  tab = open_on_save("\{", address: "/#pattern=Title%3A%20Gift")
  expect tab.value("Pattern") == "Title: Gift" and notices(tab).size == 1
}

test "the notice comes if the save is damaged while the page is open" {
  tab = open_with(["Title: Mine"])
  tab.store(:local, "patterns", "\{")
  expect notices(tab).size == 1
}

test "deleting the only pattern isn't taken for damage, in its own tab or another" {
  first = open_with(["Title: Mine"])
  second = open_tab("/")
  choose(second, "Your patterns", "Delete this pattern")
  expect titles(first) == ["New pattern"] and notices(first) == [] and notices(second) == []
}

test "the help says how to keep a second copy" {
  tab = open_tab("/")
  tab.click("Help")
  expect tab.has_text(css(".help"), "For a second copy, use Export")
}
