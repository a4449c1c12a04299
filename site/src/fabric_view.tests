import test_tabs { css }
import ./app { open_with }

with test_tabs

test "the fabric has a hole for each yarn over, and says where it stops" {
  tab = open_with(["Cast on 6", "Row 1: *yo, k2tog*", "Row 2: purl", "Row 3: k5"])
  tab.click("Fabric")
  expect tab.attribute(css(".eyelet"), "d")?.count("M") == 3
  expect tab.count(css(".purled")) == 1
  expect tab.has_text(css("footer"), "It stops below Row 3, which has a problem.")
  tab.click("Indigo")
  expect tab.attribute("Indigo", "aria-pressed") == "true"
}

test "a large piece says that only part of it is shown" {
  tab = open_with(["Cast on 1000", "Rows 1-9: knit"])
  tab.click("Fabric")
  expect tab.has_text(css("footer"), "There's only room for the first 5 rows.")
}
