// "Repeat rows 1-4" and "as row 1". until.tests has how many times "until" takes.
import ./helpers { as_line, charted, counts, order_of, problems, refusal_of, ticks }

test "rows are repeated so many more times" {
  expect as_line("Repeat rows 1-2 1 (2, 3) more times.")
    is :again(Again { numbers: [1, 2], passes: :times(Graded { first: 1, others: [2, 3] }), .. })
  expect as_line(each("Rep rows 1 and 2, 3 times", "Repeat rows 1 to 2 4 times in all"))
    is :again(Again { numbers: [1, 2], passes: :times(Graded { first: 3, .. }), .. })
  expect as_line("Rep rnd 4")
    is :again(Again { numbers: [4], passes: :times(Graded { first: 1, .. }), .. })
}

test "repeated rows and their number of times read the same however they're worded" {
  rows = each("1-2", "1 to 2", "1 and 2", "1, 2") + each("", ",")
  wording = each("# times", "# more times", "# times more", "#x", "x#", "twice", "twice more")
  words = "Repeat rows {rows} {wording}"
  for (number, others) in [("2", List<Count>()), ("2 (3, 4)", [3, 4])] {
    :again(again) = as_line(words.replace("#", number)) else panic("not a repeat")
    :times(passes) = again.passes else panic("not a number of times")
    expect again.numbers == [1, 2] and passes.first == 2
    if wording.has('#') { expect passes.others == others }

    :again(totaled) = as_line("Repeat rows {rows} {number} sts") else panic("not a repeat")
    expect totaled.numbers == [1, 2] and totaled.total?.count == Graded { first: 2, others }
  }

  for last in [4, 6, 8] {
    expect (as_line("Rows 3-{last}: {words.replace("#", "2")}") is :rows(_, :same_as([1, 2])))
      == (last == 6)
  }
}

test "rows are repeated until a count, however that's worded" {
  rows = each("Repeat rows 1-2", "Rep rnds 1 and 2,")
  count =
    each("there are # sts", "you have # stitches", "# sts remain", "there is # st", "# st rem")
  ending = each("", " on the needle", " on the needles") + each("", ".")
  for (number, others) in [("8", List<Count>()), ("8 (9, 10)", [9, 10])] {
    :again(again) =
      as_line("{rows} until {count.replace("#", number)}{ending}") else panic("not a repeat")
    expect again.numbers == [1, 2] and again.total is none
    expect again.passes is :until(goal) and goal.count == Graded { first: 8, others }
  }
}

test "“until” takes only a count of all the stitches, on a line with no label" {
  expect refusal_of("Rep rows 1-2 until piece measures 10 cm")
    == "Expected a count of stitches, as in “until there are 40 sts”, but found “piece”."
  expect refusal_of("Rep rows 1-2 until there are 12 rows") == "Expected “sts”, but found “rows”."
  expect refusal_of("Rep rows 1-2 until 12 sts increased")
    == "Expected “remain”, but found “increased”."
  expect refusal_of(
    each(
      "Rep rows 1-2 until there are 12 sts on each needle",
      "Rep rows 1-2 until 2 sts remain before m",
      "Rep rows 1-2 until there are 12 sts, 3 times",
      "Rows 3-6: rep rows 1-2 until there are 12 sts",
      "Next row: rep row 1 until 8 sts remain",
    )
  ).starts_with("Expected the end of the line")
}

test "a comma can come before each size's number of repeats" {
  lines = ["CO 4 (6)", "Row 1: kfb, k to end", "Row 2: purl", "Repeat rows 1-2, 1 (2) more times"]
  expect problems(lines) == []
  expect counts(lines, size: 1) == [7, 7, 8, 8, 9, 9]
}

test "each size repeats rows its own number of times" {
  rows = ["Row 1: k", "Row 2: p", "Rep rows 1-2 0 (2) more times", "Row 3: k"]
  expect order_of(rows, size: 0) == "1@1 2@2 3@4"
  expect order_of(rows, size: 1) == "1@1 2@2 1@1 2@2 1@1 2@2 3@4"
}

test "a repeat of any length is laid out in full" {
  length = each(1, 9, 24, 333)
  (rows, again) = ("Rows 1-{length}: k", "Rep rows 1-{length} 1 (2) more times")
  once = order_of([rows])
  expect order_of([rows, again], size: 0) == "{once} {once}"
  expect order_of([rows, again], size: 1) == "{once} {once} {once}"
}

test "a repeat of rows leaves out a repeat that's among them" {
  lines = [
    "Cast on 10 sts.",
    "Row 1: kfb, k to end.",
    "Row 2: purl.",
    "Repeat rows 1-2 twice.",
    "Row 3: k2tog, k to end.",
    "Row 4: purl.",
    "Repeat rows 1-4 once.",
  ]
  expect counts(lines) == [11, 11, 12, 12, 13, 13, 12, 12, 13, 13, 12, 12]
    and ticks(lines) == [true]
}

test "rows can be the same as earlier ones" {
  expect as_line(each("Rows 5-8: rep rows 1-2", "Rows 5-8: as rows 1 and 2 twice."))
    is :rows(_, :same_as([1, 2]))
  expect refusal_of(each("Rows 5-8: rep rows 1-3", "Rows 5-8: rep rows 1-2 3 times"))
    == "This doesn't come to 4 rows."
}

test "a row can be the same as an earlier one" {
  expect order_of(["Row 1: k", "Row 2: p", "Rows 3-6: rep rows 1-2"]) == "1@1 2@2 3@1 4@2 5@1 6@2"
  expect order_of(["Row 1: as row 2", "Row 2: p"]) == "There's no row 2 before this one."
}

test "“Rows 3-6: repeat rows 1-2 twice more” comes to four rows, and “once more” doesn't" {
  lines: List<Str> = ["CO 4", "Row 1: kfb, k to end", "Row 2: purl"]
  expect problems(lines + ["Rows 3-6: repeat rows 1-2 twice more"]) == []
  expect problems(lines + ["Rows 3-6: repeat rows 1-2 once more"])
    == ["Line 4 [] This doesn't come to 4 rows."]
}

test "“as row 1” is worked on its own stitches and side, and keeps only a stated change" {
  lines = ["CO 3", "Row 1: kfb, k to end (4 sts)", "Row 2: as row 1", "Row 3: as row 2"]
  expect counts(lines) == [4, 5, 6]
  expect charted(lines) == ["k k kfb", "pfb p p p", "k k k k kfb"]
  expect problems(lines) == []

  expect problems(["CO 3", "Row 1: k3", "Row 2: yo, p3", "Row 3: as row 1"])
    == ["Row 3 [One size] The row uses 3 of the 4 sts on the needle, with 1 left over."]
  expect problems(["CO 2", "Row 1: kfb to end (2 sts increased)", "Row 2: as row 1"])
    == ["Row 2 [One size] The text says 2 sts increased, but the row goes from 4 to 8."]
}

test "“as row 1” means the row in its own section" {
  lines: List<Str> = ["CO 3", "Row 1: kfb, k", "Row 2: p", "# Top"]
  expect counts(lines + ["Row 1: ssk, k", "Row 2: as row 1"]) == [4, 4, 3, 2]
  expect problems(lines + ["Row 3: as row 1"]) == ["Line 5 [] There's no row 1 before this one."]
}
