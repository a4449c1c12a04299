import ./helpers { as_line, refusal_of }
import ./instructions { Graded }

test "the lines at the top" {
  expect as_line("Title: The Fern Cowl") == :title("The Fern Cowl")
  expect as_line("## The yoke") == :heading("The yoke")
  expect as_line("Sizes: Baby (2–4 years, Adult)") is :sizes(["Baby", "2–4 years", "Adult"], _)
  expect as_line(each("Cast on 8 (9, 10) sts.", "CO 8 [9, 10], join in the round"))
    is :cast_on(CastOn { count: Graded { first: 8, others: [9, 10] }, .. })
  expect as_line(each("", "  ", "Note: k2tog loosely", "// later")) == :note
}

test "nothing that might change the count is passed over" {
  expect refusal_of("Cast on 20 sts plus 2") == "Expected the end of the line, but found “plus”."
  expect refusal_of("Repeat rows 1-4 until it measures 10 cm").starts_with("Expected")
  expect refusal_of("Work even for a while").starts_with("Begin a row with a label")
  expect refusal_of("Rep rows 1-2 (2 sts increased)")
    == "After a repeat, give the number of stitches in all."
  expect refusal_of("Row 1: repeat k2 and p2").starts_with("Expected “to end” or a number of times")
  expect refusal_of("Row 1: *k1; rep from * 2000 times")
    == "Nothing can be worked more than 2000 times."
  expect refusal_of("Row 1 k2") == "Expected a colon, but found “k2”."
  expect refusal_of("Row 1:") == "Expected a stitch after “:”."
  expect refusal_of("Rows 4-1: knit") == "Put the lower row first."
  expect refusal_of("Sizes: S (S)") == "Two sizes have the same name."
  expect refusal_of("Rep rows 1-2 0 times in all") == "These rows have been worked once already."
}
