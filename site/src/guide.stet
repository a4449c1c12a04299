// What the help sheet says about the shorthand. A test reads every sample.

pub type Topic = pattern | rows | repeats | markers

pub data Tip { topic: Topic, sample: Text, meaning: Text }

fn tip(topic: Topic, sample: Str, meaning: Str) -> Tip { Tip { topic, sample, meaning } }

pub table heading_of(topic: Topic) -> Str {
  :pattern => "Setting up"
  :rows    => "Rows"
  :repeats => "Repeats"
  :markers => "Markers"
}

pub const tips: List<Tip> = [
  tip(:pattern, "Title: Fern Cowl", "Names the pattern."),
  tip(
    :pattern,
    "Sizes: S (M, L)",
    "Names up to 12 sizes. After the last bracket, “inches”, “in”, an inch mark, “cm”, “months” or “years” isn't a size.",
  ),
  tip(
    :pattern,
    "Cast on 20 (24, 28) sts.",
    "Any count of stitches or repeats can have a number for each size. A comma in a list always parts two sizes, so write 1000, and never 1,000.",
  ),
  tip(
    :pattern,
    "Cast on 20 sts, using the long-tail method.",
    "The cast-on line may have a remark, after “join”, “using” or “with”. It's never charted, so give any knitting a row of its own.",
  ),
  tip(
    :pattern,
    "Cast on 20 sts and join in the round.",
    "Makes the first line a round, so that can't be labeled “Row”. It takes both “join” and “in the round”.",
  ),
  tip(:pattern, "# Body", "Begins a section, whose rows can number from 1 again."),
  tip(
    :pattern,
    "Note: block firmly.",
    "Isn't charted. Nor is a line that begins with Yarn:, Needles: or Gauge:.",
  ),
  tip(
    :rows,
    "Row 1 (WS): k2, p to last 2 sts, k2.",
    "Rows take turns on the two sides. The first is a RS row unless you say.",
  ),
  tip(
    :rows,
    "Set-up row: purl.",
    "As the first row, it's a WS row if the next row says RS, unless it names its own side.",
  ),
  tip(
    :rows,
    "Rnds 1-3, 5: knit.",
    "One line can be several rows. Rounds are all worked from the front.",
  ),
  tip(
    :rows,
    "Row 2 and all WS rows: purl.",
    "Fills in the section's other rows. “Odd” and “even” work too, and “all following” leaves out the rows below. It's a problem if there's no row for it to fill in.",
  ),
  tip(:rows, "Rows 5-8: as rows 1-4.", "Works earlier rows under new numbers."),
  tip(
    :rows,
    "Next row: k1, m1L, k to end. 21 (25, 29) sts",
    "A count at the end is checked. So is “(2 sts increased)”.",
  ),
  tip(
    :rows,
    "Knit.",
    "A line with no label is the next row, and is a round if the row below it is one. To change from rounds to rows, label it “Row” or “Next row”. It also needs a label if only some sizes have a round below it.",
  ),
  tip(
    :rows,
    "R2: knit.",
    "Like a line with no label, it's a round if the row below it is one, unless it says WS.",
  ),
  tip(
    :rows,
    "Bind off.",
    "With no label, it comes straight after the last row that the text above it has. No row is filled in to make way for it.",
  ),
  tip(
    :rows,
    "k2tog, k to last 2 sts, slip, slip, knit",
    "With or without commas, that's ssk, and “slip, slip, purl” is ssp. With three slips, they're sssk and sssp. Just to slip two stitches, write “sl1, sl1” or “slip 2”.",
  ),
  tip(
    :repeats,
    "k2, *yo, k2tog; rep from * to last st, k1",
    "Has to fill the room exactly. It can also go “to end” or “around”.",
  ),
  tip(
    :repeats,
    "k2, p to end",
    "Without a star, brackets or “repeat”, “to end” covers only the one stitch before it. “k2, p2 to end” isn't read, so give a rib its star.",
  ),
  tip(
    :repeats,
    "[k2, (yo, ssk) twice] 3 (4, 5) times",
    "Brackets can go inside each other, and inside a starred repeat.",
  ),
  tip(
    :repeats,
    "*k1, p1; rep from * 3 times",
    "After “rep”, this means 3 more, or 4 in all. You can also write “3 times in all”.",
  ),
  tip(
    :repeats,
    "knit two, then repeat yarn over and knit two together to end",
    "Plain words work as well. If such a repeat has “twice” or “3 times” inside it, give it brackets: “repeat [k2tog, yo twice, ssk] to end”.",
  ),
  tip(
    :repeats,
    "Repeat rows 1-4 2 (3, 4) more times.",
    "Works whole rows again, which can be followed by a count.",
  ),
  tip(
    :repeats,
    "Next row: knit.",
    "After a repeat, it counts on from the knitted rows if the next numbered row does, and otherwise from the written ones.",
  ),
  tip(
    :repeats,
    "Repeat rows 1-2 until there are 40 (44, 48) sts.",
    "Each size works the whole set of rows again, as many times as it takes to have its own number, and Counts shows how many. A size that has it already works no more. It's a problem if a size never has exactly that number after the last of the rows.",
  ),
  tip(
    :repeats,
    "Rep rnd 2 until 8 sts remain on the needles.",
    "Means the same, as does “until you have 8 sts”. That's all the stitches, whatever markers there are. The line has no label and no number of times, and can't go by a length.",
  ),
  tip(
    :markers,
    "k3, pm, k to end",
    "“pm” or “place marker” puts a marker where the work has got to. It stays through repeats and headings, and is dropped if it's left at either end. The needle can hold 200, with no names or colors.",
  ),
  tip(
    :markers,
    "k to m, sm, yo, k to m, rm, k to end",
    "“sm” or “slip marker” passes the marker that's there, and “rm” or “remove marker” takes it off. One that you don't mention is slipped just before the stitch beyond it, so a “yo” or “m1” falls before it unless “sm” comes first.",
  ),
  tip(
    :markers,
    "k to 2 (3, 3) sts before m, k2tog, k to end",
    "Goes by the next marker that hasn't been slipped, even if it's right there. Like “to m” or “to the next marker”, it can stand wherever “to end” can. A decrease or cable can't cross a marker.",
  ),
  tip(
    :markers,
    "*k1, m1L, k to 1 st before m, m1R, k1, sm; rep from * around",
    "Inside a repeat, each working may cover a different number of stitches, and the last has to land exactly on the repeat's end. In plain words, give it brackets: “repeat [k to m, sm] to end”.",
  ),
  tip(
    :markers,
    "Cast on 40 sts, pm and join in the round.",
    "A round always ends at a marker of its own, which isn't drawn. “to m” can reach it, and “sm” can slip it as the round's very first or last step. It can't be removed.",
  ),
]
