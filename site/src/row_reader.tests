import ./chart
import ./helpers { counts, knitted, problems, ticks }

fn read(text: Str) -> Row {
  var reader = Reader(text, 1, 3)
  read_row(edit reader)
}

fn numbers(graded: Graded) -> Text { "{graded.first}" + graded.others.map(n => "/{n}").join("") }

fn outline_of(steps: [Step]) -> Text {
  steps
    .map(step => match step {
      :stitch(written) => written.stitch.short()
      :marker(words) => words.move.name
      :to_marker(part) => outline_of_part(part)
      :repeat(inner, times) => "[{outline_of(inner)}]x{numbers(times)}"
    })
    .join(" ")
}

// A row in one plain notation, in which ">2" runs to the last 2 stitches, and ">>2" at least once.
// ">2m" runs to 2 stitches before a marker.
fn outline(text: Str) -> Text { read(text).parts.map(outline_of_part).join(" ") }

fn outline_of_part(part: Part) -> Text {
  "[{outline_of(part.steps)}]" + match part.extent {
    :times(times) => "x{numbers(times)}"
    :to_last(leaving, false) => ">{numbers(leaving)}"
    :to_last(leaving, true) => ">>{numbers(leaving)}"
    :to_marker(leaving, false) => ">{numbers(leaving)}m"
    :to_marker(leaving, true) => ">>{numbers(leaving)}m"
  }
}

// The words at fault, and what's said about them.
fn mistake_in(text: Str) -> Text {
  _ = read(text) catch mistake {
    return "{text[mistake.span.start..mistake.span.end]}: {mistake.message}"
  }

  "none"
}

test "a row reads the same in shorthand and in words" {
  text = each(
    "k2, *yo, k2tog; rep from * to last st",
    "K2 *YO K2TOG* repeat until 1 st remains.",
    "k2, *yo, k2tog, rep to last 1",
    "knit two, then repeat yarn over and knit two together to the last stitch",
  )
  expect outline(text) == "[k]x2 [yo k2tog]>>1"
}

test "repeats nest" {
  expect outline("*p1, [k2, (yo, ssk) twice] 2 (3, 4) times; rep from * to last 1 (2, 3) sts")
    == "[p [[k]x2 [yo ssk]x2]x2/3/4]>>1/2/3"
  expect outline("*p1, **yo, ssk; rep from ** once more; rep from * across") == "[p [yo ssk]x2]>>0"
}

test "“rep from *” counts on from the first working" {
  text = each(
    "*k1, p1; rep from * 3 times",
    "*k1, p1; rep from * 3 more times",
    "*k1, p1*, rep from * to * 3 times more",
  )
  expect outline(text) == "[k p]x4"
}

test "brackets, and “in all”, count every working" {
  text = each(
    "[k1, p1] 3 times",
    "(k1, p1) x3",
    "*k1, p1* 3 times",
    "*k1, p1; rep from * 3 times in all",
  )
  expect outline(text) == "[k p]x3"
}

test "a single stitch can be repeated without brackets" {
  expect outline("yo 3 times, k2tog x2, k2 twice, p to last 2 sts, BO all sts")
    == "[yo]x3 [k2tog]x2 [[k]x2]x2 [p]>2 [BO]>0"
}

test "a bare knit or purl runs to the end" {
  expect outline(each("Purl.", "p", "purl (20 sts)")) == "[p]>0"
  expect outline("sl1, knit") == "[sl]x1 [k]>0"
}

test "a row can end with its count" {
  text = each("k2 (5 (6, 7) sts)", "k2 — 5 (6, 7) sts.", "k2. [5 (6, 7) sts rem]")
  stated = read(text).stated else panic("no count")
  expect (stated.tally, numbers(stated.count)) == (:in_all, "5/6/7")
  expect read("k2tog twice (2 sts dec'd)").stated?.tally == some(:decreased)
  expect read("BO 5 sts").stated is none
}

test "each stitch remembers its own words" {
  text = "k2, *yo twice, 2/2 RC; rep from * to end"
  stitches = instructions.write_out(read(text).parts.flat_map(part => copy part.steps), 0)
  expect stitches.map(written => "{text[written.span.start..written.span.end]}")
    == ["k2", "yo twice", "yo twice", "2/2 RC"]
}

test "a mistake is put on the words that made it" {
  expect mistake_in("k2, k2tgo, yo") == "k2tgo: Expected a stitch, but found “k2tgo”."
  expect mistake_in("[k1, p1") == "p1: Expected “]” after “p1”."
  expect mistake_in("[k1, p1) twice") == "): Expected “]”, but found “)”."
  expect mistake_in("*k1, p1") == "p1: Expected “rep from *” after “p1”."
  expect mistake_in("k1, p1; rep from * to end") == "rep from: There's no * to repeat from."
  expect mistake_in("k, p1") == ",: Expected how many stitches, or “to end”, but found “,”."
  expect mistake_in("k to middle") == "middle: Expected “end” or “last … sts”, but found “middle”."
  expect mistake_in("k2 (4 sts) p2")
    == "p2: Expected the row to end with its stitch count, but found “p2”."
  expect mistake_in("[p1, k to end] twice").starts_with("k to end: Inside a repeat")
  expect mistake_in("[".repeat(5000)) == "[: These repeats are nested too deeply."
}

test "a marker can be named in several ways" {
  marker = each("m", "M", "the m", "marker", "the marker", "next marker", "the next marker")
  expect outline(
    "k to {marker}, sm, p to 1 st before {marker}, m1, k to 2 (3, 3) sts before {marker}"
  ) == "[k]>0m [slip]x1 [p]>1m [m1]x1 [k]>2/3/3m"
  expect outline("k to {marker} m 1, rm, *k1, p1; rep to {marker} (12 sts)")
    == "[k]>0m [m1]x1 [remove]x1 [k p]>>0m"
}

test "an increase, a bobble or a marker with a name isn't one to work to" {
  words =
    each("m1", "M1", "m 1", "m1R", "make one", "make bobble", "MB", "m2", "marker A", "red marker")
  expect mistake_in("k to {each("", "2 sts before ", "next ")}{words}, k2") != "none"
}

test "“to m” can stand inside repeats, at any depth" {
  expect outline(
    "*p1, [(k1, p1) to 1 st before m, k1, sm] twice, **yo, ssk; rep from ** to m; rep from * around"
  ) == "[p [[k p]>1m k slip]x2 [yo ssk]>>0m]>>0"
  expect outline("repeat [k to m, sm] to last st") == "[[k]>0m slip]>>1"
  expect outline("[repeat yo and ssk to m, sm] twice") == "[[yo ssk]>>0m slip]x2"
}

test "inside a repeat, “to m” is refused where it would be outside" {
  expect mistake_in("*k2, p2 to m, sm; rep from * around")
    == "p2 to m: It isn't clear where this repeat begins. Mark that with brackets, as in “[k2, p2] to m”. For just the one stitch, leave out its number: “p to m”."
  expect offers_in(mistake_in("sm, p2 to m")) == ["*p2; rep from * to m", "p to m"]
  expect mistake_in("[repeat k2tog, yo twice, ssk to m, sm] twice")
    .starts_with("ssk to m: It isn't clear")
  expect mistake_in("[k2, p2 to end] twice").starts_with("p2 to end: Inside a repeat")
}

test "a rib with no star isn't charted as plain purl" {
  row = each("Rnd 1: k2, p2 around.", "Row 1: k1, p1 to last 2 sts, k2", "Row 1: p1, k1 tbl across")
  lines = ["Cast on 12 sts.", row]
  expect knitted(lines).rows.map(only => only.outcome is :unreadable) == [true]
  expect problems(lines).size == 1
  expect ticks(lines) == [false]
}

test "a row that says how far each stitch goes is still ticked" {
  (row, worked) = each(
    ("k2, p to end", "k k p p p p p p p p p p"),
    ("k1 tbl to end", "k tbl ".repeat(12).trim()),
    ("k2, k2tog to end", "k k k2tog k2tog k2tog k2tog k2tog"),
    ("(k2, p2) to end", "k k p p k k p p k k p p"),
    ("repeat knit two and purl two to end", "k k p p k k p p k k p p"),
  )
  lines = ["Cast on 12 sts.", "Row 1: {row}"]
  cells = chart.strip_for(knitted(lines).rows[0]).cells
  expect cells.reversed().map(cell => cell.square.symbol.short()).join(" ") == worked
  expect ticks(lines) == [true]
}

const openings: List<Text> = [
  "k2,",
  "yo",
  "sl1, k1 and",
  "[k1, p1] twice, then",
  "*k1, p1* twice;",
  "k to last 6 sts,",
]

const endings: List<Text> = [
  "to end", "to the end of the round", "across", "around", "all", "to last st",
  "to last 2 (3, 4) sts", "until 3 sts remain", "to m", "to 2 (3, 4) sts before the next marker",
]

// What a message offers between quotation marks.
fn offers_in(message: Str) -> List<Text> {
  message.split_text("“")
    .filter(piece => piece.contains("”"))
    .map(piece => "{piece.cut_text("”").0}")
}

test "“to end” covers just the stitch before it, unless that could be the end of a rib" {
  (basic, opening) = (each(Basic.all), each(openings))
  for spelling in spellings.other_spellings(basic) + [basic.short] {
    is_like_rib = spelling.has('#') and basic is :knit | :purl | :knit_twisted | :purl_twisted
    needs_number = not spelling.has('#') and basic is :knit | :purl | :bind_off | :cast_on
    for number in ["1", "2", "2 (3, 4)"] {
      for ending in endings {
        stitch = spelling.replace("#", number)
        words = "{stitch} {ending}"
        alone = outline(words)
        as_repeat = "{outline(opening)} {alone.replace(">", ">>")}"
        expect outline("{opening} repeat {words}") == as_repeat
        if needs_number {
          expect mistake_in("{opening} ({stitch}) {ending}").starts_with("): Expected how many")
        } else {
          expect outline("{opening} ({stitch}) {ending}") == "{outline(opening)} {alone}"
          expect outline("{opening} *{stitch}* {ending}") == as_repeat
        }

        if not is_like_rib {
          expect outline("{opening} {words}") == "{outline(opening)} {alone}"
          continue
        }

        // It's refused, and both of the mends that it offers can be read.
        mistake = mistake_in("{opening} {words}")
        expect mistake.starts_with("{words}: ")
        [starred, bare] = offers_in(mistake) else panic("two mends weren't offered")
        expect starred.starts_with("*") and starred.ends_with("{stitch}; rep from * {ending}")
        expect read(starred).parts.size == 1
        expect outline("{opening} {bare}")
          == "{outline(opening)} [{basic.short}]>{alone.cut('>').1 else ""}"
      }
    }
  }
}

test "a double yarn over doesn't end a repeat in plain words" {
  lines = each(
    ["Cast on 12 sts.", "Row 1: repeat k2tog, yo twice, ssk to end."],
    ["Cast on 14 sts.", "Row 1: k1, repeat k2tog, yarn over twice and ssk to the last stitch, k1."],
  )
  expect knitted(lines).rows.map(only => only.outcome is :unreadable) == [true]
  expect problems(lines) is [problem] and problem.contains("brackets")
  expect ticks(lines) == [false]
}

test "a repeat in plain words is still ticked if it's clear where it ends" {
  row = each(
    "repeat [k2tog, yo twice, ssk] to end",
    "k2, repeat yo and k2tog 3 times, k to end",
    "repeat k1, p1 twice, then repeat yo, k2tog to end",
  )
  lines = ["Cast on 12 sts.", "Row 1: {row}."]
  expect ticks(lines) == [true] and counts(lines) == [12]
}

// A repeat in plain words that ends with a number of times, and the same with brackets.
const counted: List<(Text, Text)> = [
  ("repeat k2tog, yo twice", "[k2tog, yo] twice"),
  ("k1, repeat yo and ssk 2 (3, 4) times", "k1, [yo and ssk] 2 (3, 4) times"),
  ("repeat [k1, p1] x3", "[k1, p1] x3"),
  ("repeat yo once more", "[yo] once more"),
  ("*p1, repeat k1, yo twice* twice", "*p1, [k1, yo] twice* twice"),
]

test "after a counted repeat in plain words, only a bare knit or purl or a repeat runs on" {
  (in_words, in_brackets) = each(counted)
  between = each(",", "and k1,", "then [k1, p1] twice,", "; k to last 9 sts,")
  stitches = Basic.all.flat_map(basic => spellings.other_spellings(basic) + [basic.short])
  for spelling in stitches + ["knit", "purl", "C4F", "2/2 RC"] {
    stitch = spelling.replace("#", "2")
    for ending in endings {
      words = "{stitch} {ending}"
      if stitch is "k" | "p" | "knit" | "purl" {
        expect outline("{in_words} {between} {words}") == outline("{in_brackets} {between} {words}")
      } else {
        mistake = mistake_in("{in_words} {between} {words}")
        expect mistake.starts_with("{words}: ") and mistake.contains("brackets")
      }
    }
  }

  for later in ["[ssk]", "(k2, p2)", "*ssk*", "*ssk; rep from *", "repeat ssk", "repeat k2, p2"] {
    for ending in endings + ["twice"] {
      rest = "{between} {later} {ending}"
      expect outline("{in_words} {rest}") == outline("{in_brackets} {rest}")
    }
  }

  // These have no “to end” that could be the repeat's.
  for last in ["ssk twice", "k2", "knit", "bind off"] {
    expect outline("{in_words} {between} {last}") == outline("{in_brackets} {between} {last}")
  }
}

test "a stitch can run on before a counted repeat in plain words, or after one that isn't counted" {
  expect outline("ssk to last 4 sts, repeat k1, p1 twice") == "[ssk]>4 [k p]x2"
  expect outline("repeat k1, p1 to last 4 sts, ssk to end") == "[k p]>>4 [ssk]>0"
}

const pieces: List<Text> = [
  "k", "p", "2", "0", "tog", "yo", "*", "**", "[", "]", "(", ")", ",", "rep", "from", "to", "last",
  "end", "sts", "times", "more", "x", "/", "RC", "c", "f", "-", "é", "pm", "sm", "m", "marker",
  "before",
]

test "any jumble of shorthand is either read or refused" (first: u8, others: List<u8>) {
  _ = mistake_in(([first] + others).map(pick => pieces[pick % pieces.size]).join(" "))
}
