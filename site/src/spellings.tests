// The stitch's short name and its number, or "?" unless all the text is one stitch.
fn read(text: Str) -> Text {
  var reader = Reader(text, 1, 1)
  named = read_stitch(edit reader) else return "?"
  if not reader.is_at_end() { return "?" }
  if named.count is some(count) {
    "{named.stitch.short()} × {count.first}"
  } else {
    named.stitch.short()
  }
}

test "every stitch is known by its short name and by each other spelling" {
  basic = each(Basic.all)
  expect read(basic.short) == basic.short
  for text in other_spellings(basic) {
    expect read(text.replace("#", "7"))
      == if text.has('#') { "{basic.short} × 7" } else { basic.short }
  }
}

test "a number in a name isn't a count" {
  expect ["k2", "k2tog", "K2 tog tbl", "k2 tbl", "m1", "knit two together"].map(text => read(text))
    == ["k × 2", "k2tog", "k2tog tbl", "k tbl × 2", "m1", "k2tog"]
}

test "cables have American and British names" {
  expect ["2/2 RC", "3/1 lpc", "C4F", "C6B", "T3B", "T3F", "RT"].map(text => read(text))
    == ["2/2 RC", "3/1 LPC", "2/2 LC", "3/3 RC", "2/1 RPC", "2/1 LPC", "1/1 RC"]
}

test "a cable that can't be crossed isn't guessed at" {
  expect read(each("C5F", "C0B", "9/9 RC", "0/2 LC", "2/2", "T1F", "c99999999999999999999f")) == "?"
}
