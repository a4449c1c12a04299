// Tells what kind of line this is and has it read, without regard to the lines around it.
import ./cast_on { CastOn, read_cast_on }
import ./instructions { Count, Span }
import ./labels { Label }
import ./repeat_rows { Again, read_again, read_same_as }
import ./row_reader { Row }
import ./sizes { read_sizes }
import ./words { Mistake, Reader }

// A row that can't be read still has its place, so that the rows above it stay on their own sides.
pub type Body = instructions(Row) | same_as(List<Count>) | unreadable(Mistake)

pub type Line =
  | note
  | title(Text)
  | heading(Text)
  | sizes(names: List<Text>, span: Span)
  | cast_on(CastOn)
  | rows(Label, Body)
  | again(Again)

pub fn read_line(text: Str, number: Size, size_count: Size?) -> Line fails Mistake {
  claim if succeeds and result is :rows(label, _) { label.span.line == number }
  claim if succeeds and result is :sizes(names, _) { not names.is_empty() }

  var reader = Reader(text, number, size_count)
  if reader.is_at_end()
      or reader.eat_any(["/ /", "note :", "notes :", "yarn :", "needles :", "gauge :"]) {
    return :note
  }

  if reader.eat("title :") { return :title(reader.rest()) }
  if reader.peek() == "#" {
    return :heading(reader.rest().trim_start_chars(heading_marks).trim())
  }

  if reader.eat("size :") { return :sizes(read_sizes(reader), reader.span_since(0)) }
  if reader.eat_any(["cast on", "co"]) { return :cast_on(read_cast_on(edit reader)) }
  if reader.peek() == "repeat" and reader.peek(ahead: 1) is "row" | "rnd" {
    return :again(read_again(edit reader))
  }

  if labels.read_label(edit reader) is some(label) {
    body = read_body(edit reader, label) catch mistake { :unreadable(mistake) }
    return :rows(label, body)
  }

  read_unlabeled(edit reader)
}

const heading_marks = ascii_set("#")

fn read_body(edit reader: Reader, label: Label) -> Body fails Mistake {
  if read_same_as(edit reader, label) is some(numbers) { return :same_as(numbers) }
  :instructions(row_reader.read_row(edit reader))
}

// Instructions with no label are the next row, as "Bind off" is.
fn read_unlabeled(edit reader: Reader) -> Line fails Mistake {
  label = Label { span: reader.span_since(0), is_unlabeled: true }
  row = row_reader.read_row(edit reader) catch mistake {
    if reader.position > 0 { return :rows(label, :unreadable(mistake)) }
    fail Mistake {
      ..mistake,
      message: "Begin a row with a label such as “Row 1:”, or a remark with “Note:”.",
    }
  }

  :rows(label, :instructions(row))
}
