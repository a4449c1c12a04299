// Reads a whole pattern. It never gives up, so that there's a chart to look at while a line is
// half typed.
import ./instructions { Graded, Span }
import ./lines { read_line }
import ./order { Order, Planned, goes_on_as_below }
import ./words { Mistake }

pub data Pattern {
  sizes: List<Text>,
  cast_on: Graded? = none,
  rows: List<Planned> = [],
  mistakes: List<Mistake> = [],
}

pub fn read_pattern(text: Str) -> Pattern {
  claim goes_on_as_below(result.rows.filter(row => row.is_in(0)))

  texts = text.lines()
  var pattern = Pattern { sizes: size_names(texts) }, order = Order()
  for index, line_text in texts {
    line = read_line(line_text, index + 1, pattern.sizes.size) catch mistake {
      pattern.mistakes.push(mistake)
      continue
    }

    match line {
      :note | :title(_) => {}
      :sizes(names, span) => if names != pattern.sizes {
        pattern.complain(span, "The sizes are already named above.")
      }
      :cast_on(count, span) => pattern.set_cast_on(count, span)
      :heading(name) => order.begin_section(name)
      :rows(label, body) => order.add_rows(label, body)
      :again(again) => order.repeat(again, pattern.sizes.size)
    }
  }

  order.place_waiting_rows()

  // If a line couldn't be read, that may well be the cast-on.
  if pattern.cast_on is none and pattern.mistakes.is_empty() and order.rows is [first, ..] {
    pattern.complain(first.label, "Before the rows, add a line such as “Cast on 20 sts”.")
  }

  pattern.rows = order.rows
  pattern.mistakes = (pattern.mistakes + order.mistakes).sorted_by(mistake => mistake.span.line)
  pattern
}

pub fn title_of(text: Str) -> Text {
  for line in text.lines() {
    if not line.lower_ascii().contains("title") { continue }
    if (read_line(line, 1, none) catch _ { continue }) is :title(title) and not title.is_empty() {
      return title
    }
  }

  "Untitled"
}

// A pattern that doesn't name its sizes has one for each number that it casts on.
fn size_names(texts: [Str]) -> List<Text> {
  var count: Size? = none
  for text in texts {
    match read_line(text, 1, none) catch _ { continue } {
      :sizes(names, _) => return names
      :cast_on(graded, _) if count is none => count = graded.others.size + 1
      else => {}
    }
  }

  if count is some(sizes) and sizes > 1 {
    List.filled_by(sizes, i => "Size {i + 1}")
  } else {
    ["One size"]
  }
}

fn Pattern.set_cast_on(edit self, count: Graded, span: Span) {
  if @cast_on is none {
    @cast_on = count
  } else {
    @complain(span, "The stitches are already cast on. To add more, use “CO 3” in a labeled row.")
  }
}

fn Pattern.complain(edit self, span: Span, message: Str) {
  @mistakes.push(Mistake { span, message })
}
