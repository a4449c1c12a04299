// Reads every line of a pattern, and gathers what they say. The rows aren't yet in order.
import ./cast_on { CastOn }
import ./instructions { Span }
import ./lines { read_line }
import ./numbering { Listed }
import ./order { Passage }
import ./words { Mistake }

pub data Contents {
  sizes: List<Text>,
  cast_on: CastOn? = none,
  passages: List<Passage> = [],
  // The label of each line of instructions.
  labels: List<Span> = [],
  mistakes: List<Mistake> = [],
}

pub fn contents_of(texts: [Str]) -> Contents {
  claim not result.sizes.is_empty()
  claim every index in 0..texts.size { result.has_taken_in(texts[index], index + 1) }

  var contents = Contents { sizes: size_names(texts) }, since_repeat = List<Listed>()
  for index, text in texts {
    invariant every done in 0..index { contents.has_taken_in(texts[done], done + 1) }

    line = read_line(text, index + 1, contents.sizes.size) catch mistake {
      contents.mistakes.push(mistake)
      continue
    }

    match line {
      :note | :title(_) => {}
      :sizes(names, span) => if names != contents.sizes {
        contents.complain(span, "The sizes are already named above.")
      }
      :cast_on(cast_on) => contents.set_cast_on(cast_on)
      :heading(name) => since_repeat.push(:heading(name))
      :rows(label, body) => {
        contents.labels.push(label.span)
        since_repeat.push(:rows(label, body))
      }
      :again(again) =>
        contents.passages.push(Passage { lines: replace(edit since_repeat, []), again })
    }
  }

  contents.passages.push(Passage { lines: since_repeat, again: none })
  contents
}

// A line of instructions has its label here, a cast-on is the one that's kept or else a mistake,
// and a line that can't be read is a mistake.
spec fn Contents.has_taken_in(self, text: Str, number: Size) -> Bool {
  (if read_line(text, number, @sizes.size) returns :rows(_, _) {
    any label in @labels { label.line == number }
  })
    and (if read_line(text, number, @sizes.size) returns :cast_on(cast_on) {
      @cast_on == cast_on or not @mistakes.is_empty()
    })
    and if read_line(text, number, @sizes.size) fails { not @mistakes.is_empty() }
}

// A pattern that doesn't name its sizes has one for each number that it casts on.
fn size_names(texts: [Str]) -> List<Text> {
  claim not result.is_empty()

  var count: Size? = none
  for text in texts {
    match read_line(text, 1, none) catch _ { continue } {
      :sizes(names, _) => return names
      :cast_on(cast_on) if count is none => count = cast_on.count.others.size + 1
      else => {}
    }
  }

  if count is some(sizes) and sizes > 1 {
    List.filled_by(sizes, i => "Size {i + 1}")
  } else {
    ["One size"]
  }
}

// The rows are knitted from the first cast-on, even if it's written after them.
fn Contents.set_cast_on(edit self, cast_on: CastOn) {
  if @cast_on is not none {
    return @complain(
      cast_on.span,
      "The stitches are already cast on. To add more, use “CO 3” in a labeled row.",
    )
  }

  @cast_on = cast_on
  if not @labels.is_empty() {
    @complain(
      cast_on.span,
      "The cast-on comes before the rows. To add stitches, use “CO 3” in a labeled row.",
    )
  }
}

fn Contents.complain(edit self, span: Span, message: Str) {
  @mistakes.push(Mistake { span, message })
}
