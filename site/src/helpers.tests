// What the tests read off a pattern, which they give as a list of lines.
import ./chart
import ./knitting { Knitting, knit }
import ./lines { Line, read_line }
import ./pattern { Pattern, read_pattern }
import ./review { adds_up, knit_every_size, problems_in }

// A small number for a generated pattern.
pub type Few = Int where 0 <= it <= 3

// A number for each of the pattern's three sizes.
pub data BySize { small: Few, medium: Few, large: Few }

pub fn knitted(lines: [Str], size: Size = 0) -> Knitting {
  pattern = read_pattern(lines.join("\n"))
  knit(pattern.rows, pattern.cast_on?.at(size) else 0, size)
}

pub fn sides(lines: [Str]) -> Text {
  knitted(lines).rows.map(row => "{row.side.label()}").join(" ")
}

pub fn numbers(lines: [Str]) -> List<Int> { knitted(lines).rows.map(row => row.planned.number) }

pub fn names(lines: [Str], size: Size = 0) -> List<Text> {
  knitted(lines, size: size).rows.map(row => row.planned.name())
}

pub fn counts(lines: [Str], size: Size = 0) -> List<Int> {
  knitted(lines, size: size).rows.map(row => Int(row.after()))
}

// How many rows each of two sizes knits.
pub fn lengths(lines: [Str]) -> List<Int> {
  [0, 1].map(size => Int(counts(lines, size: size).size))
}

// The stitches between the markers that each row leaves, as in "3 | 7".
pub fn between(lines: [Str], size: Size = 0) -> List<Text> {
  knitted(lines, size: size).rows.map(row => row.sections().map(count => "{count}").join(" | "))
}

// Each row's symbols, from left to right.
pub fn charted(lines: [Str]) -> List<Text> {
  knitted(lines).rows
    .map(row => chart.strip_for(row).cells.map(cell => cell.square.symbol.short()).join(" "))
}

// The symbols that the chart uses, each once.
pub fn symbols(lines: [Str]) -> List<Text> {
  chart.key_of(knitted(lines)).map(entry => entry.symbol.short())
}

pub fn ticks(lines: [Str]) -> List<Bool> {
  pattern = read_pattern(lines.join("\n"))
  knittings = knit_every_size(pattern)
  List.filled_by(knittings.size, size => adds_up(pattern, knittings[size], size))
}

pub fn problems(lines: [Str]) -> List<Text> {
  pattern = read_pattern(lines.join("\n"))
  problems_in(pattern, knit_every_size(pattern)).map(problem => {
    sizes = problem.sizes.map(size => copy pattern.sizes[size]).join(" ")
    "{problem.place} [{sizes}] {problem.message}"
  })
}

// The words that each problem points at.
pub fn blamed(lines: [Str]) -> List<Text> {
  text = lines.join("\n")
  pattern = read_pattern(text)
  problems_in(pattern, knit_every_size(pattern))
    .map(problem => Text(text.lines()[problem.span.line - 1][problem.span.start..problem.span.end]))
}

// The label that each problem offers.
pub fn hints(lines: [Str]) -> List<Text> {
  problems(lines).map(problem => "{(problem.cut_text("“").1 else "").cut_text("”").0}")
}

pub fn with_cast_on(rows: [Str]) -> Pattern {
  read_pattern("Cast on 4 (6) sts\n" + rows.join("\n"))
}

// Each row's number, and the line of `rows` that its stitches are on, as in "3@1". A line that's
// reported as never worked comes last, as in "-@2".
pub fn order_of(rows: [Str], size: Size = 0) -> Text {
  pattern = with_cast_on(rows)
  for mistake in pattern.mistakes {
    if not mistake.message.contains("never worked") { return mistake.message }
  }

  worked = pattern.rows
    .filter(planned => planned.is_in(size))
    .map(planned => "{planned.number}@{(planned.row?.parts[0].span.line else 0) - 1}")
  (worked + pattern.mistakes.map(mistake => "-@{mistake.span.line - 1}")).join(" ")
}

// One line, as it's read in a pattern of three sizes.
pub fn as_line(text: Str) -> Line { read_line(text, 1, 3) }

pub fn refusal_of(text: Str) -> Text {
  line = as_line(text) catch mistake { return mistake.message }
  if line is :rows(_, :unreadable(mistake)) { mistake.message } else { "none" }
}
