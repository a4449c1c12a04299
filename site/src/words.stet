// Cuts a line of a pattern into words, numbers and marks, and reads along them. Letters and digits
// are always apart, so "k2tog", "K2 tog" and "knit two together" all come out as k, 2, tog.
import scan
import ./instructions { Count, Graded, Span, max_sizes, max_stitches }

// Something in the text that can't be read, or that contradicts the rest.
pub data Mistake { span: Span, message: Text }

pub data Token { text: Text, start: Size, end: Size }

const letters = ascii_set_where(c => c is 'a'..='z' | 'A'..='Z')
const digits = ascii_set("0123456789")
const stars = ascii_set("*")

const number_words: List<Text> = [
  "zero", "one", "two", "three", "four", "five", "six", "seven", "eight", "nine", "ten", "eleven",
  "twelve",
]

fn usual_form(word: Str) -> Text {
  if number_words.find_where(name => name == word) is some(number) { return "{number}" }

  match word {
    "knit" => "k"
    "purl" => "p"
    "slip" => "sl"
    "make" => "m"
    "together" => "tog"
    "sts" | "stitch" | "stitches" => "st"
    "rep" => "repeat"
    "rem" | "remains" => "remain"
    "time" => "times"
    "rows" => "row"
    "rnds" | "round" | "rounds" => "rnd"
    "sizes" => "size"
    "–" | "—" => "-"
    "×" => "x"
    else => word
  }
}

pub fn tokens_of(text: Str) -> List<Token> {
  var input = scan.new(text), tokens = List<Token>()
  while input.peek() is some(first) {
    start = input.offset()
    if input.eat_while(letters).is_empty()
        and input.eat_while(digits).is_empty()
        and input.eat_while(stars).is_empty() {
      _ = input.eat("{first}")
    }

    word = input.text_since(start)

    // Text that's pasted from a PDF often has no-break spaces, and "the" never changes the sense.
    form = usual_form(word.lower_ascii())
    if not first.is_space() and first != '\u{a0}' and form != "the" {
      tokens.push(Token { text: form, start, end: input.offset() })
    }
  }

  tokens
}

// A line, and how far along it has been read.
pub type Reader {
  text: Str,
  line: Size,
  tokens: List<Token>,
  // The number of garment sizes, or none before the pattern has said.
  size_count: Size?,
  pub position: Size = 0,
}

pub fn Reader.new(text: Str, line: Size, size_count: Size?) -> Reader {
  Reader { text, line, tokens: tokens_of(text), size_count }
}

// A word that hasn't been read yet, or "" past the end of the line.
pub fn Reader.peek(self, ahead: Size = 0) -> Text {
  token = @tokens.get(@position + ahead) else return ""
  token.text
}

pub fn Reader.is_at_end(self) -> Bool { @position >= @tokens.size }

pub fn Reader.is_at_number(self, ahead: Size = 0) -> Bool {
  @peek(ahead: ahead).get(0) is some('0'..='9')
}

// The number of words in a phrase, if they're the next ones.
fn Reader.length_of(self, phrase: Str) -> Size? {
  var length = 0
  for word in phrase.split(' ') {
    if @peek(ahead: length) != word { return none }
    length += 1
  }

  length
}

pub fn Reader.is_at(self, phrase: Str) -> Bool { @length_of(phrase) is not none }

// Reads all the words of a phrase such as "to last", or else none of them.
pub fn Reader.eat(edit self, phrase: Str) -> ignorable Bool {
  length = @length_of(phrase) else return false
  @position += length
  true
}

pub fn Reader.eat_any(edit self, phrases: [Str]) -> ignorable Bool {
  for phrase in phrases {
    if @eat(phrase) { return true }
  }

  false
}

// The text from the token at `from` through the last one that was read.
pub fn Reader.span_since(self, from: Size) -> Span {
  Span { line: @line, start: @tokens[from].start, end: @tokens[max(from, @position - 1)].end }
}

// The words of a span on this line, as they were typed.
pub fn Reader.words_at(self, span: Span) -> Str { @text[span.start..span.end] }

// The rest of the line, as it was typed.
pub fn Reader.rest(self) -> Str {
  start = if @position == 0 { 0 } else { @tokens[@position - 1].end }
  @text[start..].trim()
}

pub fn Reader.mistake_since(self, from: Size, message: Str) -> Mistake {
  Mistake { span: @span_since(from), message }
}

// The word that's next, as a person would see it, which is all of "k2tgo" and not just its "tgo".
// At the end of the line, it's the last word.
fn Reader.next_word(self) -> Span {
  var first = min(@position, @tokens.size - 1)
  var last = first
  while first > 0 and @are_joined(first - 1) { first -= 1 }
  while last + 1 < @tokens.size and @are_joined(last) { last += 1 }
  Span { line: @line, start: @tokens[first].start, end: @tokens[last].end }
}

fn Reader.are_joined(self, index: Size) -> Bool {
  (left, right) = (@tokens[index], @tokens[index + 1])
  left.end == right.start
    and [left, right].all(token => letters.has(token.text[0]) or digits.has(token.text[0]))
}

pub fn Reader.expected(self, what: Str) -> Mistake {
  span = @next_word()
  word = @words_at(span)
  if @is_at_end() {
    return Mistake { span, message: "Expected {what} after “{word}”." }
  }

  Mistake { span, message: "Expected {what}, but found “{word}”." }
}

pub fn Reader.expect_end(edit self) fails Mistake {
  @eat(".")
  if not @is_at_end() { fail @expected("the end of the line") }
}

pub fn Reader.count(edit self) -> Count fails Mistake {
  if not @is_at_number() { fail @expected("a number") }
  count = Count.of(@peek().to_int() else -1)
    else fail @mistake_since(@position, "Numbers can go up to {max_stitches}.")
  @position += 1
  count
}

// Reads "3", "3 (4, 5)" or "3 (4, 5) [6, 7]". A dash in a number's place stands for 0.
pub fn Reader.graded(edit self) -> Graded fails Mistake {
  // No size is left to borrow another's number.
  claim if succeeds and old @size_count is some(sizes) {
    result.others.is_empty() or 1 + result.others.size == sizes
  }

  from = @position
  first = @count()
  var others = List<Count>()
  while @is_at_size_list() {
    @position += 1
    while not @eat_any([")", "]"]) {
      others.push(@count_in_list())
      @eat_any([",", ";", ":"])
    }
  }

  if others.size >= max_sizes {
    fail @mistake_since(from, "A pattern can have up to {max_sizes} sizes.")
  }

  if @size_count is some(sizes) and not others.is_empty() and others.size + 1 != sizes {
    fail @mistake_since(
      from,
      "This has {others.size + 1} numbers, but the pattern has {sizes.with_noun("size", "sizes")}.",
    )
  }

  Graded { first, others }
}

// In "20 (24-28)", the dash isn't a size.
fn Reader.count_in_list(edit self) -> Count fails Mistake {
  from = @position
  if not @eat("-") { return @count() }
  if @tokens[from - 1].text is "(" | "[" | "," | ";" | ":"
      and @peek() is ")" | "]" | "," | ";" | ":" {
    return 0
  }

  fail @mistake_since(
    from,
    "Put commas between the sizes' numbers. A dash stands for 0 only in a place of its own.",
  )
}

// Brackets hold sizes if they hold nothing but numbers, unlike "(k1, p1)" or "(12 sts)".
pub fn Reader.is_at_size_list(self, ahead: Size = 0) -> Bool {
  if @peek(ahead: ahead) is not "(" | "[" { return false }

  var end = ahead + 1
  while @is_at_number(ahead: end) or @peek(ahead: end) is "-" | "," | ";" | ":" { end += 1 }
  end > ahead + 1 and @peek(ahead: end) is ")" | "]"
}
