// What's selected, which the text and the chart share.
import browser
import ./chart { ChartRow }
import ./instructions { Span }
import ./pointing { Direction, Found, Spot }
import ./review { Problem }
import ./workbench

// The words that are selected, or where the caret is.
pub var words: Span? = none

// The square that was picked, and the size that it was picked in.
var picked: (Size, Spot)? = none

// The row that the chart was last asked to show.
var latest_turn: Size = 0

var field: HTMLTextAreaElement? = none

// The picked square, or else the first that the selected words make.
pub live square: Found? = match (@picked, @words) {
  (some((size, spot)), _) if size == workbench.size => pointing.find_spot(workbench.chart, spot)
  (_, some(span)) => pointing.find_words(workbench.chart, span)
  else => none
}

pub fn attach(element: HTMLTextAreaElement) {
  @field = element
  document.on_selectionchange(_ => if element.matches(":focus") { follow_caret() })
}

pub fn clear() { (@words, @picked, @latest_turn) = (none, none, 0) }

// The browser counts in UTF-16, and spans count in bytes.
pub fn follow_caret() {
  element = @field else return
  text = element.value
  (start, end) = (
    String.slice(text, 0, element.selection_start).size,
    String.slice(text, 0, element.selection_end).size,
  )
  span = pointing.span_between(text, start, end)
  if @words == span { return }

  (@words, @picked) = (span, none)
  first: read ChartRow? =
    workbench.chart.rows.first_where(row => pointing.is_written_on(row.knitted.planned, span.line))
  if first is some(row) { show_row(row.knitted.turn) }
}

pub fn pick(spot: Spot) {
  found = pointing.find_spot(workbench.chart, spot) else return
  (@words, @picked) = (found.cell.square.written.span, (workbench.size, spot))
  Window.scroll_into_view("selected-words")
}

pub fn move(direction: Direction) {
  next = if @square is some(here) {
    pointing.neighbor(workbench.chart, here, direction)
  } else {
    pointing.first_square(workbench.chart)
  }

  spot = next?.spot() else return
  pick(spot)
  show_row(spot.turn)
  Window.scroll_into_view("picked-square")
}

// Puts the keyboard on the selected words, so that typing replaces them.
pub fn edit_words() {
  (some(element), some(span)) = (@field, @words) else return
  text = workbench.text
  (start, end) = pointing.offsets_of(text, span)
  element.set_selection_range(
    text.first_bytes(start).utf16_size(),
    text.first_bytes(end).utf16_size(),
  )
  element.focus(prevent_scroll: true)
}

pub fn go_to(problem: Problem) {
  if problem.sizes is [first, ..] and not problem.sizes.has(workbench.size) {
    workbench.show_size(first)
  }

  select(problem.span, problem.turn)
  edit_words()
}

pub fn select(span: Span, turn: Size?) {
  (@words, @picked) = (span, none)
  if turn is some(row) { show_row(row) }
  Window.scroll_into_view("selected-words")
}

fn show_row(turn: Size) {
  @latest_turn = turn
  show_latest_row()
}

pub fn show_latest_row() { Window.reveal_row("chart", "{@latest_turn}") }
