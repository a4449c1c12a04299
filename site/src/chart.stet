// Stacks a size's rows into a chart, and lists the symbols that it needs.
import ./alignment { Alignment }
import ./knitting { Knitted, Knitting }
import ./plan { Planned }
import ./squares { Strip }
import ./stitches { Basic, Side, Stitch }

// A row's squares are only worked out when it's drawn, since most of a long chart is out of sight.
pub data ChartRow { knitted: Knitted, offset: Int, caption: Text }

// The rows are in knitting order, so the first is drawn at the bottom.
pub data Chart { rows: List<ChartRow> = [], width: Int = 0 }

pub fn strip_for(row: Knitted) -> Strip {
  // This is what the page and the SVG file draw. A row that can't be worked has no squares, and all
  // of its loops are left over.
  claim if row.outcome is :worked(worked) {
    result.shows(worked.stitches(), row.side, worked.before)
      and result.marks(worked.markers_left(), row.side)
  } else {
    result.shows([], row.side, row.before)
      and result.markers.map(line => result.width - line.column) == row.markers
  }

  if row.outcome is :worked(worked) {
    squares.strip_of(worked, row.side)
  } else {
    squares.untouched(row.before, row.markers)
  }
}

// A row that fits has nothing drawn in red, so a designer isn't sent to look for a fault in it.
pub proof fn a_row_that_fits_has_no_red(row: Knitted) {
  require row.fits()
  claim if row.outcome is :worked(worked) and worked.stitches() returns _ {
    strip_for(row).left_over.count == 0
      and every cell in strip_for(row).cells { not cell.is_lacking }
  }
}

pub fn chart_of(knitting: Knitting) -> Chart {
  // The chart has each of the size's rows, in order.
  claim result.rows.map(row => row.knitted) == knitting.rows

  var rows = List<ChartRow>(), alignment = Alignment(knitting.cast_on), left = 0, right = 0
  for knitted in knitting.rows {
    strip = strip_for(knitted)
    offset = alignment.place(strip)
    (left, right) = (min(left, offset), max(right, offset + strip.width))
    caption = caption_for(knitted.planned, rows.last()?.knitted.planned)
    rows.push(ChartRow { knitted: copy knitted, offset, caption })
  }

  for edit row in rows { row.offset -= left }
  Chart { rows, width: right - left }
}

// A few words beside the first row of each section, and of each pass through repeated rows.
fn caption_for(planned: Planned, below: read Planned?) -> Text {
  if planned.pass is some(pass) {
    return if below?.pass == pass { "" } else { "repeat {pass.number}" }
  }

  if below?.section == planned.section { "" } else { planned.section }
}

pub fn Chart.has_markers(self) -> Bool {
  @rows.any(row => not row.knitted.markers_after().is_empty())
}

// The columns are numbered from the right, which is where a front row starts.
pub fn Chart.numbered_columns(self) -> List<Int> {
  List.filled_by(@width, i => i + 1).filter(number => number == 1 or number % 5 == 0)
}

// `on_back` is what to work for this symbol on a back row, if the chart has it on one.
pub data KeyEntry { symbol: Stitch, on_back: Stitch? = none }

// The key's words for a marker's line.
pub const marker_meaning = "stitch marker, where the row leaves it"

pub fn key_of(knitting: Knitting) -> List<KeyEntry> {
  var entries = Map<Stitch, KeyEntry>()
  for row in knitting.rows {
    :worked(worked) = row.outcome else continue
    for stretch in worked.stretches {
      if stretch.times == 0 { continue }
      for written in stretch.unit {
        symbol = written.stitch.seen_from_front(row.side)
        edit entry = entries.get_or_insert(symbol, KeyEntry { symbol })
        if row.side == :back { entry.on_back = written.stitch }
      }
    }
  }

  entries.values()
    .sorted_by(entry => if entry.symbol is :basic(basic) { Int(basic) } else { Basic.all.size })
}

// What to work for the symbol, with the side if that makes a difference.
pub fn KeyEntry.lines(self) -> List<(Side?, Stitch)> {
  match @on_back {
    some(stitch) if stitch != @symbol => [(:front, @symbol), (:back, stitch)]
    else => [(none, @symbol)]
  }
}
