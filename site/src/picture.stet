// The chart and its key as an SVG file, to place in a printed pattern.
import markup
import ./chart { Chart, ChartRow, KeyEntry, marker_meaning, strip_for }
import ./faults { faults_of, sts }
import ./inking { Ink, Inked, ink_marker, ink_row, ink_square }
import ./symbols { square_size }

const left_margin = 44
const right_margin = 220
const top_margin = 56
const key_line_height = 28
const least_width = 760

pub fn picture_of(heading: Str, chart: Chart, key: [KeyEntry], size: Size) -> Text {
  bottom = top_margin + chart.rows.size * square_size
  key_top = bottom + 44
  key_indent = (key.map(entry => entry.symbol.columns()).max() else 1) * square_size + 12
  width = max(least_width + key_indent, left_margin + chart.width * square_size + right_margin)
  var meanings = key.map(entry => (ink_square(entry.symbol), meaning_of(entry)))
  if chart.has_markers() { meanings.push((ink_marker(), marker_meaning)) }
  height = key_top + meanings.size * key_line_height + 16

  rows = List.filled_by(chart.rows.size, i => moved(left_margin, bottom - (i + 1) * square_size, [
    row_of(chart.rows[i], chart.width, size),
  ]))
  ruler = moved(left_margin, bottom, ruler_of(chart))
  entries = List.filled_by(meanings.size, i => moved(left_margin, key_top + i * key_line_height, [
    paths(meanings[i].0),
    words(key_indent, 14, meanings[i].1),
  ]))

  picture: Html = """
    <svg xmlns="http://www.w3.org/2000/svg" viewBox="0 0 {width} {height}" width="{width}" height="{height}" font-family="Helvetica, Arial, sans-serif" font-size="11">
    <rect width="{width}" height="{height}" fill="white"/>
    <text x="{left_margin}" y="34" font-size="18" font-weight="bold">{heading}</text>
    {rows}{ruler}{entries}
    </svg>
    """
  picture.xml()
}

fn ruler_of(chart: Chart) -> List<Html> {
  chart.numbered_columns().map(number => {
    middle = (chart.width - number) * square_size + square_size / 2
    words(middle, 16, "{number}", anchor: "middle")
  })
}

fn row_of(row: ChartRow, chart_width: Int, size: Size) -> Html {
  (knitted, edge) = (row.knitted, chart_width * square_size)
  number = if knitted.side == :front {
    words(edge + 6, 14, "{knitted.planned.number}")
  } else {
    words(-6, 14, "{knitted.planned.number}", anchor: "end")
  }

  note = faults_of(knitted, size).first()?.brief() else copy row.caption
  margin = [
    number,
    words(edge + 76, 14, sts(knitted.after()), anchor: "end"),
    words(edge + 84, 14, note),
  ]
  "{moved(row.offset * square_size, 0, [paths(ink_row(strip_for(knitted)))])}{margin[..]}\n"
}

fn meaning_of(entry: KeyEntry) -> Text {
  entry.lines()
    .map(((side, stitch)) => {
      meaning = "{stitch.short()} ({stitch.meaning()})"
      if side is some(known) { "{known.label()}: {meaning}" } else { meaning }
    })
    .join("; ")
}

// The fill, the stroke and the stroke's width, for black on white paper.
table colors_of(ink: Ink) -> (Str, Str, F64) {
  :paper or :selected         => ("white", "#999", 1.0)
  :lacking                    => ("#fde4e0", "#b3261e", 1.0)
  :shade                      => ("#ccc", "none", 0.0)
  :lines                      => ("none", "black", 1.4)
  :solid                      => ("black", "none", 0.0)
  :spare                      => ("none", "#b3261e", 1.6)
  :frame                      => ("none", "#2f7d76", 1.4)
  :marker or :selected_marker => ("none", "#7b3fc4", 3.0)
}

fn paths(inked: [Inked]) -> Html {
  var shapes = List<Html>()
  for layer in inked {
    (fill, stroke, width) = colors_of(layer.ink)
    shapes.push("<path d='{layer.path}' fill='{fill}' stroke='{stroke}' stroke-width='{width}'/>")
  }

  "{shapes}"
}

fn words(x: Int, y: Int, text: Str, anchor: Str = "start") -> Html {
  "<text x='{x}' y='{y}' text-anchor='{anchor}'>{text}</text>"
}

fn moved(x: Int, y: Int, shapes: [Html]) -> Html {
  "<g transform='translate({x} {y})'>{shapes}</g>"
}
