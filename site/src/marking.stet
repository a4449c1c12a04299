// Cuts a line of the pattern into pieces that are each colored in one way.
import ./instructions { Span }

pub data Piece { text: Text, is_label: Bool, is_fault: Bool, is_selected: Bool }

pub fn pieces_of(line: Str, faults: [Span], selected: Span?) -> List<Piece> {
  label_end = if line.trim_start().starts_with("#") {
    line.size
  } else {
    (line.find(':') else -1) + 1
  }

  var cuts: List<Int> = [0, label_end, line.size]
  for span in faults { cuts.extend([span.start, span.end]) }
  if selected is some(span) { cuts.extend([span.start, span.end]) }
  cuts = Set.of(cuts).keys().filter(cut => line.is_boundary(cut)).sorted()

  List.filled_by(cuts.size - 1, i => {
    start = cuts[i]
    Piece {
      text: line[start..cuts[i + 1]],
      is_label: start < label_end,
      is_fault: faults.any(span => span.start <= start < span.end),
      is_selected: selected is some(span) and span.start <= start < span.end,
    }
  })
}
