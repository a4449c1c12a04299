// What's said to a line such as "WS rows: purl", if it finds no row to fill in.
import ./instructions { Span }
import ./labels { Label }
import ./plan { Planned }
import ./section { Section }
import ./words { Mistake }

pub fn has_no_row(label: Span, hint: read Text?) -> Mistake {
  example = if hint is some(words) { ", as in “{words}”" } else { "" }
  Mistake {
    span: label,
    message: "This line has no row to fill in, so it's never worked. Give it a row's number{example}.",
  }
}

// As in "Row 4 and all WS rows", with the first of the line's rows that's past the section's.
pub fn hint_for(label: Label, section: Section, placed: Map<Int, Planned>) -> Text {
  // A plain "Bind off" that's written later would move up to make way.
  var last = 0
  for number, planned in placed {
    is_bind_off = planned.is_unlabeled and planned.row is some(row) and row.binds_off_all()
    if not is_bind_off or planned.label.line < label.span.line { last = max(last, number) }
  }

  first = if last % 2 == section.parity_of(label) { last + 2 } else { last + 1 }
  with_number(label, first)
}

// The label of a line that fills rows in, written out to begin with a row's number.
fn with_number(label: Label, number: Int) -> Text {
  which = match label.others {
    some(:odd) => "odd"
    some(:even) => "even"
    some(:on_side(side)) => side.label()
    none => panic("this line fills no rows in")
  }

  (start, many) = match label.kind {
    :round => ("Rnd ", "rnds")
    :row | :flat_by_side => ("Row ", "rows")
    :as_below => ("R", "r")
  }

  "{start}{number} and {if label.is_onward { "all following" } else { "all" }} {which} {many}"
}
