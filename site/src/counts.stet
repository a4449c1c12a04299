// Lines the sizes up side by side, with each one's count after every row.
import ./faults { faults_of }
import ./knitting { Knitting }

// `change` is from the row before, and `fault` is the brief word on what's wrong, if anything is.
// `sections` has the stitches between markers, as in "3 | 7", if the row leaves any markers.
pub data RowCount { after: Int, change: Int, fault: Text?, sections: Text? }

// Indexed by turn and then by size. A size has none for a row that it doesn't knit.
pub fn row_counts_of(knittings: [Knitting], turns: Size) -> List<List<RowCount?>> {
  var all = List.filled(turns, List<RowCount?>.filled(knittings.size, none))
  for size, knitting in knittings {
    for row in knitting.rows {
      sections = row.sections()
      all[row.turn][size] = RowCount {
        after: row.after(),
        change: Int(row.after()) - row.before,
        fault: faults_of(row, size).first()?.brief(),
        sections: if sections.size > 1 {
          sections.map(count => "{count}").join(" | ")
        } else {
          none
        },
      }
    }
  }

  all
}
