// A table of the stitches on the needle after each row, in every size.
import fields
import extra/data_table
import ./counts { Tally, tallies_of }
import ./selection
import ./workbench

// The cast-on has a line too, with no turn.
data Line { turn: Size?, name: Text }
Line is fields.Fields

// `on.open` is called when a count has been picked, which selects its row in its size.
pub view CountsView(on.open) {
  live tallies = tallies_of(workbench.knittings, workbench.pattern.rows.size)
  live lines = [Line { turn: none, name: "Cast on" }]
    + List.filled_by(workbench.pattern.rows.size, turn => Line {
      turn,
      name: workbench.pattern.rows[turn].name(),
    })

  live columns = [data_table.column("name", "After", sortable: false)] + List.filled_by(
    workbench.knittings.size,
    size => data_table.column(
      "{size}",
      workbench.pattern.sizes[size],
      sortable: false,
      numeric: true,
      has_data: false,
    ),
  )
  live table = data_table.table(@lines, line => "{line.turn else -1}", @columns, is_paged: false)

  fn open(turn: Size, size: Size) {
    workbench.show_size(size)
    on.open()
    selection.select(workbench.pattern.rows[turn].label, turn)
  }

  <div class="counts">
    <data_table.Table table={@table} label="Stitch counts" cards={false}>
      view cell(line, field) {
        size = Size.of(field.to_int() else -1)
        match (line.turn, size) {
          (_, none) => "{line.name}"
          (none, some(column)) => <span class="after">
            "{workbench.knittings.get(column)?.cast_on else 0}"
          </span>
          (some(turn), some(column)) => if @tallies.get(turn)?.get(column) is some(some(tally)) {
            <Count tally={tally} on.open={open(turn, column)}/>
          } else {
            <span class="after muted" title="This size doesn't knit this row">"–"</span>
          }
        }
      }
    </data_table.Table>
  </div>
}

view Count(tally: Tally, on.open) {
  <button class="plain" class.bad={tally.fault is not none} on.click={on.open()}>
    if tally.fault is some(fault) {
      <span class="badge danger">{fault}</span>
    } else if tally.change != 0 {
      <small class="change">
        if tally.change > 0 { "+{tally.change}" } else { "−{-tally.change}" }
      </small>
    }
    <span class="after">{tally.after}</span>
  </button>
}
