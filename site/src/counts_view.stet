// A table of the stitches on the needle after each row, in every size.
import fields
import extra/data_table { Column, column }
import ./counts { RowCount, row_counts_of }
import ./plan { Planned }
import ./selection
import ./workbench

// The cast-on has a line too, with no turn.
data Line { turn: Size?, name: Text }
Line is fields.Fields

fn lines_for(rows: [Planned]) -> List<Line> {
  var lines: List<Line> = [Line { turn: none, name: "Cast on" }]
  for turn, planned in rows { lines.push(Line { turn, name: planned.name() }) }
  lines
}

// A size's column is known by its index, since its name can be anything.
fn columns_for(sizes: [Text]) -> List<Column> {
  var columns: List<Column> = [column("name", "After", sortable: false, cell_class: "wrap")]
  for size, name in sizes {
    columns.push(column("{size}", name, sortable: false, numeric: true, has_data: false))
  }

  columns
}

// `on.open` is called when a count has been picked, which selects its row in its size.
pub view CountsView(on.open) {
  live row_counts = row_counts_of(workbench.knittings, workbench.pattern.rows.size)
  live lines = lines_for(workbench.pattern.rows)
  live columns = columns_for(workbench.pattern.sizes)
  live table = data_table.table(@lines, line => "{line.turn else -1}", @columns, is_paged: false)

  fn open(turn: Size, size: Size) {
    workbench.show_size(size)
    on.open()
    selection.select(workbench.pattern.rows[turn].label, turn)
  }

  <div class="counts">
    <data_table.Table table={@table} label="Stitch counts" cards={false}>
      view cell(line, field) {
        match (line.turn, Size.of(field.to_int() else -1)) {
          (_, none) => "{line.name}"
          (none, some(size)) => <span class="after">
            "{workbench.knittings.get(size)?.cast_on else 0}"
          </span>
          (some(turn), some(size)) => if @row_counts.get(turn)?.get(size) is some(some(count)) {
            <Count count={count} on.open={open(turn, size)}/>
          } else {
            <span class="after muted" title="This size doesn't knit this row">"–"</span>
          }
        }
      }
    </data_table.Table>
  </div>
}

view Count(count: RowCount, on.open) {
  <button class="plain" class.bad={count.fault is not none} on.click={on.open()}>
    if count.fault is some(fault) {
      <span class="badge danger">{fault}</span>
    } else if count.change != 0 {
      <small class="change">
        if count.change > 0 { "+{count.change}" } else { "−{-count.change}" }
      </small>
    }
    <span class="after">{count.after}</span>
  </button>
  if count.sections is some(sections) {
    <small class="sections" title="Stitches between markers, as a RS row meets them">
      {sections}
    </small>
  }
}
