// The field in which the pattern is written. Its text is clear, and lies exactly over a copy that
// can be colored and marked.
import browser
import ./instructions { Span }
import ./library
import ./marking
import ./selection
import ./workbench

pub view Editor() {
  live lines = workbench.text.split('\n').list().map(line => "{line}")

  live faults = workbench.problems.map(problem => problem.span)

  // With a new field for each pattern, the browser's Undo can't bring another's text into this one.
  <div class="editor" key={library.open.id}>
    <div class="layers">
      <div class="copy" aria-hidden="true">
        for i, line in @lines key i {
          <Line number={i + 1} text={line} faults={@faults.filter(span => span.line == i + 1)}/>
        }
      </div>
      <textarea
        id="pattern"
        aria-label="Pattern"
        spellcheck="false"
        autocapitalize="off"
        autocomplete="off"
        value={workbench.text}
        on.mount={selection.attach(element)}
        on.focus={selection.follow_caret()}
        on.input={change(value)}
      ></textarea>
    </div>
  </div>
}

fn change(text: Str) {
  library.set_text(text)
  selection.clear()
  selection.follow_caret()

  // The list of problems may have grown over the line that's being typed.
  Window.scroll_into_view("selected-words")
}

view Line(number: Int, text: Str, faults: List<Span>) {
  live selected = if selection.words?.line == number { selection.words } else { none }

  <div
    class="line"
    id={if @selected is none { none } else { "selected-words" }}
    data-number={number}
    class.faulty={not faults.is_empty()}
  >
    for i, piece in marking.pieces_of(text, faults, @selected) key i {
      <span
        class.label={piece.is_label}
        class.fault={piece.is_fault}
        class.selected={piece.is_selected}
      >
        {piece.text}
      </span>
    }
  </div>
}
