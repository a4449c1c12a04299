// The field in which the pattern is written. Its text is clear, and lies exactly over a copy that
// can be colored and marked.
import ./instructions { Span }
import ./marking
import ./workbench

pub view Editor() {
  live lines = workbench.text.split('\n').list().map(line => "{line}")

  live faults = workbench.problems.map(problem => problem.span)

  <div class="editor">
    <div class="layers">
      <div class="copy" aria-hidden="true">
        for i, line in @lines key i {
          <Line number={i + 1} text={line} faults={@faults.filter(span => span.line == i + 1)}/>
        }
      </div>
      <textarea
        id="pattern"
        aria-label="Pattern"
        spellcheck="false"
        autocapitalize="off"
        autocomplete="off"
        value={workbench.text}
        on.input={workbench.set_text(value)}
      ></textarea>
    </div>
  </div>
}

view Line(number: Int, text: Str, faults: List<Span>) {
  <div class="line" data-number={number} class.faulty={not faults.is_empty()}>
    for i, piece in marking.pieces_of(text, faults, none) key i {
      <span class.label={piece.is_label} class.fault={piece.is_fault}>{piece.text}</span>
    }
  </div>
}
