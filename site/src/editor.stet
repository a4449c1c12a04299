// The field in which the pattern is written. Its text is clear, and lies exactly over a copy that
// can be colored and marked.
import ./workbench

pub view Editor() {
  live lines = workbench.text.split('\n').list().map(line => "{line}")

  <div class="editor">
    <div class="layers">
      <div class="copy" aria-hidden="true">
        for i, line in @lines key i { <div class="line" data-number={i + 1}>{line}</div> }
      </div>
      <textarea
        id="pattern"
        aria-label="Pattern"
        spellcheck="false"
        autocapitalize="off"
        autocomplete="off"
        value={workbench.text}
        on.input={workbench.set_text(value)}
      ></textarea>
    </div>
  </div>
}
