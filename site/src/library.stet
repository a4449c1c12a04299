// Which pattern is open. Every keystroke is saved.
import storage
import widgets/toasts
import ./examples
import ./pattern { title_of }
import ./selection
import ./shelf { Kept, Shelf, read_shelf }

const blank_pattern = "Title: New pattern\nSizes: S (M, L)\nCast on 12 (16, 20) sts.\n\nRow 1 (RS): *k2, p2; rep from * to end.\n"

// A pattern of the greatest length that can be charted is far smaller than this.
const max_file_size = 500_000

live store = storage.slot(
  "patterns",
  first_shelf(),
  from_text: read_shelf,
  on.outside_change: selection.clear(),
)

// Each tab has its own open pattern.
var open_id = @store.value.last_opened

pub live patterns = @store.value.patterns

pub live open = @patterns.first_where(kept => kept.id == @open_id)
  else @patterns.first()
  else Kept { id: @open_id, text: "" }

task report_damage {
  run while @store.is_unreadable

  toasts.show(
    "Your saved patterns couldn't be read. If you exported a copy, use Open to bring it back.",
    kind: :error,
    duration: 0s,
  )
}

fn first_shelf() -> Shelf {
  var shelf = Shelf {}
  shelf.last_opened = shelf.add(examples.text_of(:scarf))
  shelf
}

pub fn set_text(text: Str) {
  id = @open.id
  @store.change(shelf => shelf.write(id, text))
}

pub fn switch_to(id: Int) {
  @store.change(shelf => shelf.last_opened = id)
  @open_id = id
  selection.clear()
}

// A text field keeps only "\n", and its offsets have to match the text's.
pub fn add(text: Str) {
  tidy = text.replace("\r\n", "\n").replace("\r", "\n")
  switch_to(@store.change(shelf => shelf.add(tidy)))
}

pub fn add_blank() { add(blank_pattern) }

pub action delete_open() {
  overlap if running

  deleted = copy @open
  @store.change(shelf => shelf.remove(deleted.id))
  if @patterns.last() is some(other) { switch_to(other.id) } else { add_blank() }

  if await toasts.show_with_button("Deleted “{title_of(deleted.text)}”.", "Undo") {
    add(deleted.text)
  }
}

pub action open_file(file: File) {
  queue if running

  if Files.size(file) <= max_file_size and await Files.read_text(file) is some(text) {
    add(text)
  } else {
    toasts.show("“{Files.name(file)}” isn't a pattern in plain text.", kind: :error)
  }
}
