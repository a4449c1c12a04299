// The patterns that are kept in this browser.
import json { Json }

pub data Kept { key id: Int, text: Text }

pub data Shelf { patterns: List<Kept> = [], next_id: Int = 1, last_opened: Int = 0 }
pub Shelf is Json

// Every save names its list of patterns. One that doesn't is damaged, and isn't an empty shelf.
pub fn read_shelf(saved: Str) -> Shelf? {
  if saved.contains(`"patterns"`) { json.try_decode<Shelf>(saved) } else { none }
}

// Returns the pattern's id. Opening the same text twice doesn't make a second copy.
pub fn Shelf.add(edit self, text: Str) -> Int {
  claim @patterns.has(Kept { id: result, text })
  claim every kept in old @patterns { @patterns.has(kept) }

  if @patterns.first_where(kept => kept.text == text) is some(same) { return same.id }
  @patterns.push(Kept { id: @next_id, text })
  @next_id += 1
  @next_id - 1
}

// A pattern that has been deleted meanwhile comes back, so that no typing is lost.
pub fn Shelf.write(edit self, id: Int, text: Str) {
  claim @patterns.has(Kept { id, text })
  claim every kept in old @patterns { kept.id == id or @patterns.has(kept) }

  match @patterns.find_where(kept => kept.id == id) {
    some(index) => @patterns[index].text = text
    none => @patterns.push(Kept { id, text })
  }
}

pub fn Shelf.remove(edit self, id: Int) {
  claim @patterns == (old @patterns).filter(kept => kept.id != id)

  @patterns.retain(kept => kept.id != id)
}
