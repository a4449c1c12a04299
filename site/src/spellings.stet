// The ways that designers write each stitch.
import ./instructions { Graded, Move }
import ./stitches { Basic, Cable, Lean, Stitch, Strand, StrandWidth }
import ./words { Mistake, Reader }

// Besides these, a stitch can always be written by its short name. A # stands for how many.
pub table other_spellings(basic: Basic) -> List<Text> {
  :knit          => ["k#", "k next #"]
  :purl          => ["p#", "p next #"]
  :knit_twisted  => ["k# tbl", "ktbl", "k#-tbl"]
  :purl_twisted  => ["p# tbl", "ptbl", "p#-tbl"]
  :slip          => ["sl#", "sl# purlwise", "sl# pwise"]
  :slip_behind   => ["sl# wyib"]
  :slip_in_front => ["sl# wyif"]
  :bobble        => ["bobble", "make bobble"]
  :yarn_over     => ["yo#", "yarn over", "yfwd", "yrn", "yon"]
  :m1r           => ["make one right"]
  :m1l           => ["make one left"]
  :m1rp          => ["m1pr"]
  :m1lp          => ["m1pl"]
  :kfb           => ["k1fb", "k1f&b"]
  :pfb           => ["p1fb", "p1f&b"]
  :kyok          => ["(k1, yo, k1) in next st", "[k1, yo, k1] in next st"]
  :pyop          => ["(p1, yo, p1) in next st", "[p1, yo, p1] in next st"]
  :ssk           => ["skp", "skpo", "sl1, k1, psso", "slip, slip, knit"]
  :sk2p          => ["sssk", "sl1, k2tog, psso"]
  :s2kp          => ["cdd", "s2kpo", "sl2, k1, p2sso"]
  :s2pp          => ["cddp"]
  :cast_on       => ["CO#", "cast on #"]
  :bind_off      => ["BO#", "bind off #", "bind off", "cast off #", "cast off"]
  else           => []
}

data Spelling { words: List<Text>, basic: Basic }

// The longest come first, so that "k2tog" isn't taken for "k2".
const spellings: List<Spelling> = Basic.all
  .flat_map(basic => (other_spellings(basic) + [basic.short]).map(text => spelling(text, basic)))
  .sorted_by(known => -known.words.size)

fn spelling(text: Str, basic: Basic) -> Spelling {
  Spelling { words: words.tokens_of(text).map(token => token.text), basic }
}

// This comes before `read_stitch`, which would take "slip marker" for a slipped stitch.
pub fn read_move(edit reader: Reader) -> Move? {
  if reader.eat_any(["pm", "place marker"]) { return :place }
  if reader.eat_any(["sm", "sl marker"]) { return :slip }
  if reader.eat_any(["rm", "remove marker"]) { return :remove }
  none
}

// A stitch's name, with the number that was written in it, as in "k3".
pub data Named { stitch: Stitch, count: Graded? = none }

pub fn read_stitch(edit reader: Reader) -> Named? fails Mistake {
  from = reader.position
  if read_slipped_decrease(edit reader) is some(basic) { return Named { stitch: :basic(basic) } }
  reader.position = from
  for known in spellings {
    if known.words[0] != reader.peek() { continue }
    if read_spelling(edit reader, known) is some(named) { return named }
    reader.position = from
  }

  if read_cable(edit reader) is some(cable) { return Named { stitch: :cable(cable) } }
  reader.position = from
  none
}

// Reads "slip, slip, purl" and its like, with or without commas. A spelling can't do that, since it
// takes all of the last stitch to tell them from "slip, slip, p2tog" or "slip slip k3".
//
// "Slip, slip, knit" is a spelling as well, which does two things. Help lists it under ssk. And
// it's ssk even where this function says no, so "slip, slip, knit 2 together" is refused, and not
// charted as two slips and a k2tog.
fn read_slipped_decrease(edit reader: Reader) -> Basic? fails Mistake {
  var slips = 0
  while slips < 3 and reader.eat("sl") {
    slips += 1
    reader.eat(",")
  }

  if slips < 2 or reader.peek() is not "k" | "p" { return none }
  match try read_stitch(edit reader) {
    Named { stitch: :basic(:knit), count: none } => if slips == 2 { :ssk } else { :sk2p }
    Named { stitch: :basic(:purl), count: none } => if slips == 2 { :ssp } else { :sssp }
    else => none
  }
}

fn read_spelling(edit reader: Reader, known: Spelling) -> Named? fails Mistake {
  var count: Graded? = none
  for word in known.words {
    if word != "#" {
      if not reader.eat(word) { return none }
    } else {
      if not reader.is_at_number() { return none }
      count = reader.graded()

      // In "yo 3 times", the number belongs to the repeat.
      if reader.peek() == "times" { return none }
      reader.eat("st")
    }
  }

  Named { stitch: :basic(known.basic), count }
}

fn crossing(lean: Lean, over: Int, under: Int, is_over_purl: Bool = false) -> Cable? {
  Cable {
    lean,
    over: Strand { width: try StrandWidth.of(over) },
    under: Strand { width: try StrandWidth.of(under), is_purled: is_over_purl },
  }
}

// Reads "2/1 RPC", or a British name such as "C4F" or "T3B". Stitches that are held at the front
// cross to the left.
fn read_cable(edit reader: Reader) -> Cable? {
  first = reader.peek()
  if reader.eat_any(["rt", "lt"]) {
    return crossing(if first == "lt" { :left } else { :right }, 1, 1)
  }

  if first is "c" | "t" and reader.peek(ahead: 2) is "f" | "b" {
    width = try u8.of(try reader.peek(ahead: 1).to_int())
    lean = if reader.peek(ahead: 2) == "f" { Lean.left } else { Lean.right }
    if first == "c" and width % 2 == 1 { return none }
    reader.position += 3
    return crossing(lean, width - width / 2, width / 2, is_over_purl: first == "t")
  }

  kind = reader.peek(ahead: 3)
  if reader.peek(ahead: 1) != "/" or kind is not "rc" | "lc" | "rpc" | "lpc" { return none }
  under = try reader.peek(ahead: 2).to_int()
  reader.position += 4
  crossing(
    if kind[0] == 'l' { :left } else { :right },
    try first.to_int(),
    under,
    is_over_purl: kind.has('p'),
  )
}
