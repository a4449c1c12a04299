// Patterns to start from. Each shows off a different part of the shorthand.

pub table Example | about: Str {
  scarf           | "Lace and cables, in three widths"
  hat             | "Rounds, with a shaped crown"
  sleeve          | "Shaping, graded in five sizes"
  raglan          | "A yoke that's shaped at markers, in four sizes"
  shawl           | "A triangle that grows from seven stitches"
  waves           | "Repeats inside a repeat"
  slips           | "Three slips to find and mend"
}

const scarf_text: Str = embed "examples/scarf.txt"
const hat_text: Str = embed "examples/hat.txt"
const sleeve_text: Str = embed "examples/sleeve.txt"
const raglan_text: Str = embed "examples/raglan.txt"
const shawl_text: Str = embed "examples/shawl.txt"
const waves_text: Str = embed "examples/waves.txt"
const slips_text: Str = embed "examples/slips.txt"

pub table text_of(example: Example) -> Str {
  :scarf  => scarf_text
  :hat    => hat_text
  :sleeve => sleeve_text
  :raglan => raglan_text
  :shawl  => shawl_text
  :waves  => waves_text
  :slips  => slips_text
}
