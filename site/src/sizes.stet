// Reads the names of the sizes, as in "Sizes: S (M, L)".
import ./instructions { max_sizes }
import ./words { Mistake, Reader }

const size_separators = ascii_set(",;()[]")
const line_ending = ascii_set(". \t")

const size_units: List<Text> = [
  "inches",
  "in",
  "\"",
  "”",
  "\u{2033}",
  "''",
  "cm",
  "months",
  "years",
]

pub fn read_sizes(reader: Reader) -> List<Text> fails Mistake {
  names = listed_sizes(reader.rest())
  if names.is_empty() { fail reader.expected("names such as S (M, L)") }
  if names.size > max_sizes {
    fail reader.mistake_since(0, "A pattern can have up to {max_sizes} sizes.")
  }

  if Set.of(names).size < names.size {
    fail reader.mistake_since(0, "Two sizes have the same name.")
  }

  names
}

// A period at the end, or a unit after the last closing bracket, is no part of the list.
fn listed_sizes(text: Str) -> List<Text> {
  spaced = text.replace("\u{a0}", " ")
  list = spaced.trim_end_chars(line_ending)
  bracket = list.bytes.find_last_where(c => c is ')' | ']') else return names_in(list)

  var names = names_in(list[..bracket])
  for name in names_in(list[bracket..]) {
    // The unit in "32 (36) 40 cm" is for every size, but "2 years" in "Baby (Tot) 2 years" is a
    // name.
    bare = without_unit(name)
    if bare.is_empty() { continue }
    names.push(
      if ends_in_digit(bare) and names.all(other => ends_in_digit(other)) { bare } else { name }
    )
  }

  names
}

fn names_in(list: Str) -> List<Text> {
  list.split_in(size_separators).filter(name => not name.is_blank()).map(name => "{name.trim()}")
}

fn without_unit(name: Str) -> Str {
  unit = size_units.first_where(unit => name.lower_ascii().ends_with(unit)) else return name
  name[..name.size - unit.size].trim()
}

fn ends_in_digit(name: Str) -> Bool { name.bytes.last() is some('0'..='9') }
