// The pattern that's open, and all that follows from its text.
import ./chart { Chart, chart_of, key_of }
import ./library
import ./pattern { read_pattern }
import ./review

var chosen_size: Size = 0

pub live text = library.open.text
pub live pattern = read_pattern(@text)
pub live knittings = review.knit_every_size(@pattern)

pub live problems = review.problems_in(@pattern, @knittings)

// The choice is kept while the list of sizes is being retyped.
pub live size: Size = if @chosen_size < @pattern.sizes.size { @chosen_size } else { 0 }
pub live chart = if @knittings.get(@size) is some(knitting) { chart_of(knitting) } else { Chart {} }

pub live key = if @knittings.get(@size) is some(knitting) { key_of(knitting) } else { [] }

pub fn show_size(index: Size) { @chosen_size = index }
