import ./instructions { Extent, Step, in_every_size }
import ./stitches { Basic }

const nowhere = Span { line: 1, start: 0, end: 0 }

fn part(basics: [Basic], extent: Extent) -> Part {
  steps = basics.map(basic => Step.stitch(Written { stitch: :basic(basic), span: nowhere }))
  Part { steps, extent, span: nowhere }
}

fn knit(count: Count) -> Part { part([:knit], :times(in_every_size(count))) }

fn starred(basics: [Basic], leaving: Count) -> Part {
  part(basics, :to_last(in_every_size(leaving), true))
}

// k2, *yo, k2tog; rep from * to last st, k1
fn eyelets(before: Count) -> Worked {
  work([knit(2), starred([:yarn_over, :k2tog], 1), knit(1)], 0, before)
}

test "a repeat fills the room between the edges" {
  row = eyelets(7)
  expect row.fits() and row.after == 7
  expect row.stitches().map(written => written.stitch.short()).join(" ")
    == "k k yo k2tog yo k2tog k"
}

test "a repeat that doesn't divide has its remainder" {
  row = eyelets(8)
  expect not row.fits()
  expect row.stretches[1].misfit == some(:uneven(5, 1))
  expect (row.left_over(), row.after) == (1, 8)
}

test "an uneven repeat is wrong even if the rest of the row makes up for it" {
  row = work([starred([:knit, :purl], 0), knit(1)], 0, 5)
  expect row.used == 5 and not row.fits()
}

test "a starred repeat needs room to be worked once, and a plain run doesn't" {
  expect eyelets(3).stretches[1].misfit == some(:no_room(2))
  expect eyelets(2).stretches[1].misfit == some(:no_room(3))
  expect work([knit(2), part([:purl], :to_last(in_every_size(2), false)), knit(2)], 0, 4).fits()
}

test "a repeat that uses no stitches would never reach the end" {
  expect work([starred([:yarn_over], 0)], 0, 4).stretches[0].misfit == some(:endless)
}

test "a row that asks for too much says how much" {
  row = work([knit(12)], 0, 10)
  expect (row.lacking(), row.left_over(), row.after) == (2, 0, 10)
}

test "a row can't grow past the limit" {
  expect work([starred([:kfb], 0)], 0, 1000).after == 2000
  expect work([starred([:kfb], 0)], 0, 1001) fails TooLong {}
}

test "a row is worked right up to the limit, on each of the counts that it limits" {
  expect work([knit(2000)], 0, 2000).fits()
  expect work([part([:k2tog], :times(in_every_size(1000)))], 0, 2000).after == 1000
  expect work([part([:k2tog], :times(in_every_size(1000))), knit(1)], 0, 2000) fails TooLong {}

  // The loops that are left over are still on the needle.
  hole = part([:yarn_over], :times(in_every_size(1)))
  expect work([hole], 0, 1999).after == 2000
  expect work([hole], 0, 2000) fails TooLong {}
}
