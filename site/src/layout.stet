// Lays the rows of all the sizes out in one list, with each pass through "repeat rows 1-4".
import ./instructions { Count, Graded, repeated }
import ./plan { Pass, Planned, Promise, max_rows }
import ./row_reader { Row, Stated }
import ./sides { goes_on_as_below, is_round_over }

pub type Layout { pub readonly rows: List<Planned> = [], pub readonly is_joined: Bool }
  claim goes_on_as_below(@rows.filter(row => row.is_in(0)), @is_joined)

pub fn Layout.new(is_joined: Bool) -> Layout { Layout { is_joined } }

pub spec fn Layout.is_all_readable(self) -> Bool {
  every row in @rows { row.row is not none }
}

pub fn Layout.room(self) -> Int { max_rows - @rows.size }

// Returns false if the pattern is at its limit on rows.
pub fn Layout.push(edit self, take planned: Planned) -> Bool {
  if @rows.size >= max_rows { return false }

  // Whether a row is a round is settled each time that it's worked.
  planned.is_round = is_round_over(planned.kind, @ends_in_round(planned.first_size()))
  @rows.push(planned)
  true
}

fn Layout.ends_in_round(self, size: Size) -> Bool {
  if @rows.last_where(row => row.is_in(size)) is some(last) { last.is_round } else { @is_joined }
}

// The number and the stitches of each row that a size knits.
spec fn knitted_in(rows: [Planned], size: Size) -> [(Int, Frozen<Row>?)] {
  rows.filter(row => row.is_in(size)).map(row => (row.number, row.row))
}

// The same for the rows that a repeat names.
spec fn named_by(numbers: [Count], placed: Map<Int, Planned>) -> [(Int, Frozen<Row>?)] {
  numbers.map(number => (Int(number), placed.get(number)?.row))
}

// Returns false if the pattern gets to its limit on rows.
pub fn Layout.push_passes(
  edit self,
  numbers: [Count],
  placed: Map<Int, Planned>,
  passes: Graded,
) -> Bool {
  proved require every number, row in placed { row.number == number }

  // Each size knits the named rows, in order, just as many more times as its own number says.
  claim if result {
    every size: Size {
      knitted_in(@rows, size)
        == knitted_in(old @rows, size) + repeated(named_by(numbers, placed), passes.at(size))
    }
  }

  claim result or @rows.size >= max_rows
  claim if (old self).is_all_readable() and every _, row in placed { row.row is not none } {
    @is_all_readable()
  }

  for done in 0..max(passes.first, passes.others.max() else 0) {
    invariant every size: Size {
      knitted_in(@rows, size)
        == knitted_in(old @rows, size)
          + repeated(named_by(numbers, placed), min(done, passes.at(size)))
    }

    if not @push_pass(numbers, placed, Pass { number: done + 1, of: copy passes }) { return false }
  }

  true
}

fn Layout.push_pass(edit self, numbers: [Count], placed: Map<Int, Planned>, pass: Pass) -> Bool {
  proved require every number, row in placed { row.number == number }
  claim result or @rows.size >= max_rows
  claim if (old self).is_all_readable() and every _, row in placed { row.row is not none } {
    @is_all_readable()
  }

  claim if result {
    every size: Size {
      knitted_in(@rows, size)
        == knitted_in(old @rows, size)
          + if pass.number <= pass.of.at(size) { named_by(numbers, placed) } else { [] }
    }
  }

  for i, number in numbers {
    invariant every size: Size {
      knitted_in(@rows, size)
        == knitted_in(old @rows, size)
          + if pass.number <= pass.of.at(size) { named_by(numbers[..i], placed) } else { [] }
    }

    source = placed.get(number) else panic("the caller has looked for these")
    row = Planned { ..source, pass: copy pass, promises: source.promised_changes() }
    if not @push(row) { return false }
  }

  true
}

pub fn Layout.promise_at_end(edit self, total: Stated, size: Size, is_goal: Bool = false) {
  // The total is on the last row that the size knits, and applies to that size.
  claim any i, row in @rows {
    row.is_in(size)
      and (every later in i + 1..@rows.size { not @rows[later].is_in(size) })
      and any promise in row.promises { promise.stated == total and promise.is_for(size) }
  }

  claim if (old self).is_all_readable() { @is_all_readable() }

  last = @rows.find_last_where(row => row.is_in(size)) else panic("every size knits the first row")
  @rows[last].promises.push(Promise { stated: copy total, only_in: size, is_goal })
}
