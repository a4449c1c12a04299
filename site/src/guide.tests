import ./lines { read_line }

test "every sample in the help can be read" {
  for shown in tips {
    expect read_line(shown.sample, 1, 3) is not :rows(_, :unreadable(_))
  }
}
