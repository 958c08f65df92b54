fn standing(
  name: Name,
  bytes_left: ByteCount,
  time_left: Duration,
  rank: Rank = :normal,
) -> Standing {
  Standing { rank, bytes_left, time_left, name }
}

test "in each rank, the easiest to save goes first, the late ones last, and ties go by name" {
  in_turn = [
    standing("high", archive.max_size, -1s, :high),
    standing("z", 0, 1us),
    standing("y", 1, 24h * 3650),
    standing("x", 2, 24h * 3650),
    standing("tie-1", 2000, 2s),
    standing("tie-2", 500, 500ms),
    standing("w", archive.max_size - 1, 24h * 3650),
    standing("v", archive.max_size, 24h * 3650),
    standing("u", 1, 1us),
    standing("t", archive.max_size, 1us),
    standing("s", archive.max_size, -1h),
    standing("late-1", 9, -1s),
    standing("late-2", 1, -1s),
    standing("a", 0, 0s),
    standing("low", 1, 1h, :low),
  ]
  for i, first in in_turn {
    for j, second in in_turn { expect first.is_ahead_of(second) == (i < j) }
  }

  expect turns([in_turn[5], in_turn[9], in_turn[0]]) == [2, 0, 1]
}
