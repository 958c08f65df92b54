test "the last piece has what's left" {
  expect [0, 1, 1152, 1153].map(size => count(size)) == [0, 1, 1, 2]
  expect size_of(0, 1153) == 1152 and size_of(1, 1153) == 1
  expect size_of(2, 1153) is none and size_of(1, 1152) is none and size_of(0, 0) is none
  expect Missing.after(1152, 1153).gaps == [Gap { start: 1, end: 2 }]
  expect Missing.after(1153, 1153).is_empty()
  expect Missing.everything(archive.max_size).count() == max_pieces
}

test "the gaps match a plain list of the missing pieces" (arrivals: List<u8>) {
  size = 19 * piece_size + 7
  var missing = Missing.everything(size), plain = List.filled_by(20, i => i)
  for arrival in arrivals {
    index = Int(arrival) % 22
    expect missing.fill(index) == plain.has(index)
    plain.retain(other => other != index)

    expect missing.gaps.flat_map(gap => List.filled_by(gap.end - gap.start, i => gap.start + i))
      == plain
    expect missing.unbroken_bytes(size)
      == (plain.first().map(first => first * piece_size) else size)
  }
}

test "a sender can't make more gaps than the limit, and can always close one" {
  var missing = Missing.everything(archive.max_size)
  for i in 1..max_gaps { expect missing.fill(2 * i - 1) }
  expect not missing.fill(1_000_000)
  expect missing.fill(0)
  expect missing.fill(1_000_000)
}
